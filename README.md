# The Overgrown Fairground

This is a puzzle game for the terminal. You've inherited five wooden rides, and you win by having them all
open in the same week, within 20 weeks. The vines that block the rides also hold them up, and a stem that
you cut on one ride may be feeding the vine that carries another.

## Playing

    stet build
    tmp/main            # a park picked at random
    tmp/main --seed 7   # park number 7

In one version of the game, the same park number and the same orders always give the same game. Another
version may deal a different park for that number. Games aren't saved.

### How the park works
Each ride is a frame of posts and beams, which are called its **members**. They're named by the ride's
letter and a number, so S2 is the second member of the Swingboats. Weight flows down through the frame to
the ground, and what a member carries is its **load**. If that's more than its **strength** when the week
ends, the member snaps. You don't know the strength of old wood until you inspect it, though a member
that's close to snapping sags.

Vines grow from three roots, at the well, the lake and the railway. The piece of vine on one member is a
**stem**. It takes some of that member's load, up to its **grip**, but it also slowly rots the wood. A
stem withers when it's cut off from all the roots. A **prop** is a support that your crew wedges under a
member, and it takes 6 off the load.

A ride opens at the end of a week if it's whole, has no vine on a beam, and can carry its riders with no
help from vines. It may have vines on its posts, and props may help it to stand. Every ride starts out
whole, but blocked by vines and unable to stand without them. Open rides earn the money for more work.

### Commands
Type one command on each line. You start with $200, and the crew works six days a week. Days that you don't
use are lost.

| Type | To | It costs |
|-|-|-|
| `park` | see the board, which says what's in the way of each ride | nothing |
| `look S` | see a ride, and the figures for each of its members | nothing |
| `vines` | see which stem grows from which | nothing |
| `trace C6` | see what cutting a stem would do | nothing |
| `takings` | see what comes in if you end the week now | nothing |
| `hint` | ask your foreman what he'd do next | nothing |
| `inspect S` | learn the strength of a ride's members | 1 day and $15 |
| `cut C6` or `cut well` | cut a stem, or the trunk that comes from a root | 1 day, or 2 if it's thick |
| `prop S2` | put a prop under a member | 1 day and $15 |
| `timber S2` | replace a member that has no vine on it, and remove its prop | 2 days and $50, or 3 and $90 if it's down |
| `next` | end the week | nothing |

`help` gives the rules in the game, and `quit` leaves it.

### A first week
This opens the Swingboats in park 7. Start with `tmp/main --seed 7`, and type what follows each `>`.

```
> inspect S
The crew taps its way over the Swingboats.

SWINGBOATS, for 25 visitors a week

    |>-.._____..|>-.._____..|>
    |  v  v  v  |  v  v  v  |
    +===[S1]====+&&&[S2]&&&&+
    |           &           &
   S3          S4          S5
    |           &           &
  """""""""""""""""""""""""""""
  & vine   /\ prop   . down

          Vine grip  Load now  Load to open  Strength
S1  beam                    6            10        12
S2  beam          4         2            10         8  blocked by vine, too weak
                                                       to open
S3  post                    5             7        12
S4  post          4         2            12        16
S5  post          2         1             7         4  too weak to open

You have $185 and 5 days of work left.
```

This is the screen that `look S` shows, and its table has a row for each member.
- **Vine grip** is how much of the load its stem can take. It's blank if the member has no vine.
- **Load now** is what the member carries today, with no riders, and with the help of vines and props.
- **Load to open** is what it would carry with riders aboard and no vines.
- **Strength** is the most that it can carry. It's `?` before an inspection, and widens to a range such as
  `6-8` while a vine may be rotting the wood.

So the vine on beam S2 has to go, and S2 and S5 each have more to carry than they can if the ride is to
open. `vines` would show that these stems grow from C6, on the Carousel. See what cutting that would do.

```
> trace C6
If the crew spends 1 day cutting C6:
These stems wither:
  Swingboats: S2 S4 S5
DANGER: S5 has to carry 5, and its strength is 4.
Risky: nobody has inspected the Carousel.
```

That would clear the ride, but S5 would snap. DANGER means that a member is sure to be overloaded, and
Risky that it might be. A prop under S2 takes weight off both S2 and the posts below it, so put that in
first.

```
> prop S2
The crew wedges a prop under S2.
You have $170 and 4 days of work left.

> cut C6
The crew saws through the stem at C6.
These stems wither:
  Swingboats: S2 S4 S5
The Swingboats will hold.
Risky: nobody has inspected the Carousel.
You have $170 and 3 days of work left.

> takings
TAKINGS FOR WEEK 1
  Swingboats      $23
  Sightseers      $20
That's $43, which brings you to $213.

> next
REPORT FOR WEEK 1
  Swingboats      OPENED, with 23 visitors
  Carousel        shut: vines block C4 C5
  Helter-skelter  shut: vines block H4 H7
  Big Wheel       shut: vines block W4 W9 W10
  Roller Coaster  shut: vines block R9 R10 R11 R12
  New shoots: C6 H3 W8
  Tickets: $23 from the rides, and $20 from sightseers.

WEEK 2 OF 20: $213 and 6 days of work left
  S  Swingboats      open
...
```

The Swingboats are open. They had 23 visitors and not 25, since each prop puts two off.

### What's known of the wood
An inspection gives each member's strength, and new timber's is known without one. An opening shows that
the wood can bear what it bore then. Each week under a vine takes 1 off what's sure.

The board, `look`, the warnings, `takings` and the foreman all go by this same knowledge, and raise no doubt
about a load that's known to be borne. But the strength column only shows what an inspection or new timber
has told you. A sag doesn't narrow a known strength, so it never turns Risky into DANGER.

### Takings
`takings` only counts a ride that's sure to open: one that's whole, has no vine on a beam, and whose
members are each known to bear their load to open. A ride that may or may not open has no row, since that
would give away its strength. It's named after the total, as in `In doubt: Swingboats`, and if it opens you
get more.

New timber takes away its member's prop. If that costs a ride its row, the work is still done, and the
reply warns you.

### Hints
The foreman knows only what you do. He's careful but not clever, and can get stuck where you needn't. For
instance, he may miss that a prop higher up would save a member. When he says that he's out of ideas, look
for orders of your own before you end the week. The number of weeks that he'd take from the start is his
**par**, which the game tells you as it begins.

### Planning
Orders can't be taken back, so you can try a week's work out first. All of this is free but `go`.

| Type | To |
|-|-|
| `plan prop S2, cut C6` | add cuts, props or timber to the end of your plan, and show it |
| `plan` | show the steps, what would wither, how the rides would stand, and what you'd have left |
| `plan look S` | see a ride as it would be after `go` |
| `plan takings` | see what `takings` would say after `go`, or now if there's no plan |
| `plan drop 2` | remove step 2, and any others that can't be done without it |
| `plan clear` | empty the plan |
| `go` | carry it out, just as if you'd typed its orders one by one |

Each step is judged and priced as if those before it were done, within this week's days and money. If
one would be refused, nothing on its line is added. The warnings are about the end of the plan, so a
danger that a later step mends isn't shown. Inspections can't be planned.

An order without `plan` is still done at once. The first step that matches it leaves the plan, as does
any that can no longer be done, and the reply names them. `next` is refused while there's a plan.
`park`, `look`, `vines`, `trace`, `takings` and `hint` ignore it, and `quit` still quits.

## What's proved
Stet's compiler proves that these hold for every park, and at every point of a season.

**Vines**
- A cut withers exactly the stems that no longer have a chain of living stems to a root. No other
  order harms a vine.
- When a week ends, the stems on members that fall are torn, and any that this cuts off from their roots
  wither. No other stem is lost. The report lists exactly the stems that withered, and the new shoots.
- Rot and growth kill no stem. If nothing falls, you only lose stems by cutting.
- No stem ever lives without a root, or on a member that's down.
- Two stems that are joined stay so until one of them dies, and the join goes with it.

**Falls**
- Nothing falls until the week ends. No order makes a member fall.
- The week's report covers each ride once, and the members that fall are exactly those that it names.
- A member only snaps if it's overloaded: its load is more than its strength. If several on a ride are,
  the lowest-numbered goes first. The report gives its true strength, and its load after the earlier
  falls, with the vines as you left them.
- Each member that's said to come down with a snap stood until then, and lost all its supports.
  Nothing is left in the air.
- The snaps only stop once nothing is overloaded. Rot and torn vines come after that, so the next week
  can still begin with a member overloaded.
- The end of a week takes the props from just the members that fall. No fallen member has one.

**Opening**
- A ride opens if, and only if, it's whole, has no vine on a beam, and can carry its riders with no
  help from vines. Nothing falls on a ride that opens.
- You win when all five rides open in the same week, and only then.

**Orders**
- An order that's refused changes nothing. One that's carried out costs its job's price, and money and
  days never go below zero.
- An order that's carried out does its work, and changes no other member: an inspection records the
  exact strengths of its ride, a prop goes in, or new timber stands with its strength known.
- Timber that you pay for rebuilds its member, takes away a prop, or is stronger than the low end of the
  strength that was on screen, if there was one.
- What an inspection tells you stays true. As wood rots, the figure widens to a range, and the real
  strength is always within it. How fast the range widens is only tested.

**Plans**
- Whatever you've typed, no step of your plan would be refused, and none is an inspection.
- A line's steps are all added if none is an inspection, and they can all be done after the plan so far.
  Otherwise none is.
- `go` leaves the park exactly as giving the plan's orders one by one would, and empties the plan. The
  preview is worked out from that same park.
- Adding to a plan, showing it, looking ahead, dropping a step and clearing it change nothing in the
  park, not even the luck of later weeks.

**Takings**
- If you end the week straight away, each ride that's counted opens, with just the visitors that were
  counted.
- You then get at least the total. That the rows add up to the total is only tested.
- A ride that's going to open is counted if inspections or new timber show that every member is still
  strong enough, even at the low end of its range.
- A ride that's going to open is either counted or in doubt. Which other rides are in doubt is only tested.

**Hints**
- No order that the foreman suggests takes a ride out of the takings, or changes its visitors. None is an
  inspection, a prop or timber on a ride that's counted.
- Once all five rides are counted, he suggests no more work.

### Where the proofs stop
- They're about the park, the plan, the takings, the hints and the week's report as data. Reading a
  command, passing it to the right rule and printing the reply are only tested.
- Apart from timber that would change nothing, they don't say which orders should be refused, in a plan
  or out of one. That's only tested.
- They take the game's figures as given: the weights, what a prop takes, the prices, what visitors
  and sightseers bring in, and each ride's shape.
- They cover calls that return. That the game never crashes or hangs is only tested.

## What's checked as it runs
Before you're given a park, the foreman plays it through, and it's only used if he wins in time.

## What's only tested
Nothing here is proved. Much of it is checked all through seasons that are played at random, against plain
models of the rules that have their own figures. The rest is checked by examples.

**The park and the week**
- Random seasons compare with a model which members sag and how many visitors come, as well as every fall,
  opening and lost stem.
- Tests check where vines grow and wood rots, how every ride starts out, the reason that's given for a shut
  ride, and that the season ends after 20 weeks.
- Careful play usually wins, and cutting all the trunks at once usually loses.

**Orders and their warnings**
- Random seasons check which job an order is charged as. Which orders are refused, and how strong new
  timber is, are tested too.
- Any order that raises another member's load, or leaves new timber overloaded, says how that ride stands,
  with DANGER for each member that's known to be overloaded.
- No warning doubts a load that's known to be borne, and a ride that's said to hold does.
- An order that takes a ride out of `takings` warns of it, and no other does.

**Plans**
- Random seasons of planning compare every reply with a model that gives orders one by one. That covers
  what's printed of a plan, including its prices, withered stems and warnings, and which steps leave it
  after an order or a drop.

**Takings**
- Random seasons compare what `takings` and `plan takings` print with a model. That covers the total, which
  rides are counted because they've opened before, and which are in doubt.
- Asking for the takings changes no later reply.

**Hints**
- From any point in a week, the foreman's hints add no load to a member that he leaves at risk, which is one
  that carries more than it's known to bear.
- Typing every hint from the start wins in his par.
- He inspects a ride whose unknown wood has sagged before anything but rescuing a member at risk, unless
  `takings` counts that ride.
- He goes by openings as well as inspections, and doesn't strengthen a ride that's known to be sound.
- He says when he's out of ideas.

**Hidden strengths**
- No reply gives away a strength that you haven't learned. Random seasons type each order and each week's
  end into two parks that differ only in what you don't know, and have the same snaps, sags and openings.
  They compare the replies, the board and every ride's screen, and each week a hint and some traces. The
  par isn't compared, since it may depend on hidden strengths.
- A plan gives none away either. Random plans are typed into two parks that differ only in what you don't
  know.
- When a season is played in parks that differ in one member's strength, `takings` is never the first reply
  to tell them apart.

**What's read and printed**
- The printed report gives each fall, opening and withered stem.
- The strengths and loads on screen are true, and only wood that sagged is marked so.
- The board calls a ride open or ready to open just when `takings` counts it, and no screen doubts a load
  that's known to be borne.
- Every line fits in 80 columns, except in the drawn vine trees.
- The rest of what's read and printed is tested by examples, which include the first week above.

A module's examples are in the .tests file beside it, and a subject's random seasons are in
src/SUBJECT_seasons.tests. The models, and the helpers that the tests share, are in src/testing.
