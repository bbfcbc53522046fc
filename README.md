# The Overgrown Fairground

A game for the terminal. You've inherited five wooden rides, and have 20 weeks to get them all open
at once. The vines that block them also hold them up, and a stem that you cut on one ride may be
feeding the vine that carries another.

```
                |>
            _.-'^'-._
         .-'_/_/_\_\_'-.
          +===[C1]====+
          |           &
         C2          C3
          |           &
    +&&&[C4]&&&&+&&&[C5]&&&&+
    &           &           &
   C6          C7          C8
    &           &           &
  """""""""""""""""""""""""""""
```

## Playing

    stet build
    tmp/main            # a park picked at random
    tmp/main --seed 7   # park number 7

In one version of the game, the same park number and the same orders always give the same game. Another
version may deal a different park for that number.

Type one command on each line. `help` lists them all, with their prices and the rules. `park`, `look`,
`vines`, `trace`, `takings` and `hint` are free. `inspect`, `cut`, `prop` and `timber` use the crew's six
days and your ticket money, and `next` ends the week. Games aren't saved.

In park 7, this opens the Swingboats in the first week:

    inspect S
    inspect C
    trace C6
    prop S2
    cut C6
    next

The trace shows that the Swingboats' vines grow from a stem on the Carousel, and that post S5 would
snap without them. A prop under the beam above it takes enough weight off both.

`hint` asks the foreman. He's careful but not clever, and can get stuck where you needn't. When he
says that he's out of ideas, look for orders of your own before you end the week. He may miss
that a prop higher up would save a member. He suggests no inspection, prop or timber on a ride that
`takings` counts, and once it counts all five, his hint is `next`.

### What's known of the wood
An inspection gives each member's strength, and an opening shows that the wood can bear what it bore
then. Each week under a vine takes 1 off what's sure. The board, `look` and the warnings raise no doubt
about a load that's known to be borne, though the strength column only shows what an inspection or new
timber has told you. A sag doesn't narrow a known strength, so it never turns Risky into DANGER.

### Takings
`takings` says what comes in if you end the week now. Just before the `next` above, it gives:

    TAKINGS FOR WEEK 1
      Swingboats      $23
      Sightseers      $20
    That's $43, which brings you to $198.

It only counts a ride that's sure to open: one that's whole, has no vine on a beam, and whose wood is
known to be strong enough. A ride that may or may not open has no row, since that would give away its
strength. It's named after the total, as in `In doubt: Swingboats`, and if it opens you get more.

New timber takes away its member's prop. If that costs a ride its row, the work is still done, and the
reply warns you.

### Planning
Orders can't be taken back, so you can try a week's work out first. All of this is free but `go`.

| Type | To |
|-|-|
| `plan prop S2, cut C6` | add cuts, props or timber to the end of your plan, and show it |
| `plan` | show the steps, what would wither, how the rides would stand, and what you'd have left |
| `plan look S` | see a ride as it would be after `go` |
| `plan takings` | see what `takings` would say after `go`, or now if there's no plan |
| `plan drop 2` | remove step 2, and any others that can't be done without it |
| `plan clear` | empty the plan |
| `go` | carry it out, just as if you'd typed its orders one by one |

Each step is judged and priced as if those before it were done, within this week's days and money. If
one would be refused, nothing on its line is added. The warnings are about the end of the plan, so a
danger that a later step mends isn't shown. Inspections can't be planned.

An order without `plan` is still done at once. The first step that matches it leaves the plan, as does
any that can no longer be done, and the reply names them. `next` is refused while there's a plan.
`park`, `look`, `vines`, `trace`, `takings` and `hint` ignore it.

## What's proved
These hold for every park, and at every point of a season. A member is a post or a beam.

**Vines**
- A cut withers exactly the stems that no longer have a chain of living stems to a root. No other
  order harms a vine.
- When a week ends, the stems on members that fall are torn, and any that this cuts off from their roots
  wither. No other stem is lost. The report lists exactly the stems that withered, and the new shoots.
- Rot and growth kill no stem. If nothing falls, you only lose stems by cutting.
- No stem ever lives without a root, or on a member that's down.
- Two stems that are joined stay so until one of them dies, and the join goes with it.

**Falls**
- Nothing falls until the week ends. No order makes a member fall.
- The week's report covers each ride once, and the members that fall are exactly those that it names.
- A member only snaps if it's overloaded: its load is more than its strength. If several on a ride are,
  the lowest-numbered goes first. The report gives its true strength, and its load after the earlier
  falls, with the vines as you left them.
- Each member that's said to come down with a snap stood until then, and lost all its supports.
  Nothing is left in the air.
- The snaps only stop once nothing is overloaded. Rot and torn vines come after that, so the next week
  can still begin with a member overloaded.
- The end of a week takes the props from just the members that fall. No fallen member has one.

**Opening**
- A ride opens if, and only if, it's whole, has no vine on a beam, and can carry its riders with no
  help from vines. Nothing falls on a ride that opens.
- You win when all five rides open in the same week, and only then.

**Orders**
- An order that's refused changes nothing. One that's carried out costs its job's price, and money and
  days never go below zero.
- An order that's carried out does its work, and changes no other member: an inspection records the
  exact strengths of its ride, a prop goes in, or new timber stands with its strength known.
- Timber that you pay for rebuilds its member, takes away a prop, or is stronger than the low end of the
  strength that was on screen, if there was one.
- What an inspection tells you stays true. As wood rots, the figure widens to a range, and the real
  strength is always within it. How fast the range widens is only tested.

**Plans**
- Whatever you've typed, no step of your plan would be refused, and none is an inspection.
- A line's steps are all added if none is an inspection, and they can all be done after the plan so far.
  Otherwise none is.
- `go` leaves the park exactly as giving the plan's orders one by one would, and empties the plan. The
  preview is worked out from that same park.
- Adding to a plan, showing it, looking ahead, dropping a step and clearing it change nothing in the
  park, not even the luck of later weeks.

**Takings**
- If you end the week straight away, each ride that's counted opens, with just the visitors that were
  counted.
- You then get at least the total. That the rows add up to the total is only tested.
- A ride that's going to open is counted if inspections or new timber show that every member is still
  strong enough, even at the low end of its range.
- A ride that's going to open is either counted or in doubt. Which other rides are in doubt is only tested.

**Hints**
- No order that the foreman suggests takes a ride out of the takings, or changes its visitors. None is an
  inspection, a prop or timber on a ride that's counted.
- Once all five rides are counted, he suggests no more work.

### Where the proofs stop
- They're about the park, the plan, the takings, the hints and the week's report as data. Reading a
  command, passing it to the right rule and printing the reply are only tested.
- Apart from timber that would change nothing, they don't say which orders should be refused, in a plan
  or out of one. That's only tested.
- They take the game's figures as given: the weights, what a prop takes, the prices, what visitors
  and sightseers bring in, and each ride's shape.
- They cover calls that return. That the game never crashes or hangs is only tested.

## What's checked as it runs
- Before you're given a park, the foreman plays it through, and it's only used if he wins in time.

## What's only tested
- That no reply gives away a hidden strength. Random seasons type each order and each week's end into
  two parks that differ only in what you don't know, and compare the replies, the board and every
  ride's screen, and each week a hint and some traces. The two parks have the same snaps, sags and
  openings. The foreman's par isn't compared, since it may depend on hidden strengths.
- What's printed of a plan, including its prices, withered stems and warnings, and which steps leave it
  after an order or a drop. Random seasons of planning compare every reply with a plain model that
  gives orders one by one.
- That a plan gives away no hidden strength, by typing random plans into two parks that differ only in
  what you don't know.
- What `takings` and `plan takings` print, which rides are counted because they've opened before, and
  that asking changes no later reply. Random seasons compare these with a plain model.
- That `takings` gives away no hidden strength. Random seasons are played in parks that differ in one
  member's strength, and it's never the first reply to tell them apart.
- That the printed report gives each fall, opening and withered stem, and that the strengths and loads
  on screen are true. The rest of what's read and printed is tested by examples.
- Which members sag, which job an order counts as, and how many visitors come. Random seasons compare
  these, and every fall, opening and lost stem, with a plain model that has its own figures.
- Which orders are refused, how strong new timber is, the reason that's given for a shut ride, and that
  the season ends after 20 weeks.
- Where the vines grow and wood rots, and that every ride starts out standing, but leaning on its
  vines.
- That the foreman's hints, from any point in a week, add no load to a member that he leaves at risk,
  and that typing them all wins in his par.
- That he inspects a ride whose unknown wood has sagged, before anything but rescuing a member at risk,
  unless `takings` counts it.
- That he goes by openings as well as surveys, and doesn't strengthen a ride that's known to be sound.
- That he says when he's out of ideas.
- That any order that raises another member's load, or leaves new timber overloaded, says how that ride
  stands, with DANGER for each member that's known to be overloaded.
- That the board calls a ride open or ready to open just when `takings` counts it, that no screen or
  warning doubts a load that's known to be borne, and that a ride that's said to hold does.
- That an order that takes a ride out of `takings` warns of it, and no other does.
- That only wood that sagged is marked so.
- That every line fits in 80 columns, except in the drawn vine trees.
- That careful play usually wins, and cutting all the trunks at once usually loses.
