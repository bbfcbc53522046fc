# The Overgrown Fairground

A game for the terminal. You've inherited five wooden rides, and have 20 weeks to get them all open
at once. The vines that block them also hold them up, and a stem that you cut on one ride may be
feeding the vine that carries another.

```
                |>
            _.-'^'-._
         .-'_/_/_\_\_'-.
          +===[C1]====+
          |           &
         C2          C3
          |           &
    +&&&[C4]&&&&+&&&[C5]&&&&+
    &           &           &
   C6          C7          C8
    &           &           &
  """""""""""""""""""""""""""""
```

## Playing

    stet build
    tmp/main            # a park picked at random
    tmp/main --seed 7   # the same park every time

Type one command on each line. `help` lists them all, with their prices and the rules. `park`, `look`,
`vines`, `trace` and `hint` are free. `inspect`, `cut`, `prop` and `timber` use the crew's six days and
your ticket money, and `next` ends the week. Games aren't saved.

In park 7, this opens the Swingboats in the first week:

    inspect S
    inspect C
    trace C6
    prop S2
    cut C6
    next

The trace shows that the Swingboats' vines grow from a stem on the Carousel, and that post S5 would
snap without them. A prop under the beam above it takes enough weight off both.

## What's proved
- Severing stems withers exactly those that no longer have a chain of living stems to a root. No stem
  ever lives without a root, and none dies except when something is severed.
- Members only fall when a frame settles. Each one that falls either snapped under more than its
  strength, or lost all its supports, and it records the snap that brought it down. A frame with
  nothing overloaded doesn't change.
- A ride only takes visitors if it's whole and can carry them with no vines. A frame like that doesn't
  collapse when it settles, whatever vines are on it.
- An order that's refused changes nothing. One that's carried out costs its job's price, and money and
  days never go below zero.
- A member's true strength is always within the range that its last inspection now gives.

## What's checked as it runs
- Before you're given a park, the foreman plays it through, and it's only used if he wins in time.

## What's only tested
- Which stems a fall tears, how much each vine carries for its ride, which beams are blocked, which
  job an order counts as, and how many visitors come. Random seasons compare these, and the rules
  above, with a plain model.
- How the vines grow, where wood rots, and that every ride starts out leaning on its vines.
- Reading commands and all that's printed, including that no screen or hint gives away a hidden
  strength.
- That the foreman's hints, from any point in a week, add no load to a member that he leaves at risk,
  and that typing them all wins in his par.
- That any order that raises another member's load says how that ride stands, and that only wood that
  sagged is marked so.
- That careful play usually wins, and cutting all the trunks at once usually loses.
