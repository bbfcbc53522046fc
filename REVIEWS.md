# Reviews

## 2027-01-07, at be28d95, with the same code as the two reviews below
**One bug found.** Questions 1 to 6 below are still open.

### Bug: the foreman's hints can throw away a game that's already won
**Input.** In park 11033, type these orders, one to a line. Each row is a week.

    inspect S, prop S1, cut S1, cut S5, prop C7, prop C6, next
    prop S4, prop S5, inspect C, cut well, prop C2, next
    prop C3, timber C7, inspect H, prop H9, cut H4, next
    prop H1, timber H4, prop W11, prop W13, next
    cut H1, timber H1, cut W10, prop H2, next
    inspect H, inspect W, cut H9, cut H3, cut W8, cut W9, next
    prop R16, prop R17, prop R13, timber W10, next
    cut H8, cut well, timber W9, inspect R, next
    cut lake, cut R14, prop R3, prop R5, next
    timber W8, timber W7, next
    cut R3, timber W6, cut R12, next
    timber R12, next
    cut R12, timber W5, next
    timber W4, inspect R, next
    timber W3, next
    prop R11, prop R2, prop R7, cut R5, next
    cut well, cut R14, timber W2, next
    cut R11, prop R15, prop R8, timber W1, next
    inspect W, cut railway, timber W11, prop W12, next
    timber W13

It's now week 20, and `takings` has a row for all five rides. Type every hint from here.

**The right answer** is `next`, or any hints that keep the win. `next` gives "THE FAIRGROUND IS OPEN!"
with $347. `takings` is sure of that from what the player has seen, so it needs no hidden strength.

**What it did.** The hints are `timber R5`, `timber R7` and `next`. Both timbers reply "The Roller Coaster
will hold.", and they leave R8 and R15 marked "too weak to open". Then the Roller Coaster "HAD TO CLOSE",
and the game is lost: "You had 4 of the 5 rides open."

**A shorter case, which costs a week.** Park 18194: `next` twice, and then type 56 hints. It's week 12,
`takings` has all five rides, and `next` would win. The hint is `timber R12`, which leaves R16 too weak
with no days left. The Roller Coaster has to close, and the hints win in week 13.

**Why it's a bug.** It breaks no numbered rule, and it's where questions 3 and 5 meet. But README.md calls
the foreman careful, and only warns that he can get stuck. Here his advice turns a sure win into a loss
that can't be taken back. It's rare: these are the only two in about 24,000 seasons where `takings` had
all five rides, and neither was played by hints alone.

### What I tried
All of it was typed into the built game. Nothing else was wrong.
- 4,000 seasons in parks 10000 to 13999, mixing hints with bold or random orders: 59,653 weeks. After
  every order, a new model compared the drawings, notes and board with each member's figures. It also
  checked the sagged marks, the cause shown for each fallen member, that shoots and grafts only join
  neighbors, how ranges widen and grips thicken, new timber's strength and refused inspections.
- In those seasons, that the foreman inspects a sag, spares wood that's as good as new, and says when
  he's out of ideas. Also whether his hints keep a win, there and in 27,000 more seasons of hints, half
  of which began with 1 to 6 idle weeks.
- A search through 7,000 seasons, each bred from the last for a slower hint. The slowest took 0.012 s.
- Eleven minutes idle at a terminal and in mid-line on a pipe, and as long with nobody reading the output.
  Suspending and resuming in mid-line, a resize signal, and input that doesn't block.
- 200 parks picked at random, which each played the same again by its number. No two of parks 0 to 7999
  start with the same vines.

## 2027-01-07, at ef63038, with the same code as the review below
**No bug found.**

### What I tried
All of it was typed into the built game.
- 4,000 seasons in new parks, half with 64-bit seeds, and mostly played badly before asking for hints:
  hoarding money while the wood rots, neglecting open rides, cutting a trunk, or random props and cuts.
  That's 72,802 weeks and 6,295 snaps. A new model, which saw only the screens, checked the loads, falls,
  visitors, takings, DANGER, rule 7 and the 80 columns.
- In those seasons, the tree that `vines` draws against what each cut and fall withered, and `trace`
  against the cut. Also that some strength for each member fits all its inspections, sags, snaps and
  openings. None of 299,862 hints took over 0.03 s, and no park took over 0.2 s to start.
- Every hint in parks 0 to 4999, with `takings` before each. Each won in its par, and no hint lost a
  week's win once `takings` had all five rides.
- A real terminal, with Ctrl-D in and after a line, Ctrl-C and an arrow key. A folder as input, closed
  input, a full disk as output, odd seeds and step numbers, and a step done by hand ahead of its plan.

### For the owner to decide
Questions 1 to 4 below are still open. These are new, and neither breaks a written rule.

5. **Should the game warn when new timber will shut an open ride?** Timber takes away its member's prop,
   which can leave a member below too weak to open. The reply only speaks of snapping, and the foreman
   does it too. Park 4568: type every hint until week 6. The Helter-skelter is open, and `takings`
   promises $33 from it. The week's last order is `timber H3`, for $50, and its reply is "The
   Helter-skelter will hold." Then `next` says "HAD TO CLOSE". Typing every hint, a ride that `takings`
   had counted earlier in the week ends up shut in 6 of 5,000 parks, such as 895 (week 7) and 1027
   (week 5). Rule 13 holds, since other orders came between.
6. **Should timber that changes nothing be refused?** Park 7: `timber S1` three times. Each says "The
   crew fits new timber at S1, of strength 15." The last two change nothing, but cost $100 and four
   days, and can't be taken back. A second prop is refused, and so is an inspection that would reveal
   nothing.

## 2027-01-06, at 456f449, after `takings` was added
**No bug found.**

### What I tried
All of it was typed into the built game.
- Whole seasons in parks 0 to 3999, mixing hints, random orders, plans and idle weeks: 72,551 weeks,
  18,114 snaps and 11,873 plans. A separate model, which saw only the screens, checked the loads, prices,
  refusals, warnings, withering, falls, openings, endings, the foreman's care and the 80 columns.
- In those seasons, `takings` before every move, against the rule in NOTES.md and what `next` paid. Also
  `plan takings` and `plan look` against the park after `go`, with steps dropped or done by hand first.
- Every hint in parks 0 to 1999. Each won in its par, and no reply took over 0.2 s.
- Capitals, tabs, CR LF, a byte-order mark, NUL, bad UTF-8, no last newline, stray commas, extra words,
  the same step twice, `go` twice, huge step numbers, and the least and greatest seeds.
- The game's own output as its input, a 20 MB line, a plan of 100,000 steps, and 100,000 requests for
  `plan takings`. None took over 0.4 s.

### For the owner to decide
Each of these could be what you want, but could hurt a player.

1. **Should a sag count toward DANGER?** Park 3: `next` three times, then `cut H3`. H3 has just sagged
   under a load of 2, so by `help` its strength is at most 3. The cut puts 5 on it, and it snaps at
   `next`. The cut, `trace H3` and `plan cut H3` warn only "Risky: nobody has inspected the
   Helter-skelter." Rule 9 holds if "I know" means the strength on screen, which is "?". If it includes
   what a sag shows, this should say DANGER.
2. **Should `takings` mention a ride that's in doubt?** This is the open question in NOTES.md, and it
   comes up in ordinary play. Typing every hint, 301 of 2,000 parks have a week that pays more than its
   total. In week 9 of park 39, when the foreman says `next`, the Big Wheel has no row, though it opened
   the week before. The total is $98, and `next` pays $133. In week 14 of park 26, four rides have rows,
   and `next` wins the game. The reply never says that more may come. Saying so would give away nothing.
3. **Should the board and the foreman learn from an opening, as `takings` does?** Park 7: `prop S2`,
   `cut C6`, `next`. The Swingboats opened, and `takings` now promises $23 from them. But the board says
   "not inspected" and not "open", and the hint is to spend $15 and a day on `inspect S`.
4. **Should the foreman save a member by propping one above it?** Typing every hint, something snaps in
   2 of 2,000 parks: R13 in week 9 of park 408, and R10 in week 17 of park 813. The board says "may be
   overloaded" as each week begins, and `prop R9` in the first or `prop R7` in the second would make the
   ride hold. He adds no load, so rule 7 holds. In park 408 he doesn't say that he's out of ideas, since
   he spends the week on another ride.
