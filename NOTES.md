# Notes

## Rules that must always hold
1. A vine that's cut off from all its roots withers, and no other vine does.
2. Whatever falls can be traced to a member that carried more than its strength.
3. A ride admits visitors only when it stands, with them aboard, without help from vines.
4. I pay the listed price for work that's done, nothing for an order that's refused, and never more
   money or days than I have.
5. Asking is free. Looking, tracing, hints, the takings and planning cost nothing, and change nothing in
   the park, now or in later weeks. A plan only costs something at `go`.
6. What an inspection tells me is true. Short of a sag, a snap or a ride's weekly verdict, nothing
   else gives away the strength of old wood, not even a plan. The par may depend on hidden strengths,
   since it names no member.
7. The park that I inherit is standing, and typing every hint from the start reopens it within the
   season, in exactly the foreman's par.
8. Wherever in a week I begin to type the foreman's hints, no member that's at risk when he says
   `next` carries more than it did when I began. A member is at risk when its load now is more than
   the least that its strength is known to be, from an inspection or from its ride's openings. That's 0
   if there's been neither.
9. No hint takes a ride out of `takings`, or delays a win that it promises.
10. If a cut or new timber puts more on a member than I know it can bear, the reply says DANGER. That's
    a load above the most that its strength could be. A load that it may or may not bear is Risky,
    unless an opening has shown that it can. A ride that's said to hold does hold.
11. What a plan shows is what `go` does. No step is ever refused, and the result is that of typing its
    orders one by one.
12. `takings` never promises money that doesn't come. If I end the week straight away, I get all of its
    total. The board calls a ride "open" or "ready to open" exactly when `takings` counts it.

## Other rules

### Frames and vines
- A member's load is split evenly, rounding up, among its supports that still stand. With none left,
  it falls, even if it has a prop or a vine.
- A week ends in this order: frames settle, rides open or stay shut, falls tear vines, wood rots, and
  vines grow. So a stem lost to a fall is first missed a week later, and a new shoot on a beam can be
  cut before it costs any takings.
- Roots can't be cut. A trunk that's been cut may grow back in any week.
- Vines spread to the members that they touch, and leap between the outer posts of neighboring rides.
  A stem that meets another may graft to it.

### Orders
- An inspection that would reveal nothing is refused.
- New timber is 5 stronger than its place needs with riders aboard and no props.
- Timber is refused for a standing member with no prop, if the low end of its strength on screen is at
  least that of new timber. A vine in the way is named ahead of that, and a lack of days or money after.
- If new timber's own load now is more than its strength, or it raises the load now of any other
  member, the reply gives the lines that a cut gives about that ride, once: DANGER, Risky, or that it
  will hold. The work is done either way.
- The warning that new timber has cost a ride its row in `takings` is "Warning: you can no longer count
  on the Carousel opening.", with that ride's name, and then its rows from the board, just before the
  money and days left. A plan's preview has no such line.

### Plans
- A line that can't be read is refused for that, before any step is judged. Otherwise the refusal names
  the first step that's an inspection or would be refused.
- A plan's preview gives the stems that would wither without being cut, and then the warnings and the
  board's rows for each ride that it touches. It touches a ride if a member gets a prop or timber, or
  loses its stem.
- `plan look` needs a ride. It shows the strength of planned timber, which doesn't depend on old wood.
- After an order or a drop, the steps that are left are judged again in order. Those that go are named
  in the plan's order, apart from one that I dropped by number.
- A plan holds back no money or days, and the foreman may suggest `next` while a plan has it refused.

### What's known, and the takings
- The week's end at which a ride opens already takes 1 off what that shows of a member under a vine.
  Nothing is inferred from a shut ride's standing or sagging.
- "In doubt" lists, in the board's order, each ride that has no row in `takings`, is whole, has no vine
  on a beam, and has no member known to be too weak to open. With no such ride, there's no line.

### The foreman
- He only puts a member at risk if his next hints will make it safe that week, without waiting on an
  inspection. Otherwise he strengthens that member first, or does something else.
- While a standing member is marked as sagged, its strength shows as "?", and there's the day and the
  money, his hint is to inspect its ride, or the first such ride on the board. Only steps toward making
  safe an inspected member that's at risk come before that. A ride that `takings` counts is passed over.
- He never replaces wood that's known to be as strong as new timber.
- When he would say `next` with all six days unused and at least $180 in hand, the whole hint is
  "The foreman is out of ideas, and suggests: next".

### What's typed and printed
- Wherever a ride is named, `helter skelter` will do without its hyphen, in capitals or not.
- "Load to open" is what a member will carry once all that's down on its ride has been rebuilt.
- A member that sagged is marked until the next report, or until it's replaced. A prop leaves the mark.
- A line that would be over 80 columns breaks between words, with nothing left out, except in the drawn
  vine trees. A member's figures stay on its row, and its notes go on in the notes' column. Other lists
  go on under their first item.
