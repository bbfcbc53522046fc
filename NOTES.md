# Notes

## Open questions
- Must a park's number always give the same park? It gives the first of its draws that the foreman wins,
  so a better foreman can change that. Since he learned from openings, 5 of parks 0 to 5999 are different:
  701, 919, 1329, 4334 and 5862. Keeping them would mean keeping the old foreman just to deal parks, so
  only the parks that players have reported are pinned.

## Rules that must always hold
1. A vine that's cut off from all its roots withers, and no other vine does.
2. Whatever falls can be traced to a member that carried more than its strength.
3. A ride admits visitors only when it stands, with them aboard, without help from vines.
4. I pay the listed price for work that's done, nothing for an order that's refused, and never more
   money or days than I have.
5. What an inspection tells me is true. Short of a sag, a snap or a ride's weekly verdict, nothing
   else gives away the strength of old wood. The par may depend on hidden strengths, since it names
   no member.
6. The park that I inherit is standing, and careful play can reopen it within the season.
7. Wherever in a week I begin to type the foreman's hints, no member that's at risk when he says
   `next` carries more than it did when I began. A member is at risk when its load now is more than
   the least that its strength is known to be, from a survey or from its ride's openings. That's 0 if
   there's been neither.
8. Typing every hint from the start wins, in exactly the foreman's par.
9. If a cut or new timber puts more on a member than I know it can bear, the reply says DANGER. That's
   a load above the most that its strength could be. A load that it may or may not bear is Risky,
   unless an opening has shown that it can.
10. What a plan shows is what `go` does. No step is ever refused, and the result is that of typing its
    orders one by one.
11. Until `go`, planning costs nothing, and changes nothing in the park, now or in later weeks.
12. A plan gives away no strength that I haven't learned.
13. `takings` never promises money that doesn't come. If I end the week straight away, I get all of its
    total.
14. Asking for the takings costs nothing, and changes nothing, now or in later weeks.
15. No hint takes a ride out of `takings`, or delays a win that it promises.
16. The board calls a ride "open" or "ready to open" exactly when `takings` counts it, and a ride that's
    said to hold does hold.

## Other rules
- Only a vine on a beam blocks a ride. It can open with vines on its posts, as long as it doesn't need
  them, and props may help it to stand.
- The player wins by opening every ride in the same week, before the season is over.
- A member's load is split evenly, rounding up, among its supports that still stand. With none left,
  it falls, even if it has a prop or a vine.
- A prop is lost when its member falls. "Load to open" is what a member will carry once all that's
  down on its ride has been rebuilt.
- When several members of a ride are overloaded, the one with the lowest number snaps first, and the
  loads are then worked out again.
- A week ends in this order: frames settle, rides open or stay shut, falls tear vines, wood rots, and
  vines grow. So a stem lost to a fall is first missed a week later, and a new shoot on a beam can be
  cut before it costs any takings.
- A fall tears the stem on each member that it brings down, and no vine grows on a fallen member.
- Roots can't be cut. A trunk that's been cut may grow back in any week.
- Vines spread to the members that they touch, and leap between the outer posts of neighboring rides.
  A stem that meets another may graft to it.
- Every ride starts out whole, blocked, and unable to stand without its vines.
- New timber is 5 stronger than its place needs with riders aboard and no props. Its strength is
  known without an inspection.
- Timber is refused for a standing member with no prop, if the low end of its strength on screen is at
  least that of new timber. A vine in the way is named ahead of that, and a lack of days or money after.
- If new timber's own load now is more than its strength, or it raises the load now of any other
  member, the reply gives the lines that a cut gives about that ride, once: DANGER, Risky, or that it
  will hold. The work is done either way.
- If new timber takes a ride's row out of `takings`, the reply adds "Warning: you can no longer count on
  the Carousel opening.", with that ride's name, and its rows from the board, just before the money and
  days left. `go` says the same, and a plan's preview has no such line.
- A member that sagged is marked until the next report, or until it's replaced. A prop leaves the
  mark.
- An inspection that would reveal nothing is refused. Days that aren't used are lost.
- The foreman only puts a member at risk if his next hints will make it safe that week, without
  waiting on an inspection. Otherwise he strengthens that member first, or does something else.
- While a standing member is marked as sagged, its strength shows as "?", and there's the day and the
  money, the foreman's hint is to inspect its ride, or the first such ride on the board. Only steps
  toward making safe an inspected member that's at risk come before that. A ride that `takings` counts
  is passed over.
- The foreman never replaces wood that's known to be as strong as new timber.
- When the foreman would say `next` with all six days unused and at least $180 in hand, the whole hint
  is "The foreman is out of ideas, and suggests: next".
- No line is over 80 columns, except in the drawn vine trees. A longer one breaks between words, with
  nothing left out. A member's figures stay on its row, and its notes go on in the notes' column. Other
  lists go on under their first item.
- Wherever a ride is named, `helter skelter` will do without its hyphen, in capitals or not.
- The same seed and the same orders give the same game. Looking and asking for hints change nothing.
- Each step of a plan is judged and priced as if those before it were done, within this week's days and
  money. A line adds all its steps or none. One that can't be read is refused for that, before any step
  is judged. Otherwise the refusal names the first step that's an inspection or would be refused.
- A plan shows its steps, the stems that would wither without being cut, the warnings and then the
  board's rows for each ride that it touches, and the money and days left, all as at its end. It touches
  a ride if a member gets a prop or timber, or loses its stem.
- `plan look` needs a ride. It shows the strength of planned timber, which doesn't depend on old wood.
- An order that's done takes the first step that matches it out of the plan. After any order that's
  done, and after `plan drop`, the rest are judged again in order, and each that would be refused goes.
  Each step that goes is named, in the plan's order, unless I dropped it by number.
- A plan holds back no money or days. `park`, `look`, `vines`, `trace`, `takings` and `hint` ignore it,
  so the foreman may suggest `next` while a plan has it refused. `quit` always quits.
- For `takings`, a ride is set to open if it's whole, has no vine on a beam, and each member is known to
  bear its load to open. That's known from the low end of the strength on screen, or from a load that the
  same wood bore when its ride opened, less 1 for each week's end under a vine since, including that
  one. Nothing is inferred from a shut ride's standing or sagging. The foreman, the board, the notes in
  `look` and every warning go by the same knowledge.
- After its total, `takings` has one line such as "In doubt: Swingboats, Big Wheel", in the board's order.
  It lists each ride that has no row, is whole, has no vine on a beam, and has no member known to be too
  weak to open. With no such ride, there's no line.
- `plan takings` is what `takings` would print after `go`, or now if there's no plan.
