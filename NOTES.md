# Notes

## Open questions
- The spec doesn't say what it takes for a vine to block a ride. Here only a vine on a beam does, so
  a ride can open with vines on its posts, as long as it doesn't need them.
- "Stands without help from vines" is taken to mean with its riders aboard, and props may help.
- The spec gives no ending. Here the player wins by opening every ride in the same week, before the
  season is over.
- The spec doesn't ask for saved games, and there are none. A seed brings back the same park.

## Rules that must always hold
1. A vine that's cut off from all its roots withers, and no other vine does.
2. Whatever falls can be traced to a member that carried more than its strength.
3. A ride admits visitors only when it stands, with them aboard, without help from vines.
4. I pay the listed price for work that's done, nothing for an order that's refused, and never more
   money or days than I have.
5. What an inspection tells me is true, and I can't learn a member's strength without one.
6. The park that I inherit is standing, and careful play can reopen it within the season.
