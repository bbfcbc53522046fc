// The words that teach the game. Their figures come from the rules, so they can't go stale.
import ./frame
import ./park { Job }

pub fn welcome(seed: u64, par: Int) -> Text {
  """
    THE OVERGROWN FAIRGROUND (park {seed})

    Your great-aunt has left you her fairground: five wooden rides, a small crew,
    and thirty years of vines. The vines block the rides and rot their timber.
    They are also all that's holding some of it up.

    Have all five rides open at once within {park.season_weeks} weeks. The foreman reckons he could
    do it in {par}. Type help for the commands, or hint to ask him.
    """
}

pub fn price(job: Job) -> Text {
  days = job.days.with_noun("day", "days")
  if job.dollars == 0 { days } else { "{days}, ${job.dollars}" }
}

pub fn help() -> Text {
  """
    LOOKING IS FREE
      park        every ride, and what's in its way
      look C      a drawing of a ride, and the load on each member
      vines       which stem grows from which
      trace C4    what cutting a stem would wither, and what that would risk
      takings     what comes in if you end the week now. It leaves out a ride
                  unless its wood is known to be strong enough, from an inspection
                  or an earlier opening, so you may get more
      hint        what the foreman would do next. He can be beaten

    THE CREW WORKS {park.days_per_week} DAYS A WEEK
      inspect C   learn the strength of a ride's wood ({price(:inspection)})
      cut C4      cut a stem, or a trunk: well, lake or railway
                  ({price(:thin_cut)}, or {price(:thick_cut)} if its grip is {park.thick_grip} or more)
      prop C4     take {frame.prop_capacity} off a member's load ({price(:prop)}). Each prop puts off
                  {park.visitors_lost_per_prop} visitors a week, and a visitor pays $1
      timber C4   replace a bare member, and remove its prop ({price(:timber)}),
                  or rebuild one that's down ({price(:rebuilding)})
      next        end the week
      quit        leave the game, which isn't saved

    PLANNING IS FREE, UNTIL YOU SAY GO
      plan prop S2, cut C6
                  add cuts, props or timber to this week's plan, and show it
      plan        show the steps, and how things would stand after the last
      plan look S
                  a ride as it would be after the plan
      plan takings
                  the week's takings as they would be after the plan
      plan drop 2
                  remove step 2, and any others that can't be done without it
      plan clear  empty the plan
      go          carry it out. The week can't end while there's a plan
      An order without "plan" is still done at once. A step that matches it leaves
      the plan, and so does any that can no longer be done.

    HOW THINGS STAND
      Weight, in hundredweight, flows down through beams and posts. A vine or a
      prop takes some off its member, and so off all that's below.
      Nothing falls until the week ends. Then any member whose load is more than
      its strength snaps. One that's within {frame.sag_margin} of its strength sags.
      A stem withers when no chain of stems links it to a root.
      Wood under a vine may lose 1 strength a week, so inspections go stale.
      A ride opens when it's whole, has no vine on a beam, and can carry its
      riders with no help from vines: no "load to open" is more than its strength.
      So an opening shows what the wood can bear, even with no inspection.
    """
}
