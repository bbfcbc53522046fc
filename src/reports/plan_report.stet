// What the player is told about a plan.
import ../commands
import ../guide
import ../outlook
import ../park { Order, Park }
import ../plan { BadStep, Plan, Rehearsal }
import ../rides { MemberId, Ride }
import ../screens
import ../vines { Site }
import ./order_report
import ./warnings

pub const no_plan = "There's no plan."
pub const plan_is_waiting = "You have a plan. Type go to carry it out, or plan clear."

// The steps, and how things would stand after the last of them.
pub fn preview(park: Park, plan: Plan) -> List<Text> {
  if plan.steps.is_empty() { return [no_plan] }

  Rehearsal { park: after, jobs, withered } = plan.rehearse(park)
  var lines: List<Text> = ["THE PLAN"]
  for at, step in plan.steps {
    lines.push("  {at + 1}. {commands.spell(step)} ({guide.price(jobs[at])})")
  }

  if not withered.is_empty() { lines.append(warnings.withering(withered)) }
  touched =
    Ride.all.filter(ride => ride.member_ids().any(id => is_touched(id, plan.steps, withered)))
  for ride in touched {
    lines.append(warnings.strain(ride, outlook.of_ride(after, ride)))
  }

  for ride in touched { lines.append(screens.board_rows(after, ride)) }
  lines + ["You would have {screens.purse(after)}."]
}

fn is_touched(id: MemberId, steps: [Order], withered: [Site]) -> Bool {
  loses_stem = steps.has(:cut(:member(id))) or withered.has(:member(id))
  loses_stem or steps.has(:prop(id)) or steps.has(:timber(id))
}

pub fn bad_step(bad: BadStep) -> List<Text> {
  reason: Text = match bad.objection {
    :is_inspection => "An inspection can't be planned. Order it yourself."
    :refused(why) => order_report.refusal(why)
  }

  ["Can't plan {commands.spell(bad.step)}:", reason]
}

pub fn dropped_steps(steps: [Order]) -> List<Text> {
  steps.map(step => "Dropped from the plan: {commands.spell(step)}")
}

pub fn no_such_step(number: Int) -> Text {
  "There's no step {number} to drop. Type plan to see what's planned."
}
