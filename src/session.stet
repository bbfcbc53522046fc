// One game, as a conversation: a line comes in, and some lines go out.
import ./commands { Command, PlanCommand }
import ./foreman
import ./guide
import ./inheritance
import ./layout
import ./park { Order, Park }
import ./plan { Plan }
import ./reports/ending_report
import ./reports/order_report
import ./reports/plan_report
import ./reports/takings_report
import ./reports/week_report
import ./screens
import ./vine_map

pub type Session { seed: u64, park: Park, par: Int, plan: Plan = Plan(), has_quit: Bool = false }
  // Whatever has been typed, no step of the plan would be refused.
  claim plan.can_be_done(@park, @plan.steps)

pub fn Session.new(seed: u64) -> Session {
  inheritance.Inheritance { park, par } = inheritance.inherit(seed)
  Session { seed, park, par }
}

pub fn Session.is_over(self) -> Bool { @has_quit or @park.ending() is not none }

pub fn Session.opening(self) -> List<Text> {
  [guide.welcome(@seed, @par), ""] + screens.board(@park)
}

pub fn Session.respond(edit self, line: Str) -> List<Text> {
  command = commands.parse(line) catch mistake { return layout.wrap("", mistake.message) }
  match command {
    :order(order) => @give(order)
    :board => screens.board(@park)
    :look(ride) => screens.look(@park, ride)
    :vines => vine_map.draw(@park.vines)
    :trace(site) => order_report.preview_of_cut(@park, site)
    :takings => takings_report.describe(@park)
    :hint => [@hint()]
    :plan(request) => @work_on_plan(request)
    :go => @go()
    :next => @end_week()
    :help => [guide.help()]
    :quit => {
      @has_quit = true
      ["You lock the gates behind you."]
    }
  }
}

fn Session.hint(self) -> Text {
  advice = foreman.next_order(@park)
  if advice is none and foreman.has_no_excuse(@park) {
    return "The foreman is out of ideas, and suggests: next"
  }

  line = advice.map(order => commands.spell(order)) else "next"
  "The foreman sucks his teeth, and suggests: {line}"
}

fn Session.give(edit self, order: Order) -> List<Text> {
  claim identical(@park, plan.after_order(old @park, order) else old @park)
  claim @plan.steps.size <= (old @plan.steps).size

  before = copy @park
  withered = @park.carry_out(order) catch reason { return [order_report.refusal(reason)] }
  order_report.work_done(before, @park, order, withered)
    + plan_report.dropped_steps(@plan.catch_up(@park, order))
}

fn Session.work_on_plan(edit self, request: PlanCommand) -> List<Text> {
  claim identical(@park, old @park)

  match request {
    :show => {}
    :add(steps) => @plan.add(@park, steps) catch bad { return plan_report.bad_step(bad) }
    :look(ride) => return screens.look(@plan.rehearse(@park).park, ride)
    :takings => return takings_report.describe(@plan.rehearse(@park).park)
    :drop(number) => {
      if not 1 <= number <= @plan.steps.size { return [plan_report.no_such_step(number)] }

      dropped = @plan.drop(@park, number - 1)
      return plan_report.dropped_steps(dropped) + plan_report.preview(@park, @plan)
    }
    :clear => @plan = Plan()
  }

  plan_report.preview(@park, @plan)
}

fn Session.go(edit self) -> List<Text> {
  claim plan.after_orders(old @park, old @plan.steps) is some(after) and identical(@park, after)
  claim @plan.steps.is_empty()

  // The plan is emptied first, so that its steps aren't reported as dropped when they're done.
  steps = replace(edit @plan, Plan()).steps
  if steps.is_empty() { return [plan_report.no_plan] }

  var lines = List<Text>()
  for at, step in steps {
    // The park is as the steps so far would leave it, so the next one is never refused.
    invariant plan.after_orders(old @park, steps[..at]) is some(after) and identical(@park, after)

    proof plan.start_can_be_done(old @park, steps, at + 1)
    if at > 0 { lines.push("") }
    lines.append(@give(step))
  }

  lines
}

fn Session.end_week(edit self) -> List<Text> {
  if not @plan.steps.is_empty() { return [plan_report.plan_is_waiting] }

  before = copy @park
  report = week_report.describe(before, @park.end_week())
  afterward = if @park.ending() is some(how) {
    ending_report.describe(@park, how, @par)
  } else {
    screens.board(@park)
  }

  report + [""] + afterward
}
