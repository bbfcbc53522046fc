// Checks a Plan's steps as data. What's printed of them is in reports/plan_report.tests.
import ./commands
import ./inheritance

fn park_7() -> Park { inheritance.inherit(7).park }

fn order(line: Str) -> Order {
  command = commands.parse(line) catch _ { panic("{line} can't be read") }
  :order(given) = command else panic("{line} isn't an order")
  given
}

fn orders(lines: Str) -> List<Order> { lines.split(',').map(line => order(line)) }

fn plan_of(park: Park, lines: Str) -> Plan {
  var plan = Plan()
  plan.add(park, orders(lines))
  plan
}

test "each step is judged as if those before it were done" {
  park = park_7()
  expect plan_of(park, "timber S2") fails BadStep { objection: :refused(:vine_in_the_way(_)), .. }

  var plan = plan_of(park, "cut S2")
  expect plan.add(park, orders("cut S4")) fails BadStep { objection: :refused(:no_stem(_)), .. }
  plan.add(park, orders("timber S2"))

  rehearsal = plan.rehearse(park)
  expect rehearsal.jobs == [:thin_cut, :timber]
  expect rehearsal.withered.map(site => site.label()) == ["S4"]
  expect (rehearsal.park.cash, rehearsal.park.days_left) == (150, 3)
}

test "one bad step keeps out all that came with it, and the first is named" {
  park = park_7()
  var plan = plan_of(park, "prop S1")
  expect plan.add(park, orders("prop S2, inspect S, prop S1")) fails BadStep {
    step: :inspect(:swingboats),
    objection: :is_inspection,
  }

  expect plan.add(park, orders("prop S2, prop S1, inspect S")) fails BadStep {
    step: :prop(_),
    objection: :refused(:has_prop(_)),
  }

  expect plan.steps == orders("prop S1")
}

test "dropping a step takes out those that needed it" {
  park = park_7()
  var plan = plan_of(park, "cut S2, timber S2, prop S5")
  expect plan.drop(park, 0) == orders("timber S2")
  expect plan.steps == orders("prop S5")
}

// Plans some steps and then does one order. Returns the steps that go, and those that stay.
fn plan_and_order(planned: Str, done: Str) -> (List<Order>, List<Order>) {
  var park = park_7(), plan = plan_of(park, planned)
  _ = park.carry_out(order(done))
  dropped = plan.catch_up(park, order(done))
  (dropped, plan.steps)
}

test "an order takes out only the first step that matches it" {
  expect plan_and_order("timber S1, prop S1, timber S1", "timber S1")
    == (orders("timber S1"), orders("prop S1, timber S1"))
}

test "steps go in the plan's order, wherever the matching one is" {
  expect plan_and_order("cut S2, prop S1, cut C6", "cut C6")
    == (orders("cut S2, cut C6"), orders("prop S1"))
}

test "a step that goes leaves its days to those after it" {
  expect plan_and_order("timber S1, prop S1, timber S3, prop S5", "timber C1")
    == (orders("timber S3"), orders("timber S1, prop S1, prop S5"))
}
