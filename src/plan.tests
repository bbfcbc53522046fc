import ./commands
import ./foreman

fn park_7() -> Park { foreman.inherit(7).park }

fn order(line: Str) -> Order {
  command = commands.parse(line) catch _ { panic("{line} can't be read") }
  :order(given) = command else panic("{line} isn't an order")
  given
}

fn orders(lines: Str) -> List<Order> { lines.split(',').map(line => order(line)) }

fn plan_of(game: Park, lines: Str) -> Plan {
  var plan = Plan()
  plan.add(game, orders(lines))
  plan
}

test "each step is judged as if those before it were done" {
  game = park_7()
  expect plan_of(game, "timber S2") fails BadStep { objection: :refused(:vine_in_the_way(_)), .. }

  var plan = plan_of(game, "cut S2")
  expect plan.add(game, orders("cut S4")) fails BadStep { objection: :refused(:no_stem(_)), .. }
  plan.add(game, orders("timber S2"))

  rehearsal = plan.rehearse(game)
  expect rehearsal.jobs == [:thin_cut, :timber]
  expect rehearsal.withered.map(site => site.label()) == ["S4"]
  expect (rehearsal.park.cash, rehearsal.park.days_left) == (150, 3)
}

test "one bad step keeps out all that came with it, and the first is named" {
  game = park_7()
  var plan = plan_of(game, "prop S1")
  expect plan.add(game, orders("prop S2, inspect S, prop S1")) fails BadStep {
    step: :inspect(:swingboats),
    objection: :is_inspection,
  }

  expect plan.add(game, orders("prop S2, prop S1, inspect S")) fails BadStep {
    step: :prop(_),
    objection: :refused(:has_prop(_)),
  }

  expect plan.steps == orders("prop S1")
}

test "dropping a step takes out those that needed it" {
  game = park_7()
  var plan = plan_of(game, "cut S2, timber S2, prop S5")
  expect plan.drop(game, 0) == orders("timber S2")
  expect plan.steps == orders("prop S5")
}

// Plans some steps and then does one order. Returns the steps that go, and those that stay.
fn plan_and_order(planned: Str, done: Str) -> (List<Order>, List<Order>) {
  var game = park_7(), plan = plan_of(game, planned)
  _ = game.carry_out(order(done))
  dropped = plan.catch_up(game, order(done))
  (dropped, plan.steps)
}

test "an order takes out only the first step that matches it" {
  expect plan_and_order("timber S1, prop S1, timber S1", "timber S1")
    == (orders("timber S1"), orders("prop S1, timber S1"))
}

test "steps go in the plan's order, wherever the matching one is" {
  expect plan_and_order("cut S2, prop S1, cut C6", "cut C6")
    == (orders("cut S2, cut C6"), orders("prop S1"))
}

test "a step that goes leaves its days to those after it" {
  expect plan_and_order("timber S1, prop S1, timber S3, prop S5", "timber C1")
    == (orders("timber S3"), orders("timber S1, prop S1, prop S5"))
}
