import ./commands
import ./foreman

fn park_7() -> Park { foreman.inherit(7).park }

fn order(line: Str) -> Order {
  command = commands.parse(line) catch _ { panic("{line} can't be read") }
  :order(given) = command else panic("{line} isn't an order")
  given
}

fn orders(lines: Str) -> List<Order> { lines.split(',').map(line => order(line)) }

fn plan_of(game: Park, lines: Str) -> Plan {
  var plan = Plan()
  plan.add(game, orders(lines))
  plan
}

test "each step is judged as if those before it were done" {
  game = park_7()
  expect plan_of(game, "timber S2") fails BadStep { objection: :refused(:vine_in_the_way(_)), .. }

  var plan = plan_of(game, "cut S2")
  expect plan.add(game, orders("cut S4")) fails BadStep { objection: :refused(:no_stem(_)), .. }
  plan.add(game, orders("timber S2"))

  rehearsal = plan.rehearse(game)
  expect rehearsal.jobs == [:thin_cut, :timber]
  expect rehearsal.withered.map(site => site.label()) == ["S4"]
  expect (rehearsal.park.cash, rehearsal.park.days_left) == (150, 3)
}

test "one bad step keeps out all that came with it, and the first is named" {
  game = park_7()
  var plan = plan_of(game, "prop S1")
  expect plan.add(game, orders("prop S2, inspect S, prop S1")) fails BadStep {
    step: :inspect(:swingboats),
    objection: :is_inspection,
  }

  expect plan.add(game, orders("prop S2, prop S1, inspect S")) fails BadStep {
    step: :prop(_),
    objection: :refused(:has_prop(_)),
  }

  expect plan.steps == orders("prop S1")
}
