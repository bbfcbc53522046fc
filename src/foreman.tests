import ./commands
import ./park { carousel_post, small_park, sound, swap_wood, swing, with_purse, without_vines }
import ./rides { all_members }
import ./session { Session, park_in }
import ./testing/games {
  park_11033_in_its_last_week, park_140_with_its_carousel_open, park_198_with_two_days_left,
}
import ./testing/typing { after, follow_hints, hinted_line, reply_in, say }
import ./vines { Root }
import ./wood { Wood }

fn hint(park: Park) -> Text {
  next_order(park).map(order => commands.spell(order)) else "next"
}

// S2 is too weak to open even with its prop, and S5 leans on that prop.
fn park_with_propped_beam() -> Park {
  var park = small_park([10, 3, 7, 12, 4])
  for order in [Order.cut(carousel_post), :inspect(:swingboats), :prop(swing(2))] {
    _ = park.carry_out(order) catch _ { panic("a new park can afford these") }
  }

  park
}

test "the foreman takes a risk that he can mend that week, and otherwise guards against it first" {
  park = park_with_propped_beam()
  expect hint(with_purse(park, cash: 65, days_left: 3)) == "timber S2"
  expect hint(with_purse(park, cash: 65, days_left: 2)) == "prop S5"
  expect hint(with_purse(park, cash: 64, days_left: 3)) == "prop S5"
}

test "the foreman inspects a ride before he rebuilds on its old wood" {
  var park = small_park([0, 10, 7, 12, 7])
  _ = park.end_week()
  expect hint(park) == "inspect S"
  _ = park.carry_out(:inspect(:swingboats))
  expect hint(park) == "cut well"  // The Carousel has opened, so it needs no vine.
  _ = park.carry_out(:cut(:trunk(:well)))
  expect hint(park) == "timber S1"
}

test "replacing timber that's already new is no rescue, and doesn't put off inspecting a sag" {
  var park = small_park([7, 10, 7, 12, 7])
  for id in Ride.wheel.member_ids() {
    swap_wood(edit park, id, Wood.weathered(if id.at is 8 | 11 { 0 } else { 40 }))
  }

  _ = park.end_week()
  expect park.sagged == [swing(1)]

  // With W9 and W12 down, W13 has more to carry than new timber and a prop can bear.
  w13 = MemberId { ride: :wheel, at: 12 }
  _ = park.carry_out(:timber(w13))
  expect park.loads_now(:wheel)[w13.at] > park.member(w13).wood.strength + 6
  expect hint(park) == "inspect S"
}

test "the foreman lets a sag be once its ride is sure to open" {
  var park = without_vines(small_park([10, 10, 7, 12, 5]))
  swap_wood(edit park, MemberId { ride: :wheel, at: 0 }, Wood.weathered(8))  // It stays shut.
  _ = park.carry_out(:prop(swing(2)))
  _ = park.end_week()
  _ = park.carry_out(:timber(swing(2)))
  _ = park.end_week()
  expect park.sagged == [swing(5)] and hint(park) == "inspect S"

  _ = park.carry_out(:prop(swing(2)))  // The ride is now as it was when it opened.
  expect hint(park) == "inspect W"
}

test "the foreman is out of ideas just when he'd waste a whole week with $180 in hand" {
  days_left = each(0..=6)
  cash = each(0, 15, 179, 180, 181, 733)
  has_work = each(false, true)
  var park = with_purse(without_vines(small_park(sound)), Size(cash), Size(days_left))
  for id in all_members.filter(id => id.ride != :coaster or not has_work) {
    swap_wood(edit park, id, park.member(id).wood.inspected())
  }

  expected = if has_work and days_left >= 1 and cash >= 15 {
    "The foreman sucks his teeth, and suggests: inspect R"
  } else if days_left == 6 and cash >= 180 {
    "The foreman is out of ideas, and suggests: next"
  } else {
    "The foreman sucks his teeth, and suggests: next"
  }

  expect reply_in(park, "hint") == expected
}

test "the foreman doesn't take away a prop when it's too late to shore up what's below" {
  var session = park_198_with_two_days_left()
  expect park_in(session).week == 2 and park_in(session).days_left == 2
  expect not follow_hints(edit session).contains("SNAPPED")
}

test "the foreman doesn't make a cut that overloads more than he can mend" {
  var session = after(203, "inspect S; prop S4; cut S2; timber S4; next")
  _ = say(edit session, "prop S5; inspect C; cut C7; prop C1; prop C4; prop C8; next")
  _ = say(edit session, "cut C3; prop C3; inspect H; cut well; next")
  _ = say(edit session, "prop H1; prop H6; prop H9; inspect W; cut W4; prop W10; next")
  expect not follow_hints(edit session).contains("SNAPPED")
}

test "the foreman inspects a ride whose unknown wood has sagged" {
  var session = after(84, "inspect S; prop S4; cut S2; timber S4; prop S5; next")
  _ = say(edit session, "inspect C; cut well; prop C4; timber C5; next")
  _ = say(edit session, "prop C8; cut C8; timber C8; inspect H; prop H3; next")
  expect say(edit session, "hint") == "The foreman sucks his teeth, and suggests: inspect R"
  while not session.is_over() { expect not follow_hints(edit session).contains("SNAPPED") }
}

test "the foreman owns up when he's stuck, but not when he's done some work" {
  var session = Session(813)
  while park_in(session).week < 10 { _ = follow_hints(edit session) }
  expect hinted_line(edit session) == "cut R17"
  expect say(edit session, "cut R17; hint") == "The foreman sucks his teeth, and suggests: next"
  expect park_in(session).days_left == 5
  expect say(edit session, "next; hint") == "The foreman is out of ideas, and suggests: next"
}

test "the foreman takes a win that takings promises" {
  var session = park_11033_in_its_last_week()
  expect say(edit session, "hint") == "The foreman sucks his teeth, and suggests: next"
  expect say(edit session, "next")
    .lines()
    .has("It took you 20 weeks, and you have $347 in the tin.")
}

test "the foreman spends nothing on a ride that's sure to open" {
  var session = park_140_with_its_carousel_open()
  loop {
    line = hinted_line(edit session)
    if line == "next" { break }
    expect not ["inspect C", "prop C", "timber C"].any(work => line.starts_with(work))
    _ = say(edit session, line)
  }

  expect say(edit session, "next").lines().has("  Carousel        open, with 24 visitors")
}

// If this fails after a change to the prices or the vines, the game has lost its point.
test "care usually wins, and hacking through the trunks usually loses" {
  set_time_limit(120s)
  var careful_wins = 0, reckless_wins = 0
  for seed in 0..20 {
    var careful = Park(random.new(seed))
    var reckless = copy careful
    for root in Root.all { _ = reckless.carry_out(:cut(:trunk(root))) }
    play_out(edit careful)
    play_out(edit reckless)
    if careful.ending() == :reopened { careful_wins += 1 }
    if reckless.ending() == :reopened { reckless_wins += 1 }
  }

  expect careful_wins >= 18 and reckless_wins <= 3
}
