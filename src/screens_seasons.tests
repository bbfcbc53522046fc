// Checks the board and the tables in `look` all through random seasons.
import random
import ./park { Order, Park }
import ./rides { MemberId, Ride }
import ./screens
import ./session { park_in, playing }
import ./testing/notebook { Notebook, notebooks_for }
import ./testing/plain
import ./testing/reading { table_in }
import ./testing/seasons { Skill, lucky_season, mixed_season, random_order }
import ./testing/typing { say }

fn marked_as_sagged(park: Park) -> List<MemberId> {
  Ride.all.flat_map(ride => {
    rows = table_in(screens.look(park, ride).join("\n"))
    ride.member_ids().filter(id => rows[id.at].notes.contains("sagged"))
  })
}

test "just the wood that sagged in the last report is marked, whatever the crew does" (seed: u32) {
  set_time_limit(120s)
  var park = Park(random.new(seed)), rng = random.new(seed)
  for _ in 0..12 {
    var sagged = park.end_week().rides.flat_map(report => report.sagging)
    expect marked_as_sagged(park) == sagged

    var orders: List<Order> = [random_order(park, edit rng)]
    if rng.choice(sagged) is some(id) { orders.extend([:prop(id), :cut(:member(id)), :timber(id)]) }
    rng.shuffle(edit orders)
    for order in orders {
      is_done = park.refusal(order) is none
      _ = park.carry_out(order) catch _ { [] }
      if is_done { sagged.retain(id => order != :timber(id)) }
      expect marked_as_sagged(park) == sagged
    }
  }
}

fn check_loads(park: Park) {
  now = plain.loads_now(park)
  for ride in Ride.all {
    rows = table_in(screens.look(park, ride).join("\n"))
    to_open = plain.loads_once_rebuilt(park, ride)
    for id in ride.member_ids() {
      member = park.member(id)
      expect rows[id.at].load_now == if member.is_standing() { "{now[id]}" } else { "" }
      expect rows[id.at].load_to_open == "{to_open[id.at]}"

      is_in_doubt = member.wood.survey is not none and to_open[id.at] > plain.can_bear(park, id)
      expect rows[id.at].notes.contains("too weak to open")
        == (member.is_standing() and is_in_doubt)
    }
  }
}

test "the loads on screen are what members carry now, and will once the ride is rebuilt" (
  seed: u32,
) {
  set_time_limit(120s)
  for turn in mixed_season(seed, :clueless).filter(turn => turn.order is none) {
    check_loads(turn.park)
    check_loads(turn.outcome())
  }
}

test "the strength that's shown is exact after an inspection, and stays true" (seed: u32) {
  var session = playing(Park(random.new(seed)))
  ride = Ride.all[seed % 5]
  _ = say(edit session, "inspect {ride.letter}")
  for week in 0..8 {
    rows = table_in(say(edit session, "look {ride.letter}"))
    for id in ride.member_ids().filter(id => park_in(session).member(id).is_standing()) {
      cell = rows[id.at].strength
      range = cell.split('-').map(figure => figure.to_int() else panic("{cell} isn't a range"))
      expect range[0] <= park_in(session).member(id).wood.strength <= range[range.size - 1]
      if week == 0 { expect range.size == 1 }
    }

    _ = say(edit session, "next")
  }
}

// The board and the notes in `look` doubt just the loads that a member isn't known to bear.
fn Notebook.check_doubts(self, ride: Ride) {
  board = screens.board_rows(@park, ride).join("\n")
  if @is_set_to_open(ride) {
    remark = if @park.is_open(ride) { "open" } else { "ready to open" }
    expect board == "  {ride.letter}  {ride.title.pad_end(16)}{remark}"
  } else {
    expect not board.contains("  open") and not board.contains("ready to open")
  }

  now = plain.loads_now(@park)
  to_open = plain.loads_once_rebuilt(@park, ride)
  rows = table_in(screens.look(@park, ride).join("\n"))
  var needs_inspection = false
  for id in ride.member_ids().filter(id => @park.member(id).is_standing()) {
    notes = rows[id.at].notes.lower_ascii()
    is_surveyed = @park.member(id).wood.survey is not none
    expect notes.contains("overloaded") == (is_surveyed and now[id] > @can_bear(id))
    expect notes.contains("too weak") == (is_surveyed and to_open[id.at] > @can_bear(id))
    if not is_surveyed and to_open[id.at] > @can_bear(id) { needs_inspection = true }
  }

  expect board.contains("not inspected") == needs_inspection
}

test "the board calls a ride open or ready just when takings counts it" (seed: u32, skill: Skill) {
  set_time_limit(120s)
  for notebook in notebooks_for(lucky_season(seed, skill)) {
    for ride in Ride.all { notebook.check_doubts(ride) }
  }
}
