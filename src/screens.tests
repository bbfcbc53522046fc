import random
import ./park { Order, swap_wood }
import ./testing/plain
import ./testing/reading { board_rows_in, table_in }
import ./testing/seasons { mixed_season, random_order }
import ./testing/typing { after, say }
import ./wood { Wood }

fn inspected_carousel() -> Park {
  var park = Park(random.new(3))
  _ = park.carry_out(:inspect(:carousel)) catch _ { panic("a new park can afford an inspection") }
  park
}

test "the board lists what's known to be wrong with each ride" {
  expect board(inspected_carousel()).join("\n") == """
    WEEK 1 OF 20: $185 and 5 days of work left
      S  Swingboats      blocked by vine: S1 S2
                         not inspected
      C  Carousel        blocked by vine: C4 C5
                         too weak to open: C2 C4 C6 C8
      H  Helter-skelter  blocked by vine: H4 H7
                         not inspected
      W  Big Wheel       blocked by vine: W1 W4 W9
                         not inspected
      R  Roller Coaster  blocked by vine: R1 R9 R10 R11 R12
                         not inspected
    """
}

test "a long list on the board goes on indented" {
  var park = Park(random.new(3))
  for id in Ride.coaster.member_ids() { swap_wood(edit park, id, Wood.weathered(0).inspected()) }

  expect board(park).last_items(2) == [
    "                     too weak to open: R1 R2 R3 R4 R5 R6 R7 R8 R9 R10 R11 R12",
    "                                       R13 R14 R15 R16 R17",
  ]
}

test "a ride is drawn with its props and its wreckage, and says why each part fell" {
  var park = inspected_carousel()
  for at in [4, 5] { _ = park.carry_out(:prop(MemberId { ride: :carousel, at })) }
  _ = park.carry_out(:cut(:trunk(:well)))
  _ = park.end_week()
  lines = look(park, :carousel)
  expect lines[5..13] == [
    `          +===[C1]====+`,
    `          .           |`,
    `         C2          C3`,
    `          .           |`,
    `    +. .[C4] . .+===[C5]====+`,
    `    |           |    /\     |`,
    `   C6          C7          C8`,
    `   /|\          |           |`,
  ]
  expect lines[16].lines()[..8].join("\n") == """
              Vine grip  Load now  Load to open  Strength
    C1  beam                    6            10        10
    C2  post                                  7            fell when C4 snapped
                                                           (load 11, strength 8)
    C3  post                    8             7         9  sagged
    C4  beam                                 17            snapped (load 11,
                                                           strength 8)
    C5  beam                    8            11        18  propped
    """
}

test "vines are drawn, and wood that hasn't been inspected has no figure" {
  lines = look(inspected_carousel(), :swingboats)
  expect lines[4..6] == [`    +&&&[S1]&&&&+&&&[S2]&&&&+`, `    |           &           &`]
  expect lines[11].lines()[1]
    == "S1  beam          2         4            10         ?  blocked by vine"
}

fn marked_as_sagged(park: Park) -> List<MemberId> {
  Ride.all.flat_map(ride => {
    rows = table_in(look(park, ride).join("\n"))
    ride.member_ids().filter(id => rows[id.at].notes.contains("sagged"))
  })
}

test "just the wood that sagged in the last report is marked, whatever the crew does" (seed: u32) {
  set_time_limit(120s)
  var park = Park(random.new(seed)), rng = random.new(seed)
  for _ in 0..12 {
    var sagged = park.end_week().rides.flat_map(report => report.sagging)
    expect marked_as_sagged(park) == sagged

    var orders: List<Order> = [random_order(park, edit rng)]
    if rng.choice(sagged) is some(id) { orders.extend([:prop(id), :cut(:member(id)), :timber(id)]) }
    rng.shuffle(edit orders)
    for order in orders {
      is_done = park.refusal(order) is none
      _ = park.carry_out(order) catch _ { [] }
      if is_done { sagged.retain(id => order != :timber(id)) }
      expect marked_as_sagged(park) == sagged
    }
  }
}

fn check_loads(park: Park) {
  now = plain.loads_now(park)
  for ride in Ride.all {
    rows = table_in(look(park, ride).join("\n"))
    to_open = plain.loads_once_rebuilt(park, ride)
    for id in ride.member_ids() {
      member = park.member(id)
      expect rows[id.at].load_now == if member.is_standing() { "{now[id]}" } else { "" }
      expect rows[id.at].load_to_open == "{to_open[id.at]}"

      is_in_doubt = member.wood.survey is not none and to_open[id.at] > plain.can_bear(park, id)
      expect rows[id.at].notes.contains("too weak to open")
        == (member.is_standing() and is_in_doubt)
    }
  }
}

test "the loads on screen are what members carry now, and will once the ride is rebuilt" (
  seed: u32,
) {
  set_time_limit(120s)
  for turn in mixed_season(seed, :clueless).filter(turn => turn.order is none) {
    check_loads(turn.park)
    check_loads(turn.outcome())
  }
}

test "a ride that's wholly down has one row on the board, and is drawn with no roof" {
  var session = after(7, "cut well; cut lake; next")
  expect board_rows_in(say(edit session, "park"), :carousel)
    == ["  C  Carousel        down: C1 C2 C3 C4 C5 C6 C7 C8"]
  expect say(edit session, "look C").lines()[..3]
    == ["CAROUSEL, for 30 visitors a week", "", "          +. .[C1] . .+"]
}
