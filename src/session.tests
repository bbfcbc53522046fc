import random
import ./rides { MemberId, Ride, all_members }
import ./rules
import ./testing/games {
  park_11033_in_its_last_week, park_140_with_its_carousel_open, park_198_with_two_days_left,
}
import ./testing/plain
import ./testing/reading { row_in, table_in }
import ./testing/seasons { mixed_season }
import ./testing/typing { after, follow_hints, hinted_line, say }
import ./vines

pub fn playing(take park: Park) -> Session { Session { seed: 0, park, par: 0 } }

pub fn park_in(session: Session) -> read Park { session.park }

test "a player who types every hint wins in par, however much they look around" {
  var session = Session(u64(each(0..4))), reply = ""
  while not session.is_over() {
    _ = say(edit session, "park; look r; vines; trace lake; help")
    line = hinted_line(edit session)
    reply = say(edit session, line)
  }

  expect reply.lines().has("THE FAIRGROUND IS OPEN!")
  expect reply.lines().last() == "That's just what the foreman had reckoned on."
}

test "any park that's dealt stands through an idle week, and its hints win in par" (seed: u64) {
  set_time_limit(120s)
  var session = Session(seed), idle = copy session.park
  expect idle.end_week().rides.all(report => report.falls.is_empty())

  while not session.is_over() { _ = follow_hints(edit session) }
  expect session.park.ending() == :reopened and session.park.week - 1 == session.par
  expect session.par <= 20
}

test "the board doesn't doubt wood whose survey has gone stale, if it has borne the load since" {
  var session = park_11033_in_its_last_week()
  expect say(edit session, "park").lines()[1..] == [
    "  S  Swingboats      open",
    "  C  Carousel        open",
    "  H  Helter-skelter  open",
    "  W  Big Wheel       ready to open",
    "  R  Roller Coaster  open",
  ]

  r5 = row_in(say(edit session, "look R"), "R5")
  expect r5.strength == "4-6" and r5.notes == "propped"

  session = park_140_with_its_carousel_open()
  expect say(edit session, "park").lines().has("  C  Carousel        open")
}

test "nor wood that has opened with no inspection, until a vine may have rotted it" {
  var session = Session(7)
  expect say(edit session, "prop S2; cut C6; next; park").lines()[1..3]
    == ["  S  Swingboats      open", "  C  Carousel        blocked by vine: C4 C5"]
  expect table_in(say(edit session, "look S")).map(row => row.strength) == ["?", "?", "?", "?", "?"]
  expect hinted_line(edit session) != "inspect S"

  expect say(edit session, "next; next; next; park").lines().has("  S  Swingboats      open")
  expect say(edit session, "trace S5").lines().last() == "The Swingboats will hold."
  expect say(edit session, "next; park").lines()[1..3]
    == ["  S  Swingboats      blocked by vine: S2", "                     not inspected"]
}

test "new timber that overloads another member is warned of" {
  var session = Session(7)
  expect say(edit session, "inspect S; inspect C; prop S2; cut C6; next; timber S2") == """
    The crew fits new timber at S2, of strength 15.
    DANGER: S5 has to carry 5, and its strength is 4.
    Warning: you can no longer count on the Swingboats opening.
      S  Swingboats      OVERLOADED: S5
                         too weak to open: S5
    You have $148 and 4 days of work left.
    """

  session = park_198_with_two_days_left()
  expect say(edit session, "timber C4") == """
    The crew fits new timber at C4, of strength 22.
    Risky: C6 has to carry 8, and its strength is 7-8.
    DANGER: C7 has to carry 9, and its strength is 6-7.
    You have $84 and 0 days of work left.
    """
}

test "so is new timber that's overloaded itself" {
  var session = Session(109)
  expect say(edit session, "prop H8; cut well; next; cut lake; next; timber H8") == """
    The crew fits new timber at H8, of strength 26.
    DANGER: H8 has to carry 28, and its strength is 26.
    Risky: nobody has inspected the Helter-skelter.
    You have $175 and 4 days of work left.
    """
}

test "new timber that takes a ride out of the takings says so, though the ride will hold" {
  var session = park_140_with_its_carousel_open(), planner = park_140_with_its_carousel_open()
  reply = say(edit session, "timber C4")
  expect reply == """
    The crew fits new timber at C4, of strength 22.
    The Carousel will hold.
    Warning: you can no longer count on the Carousel opening.
      C  Carousel        may be too weak to open: C6
    You have $136 and 4 days of work left.
    """
  expect say(edit session, "takings").lines().last_items(2)
    == ["That's $41, which brings you to $177.", "In doubt: Carousel"]

  expect not say(edit planner, "plan timber C4").contains("Warning")
  expect say(edit planner, "go") == reply
}

test "it says so of a ride that has yet to open too, but not of one that keeps its row" {
  var session = Session(7)
  expect say(edit session, "inspect S; prop S2; cut C6; timber S2") == """
    The crew fits new timber at S2, of strength 15.
    DANGER: S5 has to carry 5, and its strength is 4.
    Warning: you can no longer count on the Swingboats opening.
      S  Swingboats      OVERLOADED: S5
                         too weak to open: S5
    You have $120 and 1 day of work left.
    """
  expect middle_of_reply_in_park_7("inspect S; prop S2; cut C6; timber S1") == []
}

// The last reply, without its first line, on the work, and its last, on the money and days left.
fn middle_of_reply_in_park_7(lines: Str) -> List<Text> {
  var session = Session(7)
  reply = say(edit session, lines).lines().map(line => "{line}")
  copy reply[1..reply.size - 1]
}

test "new timber only speaks of the ride if it raises a load, and only says what's known" {
  expect middle_of_reply_in_park_7("prop S1; timber S1")
    == ["Risky: nobody has inspected the Swingboats."]
  expect middle_of_reply_in_park_7("inspect S; prop S1; timber S1") == ["The Swingboats will hold."]
  expect middle_of_reply_in_park_7("inspect S; timber S1") == []
}

test "timber that would change nothing is refused, until there's a prop to take away" {
  var session = Session(7)
  expect say(edit session, "timber S1; timber S1") == "S1 is already as strong as new timber."
  expect say(edit session, "park").lines()[0].ends_with("$150 and 4 days of work left")
  expect say(edit session, "prop S1; timber S1").lines().last()
    == "You have $85 and 1 day of work left."
}

test "that goes by the strength on screen, after any vine, and before the days and the money" {
  (lines, reply) = each(
    ("timber S3", "The crew fits new timber at S3, of strength 12."),
    ("inspect S; timber S3", "S3 is already as strong as new timber."),
    ("inspect C; timber C4", "There's a vine around C4. Cut that first."),
    ("timber S1; timber S3; timber C1; timber S1", "S1 is already as strong as new timber."),
  )
  var session = Session(7)
  expect say(edit session, lines).lines()[0] == reply
}

fn Session.check_warnings(edit self, order: Order) {
  before = plain.loads_now(@park)
  counted = Ride.all.filter(ride => @park.is_sure_to_open(ride))
  reply = @respond(commands.spell(order))
  loads = plain.loads_now(@park)
  var warnings = List<Text>()
  for ride in Ride.all {
    is_strained = ride.member_ids().any(id => {
      loads[id] > if order == :timber(id) { @park.member(id).wood.strength } else { before[id] }
    })

    if is_strained { warnings.append(plain.warnings(@park, ride, loads)) }
  }

  for ride in counted.filter(ride => not @park.is_sure_to_open(ride)) {
    warnings.push("Warning: you can no longer count on the {ride.title} opening.")
    warnings.append(screens.board_rows(@park, ride))
  }

  expect warnings.filter(line => not reply.has(line)) == []
  if order is :timber(_) { expect reply[1..reply.size - 1] == warnings }

  // Whatever the rule for speaking of a ride, no order may doom a member in silence.
  for id, load in loads {
    survey = @park.member(id).wood.survey else continue
    if load > before[id] and load > survey.at_most {
      expect reply.any(line => line.starts_with("DANGER: {id.label()} "))
    }
  }
}

test "any order that raises another member's load says how that ride stands" (seed: u32) {
  set_time_limit(120s)
  for turn in mixed_season(seed, :fair) {
    if turn.order is some(order) and turn.park.refusal(order) is none {
      var session = playing(turn.park)
      session.check_warnings(order)
    }
  }
}

// Cuts a trunk each week, and tries every cut and timber on what's left.
// Returns how often a new member was overloaded, though no other member's load rose.
fn check_warnings_among_wreckage(seed: u32) -> Int {
  var rng = random.new(seed), park = rules.patchy_park(seed, edit rng), lone_overloads = 0
  for root in vines.Root.all {
    _ = park.carry_out(:cut(:trunk(root)))
    for id in rng.sample(all_members, 2) {
      _ = park.carry_out(:prop(id)) catch _ { continue }
    }

    _ = park.carry_out(:inspect(Ride.all[rng.below(5)])) catch _ { [] }
    _ = park.end_week()

    before = plain.loads_now(park)
    cuts = park.vines.stems.keys().map(site => Order.cut(site))
    for order in cuts + all_members.map(id => Order.timber(id)) {
      if park.refusal(order) is not none { continue }
      var session = playing(park)
      session.check_warnings(order)

      :timber(id) = order else continue
      loads = plain.loads_now(session.park)
      is_alone = all_members.all(other => other == id or loads[other] <= before[other])
      if is_alone and loads[id] > session.park.member(id).wood.strength { lone_overloads += 1 }
    }
  }

  lone_overloads
}

test "every cut and timber among wreckage warns of what it overloads" (seed: u32) {
  set_time_limit(120s)
  _ = check_warnings_among_wreckage(seed)
}

test "that wreckage has places where only the new timber is overloaded" {
  expect List.filled_by(40, seed => check_warnings_among_wreckage(u32(seed))).sum() >= 5
}

test "the strength that's shown is exact after an inspection, and stays true" (seed: u32) {
  var session = playing(Park(random.new(seed)))
  ride = Ride.all[seed % 5]
  _ = say(edit session, "inspect {ride.letter}")
  for week in 0..8 {
    rows = table_in(say(edit session, "look {ride.letter}"))
    for id in ride.member_ids().filter(id => session.park.member(id).is_standing()) {
      cell = rows[id.at].strength
      range = cell.split('-').map(figure => figure.to_int() else panic("{cell} isn't a range"))
      expect range[0] <= session.park.member(id).wood.strength <= range[range.size - 1]
      if week == 0 { expect range.size == 1 }
    }

    _ = say(edit session, "next")
  }
}

test "new timber isn't marked as sagged, but wood that's only been propped is" {
  var session = after(9, "inspect S; cut S2; prop S5; inspect C; cut well; next; prop C4")
  expect row_in(say(edit session, "look C"), "C7").notes.ends_with("sagged")

  screen = say(edit session, "timber C7; look C")
  expect row_in(screen, "C7").strength == "25" and row_in(screen, "C7").notes == ""
  expect row_in(screen, "C4").notes.ends_with("sagged, propped")
}

test "a prop that fell with its member doesn't count toward opening" {
  var session = after(7, "inspect C; prop C2; cut well; cut lake; next")
  c2 = row_in(say(edit session, "look C"), "C2")
  expect (c2.name, c2.grip, c2.load_now, c2.load_to_open) == ("C2 post", "", "", "7")
}

test "nor does it hide that the wood below is too weak" {
  var session =
    after(11895, "next; next; next; inspect H; prop C6; prop W11; cut H6; prop H5; next")
  expect not session.park.member(MemberId { ride: :helter_skelter, at: 4 }).is_standing()
  expect row_in(say(edit session, "look H"), "H7").notes.contains("too weak to open")
}

test "the Helter-skelter can be named without its hyphen" {
  var spelled = Session(7), lettered = Session(7)
  expect say(edit spelled, "look Helter Skelter") == say(edit lettered, "look H")
  expect say(edit spelled, "inspect helter skelter") == say(edit lettered, "inspect H")
  expect say(edit spelled, "look helter")
    == "Name one ride, by its name or its letter: S, C, H, W or R."
}

test "a question mark asks for help" {
  var session = after(7, "cut lake; cut railway; cut well")
  expect say(edit session, "?") == say(edit session, "help")
}
