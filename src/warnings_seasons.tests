// Checks the warnings all through random seasons, and among wreckage.
import random { Rng }
import ./commands
import ./park { Order, Park, swap_wood }
import ./rides { Ride, all_members }
import ./screens
import ./session { Session, park_in, playing }
import ./testing/notebook { Notebook, notebooks_for }
import ./testing/plain
import ./testing/reading { too_wide }
import ./testing/seasons { Skill, lucky_season, mixed_season, random_order }
import ./testing/typing { reply_in, say }
import ./vines { Root }
import ./wood { Wood }

// Types the order, and checks that its reply has each warning that's due.
fn check_warnings_are_given(edit session: Session, order: Order) {
  before = plain.loads_now(park_in(session))
  counted = Ride.all.filter(ride => park_in(session).is_sure_to_open(ride))
  reply = say(edit session, commands.spell(order)).lines().map(line => "{line}")
  park = park_in(session)
  loads = plain.loads_now(park)
  var warnings = List<Text>()
  for ride in Ride.all {
    is_strained = ride.member_ids().any(id => {
      loads[id] > if order == :timber(id) { park.member(id).wood.strength } else { before[id] }
    })

    if is_strained { warnings.append(plain.warnings(park, ride, loads)) }
  }

  for ride in counted.filter(ride => not park.is_sure_to_open(ride)) {
    warnings.push("Warning: you can no longer count on the {ride.title} opening.")
    warnings.append(screens.board_rows(park, ride))
  }

  expect warnings.filter(line => not reply.has(line)) == []
  if order is :timber(_) { expect reply[1..reply.size - 1] == warnings }

  // Whatever the rule for speaking of a ride, no order may doom a member in silence.
  for id, load in loads {
    survey = park.member(id).wood.survey else continue
    if load > before[id] and load > survey.at_most {
      expect reply.any(line => line.starts_with("DANGER: {id.label()} "))
    }
  }
}

test "any order that raises another member's load says how that ride stands" (seed: u32) {
  set_time_limit(120s)
  for turn in mixed_season(seed, :fair) {
    if turn.order is some(order) and turn.park.refusal(order) is none {
      var session = playing(turn.park)
      check_warnings_are_given(edit session, order)
    }
  }
}

// Some of its wood snaps at a touch and the rest holds, which leaves frames lopsided.
fn patchy_park(seed: u32, edit rng: Rng) -> Park {
  var park = Park(random.new(seed))
  for id in all_members {
    swap_wood(edit park, id, Wood.weathered(if rng.chance(0.2) { 4 } else { 40 }))
  }

  park
}

// Cuts a trunk each week, and tries every cut and timber on what's left.
// Returns how often a new member was overloaded, though no other member's load rose.
fn check_warnings_among_wreckage(seed: u32) -> Int {
  var rng = random.new(seed), park = patchy_park(seed, edit rng), lone_overloads = 0
  for root in Root.all {
    _ = park.carry_out(:cut(:trunk(root)))
    for id in rng.sample(all_members, 2) {
      _ = park.carry_out(:prop(id)) catch _ { continue }
    }

    _ = park.carry_out(:inspect(Ride.all[rng.below(5)])) catch _ { [] }
    _ = park.end_week()

    before = plain.loads_now(park)
    cuts = park.vines.stems.keys().map(site => Order.cut(site))
    for order in cuts + all_members.map(id => Order.timber(id)) {
      if park.refusal(order) is not none { continue }
      var session = playing(park)
      check_warnings_are_given(edit session, order)

      :timber(id) = order else continue
      loads = plain.loads_now(park_in(session))
      is_alone = all_members.all(other => other == id or loads[other] <= before[other])
      if is_alone and loads[id] > park_in(session).member(id).wood.strength { lone_overloads += 1 }
    }
  }

  lone_overloads
}

test "every cut and timber among wreckage warns of what it overloads" (seed: u32) {
  set_time_limit(120s)
  _ = check_warnings_among_wreckage(seed)
}

test "patchy parks leave wreckage where only the new timber is overloaded" {
  expect List.filled_by(40, seed => check_warnings_among_wreckage(u32(seed))).sum() >= 5
}

// Whatever the order, its plan or its trace says of a ride's loads is all that's known of them.
fn Notebook.check_warnings_are_true(self, order: Order) {
  var after = copy @park
  _ = after.carry_out(order) catch _ { return }
  loads = plain.loads_now(after)
  var lines: List<Text> = [commands.spell(order), "plan {commands.spell(order)}"]
  if order is :cut(site) { lines.push("trace {site.label()}") }
  for reply in lines.map(line => reply_in(@park, line)) {
    for ride in Ride.all {
      holds = "The {ride.title} will hold."
      warnings = reply.lines().map(line => "{line}").filter(line => {
        line == holds
          or line == "Risky: nobody has inspected the {ride.title}."
          or ["Risky", "DANGER"].any(word => line.starts_with("{word}: {ride.letter}"))
      })

      expect warnings == [] or warnings == plain.warnings(after, ride, loads)
      if reply.lines().has(holds) { expect plain.week(after, ride).falls == [] }
    }
  }
}

test "no warning doubts a load that's known to be borne, and what's said to hold does" (
  seed: u32,
  skill: Skill,
) {
  set_time_limit(120s)
  var rng = random.new(seed)
  for notebook in notebooks_for(lucky_season(seed, skill)) {
    notebook.check_warnings_are_true(random_order(notebook.park, edit rng))
  }
}

// Returns how many rides the order takes out of the takings.
fn Notebook.check_lost_rows(self, order: Order) -> Size {
  if @park.refusal(order) is not none { return 0 }
  var after = copy self, planner = playing(@park)
  after.play(order)
  line = commands.spell(order)
  reply = reply_in(@park, line)
  lost = Ride.all.filter(ride => @is_set_to_open(ride) and not after.is_set_to_open(ride))
  expect reply.lines().filter(row => row.starts_with("Warning")).map(row => "{row}")
    == lost.map(ride => "Warning: you can no longer count on the {ride.title} opening.")
  expect too_wide(reply) == []

  expect not say(edit planner, "plan {line}").contains("Warning")
  if order is not :inspect(_) { expect say(edit planner, "go") == reply }
  lost.size
}

// Tries a random order at each turn, and new timber in place of a propped member.
fn check_lost_rows_in_season(seed: u32, skill: Skill) -> Int {
  var rng = random.new(seed), losses = 0
  for notebook in notebooks_for(lucky_season(seed, skill)) {
    losses += notebook.check_lost_rows(random_order(notebook.park, edit rng))
    propped = all_members.filter(id => notebook.park.member(id).is_propped)
    if rng.choice(propped) is some(id) { losses += notebook.check_lost_rows(:timber(id)) }
  }

  losses
}

test "any order that takes a ride out of the takings warns of it, and no other does" (
  seed: u32,
  skill: Skill,
) {
  set_time_limit(120s)
  _ = check_lost_rows_in_season(seed, skill)
}

test "lucky seasons offer orders that take a ride out of the takings" {
  set_time_limit(120s)
  expect List.filled_by(4, at => check_lost_rows_in_season(u32(at), Skill.all[at])).sum() >= 20
}
