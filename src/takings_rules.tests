// Asks for the takings all through random seasons. Each reply is checked against a plain model,
// against what the week would really pay, and against parks that the player couldn't tell apart.
import random
import ./commands
import ./park { Order, Park, swap_wood }
import ./rides { MemberId, Ride, all_members }
import ./screens
import ./session { Session, playing }
import ./testing/notebook { Notebook, notebooks_for }
import ./testing/plain
import ./testing/reading { table_in, too_wide }
import ./testing/seasons { Skill, lucky_season, random_order }
import ./testing/typing { reply_in, say }
import ./wood { Wood }

fn Notebook.is_in_doubt(self, ride: Ride) -> Bool {
  loads = plain.loads_once_rebuilt(@park, ride)
  not @is_set_to_open(ride) and ride.member_ids().all(id => {
    member = @park.member(id)
    member.is_standing()
      and (member.kind == :post or not @park.vines.has(:member(id)))
      and not (member.wood.survey is some(survey) and loads[id.at] > survey.at_most)
  })
}

fn Notebook.takings(self) -> Text {
  var lines: List<Text> = ["TAKINGS FOR WEEK {@park.week}"], total = 20
  for ride in Ride.all.filter(ride => @is_set_to_open(ride)) {
    dollars = ride.visitors - 2 * ride.member_ids().count(id => @park.member(id).is_propped)
    lines.push("  {ride.title.pad_end(16)}${dollars}")
    total += dollars
  }

  lines.push("  Sightseers      $20")
  lines.push("That's ${total}, which brings you to ${@park.cash + total}.")
  in_doubt = Ride.all.filter(ride => @is_in_doubt(ride)).map(ride => ride.title)
  if not in_doubt.is_empty() { lines.push("In doubt: {in_doubt.join(", ")}") }
  lines.join("\n")
}

// The money that a reply says the player would have.
fn promised_cash(reply: Str) -> Int {
  reply.cut_last('$').1?.cut('.').0.to_int() else panic("its last figure is a sum")
}

// How often a ride had a row thanks to an opening, and how often one that would open had none.
type Tally { learned: Int = 0, withheld: Int = 0 }

fn check_season(seed: u32) -> Tally {
  turns = lucky_season(seed, :clueless)
  var session = playing(turns[0].park), never_asks = playing(turns[0].park), tally = Tally {}
  for at, notebook in notebooks_for(turns) {
    reply = say(edit session, "takings")
    expect reply == notebook.takings()
    expect too_wide(reply) == []

    var ended = copy notebook.park
    _ = ended.end_week()
    expect ended.cash >= promised_cash(reply)

    // No ride opens that the reply didn't name.
    expect Ride.all.all(ride => not ended.is_open(ride) or reply.contains(ride.title))
    if ended.cash > promised_cash(reply) { tally.withheld += 1 }
    if reply != (Notebook { park: notebook.park }).takings() { tally.learned += 1 }

    line = turns[at].line()
    expect say(edit session, line) == say(edit never_asks, line)
  }

  tally
}

test "takings names all that may open, counts what's known to, is always paid, and changes nothing" (
  seed: u32,
) {
  set_time_limit(120s)
  _ = check_season(seed)
}

test "those seasons have rides that are known from openings, and rides that open unforeseen" {
  set_time_limit(120s)
  tallies = List.filled_by(4, seed => check_season(u32(seed)))
  expect tallies.sum(tally => tally.learned) >= 20 and tallies.sum(tally => tally.withheld) >= 20
}

fn with_weaker_member(park: Park, id: MemberId) -> Session {
  var twin = copy park
  swap_wood(edit twin, id, Wood.weathered(park.member(id).wood.strength - 1))
  playing(twin)
}

// Plays the same season in parks that each began with one weaker member, for as long as their
// other replies are the same. Returns how many were first told apart by a ride that stayed shut.
fn check_twins(seed: u32) -> Int {
  turns = lucky_season(seed, :clueless)
  var session = playing(turns[0].park), rng = random.new(seed), close_calls = 0
  var twins = rng.sample(all_members, 20).map(id => with_weaker_member(turns[0].park, id))
  for turn in turns {
    takings = say(edit session, "takings")
    line = turn.line()
    reply = say(edit session, line)
    for at in reverse 0..twins.size {
      expect say(edit twins[at], "takings") == takings
      other = say(edit twins[at], line)
      if other.count(" visitors") != reply.count(" visitors") { close_calls += 1 }
      if other != reply { _ = twins.remove(at) }
    }
  }

  close_calls
}

test "takings is never the first reply to tell two parks apart" (seed: u32) {
  set_time_limit(120s)
  _ = check_twins(seed)
}

test "some of those parks differ in just whether a ride will open" {
  set_time_limit(120s)
  expect List.filled_by(8, seed => check_twins(u32(seed))).sum() >= 5
}

// The board and the notes in `look` doubt just the loads that a member isn't known to bear.
fn Notebook.check_doubts(self, ride: Ride) {
  board = screens.board_rows(@park, ride).join("\n")
  if @is_set_to_open(ride) {
    remark = if @park.is_open(ride) { "open" } else { "ready to open" }
    expect board == "  {ride.letter}  {ride.title.pad_end(16)}{remark}"
  } else {
    expect not board.contains("  open") and not board.contains("ready to open")
  }

  now = plain.loads_now(@park)
  to_open = plain.loads_once_rebuilt(@park, ride)
  rows = table_in(screens.look(@park, ride).join("\n"))
  var needs_inspection = false
  for id in ride.member_ids().filter(id => @park.member(id).is_standing()) {
    notes = rows[id.at].notes.lower_ascii()
    is_surveyed = @park.member(id).wood.survey is not none
    expect notes.contains("overloaded") == (is_surveyed and now[id] > @can_bear(id))
    expect notes.contains("too weak") == (is_surveyed and to_open[id.at] > @can_bear(id))
    if not is_surveyed and to_open[id.at] > @can_bear(id) { needs_inspection = true }
  }

  expect board.contains("not inspected") == needs_inspection
}

test "the board calls a ride open or ready just when takings counts it" (seed: u32, skill: Skill) {
  set_time_limit(120s)
  for notebook in notebooks_for(lucky_season(seed, skill)) {
    for ride in Ride.all { notebook.check_doubts(ride) }
  }
}

// Whatever the order, its plan or its trace says of a ride's loads is all that's known of them.
fn Notebook.check_warnings(self, order: Order) {
  var after = copy @park
  _ = after.carry_out(order) catch _ { return }
  loads = plain.loads_now(after)
  var lines: List<Text> = [commands.spell(order), "plan {commands.spell(order)}"]
  if order is :cut(site) { lines.push("trace {site.label()}") }
  for reply in lines.map(line => reply_in(@park, line)) {
    for ride in Ride.all {
      holds = "The {ride.title} will hold."
      warnings = reply.lines().map(line => "{line}").filter(line => {
        line == holds
          or line == "Risky: nobody has inspected the {ride.title}."
          or ["Risky", "DANGER"].any(word => line.starts_with("{word}: {ride.letter}"))
      })

      expect warnings == [] or warnings == plain.warnings(after, ride, loads)
      if reply.lines().has(holds) { expect plain.week(after, ride).falls == [] }
    }
  }
}

test "no warning doubts a load that's known to be borne, and what's said to hold does" (
  seed: u32,
  skill: Skill,
) {
  set_time_limit(120s)
  var rng = random.new(seed)
  for notebook in notebooks_for(lucky_season(seed, skill)) {
    notebook.check_warnings(random_order(notebook.park, edit rng))
  }
}

// Returns how many rides the order takes out of the takings.
fn Notebook.check_lost_rows(self, order: Order) -> Size {
  if @park.refusal(order) is not none { return 0 }
  var after = copy self, planner = playing(@park)
  after.play(order)
  line = commands.spell(order)
  reply = reply_in(@park, line)
  lost = Ride.all.filter(ride => @is_set_to_open(ride) and not after.is_set_to_open(ride))
  expect reply.lines().filter(row => row.starts_with("Warning")).map(row => "{row}")
    == lost.map(ride => "Warning: you can no longer count on the {ride.title} opening.")
  expect too_wide(reply) == []

  expect not say(edit planner, "plan {line}").contains("Warning")
  if order is not :inspect(_) { expect say(edit planner, "go") == reply }
  lost.size
}

// Tries a random order at each turn, and new timber in place of a propped member.
fn check_lost_rows_in_season(seed: u32, skill: Skill) -> Int {
  var rng = random.new(seed), losses = 0
  for notebook in notebooks_for(lucky_season(seed, skill)) {
    losses += notebook.check_lost_rows(random_order(notebook.park, edit rng))
    propped = all_members.filter(id => notebook.park.member(id).is_propped)
    if rng.choice(propped) is some(id) { losses += notebook.check_lost_rows(:timber(id)) }
  }

  losses
}

test "any order that takes a ride out of the takings warns of it, and no other does" (
  seed: u32,
  skill: Skill,
) {
  set_time_limit(120s)
  _ = check_lost_rows_in_season(seed, skill)
}

test "those seasons have such orders" {
  set_time_limit(120s)
  expect List.filled_by(4, at => check_lost_rows_in_season(u32(at), Skill.all[at])).sum() >= 20
}
