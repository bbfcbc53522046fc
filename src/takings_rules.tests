// Asks for the takings all through random seasons. Each reply is checked against a plain model,
// against what the week would really pay, and against parks that the player couldn't tell apart.
import random { Rng }
import ./commands
import ./foreman
import ./park { Order, Park, swap_wood }
import ./rides { MemberId, Ride, all_members }
import ./rules
import ./screens
import ./session { Session, plain_warnings, playing }
import ./testing/reading { table_in, too_wide }
import ./testing/typing { reply_in, say }
import ./wood { Wood }

// `loads_borne` is what openings have shown, as a player might keep it on paper.
type Model { park: Park, loads_borne: Map<MemberId, Int> = Map() }

fn Model.can_bear(self, id: MemberId) -> Int {
  max(@park.member(id).wood.survey?.at_least else 0, @loads_borne.get(id) else 0)
}

fn Model.is_known_to_be_sound(self, ride: Ride) -> Bool {
  loads = rules.loads_once_rebuilt(@park, ride)
  ride.member_ids().all(id => @park.member(id).is_standing() and loads[id.at] <= @can_bear(id))
}

fn Model.is_set_to_open(self, ride: Ride) -> Bool {
  rules.plain_week(@park, ride).opens and @is_known_to_be_sound(ride)
}

fn Model.is_in_doubt(self, ride: Ride) -> Bool {
  loads = rules.loads_once_rebuilt(@park, ride)
  not @is_set_to_open(ride) and ride.member_ids().all(id => {
    member = @park.member(id)
    member.is_standing()
      and (member.kind == :post or not @park.vines.has(:member(id)))
      and not (member.wood.survey is some(survey) and loads[id.at] > survey.at_most)
  })
}

fn Model.takings(self) -> Text {
  var lines: List<Text> = ["TAKINGS FOR WEEK {@park.week}"], total = 20
  for ride in Ride.all.filter(ride => @is_set_to_open(ride)) {
    dollars = ride.visitors - 2 * ride.member_ids().count(id => @park.member(id).is_propped)
    lines.push("  {ride.title.pad_end(16)}${dollars}")
    total += dollars
  }

  lines.push("  Sightseers      $20")
  lines.push("That's ${total}, which brings you to ${@park.cash + total}.")
  in_doubt = Ride.all.filter(ride => @is_in_doubt(ride)).map(ride => ride.title)
  if not in_doubt.is_empty() { lines.push("In doubt: {in_doubt.join(", ")}") }
  lines.join("\n")
}

fn Model.end_week(edit self) {
  for ride in Ride.all.filter(ride => rules.plain_week(@park, ride).opens) {
    loads = rules.loads_once_rebuilt(@park, ride)
    for id in ride.member_ids() {
      @loads_borne[id] = max(@loads_borne.get(id) else 0, loads[id.at])
    }
  }

  sprouted = @park.end_week().sprouted
  for id, edit strength in @loads_borne {
    if @park.vines.has(:member(id)) and not sprouted.has(:member(id)) { strength -= 1 }
  }
}

// What the foreman would do if he could see into the wood, which opens rides with no inspection.
fn lucky_order(park: Park) -> Order? {
  var known = copy park
  for id in all_members { swap_wood(edit known, id, park.member(id).wood.inspected()) }

  foreman.next_order(known)
}

fn Model.random_turn(edit self, edit rng: Rng) -> Text {
  @play(if rng.chance(0.85) { lucky_order(@park) } else { rules.random_order(@park, edit rng) })
}

// Gives an order or ends the week, and returns the line that does the same.
fn Model.play(edit self, choice: Order?) -> Text {
  order = choice else {
    @end_week()
    return "next"
  }

  line = commands.spell(order)
  _ = @park.carry_out(order) catch _ { return line }
  if order is :timber(id) { @loads_borne[id] = 0 }
  line
}

// The money that a reply says the player would have.
fn promised_cash(reply: Str) -> Int {
  reply.cut_last('$').1?.cut('.').0.to_int() else panic("its last figure is a sum")
}

// How often a ride had a row thanks to an opening, and how often one that would open had none.
type Tally { learned: Int = 0, withheld: Int = 0 }

fn check_season(seed: u32) -> Tally {
  var model = Model { park: Park(random.new(seed)) }, rng = random.new(seed), tally = Tally {}
  var session = playing(model.park), never_asks = playing(model.park)
  while not session.is_over() {
    reply = say(edit session, "takings")
    expect reply == model.takings()
    expect too_wide(reply) == []

    var ended = copy model.park
    _ = ended.end_week()
    expect ended.cash >= promised_cash(reply)

    // No ride opens that the reply didn't name.
    expect Ride.all.all(ride => not ended.is_open(ride) or reply.contains(ride.title))
    if ended.cash > promised_cash(reply) { tally.withheld += 1 }
    if reply != (Model { park: model.park }).takings() { tally.learned += 1 }

    line = model.random_turn(edit rng)
    expect say(edit session, line) == say(edit never_asks, line)
  }

  tally
}

test "takings names all that may open, counts what's known to, is always paid, and changes nothing" (
  seed: u32,
) {
  set_time_limit(120s)
  _ = check_season(seed)
}

test "those seasons have rides that are known from openings, and rides that open unforeseen" {
  set_time_limit(120s)
  tallies = List.filled_by(4, seed => check_season(u32(seed)))
  expect tallies.sum(tally => tally.learned) >= 20 and tallies.sum(tally => tally.withheld) >= 20
}

fn with_weaker_member(park: Park, id: MemberId) -> Session {
  var twin = copy park
  swap_wood(edit twin, id, Wood.weathered(park.member(id).wood.strength - 1))
  playing(twin)
}

// Plays the same season in parks that each began with one weaker member, for as long as their
// other replies are the same. Returns how many were first told apart by a ride that stayed shut.
fn check_twins(seed: u32) -> Int {
  var model = Model { park: Park(random.new(seed)) }, rng = random.new(seed), close_calls = 0
  var session = playing(model.park)
  var twins = rng.sample(all_members, 20).map(id => with_weaker_member(model.park, id))
  while not session.is_over() {
    takings = say(edit session, "takings")
    line = model.random_turn(edit rng)
    reply = say(edit session, line)
    for at in reverse 0..twins.size {
      expect say(edit twins[at], "takings") == takings
      other = say(edit twins[at], line)
      if other.count(" visitors") != reply.count(" visitors") { close_calls += 1 }
      if other != reply { _ = twins.remove(at) }
    }
  }

  close_calls
}

test "takings is never the first reply to tell two parks apart" (seed: u32) {
  set_time_limit(120s)
  _ = check_twins(seed)
}

test "some of those parks differ in just whether a ride will open" {
  set_time_limit(120s)
  expect List.filled_by(8, seed => check_twins(u32(seed))).sum() >= 5
}

// Runs the check at each turn of a season. The real foreman has a hand in most seasons, so that
// some rides open on surveys that then go stale, and others with none.
fn at_each_turn(seed: u32, check: fn(Model)) {
  var model = Model { park: Park(random.new(seed)) }, rng = random.new(seed)
  hint_chance = F64(seed % 4) * 0.3
  while model.park.ending() is none {
    expect all_members.all(id => rules.can_bear(model.park, id) == model.can_bear(id))
    check(model)
    _ = if rng.chance(hint_chance) {
      model.play(foreman.next_order(model.park))
    } else {
      model.random_turn(edit rng)
    }
  }
}

fn Model.check_hint(self) {
  hint = foreman.next_order(@park) else return
  counted = Ride.all.filter(ride => @is_set_to_open(ride))
  expect counted != Ride.all

  // Wood that's known to be sound needs no work, even while a vine blocks its ride.
  match hint {
    :prop(id) | :timber(id) => expect not @is_known_to_be_sound(id.ride)
    :inspect(ride) => {
      expect not counted.has(ride)
      if @is_known_to_be_sound(ride) { expect @park.sagged.any(id => id.ride == ride) }
    }
    :cut(_) => {}
  }

  var after = copy self
  _ = after.play(hint)
  expect counted.all(ride => after.is_set_to_open(ride))
}

test "no hint spends on wood that's known to be sound, loses a sure ride or delays a sure win" (
  seed: u32,
) {
  set_time_limit(120s)
  at_each_turn(seed, model => model.check_hint())
}

// The board and the notes in `look` doubt just the loads that a member isn't known to bear.
fn Model.check_doubts(self, ride: Ride) {
  board = screens.board_rows(@park, ride).join("\n")
  if @is_set_to_open(ride) {
    remark = if @park.is_open(ride) { "open" } else { "ready to open" }
    expect board == "  {ride.letter}  {ride.title.pad_end(16)}{remark}"
  } else {
    expect not board.contains("  open") and not board.contains("ready to open")
  }

  now = rules.loads_now(@park)
  to_open = rules.loads_once_rebuilt(@park, ride)
  rows = table_in(screens.look(@park, ride).join("\n"))
  var needs_inspection = false
  for id in ride.member_ids().filter(id => @park.member(id).is_standing()) {
    notes = rows[id.at].notes.lower_ascii()
    is_surveyed = @park.member(id).wood.survey is not none
    expect notes.contains("overloaded") == (is_surveyed and now[id] > @can_bear(id))
    expect notes.contains("too weak") == (is_surveyed and to_open[id.at] > @can_bear(id))
    if not is_surveyed and to_open[id.at] > @can_bear(id) { needs_inspection = true }
  }

  expect board.contains("not inspected") == needs_inspection
}

test "the board calls a ride open or ready just when takings counts it" (seed: u32) {
  set_time_limit(120s)
  at_each_turn(seed, model => {
    for ride in Ride.all { model.check_doubts(ride) }
  })
}

// Whatever the order, its plan or its trace says of a ride's loads is all that's known of them.
fn Model.check_warnings(self, order: Order) {
  var after = copy @park
  _ = after.carry_out(order) catch _ { return }
  loads = rules.loads_now(after)
  var lines: List<Text> = [commands.spell(order), "plan {commands.spell(order)}"]
  if order is :cut(site) { lines.push("trace {site.label()}") }
  for reply in lines.map(line => reply_in(@park, line)) {
    for ride in Ride.all {
      holds = "The {ride.title} will hold."
      warnings = reply.lines().map(line => "{line}").filter(line => {
        line == holds
          or line == "Risky: nobody has inspected the {ride.title}."
          or ["Risky", "DANGER"].any(word => line.starts_with("{word}: {ride.letter}"))
      })

      expect warnings == [] or warnings == plain_warnings(after, ride, loads)
      if reply.lines().has(holds) { expect rules.plain_week(after, ride).falls == [] }
    }
  }
}

test "no warning doubts a load that's known to be borne, and what's said to hold does" (seed: u32) {
  set_time_limit(120s)
  var rng = random.new(seed)
  at_each_turn(seed, model => model.check_warnings(rules.random_order(model.park, edit rng)))
}

// Returns how many rides the order takes out of the takings.
fn Model.check_lost_rows(self, order: Order) -> Size {
  if @park.refusal(order) is not none { return 0 }
  var after = copy self, planner = playing(@park)
  line = after.play(order)
  reply = reply_in(@park, line)
  lost = Ride.all.filter(ride => @is_set_to_open(ride) and not after.is_set_to_open(ride))
  expect reply.lines().filter(row => row.starts_with("Warning")).map(row => "{row}")
    == lost.map(ride => "Warning: you can no longer count on the {ride.title} opening.")
  expect too_wide(reply) == []

  expect not say(edit planner, "plan {line}").contains("Warning")
  if order is not :inspect(_) { expect say(edit planner, "go") == reply }
  lost.size
}

// Tries a random order at each turn, and new timber in place of a propped member.
fn check_lost_rows_in_season(seed: u32) -> Int {
  var rng = random.new(seed), losses = 0
  at_each_turn(seed, model => {
    losses += model.check_lost_rows(rules.random_order(model.park, edit rng))
    propped = all_members.filter(id => model.park.member(id).is_propped)
    if rng.choice(propped) is some(id) { losses += model.check_lost_rows(:timber(id)) }
  })

  losses
}

test "any order that takes a ride out of the takings warns of it, and no other does" (seed: u32) {
  set_time_limit(120s)
  _ = check_lost_rows_in_season(seed)
}

test "those seasons have such orders" {
  set_time_limit(120s)
  expect List.filled_by(4, seed => check_lost_rows_in_season(u32(seed))).sum() >= 20
}
