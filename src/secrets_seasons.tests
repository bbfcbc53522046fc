// Types the same lines into two parks that differ only in strengths that the player doesn't know.
// Any difference in the replies would give those away.
import random { Rng }
import ./commands
import ./park { Order, Park, swap_wood }
import ./rides { MemberId, Ride, all_members }
import ./session { Session, playing }
import ./testing/plain
import ./testing/seasons { Skill, lucky_season, mixed_season, random_order }
import ./testing/typing { say }
import ./wood { Wood, load_borne }

// Wood with the same survey and the same openings, and any strength that those allow.
fn lookalike(wood: Wood, edit rng: Rng) -> Wood {
  borne = load_borne(wood)
  survey = wood.survey else return Wood.weathered(borne + rng.below(30)).after_bearing(borne)
  strength = rng.between(max(survey.at_least, borne), survey.at_most)
  var other = Wood.weathered(survey.at_most).inspected()
  for _ in survey.at_least..survey.at_most {
    other = other.after_week_of_rot(weakens: other.strength > strength)
  }

  expect other.survey == survey
  other.after_bearing(borne)
}

// Draws each member's strength again, and keeps the change if `stays_hidden` allows it.
fn twin_of(park: Park, edit rng: Rng, stays_hidden: fn(Park, MemberId) -> Bool) -> Park {
  var twin = copy park
  for id in all_members {
    swap_wood(edit twin, id, lookalike(park.member(id).wood, edit rng))
    if not stays_hidden(twin, id) { swap_wood(edit twin, id, park.member(id).wood) }
  }

  twin
}

// Types the lines in both parks, and returns the reply to the first.
fn expect_same_replies(park: Park, twin: Park, lines: [Text]) -> Text {
  var first = playing(park), second = playing(twin), replies = List<Text>()
  for line in lines {
    reply = say(edit first, line)
    expect say(edit second, line) == reply
    replies.push(reply)
  }

  replies[0]
}

fn looks() -> List<Text> {
  Ride.all.map(ride => "look {ride.letter}") + ["park", "takings"]
}

// An inspection that's carried out reveals what's standing on its own ride, and nothing else.
fn check_order(park: Park, order: Order, edit rng: Rng) -> Text {
  is_done = park.refusal(order) is none
  twin = twin_of(park, edit rng, (_, id) => {
    not (is_done and order == :inspect(id.ride) and park.member(id).is_standing())
  })

  expect_same_replies(park, twin, [commands.spell(order)] + looks())
}

// A plan reveals nothing at all, even when it's asked to inspect, or is carried out.
fn check_plan(park: Park, edit rng: Rng) {
  twin = twin_of(park, edit rng, (_, _) => true)
  steps = List.filled_by(6, _ => "plan {commands.spell(random_order(park, edit rng))}")
  previews = Ride.all.map(ride => "plan look {ride.letter}")
  _ = expect_same_replies(park, twin, steps + previews + ["plan drop 1", "go", "park"])
}

// The twin has the same snaps, sags and openings. The plain model judges that, since the game's own
// report might say too much.
fn check_week(park: Park, edit rng: Rng) -> Text {
  outcomes = Map.of(Ride.all, ride => (ride, plain.week(park, ride)))
  twin = twin_of(park, edit rng, (other, id) => plain.week(other, id.ride) == outcomes[id.ride])
  traces = rng.sample(park.vines.stems.keys(), 4).map(site => "trace {site.label()}")
  expect_same_replies(park, twin, ["next", "vines", "hint"] + looks() + traces)
}

// Returns the replies to the orders, and the weekly reports.
fn check_season(seed: u32, skill: Skill) -> Text {
  var rng = random.new(seed), transcript = ""
  for turn in mixed_season(seed, skill, orders_per_week: 4) {
    transcript.add(match turn.order {
      some(order) => check_order(turn.park, order, edit rng)
      none => check_week(turn.park, edit rng)
    })
  }

  transcript
}

test "no reply in a season depends on a hidden strength" (seed: u32, skill: Skill) {
  set_time_limit(120s)
  _ = check_season(seed, skill)
}

test "mixed seasons reach each kind of reply that could give away a strength" {
  set_time_limit(120s)
  transcript = [Skill.poor, :fair, :good, :expert]
    .flat_map(skill => List.filled_by(2, at => check_season(u32(2 * Int(skill) + at), skill)))
    .join("")
  phrases = [
    "taps its way",
    "would tell you nothing new",
    "wedges a prop",
    "fits new timber",
    "already as strong",
    "no longer count on",
    "DANGER",
    "Risky: nobody",
    "will hold",
    "SNAPPED",
    "down with it came",
    "sagging",
    "OPENED",
    "HAD TO CLOSE",
    "can't carry riders",
    "OVERLOADED",
    "may be overloaded",
    "may be too weak",
    "THE FAIRGROUND IS OPEN",
    "THE SEASON IS OVER",
  ]
  expect phrases.filter(phrase => not transcript.contains(phrase)) == []
}

test "no reply about a plan depends on a hidden strength" (seed: u32) {
  set_time_limit(120s)
  var rng = random.new(seed), week = 0
  for turn in mixed_season(seed, :clueless, orders_per_week: 2) {
    if turn.park.week > week { check_plan(turn.park, edit rng) }
    week = turn.park.week
  }
}

fn with_weaker_member(park: Park, id: MemberId) -> Session {
  var twin = copy park
  swap_wood(edit twin, id, Wood.weathered(park.member(id).wood.strength - 1))
  playing(twin)
}

// Plays the same season in parks that each began with one weaker member, for as long as their
// other replies are the same. Returns how many were first told apart by a ride that stayed shut.
fn check_twins(seed: u32) -> Int {
  turns = lucky_season(seed, :clueless)
  var session = playing(turns[0].park), rng = random.new(seed), close_calls = 0
  var twins = rng.sample(all_members, 20).map(id => with_weaker_member(turns[0].park, id))
  for turn in turns {
    takings = say(edit session, "takings")
    line = turn.line()
    reply = say(edit session, line)
    for at in reverse 0..twins.size {
      expect say(edit twins[at], "takings") == takings
      other = say(edit twins[at], line)
      if other.count(" visitors") != reply.count(" visitors") { close_calls += 1 }
      if other != reply { _ = twins.remove(at) }
    }
  }

  close_calls
}

test "takings is never the first reply to tell two parks apart" (seed: u32) {
  set_time_limit(120s)
  _ = check_twins(seed)
}

test "some parks with one weaker member are first told apart by whether a ride opens" {
  set_time_limit(120s)
  expect List.filled_by(8, seed => check_twins(u32(seed))).sum() >= 5
}
