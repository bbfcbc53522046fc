// Plans at random through whole seasons, and checks each reply against a plain model, which only
// ever gives orders one by one.
import random { Rng }
import ./commands { spell }
import ./foreman
import ./park { Order, Park }
import ./rides { Ride }
import ./session { playing }
import ./testing/plain
import ./testing/reading { board_rows_in, too_wide }
import ./testing/seasons { random_order }
import ./testing/typing { reply_in, say }

type Model { park: Park, steps: List<Order> = [] }

// The park after the orders, or none if any is refused.
fn after_all(park: Park, orders: [Order]) -> Park? {
  var later = copy park
  for order in orders {
    _ = later.carry_out(order) catch _ { return none }
  }

  later
}

fn Model.after_steps(self, count: Size) -> Park {
  after_all(@park, @steps[..count]) else panic("a planned step was refused")
}

fn Model.end(self) -> Park { @after_steps(@steps.size) }

fn Model.show(self) -> Text {
  if @steps.is_empty() { return "There's no plan." }

  var lines: List<Text> = ["THE PLAN"]
  for at, step in @steps {
    (dollars, days) = plain.price(@after_steps(at), step)
    price = if dollars > 0 { ", ${dollars}" } else { "" }
    lines.push("  {at + 1}. {spell(step)} ({days} day{if days > 1 { "s" } else { "" }}{price})")
  }

  end = @end()
  board = reply_in(end, "park")
  var withering = List<Text>(), warnings = List<Text>(), rows = List<Text>()
  for ride in Ride.all {
    lost = ride.member_ids()
      .filter(id => @park.vines.has(:member(id)) and not end.vines.has(:member(id)))
    withered = lost.filter(id => not @steps.has(:cut(:member(id)))).map(id => id.label())
    if not withered.is_empty() { withering.push("  {ride.title}: {withered.join(" ")}") }
    if not lost.is_empty() or @steps.any(step => spell(step).contains(" {ride.letter}")) {
      warnings.append(plain.warnings(end, ride, plain.loads_now(end)))
      rows.append(board_rows_in(board, ride))
    }
  }

  if not withering.is_empty() { lines.push("These stems wither:") }
  purse = board.lines()[0].cut_text(": ").1 else panic("the board gives the purse")
  (lines + withering + warnings + rows + ["You would have {purse}."]).join("\n")
}

fn Model.add(edit self, steps: List<Order>) -> Text {
  var longer = copy self
  for step in steps {
    heading = "Can't plan {spell(step)}:\n"
    if step is :inspect(_) {
      return heading + "An inspection can't be planned. Order it yourself."
    }

    if after_all(longer.end(), [step]) is none {
      return heading + reply_in(longer.end(), spell(step))
    }

    longer.steps.push(step)
  }

  @steps = longer.steps
  @show()
}

fn Model.judge_again(edit self, done: Order?) -> List<Text> {
  var lines = List<Text>(), unmatched = done
  for step in replace(edit @steps, []) {
    if step != unmatched and after_all(@end(), [step]) is not none {
      @steps.push(step)
    } else {
      lines.push("Dropped from the plan: {spell(step)}")
    }

    if step == unmatched { unmatched = none }
  }

  lines
}

fn Model.drop(edit self, at: Int) -> Text {
  if at >= @steps.size {
    return "There's no step {at + 1} to drop. Type plan to see what's planned."
  }

  _ = @steps.remove(at)
  dropped = @judge_again(none)
  (dropped + [@show()]).join("\n")
}

fn Model.give(edit self, order: Order) -> Text {
  reply = reply_in(@park, spell(order))
  @park = after_all(@park, [order]) else return reply
  ([reply] + @judge_again(order)).join("\n")
}

fn Model.clear(edit self) -> Text {
  @steps = []
  @show()
}

fn Model.go(edit self) -> Text {
  if @steps.is_empty() { return @show() }
  replies = List.filled_by(@steps.size, at => reply_in(@after_steps(at), spell(@steps[at])))
  self = Model { park: @end() }
  replies.join("\n\n")
}

fn Model.next(edit self) -> Text {
  if not @steps.is_empty() {
    return "You have a plan. Type go to carry it out, or plan clear."
  }

  reply = reply_in(@park, "next")
  _ = @park.end_week()
  reply
}

// Often picks a member that's in the plan already, so that steps depend on each other.
fn Model.random_order(self, edit rng: Rng) -> Order {
  if rng.chance(0.4) and rng.choice(@steps) is some(:cut(:member(id)) | :prop(id) | :timber(id)) {
    return [Order.cut(:member(id)), Order.prop(id), Order.timber(id)][rng.below(3)]
  }

  advice = if rng.chance(0.4) { foreman.next_order(@end()) } else { none }
  advice else random_order(@park, edit rng)
}

// A line to type, and the reply that it should get.
fn Model.random_turn(edit self, edit rng: Rng) -> (Text, Text) {
  match rng.below(12) {
    0..=3 => {
      var steps = List.filled_by(rng.between(1, 2), _ => @random_order(edit rng))
      if steps[0] is :cut(:member(id)) and rng.chance(0.5) { steps.push(:timber(id)) }
      ("plan {steps.map(step => spell(step)).join(", ")}", @add(steps))
    }
    4 | 5 => {
      order = @random_order(edit rng)
      (spell(order), @give(order))
    }
    6 => {
      at = rng.below(3)
      ("plan drop {at + 1}", @drop(at))
    }
    7 => {
      look = "look {Ride.all[rng.below(5)].letter}"
      if rng.chance(0.5) { return ("plan {look}", reply_in(@end(), look)) }
      line = [look, "park", "vines", "hint", "trace lake"][rng.below(5)]
      (line, reply_in(@park, line))
    }
    8 | 9 => if rng.chance(0.7) { ("go", @go()) } else { ("plan clear", @clear()) }
    else => ("next", @next())
  }
}

// Returns all the replies.
fn check_season(seed: u32) -> Text {
  var model = Model { park: Park(random.new(seed)) }, rng = random.new(seed), transcript = ""
  var session = playing(model.park)
  while not session.is_over() {
    (line, expected) = model.random_turn(edit rng)
    reply = say(edit session, line)
    expect (line, reply) == (line, expected)
    expect say(edit session, "takings") == reply_in(model.park, "takings")
    expect say(edit session, "plan takings") == reply_in(model.end(), "takings")
    expect say(edit session, "plan") == model.show()
    if line != "vines" { expect too_wide(reply) == [] }
    transcript.add("> {line}\n{reply}\n")
  }

  transcript
}

test "a season of planning is that of giving the same orders one by one" (seed: u32) {
  set_time_limit(120s)
  _ = check_season(seed)
}

test "random seasons of planning reach each thing that can happen to a plan" {
  set_time_limit(120s)
  transcript = List.filled_by(12, seed => check_season(u32(seed))).join("")
  phrases = [
    "  4. ",
    "(3 days, $90)",
    ")\nDANGER",
    ")\nRisky",
    ")\nThese stems wither",
    ":\nAn inspection can't",
    ":\nThat takes",
    ":\nThat costs",
    ":\nThere's a vine",
    ":\nThere's no living stem",
    "left.\nDropped",
    "plan drop 1\nDropped",
    "left.\n\nThe crew",
    "You have a plan.",
  ]
  expect phrases.filter(phrase => not transcript.contains(phrase)) == []
}
