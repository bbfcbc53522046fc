// Types each line, and returns the last reply.
fn Session.type_in(edit self, lines: Str) -> List<Text> {
  var reply = List<Text>()
  for line in lines.split(',') { reply = @respond(line) }
  reply
}

fn Session.hinted_line(edit self) -> Text {
  hint = @respond("hint")[0]
  hint.cut_text(": ").1 else panic("a hint ends with a command")
}

// Types every hint, up to and including next, and returns the week's report.
fn Session.follow_hints(edit self) -> Text {
  loop {
    line = @hinted_line()
    reply = @respond(line)
    if line == "next" { return reply.join("\n") }
  }
}

test "a player who types every hint wins in par, however much they look around" {
  var session = Session(u64(each(0..4))), reply = List<Text>()
  while not session.is_over() {
    for line in ["park", "look r", "vines", "trace lake", "help"] { _ = session.respond(line) }
    line = session.hinted_line()
    reply = session.respond(line)
  }

  expect reply.has("THE FAIRGROUND IS OPEN!")
  expect reply.last() == "That's just what the foreman had reckoned on."
}

fn park_198_with_two_days_left() -> Session {
  var session = Session(198)
  _ = session.type_in("inspect S, prop S1, cut S2, prop S2, prop S5, inspect C, next")
  _ = session.type_in("prop C3, prop C4, cut well")
  session
}

test "the foreman doesn't take away a prop when it's too late to shore up what's below" {
  var session = park_198_with_two_days_left()
  expect session.park.week == 2 and session.park.days_left == 2
  expect not session.follow_hints().contains("SNAPPED")
}

test "the foreman doesn't make a cut that overloads more than he can mend" {
  var session = Session(203)
  _ = session.type_in("inspect S, prop S4, cut S2, timber S4, next")
  _ = session.type_in("prop S5, inspect C, cut C7, prop C1, prop C4, prop C8, next")
  _ = session.type_in("cut C3, prop C3, inspect H, cut well, next")
  _ = session.type_in("prop H1, prop H6, prop H9, inspect W, cut W4, prop W10, next")
  expect not session.follow_hints().contains("SNAPPED")
}

test "new timber that overloads another member is warned of" {
  var session = Session(7)
  expect session.type_in("inspect S, inspect C, prop S2, cut C6, next, timber S2") == [
    "The crew fits new timber at S2, of strength 15.",
    "DANGER: S5 has to carry 5, and its strength is 4.",
    "You have $148 and 4 days of work left.",
  ]

  session = park_198_with_two_days_left()
  expect session.respond("timber C4") == [
    "The crew fits new timber at C4, of strength 22.",
    "Risky: C6 has to carry 8, and its strength is 7-8.",
    "DANGER: C7 has to carry 9, and its strength is 6-7.",
    "You have $84 and 0 days of work left.",
  ]
}

fn middle_of_reply_in_park_7(lines: Str) -> List<Text> {
  var session = Session(7)
  reply = session.type_in(lines)
  copy reply[1..reply.size - 1]
}

test "new timber only speaks of the ride if it raises a load, and only says what's known" {
  expect middle_of_reply_in_park_7("prop S1, timber S1")
    == ["Risky: nobody has inspected the Swingboats."]
  expect middle_of_reply_in_park_7("inspect S, prop S1, timber S1") == ["The Swingboats will hold."]
  expect middle_of_reply_in_park_7("inspect S, timber S1") == []
}
