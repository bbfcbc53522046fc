// Types each line, and returns the last reply.
fn Session.type_in(edit self, lines: Str) -> List<Text> {
  var reply = List<Text>()
  for line in lines.split(',') { reply = @respond(line) }
  reply
}

fn Session.hinted_line(edit self) -> Text {
  hint = @respond("hint")[0]
  hint.cut_text(": ").1 else panic("a hint ends with a command")
}

// Types every hint, up to and including next, and returns the week's report.
fn Session.follow_hints(edit self) -> Text {
  loop {
    line = @hinted_line()
    reply = @respond(line)
    if line == "next" { return reply.join("\n") }
  }
}

test "a player who types every hint wins in par, however much they look around" {
  var session = Session(u64(each(0..4))), reply = List<Text>()
  while not session.is_over() {
    for line in ["park", "look r", "vines", "trace lake", "help"] { _ = session.respond(line) }
    line = session.hinted_line()
    reply = session.respond(line)
  }

  expect reply.has("THE FAIRGROUND IS OPEN!")
  expect reply.last() == "That's just what the foreman had reckoned on."
}

fn park_198_with_two_days_left() -> Session {
  var session = Session(198)
  _ = session.type_in("inspect S, prop S1, cut S2, prop S2, prop S5, inspect C, next")
  _ = session.type_in("prop C3, prop C4, cut well")
  session
}

test "the foreman doesn't take away a prop when it's too late to shore up what's below" {
  var session = park_198_with_two_days_left()
  expect session.park.week == 2 and session.park.days_left == 2
  expect not session.follow_hints().contains("SNAPPED")
}

test "the foreman doesn't make a cut that overloads more than he can mend" {
  var session = Session(203)
  _ = session.type_in("inspect S, prop S4, cut S2, timber S4, next")
  _ = session.type_in("prop S5, inspect C, cut C7, prop C1, prop C4, prop C8, next")
  _ = session.type_in("cut C3, prop C3, inspect H, cut well, next")
  _ = session.type_in("prop H1, prop H6, prop H9, inspect W, cut W4, prop W10, next")
  expect not session.follow_hints().contains("SNAPPED")
}
