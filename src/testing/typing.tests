// Plays the game as a player does, by typing lines and reading what's printed.
import ../park { Park }
import ../session { Session, playing }

// Types the lines, which have semicolons between them, and returns the reply to the last.
pub fn say(edit session: Session, lines: Str) -> Text {
  var reply = List<Text>()
  for line in lines.split(';') { reply = session.respond(line) }
  reply.join("\n")
}

// A game in the park with this number, once the lines have been typed.
pub fn after(seed: u64, lines: Str) -> Session {
  var session = Session(seed)
  _ = say(edit session, lines)
  session
}

// What `say` would return in a copy of the park, with no plan.
pub fn reply_in(park: Park, lines: Str) -> Text {
  var session = playing(park)
  say(edit session, lines)
}

// The line that the foreman suggests.
pub fn hinted_line(edit session: Session) -> Text {
  hint = say(edit session, "hint")
  hint.cut_text(": ").1 else panic("a hint ends with a command")
}

// Types every hint, up to and including next, and returns the week's report.
pub fn follow_hints(edit session: Session) -> Text {
  loop {
    line = hinted_line(edit session)
    reply = say(edit session, line)
    if line == "next" { return reply }
  }
}

// Types every hint until the game is over, and returns the last reply.
pub fn follow_hints_to_the_end(edit session: Session) -> Text {
  loop {
    report = follow_hints(edit session)
    if session.is_over() { return report }
  }
}
