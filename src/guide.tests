import ./session { Session }
import ./testing/typing { after, say }

test "the help's examples of planning work" {
  var session = Session(7)
  help = say(edit session, "help")
  for (line, start) in [
    ("plan prop S2, cut C6", "THE PLAN"),
    ("plan look S", "SWINGBOATS"),
    ("plan drop 2", "THE PLAN"),
    ("go", "The crew"),
    ("plan clear", "There's no plan."),
  ] {
    expect help.contains("\n  {line}") and say(edit session, line).starts_with(start)
  }
}

test "the help explains takings and plan takings" {
  var session = Session(7)
  help = say(edit session, "help")
  expect help.contains("\n  takings  ") and help.contains("\n  plan takings\n")
}

test "the help says what an opening shows" {
  var session = Session(7)
  expect say(edit session, "help").contains("an opening shows what the wood can bear")
}

test "a question mark asks for help" {
  var session = after(7, "cut lake; cut railway; cut well")
  expect say(edit session, "?") == say(edit session, "help")
}
