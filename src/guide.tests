import ./session { Session, park_in }
import ./testing/typing { after, say }

test "the help's examples of planning work" {
  var session = Session(7)
  help = say(edit session, "help")
  for (line, start) in [
    ("plan prop S2, cut C6", "THE PLAN"),
    ("plan look S", "SWINGBOATS"),
    ("plan drop 2", "THE PLAN"),
    ("go", "The crew"),
    ("plan clear", "There's no plan."),
  ] {
    expect help.contains("\n  {line}") and say(edit session, line).starts_with(start)
  }
}

test "the help explains takings and plan takings" {
  var session = Session(7)
  help = say(edit session, "help")
  expect help.contains("\n  takings  ") and help.contains("\n  plan takings\n")
}

test "the help says what an opening shows" {
  var session = Session(7)
  expect say(edit session, "help").contains("an opening shows what the wood can bear")
}

test "a question mark asks for help" {
  var session = after(7, "cut lake; cut railway; cut well")
  expect say(edit session, "?") == say(edit session, "help")
}

const readme: [u8] = embed "../README.md"

// The README shows a line that's typed after "> ", and ends a reply that it cuts short with "...".
test "the README's first week runs as shown" {
  var session = Session(7)
  examples = readme.utf8_lossy().split_text("\n> ").map(example => "{example}")
  expect examples.size > 1
  for example in examples[1..] {
    (line, some(shown)) = example.cut_text("\n```").0.trim().cut('\n') else panic("it has no reply")
    reply = say(edit session, line)
    if shown.strip_suffix("...") is some(start) {
      expect reply.starts_with(start)
    } else {
      expect reply == shown
    }
  }

  expect park_in(session).is_open(:swingboats)
}
