// Asks for the week's takings as a player would, by typing lines and reading the replies.
import ./planning { after }
import ./session { Session }

fn Session.say(edit self, line: Str) -> Text { @respond(line).join("\n") }

fn only_sightseers(week: Int, cash: Int) -> Text {
  """
    TAKINGS FOR WEEK {week}
      Sightseers      $20
    That's $20, which brings you to ${cash}.
    """
}

test "with every ride shut, only the sightseers pay, and asking is free" {
  var session = Session(7)
  expect session.say(each("takings", "TAKINGS")) == only_sightseers(week: 1, cash: 220)
  expect session.say("takings S") == "That command is just the one word."
  expect session.say("park").contains("$200 and 6 days")
}

test "a ride that's set to open has a row, and the week then pays the total" {
  var session = after(7, "inspect S; prop S2; cut C6")
  expect session.say("takings") == """
    TAKINGS FOR WEEK 1
      Swingboats      $23
      Sightseers      $20
    That's $43, which brings you to $213.
    """

  report = session.say("next")
  expect report.contains("Swingboats      OPENED, with 23 visitors")
  expect report.contains("New shoots: C6 H3 W8\n") and report.contains("$213 and 6 days")
}

test "a ride that's too weak has no row" {
  var session = after(7, "inspect S; prop S5; cut C6")
  expect session.say("takings") == only_sightseers(week: 1, cash: 190)
}

test "nor has one that opened last week, but has a new shoot on a beam" {
  var session = after(109, "inspect S; prop S5; cut S2; inspect C; prop C1")
  expect session.say("next").contains("Swingboats      OPENED")
  expect session.say("takings") == only_sightseers(week: 2, cash: 203)
}

test "one whose wood is unknown is named as in doubt, whether or not it will open" {
  (prop, verdict) = each(("S2", "OPENED"), ("S5", "shut"))
  var session = after(7, "prop {prop}; cut C6"), planner = after(7, "plan prop {prop}, cut C6")
  expect session.say("takings") == only_sightseers(week: 1, cash: 205) + "\nIn doubt: Swingboats"
  expect planner.say("plan takings") == session.say("takings")
  expect session.say("next").contains("Swingboats      {verdict}")
}

test "a ride that has opened needs no inspection, until a member has more to bear" {
  var session = after(7, "prop S1; prop S2; cut C6; next")
  expect session.say("takings").contains("Swingboats      $21")
  expect session.say("park").contains("Swingboats      open\n")

  _ = session.say("timber S1")  // This takes the prop away.
  expect session.say("takings") == only_sightseers(week: 2, cash: 181) + "\nIn doubt: Swingboats"
}

test "the takings of a winning week list every ride, and don't end the game" {
  var session = Session(7)
  loop {
    hint = session.say("hint")
    line = hint.cut_text(": ").1 else panic("a hint ends with a command")
    if line == "next" and session.say("park").starts_with("WEEK 10 ") { break }
    _ = session.say(line)
  }

  expect session.say("takings") == """
    TAKINGS FOR WEEK 10
      Swingboats      $23
      Carousel        $24
      Helter-skelter  $29
      Big Wheel       $37
      Roller Coaster  $52
      Sightseers      $20
    That's $185, which brings you to $404.
    """
  expect not session.is_over()
  expect session.say("next").contains("It took you 10 weeks, and you have $404 in the tin.")
}

test "the last week has its takings too" {
  var session = Session(7)
  for _ in 0..19 { _ = session.say("next") }
  expect session.say("takings") == only_sightseers(week: 20, cash: 600)
  expect not session.is_over()
}

test "with no plan, plan takings is for things as they stand" {
  var session = Session(7)
  expect session.say(each("plan takings", "Plan  TAKINGS")) == only_sightseers(week: 1, cash: 220)
  expect session.say("plan takings S") == "That command is just the two words: plan takings"
  expect session.say("park").contains("$200 and 6 days")
}

test "takings ignores the plan, and plan takings looks past it and leaves it alone" {
  var session = after(7, "inspect S; prop S2; cut C6; next")
  shown = session.say("plan prop S1")
  expect session.say("takings") == """
    TAKINGS FOR WEEK 2
      Swingboats      $23
      Sightseers      $20
    That's $43, which brings you to $256.
    """

  planned = session.say("plan takings")
  expect planned == """
    TAKINGS FOR WEEK 2
      Swingboats      $21
      Sightseers      $20
    That's $41, which brings you to $239.
    """
  expect session.say("plan") == shown

  _ = session.say("go")
  expect session.say("takings") == planned
  expect session.say("next").contains("$239 and 6 days")
}

test "the help explains both commands" {
  var session = Session(7)
  help = session.say("help")
  expect help.contains("\n  takings  ") and help.contains("\n  plan takings\n")
}

test "the help says what an opening shows" {
  var session = Session(7)
  expect session.say("help").contains("an opening shows what the wood can bear")
}
