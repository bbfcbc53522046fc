// Asks for the week's takings as a player would, by typing lines and reading the replies.
import ../park { small_park, sound }
import ../session { Session }
import ../testing/typing { after, hinted_line, say }

fn only_sightseers(week: Int, cash: Int) -> Text {
  """
    TAKINGS FOR WEEK {week}
      Sightseers      $20
    That's $20, which brings you to ${cash}.
    """
}

test "with every ride shut, only the sightseers pay, and asking is free" {
  var session = Session(7)
  expect say(edit session, each("takings", "TAKINGS")) == only_sightseers(week: 1, cash: 220)
  expect say(edit session, "takings S") == "That command is just the one word."
  expect say(edit session, "park").contains("$200 and 6 days")
}

test "a ride that's set to open has a row, and the week then pays the total" {
  var session = after(7, "inspect S; prop S2; cut C6")
  expect say(edit session, "takings") == """
    TAKINGS FOR WEEK 1
      Swingboats      $23
      Sightseers      $20
    That's $43, which brings you to $213.
    """

  report = say(edit session, "next")
  expect report.contains("Swingboats      OPENED, with 23 visitors")
  expect report.contains("New shoots: C6 H3 W8\n") and report.contains("$213 and 6 days")
}

test "a ride that's too weak has no row" {
  var session = after(7, "inspect S; prop S5; cut C6")
  expect say(edit session, "takings") == only_sightseers(week: 1, cash: 190)
}

test "a ride that opened last week has no row if there's a new shoot on a beam" {
  var session = after(109, "inspect S; prop S5; cut S2; inspect C; prop C1")
  expect say(edit session, "next").contains("Swingboats      OPENED")
  expect say(edit session, "takings") == only_sightseers(week: 2, cash: 203)
}

test "a ride whose wood is unknown is named as in doubt, whether or not it will open" {
  (prop, verdict) = each(("S2", "OPENED"), ("S5", "shut"))
  var session = after(7, "prop {prop}; cut C6"), planner = after(7, "plan prop {prop}, cut C6")
  expect say(edit session, "takings")
    == only_sightseers(week: 1, cash: 205) + "\nIn doubt: Swingboats"
  expect say(edit planner, "plan takings") == say(edit session, "takings")
  expect say(edit session, "next").contains("Swingboats      {verdict}")
}

test "a ride that has opened needs no inspection, until a member has more to bear" {
  var session = after(7, "prop S1; prop S2; cut C6; next")
  expect say(edit session, "takings").contains("Swingboats      $21")
  expect say(edit session, "park").contains("Swingboats      open\n")

  _ = say(edit session, "timber S1")  // This takes the prop away.
  expect say(edit session, "takings")
    == only_sightseers(week: 2, cash: 181) + "\nIn doubt: Swingboats"
}

test "the takings of a winning week list every ride, and don't end the game" {
  var session = Session(7)
  loop {
    line = hinted_line(edit session)
    if line == "next" and say(edit session, "park").starts_with("WEEK 10 ") { break }
    _ = say(edit session, line)
  }

  expect say(edit session, "takings") == """
    TAKINGS FOR WEEK 10
      Swingboats      $23
      Carousel        $24
      Helter-skelter  $29
      Big Wheel       $37
      Roller Coaster  $52
      Sightseers      $20
    That's $185, which brings you to $404.
    """
  expect not session.is_over()
  expect say(edit session, "next").contains("It took you 10 weeks, and you have $404 in the tin.")
}

test "the last week has its takings too" {
  var session = Session(7)
  for _ in 0..19 { _ = say(edit session, "next") }
  expect say(edit session, "takings") == only_sightseers(week: 20, cash: 600)
  expect not session.is_over()
}

test "with no plan, plan takings is for things as they stand" {
  var session = Session(7)
  expect say(edit session, each("plan takings", "Plan  TAKINGS"))
    == only_sightseers(week: 1, cash: 220)
  expect say(edit session, "plan takings S") == "That command is just the two words: plan takings"
  expect say(edit session, "park").contains("$200 and 6 days")
}

test "takings ignores the plan, and plan takings looks past it and leaves it alone" {
  var session = after(7, "inspect S; prop S2; cut C6; next")
  shown = say(edit session, "plan prop S1")
  expect say(edit session, "takings") == """
    TAKINGS FOR WEEK 2
      Swingboats      $23
      Sightseers      $20
    That's $43, which brings you to $256.
    """

  planned = say(edit session, "plan takings")
  expect planned == """
    TAKINGS FOR WEEK 2
      Swingboats      $21
      Sightseers      $20
    That's $41, which brings you to $239.
    """
  expect say(edit session, "plan") == shown

  _ = say(edit session, "go")
  expect say(edit session, "takings") == planned
  expect say(edit session, "next").contains("$239 and 6 days")
}

test "the takings name every ride that's in doubt on one line, in the board's order" {
  expect describe(small_park(sound)).last()
    == "In doubt: Swingboats, Carousel, Helter-skelter, Big Wheel, Roller Coaster"
}
