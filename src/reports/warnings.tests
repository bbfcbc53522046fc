import ../session { Session }
import ../testing/games { park_140_with_its_carousel_open, park_198_with_two_days_left }
import ../testing/typing { say }

test "new timber that overloads another member is warned of" {
  var session = Session(7)
  expect say(edit session, "inspect S; inspect C; prop S2; cut C6; next; timber S2") == """
    The crew fits new timber at S2, of strength 15.
    DANGER: S5 has to carry 5, and its strength is 4.
    Warning: you can no longer count on the Swingboats opening.
      S  Swingboats      OVERLOADED: S5
                         too weak to open: S5
    You have $148 and 4 days of work left.
    """

  session = park_198_with_two_days_left()
  expect say(edit session, "timber C4") == """
    The crew fits new timber at C4, of strength 22.
    Risky: C6 has to carry 8, and its strength is 7-8.
    DANGER: C7 has to carry 9, and its strength is 6-7.
    You have $84 and 0 days of work left.
    """
}

test "new timber that's overloaded itself is warned of" {
  var session = Session(109)
  expect say(edit session, "prop H8; cut well; next; cut lake; next; timber H8") == """
    The crew fits new timber at H8, of strength 26.
    DANGER: H8 has to carry 28, and its strength is 26.
    Risky: nobody has inspected the Helter-skelter.
    You have $175 and 4 days of work left.
    """
}

test "new timber that takes a ride out of the takings says so, though the ride will hold" {
  var session = park_140_with_its_carousel_open(), planner = park_140_with_its_carousel_open()
  reply = say(edit session, "timber C4")
  expect reply == """
    The crew fits new timber at C4, of strength 22.
    The Carousel will hold.
    Warning: you can no longer count on the Carousel opening.
      C  Carousel        may be too weak to open: C6
    You have $136 and 4 days of work left.
    """
  expect say(edit session, "takings").lines().last_items(2)
    == ["That's $41, which brings you to $177.", "In doubt: Carousel"]

  expect not say(edit planner, "plan timber C4").contains("Warning")
  expect say(edit planner, "go") == reply
}

test "new timber warns of a lost row before the ride has ever opened, but not if the row stays" {
  var session = Session(7)
  expect say(edit session, "inspect S; prop S2; cut C6; timber S2") == """
    The crew fits new timber at S2, of strength 15.
    DANGER: S5 has to carry 5, and its strength is 4.
    Warning: you can no longer count on the Swingboats opening.
      S  Swingboats      OVERLOADED: S5
                         too weak to open: S5
    You have $120 and 1 day of work left.
    """
  expect middle_of_reply_in_park_7("inspect S; prop S2; cut C6; timber S1") == []
}

// The last reply, without its first line, on the work, and its last, on the money and days left.
fn middle_of_reply_in_park_7(lines: Str) -> List<Text> {
  var session = Session(7)
  reply = say(edit session, lines).lines().map(line => "{line}")
  copy reply[1..reply.size - 1]
}

test "new timber only speaks of the ride if it raises a load, and only says what's known" {
  expect middle_of_reply_in_park_7("prop S1; timber S1")
    == ["Risky: nobody has inspected the Swingboats."]
  expect middle_of_reply_in_park_7("inspect S; prop S1; timber S1") == ["The Swingboats will hold."]
  expect middle_of_reply_in_park_7("inspect S; timber S1") == []
}
