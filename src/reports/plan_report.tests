// Plans weeks as a player would, by typing lines and reading the replies.
import ../session { Session }
import ../testing/reading { row_in, table_in }
import ../testing/typing { after, say }

test "a plan shows where it ends, and not a danger that a later step mends" {
  var session = after(7, "inspect S; inspect C")
  board = say(edit session, "park")
  expect say(edit session, "plan cut C6, prop S2") == """
    THE PLAN
      1. cut C6 (1 day)
      2. prop S2 (1 day, $15)
    These stems wither:
      Swingboats: S2 S4 S5
    The Swingboats will hold.
    The Carousel will hold.
      S  Swingboats      ready to open
      C  Carousel        blocked by vine: C4 C5
                         too weak to open: C3 C6 C7 C8
    You would have $155 and 2 days of work left.
    """
  expect say(edit session, "park") == board
  expect board.contains("$170 and 4 days") and board.contains("blocked by vine: S2")
}

test "a line with a step that would be refused adds nothing" {
  var session = after(7, "inspect S")
  expect say(edit session, "plan timber S2")
    == "Can't plan timber S2:\nThere's a vine around S2. Cut that first."
  expect say(edit session, "plan cut S2, cut S4")
    == "Can't plan cut S4:\nThere's no living stem at S4."
  expect say(edit session, "plan") == "There's no plan."

  shown = say(edit session, "PLAN prop s5,cut s2 , timber s2")
  expect shown == """
    THE PLAN
      1. prop S5 (1 day, $15)
      2. cut S2 (1 day)
      3. timber S2 (2 days, $50)
    These stems wither:
      Swingboats: S4
    The Swingboats will hold.
      S  Swingboats      ready to open
    You would have $120 and 1 day of work left.
    """
  expect say(edit session, "plan timber S1")
    == "Can't plan timber S1:\nThat takes 2 days, and too little of the week is left."
  expect say(edit session, "plan") == shown
}

test "an order is done at once, and says which steps it takes out of the plan" {
  var session = after(7, "inspect S; plan prop S5, cut S2, timber S2")
  var plain = after(7, "inspect S")

  // It's refused, so its step stays.
  expect say(edit session, "timber S2") == say(edit plain, "timber S2")
  expect say(edit session, "cut C6")
    == say(edit plain, "cut C6") + "\nDropped from the plan: cut S2"
  expect say(edit session, "prop S5")
    == say(edit plain, "prop S5") + "\nDropped from the plan: prop S5"
  expect say(edit session, "plan") == """
    THE PLAN
      1. timber S2 (2 days, $50)
    The Swingboats will hold.
      S  Swingboats      ready to open
    You would have $120 and 1 day of work left.
    """
}

test "a plan only knows what's been inspected, and can't inspect" {
  var session = Session(7)
  expect say(edit session, "plan prop S2, cut C6").lines()[5..8] == [
    "Risky: nobody has inspected the Swingboats.",
    "Risky: nobody has inspected the Carousel.",
    "  S  Swingboats      not inspected",
  ]
  expect say(edit session, "plan inspect S")
    == "Can't plan inspect S:\nAn inspection can't be planned. Order it yourself."

  shown = say(edit session, "inspect S; plan")
  expect shown.starts_with("THE PLAN\n  1. prop S2 (1 day, $15)\n  2. cut C6 (1 day)\nThese")
  expect shown.contains("The Swingboats will hold.")
  expect shown.ends_with("You would have $170 and 3 days of work left.")
}

test "a line that can't be read is explained, and leaves the plan alone" {
  var session = after(7, "plan prop S2, cut C6; inspect S")
  shown = say(edit session, "plan")
  (line, advice) = each(
    ("plan next", "Plan cuts, props or timber"),
    ("plan prop S1,", "Plan cuts, props or timber"),
    ("plan clear 1", "Plan cuts, props or timber"),
    ("go on", "That command is just the one word."),
    ("plan drop 0", "There's no step 0 to drop."),
    ("plan drop 3", "There's no step 3 to drop."),
    ("plan drop -9223372036854775808", "There's no step -9223372036854775808 to drop."),
    ("plan drop 99999999999999999999", "Name one step"),
    ("plan drop", "Name one step"),
    ("plan drop 1, 2", "Name one step"),
    ("plan look", "Name one ride"),
    ("plan cut Z9", "Name one stem"),
    ("plan prop S2, cut Z9", "Name one stem"),
  )
  expect say(edit session, line).starts_with(advice)
  expect say(edit session, "plan") == shown
}

test "a plan can rebuild from the ground up" {
  var session = after(109, "prop H8; cut well; next; cut lake; next")
  expect say(edit session, "plan timber W9")
    == "Can't plan timber W9:\nW9 has nothing to rest on. Rebuild from the ground up."

  shown = say(edit session, "plan timber W11, timber W9")
  expect shown.lines()[1..3] == ["  1. timber W11 (3 days, $90)", "  2. timber W9 (3 days, $90)"]
  expect shown.ends_with("You would have $45 and 0 days of work left.")
}

test "a plan can't cost more than there is" {
  var session = after(7, "timber S1; timber S3; timber C1; next")
  expect say(edit session, "plan timber H1, timber W1")
    == "Can't plan timber W1:\nThat costs $50, which is more than you have."
  expect say(edit session, "go") == "There's no plan."
}

test "a plan can't keep timber that would change nothing" {
  var session = Session(7)
  expect say(edit session, "plan timber S1, timber S1")
    == "Can't plan timber S1:\nS1 is already as strong as new timber."
  expect say(edit session, "plan") == "There's no plan."
  expect say(edit session, "plan timber S3; inspect S")
    .ends_with("\nDropped from the plan: timber S3")
}

test "the week waits for go, which gives each step's usual reply" {
  var session = after(7, "inspect S; inspect C; plan cut C6, prop S2")
  var plain = after(7, "inspect S; inspect C")
  expect say(edit session, "next") == "You have a plan. Type go to carry it out, or plan clear."

  reply = say(edit session, "go")
  expect reply == say(edit plain, "cut C6") + "\n\n" + say(edit plain, "prop S2")
  expect reply.contains("DANGER: S5")
  expect say(edit session, "plan") == "There's no plan."

  report = say(edit session, "next")
  expect report.contains("Swingboats      OPENED, with 23 visitors")
  expect report.contains("New shoots: C6 H3 W8\n")
}

test "a plan that's cleared leaves no trace" {
  var session = after(7, "plan cut well, timber S1"), plain = Session(7)
  expect say(edit session, "Plan Clear") == "There's no plan."
  expect say(edit session, "next") == say(edit plain, "next")
}

test "a plan doesn't stop the player from quitting" {
  expect after(7, "plan prop S1; quit").is_over()
}

test "a plan shows a danger once the step that mended it is dropped" {
  var session = after(7, "inspect S; inspect C; plan cut C6, prop S2")
  shown = say(edit session, "plan drop 2")
  expect shown.contains("DANGER: S5 has to carry 5, and its strength is 4.")
  expect shown.contains("OVERLOADED: S5\n") and shown.contains("too weak to open: S2 S5\n")
  expect shown.ends_with("You would have $170 and 3 days of work left.")

  planned = row_in(say(edit session, "plan look S"), "S5")
  now = row_in(say(edit session, "look S"), "S5")
  expect (planned.grip, planned.load_now, planned.load_to_open, planned.strength)
    == ("", "5", "7", "4")
  expect (now.grip, now.load_now, now.load_to_open, now.strength) == ("2", "1", "7", "4")
}

test "a drop first names the other steps that go" {
  var session = after(7, "inspect S; plan prop S5, cut S2, timber S2")
  expect say(edit session, "plan drop 2") == """
    Dropped from the plan: timber S2
    THE PLAN
      1. prop S5 (1 day, $15)
    The Swingboats will hold.
      S  Swingboats      blocked by vine: S2
                         too weak to open: S2
    You would have $170 and 4 days of work left.
    """
  expect say(edit session, "plan drop 1") == "There's no plan."
  expect say(edit session, "plan drop 1").starts_with("There's no step 1 to drop.")
  expect say(edit session, "plan cut S2, timber S2; plan drop 1")
    == "Dropped from the plan: timber S2\nThere's no plan."
}

test "plan look shows no strength that isn't known" {
  var session = after(7, "plan prop S2, cut C6")
  expect table_in(say(edit session, "plan look S")).map(row => row.strength)
    == ["?", "?", "?", "?", "?"]
}

test "with no plan, plan look shows a ride as it stands" {
  var session = Session(7)
  expect say(edit session, "plan look Helter Skelter") == say(edit session, "look H")
}
