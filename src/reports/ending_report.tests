import ../session { Session }
import ../testing/typing { after, follow_hints_to_the_end, say }

test "the foreman takes his hat off to a win in less than his par" {
  var session = after(9, "inspect R")
  expect follow_hints_to_the_end(edit session).lines().last_items(4).join("\n") == """
    THE FAIRGROUND IS OPEN!
    The organ wheezes into life, and the queue runs all the way down to the lake.
    It took you 8 weeks, and you have $604 in the tin.
    The foreman had reckoned on 11, and takes his hat off to you.
    """
}

test "the foreman mutters at a win in more than his par" {
  var session = after(7, "next")
  expect follow_hints_to_the_end(edit session).lines().last_items(2) == [
    "It took you 14 weeks, and you have $596 in the tin.",
    "The foreman mutters that it could have been done in 10.",
  ]
}

test "a season that runs out says how many rides were open" {
  var session = Session(3)
  for _ in 0..12 { _ = say(edit session, "next") }
  expect follow_hints_to_the_end(edit session).lines().last_items(3).join("\n") == """
    THE SEASON IS OVER
    You had 3 of the 5 rides open. The gates are chained, and the vines have all
    winter.
    """
}
