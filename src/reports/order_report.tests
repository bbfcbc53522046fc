import random
import ../session { Session }
import ../testing/typing { after, say }

test "a ride that's wholly down can't be propped or inspected" {
  var session = after(7, "cut well; cut lake; next")
  expect say(edit session, "prop C2")
    == "C2 is down, so there's nothing to prop. It needs new timber."
  expect say(edit session, "inspect C")
    == "An inspection of the Carousel would tell you nothing new."
}

test "a day's work is refused once the week's days are used up" {
  var session = after(7, "cut lake; cut railway; cut well")
  expect say(edit session, "prop S1") == "That takes 1 day, and too little of the week is left."
}

test "a trace of a stem that feeds no other says so, and is free" {
  var session = Session(7)
  expect say(edit session, "trace S4") == """
    If the crew spends 1 day cutting S4:
    Nothing else withers.
    Risky: nobody has inspected the Swingboats.
    """
  expect say(edit session, "park").starts_with("WEEK 1 OF 20: $200 and 6 days of work left\n")
}

test "tracing a stem foretells just what cutting it does" (seed: u32, choice: u8) {
  var park = Park(random.new(seed))
  site = park.vines.stems.keys()[Int(choice) % park.vines.stems.size]
  preview = preview_of_cut(park, site)
  withered = park.carry_out(:cut(site))
  expect preview[1..] == warnings.effects_of_cut(park.frames, park.vines, site, withered)
  expect preview_of_cut(park, site) == ["There's no living stem at {site.label()}."]
}

test "timber that would change nothing is refused, until there's a prop to take away" {
  var session = Session(7)
  expect say(edit session, "timber S1; timber S1") == "S1 is already as strong as new timber."
  expect say(edit session, "park").lines()[0].ends_with("$150 and 4 days of work left")
  expect say(edit session, "prop S1; timber S1").lines().last()
    == "You have $85 and 1 day of work left."
}

test "timber is refused by the strength on screen, after any vine, and before days and money" {
  (lines, reply) = each(
    ("timber S3", "The crew fits new timber at S3, of strength 12."),
    ("inspect S; timber S3", "S3 is already as strong as new timber."),
    ("inspect C; timber C4", "There's a vine around C4. Cut that first."),
    ("timber S1; timber S3; timber C1; timber S1", "S1 is already as strong as new timber."),
  )
  var session = Session(7)
  expect say(edit session, lines).lines()[0] == reply
}
