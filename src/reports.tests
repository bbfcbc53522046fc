import random
import ./reports/order_report
import ./session { Session }
import ./testing/typing { after, follow_hints_to_the_end, say }

test "a rash cut is warned of, and the week's report traces what it brought down" {
  var park = Park(random.new(3))
  _ = park.carry_out(:inspect(:carousel))
  withered = park.carry_out(:cut(:trunk(:well)))
  expect warnings.effects_of_cut(park.frames, park.vines, :trunk(:well), withered).join("\n") == """
    These stems wither:
      Swingboats: S1 S2 S4 S5
      Carousel: C2 C4 C5 C6 C7 C8
      Helter-skelter: H5 H6 H7
    Risky: nobody has inspected the Swingboats.
    DANGER: C4 has to carry 11, and its strength is 8.
    Risky: nobody has inspected the Helter-skelter.
    """

  before = copy park
  expect week(before, park.end_week()).join("\n") == """
    REPORT FOR WEEK 1
      Swingboats      shut: part of it is down
                      S2 SNAPPED: it carried 6, and its strength was 5
      Carousel        shut: part of it is down
                      C4 SNAPPED: it carried 11, and its strength was 8
                        and down with it came C2
                      sagging: C3 C8
      Helter-skelter  shut: vines block H4
                      sagging: H9
      Big Wheel       shut: vines block W1 W4 W9
      Roller Coaster  shut: vines block R1 R9 R10 R11 R12
      New shoots: well
      Tickets: $0 from the rides, and $20 from sightseers.
    """
}

test "opening and closing are news" {
  open = RideReport { ride: :wheel, verdict: :open(41), falls: [], sagging: [] }
  expect verdict(open, was_open: false) == "OPENED, with 41 visitors"
  expect verdict(open, was_open: true) == "open, with 41 visitors"
  expect verdict(RideReport { ..open, verdict: :too_weak }, was_open: true)
    == "HAD TO CLOSE: its wood and props alone can't carry riders"
}

test "tracing a stem foretells just what cutting it does" (seed: u32, choice: u8) {
  var park = Park(random.new(seed))
  site = park.vines.stems.keys()[Int(choice) % park.vines.stems.size]
  preview = order_report.preview_of_cut(park, site)
  withered = park.carry_out(:cut(site))
  expect preview[1..] == warnings.effects_of_cut(park.frames, park.vines, site, withered)
  expect order_report.preview_of_cut(park, site) == ["There's no living stem at {site.label()}."]
}

test "the foreman takes his hat off to a win in less than his par" {
  var session = after(9, "inspect R")
  expect follow_hints_to_the_end(edit session).lines().last_items(4).join("\n") == """
    THE FAIRGROUND IS OPEN!
    The organ wheezes into life, and the queue runs all the way down to the lake.
    It took you 8 weeks, and you have $604 in the tin.
    The foreman had reckoned on 11, and takes his hat off to you.
    """
}

test "the foreman mutters at a win in more than his par" {
  var session = after(7, "next")
  expect follow_hints_to_the_end(edit session).lines().last_items(2) == [
    "It took you 14 weeks, and you have $596 in the tin.",
    "The foreman mutters that it could have been done in 10.",
  ]
}

test "a season that runs out says how many rides were open" {
  var session = Session(3)
  for _ in 0..12 { _ = say(edit session, "next") }
  expect follow_hints_to_the_end(edit session).lines().last_items(3).join("\n") == """
    THE SEASON IS OVER
    You had 3 of the 5 rides open. The gates are chained, and the vines have all
    winter.
    """
}

test "the week's report names the stems that withered when a fall tore the vines" {
  var session = after(21, "cut lake")
  reply = say(edit session, "next")
  (report, _) = reply.cut_text("\n\n")
  expect report.lines().last_items(4) == [
    "  Falling timber tore the vines, and these withered:",
    "    Carousel: C3 C5",
    "  New shoots: lake",
    "  Tickets: $0 from the rides, and $20 from sightseers.",
  ]
}

test "a ride that's wholly down can't be propped or inspected" {
  var session = after(7, "cut well; cut lake; next")
  expect say(edit session, "prop C2")
    == "C2 is down, so there's nothing to prop. It needs new timber."
  expect say(edit session, "inspect C")
    == "An inspection of the Carousel would tell you nothing new."
}

test "a day's work is refused once the week's days are used up" {
  var session = after(7, "cut lake; cut railway; cut well")
  expect say(edit session, "prop S1") == "That takes 1 day, and too little of the week is left."
}

test "a trace of a stem that feeds no other says so, and is free" {
  var session = Session(7)
  expect say(edit session, "trace S4") == """
    If the crew spends 1 day cutting S4:
    Nothing else withers.
    Risky: nobody has inspected the Swingboats.
    """
  expect say(edit session, "park").starts_with("WEEK 1 OF 20: $200 and 6 days of work left\n")
}
