import random
import ../testing/typing { after, say }

test "a rash cut is warned of, and the week's report traces what it brought down" {
  var park = Park(random.new(3))
  _ = park.carry_out(:inspect(:carousel))
  withered = park.carry_out(:cut(:trunk(:well)))
  expect warnings.effects_of_cut(park.frames, park.vines, :trunk(:well), withered).join("\n") == """
    These stems wither:
      Swingboats: S1 S2 S4 S5
      Carousel: C2 C4 C5 C6 C7 C8
      Helter-skelter: H5 H6 H7
    Risky: nobody has inspected the Swingboats.
    DANGER: C4 has to carry 11, and its strength is 8.
    Risky: nobody has inspected the Helter-skelter.
    """

  before = copy park
  expect describe(before, park.end_week()).join("\n") == """
    REPORT FOR WEEK 1
      Swingboats      shut: part of it is down
                      S2 SNAPPED: it carried 6, and its strength was 5
      Carousel        shut: part of it is down
                      C4 SNAPPED: it carried 11, and its strength was 8
                        and down with it came C2
                      sagging: C3 C8
      Helter-skelter  shut: vines block H4
                      sagging: H9
      Big Wheel       shut: vines block W1 W4 W9
      Roller Coaster  shut: vines block R1 R9 R10 R11 R12
      New shoots: well
      Tickets: $0 from the rides, and $20 from sightseers.
    """
}

test "opening and closing are news" {
  open = RideReport { ride: :wheel, verdict: :open(41), falls: [], sagging: [] }
  expect verdict(open, was_open: false) == "OPENED, with 41 visitors"
  expect verdict(open, was_open: true) == "open, with 41 visitors"
  expect verdict(RideReport { ..open, verdict: :too_weak }, was_open: true)
    == "HAD TO CLOSE: its wood and props alone can't carry riders"
}

test "the week's report names the stems that withered when a fall tore the vines" {
  var session = after(21, "cut lake")
  reply = say(edit session, "next")
  (report, _) = reply.cut_text("\n\n")
  expect report.lines().last_items(4) == [
    "  Falling timber tore the vines, and these withered:",
    "    Carousel: C3 C5",
    "  New shoots: lake",
    "  Tickets: $0 from the rides, and $20 from sightseers.",
  ]
}
