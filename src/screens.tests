import random
import ./park { swap_wood }
import ./session { Session, park_in }
import ./testing/games { park_11033_in_its_last_week, park_140_with_its_carousel_open }
import ./testing/reading { board_rows_in, row_in, table_in }
import ./testing/typing { after, hinted_line, say }
import ./wood { Wood }

fn inspected_carousel() -> Park {
  var park = Park(random.new(3))
  _ = park.carry_out(:inspect(:carousel)) catch _ { panic("a new park can afford an inspection") }
  park
}

test "the board lists what's known to be wrong with each ride" {
  expect board(inspected_carousel()).join("\n") == """
    WEEK 1 OF 20: $185 and 5 days of work left
      S  Swingboats      blocked by vine: S1 S2
                         not inspected
      C  Carousel        blocked by vine: C4 C5
                         too weak to open: C2 C4 C6 C8
      H  Helter-skelter  blocked by vine: H4 H7
                         not inspected
      W  Big Wheel       blocked by vine: W1 W4 W9
                         not inspected
      R  Roller Coaster  blocked by vine: R1 R9 R10 R11 R12
                         not inspected
    """
}

test "a long list on the board goes on indented" {
  var park = Park(random.new(3))
  for id in Ride.coaster.member_ids() { swap_wood(edit park, id, Wood.weathered(0).inspected()) }

  expect board(park).last_items(2) == [
    "                     too weak to open: R1 R2 R3 R4 R5 R6 R7 R8 R9 R10 R11 R12",
    "                                       R13 R14 R15 R16 R17",
  ]
}

test "a ride is drawn with its props and its wreckage, and says why each part fell" {
  var park = inspected_carousel()
  for at in [4, 5] { _ = park.carry_out(:prop(MemberId { ride: :carousel, at })) }
  _ = park.carry_out(:cut(:trunk(:well)))
  _ = park.end_week()
  lines = look(park, :carousel)
  expect lines[5..13] == [
    `          +===[C1]====+`,
    `          .           |`,
    `         C2          C3`,
    `          .           |`,
    `    +. .[C4] . .+===[C5]====+`,
    `    |           |    /\     |`,
    `   C6          C7          C8`,
    `   /|\          |           |`,
  ]
  expect lines[16].lines()[..8].join("\n") == """
              Vine grip  Load now  Load to open  Strength
    C1  beam                    6            10        10
    C2  post                                  7            fell when C4 snapped
                                                           (load 11, strength 8)
    C3  post                    8             7         9  sagged
    C4  beam                                 17            snapped (load 11,
                                                           strength 8)
    C5  beam                    8            11        18  propped
    """
}

test "vines are drawn, and wood that hasn't been inspected has no figure" {
  lines = look(inspected_carousel(), :swingboats)
  expect lines[4..6] == [`    +&&&[S1]&&&&+&&&[S2]&&&&+`, `    |           &           &`]
  expect lines[11].lines()[1]
    == "S1  beam          2         4            10         ?  blocked by vine"
}

test "a ride that's wholly down has one row on the board, and is drawn with no roof" {
  var session = after(7, "cut well; cut lake; next")
  expect board_rows_in(say(edit session, "park"), :carousel)
    == ["  C  Carousel        down: C1 C2 C3 C4 C5 C6 C7 C8"]
  expect say(edit session, "look C").lines()[..3]
    == ["CAROUSEL, for 30 visitors a week", "", "          +. .[C1] . .+"]
}

test "the board doesn't doubt wood whose survey has gone stale, if it has borne the load since" {
  var session = park_11033_in_its_last_week()
  expect say(edit session, "park").lines()[1..] == [
    "  S  Swingboats      open",
    "  C  Carousel        open",
    "  H  Helter-skelter  open",
    "  W  Big Wheel       ready to open",
    "  R  Roller Coaster  open",
  ]

  r5 = row_in(say(edit session, "look R"), "R5")
  expect r5.strength == "4-6" and r5.notes == "propped"

  session = park_140_with_its_carousel_open()
  expect say(edit session, "park").lines().has("  C  Carousel        open")
}

test "the board trusts wood that has opened with no inspection, until a vine may have rotted it" {
  var session = Session(7)
  expect say(edit session, "prop S2; cut C6; next; park").lines()[1..3]
    == ["  S  Swingboats      open", "  C  Carousel        blocked by vine: C4 C5"]
  expect table_in(say(edit session, "look S")).map(row => row.strength) == ["?", "?", "?", "?", "?"]
  expect hinted_line(edit session) != "inspect S"

  expect say(edit session, "next; next; next; park").lines().has("  S  Swingboats      open")
  expect say(edit session, "trace S5").lines().last() == "The Swingboats will hold."
  expect say(edit session, "next; park").lines()[1..3]
    == ["  S  Swingboats      blocked by vine: S2", "                     not inspected"]
}

test "new timber isn't marked as sagged, but wood that's only been propped is" {
  var session = after(9, "inspect S; cut S2; prop S5; inspect C; cut well; next; prop C4")
  expect row_in(say(edit session, "look C"), "C7").notes.ends_with("sagged")

  screen = say(edit session, "timber C7; look C")
  expect row_in(screen, "C7").strength == "25" and row_in(screen, "C7").notes == ""
  expect row_in(screen, "C4").notes.ends_with("sagged, propped")
}

test "a prop that fell with its member doesn't count toward opening" {
  var session = after(7, "inspect C; prop C2; cut well; cut lake; next")
  c2 = row_in(say(edit session, "look C"), "C2")
  expect (c2.name, c2.grip, c2.load_now, c2.load_to_open) == ("C2 post", "", "", "7")
}

test "a prop that fell with its member doesn't hide that the wood below is too weak" {
  var session =
    after(11895, "next; next; next; inspect H; prop C6; prop W11; cut H6; prop H5; next")
  expect not park_in(session).member(MemberId { ride: :helter_skelter, at: 4 }).is_standing()
  expect row_in(say(edit session, "look H"), "H7").notes.contains("too weak to open")
}
