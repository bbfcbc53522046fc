import random

fn inspected_carousel() -> Park {
  var game = Park(random.new(3))
  _ = game.carry_out(:inspect(:carousel)) catch _ { panic("a new park can afford an inspection") }
  game
}

test "the board lists what's known to be wrong with each ride" {
  expect board(inspected_carousel()).join("\n") == """
    WEEK 1 OF 20: $185 and 5 days of work left
      S  Swingboats      blocked by vine: S1 S2
                         not inspected
      C  Carousel        blocked by vine: C4 C5
                         too weak to open: C2 C4 C6 C8
      H  Helter-skelter  blocked by vine: H4 H7
                         not inspected
      W  Big Wheel       blocked by vine: W1 W4 W9
                         not inspected
      R  Roller Coaster  blocked by vine: R1 R9 R10 R11 R12
                         not inspected
    """
}
