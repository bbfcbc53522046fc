// Games that players have reported, as far as the moment when something went wrong.
import ../session { Session }
import ./typing { after, say }

pub fn park_198_with_two_days_left() -> Session {
  var session = after(198, "inspect S; prop S1; cut S2; prop S2; prop S5; inspect C; next")
  _ = say(edit session, "prop C3; prop C4; cut well")
  session
}

pub fn park_11033_in_its_last_week() -> Session {
  var session = Session(11033)
  weeks = """
    inspect S; prop S1; cut S1; cut S5; prop C7; prop C6; next
    prop S4; prop S5; inspect C; cut well; prop C2; next
    prop C3; timber C7; inspect H; prop H9; cut H4; next
    prop H1; timber H4; prop W11; prop W13; next
    cut H1; timber H1; cut W10; prop H2; next
    inspect H; inspect W; cut H9; cut H3; cut W8; cut W9; next
    prop R16; prop R17; prop R13; timber W10; next
    cut H8; cut well; timber W9; inspect R; next
    cut lake; cut R14; prop R3; prop R5; next
    timber W8; timber W7; next
    cut R3; timber W6; cut R12; next
    timber R12; next
    cut R12; timber W5; next
    timber W4; inspect R; next
    timber W3; next
    prop R11; prop R2; prop R7; cut R5; next
    cut well; cut R14; timber W2; next
    cut R11; prop R15; prop R8; timber W1; next
    inspect W; cut railway; timber W11; prop W12; next
    timber W13
    """
  for week in weeks.lines() { _ = say(edit session, week) }
  session
}

pub fn park_140_with_its_carousel_open() -> Session {
  var session = after(140, "inspect S; prop S1; cut S5; prop S2; inspect C; next")
  _ = say(edit session, "prop C3; prop C4; prop C5; cut C6; inspect H; next")
  session
}
