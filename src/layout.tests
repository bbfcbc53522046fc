// Checks that what the game prints fits a terminal of 80 columns.
import ./session { Session }

fn first_reply(seed: u64, line: Str) -> Text {
  var game = Session(seed)
  game.respond(line).join("\n")
}

test "a long list of grafts goes on indented" {
  expect first_reply(153, "vines").lines().last_items(2) == [
    "  Grafts, which carry sap both ways: H9=W11 W12=W10 H6=W2 H8=H7 H5=C3 R14=R9",
    "                                     R11=R8",
  ]
}

test "a member's notes go on in their own column" {
  expect first_reply(7, "inspect S").lines()[15..18] == [
    "S2  beam          4         2            10         8  blocked by vine, too weak",
    "                                                       to open",
    "S3  post                    5             7        12",
  ]
}

test "a long sentence goes on at the next line" {
  expect first_reply(7, "cut").lines()
    == ["Name one stem by the member it's on, such as C4, or a trunk: well, lake or", "railway."]
}
