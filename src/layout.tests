// Checks that what the game prints fits a terminal of 80 columns.
import random
import ./frame { Collapse, Fall }
import ./park { Park, RideReport, WeekReport }
import ./reports/week_report
import ./rides { Ride, all_members }
import ./session { Session }
import ./testing/reading { too_wide, unwrapped }
import ./testing/typing { say }
import ./vines { Site }

expect wrap("open  ", "") == ["open"]

test "wrapping keeps every word, and only breaks where it has to" (indent: u8, sizes: List<u8>) {
  lead = ">".repeat(indent % 60)
  text = (sizes + [0]).map(size => "x".repeat(size % 20 + 1)).join(" ")
  lines = wrap(lead, text)
  expect too_wide(lines.join("\n")) == []
  expect unwrapped(lines.join("\n"), lead.size) == [lead + text]
  for at in 1..lines.size {
    expect lines[at - 1].size + 1 + lines[at].trim().cut(' ').0.size > 80
  }
}

test "a long list of grafts goes on indented" {
  var session = Session(153)
  expect say(edit session, "vines").lines().last_items(2) == [
    "  Grafts, which carry sap both ways: H9=W11 W12=W10 H6=W2 H8=H7 H5=C3 R14=R9",
    "                                     R11=R8",
  ]
}

test "a member's notes go on in their own column" {
  var session = Session(7)
  expect say(edit session, "inspect S").lines()[15..18] == [
    "S2  beam          4         2            10         8  blocked by vine, too weak",
    "                                                       to open",
    "S3  post                    5             7        12",
  ]
}

test "a long sentence goes on at the next line" {
  var session = Session(7)
  expect say(edit session, "cut").lines()
    == ["Name one stem by the member it's on, such as C4, or a trunk: well, lake or", "railway."]
}

test "the welcome, the help and the reply to each mistake fit in 80 columns" {
  var session = Session(u64.max_value())
  expect too_wide(session.opening().join("\n")) == []
  for line in ["help", "dance", "next 5", "inspect", "prop", "cut", "trace", "quit"] {
    expect too_wide(say(edit session, line)) == []
  }
}

test "a plan that withers every vine fits, and so does the reply to each mistake in planning" {
  var session = Session(u64(each(7, 153)))
  for rest in ["cut well, cut lake, cut railway", "next", "cut", "drop", "drop {Int.min_value()}"] {
    expect too_wide(say(edit session, "plan {rest}")) == []
  }
}

test "a report fits with every member in every list, and leaves none out" {
  park = Park(random.new(0))
  sites = all_members.map(id => Site.member(id))
  collapse = Collapse { member: 0, load: 100, strength: 99 }
  news = Ride.all.map(ride => RideReport {
    ride,
    verdict: :blocked(ride.member_ids().filter(id => park.member(id).kind == :beam)),
    falls: [Fall { collapse, dragged_down: ride.member_ids()[1..].map(id => id.at) }],
    sagging: ride.member_ids(),
  })

  report = WeekReport { week: 20, rides: news, takings: 215, withered: sites, sprouted: sites }
  text = week_report.describe(park, report).join("\n")
  expect too_wide(text) == []

  for id in all_members {
    mentions = text.words().filter(word => word == id.label()).size
    expect mentions == if park.member(id).kind == :beam { 5 } else { 4 }
  }
}
