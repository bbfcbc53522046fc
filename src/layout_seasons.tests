// Checks that the replies fit a terminal of 80 columns all through random seasons.
import ./park { days_per_week }
import ./rides { Ride }
import ./testing/reading { too_wide }
import ./testing/seasons { Skill, mixed_season }
import ./testing/typing { reply_in }

test "every reply in a season fits, but for the drawn vine trees" (seed: u32, skill: Skill) {
  set_time_limit(120s)
  for turn in mixed_season(seed, skill, orders_per_week: 4) {
    var lines: List<Text> = [turn.line()]
    if turn.park.days_left == days_per_week { lines.push("hint") }
    if turn.order is some(:cut(site)) { lines.push("trace {site.label()}") }
    if turn.order is none {
      lines.append(Ride.all.map(ride => "look {ride.letter}") + ["park"])
    }

    for line in lines { expect too_wide(reply_in(turn.park, line)) == [] }

    map = reply_in(turn.outcome(), "vines")
    grafts = map.cut_text("  Grafts").1 else continue
    expect too_wide("  Grafts{grafts}") == []
  }
}
