// What the player is told at the end of a week.
import ../frame { Collapse }
import ../layout
import ../park { Park, RideReport, WeekReport, gate_money }
import ../rides { MemberId, Ride }
import ../screens { labels }
import ./warnings

pub fn describe(before: Park, report: WeekReport) -> List<Text> {
  var lines: List<Text> = ["REPORT FOR WEEK {report.week}"]
  for ride in report.rides {
    lines.push(
      "  {ride.ride.title.pad_end(16)}{verdict(ride, was_open: before.is_open(ride.ride))}"
    )
    lines.append(damage(ride))
  }

  if not report.withered.is_empty() {
    lines.push("  Falling timber tore the vines, and these withered:")
    for line in warnings.by_ride(report.withered) { lines.push("  {line}") }
  }

  if not report.sprouted.is_empty() {
    shoots = report.sprouted.map(site => site.label())
    lines.append(layout.wrap("  New shoots: ", shoots.join(" ")))
  }

  from_rides = report.takings - gate_money
  lines.push("  Tickets: ${from_rides} from the rides, and ${gate_money} from sightseers.")
  lines
}

fn verdict(report: RideReport, was_open: Bool) -> Text {
  shut = if was_open { "HAD TO CLOSE" } else { "shut" }
  match report.verdict {
    :open(visitors) => "{if was_open { "open" } else { "OPENED" }}, with {visitors} visitors"
    :has_fallen_members => "{shut}: part of it is down"
    :blocked(beams) => "{shut}: vines block {labels(beams)}"
    :too_weak => "{shut}: its wood and props alone can't carry riders"
  }
}

fn damage(report: RideReport) -> List<Text> {
  margin = " ".repeat(18)
  var lines = List<Text>()
  for fall in report.falls {
    lines.push(margin + snapped(report.ride, fall.collapse))
    if not fall.dragged_down.is_empty() {
      ids = fall.dragged_down.map(at => MemberId { ride: report.ride, at })
      lines.append(layout.wrap("{margin}  and down with it came ", labels(ids)))
    }
  }

  if not report.sagging.is_empty() {
    lines.append(layout.wrap("{margin}sagging: ", labels(report.sagging)))
  }

  lines
}

fn snapped(ride: Ride, collapse: Collapse) -> Text {
  id = MemberId { ride, at: collapse.member }
  "{id.label()} SNAPPED: it carried {collapse.load}, and its strength was {collapse.strength}"
}
