// What the player is told of the takings to come, at the end of a week, and at the end of the game.
import ./frame { Collapse }
import ./layout
import ./park { Ending, Park, RideReport, WeekReport, gate_money }
import ./reports/warnings
import ./rides { MemberId, Ride }
import ./screens { labels }

pub fn takings(park: Park) -> List<Text> {
  var lines: List<Text> = ["TAKINGS FOR WEEK {park.week}"]
  for ride in Ride.all {
    if park.sure_visitors(ride) is some(visitors) { lines.push(takings_row(ride.title, visitors)) }
  }

  lines.push(takings_row("Sightseers", gate_money))
  total = park.sure_takings()
  lines.push("That's ${total}, which brings you to ${park.cash + total}.")
  in_doubt = Ride.all.filter(ride => park.is_in_doubt(ride)).map(ride => ride.title)
  if not in_doubt.is_empty() { lines.push("In doubt: {in_doubt.join(", ")}") }
  lines
}

fn takings_row(source: Str, dollars: Size) -> Text { "  {source.pad_end(16)}${dollars}" }

pub fn week(before: Park, report: WeekReport) -> List<Text> {
  var lines: List<Text> = ["REPORT FOR WEEK {report.week}"]
  for ride in report.rides {
    lines.push(
      "  {ride.ride.title.pad_end(16)}{verdict(ride, was_open: before.is_open(ride.ride))}"
    )
    lines.append(damage(ride))
  }

  if not report.withered.is_empty() {
    lines.push("  Falling timber tore the vines, and these withered:")
    for line in warnings.by_ride(report.withered) { lines.push("  {line}") }
  }

  if not report.sprouted.is_empty() {
    shoots = report.sprouted.map(site => site.label())
    lines.append(layout.wrap("  New shoots: ", shoots.join(" ")))
  }

  from_rides = report.takings - gate_money
  lines.push("  Tickets: ${from_rides} from the rides, and ${gate_money} from sightseers.")
  lines
}

fn verdict(report: RideReport, was_open: Bool) -> Text {
  shut = if was_open { "HAD TO CLOSE" } else { "shut" }
  match report.verdict {
    :open(visitors) => "{if was_open { "open" } else { "OPENED" }}, with {visitors} visitors"
    :has_fallen_members => "{shut}: part of it is down"
    :blocked(beams) => "{shut}: vines block {labels(beams)}"
    :too_weak => "{shut}: its wood and props alone can't carry riders"
  }
}

fn damage(report: RideReport) -> List<Text> {
  margin = " ".repeat(18)
  var lines = List<Text>()
  for fall in report.falls {
    lines.push(margin + snapped(report.ride, fall.collapse))
    if not fall.dragged_down.is_empty() {
      ids = fall.dragged_down.map(at => MemberId { ride: report.ride, at })
      lines.append(layout.wrap("{margin}  and down with it came ", labels(ids)))
    }
  }

  if not report.sagging.is_empty() {
    lines.append(layout.wrap("{margin}sagging: ", labels(report.sagging)))
  }

  lines
}

fn snapped(ride: Ride, collapse: Collapse) -> Text {
  id = MemberId { ride, at: collapse.member }
  "{id.label()} SNAPPED: it carried {collapse.load}, and its strength was {collapse.strength}"
}

pub fn ending(park: Park, how: Ending, par: Int) -> List<Text> {
  weeks = park.week - 1
  match how {
    :reopened => [
      "THE FAIRGROUND IS OPEN!",
      "The organ wheezes into life, and the queue runs all the way down to the lake.",
      "It took you {weeks} weeks, and you have ${park.cash} in the tin.",
      if weeks < par {
        "The foreman had reckoned on {par}, and takes his hat off to you."
      } else if weeks == par {
        "That's just what the foreman had reckoned on."
      } else {
        "The foreman mutters that it could have been done in {par}."
      },
    ]
    :out_of_time => {
      open = Ride.all.count(ride => park.is_open(ride))
      farewell = "You had {open} of the {Ride.all.size} rides open. The gates are chained, and the vines have all winter."
      ["THE SEASON IS OVER"] + layout.wrap("", farewell)
    }
  }
}
