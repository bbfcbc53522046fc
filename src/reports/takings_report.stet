// The reply to `takings`.
import ../park { Park, gate_money }
import ../rides { Ride }

pub fn describe(park: Park) -> List<Text> {
  var lines: List<Text> = ["TAKINGS FOR WEEK {park.week}"]
  for ride in Ride.all {
    if park.sure_visitors(ride) is some(visitors) { lines.push(row(ride.title, visitors)) }
  }

  lines.push(row("Sightseers", gate_money))
  total = park.sure_takings()
  lines.push("That's ${total}, which brings you to ${park.cash + total}.")
  in_doubt = Ride.all.filter(ride => park.is_in_doubt(ride)).map(ride => ride.title)
  if not in_doubt.is_empty() { lines.push("In doubt: {in_doubt.join(", ")}") }
  lines
}

fn row(source: Str, dollars: Size) -> Text { "  {source.pad_end(16)}${dollars}" }
