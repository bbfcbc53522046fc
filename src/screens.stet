// The views of the park that the player can ask for. None of them changes anything.
import ./outlook { Concern }
import ./park { Park }
import ./rides { MemberId, Ride }

pub fn labels(ids: [MemberId]) -> Text { ids.map(id => id.label()).join(" ") }

pub fn purse(park: Park) -> Text {
  "${park.cash} and {park.days_left.with_noun("day", "days")} of work left"
}

// Every ride, and what's known to be in the way of opening it.
pub fn board(game: Park) -> List<Text> {
  var lines: List<Text> = ["WEEK {game.week} OF {park.season_weeks}: {purse(game)}"]
  for ride in Ride.all {
    for at, remark in remarks_on(game, ride) {
      name = if at == 0 { "{ride.letter}  {ride.title}" } else { "" }
      lines.push("  {name.pad_end(19)}{remark}")
    }
  }

  lines
}

fn remarks_on(park: Park, ride: Ride) -> List<Text> {
  outlooks = outlook.of_ride(park, ride, park.vines)
  var remarks = List<Text>()
  for concern in Concern.all {
    ids = outlooks.filter(member => member.concerns().has(concern)).map(member => member.id)
    if ids.is_empty() { continue }
    remarks.push(
      if concern == :not_inspected { concern.words } else { "{concern.words}: {labels(ids)}" }
    )
  }

  if remarks.is_empty() {
    return [if park.is_open(ride) { "open" } else { "ready to open" }]
  }

  remarks
}
