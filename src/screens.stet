// The views of the park that the player can ask for. None of them changes anything.
import unicode
import ./drawing
import ./outlook { Concern, Outlook }
import ./park { Park }
import ./rides { MemberId, Ride }

pub fn labels(ids: [MemberId]) -> Text { ids.map(id => id.label()).join(" ") }

pub fn purse(park: Park) -> Text {
  "${park.cash} and {park.days_left.with_noun("day", "days")} of work left"
}

// Every ride, and what's known to be in the way of opening it.
pub fn board(game: Park) -> List<Text> {
  var lines: List<Text> = ["WEEK {game.week} OF {park.season_weeks}: {purse(game)}"]
  for ride in Ride.all {
    for at, remark in remarks_on(game, ride) {
      name = if at == 0 { "{ride.letter}  {ride.title}" } else { "" }
      lines.push("  {name.pad_end(19)}{remark}")
    }
  }

  lines
}

fn remarks_on(park: Park, ride: Ride) -> List<Text> {
  outlooks = outlook.of_ride(park, ride, park.vines)
  var remarks = List<Text>()
  for concern in Concern.all {
    ids = outlooks.filter(member => member.concerns().has(concern)).map(member => member.id)
    if ids.is_empty() { continue }
    remarks.push(
      if concern == :not_inspected { concern.words } else { "{concern.words}: {labels(ids)}" }
    )
  }

  if remarks.is_empty() {
    return [if park.is_open(ride) { "open" } else { "ready to open" }]
  }

  remarks
}

// A drawing of one ride, and the figures for each of its members.
pub fn look(park: Park, ride: Ride) -> List<Text> {
  members = outlook.of_ride(park, ride, park.vines)
  heading: List<Text> = ["", "Vine grip", "Load now", "Load to open", "Strength"]
  rows = [heading] + members.map(member => row(park, member))
  table = unicode.format_table(rows, [:left, :right, :right, :right, :right])
  title: List<Text> = ["{ride.title.upper_ascii()}, for {ride.visitors} visitors a week", ""]
  title + drawing.draw(ride, members) + ["  {drawing.key}", "", table.trim_end()]
}

fn row(park: Park, outlook: Outlook) -> List<Text> {
  Outlook { id, member, grip, load_now, load_to_open } = outlook
  name = "{id.label().pad_end(3)} {member.kind.name}"
  if member.fell_in is some(collapse) {
    culprit = MemberId { ride: id.ride, at: collapse.member }
    cause = if culprit == id { "snapped" } else { "fell when {culprit.label()} snapped" }
    figures = "load {collapse.load}, strength {collapse.strength}"
    return [name, "", "", "{load_to_open}", "", "{cause} ({figures})"]
  }

  var notes =
    outlook.concerns().filter(concern => concern != :not_inspected).map(concern => concern.words)
  if park.sagged.has(id) { notes.push("sagged") }
  if member.is_propped { notes.push("propped") }
  [
    name,
    grip.map(strength => "{strength}") else "",
    "{load_now}",
    "{load_to_open}",
    outlook.known_strength(),
    notes.join(", "),
  ]
}
