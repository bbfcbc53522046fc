// The views of the park that the player can ask for. None of them changes anything.
import unicode
import ./drawing
import ./layout
import ./outlook { Concern, Outlook }
import ./park { Park, season_weeks }
import ./rides { MemberId, Ride }

pub fn labels(ids: [MemberId]) -> Text { ids.map(id => id.label()).join(" ") }

pub fn purse(park: Park) -> Text {
  "${park.cash} and {park.days_left.with_noun("day", "days")} of work left"
}

// Every ride, and what's known to be in the way of opening it.
pub fn board(park: Park) -> List<Text> {
  heading: List<Text> = ["WEEK {park.week} OF {season_weeks}: {purse(park)}"]
  heading + Ride.all.flat_map(ride => board_rows(park, ride))
}

pub fn board_rows(park: Park, ride: Ride) -> List<Text> {
  var lines = List<Text>()
  for at, (remark, ids) in remarks_on(park, ride) {
    name = if at == 0 { "{ride.letter}  {ride.title}" } else { "" }
    colon = if ids.is_empty() { "" } else { ": " }
    lines.append(layout.wrap("  {name.pad_end(19)}{remark}{colon}", labels(ids)))
  }

  lines
}

// Each remark comes with the members that it lists, if any.
fn remarks_on(park: Park, ride: Ride) -> List<(Text, List<MemberId>)> {
  outlooks = outlook.of_ride(park, ride)
  var remarks = List<(Text, List<MemberId>)>()
  for concern in Concern.all {
    ids = outlooks.filter(outlook => outlook.concerns().has(concern)).map(outlook => outlook.id)
    if ids.is_empty() { continue }
    remarks.push((concern.words, if concern == :not_inspected { [] } else { ids }))
  }

  if remarks.is_empty() {
    return [(if park.is_open(ride) { "open" } else { "ready to open" }, [])]
  }

  remarks
}

// A drawing of one ride, and the figures for each of its members.
pub fn look(park: Park, ride: Ride) -> List<Text> {
  outlooks = outlook.of_ride(park, ride)
  title: List<Text> = ["{ride.title.upper_ascii()}, for {ride.visitors} visitors a week", ""]
  title + drawing.draw(ride, outlooks) + ["  {drawing.key}", "", member_table(park, outlooks)]
}

fn member_table(park: Park, outlooks: [Outlook]) -> Text {
  heading: List<Text> = ["", "Vine grip", "Load now", "Load to open", "Strength"]
  cells = [heading] + outlooks.map(outlook => figures(outlook))
  table = unicode.format_table(cells, [:left, :right, :right, :right, :right])
  rows = table.lines()
  notes_column = rows[0].size + 2

  var lines: List<Text> = [rows[0]]
  for at, outlook in outlooks {
    lines.append(layout.wrap(rows[at + 1].pad_end(notes_column), notes_on(park, outlook)))
  }

  lines.join("\n")
}

fn figures(outlook: Outlook) -> List<Text> {
  Outlook { id, member, grip, load_now, load_to_open } = outlook
  name = "{id.label().pad_end(3)} {member.kind.name}"
  if not member.is_standing() { return [name, "", "", "{load_to_open}", ""] }
  [
    name,
    grip.map(strength => "{strength}") else "",
    "{load_now}",
    "{load_to_open}",
    outlook.known_strength(),
  ]
}

fn notes_on(park: Park, outlook: Outlook) -> Text {
  Outlook { id, member, .. } = outlook
  if member.fell_in is some(collapse) {
    culprit = MemberId { ride: id.ride, at: collapse.member }
    cause = if culprit == id { "snapped" } else { "fell when {culprit.label()} snapped" }
    return "{cause} (load {collapse.load}, strength {collapse.strength})"
  }

  var notes =
    outlook.concerns().filter(concern => concern != :not_inspected).map(concern => concern.words)
  if park.sagged.has(id) { notes.push("sagged") }
  if member.is_propped { notes.push("propped") }
  notes.join(", ")
}
