// Reads what the game prints.
import ../rides { Ride }

// Puts back together the lines that go on at this column.
pub fn unwrapped(text: Str, column: Size) -> List<Text> {
  text.replace("\n" + " ".repeat(column), " ").lines().map(line => "{line}")
}

pub fn too_wide(text: Str) -> List<Text> {
  text.lines().filter(line => line.size > 80).map(line => "{line}")
}

// A member's row in the table that `look` prints. A cell that's blank is "".
pub data Row {
  name: Text,
  grip: Text,
  load_now: Text,
  load_to_open: Text,
  strength: Text,
  notes: Text,
}

const notes_column = 55

// The rows of a ride's screen, in the order of its members.
pub fn table_in(screen: Str) -> List<Row> {
  lines = unwrapped(screen, notes_column)
  top = lines.find_where(line => line.ends_with("  Strength")) else panic("there's no table")
  headings = lines[top]
  lines[top + 1..].map(line => Row {
    name: line.words().list()[..2].join(" "),
    grip: cell(headings, line, "Vine grip"),
    load_now: cell(headings, line, "Load now"),
    load_to_open: cell(headings, line, "Load to open"),
    strength: cell(headings, line, "Strength"),
    notes: line[headings.size..].trim(),
  })
}

// The figures are aligned with the end of their heading.
fn cell(headings: Str, line: Str, heading: Str) -> Text {
  start = headings.cut_text(heading).0.size
  line[start..start + heading.size].trim()
}

// The row of a member, such as "S5".
pub fn row_in(screen: Str, label: Str) -> Row {
  table_in(screen).first_where(row => row.name.starts_with("{label} ")) else panic("no {label}")
}

// The ride's rows, read off the whole board.
pub fn board_rows_in(board: Str, ride: Ride) -> List<Text> {
  var rows = List<Text>(), is_inside = false
  for row in board.lines()[1..] {
    if not row.starts_with("   ") { is_inside = row.starts_with("  {ride.letter}") }
    if is_inside { rows.push(row) }
  }

  rows
}
