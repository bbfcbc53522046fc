// Fits lines to the terminal.
import unicode/wrapping

const columns = 80

// `lead` and then `text`, which breaks between words if it has to, and goes on under its own start.
// The game only prints ASCII, so a byte is a column.
pub fn wrap(lead: Str, text: Str) -> List<Text> {
  rows = wrapping.at_spaces(text, F64(columns - lead.size), word => F64(word.size))
  indent = " ".repeat(lead.size)
  var lines = List<Text>()
  for at, row in rows {
    line = if at == 0 { lead + row } else { indent + row }
    lines.push(line.trim_end())
  }

  lines
}
