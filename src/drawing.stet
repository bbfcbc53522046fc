// Draws a ride from the side, in plain ASCII.
import ./outlook { Outlook }
import ./rides { Piece, Ride }

const margin = 4
const column_width = 6
const tier_height = 4  // A row for the beams, and three for the posts.

pub const key = "& vine   /\\ prop   . down"

// What tops off each ride while its highest beam stands.
fn crown(ride: Ride) -> Text {
  match ride {
    :swingboats => `
          |>-.._____..|>-.._____..|>
          |  v  v  v  |  v  v  v  |
      `
    :carousel => `
                      |>
                  _.-'^'-._
               .-'_/_/_\_\_'-.
      `
    :helter_skelter => `
                |>
              .' '.
            .'_(@)_'.
      `
    :wheel => `
                  u---u---u
                u   \ | /   u
               u -----O----- u
                u   / | \   u
      `
    :coaster => `
                  \o/  \o/
                _[___][___]_
      `
  }
}

type Canvas { rows: List<List<u8>> }

fn Canvas.write(edit self, row: Int, x: Int, text: Str) {
  edit cells = @rows[row]
  cells.grow_to(x + text.size, ' ')
  for at, byte in text.bytes { cells[x + at] = byte }
}

fn Canvas.draw_beam(edit self, piece: Piece, beam: Outlook) {
  row = piece.tier * tier_height
  left = margin + piece.left * column_width
  span = (piece.right - piece.left) * column_width
  pattern = if not beam.member.is_standing() {
    " ."
  } else if beam.grip is none {
    "=="
  } else {
    "&&"
  }

  @write(row, left, "+{pattern.repeat(span / 2)[1..]}+")

  middle = left + span / 2
  @write(row, middle - 2, "[{beam.id.label()}]")
  if beam.member.is_propped { @write(row + 1, middle - 1, `/\`) }
}

fn Canvas.draw_post(edit self, piece: Piece, post: Outlook) {
  row = piece.tier * tier_height
  x = margin + piece.left * column_width
  stroke = if not post.member.is_standing() { "." } else if post.grip is none { "|" } else { "&" }
  if post.member.is_propped { @write(row + 3, x - 1, `/ \`) }
  @write(row + 1, x, stroke)
  @write(row + 2, x - 1, post.id.label())
  @write(row + 3, x, stroke)
}

pub fn draw(ride: Ride, outlooks: [Outlook]) -> List<Text> {
  shape = ride.shape()
  last = shape[shape.size - 1]  // This is the post at the bottom right.
  ground = (last.tier + 1) * tier_height
  var canvas = Canvas { rows: List.filled(ground + 1, List<u8>()) }
  canvas.write(ground, margin - 2, `"`.repeat(last.right * column_width + 5))
  for at, piece in shape {
    match piece.kind {
      :beam => canvas.draw_beam(piece, outlooks[at])
      :post => canvas.draw_post(piece, outlooks[at])
    }
  }

  rows = canvas.rows.map(row => row.utf8_lossy())
  if outlooks[0].member.is_standing() {
    crown(ride).lines().map(line => "{line}") + rows
  } else {
    rows
  }
}
