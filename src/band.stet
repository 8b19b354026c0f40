// The marks' lines on a piece of the template, and what's written in the band. Lengths are in
// millimeters, from the piece's bottom left corner.
import ./marks { Mark }
import ./pdf { Label, Page, Point, Stroke, text_width }
import ./strip { Piece, Strip, height_at }

const line_width = 0.1
const unnumbered_gray = 0.5

const number_size = 3.0
const number_baseline = 21.0
const gap_to_line = 0.4
const gap_between_numbers = 1.5

const keep = "KEEP THIS SIDE"
const max_keep_size = 6.0
const min_keep_size = 2.2  // At this size, the words fit up the band below the numbers.

pub fn draw(strip: Strip, piece: Piece, marks: [Mark]) -> Page {
  var page = Page {}, free_from = 0.0
  if piece.row == 0 { page.labels.push(keep_label(strip.piece_width)) }

  // Mark 0 is at both ends of the strip.
  for at in 0..=marks.size {
    // This is how far across the piece it is, where `marks.size` is all the way. It's a whole
    // number, so that a mark on a join can't be rounded off either piece.
    across = at * strip.grid.columns - piece.column * marks.size
    if across < 0 or across > marks.size { continue }

    mark = marks[at % marks.size]
    x = strip.piece_width * F64(across) / F64(marks.size)
    number = "{mark.number}"

    // A mark on a join is numbered on the next piece. On both, a 4 would read as 44.
    is_on_next_piece = across == marks.size and at < marks.size
    start = if is_on_next_piece { none } else { start_of(number, x, free_from, strip.piece_width) }
    if start is some(left) {
      free_from = left + text_width(number, number_size) + gap_between_numbers
      label = Label { text: number, at: Point { x: left, y: number_baseline }, size: number_size }
      if piece.row == 0 { page.labels.push(label) }
    }

    length = min(height_at(mark.depth) - F64(piece.row) * strip.piece_height, strip.piece_height)
    if length > 0.0 {
      page.strokes.push(Stroke {
        points: [Point { x, y: 0.0 }, Point { x, y: length }],
        width: line_width,
        gray: if start is none { unnumbered_gray } else { 0.0 },
      })
    }
  }

  page
}

// Returns where the number for a line at `x` starts, or none if it would run into the last one.
fn start_of(number: Str, x: F64, free_from: F64, piece_width: F64) -> F64? {
  width = text_width(number, number_size)
  fits_after = x + width + gap_between_numbers <= piece_width
  start = if fits_after { x + gap_to_line } else { x - gap_to_line - width }
  if start >= free_from { start } else { none }
}

fn keep_label(piece_width: F64) -> Label {
  size = min(max_keep_size, 0.9 * piece_width / text_width(keep, 1.0))
  if size < min_keep_size {
    at = Point { x: piece_width / 2.0 + 0.6, y: 1.0 }
    return Label { text: keep, at, size: min_keep_size, is_bold: true, runs_up: true }
  }

  at = Point { x: (piece_width - text_width(keep, size)) / 2.0, y: 8.0 }
  Label { text: keep, at, size, is_bold: true }
}
