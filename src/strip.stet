// The outside of the branch, unrolled at true size and split into pieces. It's made from the cut
// alone, so nothing else that the user has chosen can change it.
//
// Lengths are in millimeters. `x` goes around from mark 0, and `y` from the back of the band toward
// the end that's being cut.
import ./cut { Cut }
import ./grid { Grid }
import ./pdf { Point }
import ./units { Length, millimeter }

// How far the strip goes on behind the reference line.
const band = 25 * millimeter

// The cut is drawn as straight segments. It starts with at least this many, so that no bend can
// hide between the ends and the middle of one. Each is then halved until its middle is this near
// the cut, which is a tenth of what's promised.
const min_segments = 256
const tolerance = 0.01

// `cut_lines` has a line for each time that the cut passes through, from the piece's own corner.
pub data Piece { row: Size, column: Size, cut_lines: List<List<Point>> }

pub data Strip { cut: Cut, grid: Grid, piece_width: F64, piece_height: F64 }

// Some of the cut that stays in one row.
data Stretch { row: Size, points: List<Point> }

fn in_millimeters(length: Size) -> F64 { F64(length) / F64(millimeter) }

// Fails if it would take too many pieces.
pub fn Strip.new(cut: Cut) -> Strip {
  claim if succeeds { identical(result.cut, cut) }

  (width, height) = (cut.circumference(), band + cut.greatest_depth())
  grid = Grid(width, height)
  Strip {
    cut,
    grid,
    piece_width: in_millimeters(width) / F64(grid.columns),
    piece_height: in_millimeters(height) / F64(grid.rows),
  }
}

// Returns how far a place at this depth is from the back of the band.
pub fn height_at(depth: Length) -> F64 { in_millimeters(band + depth) }

// Depths are measured from the reference line, so it's at depth 0, along the top of the band. A
// setback moves the cut up the strip, and leaves the line where it is.
pub const reference_line_height = height_at(0)

// Returns the pieces in the order of their pages.
pub fn Strip.pieces(self) -> List<Piece> {
  claim result.map(piece => (piece.row, piece.column)) == @grid.places()

  stretches = List.filled_by(@grid.columns, column => @split_at_rows(@trace(column)))
  @grid.places().map(((row, column)) => {
    (left, bottom) = (F64(column) * @piece_width, F64(row) * @piece_height)
    cut_lines = stretches[column]
      .filter(stretch => stretch.row == row)
      .map(stretch => stretch.points.map(point => Point { x: point.x - left, y: point.y - bottom }))
    Piece { row, column, cut_lines }
  })
}

fn Strip.point_at(self, turn: F64) -> Point {
  Point { x: turn * F64(@grid.columns) * @piece_width, y: height_at(@cut.depth(turn)) }
}

// Returns the cut from one side of a column to the other.
fn Strip.trace(self, column: Size) -> List<Point> {
  // A multiple of four puts a point at each side of the branch, where the cut can have a corner.
  segments = min_segments.ceil_div(@grid.columns).round_up(4)
  turns = List.filled_by(segments + 1, at => {
    F64(column * segments + at) / F64(@grid.columns * segments)
  })

  var points: List<Point> = [@point_at(turns[0])]
  for at in 0..segments { @follow(edit points, turns[at], turns[at + 1]) }
  points
}

// Adds the points that follow the cut after one turn, up to another.
fn Strip.follow(self, edit points: List<Point>, from: F64, to: F64) {
  middle = (from + to) / 2.0
  end = @point_at(to)
  if (@point_at(middle).y - (@point_at(from).y + end.y) / 2.0).abs() <= tolerance {
    return points.push(end)
  }

  @follow(edit points, from, middle)
  @follow(edit points, middle, to)
}

// The strip's top edge belongs to the last row.
fn Strip.row_of(self, point: Point) -> Size {
  (point.y / @piece_height).floor().to_int_clamped(0, @grid.rows - 1)
}

// Each stretch starts just where the last one ended, so nothing is missing or doubled.
fn Strip.split_at_rows(self, points: [Point]) -> List<Stretch> {
  var stretches = List<Stretch>()
  var current = Stretch { row: @row_of(points[0]), points: [points[0]] }
  for at in 1..points.size {
    (from, to) = (points[at - 1], points[at])
    while current.row != @row_of(to) {
      next_row = current.row + (@row_of(to) - current.row).sign()
      y = F64(max(current.row, next_row)) * @piece_height
      crossing = Point { x: from.x + (to.x - from.x) * (y - from.y) / (to.y - from.y), y }
      current.points.push(crossing)
      stretches.push(replace(edit current, Stretch { row: next_row, points: [crossing] }))
    }

    current.points.push(to)
  }

  stretches + [current]
}
