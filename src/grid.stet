// How the template's strip is split into pieces that each fit on a page.
import ./units { millimeter }

const max_piece_width = 250 * millimeter
const max_piece_height = 150 * millimeter
pub const max_pieces = 100

// Columns go around the branch, and rows go along it.
pub type Grid { pub readonly rows: Size, pub readonly columns: Size }
  claim 1 <= @rows and 1 <= @columns and @rows * @columns <= 100

pub type TooManyPieces { pub count: Int }

// Whether a length needs this many equal parts, and no more, to keep each within `limit`.
spec fn is_fewest(parts: Int, length: Int, limit: Int) -> Bool {
  (parts - 1) * limit < length <= parts * limit
}

// Splits a strip of this size, in nanometers.
pub fn Grid.new(width: Size, height: Size) -> Grid {
  require width > 0, height > 0

  // The limits are written out, so that they don't depend on the code's constants.
  claim if succeeds {
    is_fewest(result.columns, width, 250_000_000) and is_fewest(result.rows, height, 150_000_000)
  }

  // It's refused exactly when that would be more than 100 pieces, and says how many.
  spec needed = ((width - 1) / 250_000_000 + 1) * ((height - 1) / 150_000_000 + 1)
  claim fails == (needed > 100)
  claim if fails TooManyPieces { count } { count == needed }

  (rows, columns) = (height.ceil_div(max_piece_height), width.ceil_div(max_piece_width))
  if rows * columns > max_pieces { fail TooManyPieces { count: rows * columns } }
  Grid { rows, columns }
}

// Returns each piece's row and column, counted from 0, in the order of the pages.
pub fn Grid.places(self) -> List<(Size, Size)> {
  // Every piece is there once, and a row is finished before the next begins.
  claim result.size == @rows * @columns
  claim every page, place in result {
    place.0 < @rows and place.1 < @columns and page == place.0 * @columns + place.1
  }

  List.filled_by(@rows * @columns, page => (page / @columns, page % @columns))
}
