// Fits lines of text into a window that may be too small for them all.
import extra/tui { Run, display_width, row_width }

pub type Line = List<Run>

// Puts the items side by side, and starts a new line rather than split one.
pub fn pack(columns: Size, items: [Line]) -> List<Line> {
  gap = Run { text: "  " }
  var lines = List<Line>(), row: Line = []
  for item in items {
    if not row.is_empty() and row_width(row) + gap.text.size + row_width(item) > columns {
      lines.push(replace(edit row, []))
    }

    if not row.is_empty() { row.push(gap) }
    row.extend(item)
  }

  lines.push(row)
  lines
}

// The rows that haven't been given out yet. What matters most has to ask first.
pub data Room { columns: Size, rows: Size }

// Returns how many rows this line wraps to.
pub fn Room.height_of(self, line: [Run]) -> Size { tui.wrap(line, @columns).size }

pub fn Room.height_of_all(self, lines: [Line]) -> Size { lines.sum(line => @height_of(line)) }

// Gives out this many rows, or else all that are left, and returns how many that was.
pub fn Room.reserve(edit self, wanted: Size) -> Size {
  given = min(wanted, @rows)
  @rows -= given
  given
}

// Gives out rows for the lines, up to the first that doesn't fit whole, and returns those lines. A
// number that was cut short would read as another one, as "1 13/32" would as "1". It leaves
// `sparing` rows for something that will ask later.
pub fn Room.fit_whole(edit self, lines: [Line], sparing: Size = 0) -> List<Line> {
  var fitted = List<Line>()
  for line in lines {
    height = @height_of(line)
    splits_a_word = line.any(run => run.text.words().any(word => display_width(word) > @columns))
    if height + sparing > @rows or splits_a_word { break }
    @rows -= height
    fitted.push(line)
  }

  fitted
}
