// Draws the unwrapped cut above its reference line. The whole way around the branch is always in
// view, and it scrolls to keep the selected mark in the middle, as if the pipe were being rolled.
//
// This is only a picture. It's stretched to fit, and no measurement is read back from it.
import extra/tui { Frame, Style }
import ./cut { Cut }
import ./marks { Mark }
import ./setback { Setback }
import ./units { Length, Unit }
import ./styles

const curve_style = Style { color: :cyan, bold: true }
const faint_style = Style { dim: true }

// The reference line and the marks' numbers are below the curve.
const footer_rows = 2
pub const min_rows = footer_rows + 1

// The curve is drawn in braille, whose cells are two dots wide and four tall. These are the dots'
// bits, by column and then from the bottom up.
const dot_bits = [[0x40, 0x04, 0x02, 0x01], [0x80, 0x20, 0x10, 0x08]]
const blank_braille = 0x2800

// The cells above the reference line. The curve's throat is `gap` rows up, and `top` is how much
// deeper than the throat their upper edge is.
type Plot { left: Size, width: Size, height: Size, gap: Size, setback: Setback, top: F64 }

// Draws nothing if the frame is too small to show a curve.
pub fn draw(edit frame: Frame, cut: Cut, marks: [Mark], selected: Size, unit: Unit) {
  greatest = cut.greatest_depth()
  left = unit.measurement(greatest).size + 1
  if frame.columns < left + 8 or frame.rows < min_rows { return }

  // Drawn to scale, a setback would vanish under a deep cut and flatten a shallow one, so it always
  // gets one row. In the shortest frame, that pushes out the marks' numbers.
  gap = if cut.setback > 0 { 1 } else { 0 }
  plot = Plot {
    left,
    width: frame.columns - left,
    height: max(frame.rows - footer_rows, gap + 1),
    gap,
    setback: cut.setback,
    top: scale_above(greatest - cut.setback),
  }

  cells = plot.trace(cut, F64(selected) / F64(marks.size))
  plot.draw_axes(edit frame, greatest, unit)
  plot.draw_marks(edit frame, marks, selected)
  plot.draw_curve(edit frame, cells)
  frame.put(
    plot.left + plot.width / 2,
    plot.row_of(marks[selected].depth),
    "●",
    styles.selected_style,
  )
}

// The scale moves in steps of about a quarter. If it followed the cut exactly, a nudge that only
// made the cut deeper wouldn't show.
fn scale_above(depth: Length) -> F64 { ((F64(depth + 1).log2() * 3.0).ceil() / 3.0).exp2() }

// Returns how many dots above the reference line this depth is.
fn Plot.dot_of(self, depth: Length) -> Int {
  dots = 4 * (@height - @gap)
  4 * @gap + (F64(depth - @setback) / @top * F64(dots)).to_int_clamped(0, dots - 1)
}

fn Plot.row_of(self, depth: Length) -> Int { @height - 1 - @dot_of(depth) / 4 }

// Returns the curve's dots in each column of cells, from the bottom up.
fn Plot.trace(self, cut: Cut, middle_turn: F64) -> List<List<Int>> {
  // The curve's height at the left edge of each column of dots, and at the right of the last.
  middle = @width / 2 * 2 + 1
  heights = List.filled_by(2 * @width + 1, x => {
    @dot_of(cut.depth(middle_turn + F64(x - middle) / F64(2 * @width)))
  })

  var cells = List.filled(@width, List.filled(@height, 0))
  for x in 0..2 * @width {
    low = min(heights[x], heights[x + 1])
    high = max(heights[x], heights[x + 1])
    for y in low..max(high, low + 1) { cells[x / 2][y / 4] |= dot_bits[x % 2][y % 4] }
  }

  cells
}

fn Plot.draw_curve(self, edit frame: Frame, cells: [List<Int>]) {
  for column, stack in cells {
    for level, dots in stack {
      if dots == 0 { continue }
      glyph = Char.of(u32(blank_braille + dots)) else panic("every braille cell is a character")
      frame.put(@left + column, @height - 1 - level, "{glyph}", curve_style)
    }
  }
}

fn Plot.draw_axes(self, edit frame: Frame, greatest: Length, unit: Unit) {
  frame.put(0, @row_of(greatest), unit.measurement(greatest), faint_style)
  frame.put(0, @height, "line".pad_start(@left - 1).first_bytes(@left), faint_style)
  frame.put(0, @height + 1, "mark".pad_start(@left - 1).first_bytes(@left), faint_style)
  frame.put(@left, @height, "─".repeat(@width), Style {})
}

// Each mark is a line from the reference line up to the cut, as it would be drawn on the pipe.
fn Plot.draw_marks(self, edit frame: Frame, marks: [Mark], selected: Size) {
  // When the marks are crowded, only some get a line and a number.
  stride = [1, 2, 4, 6, 8, 12].first_where(stride => {
    marks.size % stride == 0 and stride * @width >= 3 * marks.size
  }) else marks.size

  for mark in marks {
    offset = ((mark.number - selected) * @width + marks.size / 2).floor_div(marks.size)
    column = (@width / 2 + offset).floor_mod(@width)
    if mark.number % stride == 0 and (column - @width / 2).abs() >= 3 {
      @draw_mark(edit frame, mark, column, faint_style)
    }
  }

  @draw_mark(edit frame, marks[selected], @width / 2, styles.selected_style)
}

fn Plot.draw_mark(self, edit frame: Frame, mark: Mark, column: Int, style: Style) {
  for row in @row_of(mark.depth) + 1..@height { frame.put(@left + column, row, "│", style) }
  frame.put(@left + column, @height, "┴", Style { ..style, dim: false })

  // A number that would lose a digit at the edge would read as another mark's.
  number = "{mark.number}"
  if column + number.size <= @width { frame.put(@left + column, @height + 1, number, style) }
}
