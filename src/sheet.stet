// The table of marks, as text.
import ./marks { Mark }
import ./units { Unit }

// A heading, and a cell for each mark.
data Column { heading: Text, cells: List<Text> }

fn column(heading: Str, marks: [Mark], cell: fn(Mark) -> Text) -> Column {
  Column { heading, cells: marks.map(cell) }
}

// Returns a line of headings and then a line for each mark, all of one width.
fn lay_out(columns: [Column]) -> List<Text> {
  padded = columns.map(column => {
    cells = [column.heading] + column.cells
    width = cells.map(cell => cell.char_count()).max() else panic("there's always a heading")
    cells.map(cell => cell.pad_start(width))
  })

  List.filled_by(padded[0].size, row => padded.map(cells => cells[row]).join("  "))
}

// The narrow table that goes beside the curve.
pub fn short_table(marks: [Mark], unit: Unit) -> List<Text> {
  lay_out([
    column("Mark", marks, mark => "{mark.number}"),
    column("Around", marks, mark => unit.measurement(mark.around)),
    column("To cut", marks, mark => unit.measurement(mark.depth)),
  ])
}
