// The table of marks, as text.
import ./cut { Cut, Edge }
import ./field { labeled_values }
import ./marks { Mark, MarkCount }
import ./setback
import ./units { Length, Unit, degrees, fraction }

const line_warning = "The grind at mark 0 takes off the line. Draw a second line further back."

// A heading, and a cell for each mark.
data Column { heading: Text, cells: List<Text> }

fn column(heading: Str, marks: [Mark], cell: fn(Mark) -> Text) -> Column {
  Column { heading, cells: marks.map(cell) }
}

// Returns a line of headings and then a line for each mark, all of one width.
fn lay_out(columns: [Column]) -> List<Text> {
  padded = columns.map(column => {
    cells = [column.heading] + column.cells
    width = cells.map(cell => cell.char_count()).max() else panic("there's always a heading")
    cells.map(cell => cell.pad_start(width))
  })

  List.filled_by(padded[0].size, row => padded.map(cells => cells[row]).join("  "))
}

// The narrow table that goes beside the curve.
pub fn short_table(marks: [Mark], unit: Unit) -> List<Text> {
  lay_out([
    column("Mark", marks, mark => "{mark.number}"),
    column("Around", marks, mark => unit.measurement(mark.around)),
    column("To cut", marks, mark => unit.measurement(mark.depth)),
  ])
}

// In inches, a column of lengths has a second one beside it, with the same lengths as fractions.
fn length_columns(
  heading: Str,
  marks: [Mark],
  unit: Unit,
  length: fn(Mark) -> Length,
) -> List<Column> {
  decimals = column(heading, marks, mark => unit.measurement(length(mark)))
  if unit is :millimeters { return [decimals] }
  [decimals, column("(tape)", marks, mark => fraction(length(mark)))]
}

fn full_table(marks: [Mark], unit: Unit) -> List<Text> {
  var columns: List<Column> = [
    column("Mark", marks, mark => "{mark.number}"),
    column("Degrees", marks, mark => degrees(mark.angle)),
  ]
  columns += length_columns("Around", marks, unit, mark => mark.around)
  columns += length_columns("Line to cut", marks, unit, mark => mark.depth)
  columns += length_columns("Grind", marks, unit, mark => mark.grind)

  // This one has no fractions, so that the sheet stays narrow.
  columns.push(column("Hollow", marks, mark => unit.measurement(mark.hollow)))
  lay_out(columns)
}

// Says how to get from the table to a branch that fits.
pub fn instructions(edge: Edge) -> Text {
  """
    1. Draw a line square around the branch, leaving room to its end.
    2. Mark around the outside. Mark 0 is the throat, the shortest side.
    3. At each mark, measure from the line toward the end, to the cut.
    4. Cut square to the wall, so that the {edge.name} edge meets the main.
    5. Where a mark says so, grind the {edge.other().name} edge back to clear it.
    6. Where Hollow isn't zero, dish the wall between the edges to follow the main,
       by that much at the deepest, and leave the fitted edge alone.
    """
}

// Returns every warning that's due. Whatever gives a Line to cut has to give all of them with it.
pub fn warnings(cut: Cut, measured: [Mark], unit: Unit) -> List<Text> {
  spec hollow = if hollow_warning(measured, unit) is some(text) { [text] } else { [] }

  // The one about the line comes last, and depends on neither the unit nor the marks.
  claim if cut.setback > 0 and cut.edge is :inside and cut.grind(0.0) >= cut.setback {
    result == hollow + [line_warning]
  } else {
    result == hollow
  }

  var due = List<Text>()
  if hollow_warning(measured, unit) is some(text) { due.push(text) }
  if cut.grinds_off_line() { due.push(line_warning) }
  due
}

fn hollow_warning(measured: [Mark], unit: Unit) -> Text? {
  claim (result is none) == (marks.standoff(measured) is none)

  gap = "{unit.measurement(try marks.standoff(measured))} {unit.symbol}"
  "A flat bevel would hold the branch {gap} off the main. Hollow the wall."
}

// The whole table as it's saved, which makes sense without the program.
pub fn bench_sheet(cut: Cut, count: MarkCount, unit: Unit) -> Text {
  Sheet(cut, marks.measure(cut, count), unit).text
}

// `repeated_lines` are those of `text` that the table's rows can't be read without, for the top of
// each page that they run on to: the warnings, and then the headings.
pub data Sheet { text: Text, repeated_lines: List<Text> }

pub fn Sheet.new(cut: Cut, measured: [Mark], unit: Unit) -> Sheet {
  var facts = labeled_values(cut.joint.dimensions, unit).map(value => (value.label, value.text))
  circumference = unit.reading(cut.circumference())
  to_end = unit.at_least(cut.greatest_depth())
  to_center = "{unit.reading(cut.line_to_center())} to where the center lines cross"
  facts += [
    ("Circumference", circumference),
    ("Line to pipe end", to_end),
    ("Line to center", to_center),
  ]

  rounding = match unit {
    :inches => "Lengths are in inches, to the nearest 0.001, and for a tape to the nearest 1/32."
    :millimeters => "Lengths are in millimeters, to the nearest 0.1."
  }

  var title = "Pipe saddle template: {cut.edge.heading()}"
  if setback.note(cut.setback, unit) is some(note) { title += "\n{note}" }

  var paragraphs: List<Text> = [
    title,
    facts.map(((label, value)) => "{label.pad_end(17)} {value}").join("\n"),
  ]
  due = warnings(cut, measured, unit)
  if not due.is_empty() { paragraphs.push(due.join("\n")) }
  table_lines = full_table(measured, unit)
  paragraphs += [instructions(cut.edge), rounding, table_lines.join("\n")]
  Sheet { text: paragraphs.join("\n\n") + "\n", repeated_lines: due + [table_lines[0]] }
}
