// Checks the numbers on a screen against the model.
import /src/model { Model }
import ./window { says }

// Checks the row of the table that this line ends with, and returns its mark.
pub fn check_row(line: Str, joint: Model) -> Int {
  cells = line.words().list()
  [number, around, depth] = cells.last_items(3) else panic("a row is missing")
  mark = number.to_int() else panic("a row has no mark")
  joint.check_decimal(around, joint.around(mark))
  joint.check_decimal(depth, joint.depth(mark))
  mark
}

// Checks every number on a large screen.
pub fn check_screen(screen: Str, joint: Model, selected: Size) {
  unit = if joint.is_metric { "millimeters" } else { "inches" }
  expect says(screen, "{joint.heading()} {unit}, {joint.count} marks")
  joint.check_values(screen)
  joint.check_warnings(screen)

  var reader = model.after(screen, "Mark {selected} at {joint.degrees(selected)}° Around")
  joint.check_reading(edit reader, joint.around(selected))
  reader.skip("Line to cut")
  joint.check_reading(edit reader, joint.depth(selected))
  reader.skip("Grind {joint.other_edge()} edge back")
  joint.check_reading(edit reader, joint.grind(selected))
  reader.skip("Hollow")
  joint.check_reading(edit reader, joint.hollow(selected))
  reader.skip("Circumference")
  joint.check_overall_lengths(edit reader)

  // The table is at the right of the curve, and the curve's height is at its left.
  lines = screen.lines()
  top = lines.find_where(line => says(line, "Mark Around To cut")) else panic("there's no table")
  for mark in 0..joint.count { expect check_row(lines[top + 1 + mark], joint) == mark }

  axis = lines.first_where(line => line.get(0) is some('0'..='9')) else panic("there's no axis")
  joint.check_decimal(axis.cut(' ').0, joint.greatest_depth())
}
