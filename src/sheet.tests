import ./from_model { cut_for, unit_for }
import ./model { Model, equal_pipes }
import ./units { inch }

fn sheet_for(joint: Model) -> Text { bench_sheet(cut_for(joint), joint.count, unit_for(joint)) }

const round_sizes = Model {
  main: 4 * inch,
  branch: 2 * inch,
  wall: inch / 4,
  angle: 4500,
  count: 8,
}

test "the sheet has all that's needed at the bench" {
  expect sheet_for(round_sizes) == """
    Pipe saddle template: INSIDE edge fitted

    Main OD           4 in
    Branch OD         2 in
    Wall              0.25 in
    Angle             45°
    Circumference     6.283 in (6 9/32)
    Line to pipe end  at least 1.500 in
    Line to center    3.578 in (3 19/32) to where the center lines cross

    1. Draw a line square around the branch, leaving room to its end.
    2. Mark around the outside. Mark 0 is the throat, the shortest side.
    3. At each mark, measure from the line toward the end, to the cut.
    4. Cut square to the wall, so that the inside edge meets the main.
    5. Where a mark says so, grind the outside edge back to clear it.
    6. Where Hollow isn't zero, dish the wall between the edges to follow the main,
       by that much at the deepest, and leave the fitted edge alone.

    Lengths are in inches, to the nearest 0.001, and for a tape to the nearest 1/32.

    Mark  Degrees  Around   (tape)  Line to cut  (tape)  Grind  (tape)  Hollow
       0        0   0.000        0        0.000       0  0.250     1/4   0.000
       1       45   0.785    25/32        0.321    5/16  0.095    3/32   0.003
       2       90   1.571   1 9/16        0.956   31/32  0.000       0   0.000
       3      135   2.356  2 11/32        1.382   1 3/8  0.000       0   0.000
       4      180   3.142   3 5/32        1.500   1 1/2  0.000       0   0.000
       5      225   3.927  3 15/16        1.382   1 3/8  0.000       0   0.000
       6      270   4.712  4 23/32        0.956   31/32  0.000       0   0.000
       7      315   5.498    5 1/2        0.321    5/16  0.095    3/32   0.003

    """
}

test "the sheet follows the edge and the unit" {
  sheet = sheet_for(Model { ..round_sizes, fits_inside: false, is_metric: true })
  expect sheet.contains("OUTSIDE edge fitted") and not sheet.contains("INSIDE")
  expect sheet.contains("grind the inside edge") and sheet.contains("Main OD           101.6 mm")
  expect sheet.contains("   4      180    79.8         50.8    6.4")
}

test "every number on the sheet is the model's, rounded" (seed: u64) {
  joint = model.random_joint(seed)
  joint.check_sheet(sheet_for(joint))
}

test "every number on the sheet is the model's, at the limits of every value" {
  joint = Model {
    ..each(model.odd_joints),
    fits_inside: each(true, false),
    setback: each(model.setbacks),
    is_metric: each(true, false),
  }

  joint.check_sheet(sheet_for(joint))
}

test "a branch that's shaped as the sheet says seats, and loses no more than that takes" (
  seed: u64,
) {
  joint = model.random_joint(seed)
  joint.check_seats(sheet_for(joint))
}

test "the pipe's end leaves room for a cut that's longest at its sides" {
  sheet = sheet_for(Model { ..equal_pipes, fits_inside: true })
  expect sheet.contains("Line to pipe end  at least 1.245 in\n")
}

test "an angle above 90° gives the same sheet as 180° minus that angle" (seed: u64) {
  joint = model.random_joint(seed)
  sheets = [joint, Model { ..joint, angle: 18_000 - joint.angle }].map(sheet_for)
  expect sheets[0].cut_text("Circumference").1 == sheets[1].cut_text("Circumference").1
}

// Returns the last cell of each mark's row.
fn hollows(joint: Model) -> List<Text> {
  sheet = sheet_for(joint)
  sheet.lines().last_items(joint.count).map(row => copy row.words().last() else panic("it's empty"))
}

test "the sheet says how much a flat bevel leaves on the wall between the edges" {
  (angle, left_on) = each((9000, "0.262"), (4500, "0.370"))
  column = hollows(Model { ..equal_pipes, angle })
  expect column[4] == left_on and column[12] == left_on
}

test "on equal pipes, the wall is hollowed most at the sides" {
  expect hollows(equal_pipes)[..9].join(" ")
    == "0.000 0.001 0.004 0.025 0.262 0.025 0.004 0.001 0.000"

  expect hollows(Model { ..equal_pipes, is_metric: true })[3..5].join(" ") == "0.6 6.6"
  expect hollows(Model { ..equal_pipes, angle: each(4500, 13_500) })[3..6].join(" ")
    == "0.035 0.370 0.035"
}

test "with the inside edge fitted, there's seldom much to hollow" {
  expect hollows(Model { ..equal_pipes, fits_inside: true }).all(cell => cell == "0.000")
  for mark, cell in hollows(Model {}) {
    expect cell == if mark is 2 | 14 { "0.001" } else { "0.000" }
  }
}

const thick_wall = Model { main: 2 * inch, branch: 2 * inch, wall: inch / 2, angle: 5000 }

test "the middle of a wall can hit though both its edges clear" {
  expect sheet_for(thick_wall).lines().last_items(16)[2].ends_with("  0.000       0   0.034")
}

test "the sheet warns of the largest Hollow, in its own unit" {
  (joint, gap) = each(
    (equal_pipes, "0.262 in"),
    (Model { ..equal_pipes, is_metric: true }, "6.6 mm"),
    (Model { ..equal_pipes, angle: 4500 }, "0.370 in"),
    (Model { ..equal_pipes, angle: 13_500 }, "0.370 in"),
    (thick_wall, "0.034 in"),
  )
  expect sheet_for(joint).contains(
    "\n\nA flat bevel would hold the branch {gap} off the main. Hollow the wall.\n\n1. Draw"
  )
}

test "the sheet has no Hollow warning where a flat bevel will do" {
  sheet = sheet_for(each(Model {}, Model { ..equal_pipes, fits_inside: true }))
  expect not sheet.contains("flat bevel")
}

test "the Hollow warning goes by Hollow before it's rounded, in either unit" {
  (thousandths, in_inches, warns) = each((4195, "0.031", false), (4200, "0.032", true))
  joint = Model { ..equal_pipes, branch: thousandths * inch / 1000, is_metric: each(false, true) }
  expect hollows(joint)[4] == if joint.is_metric { "0.8" } else { in_inches }
  expect sheet_for(joint).contains("flat bevel") == warns
}

test "the warning about the line goes by the nanometer, whatever the unit and the marks" (
  seed: u64,
) {
  // At 45° or 135°, Grind at the throat is the wall's thickness.
  main = 60_000_000 + Int(seed % 99_940_000_000)
  setback = model.setbacks[1 + Int(seed % 2)]
  pipes = Model { main, branch: min(main, 200_000_000), angle: each(4500, 13_500), setback }
  for wall in setback - 1..=setback + 1 {
    for count in model.counts {
      for is_metric in [false, true] {
        sheet = sheet_for(Model { ..pipes, wall, count, is_metric })
        expect sheet.contains("takes off the line") == (wall >= setback)
      }
    }
  }
}
