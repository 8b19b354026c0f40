import ./bench { Template }
import ./from_model { cut_for, unit_for }
import ./model { Model, equal_pipes }
import ./printout { Words }
import ./sheet

fn template_for(joint: Model) -> Template {
  (cut, unit) = (cut_for(joint), unit_for(joint))
  file = document(cut, joint.count, unit) catch _ { panic("it's too large") }
  template = Template(file)
  expect template.last_text().1 == sheet.bench_sheet(cut, joint.count, unit)
  template
}

// Returns the template, once it's been checked against the model.
fn checked(joint: Model) -> Template {
  template = template_for(joint)
  template.check(joint)
  template
}

test "all that's on the paper is the model's" (seed: u64) {
  _ = checked(model.random_printable_joint(seed))
}

test "all that's on the paper is the model's, for the oddest joints" {
  _ = checked(Model {
    ..each(model.odd_printable_joints),
    fits_inside: each(true, false),
    setback: each(0, 25_400_000),
    is_metric: each(true, false),
  })
}

// Sizes are in thousandths of an inch.
fn pipes(main: Int, branch: Int, wall: Int, degrees: Int) -> Model {
  Model { main: main * 25_400, branch: branch * 25_400, wall: wall * 25_400, angle: degrees * 100 }
}

// Measures the depth at each of these shares of the way around.
fn depths(template: Template, joint: Model, turns: [F64], places: Size = 1) -> Text {
  turns.map(turn => template.depth_at(turn * joint.strip().0).abs().to_fixed(places)).join(" ")
}

test "the joint that the program starts with takes one piece, on either paper" {
  joint = Model { is_metric: each(false, true) }
  template = checked(joint)
  expect template.summary() == "1 of 189.5 by 55.3"
  expect template.papers[0].text().contains("Row 1 of 1, column 1 of 1")
  expect depths(template, joint, [0.0, 0.25, 0.5, 1.0]) == "0.0 22.5 30.3 0.0"
}

test "the cut is for the edge that's fitted" {
  joint = Model { fits_inside: false }
  template = checked(joint)
  expect template.summary() == "1 of 189.5 by 59.9" and depths(template, joint, [0.25]) == "27.4"
  expect template.papers.all(paper => paper.text().contains("OUTSIDE edge fitted"))
}

test "the cut is the true curve between the marks too" {
  joint = Model { ..pipes(6625, 4500, 237, 45), count: each(8, 72) }
  template = checked(joint)
  expect template.summary() == "2 of 179.5 by 127.3"
  expect depths(template, joint, [0.5, 1.0 / 8.0, 1.0 / 16.0]) == "102.3 26.5 7.2"
}

test "the cut stands off a line that's set back" {
  joint = Model { setback: 25_400_000 }
  template = checked(joint)
  expect template.summary() == "1 of 189.5 by 80.7"
  expect depths(template, joint, [0.0, 0.5, 1.0]) == "25.4 55.7 25.4"
}

test "setting the line back can add a row of pieces" {
  template = checked(Model { ..pipes(6625, 4500, 237, 45), setback: 25_400_000 })
  expect template.summary() == "4 of 179.5 by 76.3"
  expect template.papers[3].text().contains("Row 2 of 2, column 2 of 2")
}

test "equal pipes come to a sharp point" {
  (point, aside) = (each(0.25, 0.75), 1.0 / equal_pipes.strip().0)
  expect depths(checked(equal_pipes), equal_pipes, [point - aside, point, point + aside], 2)
    == "56.15 57.15 56.15"
}

test "a large joint takes several rows" {
  joint = pipes(12_750, 12_750, 375, 45)
  template = checked(joint)
  expect template.summary() == "15 of 203.5 by 117.2"
  expect template.papers[6].text().contains("Row 2 of 3, column 2 of 5")
  expect depths(template, joint, [0.2, 0.4]) == "232.2 313.9"
}

test "a strip is split as soon as it's over 250 mm" {
  (branch, pieces) = each((79_500_000, "1 of 249.8 "), (79_600_000, "2 of 125.0 "))
  joint = Model { branch, wall: 3_000_000, angle: 9000, is_metric: true }
  expect checked(joint).summary().starts_with(pieces)
}

test "the largest piece fits on either paper" {
  joint = Model { main: 318_309_886, branch: 318_309_886, wall: 3_710_000, angle: 9000 }
  expect checked(Model { ..joint, is_metric: each(false, true) }).summary() == "4 of 250.0 by 150.0"
}

test "the setback is written outside the largest piece" {
  joint = Model { main: 318_309_886, branch: 318_309_886, wall: 11_410_000, angle: 9000 }
  template = checked(Model { ..joint, setback: 25_000_000, is_metric: each(false, true) })
  expect template.summary() == "4 of 250.0 by 150.0"
  expect template.pieces.all(piece => piece.offcut.text().contains("Line set back"))
}

test "100 pieces are printed, and 112 aren't" {
  template = checked(pipes(62_000, 62_000, 500, 90))
  expect template.papers[99].text().contains("Row 5 of 5, column 20 of 20")
  _ = document(cut_for(pipes(48_000, 48_000, 500, 60)), 16, :inches) catch e {
    expect e.count == 112
    return
  }

  panic("it wasn't refused")
}

fn numbers(joint: Model) -> Text {
  words = checked(joint).pieces.flat_map(piece => piece.words.map(words => words.text))
  words.filter(text => text != "KEEP THIS SIDE").join(" ")
}

test "every mark is numbered once where there's room, and mark 0 at both ends" {
  expect numbers(Model {}) == "0 1 2 3 4 5 6 7 8 9 10 11 12 13 14 15 0"
  expect numbers(Model { ..pipes(6625, 4500, 237, 45), count: 8 }) == "0 1 2 3 4 5 6 7 0"
}

test "numbers that would run together are left out" {
  expect numbers(Model { count: 72 }).starts_with("0 2 4 6 8 10 12 14 ")
  expect numbers(pipes(1000, 250, 35, 90)) == "0 3 6 9 0"  // 12 would touch the last 0.
}

// Returns the shade of each mark's line on a template of one piece, from left to right.
fn shades(joint: Model) -> List<F64> {
  lines = checked(joint).pieces[0].paths.filter(bench.is_mark_line)
  lines.sorted_by(line => line.spots[0].x).map(line => line.gray)
}

test "a mark's line is black if it has a number, and gray if it doesn't" {
  (black, gray) = (0.0, 0.5)
  expect shades(Model {}) == List.filled(17, black)

  crowded = Model { count: 72 }
  expect numbers(crowded) == List.filled_by(36, at => "{2 * at}").join(" ")
  expect shades(crowded)
    == List.filled_by(73, at => if at % 2 == 0 and at < 72 { black } else { gray })
}

fn keep_this_side(joint: Model) -> Words {
  piece = checked(joint).pieces[0]
  piece.words.first_where(words => words.text == "KEEP THIS SIDE") else panic("it isn't there")
}

test "on a narrow strip, KEEP THIS SIDE shrinks, and then turns to run up the band" {
  (usual, narrow) = (keep_this_side(Model {}), keep_this_side(pipes(4500, 500, 35, 60)))
  expect not usual.runs_up and not narrow.runs_up and narrow.size < usual.size
  expect keep_this_side(pipes(4500, 250, 35, 60)).runs_up
}

test "the unit and the number of marks change neither the cut nor its pieces" (seed: u64) {
  joint = model.random_printable_joint(seed)
  count = model.counts.filter(count => count != joint.count)[Int(seed % 6)]
  [one, other] = [joint, Model { ..joint, count, is_metric: not joint.is_metric }].map(template_for)
    else panic("there are two")

  expect one.cut() == other.cut()
  expect one.pieces.map(piece => piece.area) == other.pieces.map(piece => piece.area)
}

test "the last pages say how to use the pieces, before the sheet" {
  (is_metric, bar) = each((false, "4 in"), (true, "100 mm"))
  (steps, _) = checked(Model { is_metric }).last_text()
  expect steps.contains("Both bars on each piece's page must measure {bar},")
  expect steps.lines().filter_map(line => line.first_bytes(6).words().first()).join(" ")
    == "Check Join Wrap Trace"
}

test "Join says to label nine pieces of one size before they're trimmed" {
  template = checked(Model { ..pipes(12_750, 8625, 322, 30), is_metric: each(false, true) })
  expect template.pieces.size == 9 and template.pieces.count(piece => piece.words.is_empty()) == 6
  (before, after) = template.step("Join").cut_text("trim")
  expect before.contains("write each piece's row and column on its back, inside the border")
  expect after is not none
}

test "Wrap says to match the line at both ends, and to center a gap" {
  wrap =
    checked(Model { ..pipes(12_750, 8625, 322, 30), is_metric: each(false, true) }).step("Wrap")
  expect wrap.contains("match the top of the band to the line at both ends of the strip")
  expect wrap.contains("no allowance for the paper's thickness, so center any gap on the throat")
}

test "the last pages have the Hollow warning" {
  (_, text) = checked(equal_pipes).last_text()
  expect text.contains("A flat bevel would hold the branch 0.262 in off the main.")
}

test "the steps and 16 marks fit one page, with the Hollow warning and a setback" {
  joint = Model { ..equal_pipes, setback: 25_400_000 }
  expect checked(joint).papers.size == 2 + 1
}

test "the steps and 16 marks fit one page, with both warnings" {
  template = checked(Model { ..model.twice_warned, is_metric: each(false, true) })
  expect template.papers.size == template.pieces.size + 1
  expect template.last_text().1.contains("Hollow the wall.\nThe grind at mark 0")
}

test "the last pages run on for as long as the table does" {
  (count, pages) = each((8, 1), (16, 1), (24, 2), (48, 2), (72, 3))
  template = checked(Model { ..pipes(6625, 4500, 237, 45), count })
  expect template.papers.size == 2 + pages
  expect template.last_text().1.lines().last()?.words().first() == "{count - 1}"
}

test "a page that the table runs on to has the Hollow warning too" {
  template = template_for(Model { ..model.thin_equal_pipes, count: 72 })
  expect template.papers.last_items(3).all(paper => paper.text().contains("0.210 in off the main"))
}

test "each last page has the Hollow warning, the one about the line, and the table's headings" {
  template = checked(Model { ..pipes(6625, 6625, 1000, 45), setback: 25_400_000, count: 72 })
  expect template.pieces.size == 6 and template.papers.size == 6 + 3
  for page, last_mark in ["15", "62", "71"] {
    lines = template.papers[6 + page].words.map(words => words.text)
    places = ["0.038 in off the main", "takes off the line", "Mark  Degrees"].map(part => {
      lines.find_where(line => line.contains(part)) else panic("there's no {part}")
    })

    expect places.is_sorted() and lines.last()?.words().first() == last_mark
  }
}

test "the widest table fits across the page" {
  // The bore is so small that the cut is shallow, though Grind is kilometers long.
  joint = Model { main: 100_000_000_000, branch: 7_900_000_000, wall: 3_949_990_000, angle: 1 }
  _ = checked(Model { ..joint, count: 72, is_metric: each(false, true) })
}
