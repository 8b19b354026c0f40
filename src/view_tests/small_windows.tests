// What a small window keeps, and what it leaves out.
import io
import random
import system { FakeDisk }
import extra/tui { Run }
import /src/field { Field }
import /src/model { Model }
import /src/state { Prompt, State }
import ./screen_checks { check_row }
import ./window {
  Window, gives_the_cut, keys_for, large, line_warning, right, says, screen_after, squeezed,
}

with Fs, Disk, FileInfo, FileControl = FakeDisk.new()

// The order in which things are left out

test "a window leaves things out in the order that NOTES.md gives" (seed: u64) {
  var rng = random.new(seed)
  odd = Model {
    ..model.odd_joints[rng.below(model.odd_joints.size)],
    setback: model.setbacks[rng.below(model.setbacks.size)],
  }

  joint = [Model {}, odd, model.random_joint(seed), model.twice_warned][rng.below(4)]
  keys = keys_for(joint, rng.below(joint.count)) + ["", "s", "p", "1x\r"][rng.below(4)]
  var window = Window(keys, large)
  due = window.frame().text().lines().filter(model.is_warning).map(squeezed)

  for columns in [9 + rng.below(12), 20 + rng.below(80), 60] {
    for rows in 1..=16 + 300 / columns {
      whole = squeezed(window.resize((columns, rows)))
      screen = whole.replace("Hollowthewall", "")

      // Each part is only there if the next one is too.
      parts = ["Circumference", "MarkAroundTocut", "●", "Hollow", "Grind", "Linetocut", "Around"]
      for at in 1..parts.size {
        expect screen.contains(parts[at]) or not screen.contains(parts[at - 1])
      }

      // The warnings outlast them all, and no key is listed in place of what they push out.
      if screen.contains("Around") { expect due.all(warning => whole.contains(warning)) }
      if screen.contains("quit") and not due.is_empty() { expect screen.contains("Hollow") }
    }
  }
}

test "a narrow window gives up the table before the curve" {
  screen = screen_after("", (each(20..=50), 24))
  expect screen.contains("●") and not screen.contains("To cut")
}

test "a short window gives up the table before the curve" {
  screen = screen_after("", (80, 7))
  expect screen.contains("●") or not screen.contains("To cut")
}

test "a window that has the overall lengths has room for the widest table" {
  screen = screen_after("1100000mm\r2100000mm\r40.01\reNNNN", (60, 18))
  expect screen.contains("Circumference") and screen.contains("To cut")
}

test "a long notice leaves room for the Hollow warning and the curve" {
  var window = Window(each("", "r", "uru"), (60, each(18, 19, 20)))
  _ = window.press("1100000mm\r2100000mm\r31000mm\r40.01\re" + each("", "u") + right.repeat(4))
  window.state.complain("Not saved: {io.error("./saddle-1.txt", :unsupported).unquoted()}")
  screen = window.frame().text()
  expect says(screen, "Hollow the wall. Not saved:") and says(screen, "doesn't support that")
  expect screen.contains("●") and screen.contains("To cut")
}

test "with both warnings, the keys and the overall lengths give way before the curve" {
  var window = Window(each("r", "ur"), (60, each(18..=22)))
  _ = window.press("1100000mm\r2100000mm\r31000mm\r40.01\r" + right.repeat(3))
  window.state.complain("Not saved: {io.error("./saddle-1.txt", :unsupported).unquoted()}")
  screen = window.frame().text()
  expect says(screen, "Hollow the wall. {line_warning} Not saved:")
  expect screen.contains("●") and screen.contains("To cut")
}

test "a small window still has the curve, the reason for a refusal and the prompt" {
  expect screen_after("", (40, 12)).contains("●")
  expect says(screen_after("25\r", (40, 12)), "Make the branch smaller or the main larger.")
  expect says(screen_after("1x\r", (40, 10)), "2 3/8. Main OD (in): x")
}

// The edge, a prompt, a notice and a refusal

test "the edge is named in any window that's wide enough for the word" {
  (keys, edge) = each(("", " INSIDE"), ("e", " OUTSIDE"))
  screen = screen_after(keys + each("", "?", "1", "25\r"), (each(9..=20), each(1, 2, 5, 30)))
  expect screen.starts_with(edge)
}

test "a small window shows what's being typed" {
  expect says(screen_after("260.3mm", each((30, 6), (16, 24))), "Branch OD (in): 60.3mm")
}

test "a small window says that a save failed" {
  Fs.free_bytes = 0
  expect says(screen_after("s", each((30, 6), (40, 4))), "Not saved:")
}

test "a small window gives the whole reason for a refusal" {
  screen = screen_after("u2126.8\r", each((80, 4), (40, 6), (40, 8), (20, 10)))
  expect says(screen, "The branch is wider than the main by 12.5 mm, so its sides would hang past")
  expect says(screen, "Make the branch smaller or the main larger.")
}

// What the user most needs to be told, in order. A prompt's label and its input may be on two rows.
fn messages(state: State) -> List<Text> {
  var texts: List<Text> = [" {state.app.edge.heading()} "]
  if state.prompt is some(Prompt { field, text }) {
    unit = if field is :angle { "degrees" } else { state.app.unit.symbol }
    texts.push("{field.label} ({unit}):\n{text} ")  // The space is for the cursor.
  }

  if state.notice is some(notice) { texts.push(notice.text) }
  _ = state.app.cut() catch problem { return texts + [problem.explanation(state.app.unit)] }
  texts
}

// Returns the keys for any joint, made or refused, and then for any kind of notice or prompt.
fn random_situation(edit rng: random.Rng, joint: Model) -> Text {
  faults: List<Text> = ["", "", "10\r", "20\r", "11mm\r2126.8mm\r", "30\r", "3100000mm\r", "40\r"]
  endings: List<Text> = ["", "s", "p", "4180\rA", "2", "260.3mm", "422.5", "1x\r", "4181\r"]
  keys_for(joint, 0) + faults[rng.below(faults.size)] + endings[rng.below(endings.size)]
}

test "no message gives way to a less important line, and a value is whole or left out" (
  seed: u64,
  is_disk_full: Bool,
) {
  if is_disk_full { Fs.free_bytes = 0 }
  var rng = random.new(seed)
  var window = Window(random_situation(edit rng, model.random_joint(seed)), large)

  columns = 9 + rng.below(if rng.below(2) == 0 { 20 } else { 80 })
  for rows in 1..=8 + 300 / columns {
    screen = window.resize((columns, rows))
    has_lesser_lines = ["m/M", "Mark ", "quit"].any(word => screen.contains(word))
    var rows_needed = 0
    for message in messages(window.state) {
      rows_needed += tui.wrap([Run { text: message }], columns).size
      if rows_needed <= rows or has_lesser_lines {
        expect squeezed(screen).contains(squeezed(message))
      }
    }

    for (keys, field) in [("m/M", Field.main), ("b/B", :branch), ("w/W", :wall), ("a/A", :angle)] {
      value = field.write(field.value(window.state.app.dimensions), window.state.app.unit)
      check_whole(screen, keys, "{field.label} {value}")
    }
  }
}

// Measurements and values

// Checks that if any of a measurement is on the screen, then all of it is, with no number split.
fn check_whole(screen: Str, label: Str, reading: Str) {
  if squeezed(screen).replace("MarkAroundTocut", "").contains(squeezed(label)) {
    expect says(screen.replace("…", " "), "{label} {reading}")
  }
}

test "the measurements are the same in any window that has room for them" {
  size = (each(30, 40, 59, 60, 80, 250), each(12, 17, 18, 24, 70))
  screen = screen_after(right.repeat(3), size)
  expect says(screen, "Mark 3 at 67.5° Around 1.399 in (1 13/32) Line to cut 0.614 in (5/8)")
  expect says(screen, "Grind outside edge back 0.000 in (0)")

  // Grind takes the smallest window's last rows.
  expect says(screen, "Hollow 0.000 in (0)") == (size != (30, 12))
}

test "a small window doesn't cut a digit off a value" {
  screen = screen_after("", (19, 5))
  expect screen.contains("2.37") == screen.contains("2.375")
}

test "in every small window, a measurement is shown whole or not at all" {
  (keys, around, depth, grind, hollow) = each(
    (right.repeat(3), "1.399 in (1 13/32)", "0.614 in (5/8)", "0.000 in (0)", "0.000 in (0)"),
    ("u" + right, "11.8 mm", "2.2 mm", "1.8 mm", "0.0 mm"),
  )
  columns = each(1..=72)
  var window = Window(keys + each("", "1", "1x\r"), (columns, 1))

  // A narrow window needs more rows before it has room for any.
  for rows in 1..=12 + 240 / (columns + 3) {
    screen = window.resize((columns, rows))
    check_whole(screen, "Around", around)
    check_whole(screen, "Line to cut", depth)
    check_whole(screen, "Grind", "outside edge back {grind}")
    check_whole(screen, "Hollow", hollow)
  }
}

test "a small window shows the setback whole or not at all, and no Line to cut without it" {
  (keys, amount) = each(("r", "1 in"), ("ur", "25 mm"), ("uru", "~0.9843 in"))
  columns = each(1..=72)
  var window = Window(keys + each("", "1x\r", "?"), (columns, 1))
  for rows in 1..=8 + 300 / (columns + 3) {
    screen = window.resize((columns, rows))
    if squeezed(screen).contains("Line") { expect says(screen, "Line set back {amount}") }
  }
}

test "whatever a window shows of the table, the overall lengths and the warnings is the model's" (
  seed: u64,
) {
  var rng = random.new(seed)
  joint = model.random_joint(seed)
  selected = rng.below(joint.count)
  (columns, rows) = (40 + rng.below(60), 8 + rng.below(25))
  screen = screen_after(keys_for(joint, selected), (columns, rows))

  expect screen.contains("Circumference") == (columns >= 60 and rows >= 18)
  if screen.contains("Circumference") {
    var reader = model.after(screen, "Circumference")
    joint.check_overall_lengths(edit reader)
  }

  if gives_the_cut(screen) or screen.contains("flat") { joint.check_warnings(screen) }

  // The table's rows run on from its heading to the selected mark's line, or to the last mark.
  lines = screen.lines()
  top = lines.find_where(line => says(line, "Mark Around To cut")) else return
  var shown = List<Int>()
  for line in lines[top + 1..] {
    if line.starts_with("Mark {selected} at") or shown.has(joint.count - 1) { break }
    shown.push(check_row(line, joint))
  }

  expect shown.has(selected)
}

// Warnings

test "a small window has the Hollow warning with the Line to cut" {
  keys = keys_for(model.thin_equal_pipes, 0)
  screen = screen_after(keys, each((80, 17), (200, 17), (59, 24), (40, 12), (80, 24)))
  expect says(screen, "A flat bevel would hold the branch 0.210 in off the main. Hollow the wall.")
  expect says(screen, "Mark 0 at 0° Around 0.000 in (0) Line to cut 0.000 in (0)")
}

// Checks a large window's warnings against the model. At this width, each height has to have all of
// them if it gives the cut, and may never have just a part of one.
fn check_warnings_at(columns: Size, joint: Model, keys: Str) {
  var window = Window(keys_for(joint, 0) + keys, (80, 2))  // It's quicker to type in a small one.
  whole = window.resize(large)
  joint.check_warnings(whole)
  due = whole.lines().filter(model.is_warning).map(line => line.trim())

  for rows in 1..=18 + 400 / (columns + 3) {
    screen = window.resize((columns, rows))
    for warning in due {
      is_begun = squeezed(screen).contains(squeezed(warning.first_bytes(6)))
      if gives_the_cut(screen) or is_begun { expect says(screen, warning) }
    }
  }
}

test "no window gives the cut without every warning that's due, or shows part of one" (seed: u64) {
  var rng = random.new(seed)
  joint = [model.random_awkward_joint(seed), model.random_joint(seed)][rng.below(2)]
  keys = right.repeat(rng.below(joint.count)) + ["", "t", "s", "2", "1x\r"][rng.below(5)]
  for columns in [1 + rng.below(20), 21 + rng.below(80)] { check_warnings_at(columns, joint, keys) }
}

test "at every size from 1 by 1 up, the cut comes with every warning that's due, each whole" {
  joint = each(model.thin_equal_pipes, model.twice_warned)
  check_warnings_at(each(1..=80), joint, "")
}
