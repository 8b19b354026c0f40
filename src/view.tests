import io
import random
import system { FakeDisk }
import ./model { Model }
import ./window {
  Window, down, equal_pipes_keys, gives_the_cut, keys_for, large, left, line_warning, right,
  saved_template, says, screen_after, squeezed, up,
}

with Fs, Disk, FileInfo, FileControl = FakeDisk.new()

test "each value has its own pair of keys" {
  expect says(screen_after(""), "Main OD 4.5 in b/B Branch OD 2.375 in w/W Wall 0.154 in")
  expect says(screen_after("MbWW"), "Main OD 4.625 in b/B Branch OD 2.25 in w/W Wall 0.174 in")
  expect says(screen_after("mBfw"), "Main OD 4.375 in b/B Branch OD 2.5 in w/W Wall 0.153 in")
  expect says(screen_after("aaA"), "Angle 55°")
}

test "switching units shows the same joint" {
  expect says(screen_after("u"), "Main OD 114.3 mm b/B Branch OD 60.325 mm w/W Wall 3.9116 mm")
  expect screen_after("u".repeat(100)) == screen_after("")
}

test "e switches the edge" {
  expect says(screen_after(""), "INSIDE edge fitted")
  expect says(screen_after("e"), "OUTSIDE edge fitted")
}

test "a joint that can't be made is explained" {
  expect not says(screen_after("B".repeat(17)), "can't be cut")
  expect says(screen_after("B".repeat(18)), "The branch is wider than the main by 0.125 in")
  expect says(screen_after("a".repeat(12)), "The pipes are parallel")
}

test "each refusal gives its own reason and its remedy, and nothing else" {
  (keys, reason) = each(
    ("10\r", "The main pipe has no diameter. Make it larger than zero."),
    ("20\r", "The branch has no diameter. Make it larger than zero."),
    (
      "u2120\r",
      "The branch is wider than the main by 5.7 mm, so its sides would hang past the main. Make "
        + "the branch smaller or the main larger.",
    ),
    ("30\r", "The branch's wall has no thickness. Make it larger than zero."),
    (
      "31 3/16\r",
      "The wall is at least half of the branch's diameter, which leaves no hole and no inside "
        + "edge. Make the wall thinner or the branch larger.",
    ),
    ("40\r", "The pipes are parallel, so they never cross. Use an angle between 0° and 180°."),
    ("4180\r", "The pipes are parallel, so they never cross. Use an angle between 0° and 180°."),
  )
  screen = screen_after(each("", "e") + keys)
  expect says(screen, "° This joint can't be cut, so there's no table. {reason} ←→ mark")
}

test "a nudge out of range is explained until the next key" {
  expect says(screen_after("a".repeat(13)), "Angle has to stay between 0 and 180°.")
  expect not says(screen_after("a".repeat(13) + "A"), "has to stay")
}

test "the arrows step through the marks" {
  expect says(screen_after(""), "Mark 0 at 0° Around 0.000 in (0) Line to cut 0.000 in (0)")
  expect says(
    screen_after(right.repeat(8)),
    "Mark 8 at 180° Around 3.731 in (3 23/32) Line to cut 1.193 in (1 3/16)",
  )
  expect says(screen_after("u" + left), "Mark 15 at 337.5° Around 177.7 mm Line to cut 2.2 mm")
  expect screen_after(down + down + up) == screen_after(right)
}

test "only the letter straight after [ or O is taken for the end of an arrow" {
  (keys, same_as) = each(("[BB", "B"), ("OAA", "A"), ("[[A", ""), ("[MB", "MB"), ("[b", "b"))
  expect screen_after(keys) == screen_after(same_as)
  expect screen_after(down + "B") == screen_after("B" + down)
}

test "the measurements follow the edge" {
  expect says(screen_after(""), "Grind outside edge back 0.089 in")
  expect says(screen_after("e" + right.repeat(8)), "Line to cut 1.371 in (1 3/8) Grind inside edge")
}

test "Hollow comes after Grind, in the same form" {
  keys = equal_pipes_keys + right.repeat(4)
  expect says(screen_after(keys), "Grind inside edge back 1.005 in (1) Hollow 0.262 in (1/4)")
  expect says(screen_after(keys + "u"), "Grind inside edge back 25.5 mm Hollow 6.6 mm")
}

test "the warning is there in either unit, whichever mark is selected" {
  (unit, gap) = each(("", "0.262 in"), ("u", "6.6 mm"))
  screen = screen_after(equal_pipes_keys + unit + right.repeat(each(0..16)))
  expect screen.contains("A flat bevel would hold the branch {gap} off the main. Hollow the wall.")
  expect screen.contains("●") and screen.contains("To cut") and screen.contains("s save")
}

test "it comes and goes with the joint, and not with the unit" {
  (keys, warns) = each(
    ("", false),
    (equal_pipes_keys + "e", false),
    (equal_pipes_keys + "24.195\r", false),
    (equal_pipes_keys + "24.2\r", true),
    ("12\r22\r3.5\r450\r", true),
  )
  expect screen_after(keys + each("", "u")).contains("A flat bevel") == warns
}

test "a small window has the warning with the Line to cut" {
  keys = keys_for(model.thin_equal_pipes, 0)
  screen = screen_after(keys, each((80, 17), (200, 17), (59, 24), (40, 12), (80, 24)))
  expect says(screen, "A flat bevel would hold the branch 0.210 in off the main. Hollow the wall.")
  expect says(screen, "Mark 0 at 0° Around 0.000 in (0) Line to cut 0.000 in (0)")
}

test "a joint that's refused has no Hollow and no warning" {
  screen = screen_after(equal_pipes_keys + "Bs")
  expect says(screen, "wider than the main by 0.125 in") and Fs.files.is_empty()
  expect not screen.contains("Hollow") and not screen.contains("flat bevel")
}

test "n and N change the number of marks" {
  expect says(screen_after("N" + right), "Mark 1 at 15°")
  expect says(screen_after("nnn" + right), "Mark 1 at 45°")
}

test "the table is beside the curve until t hides it" {
  expect screen_after("").contains("Mark  Around  To cut")
  expect screen_after("").contains("   8   3.731   1.193")
  expect screen_after("u").contains("   8    94.8    30.3")
  expect not screen_after("t").contains("To cut")
}

test "the table scrolls to the selected mark" {
  var window = Window("NNNN" + left)
  expect says(ui.highlighted_text(window.frame()), "71 7.358")
}

test "a joint that can't be made has no measurements until it's mended" {
  screen = screen_after("B".repeat(18))
  expect not screen.contains("Around") and not screen.contains("Circumference")
  expect screen_after("B".repeat(18) + "b").contains("Mark  Around  To cut")
}

test "a digit asks for an exact value" {
  expect says(screen_after("2"), "Branch OD (in):")
  expect says(
    screen_after("16 5/8\r260.3mm\r3.2\r422.5\r"),
    "Main OD 6.625 in b/B Branch OD ~2.374 in w/W Wall 0.2 in a/A Angle 22.5°",
  )
  expect says(screen_after("260.3mm\ru"), "Branch OD 60.3 mm")
}

test "a prompt names the unit that a bare number is taken in" {
  expect says(screen_after("u3"), "Wall (mm):")
  expect says(screen_after(each("4", "u4")), "Angle (degrees):")
}

test "a prompt that's canceled or left empty changes nothing" {
  expect screen_after(each("1\r", "19\x1b", "1uqM\x1b")) == screen_after("")
}

test "a value that's refused can be corrected" {
  expect says(screen_after("13x\r"), "Type a number, such as 60.3 or 2 3/8. Main OD (in): 3x")
  expect says(screen_after("13x\r\x7f\r"), "Main OD 3 in")
  expect says(screen_after("4181\r"), "Angle has to stay between 0 and 180°.")
  expect says(screen_after("u1" + "9".repeat(30) + "\r"), "between 0 and 100000 mm.")
}

test "s saves the table that's on the screen" {
  expect says(screen_after("euNs"), "Saved the table as saddle-1.txt.")
  sheet = io.read_text("saddle-1.txt")
  expect sheet.contains("OUTSIDE edge fitted") and says(sheet, "12 180 94.8 34.8")
}

test "nothing is saved for a joint that can't be made" {
  expect says(screen_after("25\rs"), "Not saved: this joint can't be cut.")
  expect Fs.files.is_empty()
}

test "a save that fails says so" {
  Fs.free_bytes = 0
  expect says(screen_after("s"), "Not saved:") and not Fs.files.has("saddle-1.txt")
}

test "p saves the template, on the paper for the unit" {
  expect says(screen_after("p"), "Saved the template as saddle-1.pdf. Print it at 100%.")
  expect says(screen_after("up"), "Saved the template as saddle-2.pdf. Print it at 100%.")
  expect says(screen_after("us"), "Saved the table as saddle-1.txt.")
  (letter, a4) = (saved_template(1), saved_template(2))
  letter.check(Model {})
  a4.check(Model { is_metric: true })
  expect a4.cut() == letter.cut() and a4.last_text().1 == io.read_text("saddle-1.txt")
}

test "the template is for the joint that was typed" (seed: u64) {
  joint = model.random_printable_joint(seed)
  _ = screen_after(keys_for(joint, 0) + "p")
  saved_template(1).check(joint)
}

test "the same template is saved from any window and any mark" (columns: u8, rows: u8, mark: u8) {
  _ = screen_after("Maep")
  _ = screen_after("Mae{right.repeat(mark % 16)}p", (columns, rows))
  expect io.read_text("saddle-2.pdf") == io.read_text("saddle-1.pdf")
}

test "hiding the table changes neither the template nor the warning" {
  for keys in ["p", "tp"] {
    expect says(screen_after(equal_pipes_keys + keys), "0.262 in off the main")
  }

  expect io.read_text("saddle-2.pdf") == io.read_text("saddle-1.pdf")
}

test "a template of 100 pieces is saved" {
  expect says(screen_after("162\r262\r3.5\r490\rp"), "Saved the template as saddle-1.pdf.")
}

test "a larger one is refused, and its table can still be saved" {
  keys = "148\r248\r3.5\rp"
  expect says(
    screen_after(keys),
    "Not saved: the template would take 112 pieces, and the most is 100. Press s for the table.",
  )
  expect Fs.files.is_empty() and says(screen_after(keys + "s"), "Saved the table as saddle-1.txt.")
}

test "there's no template for a joint that can't be made" {
  expect says(screen_after("24.625\rp"), "Not saved: this joint can't be cut.")
  expect Fs.files.is_empty()
}

test "a template doesn't replace a file" {
  Fs.files["saddle-1.pdf"] = copy "mine".bytes
  expect says(screen_after("p"), "Saved the template as saddle-2.pdf.")
  expect Fs.files["saddle-1.pdf"] == "mine"
}

test "a template that can't be written says so" {
  Fs.free_bytes = each(0, 1000)
  expect says(screen_after("p"), "Not saved:") and not Fs.files.has("saddle-1.pdf")
}

test "p does nothing in the help or a prompt" {
  _ = screen_after(each("?p", "1p"))
  expect Fs.files.is_empty()
}

test "the keys and the help give p, and the screen at 80 by 24 has lost nothing to it" {
  screen = screen_after(each("", "f"))
  expect says(screen, "t table s save p template ? help q quit")
  expect screen.lines()[22].starts_with("←→") and screen.contains("  15   6.995   0.086")
  expect says(screen_after("?"), "p save a full-size template, to print and wrap, as a new PDF")
}

// Returns the Line to cut that the screen gives at each of these marks.
fn lines_to_cut(keys: Str, numbers: [Int]) -> Text {
  readings = numbers.map(number => {
    var reader = model.after(screen_after(keys + right.repeat(number)), "Line to cut")
    reader.next()
  })

  readings.join(" ")
}

test "r sets the line back 1 in, on the screen and on the sheet" {
  screen = screen_after("rs")
  expect says(screen, "Line to cut 1.000 in (1) Grind outside edge back 0.089 in")
  expect says(screen, "Line to pipe end at least 2.194 in")
  expect says(screen_after("r" + right.repeat(4)), "1.865 in (1 7/8) Line to cut 1.887 in (1 7/8)")
  expect says(screen_after("r" + right.repeat(8)), "Line to cut 2.193 in (2 3/16)")

  sheet = io.read_text("saddle-1.txt")
  expect says(sheet, "Line to pipe end at least 2.194 in Line to center 4.195 in (4 3/16)")
  expect says(sheet, "0 0 0.000 0 1.000 1 0.089") and says(sheet, "4 90 1.865 1 7/8 1.887 1 7/8")
  expect says(sheet, "8 180 3.731 3 23/32 2.193 2 3/16")
}

test "in millimeters, it's 25 mm" {
  keys = "u1168.3\r2114.3\r36\r445\rr"
  expect lines_to_cut(keys, [0, 4, 8]) == "25.0 100.7 127.3"
  _ = screen_after(keys + "s")
  expect says(io.read_text("saddle-1.txt"), "Line to center 195.2 mm")
}

test "the screen, the sheet and the piece's page say how far back the line is" {
  (keys, amount) = each(("r", "1 in"), ("ur", "25 mm"), ("ru", "25.4 mm"), ("uru", "~0.9843 in"))
  expect screen_after(keys + "sp").lines()[0].trim_end().ends_with("marks  Line set back {amount}")
  expect io.read_text("saddle-1.txt").lines().has("Line set back {amount}")
  expect saved_template(1).pieces[0].offcut.text().lines().has("Line set back {amount}")
}

test "with the line at the throat, none of them says so" {
  screen = screen_after(each("sp", "rrsp"))
  for text in [screen, io.read_text("saddle-1.txt"), io.read_text("saddle-1.pdf")] {
    expect not text.contains("Line set back")
  }
}

test "the line stays back when the edge changes" {
  expect lines_to_cut("re", [0, 4]) == "1.000 2.077"
  expect says(screen_after("re"), "Line to pipe end at least 2.373 in")
}

test "it stays back through a joint that can't be cut" {
  keys = "24.625\r3.237\r490\rer"
  expect says(screen_after(keys), "can't be cut") and not screen_after(keys).contains("Line to")
  expect says(screen_after(keys), "Line set back 1 in")
  expect lines_to_cut(keys + "24.5\r", [0, 4]) == "1.000 3.250"
  expect says(screen_after(keys + "24.5\r"), "hold the branch 0.262 in off the main")
}

test "switching units leaves it where it is" {
  expect lines_to_cut("ru", [0]) == "25.4" and lines_to_cut("uru", [0]) == "0.984"
  expect screen_after("ruu") == screen_after("r") and screen_after("rurr") == screen_after("ur")
}

test "r again puts it back at the throat" {
  _ = screen_after("sprrsp")
  expect io.read_text("saddle-2.txt") == io.read_text("saddle-1.txt")
  expect io.read_text("saddle-2.pdf") == io.read_text("saddle-1.pdf")
  expect screen_after("rr") == screen_after("")
}

test "the screen, the sheet and the template measure from the same line" {
  (keys, joint) = each(
    ("r", Model { setback: 25_400_000 }),
    ("ru", Model { setback: 25_400_000, is_metric: true }),
    ("ur", Model { setback: 25_000_000, is_metric: true }),
    ("uru", Model { setback: 25_000_000 }),
  )
  check_screen(screen_after(keys + "sp", large), joint, 0)
  joint.check_sheet(io.read_text("saddle-1.txt"))
  saved_template(1).check(joint)
}

test "with the line back, switching units doesn't change how a template is split" {
  // This strip is 150.2 mm high, so it would take one row if the line moved to 25 mm.
  _ = screen_after("1199.6mm\r2199.6mm\r490\rerpup")
  expect [1, 2].all(number => saved_template(number).summary() == "6 of 209.0 by 75.1")
  expect saved_template(2).cut() == saved_template(1).cut()
}

test "setting the line back can take a template over 100 pieces" {
  keys = "162\r262\r3.125\r490\r"
  expect says(screen_after(keys + "rp"), "Not saved: the template would take 120 pieces")
  expect Fs.files.is_empty()
  expect says(screen_after(keys + "rs"), "Saved the table as saddle-1.txt.")
  expect says(screen_after(keys + "p"), "Saved the template")
    and saved_template(1).pieces.size == 100
}

// The keys for a thick branch at 25°, whose Grind at the throat is over an inch.
const long_grind = "112.75\r28.625\r3.5\r425\r"

test "the screen, the sheet and the template warn of a grind that takes off the line" {
  expect not screen_after(long_grind).contains("The grind")
  screen = screen_after(long_grind + "rsp")
  expect says(screen, "Line to cut 1.000 in (1) Grind outside edge back 1.072 in")
  for text in [screen, io.read_text("saddle-1.txt"), saved_template(1).last_text().1] {
    expect text.contains(line_warning)
  }
}

test "that warning stays at another mark, in millimeters, with 72 marks and at 155°" {
  keys = long_grind + "r" + each("", right.repeat(8), "u", "NNNN", "4155\r")
  expect screen_after(keys, (80, each(24, 17))).contains(line_warning)
}

test "there's none for a shorter grind, or one that's on the inside" {
  shorter = screen_after(long_grind + "r430\r")
  expect says(shorter, "Grind outside edge back 0.866 in") and not shorter.contains("The grind")
  expect not screen_after(long_grind + "res").contains("The grind")
  sheet = io.read_text("saddle-1.txt")
  expect sheet.contains(" 1.208 ") and not sheet.contains("The grind")
}

test "it's due when Grind is exactly the setback, and follows the Hollow warning" {
  (wall, warns) = each(("1", true), ("0.9999", false))
  screen = screen_after("16.625\r26.625\r3{wall}\r445\rNNrs")
  expect says(screen, "Grind outside edge back 1.000 in")
  for text in [screen, io.read_text("saddle-1.txt")] {
    expect says(text, "0.038 in off the main.") and text.contains("The grind") == warns
    expect says(text, "Hollow the wall. {line_warning}") == warns
  }
}

test "it goes by where the line is, and not by the unit that's shown" {
  keys = "u1323.9\r2219.1\r325.2\r445\rr"
  expect says(screen_after(keys), "Grind outside edge back 25.2 mm")
  expect screen_after(keys + each("", "u")).contains(line_warning)
  moved = screen_after(keys + "urr")
  expect says(moved, "Line set back 1 in") and not moved.contains("The grind")
}

test "the keys and the help give r, and the screen at 80 by 24 loses nothing to it" {
  screen = screen_after(each("", "f") + each("", "r", "ru", "urue"))
  expect says(screen, "n/N mark count r setback t table s save p template ? help q quit")
  expect screen.lines()[22].starts_with("←→") and screen.contains("Circumference")
  expect screen.lines()[18].words().first() == "mark" and screen.lines()[18].contains("  15   ")
  expect says(
    screen_after("?"),
    "r set the reference line back 1 in or 25 mm, or return it to the throat",
  )
}

test "? shows the keys and how to mark the pipe" {
  expect says(screen_after("?"), "Main OD smaller or larger, by 0.125 in")
  expect says(screen_after("uf?"), "Wall smaller or larger, by 0.05 mm")
  expect says(screen_after("e?"), "so that the outside edge meets the main")
  expect screen_after(each("??", "?M\x1b")) == screen_after("")
}

test "the help scrolls to its end at 80 by 24, with what Hollow means" {
  expect says(
    screen_after(each("?", "e?") + down + down).replace("┃", ""),  // That's the scroll bar.
    "6. Where Hollow isn't zero, dish the wall between the edges to follow the main, by that much "
      + "at the deepest, and leave the fitted edge alone. The curve is stretched to fill the "
      + "window, so go by the numbers. Esc back ↑↓ scroll q quit",
  )
}

test "the help gives each value's own step" {
  (keys, diameter, wall, angle) = each(
    ("?", "0.125 in", "0.01 in", "5°"),
    ("f?", "0.005 in", "0.001 in", "0.5°"),
    ("u?", "5 mm", "0.5 mm", "5°"),
    ("uf?", "0.1 mm", "0.05 mm", "0.5°"),
  )
  screen = screen_after(keys)
  expect says(screen, "m M Main OD smaller or larger, by {diameter}")
  expect says(screen, "b B Branch OD smaller or larger, by {diameter}")
  expect says(screen, "w W Wall smaller or larger, by {wall}")
  expect says(screen, "a A Angle smaller or larger, by {angle}")
}

test "q quits from the help too, but not from a prompt" {
  (keys, quits) = each(("q", true), ("?q", true), ("1q", false))
  expect Window(keys).session.has_quit() == quits
}

test "a narrow window gives up the table before the curve" {
  screen = screen_after("", (each(20..=50), 24))
  expect screen.contains("●") and not screen.contains("To cut")
}

test "so does a short one" {
  screen = screen_after("", (80, 7))
  expect screen.contains("●") or not screen.contains("To cut")
}

test "a window that has the overall lengths has room for the widest table" {
  screen = screen_after("1100000mm\r2100000mm\r40.01\reNNNN", (60, 18))
  expect screen.contains("Circumference") and screen.contains("To cut")
}

test "a long notice leaves room for the warning and the curve" {
  var window = Window(each("", "r", "uru"), (60, each(18, 19, 20)))
  _ = window.press("1100000mm\r2100000mm\r31000mm\r40.01\re" + each("", "u") + right.repeat(4))
  window.state.complain("Not saved: {io.error("./saddle-1.txt", :unsupported).unquoted()}")
  screen = window.frame().text()
  expect says(screen, "Hollow the wall. Not saved:") and says(screen, "doesn't support that")
  expect screen.contains("●") and screen.contains("To cut")
}

test "with both warnings, the keys and the overall lengths give way before the curve" {
  var window = Window(each("r", "ur"), (60, each(18..=22)))
  _ = window.press("1100000mm\r2100000mm\r31000mm\r40.01\r" + right.repeat(3))
  window.state.complain("Not saved: {io.error("./saddle-1.txt", :unsupported).unquoted()}")
  screen = window.frame().text()
  expect says(screen, "Hollow the wall. {line_warning} Not saved:")
  expect screen.contains("●") and screen.contains("To cut")
}

test "the measurements are the same in any window that has room for them" {
  size = (each(30, 40, 59, 60, 80, 250), each(12, 17, 18, 24, 70))
  screen = screen_after(right.repeat(3), size)
  expect says(screen, "Mark 3 at 67.5° Around 1.399 in (1 13/32) Line to cut 0.614 in (5/8)")
  expect says(screen, "Grind outside edge back 0.000 in (0)")

  // Grind takes the smallest window's last rows.
  expect says(screen, "Hollow 0.000 in (0)") == (size != (30, 12))
}

test "a small window still has the curve, the reason for a refusal and the prompt" {
  expect screen_after("", (40, 12)).contains("●")
  expect says(screen_after("25\r", (40, 12)), "Make the branch smaller or the main larger.")
  expect says(screen_after("1x\r", (40, 10)), "2 3/8. Main OD (in): x")
}

test "a small window gives the whole reason for a refusal" {
  screen = screen_after("u2126.8\r", each((80, 4), (40, 6), (40, 8), (20, 10)))
  expect says(screen, "The branch is wider than the main by 12.5 mm, so its sides would hang past")
  expect says(screen, "Make the branch smaller or the main larger.")
}

test "a small window says that a save failed" {
  Fs.free_bytes = 0
  expect says(screen_after("s", each((30, 6), (40, 4))), "Not saved:")
}

test "a small window shows what's being typed" {
  expect says(screen_after("260.3mm", each((30, 6), (16, 24))), "Branch OD (in): 60.3mm")
}

test "a prompt keeps its text while a resize moves its input to another row" {
  var window = Window("")
  for (keys, size) in [("22", (80, 24)), (" 7", (16, 24)), ("/8", (80, 24)), ("\r", (80, 1))] {
    window.session.resize(size)
    _ = window.press(keys)
  }

  expect window.state.prompt is none and window.state.app.dimensions.branch == 73_025_000
}

test "a small window doesn't cut a digit off a value" {
  screen = screen_after("", (19, 5))
  expect screen.contains("2.37") == screen.contains("2.375")
}

test "the same table is saved from a window of any size" (columns: u8, rows: u8) {
  _ = screen_after("Maes")
  _ = screen_after("Maes", (columns, rows))
  expect io.read_text("saddle-2.txt") == io.read_text("saddle-1.txt")
}

const strokes: List<Text> = [
  "m",
  "M",
  "b",
  "B",
  "w",
  "W",
  "a",
  "A",
  "f",
  "e",
  "r",
  "u",
  "n",
  "N",
  "t",
  "?",
  "1",
  "2",
  "3",
  "4",
  "0",
  ".",
  "\r",
  "\r",
  "\x1b",
  left,
  right,
  "10\r",
  "29\r",
  "32\r",
  "4179.99\r",
  "1100000mm\r",
]

test "whatever is typed, the edge is shown, and only a joint that can be made has measurements" (
  choices: List<u8>,
  extra_columns: u8,
  extra_rows: u8,
) {
  var window = Window("", (20 + Int(extra_columns), 2 + extra_rows / 4))
  for choice in choices.first_items(40) {
    screen = window.press(strokes[choice % strokes.size])
    state = window.state
    expect screen.starts_with(
      if state.app.edge is :inside { " INSIDE edge" } else { " OUTSIDE edge" }
    )

    _ = state.app.cut() catch _ {
      expect not ["Around", "To cut", "Line to", "Grind", "●"].any(word => screen.contains(word))
      expect state.shows_help or not screen.contains("Hollow")
      continue
    }

    expect not screen.contains("can't be cut")
  }
}

// Checks the row of the table that this line ends with, and returns its mark.
fn check_row(line: Str, joint: Model) -> Int {
  cells = line.words().list()
  [number, around, depth] = cells.last_items(3) else panic("a row is missing")
  mark = number.to_int() else panic("a row has no mark")
  joint.check_decimal(around, joint.around(mark))
  joint.check_decimal(depth, joint.depth(mark))
  mark
}

// Checks every number on a large screen.
fn check_screen(screen: Str, joint: Model, selected: Size) {
  unit = if joint.is_metric { "millimeters" } else { "inches" }
  expect says(screen, "{joint.heading()} {unit}, {joint.count} marks")
  joint.check_values(screen)
  joint.check_warnings(screen)

  var reader = model.after(screen, "Mark {selected} at {joint.degrees(selected)}° Around")
  joint.check_reading(edit reader, joint.around(selected))
  reader.skip("Line to cut")
  joint.check_reading(edit reader, joint.depth(selected))
  reader.skip("Grind {joint.other_edge()} edge back")
  joint.check_reading(edit reader, joint.grind(selected))
  reader.skip("Hollow")
  joint.check_reading(edit reader, joint.hollow(selected))
  reader.skip("Circumference")
  joint.check_overall_lengths(edit reader)

  // The table is at the right of the curve, and the curve's height is at its left.
  lines = screen.lines()
  top = lines.find_where(line => says(line, "Mark Around To cut")) else panic("there's no table")
  for mark in 0..joint.count { expect check_row(lines[top + 1 + mark], joint) == mark }

  axis = lines.first_where(line => line.get(0) is some('0'..='9')) else panic("there's no axis")
  joint.check_decimal(axis.cut(' ').0, joint.greatest_depth())
}

fn check_screen_and_file(joint: Model, selected: Size) {
  screen = screen_after(keys_for(joint, selected) + "s", large)
  check_screen(screen, joint, selected)
  expect says(screen, "Saved the table as saddle-1.txt.")
  joint.check_sheet(io.read_text("saddle-1.txt"))
}

test "every number on the screen and in the file is the model's, for the joint that was typed" (
  seed: u64,
  mark: u8,
) {
  joint = model.random_joint(seed)
  check_screen_and_file(joint, mark % joint.count)
}

test "so it is at the limits of every value" {
  joint = Model {
    ..each(model.odd_joints),
    fits_inside: each(true, false),
    is_metric: each(true, false),
  }

  check_screen_and_file(joint, joint.count / 4)
}

test "and there with the line set back" {
  joint = Model {
    ..each(model.odd_joints),
    fits_inside: each(true, false),
    setback: 25_400_000,
    is_metric: each(true, false),
  }

  check_screen_and_file(joint, joint.count / 4)
}

// What the keys so far should have set, by README.md and NOTES.md.
data Expected { joint: Model, is_fine: Bool = false, shows_table: Bool = true, selected: Size = 0 }

fn Expected.press(edit self, key: Str) {
  match key {
    "m" | "M" => @joint.main = @nudged_size(@joint.main, key, (0.125, 0.005), (5.0, 0.1))
    "b" | "B" => @joint.branch = @nudged_size(@joint.branch, key, (0.125, 0.005), (5.0, 0.1))
    "w" | "W" => @joint.wall = @nudged_size(@joint.wall, key, (0.01, 0.001), (0.5, 0.05))
    "a" | "A" => @joint.angle = nudged(@joint.angle, key, if @is_fine { 50 } else { 500 }, 18_000)
    "f" => @is_fine = not @is_fine
    "t" => @shows_table = not @shows_table
    "e" => @joint.fits_inside = not @joint.fits_inside
    "r" => {
      round_amount = if @joint.is_metric { 25_000_000 } else { 25_400_000 }
      @joint.setback = if @joint.setback > 0 { 0 } else { round_amount }
    }
    "u" => @joint.is_metric = not @joint.is_metric
    "n" | "N" => {
      at = model.counts.find(@joint.count) else panic("it's one of them")
      count = model.counts.get(if key == "N" { at + 1 } else { at - 1 }) else return
      nearest = (F64(@selected * count) / F64(@joint.count)).round().to_int_clamped(0, count)
      (@selected, @joint.count) = (nearest % count, count)
    }
    else => {
      if key == right or key == down { @selected = (@selected + 1) % @joint.count }
      if key == left or key == up { @selected = (@selected + @joint.count - 1) % @joint.count }
    }
  }
}

// Each pair is a coarse step and a fine one.
fn Expected.nudged_size(self, size: Int, key: Str, inches: (F64, F64), mm: (F64, F64)) -> Int {
  ((coarse, fine), scale) = if @joint.is_metric { (mm, 1e6) } else { (inches, 25.4e6) }
  step = (scale * if @is_fine { fine } else { coarse }).round().to_int() else panic("it's small")
  nudged(size, key, step, 100_000_000_000)
}

fn nudged(value: Int, key: Str, step: Int, limit: Int) -> Int {
  moved = if key == key.upper_ascii() { value + step } else { value - step }
  if 0 <= moved <= limit { moved } else { value }
}

// The last five have to change nothing.
const presses: List<Text> = ["m", "M", "b", "B", "w", "W", "a", "A", "f", "e", "r", "u", "n", "N"]
  + [left, right, up, down, "t", "s", "p", "?Meru?", "2\r", "4181\r\x7f\x7f\x7f\r"]

test "any keys, in a window that keeps changing size, do just what the model says" (seed: u64) {
  var rng = random.new(seed)
  var expected = Expected {
    joint: if rng.below(2) == 0 { Model {} } else { model.random_joint(seed) },
  }

  var window = Window(keys_for(expected.joint, 0), (rng.below(90), rng.below(30)))
  for _ in 0..25 {
    key = presses[rng.below(presses.size)]
    expected.press(key)
    window.session.resize((rng.below(90), rng.below(30)))
    _ = window.press(key)
  }

  window.session.resize(large)
  screen = window.press(if expected.shows_table { "" } else { "t" })
  expect says(screen, if expected.is_fine { "f coarse steps" } else { "f fine steps" })

  Model { main, branch, wall, angle, .. } = expected.joint
  if branch <= main and 0 < 2 * wall < branch and 0 < angle < 18_000 {
    check_screen(screen, expected.joint, expected.selected)
  } else {
    expected.joint.check_values(screen)
    expect says(screen, "can't be cut") and not screen.contains("Around")
  }
}

// Checks that if any of a measurement is on the screen, then all of it is, with no number split.
fn check_whole(screen: Str, label: Str, reading: Str) {
  if squeezed(screen).replace("MarkAroundTocut", "").contains(squeezed(label)) {
    expect says(screen.replace("…", " "), "{label} {reading}")
  }
}

test "in every small window, a measurement is shown whole or not at all" {
  (keys, around, depth, grind, hollow) = each(
    (right.repeat(3), "1.399 in (1 13/32)", "0.614 in (5/8)", "0.000 in (0)", "0.000 in (0)"),
    ("u" + right, "11.8 mm", "2.2 mm", "1.8 mm", "0.0 mm"),
  )
  columns = each(1..=72)
  var window = Window(keys + each("", "1", "1x\r"), (columns, 1))

  // A narrow window needs more rows before it has room for any.
  for rows in 1..=12 + 240 / (columns + 3) {
    screen = window.resize((columns, rows))
    check_whole(screen, "Around", around)
    check_whole(screen, "Line to cut", depth)
    check_whole(screen, "Grind", "outside edge back {grind}")
    check_whole(screen, "Hollow", hollow)
  }
}

test "a small window shows the setback whole or not at all, and no Line to cut without it" {
  (keys, amount) = each(("r", "1 in"), ("ur", "25 mm"), ("uru", "~0.9843 in"))
  columns = each(1..=72)
  var window = Window(keys + each("", "1x\r", "?"), (columns, 1))
  for rows in 1..=8 + 300 / (columns + 3) {
    screen = window.resize((columns, rows))
    if squeezed(screen).contains("Line") { expect says(screen, "Line set back {amount}") }
  }
}

// Checks a large window's warnings against the model. At this width, each height has to have all of
// them if it gives the cut, and may never have just a part of one.
fn check_warnings_at(columns: Size, joint: Model, keys: Str) {
  var window = Window(keys_for(joint, 0) + keys, (80, 2))  // It's quicker to type in a small one.
  whole = window.resize(large)
  joint.check_warnings(whole)
  due = whole.lines().filter(model.is_warning).map(line => line.trim())

  for rows in 1..=18 + 400 / (columns + 3) {
    screen = window.resize((columns, rows))
    for warning in due {
      is_begun = squeezed(screen).contains(squeezed(warning.first_bytes(6)))
      if gives_the_cut(screen) or is_begun { expect says(screen, warning) }
    }
  }
}

test "no window gives the cut without every warning that's due, or shows part of one" (seed: u64) {
  var rng = random.new(seed)
  joint = [model.random_awkward_joint(seed), model.random_joint(seed)][rng.below(2)]
  keys = right.repeat(rng.below(joint.count)) + ["", "t", "s", "2", "1x\r"][rng.below(5)]
  for columns in [1 + rng.below(20), 21 + rng.below(80)] { check_warnings_at(columns, joint, keys) }
}

test "so it is at every size from 1 by 1 up" {
  joint = each(model.thin_equal_pipes, model.twice_warned)
  check_warnings_at(each(1..=80), joint, "")
}

test "whatever a window shows of the table, the overall lengths and the warning is the model's" (
  seed: u64,
) {
  var rng = random.new(seed)
  joint = model.random_joint(seed)
  selected = rng.below(joint.count)
  (columns, rows) = (40 + rng.below(60), 8 + rng.below(25))
  screen = screen_after(keys_for(joint, selected), (columns, rows))

  expect screen.contains("Circumference") == (columns >= 60 and rows >= 18)
  if screen.contains("Circumference") {
    var reader = model.after(screen, "Circumference")
    joint.check_overall_lengths(edit reader)
  }

  if gives_the_cut(screen) or screen.contains("flat") { joint.check_warnings(screen) }

  // The table's rows run on from its heading to the selected mark's line, or to the last mark.
  lines = screen.lines()
  top = lines.find_where(line => says(line, "Mark Around To cut")) else return
  var shown = List<Int>()
  for line in lines[top + 1..] {
    if line.starts_with("Mark {selected} at") or shown.has(joint.count - 1) { break }
    shown.push(check_row(line, joint))
  }

  expect shown.has(selected)
}

test "the edge is named in any window that's wide enough for the word" {
  (keys, edge) = each(("", " INSIDE"), ("e", " OUTSIDE"))
  screen = screen_after(keys + each("", "?", "1", "25\r"), (each(9..=20), each(1, 2, 5, 30)))
  expect screen.starts_with(edge)
}

// What the user most needs to be told, in order. A prompt's label and its input may be on two rows.
fn messages(state: State) -> List<Text> {
  var texts: List<Text> = [" {state.app.edge.heading()} "]
  if state.prompt is some(Prompt { field, text }) {
    unit = if field is :angle { "degrees" } else { state.app.unit.symbol }
    texts.push("{field.label} ({unit}):\n{text} ")  // The space is for the cursor.
  }

  if state.notice is some(notice) { texts.push(notice.text) }
  _ = state.app.cut() catch problem { return texts + [problem.explanation(state.app.unit)] }
  texts
}

// Returns the keys for any joint, made or refused, and then for any kind of notice or prompt.
fn random_situation(edit rng: random.Rng, joint: Model) -> Text {
  faults: List<Text> = ["", "", "10\r", "20\r", "11mm\r2126.8mm\r", "30\r", "3100000mm\r", "40\r"]
  endings: List<Text> = ["", "s", "p", "4180\rA", "2", "260.3mm", "422.5", "1x\r", "4181\r"]
  keys_for(joint, 0) + faults[rng.below(faults.size)] + endings[rng.below(endings.size)]
}

test "no message gives way to a less important line, and a value is whole or left out" (
  seed: u64,
  is_disk_full: Bool,
) {
  if is_disk_full { Fs.free_bytes = 0 }
  var rng = random.new(seed)
  var window = Window(random_situation(edit rng, model.random_joint(seed)), large)

  columns = 9 + rng.below(if rng.below(2) == 0 { 20 } else { 80 })
  for rows in 1..=8 + 300 / columns {
    screen = window.resize((columns, rows))
    has_lesser_lines = ["m/M", "Mark ", "quit"].any(word => screen.contains(word))
    var rows_needed = 0
    for message in messages(window.state) {
      rows_needed += tui.wrap([Run { text: message }], columns).size
      if rows_needed <= rows or has_lesser_lines {
        expect squeezed(screen).contains(squeezed(message))
      }
    }

    for (keys, field) in [("m/M", Field.main), ("b/B", :branch), ("w/W", :wall), ("a/A", :angle)] {
      value = field.write(field.value(window.state.app.dimensions), window.state.app.unit)
      check_whole(screen, keys, "{field.label} {value}")
    }
  }
}

test "a window leaves things out in the order that NOTES.md gives" (seed: u64) {
  var rng = random.new(seed)
  odd = Model {
    ..model.odd_joints[rng.below(model.odd_joints.size)],
    setback: model.setbacks[rng.below(model.setbacks.size)],
  }

  joint = [Model {}, odd, model.random_joint(seed), model.twice_warned][rng.below(4)]
  keys = keys_for(joint, rng.below(joint.count)) + ["", "s", "p", "1x\r"][rng.below(4)]
  var window = Window(keys, large)
  due = window.frame().text().lines().filter(model.is_warning).map(squeezed)

  for columns in [9 + rng.below(12), 20 + rng.below(80), 60] {
    for rows in 1..=16 + 300 / columns {
      whole = squeezed(window.resize((columns, rows)))
      screen = whole.replace("Hollowthewall", "")

      // Each part is only there if the next one is too.
      parts = ["Circumference", "MarkAroundTocut", "●", "Hollow", "Grind", "Linetocut", "Around"]
      for at in 1..parts.size {
        expect screen.contains(parts[at]) or not screen.contains(parts[at - 1])
      }

      // The warnings outlast them all, and no key is listed in place of what they push out.
      if screen.contains("Around") { expect due.all(warning => whole.contains(warning)) }
      if screen.contains("quit") and not due.is_empty() { expect screen.contains("Hollow") }
    }
  }
}
