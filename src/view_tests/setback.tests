// Setting the reference line back.
import io
import system { FakeDisk }
import /src/model { Model }
import ./screen_checks { check_screen }
import ./window { large, right, saved_template, says, screen_after }

with Fs, Disk, FileInfo, FileControl = FakeDisk.new()

// Returns the Line to cut that the screen gives at each of these marks.
fn lines_to_cut(keys: Str, numbers: [Int]) -> Text {
  readings = numbers.map(number => {
    var reader = model.after(screen_after(keys + right.repeat(number)), "Line to cut")
    reader.next()
  })

  readings.join(" ")
}

test "r sets the line back 1 in, on the screen and on the sheet" {
  screen = screen_after("rs")
  expect says(screen, "Line to cut 1.000 in (1) Grind outside edge back 0.089 in")
  expect says(screen, "Line to pipe end at least 2.194 in")
  expect says(screen_after("r" + right.repeat(4)), "1.865 in (1 7/8) Line to cut 1.887 in (1 7/8)")
  expect says(screen_after("r" + right.repeat(8)), "Line to cut 2.193 in (2 3/16)")

  sheet = io.read_text("saddle-1.txt")
  expect says(sheet, "Line to pipe end at least 2.194 in Line to center 4.195 in (4 3/16)")
  expect says(sheet, "0 0 0.000 0 1.000 1 0.089") and says(sheet, "4 90 1.865 1 7/8 1.887 1 7/8")
  expect says(sheet, "8 180 3.731 3 23/32 2.193 2 3/16")
}

test "in millimeters, r sets the line back 25 mm" {
  keys = "u1168.3\r2114.3\r36\r445\rr"
  expect lines_to_cut(keys, [0, 4, 8]) == "25.0 100.7 127.3"
  _ = screen_after(keys + "s")
  expect says(io.read_text("saddle-1.txt"), "Line to center 195.2 mm")
}

test "the screen, the sheet and the piece's page say how far back the line is" {
  (keys, amount) = each(("r", "1 in"), ("ur", "25 mm"), ("ru", "25.4 mm"), ("uru", "~0.9843 in"))
  expect screen_after(keys + "sp").lines()[0].trim_end().ends_with("marks  Line set back {amount}")
  expect io.read_text("saddle-1.txt").lines().has("Line set back {amount}")
  expect saved_template(1).pieces[0].offcut.text().lines().has("Line set back {amount}")
}

test "with the line at the throat, nothing says that it's set back" {
  screen = screen_after(each("sp", "rrsp"))
  for text in [screen, io.read_text("saddle-1.txt"), io.read_text("saddle-1.pdf")] {
    expect not text.contains("Line set back")
  }
}

test "the line stays back when the edge changes" {
  expect lines_to_cut("re", [0, 4]) == "1.000 2.077"
  expect says(screen_after("re"), "Line to pipe end at least 2.373 in")
}

test "the line stays back through a joint that can't be cut" {
  keys = "24.625\r3.237\r490\rer"
  expect says(screen_after(keys), "can't be cut") and not screen_after(keys).contains("Line to")
  expect says(screen_after(keys), "Line set back 1 in")
  expect lines_to_cut(keys + "24.5\r", [0, 4]) == "1.000 3.250"
  expect says(screen_after(keys + "24.5\r"), "hold the branch 0.262 in off the main")
}

test "the help doesn't give the setback, and s and r do nothing there" {
  expect not screen_after("r?").contains("Line set back")
  expect screen_after("r?sr\x1b").lines()[0].contains("Line set back 1 in") and Fs.files.is_empty()
}

test "switching units leaves the line where it is" {
  expect lines_to_cut("ru", [0]) == "25.4" and lines_to_cut("uru", [0]) == "0.984"
  expect screen_after("ruu") == screen_after("r") and screen_after("rurr") == screen_after("ur")
}

test "r again returns the line to the throat" {
  _ = screen_after("sprrsp")
  expect io.read_text("saddle-2.txt") == io.read_text("saddle-1.txt")
  expect io.read_text("saddle-2.pdf") == io.read_text("saddle-1.pdf")
  expect screen_after("rr") == screen_after("")
}

test "the screen, the sheet and the template measure from the same line" {
  (keys, joint) = each(
    ("r", Model { setback: 25_400_000 }),
    ("ru", Model { setback: 25_400_000, is_metric: true }),
    ("ur", Model { setback: 25_000_000, is_metric: true }),
    ("uru", Model { setback: 25_000_000 }),
  )
  check_screen(screen_after(keys + "sp", large), joint, 0)
  joint.check_sheet(io.read_text("saddle-1.txt"))
  saved_template(1).check(joint)
}

test "with the line back, switching units doesn't change how a template is split" {
  // This strip is 150.2 mm high, so it would take one row if the line moved to 25 mm.
  _ = screen_after("1199.6mm\r2199.6mm\r490\rerpup")
  expect [1, 2].all(number => saved_template(number).summary() == "6 of 209.0 by 75.1")
  expect saved_template(2).cut() == saved_template(1).cut()
}

test "setting the line back can take a template over 100 pieces" {
  keys = "162\r262\r3.125\r490\r"
  expect says(screen_after(keys + "rp"), "Not saved: the template would take 120 pieces")
  expect Fs.files.is_empty()
  expect says(screen_after(keys + "rs"), "Saved the table as saddle-1.txt.")
  expect says(screen_after(keys + "p"), "Saved the template")
    and saved_template(1).pieces.size == 100
}
