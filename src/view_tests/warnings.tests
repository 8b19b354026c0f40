// When each warning is given. small_windows.tests checks that no window loses one.
import io
import system { FakeDisk }
import /src/model
import ./window { equal_pipes_keys, line_warning, right, saved_template, says, screen_after }

with Fs, Disk, FileInfo, FileControl = FakeDisk.new()

// The Hollow warning

test "the Hollow warning is there in either unit, whichever mark is selected" {
  (unit, gap) = each(("", "0.262 in"), ("u", "6.6 mm"))
  screen = screen_after(equal_pipes_keys + unit + right.repeat(each(0..16)))
  expect screen.contains("A flat bevel would hold the branch {gap} off the main. Hollow the wall.")
  expect screen.contains("●") and screen.contains("To cut") and screen.contains("s save")
}

test "the Hollow warning comes and goes with the joint, and not with the unit" {
  (keys, warns) = each(
    ("", false),
    (equal_pipes_keys + "e", false),
    (equal_pipes_keys + "24.195\r", false),
    (equal_pipes_keys + "24.2\r", true),
    ("12\r22\r3.5\r450\r", true),
  )
  expect screen_after(keys + each("", "u")).contains("A flat bevel") == warns
}

// The warning about the line

// The keys for a thick branch at 25°, whose Grind at the throat is over an inch.
const long_grind = "112.75\r28.625\r3.5\r425\r"

test "the screen, the sheet and the template warn of a grind that takes off the line" {
  expect not screen_after(long_grind).contains("The grind")
  screen = screen_after(long_grind + "rsp")
  expect says(screen, "Line to cut 1.000 in (1) Grind outside edge back 1.072 in")
  for text in [screen, io.read_text("saddle-1.txt"), saved_template(1).last_text().1] {
    expect text.contains(line_warning)
  }
}

test "the warning about the line stays at another mark, in millimeters, with 72 marks and at 155°" {
  keys = long_grind + "r" + each("", right.repeat(8), "u", "NNNN", "4155\r")
  expect screen_after(keys, (80, each(24, 17))).contains(line_warning)
}

test "there's no warning about the line for a shorter grind, or one that's on the inside" {
  shorter = screen_after(long_grind + "r430\r")
  expect says(shorter, "Grind outside edge back 0.866 in") and not shorter.contains("The grind")
  expect not screen_after(long_grind + "res").contains("The grind")
  sheet = io.read_text("saddle-1.txt")
  expect sheet.contains(" 1.208 ") and not sheet.contains("The grind")
}

test "the warning about the line is due when Grind is exactly the setback, and comes second" {
  (wall, warns) = each(("1", true), ("0.9999", false))
  screen = screen_after("16.625\r26.625\r3{wall}\r445\rNNrs")
  expect says(screen, "Grind outside edge back 1.000 in")
  for text in [screen, io.read_text("saddle-1.txt")] {
    expect says(text, "0.038 in off the main.") and text.contains("The grind") == warns
    expect says(text, "Hollow the wall. {line_warning}") == warns
  }
}

test "the warning about the line goes by where the line is, and not by the unit that's shown" {
  keys = "u1323.9\r2219.1\r325.2\r445\rr"
  expect says(screen_after(keys), "Grind outside edge back 25.2 mm")
  expect screen_after(keys + each("", "u")).contains(line_warning)
  moved = screen_after(keys + "urr")
  expect says(moved, "Line set back 1 in") and not moved.contains("The grind")
}

// Both warnings

test "at 80 by 24, each warning takes one mark from the table beside the curve" {
  (keys, count, warnings, last_mark) =
    each(("", 16, 0, 15), ("N", 24, 0, 15), ("NN", 36, 1, 14), ("NNr", 36, 2, 13))
  screen = screen_after("16.625\r26.625\r31\r445\r" + keys)
  expect says(screen, "{count} marks") and screen.lines().count(model.is_warning) == warnings
  expect says(screen, "0.038 in off the main") == (warnings > 0)
  expect says(screen, line_warning) == (warnings == 2)

  lines = screen.lines()
  top = lines.find_where(line => says(line, "Mark Around To cut")) else panic("there's no table")
  end = lines.find_where(line => line.starts_with("Mark 0 at")) else panic("there's no mark 0")
  shown = lines[top + 1..end].map(line => copy line.words().list().last_items(3)[0])
  expect shown == List.filled_by(last_mark + 1, mark => "{mark}")
}
