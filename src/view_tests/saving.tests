// What s and p save, and what they report.
import io
import system { FakeDisk }
import /src/model { Model }
import ./window { equal_pipes_keys, keys_for, right, saved_template, says, screen_after }

with Fs, Disk, FileInfo, FileControl = FakeDisk.new()

// The table

test "s saves the table that's on the screen" {
  expect says(screen_after("euNs"), "Saved the table as saddle-1.txt.")
  sheet = io.read_text("saddle-1.txt")
  expect sheet.contains("OUTSIDE edge fitted") and says(sheet, "12 180 94.8 34.8")
}

test "the same table is saved from a window of any size" (columns: u8, rows: u8) {
  _ = screen_after("Maes")
  _ = screen_after("Maes", (columns, rows))
  expect io.read_text("saddle-2.txt") == io.read_text("saddle-1.txt")
}

test "no table is saved for a joint that can't be made" {
  expect says(screen_after("25\rs"), "Not saved: this joint can't be cut.")
  expect Fs.files.is_empty()
}

test "a table that can't be written says so" {
  Fs.free_bytes = 0
  expect says(screen_after("s"), "Not saved:") and not Fs.files.has("saddle-1.txt")
}

// The template

test "p saves the template, on the paper for the unit" {
  expect says(screen_after("p"), "Saved the template as saddle-1.pdf. Print it at 100%.")
  expect says(screen_after("up"), "Saved the template as saddle-2.pdf. Print it at 100%.")
  expect says(screen_after("us"), "Saved the table as saddle-1.txt.")
  (letter, a4) = (saved_template(1), saved_template(2))
  letter.check(Model {})
  a4.check(Model { is_metric: true })
  expect a4.cut() == letter.cut() and a4.last_text().1 == io.read_text("saddle-1.txt")
}

test "the template is for the joint that was typed" (seed: u64) {
  joint = model.random_printable_joint(seed)
  _ = screen_after(keys_for(joint, 0) + "p")
  saved_template(1).check(joint)
}

test "the same template is saved from any window and any mark" (columns: u8, rows: u8, mark: u8) {
  _ = screen_after("Maep")
  _ = screen_after("Mae{right.repeat(mark % 16)}p", (columns, rows))
  expect io.read_text("saddle-2.pdf") == io.read_text("saddle-1.pdf")
}

test "hiding the table changes neither the template nor the Hollow warning" {
  for keys in ["p", "tp"] {
    expect says(screen_after(equal_pipes_keys + keys), "0.262 in off the main")
  }

  expect io.read_text("saddle-2.pdf") == io.read_text("saddle-1.pdf")
}

test "a template of 100 pieces is saved" {
  expect says(screen_after("162\r262\r3.5\r490\rp"), "Saved the template as saddle-1.pdf.")
}

test "a template of over 100 pieces is refused, and its table can still be saved" {
  keys = "148\r248\r3.5\rp"
  expect says(
    screen_after(keys),
    "Not saved: the template would take 112 pieces, and the most is 100. Press s for the table.",
  )
  expect Fs.files.is_empty() and says(screen_after(keys + "s"), "Saved the table as saddle-1.txt.")
}

test "there's no template for a joint that can't be made" {
  expect says(screen_after("24.625\rp"), "Not saved: this joint can't be cut.")
  expect Fs.files.is_empty()
}

test "a template doesn't replace a file" {
  Fs.files["saddle-1.pdf"] = copy "mine".bytes
  expect says(screen_after("p"), "Saved the template as saddle-2.pdf.")
  expect Fs.files["saddle-1.pdf"] == "mine"
}

test "a template that can't be written says so" {
  Fs.free_bytes = each(0, 1000)
  expect says(screen_after("p"), "Not saved:") and not Fs.files.has("saddle-1.pdf")
}

test "p does nothing in the help or a prompt" {
  _ = screen_after(each("?p", "1p"))
  expect Fs.files.is_empty()
}

// Both

test "the example in README.md runs as it's shown" {
  keys = "16.625\r24.5\r30.237\r445\r" + right + right
  expect says(screen_after(keys), "Mark 2 at 45° Around 1.767 in (1 25/32) Line to cut 1.044 in")
  expect says(screen_after(keys + "s"), "Saved the table as saddle-1.txt.")
  expect says(screen_after(keys + "p"), "Saved the template as saddle-1.pdf. Print it at 100%.")
  expect saved_template(1).pieces.size == 2 and saved_template(1).papers.size == 3
}
