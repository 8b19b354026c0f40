// A joint that can't be made gets a reason, and no measurements.
import system { FakeDisk }
import ./window { Window, equal_pipes_keys, left, right, says, screen_after }

with Fs, Disk, FileInfo, FileControl = FakeDisk.new()

test "a joint that can't be made is explained" {
  expect not says(screen_after("B".repeat(17)), "can't be cut")
  expect says(screen_after("B".repeat(18)), "The branch is wider than the main by 0.125 in")
  expect says(screen_after("a".repeat(12)), "The pipes are parallel")
}

test "each refusal gives its own reason and its remedy, and nothing else" {
  (keys, reason) = each(
    ("10\r", "The main pipe has no diameter. Make it larger than zero."),
    ("20\r", "The branch has no diameter. Make it larger than zero."),
    (
      "u2120\r",
      "The branch is wider than the main by 5.7 mm, so its sides would hang past the main. Make "
        + "the branch smaller or the main larger.",
    ),
    ("30\r", "The branch's wall has no thickness. Make it larger than zero."),
    (
      "31 3/16\r",
      "The wall is at least half of the branch's diameter, which leaves no hole and no inside "
        + "edge. Make the wall thinner or the branch larger.",
    ),
    ("40\r", "The pipes are parallel, so they never cross. Use an angle between 0° and 180°."),
    ("4180\r", "The pipes are parallel, so they never cross. Use an angle between 0° and 180°."),
  )
  screen = screen_after(each("", "e") + keys)
  expect says(screen, "° This joint can't be cut, so there's no table. {reason} ←→ mark")
}

test "a joint that can't be made has no measurements until it's mended" {
  screen = screen_after("B".repeat(18))
  expect not screen.contains("Around") and not screen.contains("Circumference")
  expect screen_after("B".repeat(18) + "b").contains("Mark  Around  To cut")
}

test "a joint that's refused has no Hollow and no warning" {
  screen = screen_after(equal_pipes_keys + "Bs")
  expect says(screen, "wider than the main by 0.125 in") and Fs.files.is_empty()
  expect not screen.contains("Hollow") and not screen.contains("flat bevel")
}

const strokes: List<Text> = [
  "m",
  "M",
  "b",
  "B",
  "w",
  "W",
  "a",
  "A",
  "f",
  "e",
  "r",
  "u",
  "n",
  "N",
  "t",
  "?",
  "1",
  "2",
  "3",
  "4",
  "0",
  ".",
  "\r",
  "\r",
  "\x1b",
  left,
  right,
  "10\r",
  "29\r",
  "32\r",
  "4179.99\r",
  "1100000mm\r",
]

test "whatever is typed, the edge is shown, and only a joint that can be made has measurements" (
  choices: List<u8>,
  extra_columns: u8,
  extra_rows: u8,
) {
  var window = Window("", (20 + Int(extra_columns), 2 + extra_rows / 4))
  for choice in choices.first_items(40) {
    screen = window.press(strokes[choice % strokes.size])
    state = window.state
    expect screen.starts_with(
      if state.app.edge is :inside { " INSIDE edge" } else { " OUTSIDE edge" }
    )

    _ = state.app.cut() catch _ {
      expect not ["Around", "To cut", "Line to", "Grind", "●"].any(word => screen.contains(word))
      expect state.shows_help or not screen.contains("Hollow")
      continue
    }

    expect not screen.contains("can't be cut")
  }
}
