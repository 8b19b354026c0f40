// The help, and the list of keys.
import ./window { down, says, screen_after }

test "? shows the keys and how to mark the pipe" {
  expect says(screen_after("?"), "Main OD smaller or larger, by 0.125 in")
  expect says(screen_after("uf?"), "Wall smaller or larger, by 0.05 mm")
  expect says(screen_after("e?"), "so that the outside edge meets the main")
  expect screen_after(each("??", "?M\x1b")) == screen_after("")
}

test "the help scrolls to its end at 80 by 24, with what Hollow means" {
  expect says(
    screen_after(each("?", "e?") + down + down).replace("┃", ""),  // That's the scroll bar.
    "6. Where Hollow isn't zero, dish the wall between the edges to follow the main, by that much "
      + "at the deepest, and leave the fitted edge alone. The curve is stretched to fill the "
      + "window, so go by the numbers. Esc back ↑↓ scroll q quit",
  )
}

test "the help gives each value's own step" {
  (keys, diameter, wall, angle) = each(
    ("?", "0.125 in", "0.01 in", "5°"),
    ("f?", "0.005 in", "0.001 in", "0.5°"),
    ("u?", "5 mm", "0.5 mm", "5°"),
    ("uf?", "0.1 mm", "0.05 mm", "0.5°"),
  )
  screen = screen_after(keys)
  expect says(screen, "m M Main OD smaller or larger, by {diameter}")
  expect says(screen, "b B Branch OD smaller or larger, by {diameter}")
  expect says(screen, "w W Wall smaller or larger, by {wall}")
  expect says(screen, "a A Angle smaller or larger, by {angle}")
}

test "the keys and the help give p, and the keys leave room for 16 marks at 80 by 24" {
  screen = screen_after(each("", "f"))
  expect says(screen, "t table s save p template ? help q quit")
  expect screen.lines()[22].starts_with("←→") and screen.contains("  15   6.995   0.086")
  expect says(screen_after("?"), "p save a full-size template, to print and wrap, as a new PDF")
}

test "the keys and the help give r, and a setback takes no row at 80 by 24" {
  screen = screen_after(each("", "f") + each("", "r", "ru", "urue"))
  expect says(screen, "n/N mark count r setback t table s save p template ? help q quit")
  expect screen.lines()[22].starts_with("←→") and screen.contains("Circumference")
  expect screen.lines()[18].words().first() == "mark" and screen.lines()[18].contains("  15   ")
  expect says(
    screen_after("?"),
    "r set the reference line back 1 in or 25 mm, or return it to the throat",
  )
}
