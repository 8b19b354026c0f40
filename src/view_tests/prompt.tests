// Typing a value.
import ./window { Window, says, screen_after }

test "a digit asks for an exact value" {
  expect says(screen_after("2"), "Branch OD (in):")
  expect says(
    screen_after("16 5/8\r260.3mm\r3.2\r422.5\r"),
    "Main OD 6.625 in b/B Branch OD ~2.374 in w/W Wall 0.2 in a/A Angle 22.5°",
  )
  expect says(screen_after("260.3mm\ru"), "Branch OD 60.3 mm")
}

test "a prompt names the unit that a bare number is taken in" {
  expect says(screen_after("u3"), "Wall (mm):")
  expect says(screen_after(each("4", "u4")), "Angle (degrees):")
}

test "a prompt that's canceled or left empty changes nothing" {
  expect screen_after(each("1\r", "19\x1b", "1uqM\x1b")) == screen_after("")
}

test "a value that's refused can be corrected" {
  expect says(screen_after("13x\r"), "Type a number, such as 60.3 or 2 3/8. Main OD (in): 3x")
  expect says(screen_after("13x\r\x7f\r"), "Main OD 3 in")
  expect says(screen_after("4181\r"), "Angle has to stay between 0 and 180°.")
  expect says(screen_after("u1" + "9".repeat(30) + "\r"), "between 0 and 100000 mm.")
}

test "a prompt keeps its text while a resize moves its input to another row" {
  var window = Window("")
  for (keys, size) in [("22", (80, 24)), (" 7", (16, 24)), ("/8", (80, 24)), ("\r", (80, 1))] {
    window.session.resize(size)
    _ = window.press(keys)
  }

  expect window.state.prompt is none and window.state.app.dimensions.branch == 73_025_000
}
