// A Session runs the view with no terminal.

// Returns the text on a screen of this size after these keys are typed.
fn screen_after(keys: Str, size: (Int, Int) = (80, 24)) -> Text {
  var state = State {}, session = ui.Session.new(size)
  session.send_keys(keys)
  frame = session.render((edit provider) => with ui.View = edit provider { show(edit state) })
  frame.text()
}

// Returns whether the screen has these words, however they're spaced or wrapped.
fn says(screen: Str, words: Str) -> Bool { screen.words().list().join(" ").contains(words) }

test "each value has its own pair of keys" {
  expect says(screen_after(""), "Main OD 4.5 in b/B Branch OD 2.375 in w/W Wall 0.154 in")
  expect says(screen_after("MbWW"), "Main OD 4.625 in b/B Branch OD 2.25 in w/W Wall 0.174 in")
  expect says(screen_after("mBfw"), "Main OD 4.375 in b/B Branch OD 2.5 in w/W Wall 0.153 in")
  expect says(screen_after("aaA"), "Angle 55°")
}

test "switching units shows the same joint" {
  expect says(screen_after("u"), "Main OD 114.3 mm b/B Branch OD 60.325 mm w/W Wall 3.9116 mm")
  expect screen_after("u".repeat(100)) == screen_after("")
}

test "e switches the edge" {
  expect says(screen_after(""), "INSIDE edge fitted")
  expect says(screen_after("e"), "OUTSIDE edge fitted")
}

test "a joint that can't be made is explained" {
  expect not says(screen_after("B".repeat(17)), "can't be cut")
  expect says(screen_after("B".repeat(18)), "The branch is wider than the main by 0.125 in")
  expect says(screen_after("a".repeat(12)), "The pipes are parallel")
}

test "a nudge out of range is explained until the next key" {
  expect says(screen_after("a".repeat(13)), "Angle has to stay between 0 and 180°.")
  expect not says(screen_after("a".repeat(13) + "A"), "has to stay")
}
