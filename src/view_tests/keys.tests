// What each key does on the main screen.
import ./window { Window, down, left, right, says, screen_after, up }

test "each value has its own pair of keys" {
  expect says(screen_after(""), "Main OD 4.5 in b/B Branch OD 2.375 in w/W Wall 0.154 in")
  expect says(screen_after("MbWW"), "Main OD 4.625 in b/B Branch OD 2.25 in w/W Wall 0.174 in")
  expect says(screen_after("mBfw"), "Main OD 4.375 in b/B Branch OD 2.5 in w/W Wall 0.153 in")
  expect says(screen_after("aaA"), "Angle 55°")
}

test "switching units shows the same joint" {
  expect says(screen_after("u"), "Main OD 114.3 mm b/B Branch OD 60.325 mm w/W Wall 3.9116 mm")
  expect screen_after("u".repeat(100)) == screen_after("")
}

test "e switches the edge" {
  expect says(screen_after(""), "INSIDE edge fitted")
  expect says(screen_after("e"), "OUTSIDE edge fitted")
}

test "a nudge out of range is explained until the next key" {
  expect says(screen_after("a".repeat(13)), "Angle has to stay between 0 and 180°.")
  expect not says(screen_after("a".repeat(13) + "A"), "has to stay")
}

test "the arrows step through the marks" {
  expect says(screen_after(""), "Mark 0 at 0° Around 0.000 in (0) Line to cut 0.000 in (0)")
  expect says(
    screen_after(right.repeat(8)),
    "Mark 8 at 180° Around 3.731 in (3 23/32) Line to cut 1.193 in (1 3/16)",
  )
  expect says(screen_after("u" + left), "Mark 15 at 337.5° Around 177.7 mm Line to cut 2.2 mm")
  expect screen_after(down + down + up) == screen_after(right)
}

test "only the letter straight after [ or O is taken for the end of an arrow" {
  (keys, same_as) = each(("[BB", "B"), ("OAA", "A"), ("[[A", ""), ("[MB", "MB"), ("[b", "b"))
  expect screen_after(keys) == screen_after(same_as)
  expect screen_after(down + "B") == screen_after("B" + down)
}

test "n and N change the number of marks" {
  expect says(screen_after("N" + right), "Mark 1 at 15°")
  expect says(screen_after("nnn" + right), "Mark 1 at 45°")
}

test "a new count of marks selects the nearest, or the later of two that are as near" {
  expect says(screen_after(right + "N"), "Mark 2 at 30°")
  expect says(screen_after(right + right + "n"), "Mark 2 at 60°")
}

test "q quits from the help too, but not from a prompt" {
  (keys, quits) = each(("q", true), ("?q", true), ("1q", false))
  expect Window(keys).session.has_quit() == quits
}
