import ./joint { PipeSize }
import ./units { inch, millimeter }

test "one length can be written in many ways" {
  text = each("2.375", " 2 3/8 ", "2-3/8", "19/8", "2.375in", `2 3/8"`, "60.325 MM")
  expect read(text, :branch, :inches) == 60_325_000
}

test "a length is in the unit that's shown, unless it names one" {
  expect read("60.3", :main, :millimeters) == 60_300_000
  expect read(".5 in", :wall, :millimeters) == inch / 2
  expect read("1/64", :wall, :inches) == 396_875
}

test "an angle is in degrees whatever the unit" {
  expect read(each("22.5", "22 1/2°", "22.499"), :angle, each(Unit.all)) == 2250
  expect read("45mm", :angle, :millimeters) fails :not_a_number
}

test "anything else is refused, and not guessed at" {
  text =
    each("", ".", "mm", "-2", "-1/2", "2 3", "60,3", "1e3", "1/0", "1/2/3", "1.5/2", "2 ft", "½")
  expect read(text, :main, :inches) fails :not_a_number
  expect read("9".repeat(30), :main, :inches) fails :too_large
}

test "every size can be typed exactly" (size: PipeSize) {
  expect read("{size / millimeter}.{(size % millimeter).zero_pad(6)}", :main, :millimeters) == size
}

test "no text reads as a negative value" (text: Text, field: Field, unit: Unit) {
  expect (read(text, field, unit) catch _ { 0 }) >= 0
}
