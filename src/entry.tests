import ./joint { PipeSize }
import ./units { inch, millimeter }

test "one length can be written in many ways" {
  text = each("2.375", " 2 3/8 ", "2-3/8", "19/8", "2.375in", `2 3/8"`, "60.325 MM")
  expect read(text, :branch, :inches) == 60_325_000
}

test "a length is in the unit that's shown, unless it names one" {
  expect read("60.3", :main, :millimeters) == 60_300_000
  expect read(".5 in", :wall, :millimeters) == inch / 2
  expect read("1/64", :wall, :inches) == 396_875
}

test "an angle is in degrees whatever the unit" {
  expect read(each("22.5", "22 1/2°", "22.499"), :angle, each(Unit.all)) == 2250
  expect read("45mm", :angle, :millimeters) fails :not_a_number
}

test "anything else is refused, and not guessed at" {
  text =
    each("", ".", "mm", "-2", "-1/2", "2 3", "60,3", "1e3", "1/0", "1/2/3", "1.5/2", "2 ft", "½")
  expect read(text, :main, :inches) fails :not_a_number
  expect read("9".repeat(30), :main, :inches) fails :too_large
}

test "every size can be typed exactly" (size: PipeSize) {
  expect read("{size / millimeter}.{(size % millimeter).zero_pad(6)}", :main, :millimeters) == size
}

test "no text reads as a negative value" (text: Text, field: Field, unit: Unit) {
  expect (read(text, field, unit) catch _ { 0 }) >= 0
}

// Checks that `text` reads as the nearest whole number to `above / below` of this field's unit.
fn check_nearest(text: Str, above: Int, below: Int, field: Field, unit: Unit) {
  scale = if field is :angle { 100 } else if unit is :inches { 25_400_000 } else { 1_000_000 }
  expect 2 * (read(text, field, unit) * below - above * scale).abs() <= below
}

type Whole = Int where 0 <= it <= 100_000
type Digits = Int where 0 <= it < 100_000

test "a decimal or a fraction is kept to the nearest nanometer or 0.01°" (
  whole: Whole,
  digits: Digits,
  above: u8,
  below: u8,
  field: Field,
  unit: Unit,
) {
  check_nearest("{whole}.{digits.zero_pad(5)}", whole * 100_000 + digits, 100_000, field, unit)

  divisor = Int(below) + 1
  check_nearest("{above}/{divisor}", above, divisor, field, unit)
  check_nearest(
    "{whole}{each(" ", "-")}{above}/{divisor}",
    whole * divisor + above,
    divisor,
    field,
    unit,
  )
}

test "a unit that's typed wins over the one that's shown" {
  (text, length) = each(("2mm", 2_000_000), ("2in", 50_800_000), (`2"`, 50_800_000))
  expect read(text, each(Field.main, :branch, :wall), each(Unit.all)) == length
}
