test "a measurement is rounded to the nearest place" {
  expect Unit.inches.measurement(0) == "0.000"
  expect Unit.inches.measurement(60_325_000) == "2.375"
  expect Unit.inches.measurement(inch - 1) == "1.000"
  expect Unit.millimeters.measurement(60_349_999) == "60.3"
  expect Unit.millimeters.measurement(60_350_000) == "60.4"
}

test "a measurement reads back to within half of its last place" (length: u32, unit: Unit) {
  (size, half_place) = if unit is :inches { (25.4e6, 0.0005) } else { (1e6, 0.05) }
  read = unit.measurement(length).to_float() else panic("it isn't a number")
  expect (read - F64(length) / size).abs() <= half_place + 1e-12
}

test "a minimum is never rounded down" {
  expect Unit.inches.at_least(inch) == "at least 1.000 in"
  expect Unit.inches.at_least(inch + 1) == "at least 1.001 in"
  expect Unit.millimeters.at_least(1) == "at least 0.1 mm"
}

test "a setting says when it's rounded" {
  expect Unit.inches.setting(60_325_000) == "2.375 in"
  expect Unit.millimeters.setting(60_325_000) == "60.325 mm"
  expect Unit.inches.setting(60_300_000) == "~2.374 in"
  expect Unit.millimeters.setting(100 * millimeter) == "100 mm"
  expect Unit.millimeters.setting(0) == "0 mm"
}

test "a fraction is in its lowest terms" {
  expect fraction(0) == "0"
  expect fraction(inch / 32) == "1/32"
  expect fraction(inch / 64 - 1) == "0"
  expect fraction(60_325_000) == "2 3/8"
  expect fraction(3 * inch - inch / 100) == "3"
}

test "an angle has only the places that it needs" {
  expect [degrees(0), degrees(1), degrees(2250), degrees(9000)] == ["0", "0.01", "22.5", "90"]
}

// Reads a number that has no spare zeros as a count of its last possible place.
fn read_short(text: Str, places: Size) -> Int {
  (whole, part) = text.cut('.')
  if part is some(digits) {
    expect 1 <= digits.size <= places and not digits.ends_with("0")
  }

  "{whole}{(part else "").pad_end(places, '0')}".parse_digits(10) else panic("it isn't a number")
}

test "every angle is written exactly" {
  for angle in 0..=36_000 { expect read_short(degrees(angle), 2) == angle }
}

test "a setting is exact, or else it's marked and is the nearest" (
  steps: u32,
  extra: u16,
  unit: Unit,
) {
  (step, suffix) = if unit is :inches { (2540, " in") } else { (100, " mm") }
  length = steps * step + each(0, extra, step / 2 - 1, step / 2)
  text = unit.setting(length)
  error = read_short(text.trim_prefix("~").trim_suffix(suffix), 4) * step - length
  expect -step < 2 * error <= step
  expect text.starts_with("~") == (error != 0) and text.ends_with(suffix)
}

test "a gap never reads as zero, and is only vague if it's too small to write" {
  expect Unit.inches.difference(each(1, 2539)) == "less than 0.0001 in"
  expect Unit.inches.difference(2540) == "0.0001 in"
  expect Unit.millimeters.difference(each(1, 99)) == "less than 0.0001 mm"
  expect Unit.millimeters.difference(100) == "0.0001 mm"
}
