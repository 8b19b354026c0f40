// Reads a value that the user has typed.
import ./field { Field }
import ./units { Unit, degree }

pub type EntryError = not_a_number | too_large

const suffixes: List<(Text, Unit)> = [("mm", :millimeters), ("in", :inches), ("\"", :inches)]

// Returns the nearest whole number of nanometers, or for the angle, hundredths of a degree. A
// length is in `unit`, unless it ends with a unit of its own.
pub fn read(text: Str, field: Field, unit: Unit) -> Int {
  typed = text.trim().lower_ascii()
  if field is :angle { return scaled(typed.trim_suffix("°"), degree) }

  for (suffix, named) in suffixes {
    if typed.strip_suffix(suffix) is some(digits) { return scaled(digits, named.size) }
  }

  scaled(typed, unit.size)
}

// A float has four digits to spare at the largest size, so an exact value stays exact.
fn scaled(text: Str, scale: Int) -> Int {
  value = number(text.trim()) else fail EntryError.not_a_number
  (value * F64(scale)).round().to_int() else fail EntryError.too_large
}

// Reads "2.375", "3/8", "2 3/8" or "2-3/8".
fn number(text: Str) -> F64? {
  (front, some(below)) = text.cut('/') else return decimal(text)
  (whole, above) = match front.cut(if front.has('-') { '-' } else { ' ' }) {
    (before, some(after)) => (try before.trim().parse_digits(10), after)
    (alone, none) => (0, alone)
  }

  numerator = try above.trim().parse_digits(10)
  denominator = try below.parse_digits(10)
  if denominator == 0 { return none }
  F64(whole) + F64(numerator) / F64(denominator)
}

fn decimal(text: Str) -> F64? {
  if text.bytes.all(byte => byte is '0'..='9' | '.') { text.to_float() } else { none }
}
