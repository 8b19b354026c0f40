// Lengths and angles, and how they're written.
//
// Every length is a whole number of nanometers. A thousandth of an inch, a sixty-fourth of an inch
// and a thousandth of a millimeter are all exact in those, so a unit is only a way to write one.

pub const inch = 25_400_000
pub const millimeter = 1_000_000

// Angles are in hundredths of a degree.
pub const degree = 100

// A distance on the pipe. Its limit of 10,000 km leaves room for the longest cut of any joint.
pub type Length = Int where 0 <= it <= 10_000_000_000 * millimeter

// `places` is how many decimal places a measurement gets, and `resolution` is the last of them.
pub table Unit | symbol: Str | size: Int  | places: Int | resolution: Int {
  inches       | "in"        | inch       | 3           | inch / 1000
  millimeters  | "mm"        | millimeter | 1           | millimeter / 10
}

// The finest division that an inch tape usually has.
const tape_division = inch / 32

// A value that the user set is written to this many places, which is enough to show every
// thousandth of an inch exactly in millimeters.
const setting_places = 4

pub fn Unit.other(self) -> Unit {
  if self is :inches { :millimeters } else { :inches }
}

// Returns the whole number of steps that's nearest to `length`. A tie goes up.
fn nearest(length: Length, step: Int) -> Int {
  proved require 0 < step <= inch
  claim 2 * (result * step - length).abs() <= step

  (length + step / 2) / step
}

// Writes a count of tenths, hundredths and so on, as in `decimal(2375, 3) == "2.375"`.
fn decimal(count: Int, places: Int) -> Text {
  scale = 10.pow(places)
  "{count / scale}.{(count % scale).zero_pad(places)}"
}

fn short_decimal(count: Int, places: Int) -> Text {
  var text = decimal(count, places)
  while text.ends_with("0") { _ = text.pop() }
  text.trim_suffix(".")
}

// Writes a measurement to the nearest 0.001 in or 0.1 mm, without its unit.
pub fn Unit.measurement(self, length: Length) -> Text {
  decimal(nearest(length, @resolution), @places)
}

// Writes a length that the pipe must have, with its unit. It's rounded up.
pub fn Unit.at_least(self, length: Length) -> Text {
  "at least {decimal(length.ceil_div(@resolution), @places)} {@symbol}"
}

fn Unit.setting_step(self) -> Length { @size / 10.pow(setting_places) }

// Writes a value that the user set, with its unit. It starts with ~ if it had to be rounded.
pub fn Unit.setting(self, length: Length) -> Text {
  step = @setting_step()
  sign = if length % step == 0 { "" } else { "~" }
  "{sign}{short_decimal(nearest(length, step), setting_places)} {@symbol}"
}

// Like `setting`, for a gap that isn't zero and so mustn't read as zero.
pub fn Unit.difference(self, length: Length) -> Text {
  if length < @setting_step() { "less than {@setting(@setting_step())}" } else { @setting(length) }
}

// Writes inches as they're read from a tape, to the nearest 1/32, as in "2 3/8".
pub fn fraction(length: Length) -> Text {
  count = nearest(length, tape_division)
  whole = count / 32
  rest = count % 32
  if rest == 0 { return "{whole}" }

  common = rest.gcd(32)
  part = "{rest / common}/{32 / common}"
  if whole == 0 { part } else { "{whole} {part}" }
}

// Writes a measurement with its unit, and for inches also as a fraction.
pub fn Unit.reading(self, length: Length) -> Text {
  text = "{@measurement(length)} {@symbol}"
  if self is :inches { "{text} ({fraction(length)})" } else { text }
}

// Writes an angle as a number of degrees, without a unit.
pub fn degrees(angle: Size) -> Text { short_decimal(angle, 2) }
