// Lengths and angles, and how they're written.
//
// Every length is a whole number of nanometers. A thousandth of an inch, a sixty-fourth of an inch
// and a thousandth of a millimeter are all exact in those, so a unit is only a way to write one.

pub const inch = 25_400_000
pub const millimeter = 1_000_000

// Angles are in hundredths of a degree.
pub const degree = 100

// A distance on the pipe. Its limit of 10,000 km leaves room for the longest cut of any joint.
pub type Length = Int where 0 <= it <= 10_000_000_000 * millimeter

// `places` is how many decimal places a measurement gets, and `resolution` is the last of them.
pub table Unit | symbol: Str | size: Int  | places: Int | resolution: Int {
  inches       | "in"        | inch       | 3           | inch / 1000
  millimeters  | "mm"        | millimeter | 1           | millimeter / 10
}

// The finest division that an inch tape usually has.
const tape_division = inch / 32

// A value that the user set is written to this many places, which is enough to show every
// thousandth of an inch exactly in millimeters.
const setting_places = 4

pub fn Unit.other(self) -> Unit {
  if self is :inches { :millimeters } else { :inches }
}

// Whether `count` steps come as near to `length` as any number of them can. A tie goes up.
spec fn is_nearest(count: Int, step: Int, length: Int) -> Bool {
  -step < 2 * (count * step - length) <= step
}

// The count of tenths, hundredths and so on that a reader would take `text` for, if it's digits, a
// point and `places` more digits.
spec fn read_decimal(text: [u8], places: Size) -> Int? {
  point = text.size - places - 1
  if point < 1 or text[point] != '.' { return none }
  (try text[..point].parse_digits(10)) * 10.power(places) + try text[point + 1..].parse_digits(10)
}

// The rounding that README.md gives, as a step in nanometers and as a number of places. They're
// written out, so that they don't depend on the code's constants.
spec fn Unit.promised_step(self) -> Int {
  if self is :inches { 25_400 } else { 100_000 }
}

spec fn Unit.promised_places(self) -> Size {
  if self is :inches { 3 } else { 1 }
}

// Returns the whole number of steps that's nearest to `length`. A tie goes up.
fn nearest(length: Length, step: Int) -> Int {
  proved require 0 < step <= inch
  claim is_nearest(result, step, length)

  (length + step / 2) / step
}

// Writes a count of tenths, hundredths and so on, as in `decimal(2375, 3) == "2.375"`.
fn decimal(count: Int, places: Int) -> Text {
  proved require count >= 0, 1 <= places <= 4
  claim read_decimal(result, places) == some(count)

  scale = 10.pow(places)
  proof number_reads_back(count / scale, 0)
  proof number_reads_back(count % scale, places)
  "{count / scale}.{(count % scale).zero_pad(places)}"
}

fn short_decimal(count: Int, places: Int) -> Text {
  proved require count >= 0, 1 <= places <= 4

  var text = decimal(count, places)
  while text.ends_with("0") { _ = text.pop() }
  text.trim_suffix(".")
}

// Writes a measurement to the nearest 0.001 in or 0.1 mm, without its unit.
pub fn Unit.measurement(self, length: Length) -> Text {
  claim read_decimal(result, @promised_places()) is some(count)
    and is_nearest(count, @promised_step(), length)

  decimal(nearest(length, @resolution), @places)
}

// Writes a length that the pipe must have, with its unit. It's rounded up.
pub fn Unit.at_least(self, length: Length) -> Text { "at least {@rounded_up(length)} {@symbol}" }

fn Unit.rounded_up(self, length: Length) -> Text {
  // It's never too short, and never a whole step too long.
  claim read_decimal(result, @promised_places()) is some(count)
    and 0 <= count * @promised_step() - length < @promised_step()

  decimal(length.ceil_div(@resolution), @places)
}

fn Unit.setting_step(self) -> Length { @size / 10.pow(setting_places) }

// Writes a value that the user set, with its unit. It starts with ~ if it had to be rounded.
pub fn Unit.setting(self, length: Length) -> Text {
  step = @setting_step()
  sign = if length % step == 0 { "" } else { "~" }
  "{sign}{short_decimal(nearest(length, step), setting_places)} {@symbol}"
}

// Like `setting`, for a gap that isn't zero and so mustn't read as zero.
pub fn Unit.difference(self, length: Length) -> Text {
  if length < @setting_step() { "less than {@setting(@setting_step())}" } else { @setting(length) }
}

// Whether `text` is `count` thirty-seconds: the whole inches, and then the rest in its lowest
// terms. A part that's zero is left out, unless both are.
spec fn is_tape_reading(text: [u8], count: Int) -> Bool {
  whole = signed_decimal(count / 32)
  if count % 32 == 0 { return text == whole }

  front = if count < 32 { [] } else { whole + " " }
  (above, below) = lowest_terms(count % 32)
  text == front + signed_decimal(above) + "/" + signed_decimal(below)
}

spec fn lowest_terms(thirty_seconds: Int) -> (Int, Int) {
  if thirty_seconds % 2 != 0 { return (thirty_seconds, 32) }
  if thirty_seconds % 4 != 0 { return (thirty_seconds / 2, 16) }
  if thirty_seconds % 8 != 0 { return (thirty_seconds / 4, 8) }
  if thirty_seconds % 16 != 0 { return (thirty_seconds / 8, 4) }
  (thirty_seconds / 16, 2)
}

// Writes inches as they're read from a tape, to the nearest 1/32, as in "2 3/8".
pub fn fraction(length: Length) -> Text {
  claim is_tape_reading(result, nearest(length, 793_750))  // 1/32 in

  count = nearest(length, tape_division)
  whole = count / 32
  rest = count % 32
  if rest == 0 { return "{whole}" }

  common = rest.gcd(32)
  prove (rest / common, 32 / common) == lowest_terms(rest)
  part = "{rest / common}/{32 / common}"
  if whole == 0 { part } else { "{whole} {part}" }
}

// Writes a measurement with its unit, and for inches also as a fraction.
pub fn Unit.reading(self, length: Length) -> Text {
  text = "{@measurement(length)} {@symbol}"
  if self is :inches { "{text} ({fraction(length)})" } else { text }
}

// Writes an angle as a number of degrees, without a unit.
pub fn degrees(angle: Size) -> Text { short_decimal(angle, 2) }
