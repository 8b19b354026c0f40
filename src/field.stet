// The four values that the user sets, so that the rest of the program can treat them alike. A
// value is in nanometers, or for the angle in hundredths of a degree.
import ./joint { Angle, Dimensions, PipeSize, max_size, straight }
import ./units { Unit, degree, degrees, inch, millimeter }

pub table Field | label: Str {
  main          | "Main OD"
  branch        | "Branch OD"
  wall          | "Wall"
  angle         | "Angle"
}

pub fn Field.value(self, dimensions: Dimensions) -> Size {
  claim if self is :main { result == dimensions.main }
  claim if self is :branch { result == dimensions.branch }
  claim if self is :wall { result == dimensions.wall }
  claim if self is :angle { result == dimensions.angle }

  match self {
    :main => dimensions.main
    :branch => dimensions.branch
    :wall => dimensions.wall
    :angle => dimensions.angle
  }
}

// Returns the dimensions with this field set to `value`, or none if that's out of its range.
pub fn Field.changed(self, dimensions: Dimensions, value: Int) -> Dimensions? {
  claim (result is not none) == @allows(value)
  claim if result is some(changed) { @value(changed) == value }

  match self {
    :main => Dimensions { ..dimensions, main: try PipeSize.of(value) }
    :branch => Dimensions { ..dimensions, branch: try PipeSize.of(value) }
    :wall => Dimensions { ..dimensions, wall: try PipeSize.of(value) }
    :angle => Dimensions { ..dimensions, angle: try Angle.of(value) }
  }
}

pub fn Field.limit(self) -> Size {
  claim result == if self is :angle { 18_000 } else { 100_000_000_000 }  // 180° or 100 m

  if self is :angle { straight } else { max_size }
}

pub spec fn Field.allows(self, value: Int) -> Bool { 0 <= value <= @limit() }

// Writes a value of this field, with its unit.
pub fn Field.write(self, value: Size, unit: Unit) -> Text {
  if self is :angle { "{degrees(value)}°" } else { unit.setting(value) }
}

// A value as the user reads it, such as "Wall" and "0.154 in".
pub data LabeledValue { field: Field, label: Text, text: Text }

// Returns the four values, for the screen, the sheet and the template alike.
pub fn labeled_values(dimensions: Dimensions, unit: Unit) -> List<LabeledValue> {
  Field.all.map(field => {
    LabeledValue { field, label: field.label, text: field.write(field.value(dimensions), unit) }
  })
}

// Returns how far one key moves this field.
pub fn Field.step(self, unit: Unit, is_fine: Bool) -> Size {
  claim result == if is_fine { promised_steps(self, unit).1 } else { promised_steps(self, unit).0 }

  step_of(self, unit, is_fine)
}

// The coarse and the fine step that NOTES.md gives. They're written out, so that they don't depend
// on the code's constants.
spec fn promised_steps(field: Field, unit: Unit) -> (Int, Int) {
  match (field, unit) {
    (:main | :branch, :inches) => (3_175_000, 127_000)       // 1/8 in, 0.005 in
    (:main | :branch, :millimeters) => (5_000_000, 100_000)  // 5 mm, 0.1 mm
    (:wall, :inches) => (254_000, 25_400)                    // 0.01 in, 0.001 in
    (:wall, :millimeters) => (500_000, 50_000)               // 0.5 mm, 0.05 mm
    (:angle, _) => (500, 50)                                 // 5°, 0.5°
  }
}

table step_of(field: Field, unit: Unit, is_fine: Bool) -> Size {
  :angle | _            | false => 5 * degree
  :angle | _            | true  => degree / 2
  :wall  | :inches      | false => inch / 100
  :wall  | :inches      | true  => inch / 1000
  :wall  | :millimeters | false => millimeter / 2
  :wall  | :millimeters | true  => millimeter / 20
  _      | :inches      | false => inch / 8
  _      | :inches      | true  => inch / 200
  _      | :millimeters | false => 5 * millimeter
  _      | :millimeters | true  => millimeter / 10
}
