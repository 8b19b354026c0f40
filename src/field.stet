// The four values that the user sets, so that the rest of the program can treat them alike. A
// value is in nanometers, or for the angle in hundredths of a degree.
import ./joint { Angle, Dimensions, PipeSize, max_size, straight }
import ./units { Unit, degree, degrees, inch, millimeter }

pub table Field | label: Str {
  main          | "Main OD"
  branch        | "Branch OD"
  wall          | "Wall"
  angle         | "Angle"
}

pub fn Field.value(self, dimensions: Dimensions) -> Size {
  match self {
    :main => dimensions.main
    :branch => dimensions.branch
    :wall => dimensions.wall
    :angle => dimensions.angle
  }
}

// Returns the dimensions with this field set to `value`, or none if that's out of its range.
pub fn Field.changed(self, dimensions: Dimensions, value: Int) -> Dimensions? {
  claim (result is not none) == (0 <= value <= @limit())
  claim if result is some(changed) { @value(changed) == value }

  match self {
    :main => Dimensions { ..dimensions, main: try PipeSize.of(value) }
    :branch => Dimensions { ..dimensions, branch: try PipeSize.of(value) }
    :wall => Dimensions { ..dimensions, wall: try PipeSize.of(value) }
    :angle => Dimensions { ..dimensions, angle: try Angle.of(value) }
  }
}

pub fn Field.limit(self) -> Size {
  if self is :angle { straight } else { max_size }
}

// Writes a value of this field, with its unit.
pub fn Field.write(self, value: Size, unit: Unit) -> Text {
  if self is :angle { "{degrees(value)}°" } else { unit.setting(value) }
}

// Returns how far one key moves this field.
pub fn Field.step(self, unit: Unit, is_fine: Bool) -> Size { step_of(self, unit, is_fine) }

table step_of(field: Field, unit: Unit, is_fine: Bool) -> Size {
  :angle | _            | false => 5 * degree
  :angle | _            | true  => degree / 2
  :wall  | :inches      | false => inch / 100
  :wall  | :inches      | true  => inch / 1000
  :wall  | :millimeters | false => millimeter / 2
  :wall  | :millimeters | true  => millimeter / 20
  _      | :inches      | false => inch / 8
  _      | :inches      | true  => inch / 200
  _      | :millimeters | false => 5 * millimeter
  _      | :millimeters | true  => millimeter / 10
}
