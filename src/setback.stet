// How far the reference line is behind the cut's throat, away from the end that's being cut.
import ./units { Unit, inch, millimeter }

// It's zero when the line is at the throat.
pub type Setback = Int where 0 <= it <= inch

// An amount that's round on a tape in this unit.
pub table for_unit(unit: Unit) -> Setback {
  :inches      => inch
  :millimeters => 25 * millimeter
}

// Says how far back the line is, unless it's at the throat.
pub fn note(amount: Setback, unit: Unit) -> Text? {
  if amount == 0 { none } else { "Line set back {unit.setting(amount)}" }
}
