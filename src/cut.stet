// The geometry of the cut.
//
// A place around the branch is a `turn`, from 0 to 1. It starts at the throat, which is where the
// branch is shortest, on the side where the pipes make an acute angle. The reference line goes
// square around the branch, through the cut's throat or set back from it, and a `depth` is the
// distance from that line to the cut, toward the end that's being cut.
//
// The `grind` is how far back the edge that isn't fitted has to be ground. The bevel is the flat
// face that this leaves between the two edges.
import math { tau }
import ./joint { Joint, straight }
import ./setback { Setback }
import ./units { Length, degree }

pub type Edge = inside | outside

pub fn Edge.other(self) -> Edge {
  if self is :inside { :outside } else { :inside }
}

pub fn Edge.heading(self) -> Text { "{@name.upper_ascii()} edge fitted" }

// A cut that's square through the wall, and brings `edge` against the main. It carries its
// reference line, so that whatever shows it measures from the same one.
pub data Cut { joint: Joint, edge: Edge, setback: Setback = 0 }

fn to_length(nanometers: F64) -> Length {
  whole = nanometers.round().to_int() else panic("a joint's lengths are all finite")
  Length.of(whole) else panic("a joint's lengths are all in range")
}

fn Cut.main_radius(self) -> F64 { F64(@joint.dimensions.main) / 2.0 }

fn Cut.branch_radius(self, edge: Edge) -> F64 {
  outer = F64(@joint.dimensions.branch) / 2.0
  if edge is :outside { outer } else { outer - F64(@joint.dimensions.wall) }
}

// In radians. A joint at 120° is the one at 60°, seen from the main's other end.
fn Cut.acute_angle(self) -> F64 {
  angle = @joint.dimensions.angle
  (F64(min(angle, straight - angle)) / F64(degree)).to_radians()
}

fn Cut.reach(self, edge: Edge, turn: F64) -> F64 { @reach_at(@branch_radius(edge), turn) }

// Returns where the wall would meet the main, `radius` from the branch's center line. It's a
// distance along the branch from the point where the two center lines cross.
fn Cut.reach_at(self, radius: F64, turn: F64) -> F64 {
  main = @main_radius()
  sideways = radius * (turn * tau).sin()

  // This is how far the main's surface has dropped from its crown, `sideways` from the middle.
  // Written this way it's never negative, and it keeps its digits when the diameters are close.
  drop = sideways * sideways / (main + ((main - sideways) * (main + sideways)).sqrt())

  (main - drop + radius * (turn * tau).cos() * @acute_angle().cos()) / @acute_angle().sin()
}

pub fn Cut.depth(self, turn: F64) -> Length {
  @setback + to_length(@reach(@edge, 0.0) - @reach(@edge, turn))
}

// Returns how far back the other edge has to be ground here, so that it doesn't hit the main first.
pub fn Cut.grind(self, turn: F64) -> Length { to_length(@exact_grind(turn)) }

fn Cut.exact_grind(self, turn: F64) -> F64 {
  max(@reach(@edge.other(), turn) - @reach(@edge, turn), 0.0)
}

// Whether the grind at the throat reaches a line that's set back. That line is on the outside.
pub fn Cut.grinds_off_line(self) -> Bool {
  @setback > 0 and @edge is :inside and @grind(0.0) >= @setback
}

// Returns the most by which the wall is still too long to clear the main here, once it's beveled
// flat from the fitted edge to the other one.
pub fn Cut.hollow(self, turn: F64) -> Length {
  // In line with the main's crown, its surface is straight, and so a flat bevel follows it.
  sideways = (turn * tau).sin().abs()
  if sideways == 0.0 { return 0 }

  fitted = @branch_radius(@edge)
  slope = @exact_grind(turn) / (@branch_radius(@edge.other()) - fitted)

  // The main bulges furthest into the bevel at the radius where the two are parallel. If that's
  // beyond the wall, the worst place is the edge that's nearer to it.
  tilt = (turn * tau).cos() * @acute_angle().cos() - slope * @acute_angle().sin()
  parallel = @main_radius() * tilt / (sideways * sideways.hypot(tilt))
  worst = parallel.clamp(@branch_radius(:inside), @branch_radius(:outside))

  to_length(max(@reach_at(worst, turn) - @reach(@edge, turn) - slope * (worst - fitted), 0.0))
}

// Returns the distance from the throat. It's on the outside of the branch whichever edge is
// fitted, since that's where the tape and the marks go.
pub fn Cut.around(self, turn: F64) -> Length { to_length(turn * tau * @branch_radius(:outside)) }

pub fn Cut.circumference(self) -> Length { @around(1.0) }

// Returns the depth of the cut's longest point, which often lies between two marks.
pub fn Cut.greatest_depth(self) -> Length {
  main = @main_radius()
  radius = @branch_radius(@edge)

  // The depth's slope is zero where the cosine of the turn has this value. Below -1 there's no
  // such place, and the depth grows all the way to the side opposite the throat.
  cosine = -((main - radius) * (main + radius)).sqrt() / (radius * @acute_angle().tan())
  @depth(max(cosine, -1.0).acos() / tau)
}

// Returns the distance along the branch from the reference line to where the center lines cross.
pub fn Cut.line_to_center(self) -> Length { @setback + to_length(@reach(@edge, 0.0)) }

// Setting the line back adds just that much to whatever is measured from it, so the cut keeps its
// shape, and it changes no other length.
pub proof fn setback_only_moves_the_line(cut: Cut, turn: F64) {
  spec at_throat = Cut { ..cut, setback: 0 }

  // A length is only returned if it's in range, which is checked at run time.
  claim if cut.depth(turn) returns depth { depth == at_throat.depth(turn) + cut.setback }
  claim if cut.greatest_depth() returns depth { depth == at_throat.greatest_depth() + cut.setback }
  claim if cut.line_to_center() returns to_center {
    to_center == at_throat.line_to_center() + cut.setback
  }

  claim cut.around(turn) == at_throat.around(turn)
  claim cut.grind(turn) == at_throat.grind(turn)
  claim cut.hollow(turn) == at_throat.hollow(turn)
}
