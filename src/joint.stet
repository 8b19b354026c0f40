// The numbers that describe a joint, and whether a saddle cut can make it.
import ./units { Unit, degree, millimeter }

// No pipe is near 100 m across. The limit keeps the geometry's rounding far below what's shown.
pub const max_size = 100_000 * millimeter
pub const straight = 180 * degree

pub type PipeSize = Int where 0 <= it <= max_size
pub type Angle = Int where 0 <= it <= straight

// What the user has set, which needn't be a joint that can be made. `main` and `branch` are
// outside diameters, `wall` is the branch's, and `angle` is between the pipes' center lines.
pub data Dimensions { main: PipeSize, branch: PipeSize, wall: PipeSize, angle: Angle }

pub type Problem =
  | no_main
  | no_branch
  | branch_too_wide(excess: PipeSize)
  | no_wall
  | no_bore
  | parallel

// A joint that can be made. Measurements are only ever worked out from one of these.
pub type Joint { pub readonly dimensions: Dimensions }
  // The branch's outside fits on the main, its inside is a real hole, and the pipes cross.
  claim @dimensions.branch <= @dimensions.main
  claim 0 < @dimensions.branch - 2 * @dimensions.wall < @dimensions.branch
  claim @dimensions.angle % straight != 0

pub spec fn can_be_made(dimensions: Dimensions) -> Bool {
  dimensions.branch <= dimensions.main
    and 0 < 2 * dimensions.wall < dimensions.branch
    and 0 < dimensions.angle < 180 * degree
}

pub spec fn Problem.is_true_of(self, dimensions: Dimensions) -> Bool {
  match self {
    :no_main => dimensions.main == 0
    :no_branch => dimensions.branch == 0
    :branch_too_wide(excess) => excess > 0 and dimensions.branch == dimensions.main + excess
    :no_wall => dimensions.wall == 0
    :no_bore => dimensions.branch - 2 * dimensions.wall <= 0
    :parallel => dimensions.angle is 0 | 18_000
  }
}

pub fn Joint.new(dimensions: Dimensions) -> Joint {
  claim succeeds == can_be_made(dimensions)
  claim if succeeds { result.dimensions == dimensions }
  claim if fails Problem(problem) { problem.is_true_of(dimensions) }

  Dimensions { main, branch, wall, angle } = dimensions
  if main == 0 { fail Problem.no_main }
  if branch == 0 { fail Problem.no_branch }
  if branch > main { fail Problem.branch_too_wide(branch - main) }
  if wall == 0 { fail Problem.no_wall }
  if 2 * wall >= branch { fail Problem.no_bore }
  if angle == 0 or angle == straight { fail Problem.parallel }
  Joint { dimensions }
}

// Says what's wrong, and what to change.
pub fn Problem.explanation(self, unit: Unit) -> Text {
  match self {
    :no_main => "The main pipe has no diameter. Make it larger than zero."
    :no_branch => "The branch has no diameter. Make it larger than zero."
    :branch_too_wide(excess) =>
      "The branch is wider than the main by {unit.difference(excess)}, so its sides would hang "
        + "past the main. Make the branch smaller or the main larger."
    :no_wall => "The branch's wall has no thickness. Make it larger than zero."
    :no_bore =>
      "The wall is at least half of the branch's diameter, which leaves no hole and no inside "
        + "edge. Make the wall thinner or the branch larger."
    :parallel => "The pipes are parallel, so they never cross. Use an angle between 0° and 180°."
  }
}
