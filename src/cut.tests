import ./joint { Dimensions, max_size }
import ./units { inch, millimeter }

fn cut_of(main: Int, branch: Int, wall: Int, angle: Int, edge: Edge) -> Cut {
  joint = Joint(Dimensions { main, branch, wall, angle }) catch _ { panic("it can't be made") }
  Cut { joint, edge }
}

test "equal pipes at a right angle are cut one radius deep at the sides" {
  cut = cut_of(4 * inch, 4 * inch, inch / 4, 90 * degree, :outside)
  expect [cut.depth(0.0), cut.depth(0.25), cut.depth(0.5)] == [0, 2 * inch, 0]
  expect cut.depth(0.125) == 14_878_976  // 2 in × (1 − √½)
  expect cut.greatest_depth() == 2 * inch and cut.line_to_center() == 2 * inch
}

test "the fitted edge sets the depth, and the tape stays on the outside" {
  // The radii make 3-4-5 triangles with the main's.
  cut = cut_of(100 * millimeter, 80 * millimeter, 10 * millimeter, 90 * degree, each(Edge.all))
  expect cut.depth(0.25) == if cut.edge is :inside { 10 * millimeter } else { 20 * millimeter }
  expect cut.grind(0.25) == if cut.edge is :inside { 0 } else { 10 * millimeter }
  expect cut.circumference() == 251_327_412
}

test "at 45° or 135°, the far side is one diameter longer than the throat" {
  cut = cut_of(6 * inch, 2 * inch, inch / 4, each(45, 135) * degree, :inside)
  expect cut.depth(0.5) == 3 * inch / 2
  expect cut.grind(0.0) == inch / 4 and cut.grind(0.5) == 0
}

// The tests below put the branch in space and measure to the main's center line, which is the x
// axis. They use no formula of the code's.

// Returns how far a point in the wall is outside the main's surface. It's a share of the way
// `across` from `edge` to the other one, and `along` the branch from where the center lines cross.
fn clearance(dimensions: Dimensions, edge: Edge, turn: F64, along: F64, across: F64 = 0.0) -> F64 {
  inward = if edge is :inside { 1.0 - across } else { across }
  radius = F64(dimensions.branch) / 2.0 - inward * F64(dimensions.wall)
  angle = F64(dimensions.angle) / 36_000.0 * tau

  // The branch points along (cos, 0, sin), and its throat faces the nearer end of the main.
  throat_z = -angle.cos().abs()
  y = radius * (turn * tau).sin()
  z = along * angle.sin() + radius * (turn * tau).cos() * throat_z
  y.hypot(z) - F64(dimensions.main) / 2.0
}

// Every length is rounded to a nanometer, and a point is found from up to four of them.
const tolerance = 2.0

fn check_fit(cut: Cut) {
  dimensions = cut.joint.dimensions
  for step in 0..144 {
    turn = F64(step) / 144.0
    along = F64(cut.line_to_center() - cut.depth(turn))
    expect clearance(dimensions, cut.edge, turn, along).abs() <= tolerance

    // It's the near side of the main that's touched, so the rest of the branch is clear of it.
    expect clearance(dimensions, cut.edge, turn, along + F64(dimensions.main)) >= -tolerance

    // Once it's ground, the other edge is clear too, and no more is ground off than it takes.
    other = clearance(dimensions, cut.edge.other(), turn, along + F64(cut.grind(turn)))
    expect other >= -tolerance and (cut.grind(turn) == 0 or other <= tolerance)

    // Once it's hollowed, so is all the wall between them.
    (grind, hollow) = (F64(cut.grind(turn)), F64(cut.hollow(turn)))
    for place in 1..32 {
      across = F64(place) / 32.0
      end = along + across * grind + hollow
      expect clearance(dimensions, cut.edge, turn, end, across) >= -tolerance
    }

    expect cut.depth(turn) <= cut.greatest_depth() + 1
  }
}

type Share = Int where 1 <= it <= 1000
type CrossingAngle = Int where 0 < it < straight

test "the fitted edge touches the main all the way around" (
  main_size: Share,
  branch_share: Share,
  wall_share: Share,
  angle: CrossingAngle,
  edge: Edge,
) {
  main = main_size * 2 * millimeter
  branch = main * branch_share / 1000
  check_fit(cut_of(main, branch, max(branch * wall_share / 2001, 1), angle, edge))
}

test "the fitted edge touches the main at the limits of every value" {
  (main, branch, wall) = each(
    (3, 3, 1),
    (max_size, 3, 1),
    (max_size, max_size, 1),
    (max_size, max_size, max_size / 2 - 1),
  )
  check_fit(cut_of(main, branch, wall, each(1, 8999, 9000, 9001, 17_999), each(Edge.all)))
}

test "the greatest depth is one that the cut has" {
  cut = cut_of(4 * inch, each(1, 3, 4) * inch, inch / 8, each(20, 60, 90) * degree, each(Edge.all))
  deepest = List.filled_by(3600, step => cut.depth(F64(step) / 3600.0)).max() else panic("empty")
  expect 0 <= cut.greatest_depth() - deepest < 1000
}
