import ./units { inch }

const usual = Dimensions { main: 4 * inch, branch: 2 * inch, wall: inch / 8, angle: 45 * degree }

test "each joint that can't be made has its own reason" {
  expect Joint(Dimensions { ..usual, main: 0 }) fails :no_main
  expect Joint(Dimensions { ..usual, branch: 0 }) fails :no_branch
  expect Joint(Dimensions { ..usual, branch: 4 * inch + 1 }) fails :branch_too_wide(1)
  expect Joint(Dimensions { ..usual, wall: 0 }) fails :no_wall
  expect Joint(Dimensions { ..usual, wall: inch }) fails :no_bore
  expect Joint(Dimensions { ..usual, angle: each(0, 180 * degree) }) fails :parallel
}

test "joints at the very limits can be made" {
  dimensions = each(
    Dimensions { ..usual, branch: 4 * inch },
    Dimensions { ..usual, wall: inch - 1 },
    Dimensions { ..usual, angle: 1 },
    Dimensions { ..usual, angle: 180 * degree - 1 },
  )
  expect Joint(dimensions).dimensions == dimensions
}

test "a branch that's too wide is explained even if both diameters look the same" {
  expect Problem.branch_too_wide(inch / 8).explanation(:inches).contains("by 0.125 in,")
  expect Problem.branch_too_wide(400).explanation(:inches).contains("by less than 0.0001 in,")
}
