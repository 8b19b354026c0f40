test "a piece may be just the largest size, and no larger" {
  expect Grid(250 * millimeter, 150 * millimeter) == Grid { rows: 1, columns: 1 }
  expect Grid(250 * millimeter + 1, 150 * millimeter) == Grid { rows: 1, columns: 2 }
  expect Grid(1, 150 * millimeter + 1) == Grid { rows: 2, columns: 1 }
}

test "100 pieces is the most" {
  expect Grid(5000 * millimeter, 750 * millimeter) == Grid { rows: 5, columns: 20 }
  expect Grid(1, 15_000 * millimeter + 1) fails TooManyPieces { count: 101 }
}

test "the pages go through row 1 first" {
  expect Grid { rows: 2, columns: 3 }.places() == [(0, 0), (0, 1), (0, 2), (1, 0), (1, 1), (1, 2)]
}
