import ./from_model { cut_for }
import ./model { Model }

fn check_strip(joint: Model) {
  strip = Strip(cut_for(joint))
  ((rows, columns), (width, height)) = (joint.grid(), joint.strip())
  expect (strip.grid.rows, strip.grid.columns) == (rows, columns)
  expect (strip.piece_width * F64(columns) - width).abs() < 1e-5
  expect (strip.piece_height * F64(rows) - height).abs() < 1e-5

  var joined = List<List<(F64, F64)>>()
  for piece in strip.pieces() {
    (left, bottom) = (F64(piece.column) * strip.piece_width, F64(piece.row) * strip.piece_height)
    for line in piece.cut_lines {
      expect line.all(point => -1e-5 < point.x < strip.piece_width + 1e-5)
      expect line.all(point => -1e-5 < point.y < strip.piece_height + 1e-5)
      joined.push(line.map(point => (left + point.x, bottom + point.y)))
    }
  }

  joint.check_cut(joined)
}

test "each piece has its own part of the cut, and joined they have all of it" (seed: u64) {
  check_strip(model.random_printable_joint(seed))
}

test "the pieces join up into the whole cut, for the oddest joints" {
  check_strip(Model {
    ..each(model.odd_printable_joints),
    fits_inside: each(true, false),
    setback: each(model.setbacks),
  })
}

test "the pieces join up where the cut only touches a join, or the top of a full piece" {
  (size, angle) = each((250, 9000), (550, 9000), (250, 4500), (100, 4500))
  diameter = size * millimeter
  check_strip(Model { main: diameter, branch: diameter, angle, fits_inside: false })
}

test "a strip is refused just when it would take more than 100 pieces" (seed: u64) {
  joint = model.random_joint(seed)
  (rows, columns) = joint.grid()
  _ = Strip(cut_for(joint)) catch e {
    expect e.count == rows * columns and e.count > 100
    return
  }

  expect rows * columns <= 100
}
