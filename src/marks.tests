import ./joint { Dimensions, Joint }
import ./units { inch }

test "the marks are evenly spaced, and each is on the cut" {
  dimensions = Dimensions { main: 4 * inch, branch: 3 * inch, wall: inch / 4, angle: 50 * degree }
  cut = Cut { joint: Joint(dimensions), edge: each(:inside, :outside) }
  count = each(counts)
  marks = measure(cut, count)
  expect marks.size == count and marks[0].depth == 0
  for number, mark in marks {
    turn = F64(number) / F64(count)
    expect mark.number == number and mark.angle * count == 360 * degree * number
    expect (mark.around - 239_389_360 * number / count).abs() <= 1  // π × 3 in
    expect (mark.depth - cut.depth(turn)).abs() <= 1 and (mark.grind - cut.grind(turn)).abs() <= 1
    expect (mark.hollow - cut.hollow(turn)).abs() <= 1
    expect mark.depth == marks[(count - number) % count].depth
  }
}

test "the count stops at each end of its choices" {
  expect [fewer_than(8), more_than(8), fewer_than(72), more_than(72)] == [8, 12, 48, 72]
}

test "a Hollow of exactly 1/32 in is warned of" {
  (hollow, is_warned_of) = each((793_749, false), (793_750, true))
  mark = Mark { number: 0, angle: 0, around: 0, depth: 0, grind: 0, hollow }
  expect (standoff([mark]) is not none) == is_warned_of
}
