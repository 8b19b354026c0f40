// The evenly spaced marks around the branch. Mark 0 is at the throat.
import ./cut { Cut }
import ./units { Length, degree }

const counts = [8, 12, 16, 24, 36, 48, 72]

pub type MarkCount = Int where 8 <= it <= 72

// The counts that NOTES.md offers.
pub spec fn is_offered(count: Int) -> Bool { count is 8 | 12 | 16 | 24 | 36 | 48 | 72 }

// Whether `larger` is the next count that's offered after `smaller`.
pub spec fn are_neighbors(smaller: Int, larger: Int) -> Bool {
  smaller < larger and every between in smaller + 1..larger { not is_offered(between) }
}

// `angle` is how far around the branch the mark is.
pub data Mark {
  number: Size,
  angle: Size,
  around: Length,
  depth: Length,
  bevel: Length,
  hollow: Length,
}

// Returns the next larger count, or the same one if it's the largest.
pub fn more_than(count: MarkCount) -> MarkCount {
  claim is_offered(result)
  claim if count == 72 { result == 72 } else { are_neighbors(count, result) }

  counts.first_where(other => other > count) else count
}

pub fn fewer_than(count: MarkCount) -> MarkCount {
  claim is_offered(result)
  claim if count == 8 { result == 8 } else { are_neighbors(result, count) }

  counts.last_where(other => other < count) else count
}

pub fn measure(cut: Cut, count: MarkCount) -> List<Mark> {
  claim result.size == count
  claim every number, mark in result { mark.number == number }

  // The marks' angles are exact and evenly spaced.
  claim if is_offered(count) {
    every number, mark in result { mark.angle * count == 36_000 * number }
  }

  List.filled_by(count, number => {
    // The cut is the same on both sides of the throat. Measuring one side for both keeps a pair
    // of marks from being rounded different ways.
    mirrored = F64(min(number, count - number)) / F64(count)
    Mark {
      number,
      angle: 360 * degree * number / count,
      around: cut.around(F64(number) / F64(count)),
      depth: cut.depth(mirrored),
      bevel: cut.bevel(mirrored),
      hollow: cut.hollow(mirrored),
    }
  })
}
