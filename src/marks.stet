// The evenly spaced marks around the branch. Mark 0 is at the throat.
import ./cut { Cut }
import ./units { Length, degree, inch }

const counts = [8, 12, 16, 24, 36, 48, 72]
const least_hollow_to_warn_of = inch / 32

pub type MarkCount = Int where 8 <= it <= 72

// The counts that README.md offers.
pub spec fn is_offered(count: Int) -> Bool { count is 8 | 12 | 16 | 24 | 36 | 48 | 72 }

// Whether `larger` is the next count that's offered after `smaller`.
pub spec fn are_neighbors(smaller: Int, larger: Int) -> Bool {
  smaller < larger and every between in smaller + 1..larger { not is_offered(between) }
}

// `angle` is how far around the branch the mark is.
pub data Mark {
  number: Size,
  angle: Size,
  around: Length,
  depth: Length,
  grind: Length,
  hollow: Length,
}

// Returns the next larger count, or the same one if it's the largest.
pub fn more_than(count: MarkCount) -> MarkCount {
  claim is_offered(result)
  claim if count == 72 { result == 72 } else { are_neighbors(count, result) }

  counts.first_where(other => other > count) else count
}

pub fn fewer_than(count: MarkCount) -> MarkCount {
  claim is_offered(result)
  claim if count == 8 { result == 8 } else { are_neighbors(result, count) }

  counts.last_where(other => other < count) else count
}

pub fn measure(cut: Cut, count: MarkCount) -> List<Mark> {
  claim result.size == count
  claim every number, mark in result { mark.number == number }

  // The marks' angles are exact and evenly spaced.
  claim if is_offered(count) {
    every number, mark in result { mark.angle * count == 36_000 * number }
  }

  List.filled_by(count, number => {
    // The cut is the same on both sides of the throat. Measuring one side for both keeps a pair
    // of marks from being rounded different ways.
    mirrored = F64(min(number, count - number)) / F64(count)
    Mark {
      number,
      angle: 360 * degree * number / count,
      around: cut.around(F64(number) / F64(count)),
      depth: cut.depth(mirrored),
      grind: cut.grind(mirrored),
      hollow: cut.hollow(mirrored),
    }
  })
}

// Returns how far a flat bevel would hold the branch off the main, if that's enough to warn of.
pub fn standoff(marks: [Mark]) -> Length? {
  // There's a warning exactly when some Hollow is 1/32 in or more, and it's of the largest.
  claim (result is none) == every mark in marks { mark.hollow < 793_750 }
  claim if result is some(largest) {
    any mark in marks { mark.hollow == largest }
  }

  claim if result is some(largest) {
    every mark in marks { mark.hollow <= largest }
  }

  largest = try marks.map(mark => mark.hollow).max()
  if largest >= least_hollow_to_warn_of { largest } else { none }
}
