// The evenly spaced marks around the branch. Mark 0 is at the throat.
import ./cut { Cut }
import ./units { Length, degree }

// Each count divides by four, so the throat, both sides and the far side always get a mark.
const counts = [8, 12, 16, 24, 36, 48, 72]

pub type MarkCount = Int where 8 <= it <= 72

// `angle` is how far around the branch the mark is.
pub data Mark { number: Size, angle: Size, around: Length, depth: Length, bevel: Length }

// Returns the next larger count, or the same one if it's the largest.
pub fn more_than(count: MarkCount) -> MarkCount {
  counts.first_where(other => other > count) else count
}

pub fn fewer_than(count: MarkCount) -> MarkCount {
  counts.last_where(other => other < count) else count
}

pub fn measure(cut: Cut, count: MarkCount) -> List<Mark> {
  List.filled_by(count, number => {
    // The cut is the same on both sides of the throat. Measuring one side for both keeps a pair
    // of marks from being rounded different ways.
    mirrored = F64(min(number, count - number)) / F64(count)
    Mark {
      number,
      angle: 360 * degree * number / count,
      around: cut.around(F64(number) / F64(count)),
      depth: cut.depth(mirrored),
      bevel: cut.bevel(mirrored),
    }
  })
}
