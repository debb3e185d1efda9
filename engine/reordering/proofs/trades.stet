// What the vector code does to each part of a patch. An offset counts parts from the patch's first.
part of tiles

spec type Shape =
  // The number of lanes.
  | one_row(Int)
  // The number of lanes, the length of the runs that are interleaved, and the gap.
  | two_rows(Int, Int, Int)
  // The two gaps.
  | four_rows(Int, Int)

spec fn Patch.shape(self) -> Shape {
  match self {
    :row => :one_row(8)
    :rows_by_ones(gap) => :two_rows(8, 2, gap)
    :rows_by_twos(gap) => :two_rows(8, 4, gap)
    :square(first, second) => :four_rows(first, second)
    :half_row => :one_row(4)
    :half_rows(gap) => :two_rows(4, 2, gap)
    :single => :one_row(2)
  }
}

// Which part of the other patch arrives at this offset, or none if that's outside the patch.
spec fn Shape.source(self, offset: Int) -> Int? {
  match self {
    :one_row(lanes) => if 0 <= offset < lanes { offset } else { none }
    :two_rows(lanes, run, gap) => {
      if gap <= offset < gap + lanes {
        return if is_odd_run(offset - gap, run) { offset } else { offset - gap + run }
      }

      if offset < 0 or offset >= lanes { return none }
      if is_odd_run(offset, run) { gap + offset - run } else { offset }
    }
    :four_rows(first, second) => {
      (row, lane) = try row_and_lane(offset, (first, second))
      transposed(row, lane, (first, second))
    }
  }
}

spec fn is_odd_run(lane: Int, run: Int) -> Bool { run <= lane < 2 * run or lane >= 3 * run }

// The patches at `here` and `there` have each other's parts, and nothing else has changed. Both are
// in `near` if `far` is empty.
spec fn is_trade(
  old_near: [F64],
  old_far: [F64],
  near: [F64],
  far: [F64],
  here: Int,
  there: Int,
  shape: Shape,
) -> Bool {
  other = if far.is_empty() { old_near } else { old_far }
  near.size == old_near.size
    and far.size == old_far.size
    and every at in 0..near.size {
      identical(
        near.get(at),
        if shape.source(at - here) is some(source) {
          other.get(there + source)
        } else if far.is_empty() and shape.source(at - there) is some(source) {
          old_near.get(here + source)
        } else {
          old_near.get(at)
        },
      )
    }
    and every at in 0..far.size {
      identical(
        far.get(at),
        if shape.source(at - there) is some(source) {
          old_near.get(here + source)
        } else {
          old_far.get(at)
        },
      )
    }
}
