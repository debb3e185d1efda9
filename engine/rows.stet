// A state is stored as its *parts*: each amplitude's real part, and then its imaginary one. A *row*
// is a few neighboring parts in one vector register, and each part is in a *lane* of it. A full row
// has four amplitudes, whose indexes differ in the two *bottom* positions, 0 and 1.
//
// A list of records would be tidier, but its rows take several loads, which makes gates a third
// slower.

// Both parts are none if there's no such amplitude.
pub spec fn amplitude_in(parts: [F64], index: Int) -> (F64?, F64?) {
  (parts.get(2 * index), parts.get(2 * index + 1))
}

pub inline fn load<n>(parts: [F64], at: Int) -> [F64; n] {
  require 0 <= at <= parts.size - n
  claim every lane in 0..n { identical(result[lane], parts[at + lane]) }

  var row = [0.0; n]
  for lane in 0..n { row[lane] = parts[at + lane] }
  row
}

pub inline fn store<n>(edit parts: [F64], at: Int, row: [F64; n]) {
  require 0 <= at <= parts.size - n
  claim every index, part in parts {
    identical(part, if at <= index < at + n { row[index - at] } else { (old parts)[index] })
  }

  for lane in 0..n { parts[at + lane] = row[lane] }
}

// Cuts each row into runs of `run` parts. The first result has the even runs of both rows, in turn,
// and the second has the odd ones. So (a, b) and (c, d) become (a, c) and (b, d).
pub inline fn interleave<n, run>(top: [F64; n], bottom: [F64; n]) -> ([F64; n], [F64; n]) {
  require run.is_power_of_two(), n % (2 * run) == 0

  var evens = [0.0; n], odds = [0.0; n]
  for lane in 0..n {
    evens[lane] = if (lane & run) == 0 { top[lane] } else { bottom[lane ^ run] }
  }

  for lane in 0..n {
    odds[lane] = if (lane & run) == 0 { top[lane ^ run] } else { bottom[lane] }
  }

  (evens, odds)
}

expect interleave<4, 2>([1.0, 2.0, 3.0, 4.0], [5.0, 6.0, 7.0, 8.0])
  == ([1.0, 2.0, 5.0, 6.0], [3.0, 4.0, 7.0, 8.0])

pub spec fn row_start(row: Int, gaps: (Int, Int)) -> Int {
  match row {
    0 => 0
    1 => gaps.0
    2 => gaps.1
    else => gaps.0 + gaps.1
  }
}

// Which of four rows has the part at this offset, and in which lane.
pub spec fn row_and_lane(offset: Int, gaps: (Int, Int)) -> (Int, Int)? {
  opaque

  claim if result is some((row, lane)) { 0 <= row < 4 and 0 <= lane < 8 }

  if 0 <= offset - gaps.0 - gaps.1 < 8 { return (3, offset - gaps.0 - gaps.1) }
  if 0 <= offset - gaps.1 < 8 { return (2, offset - gaps.1) }
  if 0 <= offset - gaps.0 < 8 { return (1, offset - gaps.0) }
  if 0 <= offset < 8 { (0, offset) } else { none }
}

// The offset of the part that transposing brings to this row and lane.
pub spec fn transposed(row: Int, lane: Int, gaps: (Int, Int)) -> Int {
  opaque

  row_start(lane / 2, gaps) + 2 * row + lane % 2
}

// Loads four rows of four amplitudes, and transposes them. `gaps` lead to the second row and the
// third.
pub inline fn load_transposed(parts: [F64], at: Int, gaps: (Size, Size)) -> [[F64; 8]; 4] {
  claim every row in 0..4 {
    every lane in 0..8 {
      identical(parts.get(at + transposed(row, lane, gaps)), some(result[row][lane]))
    }
  }

  (a, b) = interleave<8, 2>(load<8>(parts, at), load<8>(parts, at + gaps.0))
  (c, d) = interleave<8, 2>(load<8>(parts, at + gaps.1), load<8>(parts, at + gaps.0 + gaps.1))
  (first, third) = interleave<8, 4>(a, c)
  (second, fourth) = interleave<8, 4>(b, d)
  [first, second, third, fourth]
}

pub inline fn store_four(edit parts: [F64], at: Int, gaps: (Size, Size), rows: [[F64; 8]; 4]) {
  claim every index, part in parts {
    identical(
      part,
      if row_and_lane(index - at, gaps) is some((row, lane)) {
        rows[row][lane]
      } else {
        (old parts)[index]
      },
    )
  }

  store(edit parts, at, rows[0])
  store(edit parts, at + gaps.0, rows[1])
  store(edit parts, at + gaps.1, rows[2])
  store(edit parts, at + gaps.0 + gaps.1, rows[3])
}
