// A state is stored as its *parts*: each amplitude's real part, and then its imaginary one. A *row*
// is a few neighboring parts in one vector register. A list of records would be tidier, but its
// rows are loaded in pieces, which makes gates a third slower.

pub inline fn load<n>(parts: [F64], at: Int) -> [F64; n] {
  require 0 <= at <= parts.size - n

  var row = [0.0; n]
  for lane in 0..n { row[lane] = parts[at + lane] }
  row
}

pub inline fn store<n>(edit parts: [F64], at: Int, row: [F64; n]) {
  require 0 <= at <= parts.size - n

  for lane in 0..n { parts[at + lane] = row[lane] }
}

// Turns the amplitudes (a, b) and (c, d) into (a, c) and (b, d).
pub inline fn interleave(top: [F64; 4], bottom: [F64; 4]) -> ([F64; 4], [F64; 4]) {
  var firsts = [0.0; 4], seconds = [0.0; 4]
  for lane in 0..4 {
    firsts[lane] = if lane < 2 { top[lane] } else { bottom[lane - 2] }
  }

  for lane in 0..4 {
    seconds[lane] = if lane < 2 { top[lane + 2] } else { bottom[lane] }
  }

  (firsts, seconds)
}

expect interleave([1.0, 2.0, 3.0, 4.0], [5.0, 6.0, 7.0, 8.0])
  == ([1.0, 2.0, 5.0, 6.0], [3.0, 4.0, 7.0, 8.0])
