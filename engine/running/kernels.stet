// The arithmetic of single gates, on one block of a state. Indexes and masks here count parts, so
// position p is the bit `2 << p`.
import ../../circuit/complex { Complex }
import ../bits { each_subset }
import ./fetch { Fetch }
import ../rows { load, store }

// Picks the amplitudes whose index has `value` in the bits of `mask`.
pub data Pattern { mask: Size, value: Size }

pub spec fn Pattern.picks(self, at: Int) -> Bool { (at & @mask) == @value }

// How many neighboring parts are picked together, which limits the width of a row.
pub fn Pattern.run_length(self, block: [F64]) -> Size { 1 << (@mask | block.size).trailing_zeros() }

// The bits that tell apart the picked rows of four amplitudes.
pub fn Pattern.free_rows(self, block: [F64]) -> Size { (block.size - 8) & ~@mask }

inline fn Pattern.each_row(self, block_size: Size, lanes: Size, visit: fn(Size)) {
  value = @value
  each_subset((block_size - lanes) & ~@mask, free => visit(free | value))
}

pub fn scale(edit block: [F64], pattern: Pattern, factor: Complex) {
  match pattern.run_length(block) {
    2 => scale_rows<2>(edit block, pattern, factor)
    4 => scale_rows<4>(edit block, pattern, factor)
    else => scale_rows<8>(edit block, pattern, factor)
  }
}

simd fn scale_rows<lanes>(edit block: [F64], pattern: Pattern, factor: Complex) {
  spread = Spread.of<lanes>(factor)
  pattern.each_row(block.size, lanes, at => {
    store(edit block, at, spread.times(load<lanes>(block, at)))
  })
}

// From each amplitude that the pattern picks, `offsets` lead to a vector of n amplitudes. This
// multiplies each such vector by the matrix.
pub fn mix<n>(
  edit block: [F64],
  pattern: Pattern,
  offsets: [Size; n],
  matrix: [[Complex; n]; n],
  edit fetch: Fetch,
) {
  match pattern.run_length(block) {
    2 => mix_rows<2, n>(edit block, pattern, offsets, matrix, edit fetch)
    4 => mix_rows<4, n>(edit block, pattern, offsets, matrix, edit fetch)
    else => mix_rows<8, n>(edit block, pattern, offsets, matrix, edit fetch)
  }
}

simd fn mix_rows<lanes, n>(
  edit block: [F64],
  pattern: Pattern,
  offsets: [Size; n],
  matrix: [[Complex; n]; n],
  edit fetch: Fetch,
) {
  var entries = [[Spread.of<lanes>(matrix[0][0]); n]; n]
  for row in 0..n {
    for column in 0..n { entries[row][column] = Spread.of<lanes>(matrix[row][column]) }
  }

  pattern.each_row(block.size, lanes, at => {
    if lanes * n == 32 { fetch.rows<1>(block) }
    var inputs = [[0.0; lanes]; n]
    for column in 0..n { inputs[column] = load<lanes>(block, at + offsets[column]) }
    for row in 0..n {
      var sum = entries[row][0].times(inputs[0])
      for column in 1..n { sum = entries[row][column].times_plus(inputs[column], sum) }
      store(edit block, at + offsets[row], sum)
    }
  })
}

// A complex factor, laid out for a row: each lane is multiplied by `own`, and the other part of the
// same amplitude by `crossed`.
pub data Spread<lanes> { own: [F64; lanes], crossed: [F64; lanes] }

pub inline fn Spread.of<lanes>(factor: Complex) -> Spread<lanes> {
  var crossed = [0.0; lanes]
  for lane in 0..lanes {
    crossed[lane] = if lane % 2 == 0 { -factor.im } else { factor.im }
  }

  Spread { own: [factor.re; lanes], crossed }
}

// Takes a factor for each amplitude of the row.
pub inline fn Spread.of_row<lanes>(factors: [F64; lanes]) -> Spread<lanes> {
  require lanes % 2 == 0

  var own = [0.0; lanes], imaginary = [0.0; lanes], crossed = [0.0; lanes]
  for lane in 0..lanes { own[lane] = factors[lane - lane % 2] }
  for lane in 0..lanes { imaginary[lane] = factors[lane | 1] }
  for lane in 0..lanes {
    crossed[lane] = imaginary[lane] * if lane % 2 == 0 { -1.0 } else { 1.0 }
  }

  Spread { own, crossed }
}

pub inline fn Spread.times<lanes>(self, row: [F64; lanes]) -> [F64; lanes] {
  others = cross(row)
  var product = [0.0; lanes]
  for lane in 0..lanes {
    product[lane] = row[lane].mul_add(@own[lane], others[lane] * @crossed[lane])
  }

  product
}

inline fn Spread.times_plus<lanes>(self, row: [F64; lanes], plus: [F64; lanes]) -> [F64; lanes] {
  others = cross(row)
  var sum = [0.0; lanes]
  for lane in 0..lanes {
    sum[lane] = row[lane].mul_add(@own[lane], others[lane].mul_add(@crossed[lane], plus[lane]))
  }

  sum
}

// Swaps each amplitude's real and imaginary parts.
pub inline fn cross<lanes>(row: [F64; lanes]) -> [F64; lanes] {
  var crossed = [0.0; lanes]
  for lane in 0..lanes { crossed[lane] = row[lane ^ 1] }
  crossed
}
