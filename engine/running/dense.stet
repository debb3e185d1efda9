// A gate on two qubits, with three real multiplications for each entry in place of four. For an
// entry a + bi and an amplitude x + yi, the product is a(x + y) - (a + b)y, plus i times
// a(x + y) + (b - a)x.
import ../../circuit/operation { Matrix4 }
import ../bits { next_subset }
import ./fetch { Fetch }
import ./kernels { Pattern, mix }
import ../rows { interleave, load, store }
import ./sweeps { Row }

// The sums would leave specks of rounding where a zero in the matrix gives an exact answer, and
// could overflow if an entry were huge.
pub fn is_dense(matrix: Matrix4) -> Bool {
  matrix.all(row => row.all(entry => entry.re * entry.im != 0.0 and entry.norm_squared() <= 4.0))
}

// Does what `mix` does.
pub fn mix_dense(
  edit block: [F64],
  pattern: Pattern,
  offsets: [Size; 4],
  matrix: Matrix4,
  edit fetch: Fetch,
) {
  free = pattern.free_rows(block)
  if pattern.run_length(block) < 8 or free == 0 {
    return mix(edit block, pattern, offsets, matrix, edit fetch)
  }

  gap = 1 << free.trailing_zeros()
  var starts = offsets
  for edit start in starts { start += pattern.value }
  mix_two_rows(edit block, free - gap, starts, gap, matrix, edit fetch)
}

// Takes two rows at a time, `gap` apart, and sorts them into one of real parts and one of
// imaginary.
simd fn mix_two_rows(
  edit block: [F64],
  free: Size,
  starts: [Size; 4],
  gap: Size,
  matrix: Matrix4,
  edit fetch: Fetch,
) {
  require every row in 0..4 { starts[row] + free + gap + 8 <= block.size }

  var at: Size = 0
  for _ in 0..1 << free.count_ones() {
    fetch.rows<2>(block)
    var reals = [[0.0; 8]; 4], imaginaries = [[0.0; 8]; 4], sums = [[0.0; 8]; 4]
    for column in 0..4 {
      start = starts[column] + at
      (re, im) = interleave<8, 1>(load<8>(block, start), load<8>(block, start + gap))
      (reals[column], imaginaries[column]) = (re, im)
      for lane in 0..8 { sums[column][lane] = re[lane] + im[lane] }
    }

    for row in 0..4 {
      entries = matrix[row]
      var shared = [0.0; 8]
      for lane in 0..8 { shared[lane] = sums[0][lane] * entries[0].re }
      for column in 1..4 { shared = plus(shared, sums[column], entries[column].re) }
      var re = copy shared, im = copy shared
      for column in 0..4 {
        entry = entries[column]
        re = plus(re, imaginaries[column], -(entry.re + entry.im))
        im = plus(im, reals[column], entry.im - entry.re)
      }

      (first, second) = interleave<8, 1>(re, im)
      store(edit block, starts[row] + at, first)
      store(edit block, starts[row] + at + gap, second)
    }

    at = next_subset(at, free)
  }
}

inline fn plus(total: Row, row: Row, factor: F64) -> Row {
  var sum = [0.0; 8]
  for lane in 0..8 { sum[lane] = row[lane].mul_add(factor, total[lane]) }
  sum
}
