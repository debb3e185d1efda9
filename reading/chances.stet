// Finds the weight of every outcome of some positions, in one read of the state. A position is
// *inner* if it's within a stretch, and *outer* if it tells stretches apart.
import math
import ./outcomes { first_with, outcome_at }
import ./sums { Sum, add_up, stretch_positions }

// A job adds up the stretches that differ in this many positions.
const job_positions = 6

// A table of outcomes is worked on in chunks of this size.
const chunk_size = 1 << 11

// Dividing by the weights' own total makes a sure outcome's chance exactly 1.
pub fn outcome_chances(parts: [F64], positions: [Int]) -> List<F64> {
  claim before outcome_weights(_, given) { given == positions }

  var weights = outcome_weights(parts, positions)
  total = add_up(weights.size.ceil_div(chunk_size), weights.size, 1, (edit sums, chunk) => {
    sums[0].add(math.sum(weights.chunk_up_to(chunk, chunk_size)))
  })[0]

  weights.parallel_chunks(chunk_size, (_, edit chunk) => {
    for edit weight in chunk { weight /= total }
  })

  weights
}

// Each position's own chance of being 1. This makes a table of all their outcomes.
pub fn chances_of_one(parts: [F64], positions: [Int]) -> List<F64> {
  claim result.size == positions.size
  claim before outcome_weights(_, given) { given == positions }

  weights = outcome_weights(parts, positions)
  List.filled_by(positions.size, bit => {
    var sums = [Sum(); 2]
    for outcome, weight in weights { sums[(outcome >> bit) & 1].add(weight) }
    sums[1].value() / (sums[0].value() + sums[1].value())
  })
}

// The state is read as it lies, and the weights are put in order of outcome afterward.
pub fn outcome_weights(parts: [F64], positions: [Int]) -> List<F64> {
  rising = positions.sorted()
  found = rising_weights(parts, rising)
  if positions == rising { return found }

  ranks = positions.map(position => rising.count(other => other < position))
  offsets = List.filled_by(min(found.size, chunk_size), outcome => first_with(outcome, ranks))
  var weights = List.filled(found.size, 0.0)
  weights.parallel_chunks(chunk_size, (start, edit chunk) => {
    first = first_with(start, ranks)
    for at, offset in offsets { chunk[at] = found[first + offset] }
  })

  weights
}

// Tests pass a small `most_inner`, to reach every path cheaply.
fn rising_weights(parts: [F64], rising: [Int], most_inner: Size = stretch_positions) -> List<F64> {
  position_count = (parts.size / 2).trailing_zeros()
  inner_count = min(position_count, most_inner)
  inner = rising.filter(position => position < inner_count)
  outer = rising[inner.size..]
  unlisted = List
    .filled_by(position_count - inner_count, at => inner_count + at)
    .filter(position => not outer.has(position))

  outcomes = List.filled_by(1 << inner_count, at => outcome_at(at, inner))
  var weights = List.filled(1 << rising.size, 0.0)
  weights.parallel_chunks(1 << inner.size, (start, edit chunk) => {
    first = first_with(start >> inner.size, outer)
    squares = squares_across(parts[2 * first..], 2 << inner_count, unlisted)
    for at, outcome in outcomes { chunk[outcome] += squares[2 * at] + squares[2 * at + 1] }
  })

  weights
}

// For each of the first `size` parts, adds up the squares of all that differ from it only in these
// outer positions.
fn squares_across(parts: [F64], size: Size, positions: [Int]) -> List<F64> {
  if positions.size <= job_positions { return job_squares(parts, size, positions) }
  (near, far) = (positions[..job_positions], positions[job_positions..])
  add_up(1 << far.size, size << positions.size, size, (edit sums, job) => {
    for at, square in job_squares(parts[2 * first_with(job, far)..], size, near) {
      sums[at].add(square)
    }
  })
}

simd fn job_squares(parts: [F64], size: Size, positions: [Int]) -> List<F64> {
  var squares = List.filled(size, 0.0)
  for number in 0..1 << positions.size {
    stretch = parts[2 * first_with(number, positions)..][..size]
    for at, part in stretch { squares[at] += part * part }
  }

  squares
}
