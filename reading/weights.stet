// The *weight* of some amplitudes is the sum of their squared sizes. Indexes and masks here count
// parts, so position p is the bit `2 << p`.
import math
import ../engine/running/kernels { Pattern }
import ./sums { add_up, stretch_positions }

// Squares below 1e-308 lose bits, which could show in a total below `faint`. Multiplying such a
// state by `boost` brings every square that matters into range.
const faint = 1e-280
const boost = F64(2.0).powi(500)

pub fn squared_norm(parts: [F64]) -> F64 {
  all = Pattern { mask: 0, value: 0 }
  weight = weight_of(parts, all)
  if weight < faint { weight_of(parts, all, boost) / (boost * boost) } else { weight }
}

// The weight of the amplitudes that the pattern picks, each multiplied by `scale`. Every pattern
// adds in the same order, so one that leaves out only zeros gives exactly the squared norm.
pub fn weight_of(parts: [F64], pattern: Pattern, scale: F64 = 1.0) -> F64 {
  size = min(parts.size, 2 << stretch_positions)
  factors = List.filled_by(size, at => {
    if (at & pattern.mask) == (pattern.value & (size - 1)) { scale } else { 0.0 }
  })

  add_up(parts.size / size, parts.size, 1, (edit sums, stretch) => {
    if ((stretch * size) & pattern.mask) == (pattern.value & ~(size - 1)) {
      sums[0].add(scaled_weight(parts.chunk(stretch, size), factors))
    }
  })[0]
}

simd fn scaled_weight(stretch: [F64], factors: [F64]) -> F64 {
  math.sum_of_pairs(stretch, factors, (part, factor) => (part * factor) * (part * factor))
}
