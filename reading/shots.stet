// Draws amplitudes by their squared sizes. A draw picks a *bin* of neighboring indexes from a
// table, and then one amplitude of that bin. Indexes are in the original order, so a seed draws the
// same ones wherever the qubits are.
import random
import ../circuit/limits { index_bits, most_qubits }
import ../circuit/naming { are_valid }
import ../engine/reordering/locator { Locator, place_in }
import ../engine/rows { amplitude_in }
import ../planning/layout { Layout }
import ./chances { outcome_weights }
import ./outcomes { agrees, outcome_at }

// The table takes at most 16 MB, and twice that while it's made.
const most_table_qubits = 21
const least_bin_qubits = 4

const shots_per_job = 1024

// `order` has the qubit in each position.
spec fn is_zero(parts: [F64], order: [Size], index: Int) -> Bool {
  amplitude_in(parts, place_in(order, index)) == (some(0.0), some(0.0))
}

// The outcome is in range, and some amplitude that agrees with it isn't 0.
pub spec fn is_possible(outcome: Int, qubits: [Int], parts: [F64], order: [Size]) -> Bool {
  0 <= outcome < 1 << qubits.size and any index in 0..1 << order.size {
    agrees(index, qubits, outcome) and not is_zero(parts, order, index)
  }
}

pub fn draw_shots(
  parts: [F64],
  layout: Layout,
  locator: Locator,
  qubits: [Int],
  count: Size,
  seed: Int,
) -> List<Int> {
  require layout.qubit_count() <= most_qubits, parts.size == 2 << layout.qubit_count()
  claim result.size == count
  claim if locator.layout.qubit_at == layout.qubit_at and are_valid(qubits, index_bits) {
    every shot in result { is_possible(shot, qubits, parts, layout.qubit_at) }
  }

  qubit_count = layout.qubit_count()
  bin_qubits = min(qubit_count, max(least_bin_qubits, qubit_count - most_table_qubits))
  positions = layout.position_of[bin_qubits..].map(position => Int(position))
  totals = running_totals(outcome_weights(parts, positions))

  var shots = List.filled(count, 0)
  shots.parallel_chunks(shots_per_job, (start, edit job) => {
    draws = List.filled_by(job.size, at => draws_for(seed, start + at))
    bins = pick_each(totals, draws.map(draw => draw.0))
    for at in 0..job.size {
      index = pick_amplitude(parts, locator, bins[at] << bin_qubits, 1 << bin_qubits, draws[at].1)
      job[at] = outcome_at(index, qubits)
    }
  })

  shots
}

// Each shot has its own stream of numbers, so it doesn't depend on the others, or on the cores. A
// draw is at most 1, and is never 0, which would pick the first item whatever its weight.
fn draws_for(seed: Int, shot: Int) -> (F64, F64) {
  var rng = random.stream(seed, shot)
  (1.0 - rng.float(), 1.0 - rng.float())
}

fn pick_amplitude(parts: [F64], locator: Locator, first: Size, count: Size, draw: F64) -> Size {
  require first + count <= parts.size / 2
  claim result < parts.size / 2
  claim if result < 1 << locator.layout.qubit_count() {
    not is_zero(parts, locator.layout.qubit_at, result)
  }

  weights = List.filled_by(count, at => {
    place = locator.place_of(first + at)
    squared_size(parts[2 * place], parts[2 * place + 1])
  })

  spec given = weights
  totals = running_totals(weights)
  at = pick(totals, draw)
  prove given[at] != 0.0 by { zero_adds_nothing(given[at], totals[max(at - 1, 0)]) }
  first + at
}

proof fn zero_adds_nothing(weight: F64, total: F64) {
  claim if weight == 0.0 and not total.is_nan() { weight + total <= total }
}

fn squared_size(re: F64, im: F64) -> F64 {
  claim if re == 0.0 and im == 0.0 { result == 0.0 }

  re * re + im * im
}

fn running_totals(take weights: List<F64>) -> List<F64> {
  claim result.size == old weights.size
  claim every at, weight in old weights {
    identical(result[at], if at == 0 { weight } else { weight + result[at - 1] })
  }

  for at in 1..weights.size { weights[at] += weights[at - 1] }
  weights
}

// Picks the item that takes the total up to the drawn share of the whole.
fn pick(totals: [F64], draw: F64) -> Size {
  require 0.0 < draw * totals[totals.size - 1] <= totals[totals.size - 1]
  claim result < totals.size
  claim not (totals[result] <= if result == 0 { 0.0 } else { totals[result - 1] })
  claim result == 0 or not totals[result - 1].is_nan()

  target = draw * totals[totals.size - 1]
  totals.partition_point(total => total < target)
}

// Does as `pick` for each draw. The searches run side by side, so they wait for memory together.
fn pick_each(totals: [F64], draws: [F64]) -> List<Int> {
  require totals.size.is_power_of_two()

  whole = totals[totals.size - 1]
  var picks = List.filled(draws.size, 0)
  for bit in reverse 0..totals.size.trailing_zeros() {
    for at, draw in draws {
      picks[at] += Int(totals[picks[at] + (1 << bit) - 1] < draw * whole) << bit
    }
  }

  picks
}

test "the most extreme draws pass over weights that are 0, or too small to scale up" {
  totals = running_totals([0.0, 5e-324, 1e-200, 0.0, 1e-200, 5e-324, 0.0, 0.0])
  draws = [F64.epsilon() / 2.0, 0.5, 1.0]
  expect draws.map(draw => pick(totals, draw)) == [2, 2, 4]
  expect pick_each(totals, draws) == [2, 2, 4]
}
