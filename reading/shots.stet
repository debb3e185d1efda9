// Draws amplitudes by their squared sizes. A draw picks a *bin* of neighboring indexes from a
// table, and then one amplitude of that bin. Indexes are in the original order, so a seed draws the
// same ones wherever the qubits are.
import random
import ../engine/locator { Locator }
import ../planning/layout { Layout }
import ./chances { outcome_weights }
import ./outcomes { outcome_at }

// The table takes at most 16 MB, and twice that while it's made.
const most_table_qubits = 21
const least_bin_qubits = 4

const shots_per_job = 1024

pub fn draw_shots(
  parts: [F64],
  layout: Layout,
  locator: Locator,
  qubits: [Int],
  count: Size,
  seed: Int,
) -> List<Int> {
  bins = Bins.of(parts, layout)
  var shots = List.filled(count, 0)
  shots.parallel_chunks(shots_per_job, (start, edit job) => {
    for at in 0..job.size {
      job[at] = outcome_at(bins.draw(parts, locator, seed, start + at), qubits)
    }
  })

  shots
}

// A bin has `size` amplitudes. `totals` has the weight of each bin and all before it.
type Bins { size: Size, totals: List<F64> }

fn Bins.of(parts: [F64], layout: Layout) -> Bins {
  count = layout.qubit_count()
  inside = min(count, max(least_bin_qubits, count - most_table_qubits))
  positions = layout.position_of[inside..].map(position => Int(position))
  Bins { size: 1 << inside, totals: running_totals(outcome_weights(parts, positions)) }
}

// Each shot has its own stream of numbers, so it doesn't depend on the others, or on the cores.
fn Bins.draw(self, parts: [F64], locator: Locator, seed: Int, shot: Int) -> Size {
  var rng = random.stream(seed, shot)
  first = @size * pick(@totals, rng.float())
  weights = List.filled_by(@size, at => {
    place = locator.place_of(first + at)
    parts[2 * place] * parts[2 * place] + parts[2 * place + 1] * parts[2 * place + 1]
  })

  first + pick(running_totals(weights), rng.float())
}

fn running_totals(take weights: List<F64>) -> List<F64> {
  for at in 1..weights.size { weights[at] += weights[at - 1] }
  weights
}

// Picks the item that takes the total up to a target, for a `draw` from 0 to just under 1. The
// target is never 0, so an item whose weight is 0 or next to it isn't picked, even if it's first.
fn pick(totals: [F64], draw: F64) -> Size {
  target = (1.0 - draw) * totals[totals.size - 1]
  totals.partition_point(total => total < target)
}

test "the most extreme draws pass over weights that are 0, or too small to scale up" {
  totals = running_totals([0.0, 5e-324, 1e-200, 0.0, 2e-200, 5e-324, 0.0])
  expect pick(totals, 0.0) == 4 and pick(totals, 1.0 - F64.epsilon() / 2.0) == 2
}
