import random
import ../../reference/samples

// Makes one swap at a time, into a new list.
fn plain_swap(items: [Int], swaps: [Swap]) -> List<Int> {
  var swapped = copy items
  for pair in swaps {
    (low, high) = (2.pow(pair.low), 2.pow(pair.high))
    swapped = List.filled_by(items.size, at => {
      swapped[at + (at / low % 2 - at / high % 2) * (high - low)]
    })
  }

  swapped
}

// Every part is different, and the first few would be changed by arithmetic or by rounding.
fn odd_parts(qubit_count: Size) -> List<F64> {
  odd = [F64.max_value(), 0.0, -0.0, 0.0 / 0.0, F64.infinity(), F64.from_bits(1)]
  var rng = random.new(qubit_count)
  List.filled_by(2 << qubit_count, at => odd.get(at) else F64.from_bits(rng.next()))
}

fn check_swaps(qubit_count: Size, swaps: [Swap], reorder: fn(edit [F64]) -> Size) {
  var parts = odd_parts(qubit_count)
  original = parts.map(part => part.bits())
  sources = plain_swap(List.filled_by(1 << qubit_count, at => at), swaps)
  var displaced = 0
  for at, source in sources { displaced += Int(at != source) }

  expect reorder(edit parts) == displaced
  expect parts.map(part => part.bits())
    == List.filled_by(parts.size, at => original[2 * sources[at / 2] + at % 2])

  expect reorder(edit parts) == displaced
  expect parts.map(part => part.bits()) == original
}

// Every way to pair up some of these positions, which are in rising order.
fn pairings(positions: [Size]) -> List<List<Swap>> {
  low = positions.first() else return [[]]
  var found = pairings(positions[1..])
  for high in positions[1..] {
    for rest in pairings(positions[1..].filter(position => position != high)) {
      found.push(rest + [Swap { low, high }])
    }
  }

  found
}

expect pairings([0, 1, 2, 3, 4, 5, 6]).size == 232

test "every set of swaps on up to seven qubits moves each bit intact, and undoes itself" {
  qubit_count = each(0..8)
  sizes = PassSizes { tile_bits: each(1, 3, 10), least_section: each(1, 32, 128) }
  for swaps in pairings(List.filled_by(qubit_count, position => Size(position))) {
    check_swaps(qubit_count, swaps, (edit parts) => swap_in_sizes(edit parts, swaps, sizes))
  }
}

test "random swaps on a state of several full tiles" (seed: u32) {
  var rng = random.new(seed)
  swaps = samples.random_swaps(edit rng, 13)
  check_swaps(13, swaps, (edit parts) => swap_positions(edit parts, swaps))
}

expect not are_separate([Swap { low: 0, high: 2 }, Swap { low: 1, high: 2 }], 8)
expect not are_separate([Swap { low: 0, high: 3 }], 8)
