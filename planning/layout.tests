import random
import ../circuit/limits { most_qubits }

fn share_no_position(swaps: [Swap]) -> Bool {
  Set.of(swaps.flat_map(pair => [pair.low, pair.high])).size == 2 * swaps.size
}

test "a qubit is followed through several swaps" {
  var layout = Layout.new(4)
  layout.swap(Swap { low: 0, high: 3 })
  layout.swap(Swap { low: 1, high: 3 })
  expect layout.qubit_at == [3, 0, 2, 1]
  expect layout.position_of == [1, 3, 2, 0]
}

test "separate swaps are undone in one round" {
  swaps: List<Swap> = [Swap { low: 0, high: 3 }, Swap { low: 1, high: 2 }]
  var layout = Layout.new(5)
  for pair in swaps { layout.swap(pair) }
  [first, second] = layout.restore()
  expect first.is_empty() and second == swaps
}

test "every order of six qubits is undone in two rounds, by the fewest swaps" {
  for number in 0..720 {
    var layout = Layout.new(6), digits = number
    for high in 1..6 {
      low = digits % (high + 1)
      digits /= high + 1
      if low < high { layout.swap(Swap { low, high }) }
    }

    var order = copy layout.qubit_at
    fewest = 6 - layout.cycles().size
    rounds = layout.restore()
    for round in rounds {
      expect share_no_position(round)
      for pair in round { order.swap(pair.low, pair.high) }
    }

    expect order == [0, 1, 2, 3, 4, 5] and layout.qubit_at == order
    expect rounds[0].size + rounds[1].size == fewest
  }
}

test "neither round of restoring uses a position twice, for any number of qubits" (seed: u32) {
  var rng = random.new(seed), layout = Layout.new(rng.between(2, most_qubits))
  for high in 1..layout.qubit_count() {
    low = rng.below(high + 1)
    if low < high { layout.swap(Swap { low, high }) }
  }

  expect layout.restore().all(round => share_no_position(round))
}
