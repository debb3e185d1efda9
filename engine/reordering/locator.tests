import random
import ../../reference/samples

test "each bit of an index goes to its qubit's position" (seed: u32) {
  var rng = random.new(seed)
  qubit_count = rng.between(2, most_qubits)
  var layout = Layout.new(qubit_count)
  for _ in 0..3 {
    index = rng.below(1 << qubit_count)
    var place = 0
    for qubit, position in layout.position_of { place += (index >> qubit) % 2 * 2.pow(position) }
    expect Locator.new(layout).place_of(index) == place
    for pair in samples.random_swaps(edit rng, qubit_count) { layout.swap(pair) }
  }
}
