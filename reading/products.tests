import random
import ../reference/plain_results
import ../reference/samples

fn agrees_with_plain(seed: Int, qubit_count: Size, term_count: Size) -> Bool {
  var rng = random.new(seed)
  state = samples.random_state(edit rng, qubit_count)
  terms = samples.random_terms(edit rng, qubit_count, term_count)
  parts = samples.parts_of(state)
  products = terms.map(term => Product.of(term.product, Layout.new(qubit_count)))
  values = values_of(parts, products, 1.0, stretch_size: [32, 64][rng.below(2)])
  every at, term in terms {
    (values[at] - plain_results.value(state, term.product)).abs() < 1e-14
  }
}

test "values agree with the plain version over several groups of several bundles" {
  expect agrees_with_plain(each(0..8), 11, 20)
}

test "values agree with the plain version for more products than a group holds" {
  expect agrees_with_plain(1, 5, 2 * most_products + 1)
}

test "a chain of 26 qubits takes four reads" {
  products = samples.spin_energy(26).map(term => Product.of(term.product, Layout.new(26)))
  expect groups_of(products, 2 << stretch_positions).size == 4
}
