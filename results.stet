// Reads results from a state, and measures it. Qubits go by their original numbers, and none is
// moved.
part of qubits

// The sum of the amplitudes' squared sizes.
pub fn State.squared_norm(self) -> F64 { weights.squared_norm(@parts) }

// Every outcome's chance, in order of outcome. Bit 0 of an *outcome* is the first listed qubit's
// value, bit 1 is the second's, and so on.
pub fn State.chances(self, qubits: [Int]) -> List<F64> fails Refusal {
  check_qubits(qubits, @qubit_count())
  check_norm(@squared_norm())
  outcome_chances(@parts, @positions_of(qubits))
}

// Every qubit's own chance of being 1.
pub fn State.qubit_chances(self) -> List<F64> fails Refusal {
  check_norm(@squared_norm())

  // Half of the qubits have few enough outcomes for a small table.
  positions = List.filled_by(@qubit_count(), qubit => Int(@position_of(qubit)))
  half = positions.size / 2
  chances_of_one(@parts, positions[..half]) + chances_of_one(@parts, positions[half..])
}

// `values` has each term's product's value, without its weight, and `total` is their weighted sum.
pub data Expectation { values: List<F64>, total: F64 }

pub fn State.expectation(self, terms: [Term]) -> Expectation fails Refusal {
  check_terms(terms, @qubit_count())
  squared_norm = @squared_norm()
  check_norm(squared_norm)
  values = values_of(@parts, terms.map(term => Product.of(term.product, @order)), squared_norm)
  Expectation { total: math.exact_dot(terms.map(term => term.weight), values), values }
}

// Draws `count` outcomes independently by their chances, and leaves the state as it is.
pub fn State.shots(self, qubits: [Int], count: Int, seed: Int) -> List<Int> fails Refusal {
  check_qubits(qubits, @qubit_count())
  if count < 0 { fail :negative_shots(count) }
  check_norm(@squared_norm())
  draw_shots(@parts, @order, @locator, qubits, count, seed)
}

fn State.positions_of(self, qubits: [Int]) -> List<Int> { qubits.map(qubit => @position_of(qubit)) }
