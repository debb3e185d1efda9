// Reads results from a state, and measures it. Qubits go by their original numbers, and none is
// moved.
part of qubits

// The sum of the amplitudes' squared sizes.
pub fn State.squared_norm(self) -> F64 { weights.squared_norm(@parts) }

// Every outcome's chance, in order of outcome. Bit 0 of an *outcome* is the first listed qubit's
// value, bit 1 is the second's, and so on.
pub fn State.chances(self, qubits: [Int]) -> List<F64> fails Refusal {
  claim succeeds == (are_valid(qubits, @qubit_count()) and @is_readable())
  claim before outcome_chances(_, positions) { @are_at(qubits, positions) }

  check_qubits(qubits, @qubit_count())
  check_norm(@squared_norm())
  outcome_chances(@parts, @positions_of(qubits))
}

// Every qubit's own chance of being 1.
pub fn State.qubit_chances(self) -> List<F64> fails Refusal {
  claim succeeds == @is_readable()
  claim if succeeds {
    result.size == @qubit_count() and every qubit, chance in result { @was_read_for(qubit, chance) }
  }

  check_norm(@squared_norm())

  // Half of the qubits have few enough outcomes for a small table.
  positions = @positions_of(List.filled_by(@qubit_count(), qubit => qubit))
  half = positions.size / 2
  chances_of_one(@parts, positions[..half]) + chances_of_one(@parts, positions[half..])
}

// `values` has each term's product's value, without its weight, and `total` is their weighted sum.
pub data Expectation { values: List<F64>, total: F64 }

pub fn State.expectation(self, terms: [Term]) -> Expectation fails Refusal {
  claim succeeds == (@is_readable() and every term in terms { term.is_valid(@qubit_count()) })

  // Each value is what the stored amplitudes added up to, for the positions of its term's qubits.
  claim if succeeds {
    last values_of(parts, given, _, _) returned found
      and identical(parts, @parts)
      and identical(found, result.values)
      and given.size == terms.size
      and every at, term in terms { given[at].is_for(term.product, @order.qubit_at) }
  }

  check_terms(terms, @qubit_count())
  squared_norm = @squared_norm()
  check_norm(squared_norm)
  values = values_of(@parts, terms.map(term => Product.of(term.product, @order)), squared_norm)
  Expectation { total: math.exact_dot(terms.map(term => term.weight), values), values }
}

// Draws `count` outcomes independently by their chances, and leaves the state as it is.
pub fn State.shots(self, qubits: [Int], count: Int, seed: Int) -> List<Int> fails Refusal {
  claim succeeds == (are_valid(qubits, @qubit_count()) and count >= 0 and @is_readable())
  claim if succeeds {
    result.size == count and every shot in result { @can_give(qubits, shot) }
  }

  check_qubits(qubits, @qubit_count())
  if count < 0 { fail :negative_shots(count) }
  check_norm(@squared_norm())
  draw_shots(@parts, @order, @locator, qubits, count, seed)
}

// `chance` is what the outcome had before it was measured.
pub data Measurement { outcome: Int, chance: F64 }

// Draws the outcome that a single shot with this seed would. The amplitudes that disagree with it
// become 0, and the rest are scaled to norm 1.
pub fn State.measure(edit self, qubits: [Int], seed: Int) -> Measurement fails Refusal {
  claim succeeds == (are_valid(qubits, @qubit_count()) and (old self).is_readable())
  claim if fails { identical(self, old self) }
  claim if succeeds { (old self).shots(qubits, 1, seed) == [result.outcome] }
  claim if succeeds {
    (old self).can_give(qubits, result.outcome)
      and every other: Int { other == result.outcome or not @can_give(qubits, other) }
  }

  claim if succeeds {
    @is_collapse_of(
      old self,
      qubits,
      result.outcome,
      (old self).weight_of(qubits, result.outcome).sqrt(),
    )
  }

  outcome = @shots(qubits, 1, seed)[0]
  @settle_on(qubits, outcome, @squared_norm(), is_forced: false)
}

// Measures with no draw.
pub fn State.force(edit self, qubits: [Int], outcome: Int) -> Measurement fails Refusal {
  claim succeeds
    == (are_valid(qubits, @qubit_count())
      and 0 <= outcome < 1 << qubits.size
      and (old self).is_readable()
      and not (chance_of((old self).weight_of(qubits, outcome), (old self).squared_norm()) < 1e-24))
  claim if fails { identical(self, old self) }
  claim if succeeds { result.outcome == outcome }
  claim if succeeds {
    @is_collapse_of(
      old self,
      qubits,
      result.outcome,
      (old self).weight_of(qubits, result.outcome).sqrt(),
    )
  }

  check_qubits(qubits, @qubit_count())
  if outcome < 0 or outcome >= 1 << qubits.size { fail :no_such_outcome(outcome) }
  squared_norm = @squared_norm()
  check_norm(squared_norm)
  @settle_on(qubits, outcome, squared_norm, is_forced: true)
}

// An outcome that was drawn is accepted however unlikely it was.
fn State.settle_on(
  edit self,
  qubits: [Int],
  outcome: Int,
  squared_norm: F64,
  is_forced: Bool,
) -> Measurement fails Refusal {
  proved require are_valid(qubits, @qubit_count()) and 0 <= outcome < 1 << qubits.size

  weight = @weight_of(qubits, outcome)
  chance = chance_of(weight, squared_norm)
  if is_forced and chance < least_forced_chance { fail :too_unlikely(chance) }
  @collapse(qubits, outcome, weight.sqrt())
  Measurement { outcome, chance }
}

fn State.weight_of(self, qubits: [Int], outcome: Int) -> F64 {
  claim before pattern_of(given, positions) { given == outcome and @are_at(qubits, positions) }

  weight_of(@parts, pattern_of(outcome, @positions_of(qubits)))
}

fn State.collapse(edit self, qubits: [Int], outcome: Int, norm: F64) {
  proved require are_valid(qubits, @qubit_count()) and 0 <= outcome < 1 << qubits.size
  claim @is_collapse_of(old self, qubits, outcome, norm)
  claim every other: Int { other == outcome or not @can_give(qubits, other) }

  collapse(edit @parts, pattern_of(outcome, @positions_of(qubits)), norm)
  proof pigeonhole_in_range(qubits, qubit => qubit, 0, @qubit_count())
  prove every index in 0..1 << @qubit_count() {
    agrees(index, qubits, outcome) or @recorded(index) == (some(0.0), some(0.0))
  }
}

// The two sums are rounded separately, so the part could come out just above the whole.
fn chance_of(weight: F64, squared_norm: F64) -> F64 { min(weight / squared_norm, 1.0) }

fn State.positions_of(self, qubits: [Int]) -> List<Int> {
  claim @are_at(qubits, result)

  qubits.map(qubit => @position_of(qubit))
}
