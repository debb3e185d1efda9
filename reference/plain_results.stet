// What reading and measuring should give, straight from their definitions, on a list in the
// original order. Its sums are exact. It must share no code with reading/.
import math { ExactSum }
import ../circuit/complex { Complex }
import ../circuit/request { Pauli }
import ../gates
import ./plain

pub fn squared_norm(state: [Complex]) -> F64 { overlap(state, state) }

// The real part of the inner product.
fn overlap(left: [Complex], right: [Complex]) -> F64 {
  var sum = ExactSum.new()
  for index, amplitude in left {
    sum.add_product(amplitude.re, right[index].re)
    sum.add_product(amplitude.im, right[index].im)
  }

  sum.value()
}

pub fn chances(state: [Complex], qubits: [Int]) -> List<F64> {
  var sizes = List.filled(1 << qubits.size, List<F64>())
  for index, amplitude in state {
    sizes[outcome_of(index, qubits)].push(amplitude.norm_squared())
  }

  total = squared_norm(state)
  sizes.map(list => math.exact_sum(list) / total)
}

pub fn collapsed(state: [Complex], qubits: [Int], outcome: Int) -> List<Complex> {
  kept = List.filled_by(state.size, index => {
    if outcome_of(index, qubits) == outcome { state[index] } else { Complex { re: 0.0 } }
  })

  factor = 1.0 / squared_norm(kept).sqrt()
  kept.map(amplitude => amplitude * factor)
}

fn outcome_of(index: Int, qubits: [Int]) -> Int {
  var outcome = 0
  for qubit in reverse qubits { outcome = 2 * outcome + (index >> qubit) % 2 }
  outcome
}

pub fn value(state: [Complex], product: [Pauli]) -> F64 {
  operations = product.map(factor => match factor {
    :x(qubit) => gates.x(qubit)
    :y(qubit) => gates.y(qubit)
    :z(qubit) => gates.z(qubit)
  })

  overlap(state, plain.simulate(state, operations)) / squared_norm(state)
}
