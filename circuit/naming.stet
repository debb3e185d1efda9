// The rule for the qubits that a caller names, in an operation, a term or any other list.
import ../proofs/bit_facts { is_set }
import ./limits { most_qubits }

pub type BadQubit = missing(Int) | repeated(Int)

// Each qubit is in the state, and none is listed twice.
pub spec fn are_valid(qubits: [Int], qubit_count: Int) -> Bool {
  every at, qubit in qubits {
    0 <= qubit < qubit_count and every earlier in 0..at { qubits[earlier] != qubit }
  }
}

// Adds each qubit q to `named` as the bit `1 << q`. It fails at the first that isn't in the state,
// or is in `named` already.
internal inline fn add_qubits(edit named: Int, qubits: [Int], qubit_count: Size) fails BadQubit {
  proved require qubit_count <= most_qubits
  claim succeeds
    == (are_valid(qubits, qubit_count) and every qubit in qubits { not is_set(old named, qubit) })
  claim if succeeds {
    every other: Int {
      is_set(named, other) == (qubits.has(other) or is_set(old named, other))
    }
  }

  for qubit in qubits {
    if qubit < 0 or qubit >= qubit_count { fail BadQubit.missing(qubit) }
    if ((named >> qubit) & 1) == 1 { fail BadQubit.repeated(qubit) }
    named |= 1 << qubit
  }
}

pub fn check_list(qubits: [Int], qubit_count: Size) fails BadQubit {
  require qubit_count <= most_qubits
  claim succeeds == are_valid(qubits, qubit_count)

  var named = 0
  add_qubits(edit named, qubits, qubit_count)
}
