// What a caller can ask to read or measure, and what's refused.

// Within these limits, no square that matters can overflow or underflow.
const least_squared_norm = 1e-200
const most_squared_norm = 1e200

pub type Refusal =
  | no_such_qubit(Int)
  | repeated_qubit(Int)
  // This holds the state's squared norm.
  | bad_norm(F64)

pub Refusal is Shown {
  fn text(self) -> Text {
    match self {
      :no_such_qubit(qubit) => "qubit {qubit} isn't in the state"
      :repeated_qubit(qubit) => "qubit {qubit} is listed twice"
      :bad_norm(norm) => "the state's squared norm is {norm}, which isn't from 1e-200 to 1e200"
    }
  }
}

pub fn check_qubits(qubits: [Int], qubit_count: Size) fails Refusal {
  for at, qubit in qubits {
    if qubit < 0 or qubit >= qubit_count { fail :no_such_qubit(qubit) }
    if qubits[..at].has(qubit) { fail :repeated_qubit(qubit) }
  }
}

pub fn check_norm(squared_norm: F64) fails Refusal {
  if not (least_squared_norm <= squared_norm <= most_squared_norm) { fail :bad_norm(squared_norm) }
}
