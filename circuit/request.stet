// What a caller can ask for besides operations, and what's refused. That covers readings,
// measurements and lists of busy qubits.
import ./naming { are_valid, check_list }
import ./operation { Mistake, mistake_for }

// X, Y or Z on a qubit.
pub type Pauli = x(Int) | y(Int) | z(Int)

pub fn Pauli.qubit(self) -> Int {
  match self {
    :x(qubit) | :y(qubit) | :z(qubit) => qubit
  }
}

// A real weight, times a product of factors on different qubits.
pub data Term { weight: F64, product: List<Pauli> }

// Within these limits, no square that matters can overflow or underflow.
const least_squared_norm = 1e-200
const most_squared_norm = 1e200

// A smaller chance is taken for rounding noise, which forcing would scale up into a whole state. A
// long circuit's noise can be larger.
pub const least_forced_chance = 1e-24

pub type Refusal =
  | no_such_qubit(Int)
  | repeated_qubit(Int)
  // This holds the term's place in its list, counting from 0.
  | bad_term(Size, Mistake)
  | negative_shots(Int)
  | no_such_outcome(Int)
  // This holds the forced outcome's chance.
  | too_unlikely(F64)
  // This holds the state's squared norm.
  | bad_norm(F64)

pub Refusal is Shown {
  fn text(self) -> Text {
    match self {
      :no_such_qubit(qubit) => "qubit {qubit} isn't in the state"
      :repeated_qubit(qubit) => "qubit {qubit} is listed twice"
      :bad_term(index, :no_such_qubit(qubit)) =>
        "term {index} names qubit {qubit}, which isn't in the state"
      :bad_term(index, :repeated_qubit(qubit)) => "term {index} names qubit {qubit} twice"
      :bad_term(index, :not_finite) => "term {index} has a weight that isn't finite"
      :negative_shots(count) => "the number of shots is {count}, which is negative"
      :no_such_outcome(outcome) => "outcome {outcome} is out of range for the listed qubits"
      :too_unlikely(chance) => "the forced outcome's chance is {chance}, which is below 1e-24"
      :bad_norm(norm) => "the state's squared norm is {norm}, which isn't from 1e-200 to 1e200"
    }
  }
}

pub spec fn Term.is_valid(self, qubit_count: Int) -> Bool {
  @weight.is_finite() and are_valid(@product.map(Pauli.qubit), qubit_count)
}

pub fn check_qubits(qubits: [Int], qubit_count: Size) fails Refusal {
  claim succeeds == are_valid(qubits, qubit_count)

  check_list(qubits, qubit_count) catch bad {
    match bad {
      :missing(qubit) => fail :no_such_qubit(qubit)
      :repeated(qubit) => fail :repeated_qubit(qubit)
    }
  }
}

pub fn check_terms(terms: [Term], qubit_count: Size) fails Refusal {
  claim succeeds == every term in terms { term.is_valid(qubit_count) }

  for index, term in terms {
    if not term.weight.is_finite() { fail :bad_term(index, :not_finite) }
    check_list(term.product.map(Pauli.qubit), qubit_count) catch bad {
      fail :bad_term(index, mistake_for(bad))
    }
  }
}

pub fn check_norm(squared_norm: F64) fails Refusal {
  if not (least_squared_norm <= squared_norm <= most_squared_norm) { fail :bad_norm(squared_norm) }
}
