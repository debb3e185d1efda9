// What a caller can ask for, and what's refused.
import ./complex { Complex }

// Matrices are lists of rows. They don't have to be unitary.
pub type Matrix2 = [[Complex; 2]; 2]
pub type Matrix4 = [[Complex; 4]; 4]

pub type Gate =
  | one(Int, Matrix2)
  // The first qubit is bit 0 of a row's or a column's number, and the second is bit 1.
  | two(Int, Int, Matrix4)

// The gate acts only where all of the control qubits are 1.
pub data Operation { gate: Gate, controls: List<Int> = [] }

pub fn Operation.controlled_by(self, qubits: [Int]) -> Operation {
  Operation { gate: @gate, controls: @controls + qubits }
}

pub fn Gate.targets(self) -> List<Int> {
  match self {
    :one(target, _) => [target]
    :two(first, second, _) => [first, second]
  }
}

// Only such gates may change places. Any others could take the state out of a float's range if they
// did, as when one that shrinks it is run twice before one that grows it.
pub fn Gate.is_nearly_unitary(self) -> Bool {
  match self {
    :one(_, matrix) => has_orthonormal_rows(matrix)
    :two(_, _, matrix) => has_orthonormal_rows(matrix)
  }
}

inline fn has_orthonormal_rows<n>(matrix: [[Complex; n]; n]) -> Bool {
  var error = 0.0
  for row in 0..n {
    for other in 0..=row {
      var product = Complex { re: if row == other { -1.0 } else { 0.0 } }
      for column in 0..n {
        product += matrix[row][column] * matrix[other][column].conjugate()
      }

      error += product.norm_squared()
    }
  }

  error < 1e-12
}

pub type Mistake = no_such_qubit(Int) | repeated_qubit(Int) | not_finite

// `index` is the operation's place in its list, counting from 0.
pub data BadOperation { index: Size, mistake: Mistake }

pub BadOperation is Shown {
  fn text(self) -> Text {
    match @mistake {
      :no_such_qubit(qubit) => "operation {@index} names qubit {qubit}, which isn't in the state"
      :repeated_qubit(qubit) => "operation {@index} names qubit {qubit} twice"
      :not_finite => "operation {@index} has a matrix entry that isn't finite"
    }
  }
}

pub fn check_all(operations: [Operation], qubit_count: Size) fails BadOperation {
  for index, operation in operations {
    if operation.mistake(qubit_count) is some(mistake) { fail BadOperation { index, mistake } }
  }
}

// The targets and controls, with qubit q as the bit `1 << q`. The operation has to be checked
// first.
pub fn named_by(operation: Operation) -> Size {
  var named: Size = 0
  operation.each_qubit(qubit => { named |= 1 << qubit })
  named
}

inline fn Operation.each_qubit<E>(self, visit: fn(Int) fails E) fails E {
  match @gate {
    :one(target, _) => visit(target)
    :two(first, second, _) => {
      visit(first)
      visit(second)
    }
  }

  for control in @controls { visit(control) }
}

fn Operation.mistake(self, qubit_count: Size) -> Mistake? {
  var named = 0
  @each_qubit(qubit => {
    if qubit < 0 or qubit >= qubit_count { fail Mistake.no_such_qubit(qubit) }
    if (named >> qubit) % 2 == 1 { fail Mistake.repeated_qubit(qubit) }
    named |= 1 << qubit
  }) catch mistake {
    return mistake
  }

  // One NaN, as from a bad angle, would spread through the whole state.
  is_finite = match @gate {
    :one(_, matrix) => matrix.all(row => row.all(entry => entry.is_finite()))
    :two(_, _, matrix) => matrix.all(row => row.all(entry => entry.is_finite()))
  }

  if is_finite { none } else { :not_finite }
}
