// What a caller can ask for, and what's refused.
import ../proofs/bit_facts { is_set }
import ./complex { Complex }
import ./limits { most_qubits }
import ./naming { BadQubit, add_qubits }

// Matrices are lists of rows. They don't have to be unitary.
pub type Matrix2 = [[Complex; 2]; 2]
pub type Matrix4 = [[Complex; 4]; 4]

pub type Gate =
  | one(Int, Matrix2)
  // The first qubit is bit 0 of a row's or a column's number, and the second is bit 1.
  | two(Int, Int, Matrix4)

// The gate acts only where all of the control qubits are 1.
pub data Operation { gate: Gate, controls: List<Int> = [] }

pub fn Operation.controlled_by(self, qubits: [Int]) -> Operation {
  Operation { gate: @gate, controls: @controls + qubits }
}

pub fn Gate.targets(self) -> List<Int> {
  match self {
    :one(target, _) => [target]
    :two(first, second, _) => [first, second]
  }
}

pub spec fn Operation.has_target(self, qubit: Int) -> Bool {
  match @gate {
    :one(target, _) => qubit == target
    :two(first, second, _) => qubit == first or qubit == second
  }
}

pub spec fn Operation.names(self, qubit: Int) -> Bool { @has_target(qubit) or @controls.has(qubit) }

// An operation needs its targets, unless its matrix is diagonal. It can change no other qubit.
pub spec fn Operation.needs(self, qubit: Int) -> Bool {
  @has_target(qubit) and match @gate {
    :one(_, matrix) => mixes(matrix)
    :two(_, _, matrix) => mixes(matrix)
  }
}

pub spec fn mixes<n>(matrix: [[Complex; n]; n]) -> Bool {
  any row in 0..n {
    any column in 0..n {
      row != column and (matrix[row][column].re != 0.0 or matrix[row][column].im != 0.0)
    }
  }
}

// Two such operations commute, since each is diagonal on any qubit that they share.
pub spec fn Operation.may_pass(self, other: Operation) -> Bool {
  every qubit: Int {
    not (@needs(qubit) and other.names(qubit)) and not (other.needs(qubit) and @names(qubit))
  }
}

pub spec fn Operation.is_within(self, qubit_count: Int) -> Bool {
  every qubit: Int { 0 <= qubit < qubit_count or not @names(qubit) }
}

// The operation's qubits are in the state, none is named twice, and its matrix is finite.
pub spec fn Operation.is_valid(self, qubit_count: Int) -> Bool {
  @is_within(qubit_count) and @names_none_twice() and match @gate {
    :one(_, matrix) => is_all_finite(matrix)
    :two(_, _, matrix) => is_all_finite(matrix)
  }
}

spec fn Operation.names_none_twice(self) -> Bool {
  @controls.all_distinct(qubit => qubit)
    and every control in @controls { not @has_target(control) }
    and not (@gate is :two(first, second, _) and first == second)
}

spec fn is_all_finite<n>(matrix: [[Complex; n]; n]) -> Bool {
  every row in matrix {
    every entry in row { entry.re.is_finite() and entry.im.is_finite() }
  }
}

// Only such gates may change places. Any others could take the state out of a float's range if they
// did, as when one that shrinks it is run twice before one that grows it.
pub fn Gate.is_nearly_unitary(self) -> Bool {
  match self {
    :one(_, matrix) => has_orthonormal_rows(matrix)
    :two(_, _, matrix) => has_orthonormal_rows(matrix)
  }
}

inline fn has_orthonormal_rows<n>(matrix: [[Complex; n]; n]) -> Bool {
  var error = 0.0
  for row in 0..n {
    for other in 0..=row {
      var product = Complex { re: if row == other { -1.0 } else { 0.0 } }
      for column in 0..n {
        product += matrix[row][column] * matrix[other][column].conjugate()
      }

      error += product.norm_squared()
    }
  }

  error < 1e-12
}

pub type Mistake = no_such_qubit(Int) | repeated_qubit(Int) | not_finite

pub fn mistake_for(bad: BadQubit) -> Mistake {
  match bad {
    :missing(qubit) => :no_such_qubit(qubit)
    :repeated(qubit) => :repeated_qubit(qubit)
  }
}

// `index` is the operation's place in its list, counting from 0.
pub data BadOperation { index: Size, mistake: Mistake }

pub BadOperation is Shown {
  fn text(self) -> Text {
    match @mistake {
      :no_such_qubit(qubit) => "operation {@index} names qubit {qubit}, which isn't in the state"
      :repeated_qubit(qubit) => "operation {@index} names qubit {qubit} twice"
      :not_finite => "operation {@index} has a matrix entry that isn't finite"
    }
  }
}

pub fn check_all(operations: [Operation], qubit_count: Size) fails BadOperation {
  require qubit_count <= most_qubits
  claim succeeds == every operation in operations { operation.is_valid(qubit_count) }

  for index, operation in operations {
    if operation.mistake(qubit_count) is some(mistake) { fail BadOperation { index, mistake } }
  }
}

// The targets and controls, with qubit q as the bit `1 << q`. The operation has to be checked
// first.
pub fn named_by(operation: Operation) -> Size {
  claim every qubit: Int { is_set(result, qubit) == operation.names(qubit) }

  var named: Size = match operation.gate {
    :one(target, _) => 1 << target
    :two(first, second, _) => (1 << first) | (1 << second)
  }

  for control in operation.controls { named |= 1 << control }
  named
}

fn Operation.mistake(self, qubit_count: Size) -> Mistake? {
  proved require qubit_count <= most_qubits
  claim (result is none) == @is_valid(qubit_count)

  @check_qubits(qubit_count) catch bad { return mistake_for(bad) }

  // One NaN, as from a bad angle, would spread through the whole state.
  is_finite = match @gate {
    :one(_, matrix) => matrix.all(row => row.all(entry => entry.is_finite()))
    :two(_, _, matrix) => matrix.all(row => row.all(entry => entry.is_finite()))
  }

  if is_finite { none } else { :not_finite }
}

fn Operation.check_qubits(self, qubit_count: Size) fails BadQubit {
  proved require qubit_count <= most_qubits
  claim succeeds == (@is_within(qubit_count) and @names_none_twice())

  prove match @gate {
    :one(target, _) => @names(target)
    :two(first, second, _) => @names(first) and @names(second)
  }

  var named = 0
  match @gate {
    :one(target, _) => add_qubits(edit named, [target], qubit_count)
    :two(first, second, _) => add_qubits(edit named, [first, second], qubit_count)
  }

  add_qubits(edit named, @controls, qubit_count)
}
