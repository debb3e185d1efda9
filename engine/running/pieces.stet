// Breaks operations into *pieces*, which are simple enough for several to share one sweep over a
// block. Most gates on one qubit are a turn between two phases.
import ../../circuit/complex { Complex, one, zero }
import ../../circuit/operation { Matrix2, Matrix4, Operation, mixes, named_by }
import ../../planning/planner { Qubits }
import ../../proofs/bit_facts { count_of_a_union, is_set, is_subset, subset_by_bits }
import ./steps { is_diagonal }
import ./sweeps { Turn }

// A diagonal gate on one or two qubits. `first` is bit 0 of a factor's number, and `second` is bit
// 1, or is empty.
pub data Phase { first: Qubits, second: Qubits = 0, factors: [Complex; 4] }

pub fn Phase.qubits(self) -> Qubits { @first | @second }

// The factor for amplitudes in which just these qubits are 1.
pub inline fn Phase.factor_at(self, ones: Qubits) -> Complex {
  @factors[Int((ones & @first) != 0) + 2 * Int((ones & @second) != 0)]
}

pub type Kind =
  | phase(Phase)
  // The turn, and then the factor. If the Bool is true, an X gate follows too.
  | turn(Turn, Complex, Bool)
  // An X gate, with at most two controls.
  | flip
  // Any other operation, by its number. It gets a sweep of its own.
  | whole(Size)

// Two pieces can change places unless one of them changes a qubit that the other changes or reads.
pub data Piece { changes: Qubits, reads: Qubits, kind: Kind }

pub spec fn Piece.names(self, qubit: Int) -> Bool {
  is_set(@changes, qubit) or is_set(@reads, qubit)
}

pub spec fn Piece.conflicts_with(self, other: Piece) -> Bool {
  any qubit: Int {
    (is_set(@changes, qubit) and other.names(qubit))
      or (is_set(other.changes, qubit) and @names(qubit))
  }
}

pub spec fn Piece.is_phase(self, phase: Phase) -> Bool {
  @kind is :phase(own) and identical(own, phase)
}

pub spec fn Phase.is_valid(self, all: Qubits) -> Bool {
  @first != 0 and is_subset(@first | @second, all)
}

// What the scheduler relies on. `all` has the state's qubits.
pub spec fn Piece.is_valid(self, all: Qubits) -> Bool {
  is_subset(@changes, all) and is_subset(@reads, all) and match @kind {
    :phase(phase) => @changes == 0 and @reads == phase.first | phase.second and phase.first != 0
    :flip => @changes != 0 and (@changes | @reads).count_ones() <= 3
    :turn(_, _, _) | :whole(_) => @changes != 0 and @changes.count_ones() <= 2
  }
}

// `pieces` is `before`, followed by valid pieces.
spec fn adds_valid(pieces: [Piece], before: [Piece], all: Qubits) -> Bool {
  before.size <= pieces.size and every at, piece in pieces {
    if at < before.size { identical(piece, before[at]) } else { piece.is_valid(all) }
  }
}

// A piece that stands for a whole operation changes every qubit that the operation needs.
pub spec fn Piece.stands_for(self, number: Int, operation: Operation) -> Bool {
  :whole(own) = @kind else return true
  own == number and every qubit: Int { is_set(@changes, qubit) or not operation.needs(qubit) }
}

pub spec fn are_from(pieces: [Piece], operations: [Operation]) -> Bool {
  every piece in pieces {
    if piece.kind is :whole(number) {
      number < operations.size and piece.stands_for(number, operations[number])
    }
  }
}

spec fn adds_no_whole(pieces: [Piece], before: [Piece]) -> Bool {
  every at in before.size..pieces.size { pieces[at].kind is not :whole(_) }
}

pub spec fn any_changes(pieces: [Piece], qubit: Int) -> Bool {
  any piece in pieces { is_set(piece.changes, qubit) }
}

pub fn Piece.of(phase: Phase) -> Piece {
  Piece { changes: 0, reads: phase.qubits(), kind: :phase(phase) }
}

fn flip(target: Qubits, controls: Qubits) -> Piece {
  Piece { changes: target, reads: controls, kind: :flip }
}

const most_flip_controls = 2

pub fn add_pieces(edit pieces: List<Piece>, operation: Operation, number: Size, all: Qubits) {
  claim adds_valid(pieces, old pieces, all)
  claim every at in old pieces.size..pieces.size { pieces[at].stands_for(number, operation) }
  claim every qubit: Int { any_changes(pieces, qubit) or not operation.needs(qubit) }

  named = named_by(operation)
  if (named & ~all) != 0 { panic("an operation has to be checked first") }
  prove is_subset(named, all)
  prove every qubit in 0..63 { is_subset(1 << qubit, named) or not operation.names(qubit) } by {
    if operation.names(qubit) { subset_by_bits(1 << qubit, named) }
  }

  is_unitary = operation.gate.is_nearly_unitary()
  (targets, is_added) = match operation.gate {
    :one(target, matrix) => {
      (1 << target, is_unitary and add_one(edit pieces, 1 << target, named, matrix))
    }
    :two(first, second, matrix) => {
      is_added = is_unitary and add_two(edit pieces, 1 << first, 1 << second, named, matrix)
      ((1 << first) | (1 << second), is_added)
    }
  }

  if is_added { return }

  // A gate that isn't unitary is said to read every qubit, so that it keeps its place.
  reads = (if is_unitary { named } else { all }) & ~targets
  prove targets.count_ones() <= 2
  prove is_subset(reads, all)
  pieces.push(Piece { changes: targets, reads, kind: :whole(number) })
}

// Returns false, and adds nothing, if the gate has to stay whole.
fn add_one(edit pieces: List<Piece>, target: Qubits, named: Qubits, matrix: Matrix2) -> Bool {
  proved require target.count_ones() == 1 and is_subset(target, named)
  claim adds_valid(pieces, old pieces, named) and adds_no_whole(pieces, old pieces)
  claim if result and mixes(matrix) {
    any piece in pieces { piece.changes == target }
  }

  controls = named & ~target
  if is_diagonal(matrix) {
    (at_zero, at_one) = (matrix[0][0], matrix[1][1])
    if controls.count_ones() > 1 { return false }
    factors = if controls == 0 { [at_zero, at_one, one, one] } else { [one, one, at_zero, at_one] }
    pieces.push(Piece.of(Phase { first: target, second: controls, factors }))
    return true
  }

  if matrix == [[zero, one], [one, zero]] and controls.count_ones() <= most_flip_controls {
    pieces.push(flip(target, controls))
    return true
  }

  controls == 0 and add_turn(edit pieces, target, matrix)
}

const swap_matrix = [
  [one, zero, zero, zero],
  [zero, zero, one, zero],
  [zero, one, zero, zero],
  [zero, zero, zero, one],
]

// Returns false, and adds nothing, if the gate has to stay whole.
fn add_two(
  edit pieces: List<Piece>,
  first: Qubits,
  second: Qubits,
  named: Qubits,
  matrix: Matrix4,
) -> Bool {
  proved require first.count_ones() == 1 == second.count_ones() and is_subset(first | second, named)
  claim adds_valid(pieces, old pieces, named) and adds_no_whole(pieces, old pieces)
  claim if result and mixes(matrix) {
    (any piece in pieces { piece.changes == first })
      and any piece in pieces { piece.changes == second }
  }

  controls = named & ~(first | second)
  factors = [matrix[0][0], matrix[1][1], matrix[2][2], matrix[3][3]]
  if controls == 0 and is_diagonal(matrix) {
    pieces.push(Piece.of(Phase { first, second, factors }))
    return true
  }

  if controls.count_ones() >= most_flip_controls or matrix != swap_matrix { return false }
  proof count_of_a_union(first, second)
  proof count_of_a_union(first, controls)
  proof count_of_a_union(second, first | controls)
  prove flip(first, second).is_valid(named)
  prove flip(second, first | controls).is_valid(named)
  pieces.extend([flip(first, second), flip(second, first | controls), flip(first, second)])
  true
}

// A unitary matrix is off by about this much after a few roundings.
const rounding = 1e-15

// Dividing each row by its diagonal entry leaves [[1, up], [down, 1]]. That's safe for a unitary
// matrix, once its larger entries have been flipped onto the diagonal.
fn add_turn(edit pieces: List<Piece>, target: Qubits, matrix: Matrix2) -> Bool {
  proved require target.count_ones() == 1
  claim adds_valid(pieces, old pieces, target) and adds_no_whole(pieces, old pieces)
  claim if result {
    any piece in pieces { piece.changes == target }
  }

  prove target != 0
    and is_subset(target, target)
    and is_subset(0, target)
    and (target | 0) == target
  is_flipped = matrix[0][0].norm_squared() < matrix[0][1].norm_squared()
  (top, bottom) = if is_flipped { (matrix[1], matrix[0]) } else { (matrix[0], matrix[1]) }
  (up, down) = (divide(top[1], top[0]), divide(bottom[0], bottom[1]))

  (before, turn) = as_turn(up, down) else return false
  after = divide(divide(bottom[1], before), top[0])
  if before != one {
    pieces.push(Piece.of(Phase { first: target, factors: [one, before, one, one] }))
  }

  pieces.push(Piece { changes: target, reads: 0, kind: :turn(turn, top[0], is_flipped) })
  if bottom[1] != top[0] or before != one {
    factors = if is_flipped { [after, one, one, one] } else { [one, after, one, one] }
    pieces.push(Piece.of(Phase { first: target, factors }))
  }

  true
}

// Returns a phase and a turn. The phase, the turn and the phase's inverse make [[1, up], [down,
// 1]].
fn as_turn(up: Complex, down: Complex) -> (Complex, Turn)? {
  if up.im == 0.0 and down.im == 0.0 { return (one, Turn { up: up.re, down: down.re }) }
  if up.re == 0.0 and down.re == 0.0 {
    return (one, Turn { up: up.im, down: down.im, is_imaginary: true })
  }

  size = up.re.hypot(up.im)
  if size == 0.0 { return none }
  phase = up / size
  real_down = down * phase
  if real_down.im.abs() > rounding * real_down.re.abs() { return none }
  (phase, Turn { up: size, down: real_down.re })
}

fn divide(top: Complex, bottom: Complex) -> Complex {
  top * bottom.conjugate() / bottom.norm_squared()
}
