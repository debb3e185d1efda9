// States and circuits for tests and the benchmark.
import math { tau }
import random { Rng }
import ../circuit/complex { Complex, one, zero }
import ../circuit/operation { Operation }
import ../circuit/request { Pauli, Term }
import ../gates
import ../planning/layout { Swap }
import ./plain

// Its norm is 1.
pub fn random_state(edit rng: Rng, qubit_count: Size) -> List<Complex> {
  var state = List.filled_by(1 << qubit_count, _ => {
    Complex { re: rng.float() - 0.5, im: rng.float() - 0.5 }
  })

  norm = state.sum(amplitude => amplitude.norm_squared()).sqrt()
  for edit amplitude in state { amplitude = amplitude / norm }
  state
}

// The engine takes each amplitude's real part followed by its imaginary part.
pub fn parts_of(amplitudes: [Complex]) -> List<F64> {
  amplitudes.flat_map(amplitude => [amplitude.re, amplitude.im])
}

pub fn amplitudes_of(parts: [F64]) -> List<Complex> {
  parts.chunks(2).map(two => Complex { re: two[0], im: two[1] })
}

// From none of the qubits to all of them, in any order.
pub fn some_qubits(edit rng: Rng, qubit_count: Size) -> List<Int> {
  var qubits = List.filled_by(qubit_count, qubit => qubit)
  rng.shuffle(edit qubits)
  qubits.truncate(rng.between(0, qubit_count))
  qubits
}

// At least one swap, with no position in two of them.
pub fn random_swaps(edit rng: Rng, qubit_count: Size) -> List<Swap> {
  require qubit_count >= 2

  var positions = List.filled_by(qubit_count, position => position)
  rng.shuffle(edit positions)
  positions[..2 * rng.between(1, qubit_count / 2)].chunks(2)
    .map(two => { Swap { low: min(two[0], two[1]), high: max(two[0], two[1]) } })
}

// Unitary gates of every kind, on any qubits, with up to three controls.
pub fn random_circuit(edit rng: Rng, qubit_count: Size, size: Size) -> List<Operation> {
  require qubit_count >= 1

  var qubits = List.filled_by(qubit_count, qubit => qubit)
  List.filled_by(size, _ => {
    rng.shuffle(edit qubits)
    bare = match rng.below(if qubit_count >= 2 { 8 } else { 5 }) {
      0 => gates.h(qubits[0])
      1 => gates.x(qubits[0])
      2 => gates.phase(qubits[0], tau * rng.float())
      3 => gates.rz(qubits[0], tau * rng.float())
      4 => gates.one_qubit(qubits[0], matrix_of<2>(random_turn(edit rng, 0)))
      5 => gates.swap(qubits[0], qubits[1])
      6 => {
        phases = [gates.rz(0, tau * rng.float()), gates.rzz(0, 1, tau * rng.float())]
        gates.two_qubit(qubits[0], qubits[1], matrix_of<4>(phases))
      }
      else => {
        entangler = random_turn(edit rng, 0) + random_turn(edit rng, 1) + [gates.cx(0, 1)]
        gates.two_qubit(qubits[0], qubits[1], matrix_of<4>(entangler))
      }
    }

    control_count = [0, 0, 0, 1, 1, 2, 3][rng.below(7)]
    bare.controlled_by(qubits[bare.gate.targets().size..].first_items(control_count))
  })
}

// The gates that have names, which are the ones that can share sweeps, on any qubits.
pub fn named_gates(edit rng: Rng, qubit_count: Size, size: Size) -> List<Operation> {
  require qubit_count >= 3

  var qubits = List.filled_by(qubit_count, qubit => qubit)
  List.filled_by(size, _ => {
    rng.shuffle(edit qubits)
    (first, second, angle) = (qubits[0], qubits[1], 2.0 * tau * rng.float())
    match rng.below(14) {
      0 => gates.h(first)
      1 => gates.x(first)
      2 => gates.y(first)
      3 => gates.rx(first, angle)
      4 => gates.ry(first, angle)
      5 => gates.rz(first, angle)
      6 | 7 => gates.rzz(first, second, angle)
      8 | 9 => gates.phase(first, angle).controlled_by([second])
      10 | 11 => gates.cx(first, second)
      12 => gates.cx(first, second).controlled_by([qubits[2]])
      else => gates.swap(first, second).controlled_by(qubits[2..2 + rng.below(2)])
    }
  })
}

fn random_turn(edit rng: Rng, qubit: Int) -> List<Operation> {
  [
    gates.rz(qubit, tau * rng.float()),
    gates.ry(qubit, tau * rng.float()),
    gates.phase(qubit, tau * rng.float()),
  ]
}

fn matrix_of<n>(operations: [Operation]) -> [[Complex; n]; n] {
  var matrix = [[zero; n]; n]
  for column in 0..n {
    var state = [zero; n]
    state[column] = one
    plain.run(edit state, operations)
    for row in 0..n { matrix[row][column] = state[row] }
  }

  matrix
}

// The quantum Fourier transform.
pub fn fourier(qubit_count: Size) -> List<Operation> {
  var operations = List<Operation>()
  for target in reverse 0..qubit_count {
    operations.push(gates.h(target))
    for control in reverse 0..target {
      angle = tau / F64(2 << (target - control))
      operations.push(gates.phase(target, angle).controlled_by([control]))
    }
  }

  for qubit in 0..qubit_count / 2 { operations.push(gates.swap(qubit, qubit_count - 1 - qubit)) }
  operations
}

// Each layer turns every qubit, and then entangles it with its neighbor.
pub fn layers(qubit_count: Size, depth: Size) -> List<Operation> {
  var layer = List.filled_by(qubit_count, qubit => gates.rx(qubit, 0.1 * F64(qubit + 1)))
  for qubit in 1..qubit_count { layer.push(gates.cx(qubit - 1, qubit)) }
  layer.repeat(depth)
}

// One time step of a spin chain in a transverse field.
pub fn spin_step(qubit_count: Size) -> List<Operation> {
  var operations = List<Operation>()
  for qubit in 1..qubit_count { operations.push(gates.rzz(qubit - 1, qubit, 0.2)) }
  for qubit in 0..qubit_count { operations.push(gates.rx(qubit, 0.3)) }
  operations
}

// Each layer has a Y and a Z rotation by random angles on each qubit, and then CX along the chain.
pub fn variational(edit rng: Rng, qubit_count: Size, depth: Size) -> List<Operation> {
  var operations = List<Operation>()
  for _ in 0..depth {
    for qubit in 0..qubit_count {
      operations.push(gates.ry(qubit, tau * rng.float()))
      operations.push(gates.rz(qubit, tau * rng.float()))
    }

    for qubit in 1..qubit_count { operations.push(gates.cx(qubit - 1, qubit)) }
  }

  operations
}

// Each layer pairs up the qubits at random, and has a random unitary gate on each pair.
pub fn random_pairs(edit rng: Rng, qubit_count: Size, depth: Size) -> List<Operation> {
  var operations = List<Operation>(), qubits = List.filled_by(qubit_count, qubit => qubit)
  for _ in 0..depth {
    rng.shuffle(edit qubits)
    for pair in 0..qubit_count / 2 {
      var pieces = List<Operation>()
      for _ in 0..4 {
        pieces.append(random_turn(edit rng, 0) + random_turn(edit rng, 1) + [gates.cx(0, 1)])
      }

      operations.push(gates.two_qubit(qubits[2 * pair], qubits[2 * pair + 1], matrix_of<4>(pieces)))
    }
  }

  operations
}

// The energy of the chain that `spin_step` moves.
pub fn spin_energy(qubit_count: Size) -> List<Term> {
  var terms = List<Term>()
  for qubit in 1..qubit_count {
    terms.push(Term { weight: 1.0, product: [:z(qubit - 1), :z(qubit)] })
  }

  for qubit in 0..qubit_count { terms.push(Term { weight: 1.5, product: [:x(qubit)] }) }
  terms
}

// Products of any length, on any qubits.
pub fn random_terms(edit rng: Rng, qubit_count: Size, size: Size) -> List<Term> {
  List.filled_by(size, _ => {
    qubits = some_qubits(edit rng, qubit_count)
    product = qubits.map(qubit => [Pauli.x(qubit), Pauli.y(qubit), Pauli.z(qubit)][rng.below(3)])
    Term { weight: rng.float() - 0.5, product }
  })
}
