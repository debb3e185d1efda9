import math { pi }
import random
import ../../gates
import ../../reference/plain
import ../../reference/samples

fn members(qubits: Qubits) -> List<Int> {
  List.filled_by(4, qubit => qubit).filter(qubit => (qubits >> qubit) % 2 == 1)
}

// What a piece means, as gates for the plain simulator.
fn meaning(piece: Piece, whole: Operation) -> List<Operation> {
  target = piece.changes.trailing_zeros()
  match piece.kind {
    :whole(_) => [whole]
    :flip => [gates.x(target).controlled_by(members(piece.reads))]
    :turn(turn, factor, is_flipped) => {
      across = if turn.is_imaginary { factor * Complex { re: 0.0, im: 1.0 } } else { factor }
      turned = gates.one_qubit(target, [[factor, across * turn.up], [across * turn.down, factor]])
      if is_flipped { [turned, gates.x(target)] } else { [turned] }
    }
    :phase(Phase { first, second, factors: [a, b, c, d] }) => {
      if second == 0 {
        return [gates.one_qubit(first.trailing_zeros(), [[a, zero], [zero, b]])]
      }

      [
        gates.two_qubit(first.trailing_zeros(), second.trailing_zeros(), [
          [a, zero, zero, zero],
          [zero, b, zero, zero],
          [zero, zero, c, zero],
          [zero, zero, zero, d],
        ]),
      ]
    }
  }
}

fn pieces_of(operation: Operation) -> List<Piece> {
  var pieces = List<Piece>()
  add_pieces(edit pieces, operation, 0, 0b1111)
  pieces
}

fn check_pieces(operation: Operation) {
  var rng = random.new(1)
  start = samples.random_state(edit rng, 4)
  found = plain.simulate(start, pieces_of(operation).flat_map(piece => meaning(piece, operation)))
  expect plain.distance(found, plain.simulate(start, [operation])) < 2e-15
}

test "the pieces of any gate add up to it" (seed: u32) {
  var rng = random.new(seed)
  for operation in samples.random_circuit(edit rng, 4, 30) { check_pieces(operation) }
}

test "the pieces of a rotation by an awkward angle add up to it" {
  angle = each(0.0, 1e-320, 1e-170, 1e-9, pi / 2.0, pi - 1e-9, pi, -pi, 2.0 * pi, 1e15)
  check_pieces(each(gates.rx(1, angle), gates.ry(1, angle), gates.rz(1, angle)))
}

test "the pieces of a gate that isn't unitary add up to it" {
  entries = [zero, one, Complex { re: -0.6, im: 0.3 }, Complex { re: 1e-322, im: 2e-323 }]
  for number in 0..256 {
    [a, b, c, d] = [1, 4, 16, 64].map(place => entries[number / place % 4]) else panic("four")
    check_pieces(gates.one_qubit(2, [[a, b], [c, d]]))
  }
}

fn kinds_of(operation: Operation) -> Text {
  names = pieces_of(operation).map(piece => match piece.kind {
    :phase(_) => "phase"
    :turn(_, _, _) => "turn"
    :flip => "flip"
    :whole(_) => "whole"
  })

  names.join(" ")
}

const tilted = [
  [one * 0.6, Complex { re: 0.48, im: 0.64 }],
  [Complex { re: -0.48, im: 0.64 }, one * 0.6],
]

test kinds_of {
  gates.ry(0, 0.3)                                => "turn"
  gates.h(0)                                      => "turn phase"
  gates.rx(0, 0.3)                                => "turn"
  gates.one_qubit(0, tilted)                      => "phase turn phase"
  gates.rzz(0, 1, 0.3)                            => "phase"
  gates.cz(0, 1)                                  => "phase"
  gates.swap(0, 1)                                => "flip flip flip"
  gates.h(0).controlled_by([1])                   => "whole"
  gates.one_qubit(0, [[one, zero], [zero, zero]]) => "whole"
  gates.one_qubit(0, [[one * 1e200, one], [one, one]]) => "whole"
}
