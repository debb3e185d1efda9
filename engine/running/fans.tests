import random
import ../../circuit/operation { Operation }
import ../../gates
import ../../reference/plain
import ../../reference/samples
import ./pieces { Piece, add_pieces }
import ./blocks { run_steps }
import ./steps { need_of }

fn steps_for(operations: [Operation], qubit_count: Size) -> List<Step> {
  var pieces = List<Piece>(), steps = List<Step>()
  for operation in operations {
    add_pieces(edit pieces, operation, 0, (1 << qubit_count) - 1)
  }

  phases = pieces.filter_map(piece => if piece.kind is :phase(phase) { some(phase) } else { none })
  var phases_run: ProofOnly<List<Phase>> = proof_only([])
  add_phase_steps(edit steps, edit phases_run, phases, Layout.new(qubit_count))
  steps
}

test "fans agree with the plain simulator, in blocks of any size" (seed: u32) {
  var rng = random.new(seed)
  operations = samples.named_gates(edit rng, 9, 60).filter(is_phase)
  start = samples.random_state(edit rng, 9)
  var parts = samples.parts_of(start)
  run_steps(edit parts, steps_for(operations, 9), rng.between(7, 9))
  expect plain.distance(samples.amplitudes_of(parts), plain.simulate(start, operations)) < 1e-14
}

fn is_phase(operation: Operation) -> Bool { need_of(operation) is :nothing }

test "phases that share a qubit take one sweep, over half of the state" {
  operations = List.filled_by(25, control => gates.phase(25, 0.1).controlled_by([control]))
  expect steps_for(operations, 26).map(step => step.pattern)
    == [Pattern { mask: 2 << 25, value: 2 << 25 }]
}

test "a phase on each qubit takes one sweep in all, over the whole state" {
  expect steps_for(List.filled_by(26, qubit => gates.rz(qubit, 0.1)), 26).map(step => step.pattern)
    == [Pattern { mask: 0, value: 0 }]
}
