import ../../gates
import ../../planning/layout { Swap }

test need_of {
  gates.h(3)           => :one(3)
  gates.cx(5, 1)       => :one(1)
  gates.swap(4, 2)     => :two(4, 2)
  gates.cz(0, 1)       => :nothing
  gates.rzz(0, 1, 0.3) => :nothing
  gates.rx(2, 1e-300)  => :one(2)
}

test "skipping zeros leaves out just the unused qubits that are above the bottom" {
  // Qubits 0 and 4 are in use, and qubit 4 is in position 2. Position p is the bit `2 << p`.
  var layout = Layout.new(5), steps = List<Step>()
  layout.swap(Swap { low: 2, high: 4 })
  for operation in [gates.z(3), gates.h(4), gates.cx(2, 0), gates.cx(1, 0)] {
    add_steps(edit steps, operation, layout)
  }

  skip_zeros(edit steps, 1, 0b10001, layout)
  expect steps.map(step => step.pattern) == [
    Pattern { mask: 0b010000, value: 0b010000 },
    Pattern { mask: 0b111000, value: 0 },
    Pattern { mask: 0b110110, value: 0b000100 },
  ]
}
