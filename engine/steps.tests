import random
import ../gates
import ../reference/plain
import ../reference/samples

test need_of {
  gates.h(3)           => :one(3)
  gates.cx(5, 1)       => :one(1)
  gates.swap(4, 2)     => :two(4, 2)
  gates.cz(0, 1)       => :nothing
  gates.rzz(0, 1, 0.3) => :nothing
  gates.rx(2, 1e-300)  => :one(2)
}

test "a stage agrees with the plain simulator, for each size of block" (seed: u32) {
  var rng = random.new(seed)
  for qubit_count in 1..=6 {
    for low_count in 2..=6 {
      start = samples.random_state(edit rng, qubit_count)
      operations = samples.random_circuit(edit rng, qubit_count, 20).filter(operation => {
        every high in low_count..qubit_count { not need_of(operation).has(high) }
      })

      var parts = start.flat_map(amplitude => [amplitude.re, amplitude.im])
      numbers = List.filled_by(operations.size, number => Size(number))
      run_stage(edit parts, operations, numbers, Layout.new(qubit_count), low_count)
      found = parts.chunks(2).map(two => Complex { re: two[0], im: two[1] })
      expect plain.distance(found, plain.simulate(start, operations)) < 1e-14
    }
  }
}
