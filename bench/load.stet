// load [WORD]
//
// Times a student's ordinary runs, or just those whose names contain the word. Each circuit starts
// once from a fresh state, and once from a full one, in which no amplitude is 0.
import qubits { Operation, State }
import random
import qubits/gates
import ../reference/samples
import ./timing { time }

const qubit_count = 26

fn main() {
  var rng = random.new(1)
  circuits: List<(Text, List<Operation>)> = [
    ("spin chain", samples.spin_step(qubit_count).repeat(10)),
    ("fourier", samples.fourier(qubit_count)),
    ("variational", samples.variational(edit rng, qubit_count, 8)),
    ("random pairs", samples.random_pairs(edit rng, qubit_count, 10)),
  ]

  for (name, operations) in circuits {
    time_if_wanted("{name}, fresh", () => run(State.zero(qubit_count), operations))
    if is_wanted("{name}, full") {
      var state = full_state()
      time_if_wanted("{name}, full", () => {
        _ = state.run(operations)
        state.amplitude(5).re
      })
    }
  }

  time_if_wanted("steps, read by stored_parts", () => step_and_read(state => {
    state.stored_parts().sum(part => part * part)
  }))

  time_if_wanted("steps, read by amplitudes", () => step_and_read(state => {
    state.amplitudes().sum(amplitude => amplitude.norm_squared())
  }))

  time_if_wanted("steps, read by amplitude", () => step_and_read(state => {
    var total = 0.0
    for index in 0..1 << qubit_count { total += state.amplitude(index).norm_squared() }
    total
  }))

  time_if_wanted("sweep of 14 qubits", () => sweep(edit rng, 14, 2000))

  // These aren't the usual load, and show whether tuning for it has cost anything elsewhere.
  time_if_wanted("tiny: sweep of 3 qubits", () => sweep(edit rng, 3, 20_000))
  time_if_wanted("tiny: sweep of 10 qubits", () => sweep(edit rng, 10, 2000))
  time_if_wanted("tiny: a gate at a time on 12 qubits", () => {
    var state = State.zero(12)
    for count in 0..100_000 { _ = state.run([gates.ry(count % 12, 0.1)]) }
    state.amplitude(0).norm_squared()
  })

  time_if_wanted("unusual: any gates and controls on 24 qubits", () => {
    run(State.zero(24), samples.random_circuit(edit rng, 24, 1000))
  })

  time_if_wanted("unusual: 200,000 such gates on 11 qubits", () => {
    run(State.zero(11), samples.random_circuit(edit rng, 11, 1000).repeat(200))
  })
}

fn is_wanted(name: Str) -> Bool { Env.args().all(word => name.contains(word)) }

fn time_if_wanted<E>(name: Str, work: fn() -> F64 fails E) {
  if is_wanted(name) { time(name, () => work().to_fixed(13)) }
}

fn full_state() -> State {
  var state = State.zero(qubit_count)
  _ = state.run(List.filled_by(qubit_count, qubit => gates.ry(qubit, 1.0)))
  state
}

fn run(take state: State, operations: [Operation]) -> F64 {
  _ = state.run(operations)
  state.amplitude(5).re
}

fn step_and_read(read_all: fn(State) -> F64) -> F64 {
  var state = State.zero(qubit_count), total = 0.0
  for _ in 0..10 {
    _ = state.run(samples.spin_step(qubit_count))
    total += read_all(state)
  }

  total
}

fn sweep(edit rng: random.Rng, size: qubits.QubitCount, count: Size) -> F64 {
  var total = 0.0
  for _ in 0..count {
    total += run(State.zero(size), samples.variational(edit rng, size, 8))
  }

  total
}
