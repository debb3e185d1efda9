// bench QUBITS [LOW_COUNT]
//
// Times three circuits, with this package and with the plain simulator. LOW_COUNT limits the cores
// that the gates can use, so to compare reordering with none, set STET_CORES=1 for both.
import cores
import io
import qubits { LowCount, Operation, QubitCount, State }
import random
import ../engine/running/stages { most_cores_for_gates }
import ../reference/plain
import ../reference/samples

fn main() -> u8 {
  (qubit_count, low_count) =
    read_arguments() else return io.report(2, "usage: bench QUBITS [LOW_COUNT]")

  usable = min(cores.count(), most_cores_for_gates(qubit_count, low_count))
  Console.print("cores: {cores.count()}, of which the gates can use {usable}")

  var rng = random.new(1)
  compare("fourier", samples.fourier(qubit_count), qubit_count, low_count)
  compare("layers", samples.layers(qubit_count, 4), qubit_count, low_count)
  compare("random", samples.random_circuit(edit rng, qubit_count, 200), qubit_count, low_count)
  0
}

fn read_arguments() -> (QubitCount, LowCount)? {
  (qubit_count, low_count) = match Env.args().map(argument => argument.to_int()) {
    [some(count)] => (count, qubits.low_count_for(max(count, 0)))
    [some(count), some(low)] => (count, low)
    else => return none
  }

  if qubit_count < 1 { return none }
  (try QubitCount.of(qubit_count), try LowCount.of(low_count))
}

fn compare(name: Str, operations: [Operation], qubit_count: QubitCount, low_count: LowCount) {
  var rng = random.new(2), expected = samples.random_state(edit rng, qubit_count)
  var state = State.of(expected)

  start = Clock.monotonic()
  counts = state.run(operations, low_count)
  middle = Clock.monotonic()
  plain.run(edit expected, operations)
  end = Clock.monotonic()

  Console.print("{name}: {operations.size} operations")
  Console.print("  {(middle - start).ms()} ms, against {(end - middle).ms()} ms plain on one core")
  Console.print("  {counts.passes} passes moved {counts.bytes_moved().with_commas()} bytes")
  Console.print("  the states are {plain.distance(state.amplitudes(), expected)} apart")
}
