import random
import ../reference/samples

// The parts are whole numbers, so every sum is exact.
test "each amplitude counts once toward its outcome, with any size of stretch" (seed: u32) {
  var rng = random.new(seed)
  count = rng.between(0, 10)
  parts = List.filled_by(2 << count, _ => F64(rng.between(1, 1000)))
  rising = samples.some_qubits(edit rng, count).sorted()
  var expected = List.filled(1 << rising.size, 0.0)
  for at, part in parts { expected[outcome_at(at / 2, rising)] += part * part }
  for most_inner in [0, 1, 3] { expect rising_weights(parts, rising, most_inner) == expected }
}

test "a table of several chunks is put in order of outcome" {
  parts = List.filled_by(2 << 13, at => F64(at))
  positions = List.filled_by(13, at => 5 * at % 13)
  total = parts.sum(part => part * part)
  var expected = List.filled(1 << 13, 0.0)
  for at, part in parts { expected[outcome_at(at / 2, positions)] += part * part }
  expect outcome_chances(parts, positions) == expected.map(weight => weight / total)
}
