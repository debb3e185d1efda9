import system { FakeStdout }

test "the flip spreads, and is never lost" {
  var state = State.zero(spin_count)
  _ = state.apply([gates.x(16)] + time_step())
  chances = state.qubit_chances()
  expect (chances.sum() - 1.0).abs() < 1e-14
  expect (chances[15] - F64(0.45).sin().powi(2)).abs() < 1e-14
}

test "the demo draws each step, and then its results and the counts" {
  var stdout = FakeStdout.new()
  code = with Console = edit stdout { main() }
  expect code == 0
  text = stdout.out.utf8_lossy()
  expect text.lines().size == step_count + 10
  expect text.starts_with("················██················\n")
  expect text.contains("The chance that it's at neither end is 0.947.\n")
  expect text.contains("finds it at spin 15:\n······························██··\n")
  expect text.ends_with("32 swaps in 16 passes moved 25,165,824 bytes.\n")
}
