// Tests reading and measuring as the package's users see them.
import math { pi }
import qubits { Complex, Expectation, Measurement, Pauli, Refusal, State, Term }
import random { Rng }
import qubits/gates
import ../../reference/plain
import ../../reference/plain_results
import ../../reference/samples
import ./helpers { has_its_one_at, positions, snapshot }

// The amplitudes 1, 2i, -3 and 4.
fn small() -> State { State.from_parts([1.0, 0.0, 0.0, 2.0, -3.0, 0.0, 4.0, 0.0]) }

// Qubits 0 and 19 are both 0 or both 1, and qubit 19 has been moved.
fn bell() -> State {
  var state = State.zero(20)
  _ = state.apply([gates.h(19), gates.cx(19, 0)])
  state
}

// A state of any norm, with some zeros, whose qubits have been moved about. The largest have
// several stretches.
fn scrambled(edit rng: Rng) -> State {
  count = [0, 1, 2, 3, 4, 5, 6, 7, 8, 12][rng.below(10)]
  scale = [1.0, 7.0, 1e-90, 1e99][rng.below(4)]
  var start = samples.random_state(edit rng, count).map(amplitude => amplitude * scale)
  for _ in 1..start.size { start[rng.below(start.size)] = Complex { re: 0.0 } }
  var state = State.of(start)
  _ = state.apply(samples.some_qubits(edit rng, count).map(qubit => gates.x(qubit)), low_count: 2)
  state
}

fn term(weight: F64, product: [Pauli]) -> Term { Term { weight, product } }

fn are_close(found: [F64], expected: [F64]) -> Bool {
  found.size == expected.size
    and every at, number in found { (number - expected[at]).abs() < 1e-14 }
}

fn refusal_of<T>(call: fn() -> T fails Refusal) -> Refusal? {
  _ = call() catch refusal { return refusal }
  none
}

expect small().squared_norm() == 30.0

test "the squared norm agrees with an exact sum" (seed: u32) {
  var rng = random.new(seed)
  state = scrambled(edit rng)
  expect are_close([state.squared_norm() / plain_results.squared_norm(state.amplitudes())], [1.0])
}

test "any state has a squared norm" {
  expect State.from_parts([0.0, 0.0, 0.0, 0.0]).squared_norm() == 0.0
  expect State.from_parts([0.0 / 0.0, 0.0, 1.0, 0.0]).squared_norm().is_nan()
  expect State.from_parts([each(1e200, -F64.infinity()), 1.0]).squared_norm() == F64.infinity()
}

// These answers were worked out in fractions, as the plain version's squares underflow too.
test "the squared norm is accurate where each square is too small for a float's full precision" {
  (part, exact) = each((7e-157, 3.211264e-308), (1e-162, 6.5536e-320))
  expect are_close([State.from_parts(List.filled(2 << 15, part)).squared_norm() / exact], [1.0])
}

test "chances go by the order of the list" {
  expect are_close(small().chances([0, 1]), [1.0, 4.0, 9.0, 16.0].map(weight => weight / 30.0))
  expect are_close(small().chances([1, 0]), [1.0, 9.0, 4.0, 16.0].map(weight => weight / 30.0))
  expect small().chances([]) == [1.0]
}

test "chances are for the listed qubits, wherever they are" {
  expect bell().chances([19, 7, 0]) == [0.5, 0.0, 0.0, 0.0, 0.0, 0.5, 0.0, 0.0]
}

test "chances agree with the plain version" (seed: u32) {
  var rng = random.new(seed)
  state = scrambled(edit rng)
  listed = samples.some_qubits(edit rng, state.qubit_count())
  expect are_close(state.chances(listed), plain_results.chances(state.amplitudes(), listed))
  expect state.chances([]) == [1.0]
}

expect are_close(small().qubit_chances(), [2.0 / 3.0, 5.0 / 6.0])

test "each qubit's own chance agrees with the plain version" (seed: u32) {
  var rng = random.new(seed)
  state = scrambled(edit rng)
  model = state.amplitudes()
  expected = List.filled_by(state.qubit_count(), qubit => plain_results.chances(model, [qubit])[1])
  expect are_close(state.qubit_chances(), expected)
}

test "each product has its value, and the total has their weights" {
  found = small().expectation([
    term(3.0, [:z(0)]),
    term(1.0, [:x(0)]),
    term(15.0, [:y(0)]),
    term(2.0, [:y(0), :x(1)]),
    term(-1.0, [:x(0), :y(1)]),
    term(0.5, []),
  ])

  expect are_close(found.values, [-1.0 / 3.0, -0.8, 2.0 / 15.0, -0.4, 0.4, 1.0])
  expect are_close([found.total], [-0.5])
}

expect small().expectation([]) == Expectation { values: [], total: 0.0 }

test "values are for the named qubits, wherever they are" {
  products: List<List<Pauli>> = [[:x(0), :x(19)], [:y(0), :y(19)], [:x(7)], [:z(7)]]
  found = bell().expectation(products.map(product => term(1.0, product)))
  expect are_close(found.values, [1.0, -1.0, 0.0, 1.0])
}

test "readings follow a qubit that has moved, and running sends it home" {
  var applied = State.zero(5), run = State.zero(5)
  _ = applied.apply([gates.x(4)], low_count: 3)
  expect applied.position_of(4) == 2
  expect has_its_one_at(applied, 4)
  expect applied.qubit_chances() == [0.0, 0.0, 0.0, 0.0, 1.0]
  expect applied.expectation([term(1.0, [:z(4)]), term(1.0, [:z(2)])]).values == [-1.0, 1.0]

  _ = run.run([gates.x(4)], low_count: 3)
  expect has_its_one_at(run, 16)
}

test "values agree with the plain version" (seed: u32) {
  var rng = random.new(seed)
  state = scrambled(edit rng)
  terms = samples.random_terms(edit rng, state.qubit_count(), 5)
  expected = terms.map(one => plain_results.value(state.amplitudes(), one.product))
  expect are_close(state.expectation(terms).values, expected)
}

test "huge weights that cancel leave the rest of the total" {
  huge = F64.max_value()
  terms = [huge, huge, 0.25, -huge, -huge].map(weight => term(weight, []))
  expect small().expectation(terms).total == 0.25
  expect small().expectation(terms[..2]).total == F64.infinity()
}

test "shots hold only outcomes that can happen, as often as they should" {
  set_time_limit(120s)
  state = bell()
  shots = state.shots([19, 7, 0], 100_000, seed: 1)
  expect shots.size == 100_000 and shots.all(shot => shot == 0 or shot == 5)
  expect 49_000 <= shots.count(shot => shot == 5) <= 51_000
  expect shots[..100].has(0) and shots[..100].has(5)
  expect state.shots([19, 7, 0], 100_000, seed: 1) == shots
}

// Each count may be off by six standard deviations, and by a few more if its chance is tiny.
test "shots follow the plain version's chances" {
  set_time_limit(120s)
  seed = each(0..40)
  var rng = random.new(seed)
  state = scrambled(edit rng)
  listed = samples.some_qubits(edit rng, state.qubit_count())
  var counts = List.filled(1 << listed.size, 0.0)
  for shot in state.shots(listed, 5000, seed) { counts[shot] += 1.0 }
  for outcome, chance in plain_results.chances(state.amplitudes(), listed) {
    expected = 5000.0 * chance
    expect (counts[outcome] - expected).abs() <= 6.0 * expected.sqrt() + 3.0
    expect chance > 0.0 or counts[outcome] == 0.0
  }
}

test "a seed's shots depend on neither their number nor where the qubits are" (seed: Int) {
  var rng = random.new(seed), state = scrambled(edit rng)
  listed = samples.some_qubits(edit rng, state.qubit_count())
  shots = state.shots(listed, 20, seed)
  _ = state.restore()
  expect state.shots(listed, 30, seed)[..20] == shots
}

test "a seed picks the same amplitudes whichever qubits are listed" {
  (low, high) = (small().shots([0], 100, seed: 1), small().shots([1], 100, seed: 1))
  expect small().shots([0, 1], 100, seed: 1) == List.filled_by(100, at => low[at] + 2 * high[at])
}

test "neighboring seeds give unrelated shots, even a few places along" {
  state = State.from_parts([1.0, 0.0, 1.0, 0.0])
  seed = each(-1, 0, 1, 1000)
  (first, second) = (state.shots([0], 4002, seed), state.shots([0], 4002, seed + 1))
  (ahead, behind) = each((0, 0), (1, 0), (0, 1), (2, 0), (0, 2))
  alike = List.filled_by(4000, at => Int(first[at + ahead] == second[at + behind])).sum()
  expect 1850 <= alike <= 2150
}

expect small().shots([0], 0, seed: 1) == []
expect small().shots([0], -1, seed: 1) fails :negative_shots(-1)
expect State.from_parts([0.0, 2.0]).shots([], 3, seed: 1) == [0, 0, 0]

test "reading leaves the numbers and the positions as they were" {
  set_time_limit(120s)
  var state = bell()
  _ = state.squared_norm()
  _ = state.chances([19, 7, 0])
  _ = state.qubit_chances()
  _ = state.expectation([term(1.0, [:y(0), :y(19)]), term(1.0, [:x(18)])])
  _ = state.shots([19, 7, 0], 10, seed: 1)
  expect snapshot(state) == snapshot(bell())
  expect state.restore() == qubits.Counts { passes: 1, swaps: 1, amplitudes_moved: 524_288 }
}

test "measuring gives what a single shot would, as often as it should" {
  var ones = 0
  for seed in 1..=6000 {
    var state = small()
    shots = state.shots([1], 1, seed)
    found = state.measure([1], seed)
    expect shots == [found.outcome] and found.chance == [5.0, 25.0][found.outcome] / 30.0
    ones += found.outcome
  }

  expect 4850 <= ones <= 5150
}

test "forcing keeps the amplitudes that agree, and their phases" {
  var state = small()
  expect state.force([1], 1) == Measurement { outcome: 1, chance: 5.0 / 6.0 }
  expect state.stored_parts() == [0.0, 0.0, 0.0, 0.0, -0.6, 0.0, 0.8, 0.0]

  state = small()
  expect state.force([1, 0], 2) == Measurement { outcome: 2, chance: 2.0 / 15.0 }
  expect state.stored_parts() == [0.0, 0.0, 0.0, 1.0, 0.0, 0.0, 0.0, 0.0]
}

test "a qubit that has moved can be forced, and operations can follow" {
  set_time_limit(120s)
  var state = bell()
  expect state.force([19], 1).chance == 0.5
  for seed in [0, 1, Int.min_value()] {
    expect state.measure([19, 0], seed) == Measurement { outcome: 3, chance: 1.0 }
  }

  _ = state.run([gates.x(19), gates.cx(0, 7)])
  expect has_its_one_at(state, 129)
}

test "measuring and forcing agree with the plain version, and move no qubit" (seed: Int) {
  var rng = random.new(seed), state = scrambled(edit rng), forced = copy state
  listed = samples.some_qubits(edit rng, state.qubit_count())
  (model, places) = (state.amplitudes(), positions(state))
  found = state.measure(listed, seed)
  expected = plain_results.collapsed(model, listed, found.outcome)
  expect are_close([found.chance], [plain_results.chances(model, listed)[found.outcome]])
  expect plain.distance(state.amplitudes(), expected) < 1e-14 and positions(state) == places
  expect every index, amplitude in expected {
    amplitude.norm_squared() > 0.0 or state.amplitude(index) == amplitude
  }

  expect forced.force(listed, found.outcome) == found and snapshot(forced) == snapshot(state)
}

test "measuring again gives the same outcome, with any seed" (seed: Int, other_seed: Int) {
  var rng = random.new(seed), state = scrambled(edit rng)
  listed = samples.some_qubits(edit rng, state.qubit_count())
  first = state.measure(listed, seed)
  expect state.measure(listed, other_seed) == Measurement { outcome: first.outcome, chance: 1.0 }
}

test "a fresh state can be measured between batches, while its zeros are skipped" (seed: u32) {
  set_time_limit(120s)
  var rng = random.new(seed), state = State.zero(11), model = state.amplitudes()
  for round in 0..3 {
    listed = samples.some_qubits(edit rng, 11)
    model = plain_results.collapsed(model, listed, state.measure(listed, seed + round).outcome)
    batch = samples.named_gates(edit rng, 11, rng.below(10))
    _ = state.apply(batch, low_count: rng.between(2, 11))
    plain.run(edit model, batch)
  }

  expect plain.distance(state.amplitudes(), model) < 1e-12
}

test "measuring no qubits only scales the state" {
  var state = State.from_parts([0.0, 2.0])
  expect state.measure([], seed: 1) == Measurement { outcome: 0, chance: 1.0 }
  expect state.stored_parts() == [0.0, 1.0]
}

test "forcing an outcome that's out of range is refused" {
  var state = small()
  (size, outcome) = each((1, 2), (1, -1), (0, 1), (2, Int.max_value()))
  expect refusal_of(() => state.force([0, 1][..size], outcome)) == :no_such_outcome(outcome)
  expect snapshot(state) == snapshot(small())
}

test "forcing an outcome that's only rounding noise is refused" {
  var state = State.zero(1)
  _ = state.run([each(gates.rx(0, pi), gates.x(0))])
  before = snapshot(state)
  expect state.force([0], 0) fails :too_unlikely(_)
  expect snapshot(state) == before
}

test "the least chance that can be forced is 1e-24, at any norm" {
  large = each(1.0, 1e-100, 1e100)
  var state = State.from_parts([large, 0.0, 0.0, 0.999e-12 * large])
  expect state.force([0], 1) fails :too_unlikely(_)

  state = State.from_parts([large, 0.0, 0.0, -1.001e-12 * large])
  expect are_close([state.force([0], 1).chance / 1.002001e-24], [1.0])
  expect state.stored_parts() == [0.0, 0.0, 0.0, -1.0]
}

test "a term with a bad qubit or weight is refused" {
  cases: List<(Term, qubits.Mistake)> = [
    (term(1.0, [:x(0), :z(0)]), :repeated_qubit(0)),
    (term(0.0, [:z(1), :y(2)]), :no_such_qubit(2)),
    (term(1.0, [:x(-1)]), :no_such_qubit(-1)),
    (term(0.0 / 0.0, [:x(0)]), :not_finite),
    (term(F64.infinity(), []), :not_finite),
  ]

  (bad, mistake) = each(cases)
  state = small()
  expect refusal_of(() => state.expectation([term(1.0, [:x(0)]), bad])) == :bad_term(1, mistake)
}

test "a list with a missing or repeated qubit is refused" {
  cases: List<(List<Int>, Refusal)> = [
    ([2], :no_such_qubit(2)),
    ([0, -1], :no_such_qubit(-1)),
    ([Int.max_value()], :no_such_qubit(Int.max_value())),
    ([0, 0], :repeated_qubit(0)),
    ([1, 0].repeat(50), :repeated_qubit(1)),
  ]

  (listed, refusal) = each(cases)
  var state = small()
  expect refusal_of(() => state.chances(listed)) == refusal
  expect refusal_of(() => state.shots(listed, 0, seed: 1)) == refusal
  expect refusal_of(() => state.measure(listed, seed: 1)) == refusal
  expect refusal_of(() => state.force(listed, 0)) == refusal
  expect snapshot(state) == snapshot(small())
}

test "a state whose squared norm is out of range is refused" {
  parts = each(
    [0.0, 0.0, 0.0, 0.0],
    [0.0 / 0.0, 0.0, 1.0, 0.0],
    [1e150, 0.0, 0.0, 0.0],
    [1.0, 0.0, 0.0, F64.infinity()],
    [1.001e100, 0.0, 0.0, 0.0],
    [0.999e-100, 0.0, 0.0, 0.0],
  )

  var state = State.from_parts(copy parts[..])
  before = snapshot(state)
  listed = [0][..each(0, 1)]
  expect state.chances(listed) fails :bad_norm(_)
  expect state.qubit_chances() fails :bad_norm(_)
  expect state.shots(listed, listed.size, seed: 1) fails :bad_norm(_)
  expect state.expectation(listed.map(qubit => term(1.0, [:z(qubit)]))) fails :bad_norm(_)
  expect state.measure(listed, seed: 1) fails :bad_norm(_)
  expect state.force(listed, 0) fails :bad_norm(_)
  expect snapshot(state) == before
}

test "a state whose squared norm is at a limit is accepted" {
  var state = State.from_parts([0.0, 0.0, each(1e-100, 1e100), 0.0])
  expect state.chances([0]) == [0.0, 1.0]
  expect state.measure([0], seed: 1).outcome == 1 and state.amplitude(1).re == 1.0
}

fn all_zeros() -> State { State.from_parts(List.filled(8, 0.0)) }

test "a call is refused for its first bad argument, and only then for the state's norm" {
  var state = all_zeros()
  expect state.shots([5], -1, seed: 1) fails :no_such_qubit(5)
  expect state.shots([0], -1, seed: 1) fails :negative_shots(-1)
  expect state.force([0, 0], 4) fails :repeated_qubit(0)
  expect state.force([0], 2) fails :no_such_outcome(2)
  expect state.force([0], 1) fails :bad_norm(_)
}

test "a term is refused for its weight, and then for its first bad qubit" {
  cases: List<(Term, Text)> = [
    (term(0.0 / 0.0, [:z(5)]), "term 0 has a weight that isn't finite"),
    (term(1.0, [:z(5)]), "term 0 names qubit 5, which isn't in the state"),
    (term(1.0, [:x(0), :z(0), :z(5)]), "term 0 names qubit 0 twice"),
  ]

  (bad, message) = each(cases)
  expect all_zeros().expectation([bad]) fails Refusal(refusal) and "{refusal}" == message
}

test "a refusal says what was wrong" {
  expect "{Refusal.no_such_qubit(2)}" == "qubit 2 isn't in the state"
  expect "{Refusal.repeated_qubit(0)}" == "qubit 0 is listed twice"
  expect "{Refusal.bad_term(3, :not_finite)}" == "term 3 has a weight that isn't finite"
  expect "{Refusal.negative_shots(-1)}" == "the number of shots is -1, which is negative"
  expect "{Refusal.no_such_outcome(2)}" == "outcome 2 is out of range for the listed qubits"
  expect "{Refusal.too_unlikely(0.0)}" == "the forced outcome's chance is 0, which is below 1e-24"
  expect "{Refusal.bad_norm(0.0)}"
    == "the state's squared norm is 0, which isn't from 1e-200 to 1e200"
}
