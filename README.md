# qubits
This Stet package simulates small quantum systems on a laptop. You give it a circuit, and it gives you the final state. You can also read chances and expectation values from a state, draw shots, and measure it.

A state of n qubits is a list of 2^n complex numbers, called amplitudes. A gate is slow when it combines amplitudes that are far apart in memory. So the package looks ahead through your circuit, and reorders the list to bring them close together. You get the state back in its original order, with counts of the data that reordering moved.

The planning and the reordering are proved, and reordering changes no bit of any number. The arithmetic of gates and readings is only tested, against a plain simulator. [The last section](#whats-proved-and-whats-only-tested) has the details.

## Running a circuit
Add the package to your project with `stet add PATH/TO/THIS/FOLDER lab/qubits`. If you have no project yet, `stet new DIR tool empty` makes one. Save this program as src/main.stet, and run it with `stet run src/main.stet`. It entangles two of twenty qubits.

```stet
import lab/qubits
import lab/qubits/gates

fn main() {
  var state = qubits.State.zero(20)
  counts = state.run([gates.h(19), gates.cx(19, 0)])

  both_ones = state.amplitude((1 << 19) + 1)  // Qubit q is bit q of the index.
  Console.print("Both qubits are 1 with chance {both_ones.norm_squared().to_fixed(3)}.")
  Console.print("Reordering moved {counts.bytes_moved()} bytes.")
}
```
```text
Both qubits are 1 with chance 0.500.
Reordering moved 16777216 bytes.
```

`stet run` doesn't optimize, so for real work, use `stet build` and run tmp/main.

The later examples on this page go inside that `main`. For a longer one, run `stet build demo/main.stet -o tmp/demo && tmp/demo` in this folder. It draws a flipped spin spreading along a chain, and then measures where it is.

A circuit is a list of *operations*, which `gates` makes. It has `x`, `y`, `z`, `h`, `phase`, `rx`, `ry`, `rz`, `cx`, `cz`, `swap` and `rzz`. For your own matrices, which needn't be unitary, it has `one_qubit` and `two_qubit`. To give an operation any number of controls, add `.controlled_by([…])`.

| Call | What it does |
|-|-|
| `State.zero(n)`, `State.of(amplitudes)` | Makes a state that's changed in place. It takes 16 × 2^n bytes, or 1 GB for 26 qubits, and running it needs no second copy. |
| `State.from_parts(floats)` | Takes over a list of alternating real and imaginary parts. |
| `state.run(operations)` | Applies the operations, restores the original order, and returns the `Counts`. |
| `state.apply(operations)`, `state.restore()` | Does each half of `run`. If a circuit comes in several *batches*, apply each, and restore the order once. |
| `state.amplitude(index)`, `state.amplitudes()` | Reads in the original order, even while the state is reordered. |
| `simulate(amplitudes, operations)` | Takes a list of `Complex`, and returns the final list and the counts. It works on a copy. |

An operation that names a missing qubit, names one twice, or has an entry that isn't finite fails with `BadOperation`, and its whole batch leaves the state as it was. A list that isn't 2^n amplitudes fails with `BadLength`.

**The tolerance is 1e-14 for each operation.** That is, after k unitary operations on a state of norm 1, the Euclidean distance from a plain simulator's state is at most k × 1e-14. In practice it's far less. The benchmark's circuits, run for thousands of operations on 14 qubits, ended less than 2e-14 apart.

Other norms work too. But above about 1e307, a state can come back with infinities and NaNs, and no warning, where a plain simulator's is finite.

## Reading and measuring
You can read or measure a state at any point between batches. Qubits go by their original numbers, and these calls move none, so there's no need to restore the order first.

```stet
var state = qubits.State.zero(20)
_ = state.apply([gates.h(19), gates.cx(19, 0)])

Console.print("chances: {state.chances([19, 0])}")
Console.print("shots: {state.shots([19, 0], 5, seed: 1)}")

energy = state.expectation([
  qubits.Term { weight: 2.0, product: [:x(0), :x(19)] },
  qubits.Term { weight: 0.5, product: [:y(0), :y(19)] },
])
Console.print("values: {energy.values}, total: {energy.total}")

found = state.measure([19], seed: 2)
Console.print("outcome: {found.outcome}, chance: {found.chance}")
```
```text
chances: [0.5, 0, 0, 0.5]
shots: [0, 3, 3, 3, 3]
values: [1, -1], total: 1.5
outcome: 1, chance: 0.5
```

For a list of qubits, an *outcome* is a number whose bit 0 is the first listed qubit's value, bit 1 the second's, and so on. Chances and values are divided by the squared norm, so a state needn't have norm 1.

| Call | What it gives |
|-|-|
| `state.squared_norm()` | The sum of the amplitudes' squared sizes. It's never refused. |
| `state.chances(qubits)` | Every outcome's chance, in order of outcome. |
| `state.qubit_chances()` | Every qubit's own chance of being 1. |
| `state.expectation(terms)` | Each product's value, unweighted, and the weighted total. A `Term` has a weight and a product of `:x(q)`, `:y(q)` or `:z(q)` on different qubits. An empty product's value is 1. |
| `state.shots(qubits, count, seed)` | That many outcomes, drawn independently by their chances. |
| `state.measure(qubits, seed)` | The outcome that one shot with that seed would give, and the chance it had. Amplitudes that disagree with it become 0, and the rest are scaled to norm 1. |
| `state.force(qubits, outcome)` | The same, for an outcome that you choose. |

Only measuring and forcing change the state, and nothing else renormalizes it. Operations can follow them as usual. Give each measurement its own seed, since two with the same seed aren't independent. Seeds 1, 2, 3 and so on will do.

Chances and products' values are within 1e-12 of exact for the stored amplitudes. So are the squared norm, relatively, and a measured state, by Euclidean distance.

Shots need up to 32 MB for any size of state, and the other calls need a few megabytes, beyond their arguments and answers. `chances` may briefly hold its answer twice.

A call that can't be answered fails with a `Refusal`, and leaves the state as it was.

| Case | What was wrong |
|-|-|
| `:no_such_qubit(qubit)`, `:repeated_qubit(qubit)` | A listed qubit is missing, or is named twice. |
| `:bad_term(index, mistake)` | A term has such a qubit, or a weight that isn't finite. |
| `:negative_shots(count)` | The number of shots is below 0. |
| `:no_such_outcome(outcome)`, `:too_unlikely(chance)` | A forced outcome is out of range, or its chance is below 1e-24. |
| `:bad_norm(squared_norm)` | The squared norm isn't from 1e-200 to 1e200. |

## Rounding noise
The refusals don't catch all rounding noise, as the numbers can't tell it from a state that's truly small. By the tolerance, k operations can leave an error of size k × 1e-14. So **don't trust a chance unless it's well above (k × 1e-14)².** At that limit it may be all noise, and at 10,000 times the limit it's good to about 2%.

| Operations | 1 | 100 | 30,000 | A million |
|-|-|-|-|-|
| The limit | 1e-28 | 1e-24 | 9e-20 | 1e-16 |

**To select an outcome, `force` it,** and don't run a matrix such as `[[0, 0], [0, 1]]`. Forcing refuses the smallest chances, and tells you the others. Past 100 operations it can accept noise, so compare its chance with the limit. For example, 30,000 RX gates of 2π × 0.37 should leave a qubit at 0, yet forcing 1 succeeds, with chance 1.8e-24.

**After a matrix that shrinks the state, readings may be all noise,** since they're divided by what's left. H twice and then the matrix above should leave nothing. On two qubits they leave a squared norm of 1.8e-33, and the qubit's chance of being 1 is given as 1. On twelve they happen to leave 0, and the reading is refused. You can judge such a state in three steps.

1. Divide `squared_norm()` after the matrix by what it was before.
2. Multiply the limit by the square of the most that the matrix can scale a state by, since it scales the noise too. The matrix above scales by at most 1, and `[[0, 0], [0, 1e-20]]` by at most 1e-20.
3. Compare the two. Here 1.8e-33 is far below the 9e-28 for three operations, so it's noise. H and then the second matrix leave 5e-41, which is far above 4e-68, so that's real.

**What's kept has a larger share of noise.** After you force or measure an outcome, divide the limit by the chance that it had. After a matrix, divide the limit from step 2 by the ratio from step 1.

## How it works
You don't need this section to run a circuit, but the rest of the page uses its words.

Each bit of a stored amplitude's index is a *position*, and qubit q starts in position q. The lowest 15 to 18 positions are *low*, as `low_count_for(n)` says, and the rest are *high*. The amplitudes that differ only in the low positions lie together in a *block* of 512 KB to 4 MB, which fits in the processor's cache.

An operation *needs* the qubits whose values it mixes, and those have to be low when it runs. It doesn't need its controls, and a diagonal gate needs no qubit, so those never cause a move.

The package cuts each batch into *stages*. A stage begins with *swaps*, in which the low qubits that are needed latest trade positions with high ones that are needed sooner. It makes them all in one *pass* over the state, and then runs many operations on each block while that's in the cache. It can also run later operations *early*, if the qubits that they need are low and they commute with all that they overtake. Restoring the original order takes at most two more passes.

`Counts` has the `passes`, the `swaps` and the `amplitudes_moved`. Between batches, `state.position_of(qubit)` says where a qubit is, and `state.stored_parts()` shows the numbers as they're stored. [ENGINE.md](ENGINE.md) describes the code.

## Busy qubits
Measuring cuts a circuit into short batches, and looking ahead stops at the end of each. So a few qubits can keep pushing each other out of the low positions. To prevent that, list them as *busy*. These twenty parity checks make two passes, and would make twenty with no list.

```stet
var state = qubits.State.zero(26), counts = qubits.Counts {}
for round in 0..20 {
  parity = 25 - round % 2
  batch = [gates.cx(round, parity), gates.cx(round + 1, parity)]
  counts = counts.plus(state.apply(batch, busy: [24, 25]))
  _ = state.measure([parity], seed: round)
}

Console.print("{counts.passes} passes")
```
```text
2 passes
```

- Of the low qubits that a batch needs equally late, or never again, the busy ones are the last to be moved out. A busy qubit still goes if the batch needs every other low qubit sooner.
- A busy qubit that's high stays there until a batch needs it.
- The list has original numbers, in any order, and may name more qubits than there are low positions. An empty list is the same as none. A list holds for that call alone, and `restore` sends busy qubits home like the rest.
- `plan(n, operations, busy: […])` shows the swaps that `apply` would make from the original order.

**A busy list doesn't always help.** If a batch needs more qubits than there are low positions, a list can even move more data. Compare the counts with it and without it.

A list that names a missing qubit, or one twice, fails with the `Refusal` `:no_such_qubit(qubit)` or `:repeated_qubit(qubit)`, and leaves the state as it was. If an operation is bad too, you get its `BadOperation`. As `apply` and `plan` can fail with either type, name the one that you catch, as in `catch qubits.BadOperation(bad) { … }`.

## Plans
`plan(n, operations)` lists the stages that a batch would take, for up to 55 qubits, and needs no memory for a state. To count or replay a plan, get each stage's operations from `operations_by_stage`. It gives their numbers, counted from 0 and in rising order, and names each of your operations exactly once. In this example, only two positions are low.

```stet
operations = [gates.h(0), gates.h(1), gates.h(2), gates.z(0)]
stages = qubits.plan(3, operations, low_count: 2)
Console.print("{qubits.operations_by_stage(stages)}")
```
```text
[[0, 1, 3], [2]]
```

A stage makes its `swaps`, and then runs its list. Don't go by its range, `start..end`, which can hold operations that an earlier stage ran. Here the ranges are `0..2` and `2..4`, but the first stage has 3 in `early`, so the second skips it.

A plan starts from the original order, so `apply` can take other stages on a state that's already reordered.

## Speed and cores
On four cores, a few hundred of the usual gates on 26 qubits take about half a second. [bench/README.md](bench/README.md) has times for several circuits and readings.

To suit another cache, pass `low_count` to `run`, `apply`, `simulate` or `plan`. It's the number of low positions, and can be 2 or more. **That choice also limits the cores,** as each block goes to one core. On n qubits the gates can use at most 2^(n − `low_count`) cores, and never more than 64. Here a `low_count` below 11 counts as 11. So they get just one core if every position is low, or if there are 11 qubits or fewer. Passes and readings aren't limited by `low_count`.

To compare with the plain simulator, run `stet build bench/main.stet -o tmp/bench && tmp/bench 26`. Its first line says how many cores there are, and how many of them the gates can use. The plain simulator always has one.

A second argument sets `low_count`. `26 26` turns reordering off, but **it also leaves the gates one core,** as `26 25` leaves them two. To see what reordering itself does, hold both runs to one core:

```
STET_CORES=1 tmp/bench 26
STET_CORES=1 tmp/bench 26 26
```

These medians of five are from an AMD EPYC. They weren't measured at the same time as those in bench/README.md, so compare them only with each other. The last two columns have `STET_CORES=4`.

| Circuit | One core, reordering | One core, none | Four cores, reordering | Four cores, none (the gates use one) |
|-|-:|-:|-:|-:|
| fourier | 1.2 s | 0.80 s | 0.36 s | 0.84 s |
| layers | 0.81 s | 1.1 s | 0.24 s | 1.1 s |
| random | 2.0 s | 2.1 s | 0.66 s | 2.2 s |

On one core, reordering loses on the Fourier transform, wins on the layers, and ties on the random circuit. So most of the default's lead on four cores comes from the cores.

## What's proved, and what's only tested
The proofs hold for any number of qubits and any circuit. They're about calls that return, so they don't rule out a panic, except where it says so. In short, planning, reordering, restoring the order, which positions a reading asks for, and which amplitudes a measurement keeps are proved. The arithmetic of gates and readings is only tested, and so is some of the code that joins the proved parts.

### Proved about reordering
- A pass only makes pairs of amplitudes trade places, and changes no bit of any. That covers the vector code and the split among threads. The proofs count all NaNs as one value.
- Making a pass again gives the list back exactly. `restore` puts every amplitude at its own index, unchanged, in at most two passes.
- The package's record of positions gives each qubit a position of its own, and shows the original order after `restore`. Each pass leaves every amplitude where the record then says, and `amplitude` and `amplitudes` read it there. `position_of` gives the record's answer.
- `apply` changes that record by just the swaps that it planned.
- `run` really restores the order. It hands your state to `apply`, and each amplitude that comes back ends up at its own index, unchanged.
- `State.of` and `State.from_parts` accept just the lists of 2^n amplitudes, and keep every bit of them.
- A pass's count is the number of amplitudes that change places. The counts from `apply`, `restore` and `run` add up the passes that they make. What gates move isn't counted.

### Proved about the plans that `plan` and `apply` make
- Each planned swap moves out the low qubit that the remaining operations need latest, and brings in one that they need sooner. A stage's swaps share no position.
- Of qubits that are needed equally late, one that isn't busy goes before a busy one, and otherwise the higher goes first. `run` has none busy.
- Whichever qubits are busy, a plan brings in only qubits that a remaining operation needs.
- `apply` and `run` hand each operation exactly once to the *engine*, which is the code that runs gates, and the qubits that it needs are low by then. Those are its targets, unless its matrix is diagonal.
- `operations_by_stage` names each of a plan's operations exactly once, in the first stage that holds it, and each list is in rising order.
- `apply` plans with your operations, `low_count` and busy list, and hands the engine just those lists, a stage at a time. The engine can still put off a phase, as below.
- If a plan puts one operation ahead of another, neither needs a qubit that the other names. That two such operations commute is ordinary algebra, which isn't proved here.
- Planning always ends.
- A batch is refused just when an operation names a missing qubit, names one twice or has an entry that isn't finite, or when its busy list names a missing qubit or one twice. The state is then left as it was.

### Proved about the order of a stage's gates
The engine breaks gates into *pieces*, and schedules those into *steps* for the vector code. These proofs don't cover what a step computes.

- Scheduling always ends, and never panics for lack of a piece that can run. It takes every piece, and puts one ahead of another only if neither changes a qubit that the other uses.
- A piece that only changes phases can be put off. Each is still handed on to be packed exactly once, before `apply` returns.
- If a step moves the qubits out of positions 0 and 1 for a gate, a later step of that stage puts them back.
- A qubit is marked as *in use* before any step changes it, and stays marked. Gates go by those marks to skip zeros. A state from a list has every qubit marked.

### Proved about reading and measuring
- Reading changes nothing. The compiler ensures that, as those calls can't edit the state.
- A call is refused just for the reasons in the table of refusals, going by the squared norm and the chance as they're computed. The state is then left as it was.
- You get as many shots as you ask for. Each is the named qubits' outcome in an amplitude that isn't 0, wherever they've been moved.
- `measure` gives the outcome that one shot would. It and `force` make each amplitude that disagrees exactly 0, divide all the others by one number, and move no qubit.
- If measuring the same qubits again straight away isn't refused, it gives the same outcome, whatever the seed.
- `qubit_chances` gives each qubit the chance that was worked out from the stored amplitudes for the position that it's in now.
- `expectation` gives each term the value that was worked out from them with its X, Y and Z in the positions that their qubits are in now.
- `chances`, and the chance of a measurement, are proved to look up your qubits' positions too. What each reading then adds up for those positions is only tested.

### Only tested
- `apply` makes the same plan as `plan`, makes a pass for each stage's swaps and no others, and tells the engine the right positions.
- A busy list saves passes in cases like the parity checks above.
- Final states are within the tolerance of reference/plain.stet on up to 22 qubits, from fresh states and full ones, and of the exact Fourier transform on 24. Only tests check that pieces add up to their gate, that steps add up to their pieces, that each step is run and does what it says, and that the skipped amplitudes really are 0.
- The squared norm, chances, values and measured states are within 1e-12 of reference/plain_results.stet on up to 20 reordered qubits, and of known answers on 26. Only tests check that the sums for some positions take the right amplitudes, with the right signs, and come back in order, that a measurement reports the right chance, and that a measured state has norm 1, so that measuring it again isn't refused.
- Rounding noise stays within the limit above (test/api/noise.tests).
- The benchmark's count of cores follows the rule for `low_count` (test/bench.sh).
- Shots come up as often as their chances say, and neighboring seeds give unrelated ones.
- No bit of a result depends on the number of cores. That's tried on 1, 2, 3, 4 and 7 (test/cores.sh).
- A stage goes on for as long as it can, and looks up to 4,096 operations further for ones to run early. It stops looking once the operations that have to wait name every low qubit.
- Gates that aren't unitary keep their order.
- With no busy list, 200 random circuits have exactly the plans that a recorded hash pins.
- A refusal names the right operation, term, qubit and mistake, and a bad operation is reported ahead of a bad busy list.
- `simulate` chains `State.of`, `run` and `amplitudes`, and `bytes_moved` is 16 bytes for each amplitude moved.
- A pass comes to an end.
- The examples on this page print what's shown (test/readme.sh).

### Checked on every call
The package checks that no position is in two swaps of one of `restore`'s passes, that work fits the threads and vector code that it's given to, that a shot lands on an amplitude, and that indexes and shifts are in range. If it has a bug that breaks one of these, it panics.
