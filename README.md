# qubits
A package that simulates a quantum state, and reorders it so that upcoming operations work on nearby values. It looks ahead through your operations, moves the qubits that are needed soonest into the low bits of the index, and runs many operations on each block while that's in the cache. You get the state back in the original order, with counts of the data moved, and can read results from it or measure it at any point.

Add it to your project with `stet add PATH/TO/THIS/FOLDER lab/qubits`.

```
import lab/qubits
import lab/qubits/gates

fn main() {
  var state = qubits.State.zero(20)
  counts = state.run([gates.h(19), gates.cx(19, 0)])

  both_ones = state.amplitude((1 << 19) + 1)  // Qubit q is bit q of the index.
  Console.print(both_ones.norm_squared().to_fixed(3))  // 0.500
  Console.print("{counts.passes} passes, {counts.bytes_moved()} bytes")  // 2 passes, 16777216 bytes
}
```

For a longer example, `stet build demo/main.stet -o tmp/demo && tmp/demo` draws a flipped spin spreading along a chain, and then measures where it is.

| Call | What it does |
|-|-|
| `simulate(amplitudes, operations)` | Takes a list of `Complex`, and returns the final list and the counts. It works on a copy. |
| `State.zero(n)`, `State.of(amplitudes)` | Makes a state that's changed in place. It takes 16 × 2^n bytes, and running it needs no second copy. |
| `State.from_parts(floats)` | Takes over a list of alternating real and imaginary parts. |
| `state.run(operations)` | Applies the operations, restores the original order, and returns the `Counts`. |
| `state.apply(operations)`, `state.restore()` | The two halves of `run`, for a circuit that comes in batches. |
| `state.amplitude(index)`, `state.amplitudes()` | Reads in the original order, wherever the qubits are now. |
| `state.position_of(qubit)`, `state.stored_parts()` | Says where a qubit is now, and shows the numbers as they're stored. |
| `plan(n, operations)` | Lists the stages that would be run, each with its swaps. It needs no state. |
| `operations_by_stage(stages)` | Lists the operations that each of a plan's stages runs. |

`gates` has `x`, `y`, `z`, `h`, `phase`, `rx`, `ry`, `rz`, `cx`, `cz`, `swap` and `rzz`, and `one_qubit` and `two_qubit` for your own matrices. Any of them takes `.controlled_by([…])`, with any number of controls. Matrices needn't be unitary, and only measuring and forcing renormalize a state. Measuring is a call of its own, and not an operation in a batch.

An operation that names a missing qubit, names one twice, or has an entry that isn't finite fails with `BadOperation`. A list that isn't 2^n amplitudes fails with `BadLength`.

**Tolerance.** After k unitary operations on a state of norm 1, the Euclidean distance from a plain simulator's state is at most k × 1e-14. In practice it's far less: the circuits below, run for thousands of operations on 14 qubits, ended less than 2e-14 apart. Other norms work too, but above about 1e307 a state can come back with infinities and NaNs, and no warning, where a plain simulator's is finite.

## Reading and measuring
```
var state = qubits.State.zero(20)
_ = state.apply([gates.h(19), gates.cx(19, 0)])

Console.print("{state.chances([19, 0])}")  // [0.5, 0, 0, 0.5]
Console.print("{state.shots([19, 0], 5, seed: 1)}")  // [0, 3, 3, 3, 3]

energy = state.expectation([
  qubits.Term { weight: 2.0, product: [:x(0), :x(19)] },
  qubits.Term { weight: 0.5, product: [:y(0), :y(19)] },
])
Console.print("{energy.values} {energy.total}")  // [1, -1] 1.5

found = state.measure([19], seed: 2)
Console.print("{found.outcome} {found.chance} {state.qubit_chances()[0]}")  // 1 0.5 1
```

Qubits go by their original numbers, and these calls move none, so there's no need to restore the order first. For a list of qubits, an *outcome* is a number whose bit 0 is the first listed qubit's value, bit 1 the second's, and so on. Chances and values are divided by the squared norm, so a state needn't have norm 1.

| Call | What it gives |
|-|-|
| `state.squared_norm()` | The sum of the amplitudes' squared sizes. It's never refused. |
| `state.chances(qubits)` | Every outcome's chance, in order of outcome. |
| `state.qubit_chances()` | Every qubit's own chance of being 1. |
| `state.expectation(terms)` | Each product's value, unweighted, and the weighted total. A `Term` has a weight and a product of `:x(q)`, `:y(q)` or `:z(q)` on different qubits. An empty product's value is 1. |
| `state.shots(qubits, count, seed)` | That many outcomes, drawn independently by their chances. |
| `state.measure(qubits, seed)` | The outcome that one shot with that seed would give, and the chance it had. Amplitudes that disagree with it become 0, and the rest are scaled to norm 1. |
| `state.force(qubits, outcome)` | The same, for an outcome that you choose. |

Only the last two change the state, and operations can follow them as usual. Give each measurement its own seed, since two with the same seed aren't independent. Seeds 1, 2, 3 and so on will do.

These fail with a `Refusal`, and leave the state as it was:

| Case | What was wrong |
|-|-|
| `:no_such_qubit(qubit)`, `:repeated_qubit(qubit)` | A listed qubit is missing, or is named twice. |
| `:bad_term(index, mistake)` | A term has such a qubit, or a weight that isn't finite. |
| `:negative_shots(count)` | The number of shots is below 0. |
| `:no_such_outcome(outcome)`, `:too_unlikely(chance)` | A forced outcome is out of range, or its chance is below 1e-24. |
| `:bad_norm(squared_norm)` | The squared norm isn't from 1e-200 to 1e200. |

**These refusals don't catch all rounding noise,** as the numbers can't tell it from a state that's truly small. By the tolerance, k operations can leave an error of size k × 1e-14. So **don't trust a chance unless it's well above (k × 1e-14)².** At that limit it may be all noise, and at 10,000 times the limit it's good to about 2%.

| Operations | 1 | 100 | 30,000 | A million |
|-|-|-|-|-|
| The limit | 1e-28 | 1e-24 | 9e-20 | 1e-16 |

- **To select an outcome, `force` it,** and don't run a matrix such as `[[0, 0], [0, 1]]`. Forcing refuses the smallest chances, and tells you the others. Past 100 operations it can accept noise, so compare its chance with the limit. 30,000 RX gates of 2π × 0.37 should leave a qubit at 0, yet forcing 1 succeeds, with chance 1.8e-24.
- **After a matrix that shrinks the state, readings may be all noise,** since they're divided by what's left. H twice and then that matrix should leave nothing. On two qubits they leave a squared norm of 1.8e-33, and the qubit's chance of being 1 is given as 1. On twelve they happen to leave 0, and the reading is refused.
- **To judge that, divide `squared_norm()` after the matrix by what it was before,** and compare that with the limit. Here 1.8e-33 is far below the 9e-28 for three operations. A matrix scales the noise too, so first multiply the limit by the square of the most that it can scale a state by. That's 1 for the matrix above, but 1e-20 for `[[0, 0], [0, 1e-20]]`. H and then that one leave 5e-41, which is far above 4e-68, and so is real.
- **What's kept has a larger share of noise.** After you force or measure an outcome, divide the limit by the chance that it had. After a matrix, divide the scaled limit by that ratio of squared norms.

**Accuracy.** Chances and products' values are within 1e-12 of exact for the stored amplitudes. So are the squared norm, relatively, and a measured state, by Euclidean distance.

## Busy qubits
Measuring cuts a circuit into short batches, and looking ahead stops at the end of each, so a few qubits can keep pushing each other out. To prevent that, list them as *busy*. These twenty parity checks make two passes, and would make twenty with no list.

```
var state = qubits.State.zero(26), counts = qubits.Counts {}
for round in 0..20 {
  parity = 25 - round % 2
  batch = [gates.cx(round, parity), gates.cx(round + 1, parity)]
  counts = counts.plus(state.apply(batch, busy: [24, 25]))
  _ = state.measure([parity], seed: round)
}

Console.print("{counts.passes} passes")  // 2 passes
```

- Of the low qubits that a batch needs equally late, or never again, the busy ones are the last to be moved out. A busy qubit still goes if the batch needs every other low qubit sooner.
- A busy qubit that's high stays there until a batch needs it.
- The list has original numbers, in any order, and may name more qubits than there are low positions. It holds for that call alone, and `restore` sends busy qubits home like the rest.
- `plan(n, operations, busy: […])` shows the swaps that `apply` would make from the original order.

A list that names a missing qubit, or one twice, fails with the `Refusal` `:no_such_qubit(qubit)` or `:repeated_qubit(qubit)`, and leaves the state as it was. If an operation is bad too, you get its `BadOperation`. As `apply` and `plan` can fail with either type, name the one that you catch, as in `catch qubits.BadOperation(bad) { … }`.

## Plans
To count or replay a plan, get each stage's operations from `operations_by_stage`. It gives their numbers, counted from 0 and in rising order, and names each of your operations exactly once.

```
operations = [gates.h(0), gates.h(1), gates.h(2), gates.z(0)]
stages = qubits.plan(3, operations, low_count: 2)
Console.print("{qubits.operations_by_stage(stages)}")  // [[0, 1, 3], [2]]
```

A stage makes its `swaps`, and then runs its list. Don't go by its range, `start..end`, which can hold operations that an earlier stage ran. Here the ranges are `0..2` and `2..4`, but the first stage has 3 in `early`, so the second skips it.

A plan starts from the original order, so `apply` can take other stages on a state that's already reordered.

## How it works
The lowest 15 to 18 positions are *low*, as `low_count_for(n)` says, so a block is 512 KB to 4 MB. An operation *needs* the qubits whose values it mixes. Controls and diagonal gates need none, and never cause a move.

To suit another cache, pass `low_count`, which can be 2 or more. **That choice also limits the cores,** as each block goes to one core. On n qubits the gates can use at most 2^(n − `low_count`) cores, and never more than 64. Here a `low_count` below 11 counts as 11. So they get just one core if every position is low, or if there are 11 qubits or fewer. Passes and readings aren't limited by `low_count`.

ENGINE.md describes the code.

## Speed
bench/README.md has times for several circuits and readings.

To compare with the plain simulator, run `stet build bench/main.stet -o tmp/bench && tmp/bench 26`. Its first line says how many cores there are, and how many of them the gates can use. The plain simulator always has one.

A second argument sets `low_count`. `26 26` turns reordering off, but **it also leaves the gates one core,** as `26 25` leaves them two. To see what reordering itself does, hold both runs to one core:

```
STET_CORES=1 tmp/bench 26
STET_CORES=1 tmp/bench 26 26
```

These medians of five are from an AMD EPYC. They weren't taken with the tables above, so compare them only with each other. The last two columns have `STET_CORES=4`.

| Circuit | One core, reordering | One core, none | Four cores, reordering | Four cores, none (the gates use one) |
|-|-:|-:|-:|-:|
| fourier | 1.2 s | 0.80 s | 0.36 s | 0.84 s |
| layers | 0.81 s | 1.1 s | 0.24 s | 1.1 s |
| random | 2.0 s | 2.1 s | 0.66 s | 2.2 s |

On one core, reordering loses on the Fourier transform, wins on the layers, and ties on the random circuit. So most of the default's lead on four cores comes from the cores.

## What's proved, and what's tested
The proofs hold for any number of qubits and any circuit. They're about calls that return, so they don't rule out a panic, except where it says so. In short, planning, reordering, restoring the order, which positions a reading asks for, and which amplitudes a measurement keeps are proved. The arithmetic of gates and readings is only tested, and so is some of the code that joins the proved parts.

**Proved, about reordering** (qubits.stet, engine/reordering/):
- A pass only makes pairs of amplitudes trade places, and changes no bit of any. That covers the tiles, the vector code and the split among threads. The proofs count all NaNs as one value.
- Making a pass again gives the list back exactly. `restore` puts every amplitude at its own index, unchanged, in at most two passes.
- The record of positions gives each qubit a position of its own, and shows the original order after `restore`. Each pass leaves every amplitude where the record then says, and `amplitude` and `amplitudes` read it there. `position_of` gives the record's answer.
- `apply` changes that record by just the swaps that it planned.
- `run` really restores the order. It hands your state to `apply`, and each amplitude that comes back ends up at its own index, unchanged. So the proofs reject a `run` that only resets the record.
- `State.of` and `State.from_parts` accept just the lists of 2^n amplitudes, and keep every bit of them.
- A pass's count is the number of amplitudes that change places. The counts from `apply`, `restore` and `run` add up the passes that they make. What gates move isn't counted.

**Proved, about the plans** that `plan` and `apply` make (planning/rules.stet, proved.stet):
- Each planned swap moves out the low qubit that the remaining operations need latest, and brings in one that they need sooner. A stage's swaps share no position.
- Of qubits that are needed equally late, one that isn't busy goes before a busy one, and otherwise the higher goes first. `run` has none busy.
- Whichever qubits are busy, a plan brings in only qubits that a remaining operation needs.
- `apply` and `run` hand each operation to the engine exactly once, and the qubits that it needs are low by then. Those are its targets, unless its matrix is diagonal.
- `operations_by_stage` names each of a plan's operations exactly once, in the first stage that holds it, and each list is in rising order.
- `apply` plans with your operations, `low_count` and busy list, and hands the engine just those lists, a stage at a time. The engine can still put off a phase, as below.
- If a plan puts one operation ahead of another, neither needs a qubit that the other names. That two such operations commute is ordinary algebra, which isn't proved here.
- Planning always ends.
- A batch is refused just when an operation names a missing qubit, names one twice or has an entry that isn't finite, or when its busy list names a missing qubit or one twice. The state is then left as it was.

**Proved, about scheduling a stage's gates** (engine/running/). The engine breaks gates into *pieces*, and packs those into *steps* for the vector code. These proofs don't cover what a step computes:
- Scheduling always ends, and never panics for lack of a piece that can run. It takes every piece, and puts one ahead of another only if neither changes a qubit that the other uses.
- A piece that only changes phases can be put off. Each is still handed on to be packed exactly once, before `apply` returns.
- If a step moves the qubits out of positions 0 and 1 for a gate, a later step of that stage puts them back.
- A qubit is marked as *in use* before any step changes it, and stays marked. Gates go by those marks to skip zeros. A state from a list has every qubit marked.

**Proved, about reading and measuring** (results.stet, proved.stet):
- Reading changes nothing. The compiler ensures that, as those calls can't edit the state.
- A call is refused just for the reasons in the table of refusals, going by the squared norm and the chance as they're computed. The state is then left as it was.
- You get as many shots as you ask for. Each is the named qubits' outcome in an amplitude that isn't 0, wherever they've been moved.
- `measure` gives the outcome that one shot would. It and `force` make each amplitude that disagrees exactly 0, divide all the others by one number, and move no qubit.
- If measuring the same qubits again straight away isn't refused, it gives the same outcome, whatever the seed.
- `qubit_chances` gives each qubit the chance that was worked out from the stored amplitudes for the position that it's in now.
- `expectation` gives each term the value that was worked out from them with its X, Y and Z in the positions that their qubits are in now.
- So the proofs reject either call if it looks where the qubits started, as if none had moved. `chances`, and the chance of a measurement, are proved to look up your qubits' positions too. What each of these then adds up for those positions is only tested.

**Only tested:**
- `apply` makes the same plan as `plan`, makes a pass for each stage's swaps and no others, and tells the engine the right positions.
- A busy list saves passes in cases like the one above. That isn't always so: if a batch needs more qubits than there are low positions, a list can even move more data.
- Final states are within the tolerance of reference/plain.stet on up to 22 qubits, from fresh states and full ones, and of the exact Fourier transform on 24. Only tests check that pieces add up to their gate, that steps add up to their pieces, that each step is run and does what it says, and that the skipped amplitudes really are 0.
- The squared norm, chances, values and measured states are within 1e-12 of reference/plain_results.stet on up to 20 reordered qubits, and of known answers on 26. Only tests check that the sums for some positions take the right amplitudes, with the right signs, and come back in order, that a measurement reports the right chance, and that a measured state has norm 1, so that measuring it again isn't refused.
- Rounding noise stays within the limit above (test/api/noise.tests).
- The benchmark's count of cores follows the rule for `low_count` (test/bench.sh).
- Shots come up as often as their chances say, and neighboring seeds give unrelated ones.
- No bit of a result depends on the number of cores. That's tried on 1, 2, 3, 4 and 7 (test/cores.sh).
- A stage goes on for as long as it can, and looks 4,096 operations further for ones to run early.
- Gates that aren't unitary keep their order.
- With no busy list, 200 random circuits have exactly the plans that a recorded hash pins.
- Which operation, term, qubit or mistake a refusal names, and that a bad operation is reported ahead of a bad busy list.
- `simulate` chains `State.of`, `run` and `amplitudes`, and `bytes_moved` is 16 bytes for each amplitude moved.
- A pass comes to an end.

**Checked on every call,** with a panic if the package has a bug: that no position is in two swaps of one of `restore`'s passes; that work fits the threads and vector code that it's given to; that a shot lands on an amplitude; and that indexes and shifts are in range.

Lemmas are in the proofs/ folders. To read a module without its claims, run `stet doc FILE --code`.
