# qubits
A package that simulates a quantum state, and reorders it so that upcoming operations work on nearby values. It looks ahead through your operations, moves the qubits that are needed soonest into the low bits of the index, and runs many operations on each block while that's in the cache. You get the state back in the original order, with counts of the data moved.

Add it to your project with `stet add PATH/TO/THIS/FOLDER lab/qubits`.

```
import lab/qubits
import lab/qubits/gates

fn main() {
  var state = qubits.State.zero(20)
  counts = state.run([gates.h(19), gates.cx(19, 0)])

  both_ones = state.amplitude((1 << 19) + 1)  // Qubit q is bit q of the index.
  Console.print(both_ones.norm_squared().to_fixed(3))  // 0.500
  Console.print("{counts.passes} passes, {counts.bytes_moved()} bytes")  // 2 passes, 16777216 bytes
}
```

For a longer example, `stet build demo/main.stet -o tmp/demo && tmp/demo` draws a flipped spin spreading along a chain.

| Call | What it does |
|-|-|
| `simulate(amplitudes, operations)` | Takes a list of `Complex`, and returns the final list and the counts. It works on a copy. |
| `State.zero(n)`, `State.of(amplitudes)` | Makes a state that's changed in place. It takes 16 × 2^n bytes, and running it needs no second copy. |
| `State.from_parts(floats)` | Takes over a list of alternating real and imaginary parts. |
| `state.run(operations)` | Applies the operations, restores the original order, and returns the `Counts`. |
| `state.apply(operations)`, `state.restore()` | The two halves of `run`, for a circuit that comes in batches. |
| `state.amplitude(index)`, `state.amplitudes()` | Reads in the original order, wherever the qubits are now. |
| `state.position_of(qubit)`, `state.stored_parts()` | Says where a qubit is now, and shows the numbers as they're stored. |
| `plan(n, operations)` | Lists the swaps that would be made, with no need for a state. |

`gates` has `x`, `y`, `z`, `h`, `phase`, `rx`, `ry`, `rz`, `cx`, `cz`, `swap` and `rzz`, and `one_qubit` and `two_qubit` for your own matrices. Any of them takes `.controlled_by([…])`.

An operation that names a missing qubit, names one twice, or has an entry that isn't finite fails with `BadOperation`. A list that isn't 2^n amplitudes fails with `BadLength`.

**Tolerance.** After k unitary operations on a state of norm 1, the Euclidean distance from a plain simulator's state is at most k × 1e-14. The circuits below end less than 1e-15 apart.

## How it works
The lowest 15 positions are *low*, so a block is 512 KB. To suit another cache, pass `low_count`, which can be 2 or more. An operation *needs* the qubits whose values it mixes. Controls and diagonal gates need none, and never cause a move.

planning/ cuts the operations into stages, without changing their order. Before each stage, the low qubits that are needed latest make way for high ones that are needed sooner. engine/ makes all of those swaps in one pass, by trading tiles of vector rows, and interleaves the rows if position 0 moves. Restoring the order takes at most two passes.

## Speed
These times are for 26 qubits (1 GB) on a shared four-core Xeon, where they vary by about a third. To measure yours, run `stet build bench/main.stet -o tmp/bench && tmp/bench 26`. A second argument sets `low_count`, so `26 26` turns reordering off.

| Circuit | Plain simulator | No reordering, one core | One core | Four cores |
|-|-:|-:|-:|-:|
| Fourier transform, 364 operations | 46 s | 16 s | 5.6 s | 1.7 s |
| Layers of rotations and CX, 204 | 28 s | 13 s | 10 s | 2.4 s |
| Random gates, 200 | 32 s | 12 s | 7.5 s | 1.7 s |

## What's proved, and what's tested
**Proved, about planning and bookkeeping:**
- The qubit that the planner moves out is always the low one that's needed latest, and it makes way for one that's needed sooner.
- In the planner's layout for a stage, no operation of that stage needs a high qubit, and no high qubit is needed before a low one.
- Planning always ends, and puts each operation in exactly one stage, in order.
- The record of positions gives each qubit a position of its own, and shows the original order after `run` or `restore`.
- If an operation is refused, the state is left as it was.

**Only tested,** which includes all of the code that touches amplitudes:
- Reordering changes no bit of any number, undoing it restores the list exactly, and the counts are right. That's tried for every set of swaps on up to 7 qubits, and for samples on up to 20, on real threads. Signed zeros, infinities, subnormals and NaN are included, though Stet can't look at a NaN's payload.
- Final states are within the tolerance of reference/plain.stet on up to 20 qubits, and of the exact Fourier transform on 24.
- The swaps that a plan lists lead to the planner's layout, and the amplitudes are where the record says.
- Which qubits a gate needs, which operations are refused, and that no plan could have fewer stages.

**Checked on every call:** that no position is in two swaps of one pass, and the engine's indexes.
