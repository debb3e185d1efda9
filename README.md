# qubits
A package that simulates a quantum state, and reorders it so that upcoming operations work on nearby values. It looks ahead through your operations, moves the qubits that are needed soonest into the low bits of the index, and runs many operations on each block while that's in the cache. You get the state back in the original order, with counts of the data moved.

Add it to your project with `stet add PATH/TO/THIS/FOLDER lab/qubits`.

```
import lab/qubits
import lab/qubits/gates

fn main() {
  var state = qubits.State.zero(20)
  counts = state.run([gates.h(19), gates.cx(19, 0)])

  both_ones = state.amplitude((1 << 19) + 1)  // Qubit q is bit q of the index.
  Console.print(both_ones.norm_squared().to_fixed(3))  // 0.500
  Console.print("{counts.passes} passes, {counts.bytes_moved()} bytes")  // 2 passes, 16777216 bytes
}
```

For a longer example, `stet build demo/main.stet -o tmp/demo && tmp/demo` draws a flipped spin spreading along a chain.

| Call | What it does |
|-|-|
| `simulate(amplitudes, operations)` | Takes a list of `Complex`, and returns the final list and the counts. It works on a copy. |
| `State.zero(n)`, `State.of(amplitudes)` | Makes a state that's changed in place. It takes 16 × 2^n bytes, and running it needs no second copy. |
| `State.from_parts(floats)` | Takes over a list of alternating real and imaginary parts. |
| `state.run(operations)` | Applies the operations, restores the original order, and returns the `Counts`. |
| `state.apply(operations)`, `state.restore()` | The two halves of `run`, for a circuit that comes in batches. |
| `state.amplitude(index)`, `state.amplitudes()` | Reads in the original order, wherever the qubits are now. |
| `state.position_of(qubit)`, `state.stored_parts()` | Says where a qubit is now, and shows the numbers as they're stored. |
| `plan(n, operations)` | Lists the stages that would be run, each with its swaps and operations. It needs no state. |

`gates` has `x`, `y`, `z`, `h`, `phase`, `rx`, `ry`, `rz`, `cx`, `cz`, `swap` and `rzz`, and `one_qubit` and `two_qubit` for your own matrices. Any of them takes `.controlled_by([…])`.

An operation that names a missing qubit, names one twice, or has an entry that isn't finite fails with `BadOperation`. A list that isn't 2^n amplitudes fails with `BadLength`.

**Tolerance.** After k unitary operations on a state of norm 1, the Euclidean distance from a plain simulator's state is at most k × 1e-14. In practice it's far less: the circuits below, run for thousands of operations on 14 qubits, ended less than 2e-14 apart.

## How it works
The lowest 15 to 18 positions are *low*, as `low_count_for(n)` says, so a block is 512 KB to 4 MB. To suit another cache, pass `low_count`, which can be 2 or more. An operation *needs* the qubits whose values it mixes. Controls and diagonal gates need none, and never cause a move.

planning/ cuts the operations into stages. Before each stage, the low qubits that are needed latest make way for high ones that are needed sooner. A stage also runs later operations *early*, if their qubits are low and they commute with all that they pass.

engine/ makes a stage's swaps in one pass, by trading tiles of vector rows, and interleaves the rows if position 0 or 1 moves (reorder, tiles). Restoring the order takes at most two passes. It then runs the stage's gates on each block:
- It breaks them into phases, turns and flips (pieces), and packs those into sweeps that each turn up to three qubits (queue, schedule, draft, sweeps). Many phases at once go through tables (fans), and any other gate runs by itself (kernels, dense).
- It works on 512 KB at a time, and fetches the next part meanwhile (blocks, fetch).
- A state from `State.zero` remembers which qubits are still 0, and gates skip the amplitudes that are therefore 0.

## Speed
These are medians of five runs on four shared cores of an AMD EPYC, where they vary by about a third. To measure yours, run `stet build bench/load.stet -o tmp/load && tmp/load`. A fresh state's time includes making it, and a full state has no zeros to skip.

| 26 qubits (1 GB) | Fresh state | Full state | Full, without AVX-512 |
|-|-:|-:|-:|
| Ten steps of a spin chain, 510 operations | 0.47 s | 0.67 s | 1.3 s |
| Fourier transform, 364 | 0.26 s | 0.50 s | 0.61 s |
| Eight variational layers, 616 | 0.24 s | 0.49 s | 0.85 s |
| Ten layers of random two-qubit gates, 130 | 1.2 s | 1.5 s | 2.7 s |

Running the spin chain a step at a time, and summing every `amplitude(index)` after each, takes 2.3 s. `amplitudes()` adds about 1 s to that, and a second gigabyte for its copy. 2,000 runs of the variational layers on 14 qubits take 0.32 s.

To compare with the plain simulator, run `stet build bench/main.stet -o tmp/bench && tmp/bench 26`. A second argument sets `low_count`, so `26 26` turns reordering off.

## What's proved, and what's tested
**Proved, about planning and bookkeeping:**
- The qubit that the planner moves out is always the low one that's needed latest, and it makes way for one that's needed sooner. That goes by its list of what's still needed, and crossing off the operations that ran early is only tested.
- In the planner's layout for a stage, no operation in the stage's range still needs a high qubit, and no high qubit is needed before a low one.
- Planning always ends, and puts each operation in exactly one stage's range, in order.
- The record of positions gives each qubit a position of its own, and shows the original order after `run` or `restore`.
- If an operation is refused, the state is left as it was.

**Only tested,** which includes all of the code that touches amplitudes:
- Reordering changes no bit of any number, undoing it restores the list exactly, and the counts are right. That's tried for every set of swaps on up to 7 qubits, and for samples on up to 20, on real threads. Signed zeros, infinities, subnormals and NaN are included, though Stet can't look at a NaN's payload.
- Final states are within the tolerance of reference/plain.stet on up to 22 qubits, from fresh states and full ones, and of the exact Fourier transform on 24.
- Each operation runs exactly once. One that runs early needs only low qubits, and passes only operations that it commutes with.
- The swaps that a plan lists lead to the planner's layout, and the amplitudes are stored and read where the record says.
- Which qubits a gate needs, which operations are refused, and that no stage's range could be longer.
- Packing a stage's gates into sweeps comes to an end.

**Checked on every call:** that no position is in two swaps of one pass, and the engine's indexes.
