# Reviews
The owner has since settled points 1 to 9 below. README.md and NOTES.md say what holds today, and README.md says what the claims now cover.

## 2027-01-08, at 5a8d645
No bug was found.

### What was tried
- About 109,000 runs of six batches each against the plain simulator, on 1 to 22 qubits (6,300 on 11 or more, and 31 on 16 or more). They mixed fresh and full states, busy lists, changes of `low_count`, angles from 1e-323 to 1e300, many controls, gates that aren't unitary, and batches of up to 6,000 operations. Between batches they read, measured, forced and restored. The worst errors were 2.7e-16 an operation and 1.2e-15 a reading. No high qubit moved unless the batch had it as a target.
- A state with known chances and values on 24 and 29 qubits, reordered with a busy list. The readings were within 1e-15, and a million shots followed the chances.
- README.md's twenty parity checks, which make 2 passes with the list and 20 without.
- Plans of a million operations on 55 qubits, with none, half or all busy, and 2, 18 or 54 low. The slowest took a second.
- No qubits, norms at and past the limits, NaN, weights near 1e308, extreme and neighboring seeds, and the largest `low_count`.

### For the owner to decide
Each of these follows the written rules, but could hurt a user.

1. **A busy qubit can go while one that isn't busy stays.** On five qubits with three low and qubit 2 busy, H on 4, 0 and 1 leaves the positions 0, 1, 4, 3, 2. The ticket's first rule, read alone, would move out qubit 1. SPEC.md's "always the one needed latest" moves out qubit 2. This is the open question in NOTES.md.
2. **A correct busy list can move more data than none.** On 20 qubits, apply twenty batches: CX from 0 and from 1 onto qubit 19 or 18 in turn, and then RX on qubits 0 to 15. With no list they make 40 passes and 40 swaps, and move 336 MB. With 18 and 19 busy they make 40 passes and 59 swaps, and move 415 MB. With RX on just 0 to 13, so that everything fits, the list cuts 20 passes to 2.
3. **Reusing a seed ties measurements together, with no warning.** H, measure, H and measure on one qubit gave equal outcomes for all of 10,000 seeds when both calls had the same seed, and for 5,008 when the second had the next seed. README.md warns of this.
4. **A huge state overflows, with no warning.** With 1e308 at indexes 0 and 4 of 12 qubits, H on 2, 3 and 4 makes amplitude 0 Infinity and NaN. The plain simulator gives 7.07e307. README.md warns of this too.
5. **After a long circuit, `force` can accept rounding noise.** A million RX gates of 2π × 0.37 should leave a qubit at 0. Forcing 1 then succeeds, with chance 2e-21, as the limit of 1e-24 doesn't grow with the circuit. After 10,000 gates it's refused.
6. **The counts leave out some moves.** H on 0, H on 1 and a swap of 0 and 11, on 12 qubits, count nothing as moved. NOTES.md says that swap gates and shuffles inside a block aren't counted, though its rule 6 is that the counts say how much data really moved.

### What the claims permit
These seven slips were planted together in a copy, and `stet prove` still passed all 398 claims. The tests caught each one alone, and the committed code has none of them.
- `run` resets the record of positions, and doesn't move the amplitudes home.
- `apply` ignores the value of `low_count`.
- `apply` makes an unplanned swap when it's given a busy list.
- `apply` tells the engine the wrong positions for its qubits.
- `qubit_chances` reads as if no qubit had moved.
- So does `expectation`.
- `measure` always reports a chance of 1.

## 2027-01-08, a second review, at f7a48f8
No bug was found. This one looked where the first didn't, and left what's called proved alone. The six points above still stand.

### What was tried
- Large states with known answers. Separate circuits ran on clusters of up to ten scattered qubits, so that the whole state was the product of small ones from the plain simulator. There were 1,788 runs of three batches on 16 to 30 qubits (88 on 23 or more, and 3 on 30), with busy lists, changes of `low_count`, readings and measurements. Above 18 qubits, about 280,000 amplitudes were compared after each batch, and not all. The worst errors were 1e-16 an operation and 1e-14 a reading.
- Other builds. 703 of those runs were without AVX-512, as on most laptops, and 100 smaller ones were in a development build. tests/fingerprints.stet prints the same in all three builds. ARM, Mac and Windows weren't tried, as their runtimes aren't installed.
- 20,000 runs of hand-made matrices on 11 to 14 qubits: entries rounded to 4 to 15 places, permutations with phases, -0, and specks from 5e-324 to 2e-6 in place of zeros. The worst error was 1.1e-16 an operation.
- Seventeen regular circuits, such as Grover's search, adders, QAOA and one gate repeated, with up to 200,000 operations on 4 to 20 qubits. All were within the tolerance, and from 10 qubits up all were faster than the plain simulator.
- A program that adds the package, and runs 32 copies of a reordered state in a parallel loop and in tasks. They matched the same runs made in turn, bit for bit. A run that outlasted its task's deadline was still complete.
- Eight qubits measured one at a time, 100,000 times for each of three ways to number the seeds. The joint outcomes were even. Two million shots from 200 neighboring seeds shared no run of three.
- Time and memory for each reading on 26 qubits, and for products and shots on 29, in order and shuffled. The peak was 40 MB above the state, with a million shots. Those shots took 5.6 s on 29 shuffled qubits.

### For the owner to decide
7. **A projector can turn rounding noise into a sure answer, with no warning.** On `State.zero(2)`, run H on 0 twice, and then the matrix `[[0, 0], [0, 1]]` on 0. That selects an impossible outcome, and the plain simulator leaves exactly 0, which every chance or measurement would refuse. The package leaves a squared norm of 1.8e-33, and `chances([0])` gives `[0, 1]`. It does the same on 10 qubits, but refuses on 12. `force([0], 1)` in place of the matrix is refused on all three. No written rule is broken, as the tolerance covers only unitary gates, but README.md doesn't warn of it.
8. **Turning reordering off also leaves the gates one core.** README.md offers `26 26` as the benchmark with no reordering, and doesn't say so. A student would credit reordering with a gain that's mostly from the cores. These are medians of five runs of the benchmark's three kinds of circuit, on a full state of 26 qubits.

   | Circuit | Four cores, default | Four cores, `low_count` 26 | One core, default | One core, `low_count` 26 |
   |-|-:|-:|-:|-:|
   | Fourier | 0.77 s | 2.0 s | 2.9 s | 2.0 s |
   | Layers | 0.51 s | 2.3 s | 1.9 s | 2.4 s |
   | Random | 1.3 s | 4.5 s | 4.5 s | 4.2 s |
9. **A plan's stages can seem to hold an operation twice.** With three qubits and two low, H on 0, 1 and 2 and then Z on 0 plans a stage with `0..2` and `early` 3, and then one with `2..4`. A caller who replays or counts each range and its `early` list gets Z twice. The comment on `Stage` says to skip those that an earlier stage ran, but README.md says only that each stage comes with its operations, and no public call gives the lists that are really run.
