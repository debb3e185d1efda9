# Reviews

## 2027-01-08, at 5a8d645
No bug was found.

### What was tried
- About 109,000 runs of six batches each against the plain simulator, on 1 to 22 qubits (6,300 on 11 or more, and 31 on 16 or more). They mixed fresh and full states, busy lists, changes of `low_count`, angles from 1e-323 to 1e300, many controls, gates that aren't unitary, and batches of up to 6,000 operations. Between batches they read, measured, forced and restored. The worst errors were 2.7e-16 an operation and 1.2e-15 a reading. No high qubit moved unless the batch had it as a target.
- A state with known chances and values on 24 and 29 qubits, reordered with a busy list. The readings were within 1e-15, and a million shots followed the chances.
- README.md's twenty parity checks, which make 2 passes with the list and 20 without.
- Plans of a million operations on 55 qubits, with none, half or all busy, and 2, 18 or 54 low. The slowest took a second.
- No qubits, norms at and past the limits, NaN, weights near 1e308, extreme and neighboring seeds, and the largest `low_count`.

### For the owner to decide
Each of these follows the written rules, but could hurt a user.

1. **A busy qubit can go while one that isn't busy stays.** On five qubits with three low and qubit 2 busy, H on 4, 0 and 1 leaves the positions 0, 1, 4, 3, 2. The ticket's first rule, read alone, would move out qubit 1. SPEC.md's "always the one needed latest" moves out qubit 2. This is the open question in NOTES.md.
2. **A correct busy list can move more data than none.** On 20 qubits, apply twenty batches: CX from 0 and from 1 onto qubit 19 or 18 in turn, and then RX on qubits 0 to 15. With no list they make 40 passes and 40 swaps, and move 336 MB. With 18 and 19 busy they make 40 passes and 59 swaps, and move 415 MB. With RX on just 0 to 13, so that everything fits, the list cuts 20 passes to 2.
3. **Reusing a seed ties measurements together, with no warning.** H, measure, H and measure on one qubit gave equal outcomes for all of 10,000 seeds when both calls had the same seed, and for 5,008 when the second had the next seed. README.md warns of this.
4. **A huge state overflows, with no warning.** With 1e308 at indexes 0 and 4 of 12 qubits, H on 2, 3 and 4 makes amplitude 0 Infinity and NaN. The plain simulator gives 7.07e307. README.md warns of this too.
5. **After a long circuit, `force` can accept rounding noise.** A million RX gates of 2π × 0.37 should leave a qubit at 0. Forcing 1 then succeeds, with chance 2e-21, as the limit of 1e-24 doesn't grow with the circuit. After 10,000 gates it's refused.
6. **The counts leave out some moves.** H on 0, H on 1 and a swap of 0 and 11, on 12 qubits, count nothing as moved. NOTES.md says that swap gates and shuffles inside a block aren't counted, though its rule 6 is that the counts say how much data really moved.

### What the claims permit
These seven slips were planted together in a copy, and `stet prove` still passed all 398 claims. The tests caught each one alone, and the committed code has none of them.
- `run` resets the record of positions, and doesn't move the amplitudes home.
- `apply` ignores the value of `low_count`.
- `apply` makes an unplanned swap when it's given a busy list.
- `apply` tells the engine the wrong positions for its qubits.
- `qubit_chances` reads as if no qubit had moved.
- So does `expectation`.
- `measure` always reports a chance of 1.
