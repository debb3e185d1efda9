# Notes

## Rules that must always hold
1. Reordering never changes a single bit of any number in my state.
2. Undoing the reordering gives me my list back exactly.
3. The package always knows where each of my qubits is.
4. The qubit that's moved out is always the one that I need latest.
5. My final state agrees with a plain simulator's, within the tolerance.
6. The counts say how much data reordering really moved.
7. If one of my operations, busy lists, readings or measurements is refused, my state is left as it was.
8. Reading never changes a bit of my state, or where my qubits are.
9. Chances, values and outcomes are for the qubits that I named, wherever they've been moved.
10. Measuring the same qubits again straight away gives the same outcome, whatever the seed.
11. A busy list never brings in a qubit that none of my operations needs.
12. A plan's lists name each of my operations exactly once, in the stage that runs it.

## Other rules
SPEC.md and README.md give the rest.

### Running a circuit
- An angle can be any finite number.
- A matrix counts as diagonal only if its other entries are exactly 0.
- Gates that aren't unitary, to within 1e-6, run one at a time, and so are slower.
- "Needed latest" goes by the order in which you gave the operations that haven't run yet.
- A busy qubit that's high comes in as any other does, so it can share an earlier pass if a later operation in the batch needs it.
- The counts cover the passes over the state, including the way back. They leave out what gates read, write or move, even a swap gate, and the shuffles inside a block for a gate on position 0 or 1.
- The last bits of a result can depend on `low_count`, on how the operations are split into calls, and on whether the state came from `State.zero`.

### Reading and measuring
- A seed is any Int. It picks the same amplitudes whichever qubits are listed, and asking for more shots gives the same ones first. Where the qubits are doesn't matter, unless a draw falls within rounding of the edge between two outcomes.
- Rounding never takes a chance outside 0 to 1, or a product's value outside -1 to 1. A weighted total that's too large for a float is infinite.
- Measuring accepts whatever outcome it draws, even one that's too unlikely to force.

### Mistakes
- A busy list with several faults is refused for the first, and a reading or a measurement for its first bad argument. The state's norm is checked after the arguments, even with no qubits, terms or shots to read.
- It's a caller's mistake, and panics, to ask for an amplitude or a qubit's position that isn't in the state, or for a stage's list without the stages before it. A plan's first few stages can be listed by themselves.
- A state or a list of shots that's too large for memory stops the program, and isn't a failure that can be caught.

### The benchmark
- If `STET_CORES` is set, the benchmark takes that as the number of cores, even if the machine has fewer.
