# How the code is arranged
This page is for someone who will change the package. Read "How it works" in README.md first, as it explains positions, blocks, passes and stages.

| Where | What's there |
|-|-|
| qubits.stet, state.stet, results.stet | The public calls that run a circuit, make a state and read it. They're parts of one module. |
| batches.stet, rules.stet | That module's private work, and the words that its claims use. |
| gates.stet | The usual gates. |
| proved.stet | Claims about several calls together. |
| circuit/ | What a caller can ask for, and the checks that refuse it. |
| planning/ | The record of where each qubit is, and the planner, which cuts a batch into stages. |
| engine/reordering/ | The code that moves amplitudes, and finds them again. It does no arithmetic on them. |
| engine/running/ | The code that runs a stage's gates. |
| reading/ | Chances, values, shots and measurements. |
| reference/ | The plain simulator that tests compare with, and sample circuits. |
| test/ | Scripts that test built programs, with the tests of the public calls in test/api/. A module's own tests are beside it. |
| bench/, demo/ | The benchmarks, and a longer example. |

Lemmas are in the proofs/ folders, where a file's `part of` line names its module. To read a module without its claims, run `stet doc FILE --code`.

## What the engine's two halves share
A state is stored as its *parts*, which are each amplitude's real part and then its imaginary one. A *row* is a few neighboring parts in one vector register, and each part is in a *lane* of it. A full row has four amplitudes, whose indexes differ in the two *bottom* positions, 0 and 1. engine/rows.stet loads and shuffles rows, and engine/bits.stet walks through indexes.

## Reordering
A stage's swaps take one pass, in which each amplitude trades places with its *partner* (partners.stet). The state is cut into *sections* for the threads (reorder.stet). Two sections trade a *tile* at a time, and two tiles trade a *patch* of up to four rows at a time. The rows are interleaved if a bottom position moves (tiles.stet). While the state is reordered, locator.stet finds where an amplitude is stored.

## Running gates
stages.stet runs a stage. It takes the gates one by one if there are few gates or qubits, and otherwise does the following.

1. It breaks the gates into *pieces*, which are phases, turns and flips (pieces.stet).
2. It orders the pieces, and packs them into *steps* for the vector code (queue.stet, schedule.stet, steps.stet). A *sweep* is a step that turns up to three qubits (draft.stet, sweeps.stet), and a *fan* applies many phases through tables (fans.stet). Any other gate runs by itself (kernels.stet, dense.stet).
3. It runs the steps on each block, a *panel* of 512 KB at a time, and fetches the next panel meanwhile (blocks.stet, fetch.stet).

A qubit is *in use* once it may be 1. A state from `State.zero` starts with none in use, and the steps skip the amplitudes that are therefore 0.

## Reading
A reading adds up the state as it lies, a short *stretch* at a time, and joins the totals without losing their roundings (sums.stet, weights.stet, chances.stet). Many products share each read of the state, which goes a *bundle* of stretches at a time (products.stet). A shot picks a *bin* of amplitudes from a table, and then one of those (shots.stet).
