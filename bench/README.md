# Benchmarks
Run these commands from the package's top folder. Its README.md says how to compare the package with the plain simulator, and reordering with none.

## Running circuits
These are medians of five runs on four shared cores of an AMD EPYC, where they vary by about a third. To measure yours, run `stet build bench/load.stet -o tmp/load && tmp/load`. A fresh state's time includes making it, and a full state has no zeros to skip.

| 26 qubits (1 GB) | Fresh state | Full state | Full, without AVX-512 |
|-|-:|-:|-:|
| Ten steps of a spin chain, 510 operations | 0.47 s | 0.67 s | 1.3 s |
| Fourier transform, 364 | 0.26 s | 0.50 s | 0.61 s |
| Eight variational layers, 616 | 0.24 s | 0.49 s | 0.85 s |
| Ten layers of random two-qubit gates, 130 | 1.2 s | 1.5 s | 2.7 s |

Running the spin chain a step at a time, and summing every `amplitude(index)` after each, takes 2.3 s. `amplitudes()` adds about 1 s to that, and a second gigabyte for its copy. 2,000 runs of the variational layers on 14 qubits take 0.32 s.

## Reading and measuring
`stet build bench/results.stet -o tmp/results && tmp/results` times reading and measuring. These medians are from a slower machine, with four shared cores of an Intel Xeon.

| 26 qubits, full | In the original order | Reordered |
|-|-:|-:|
| One step of the spin chain, by `run` or by `apply` | 0.35 s | 0.30 s |
| Every qubit's chance | 0.15 s | 0.15 s |
| The chain's energy, 25 ZZ and 26 X terms | 0.55 s | 0.54 s |
| A million shots of all qubits | 0.33 s | 0.47 s |
| Measuring a qubit | 0.31 s | 0.30 s |

The shots take about 0.8 s if the positions are thoroughly shuffled.

## Comparing two builds
`stet build bench/fingerprints.stet -o tmp/fingerprints && tmp/fingerprints` prints hashes of many results and their counts. If a change should leave every bit as it was, compare what this prints before and after.
