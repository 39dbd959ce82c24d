# Polymer Bead Watermark Lab

`beadlab` writes a file onto simulated polymer strands, reads them through a pore that stutters, skips and misreads, and recovers the file by inferring the drift. It's a watermark code in the style of Davey and MacKay, for researchers to experiment with.

## Using it

Build it with `stet build -o tmp/beadlab`, and put that on your PATH.

    $ seq 100000 | head -c 20480 > file
    $ beadlab encode file -o strands
    wrote 20,480 bytes onto 83 strands (424,960 beads)
    $ beadlab damage strands -o reads --noise 0.05
    read 83 strands (423,950 beads), with insert 0.05, drop 0.05 and misread 0.05
    $ beadlab recover reads -o back
    recovered 20,480 bytes, and the checksum agrees

Strands beyond repair are named, and then nothing is written:

    $ sed '10d;20,22d' reads > fewer
    $ beadlab recover fewer -o back
    beadlab: not recovered: 4 of 83 strands beyond repair
      strand 2 (bytes 496-743)
      strands 12-14 (bytes 2976-3719)

`chart` damages and recovers a file several times at each level of noise. `--csv` prints a table instead.

    $ beadlab chart file --from 0.07 --to 0.1 --steps 6
     noise  strands recovered                                  files
    0.0700  │████████████████████████████████████████│ 100.0%  5/5
    0.0750  │███████████████████████████████████████▉│  99.7%  4/5
    0.0800  │██████████████████████████████████████▌ │  96.3%  0/5
    0.0850  │███████████████████████████████▋        │  79.2%  0/5
    0.0900  │█████████████▍                          │  33.4%  0/5
    0.0950  │██▍                                     │   6.0%  0/5
    0.1000  │                                        │   0.0%  0/5

| Option | Of | What it does |
|-|-|-|
| `--strand-bytes`, `--parity`, `--watermark` | encode, chart | Set the bytes on a strand (1 to 65,536), the outer code's parity (0 to 400%) and the code's seed |
| `--insert`, `--drop`, `--misread` | damage, chart | Fix one fault's rate, while the others follow the noise |
| `--insert`, `--drop`, `--misread` | recover | Have the decoder assume another rate than the one that `damage` recorded |
| `--band` | recover, chart | Set how many beads of drift the lattice allows either way |
| `--seed` | damage, chart | Choose the pore's faults |

`beadlab COMMAND --help` has the rest. The exit code is 1 if the file wasn't recovered, and 2 for a bad option or a file that can't be read, understood or written.

## How it works

- **Strands.** Each holds its number, 248 bytes of the file and a CRC-32. They're kept as lines of text, in any order, under a label that has the file's size, its SHA-256 and the code's settings. The label doesn't go through the pore. See src/strand.stet and src/tube_file.stet for the formats.
- **Outer code.** Each strand has its own LDPC code over GF(16), of rate 1/2 by default, which is decoded by belief propagation.
- **Watermark.** There are four beads, A to D. A 4-bit symbol covers five beads of a pseudorandom watermark, and changes at most one.
- **Pore.** A bead is dropped, or else read once, or twice if the pore stutters. Any reading may give one of the other three beads.
- **Lattice.** Forward-backward inference gives each symbol's likelihoods. Its band follows the straight line from the start of the read to its end, and by default is six standard deviations of the drift to each side. Rows are rescaled at each symbol, and no drift's share may fall below 1e-100.
- **Quick decoder.** Each read first gets the same inference in F32, over a window of 32 drifts that follows the weight through the band (src/beam.stet and src/quick_belief.stet). If that doesn't give a piece whose CRC agrees, the full decoder above starts afresh.

On four cores with AVX-512:

| Run | Time | Memory |
|-|-|-|
| A chart of 20 KB, at 11 levels with 10 trials | 3.5 s | 12 MB |
| 2 MB at a noise of 0.05: encode, damage, recover | 0.08 s, 0.12 s, 0.45 s | 6, 5, 9 MB |
| 20 KB as one strand, likewise | 0.03 s, 0.01 s, 0.08 s | 10, 4, 29 MB |

With only AVX2, decoding takes up to twice as long. The full decoder is some 20 times slower than the quick one on a default strand, and does all the work where the three rates add up to over 0.42, or the band is too narrow for the window. Its time grows with `--band`, and as a strand's length to the power 1.5: the longest, of 3.3 million beads, takes two minutes and 290 MB at a noise of 0.15. The file itself is held in memory, but its strands are read and written in batches, except by `chart` or to a device.

## What's proved, and what's tested

Proved, for every run that doesn't panic:
- `recover` saves only bytes whose SHA-256 is the label's, and reports success only after saving them. This holds because the checksum is checked on every call.
- A batch of reads gives a piece for exactly those strands that one of them decodes to, and the list of lost strands has exactly those strands of the file that have no piece. Decoding a read, gathering the pieces of every batch, and printing that list, are only tested.
- `recover` gives up on a read only if the full decoder does.
- A symbol's sparse form changes at most one bead, and no two symbols have the same form.

Only tested:
- On strands of one to three symbols, the full decoder's likelihoods match a sum over every alignment in the band, taken one at a time, to 12 digits.
- Long strands don't underflow. One whose probability is too small for a float matches a version in logarithms. On 50,000 beads, symbols are right as often as their likelihoods say. A very wide band changes nothing, and a burst of 300 drops spoils only the symbols near it.
- The code, the pore and the full decoder match plain versions to the bit.
- The quick decoder's likelihoods match the full one's to about three places, on reads that the assumed pore made, and its verdicts match too. That's a matter of chance, and not a guarantee: it might repair a strand that the full one would lose. That didn't happen in 2.3 million strands of seven designs, most of them at their code's limit.
- The pore's rates, the outer code, the file format, the chart, the speed, and that files come back through noise, the same way for the same seed.

Indexes and arithmetic that the compiler couldn't prove safe are checked at run time.
