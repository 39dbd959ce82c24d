# Polymer Bead Watermark Lab

`beadlab` is a terminal laboratory for coding researchers. It writes a file onto simulated strands of beads, reads them through a pore that stutters, skips and misreads, and recovers the file. One repeated or missing bead shifts everything after it, so the decoder has to infer that shift, which is called the drift. It does so with a watermark code in the style of Davey and MacKay.

## Send a file through the pore

Build the program, and then encode a file, damage it and recover it:

    $ stet build -o tmp/beadlab
    $ cd tmp
    $ seq 100000 | head -c 20480 > file
    $ ./beadlab encode file -o strands
    wrote 20,480 bytes onto 83 strands (424,960 beads)
    $ ./beadlab damage strands -o reads --noise 0.05
    read 83 strands (423,950 beads), with insert 0.05, drop 0.05 and misread 0.05
    $ ./beadlab recover reads -o back
    recovered 20,480 bytes, and the checksum agrees
    $ cmp file back

Each **strand** holds a numbered piece of the file, as a line of the letters A to D. A **read** is what the pore made of a strand, and the **noise** is the chance of each kind of fault at each bead. A text file of strands or reads, in any order, is a **tube**. Its first few lines are its **label**, which gives the file's size, its SHA-256 and the settings, and doesn't go through the pore.

If some strands are beyond repair, `recover` names them and writes nothing:

    $ sed '10d;20,22d' reads > fewer
    $ ./beadlab recover fewer -o back
    beadlab: not recovered: 4 of 83 strands beyond repair
      strand 2 (bytes 496-743)
      strands 12-14 (bytes 2976-3719)

The exit code is then 1. It's 2 for a bad option, or for a file that can't be read, understood or written.

## Chart success against noise

`chart` damages and recovers a file several times at each level of noise. With `--csv`, it prints a table instead of bars.

    $ ./beadlab chart file --from 0.07 --to 0.1 --steps 3
     noise  strands recovered                                  files
    0.0700  │████████████████████████████████████████│ 100.0%  5/5
    0.0800  │██████████████████████████████████████▌ │  96.3%  0/5
    0.0900  │█████████████▍                          │  33.4%  0/5
    0.1000  │                                        │   0.0%  0/5

## Other experiments

**Spares** are extra strands, from which lost ones can be rebuilt. The file's strands are dealt into groups of up to 128, and each group has its own spares. Here, `--lose` has the pore miss six whole strands, one of which is a spare:

    $ ./beadlab encode file -o strands --spares 10
    wrote 20,480 bytes onto 83 strands and 9 spares (471,040 beads)
    $ ./beadlab damage strands -o reads --noise 0.05 --lose 0.05
    read 86 strands (439,193 beads), with insert 0.05, drop 0.05 and misread 0.05
    lost 6 strands
    $ ./beadlab recover reads -o back
    recovered 20,480 bytes, and the checksum agrees
    rebuilt 5 strands from spares

The **band** is how many beads of drift the decoder allows either way. By default it follows the pore's rates, so a strand that was cut by hand may need a wider one. `recover` hints at that, but goes by length alone, so a wider band may not help:

    $ sed '9,$s/.\{100\}$//' reads > cut
    $ ./beadlab recover cut -o back
    beadlab: not recovered: 83 of 83 strands beyond repair
      strands 0-82 (bytes 0-20479)
    a --band wider than 72 may help 80 reads of unexpected length

The **slack** is how far a read may be from its expected length. With `--length-slack`, reads that are further off are **set aside** and not decoded, which saves time on fragments. An undamaged read of one of the file's own strands is always kept. That exception flatters the chart of a tight slack, since short strands often arrive undamaged.

| Option | Commands | What it sets |
|-|-|-|
| `--strand-bytes` | encode, chart | The bytes on a strand, from 1 to 65,536 (248 by default) |
| `--parity` | encode, chart | Each strand's error-correcting symbols, from 0 to 400% (100 by default) |
| `--spares` | encode, chart | The spare strands, from 0 to 100% (0 by default) |
| `--watermark` | encode, chart | The seed of the code |
| `--insert`, `--drop`, `--misread` | damage, chart | One fault's rate, while the others follow the noise |
| `--insert`, `--drop`, `--misread` | recover | A rate to assume in place of the label's |
| `--lose` | damage, chart | The chance that the pore misses a whole strand |
| `--seed` | damage, chart | The seed of the pore's faults |
| `--band`, `--length-slack` | recover, chart | The band and the slack, in beads |

`./beadlab COMMAND --help` lists the rest.

## Warnings and limits

- **Check every exit code in a pipeline.** With `-o /dev/stdout`, the commands can be piped into each other, and their summaries go to standard error. If `damage` meets a malformed line, part of its tube may already have gone out, and that looks like a tube with strands missing.
- **`-o` can't be a named pipe or `>(command)`.** For a device other than standard output, such as `/dev/null` or `/dev/fd/3`, the whole tube is held in memory, which takes about 21 times the file's size.
- **The label has to arrive intact,** since nothing protects it. The file has to fit in memory, and on at most 2^32 strands, counting its spares.
- **Spares only help their own group.** A larger file has more groups that could be unlucky, so set `--spares` well above the share that you expect to lose.
- **Keep different files' reads apart.** Only a CRC-32 tells them apart, so one pair of files in 2^32 take each other's strands, and `recover` may then say that the checksum disagrees.
- **Long strands and hopeless reads are slow.** On four cores, 2 MB at a noise of 0.05 is recovered in half a second. But the longest strand, at a noise of 0.15, takes two minutes and 290 MB.
- **`--band` has no cap.** Time and memory grow with it, and a band of millions on a long strand can run out of memory.
- **A forced kill can leave a hidden file** beside the output, named like `.strands.….saving~`, which you can delete. Ctrl-C, SIGTERM or a hangup removes that file and ends the command within two seconds, unless it has to wait for the disk to free many gigabytes, or for `damage` to finish an enormous line. A second Ctrl-C is a forced kill. Either way, the output file is as it was or else complete.
- **An insertion is always a stutter,** which is a second reading of the same bead.
- **The likelihoods are only known to be exact on tiny strands,** of up to four symbols, and the shortest that `encode` writes has 18. On longer ones, a burst of faults that's less likely than about 1e-100 is taken as a jump in the drift.

## How it works

A strand holds its number, its piece of the file and a CRC-32 (src/strand.stet). An outer code, which is an LDPC code over GF(16), adds parity to those as 4-bit **symbols** (src/ldpc.stet). The **watermark** is a known pseudorandom row of beads, and each symbol covers five of them and changes at most one (src/beads.stet). Each group and its spares form a Reed-Solomon code (src/groups.stet).

To decode a read, forward-backward inference over position and drift gives each symbol's likelihoods, and belief propagation then solves the outer code. A **quick decoder** tries first, and follows only the likeliest drifts (src/beam.stet). If the CRC of its answer disagrees, the **full decoder** goes over the whole band, which is some 20 times slower (src/lattice.stet).

The commands are in src/main.stet, src/verdict.stet decides what becomes of each read, and src/tube_file.stet gives the format of a tube. NOTES.md has the program's detailed rules.

## What's proved

These hold for every run that doesn't panic. They rely on Stet's library, on work across cores giving what a plain loop would, and on the input not changing while it's read.

- `recover` saves only a file whose SHA-256 is the label's, and reports success only after saving it. This holds because the checksum is checked on every call.
- Unless it exits with 2, `recover` names a strand exactly when it's one of the file's own, no read decodes to it, and its group is missing more members than it has spares. The list is printed with exit code 1, and has the right count, order and ranges of bytes.
- An undamaged strand of the file's own always decodes to its bytes, whatever the options. A full set of them gives the file back, in any order and with repeats. An undamaged spare decodes too, unless it's set aside.
- If no group is missing more members than it has spares, and the rest decoded to the right bytes, they give the file back.
- A read is set aside exactly when a slack is given, and the read is further than that from the expected length and isn't an undamaged strand of the file's own. A wider slack keeps all that a narrower one does, and a read within it decodes as usual.
- A read that's set aside, or has under a quarter of a strand's beads, decodes to nothing and gets no inference. Any other is given up only if the full decoder fails on it.
- The full decoder tries any read of up to twice a strand's length. If each symbol has one likeliest value, and those meet the outer code's checks, they're its guess, which it accepts exactly when the CRC agrees. Neither decoder takes bytes whose CRC disagrees.
- A strand holds its number, its bytes and their CRC-32, with parity that meets every check of the outer code. Each symbol changes at most one of its five beads, and no two symbols make the same change.
- A summary goes to standard output only after a check that this isn't also the output file.
- Given its reads, a chart's trial counts just those of the file's own strands that `recover` wouldn't name.

## What's only tested

- **Files come back.** Tests show that `encode` and then `recover` give the file back, with or without noise, and how much damage is repaired. Even the undamaged case isn't proved from end to end, because writing the tube, accepting a well-formed one, and passing on the options and the decoded bytes are only tested.
- **The likelihoods are right.** On tiny strands they match a sum over every alignment in the band, to 12 digits for the full decoder and five places for the quick one. On longer reads, the two decoders usually agree to about three places, and neither underflows. Belief propagation matches plain sums.
- **The pore is right.** Its faults and lost strands come at their rates, and the same seed gives the same result on any number of cores.
- **The other numbers are right.** Those are a read's expected length, the counts of strands rebuilt and of reads set aside or hinted at, and the rest of a chart, including that its reads are those of `damage`.
- **Skipping short reads loses nothing.** The full decoder repairs none of those that the tests give it.
- **Tubes stay the same.** The bytes of both formats are pinned, spares leave the file's own strands alone, and a piped tube is the one that would be saved.
- **Commands are quick, and stop cleanly.** A signal, a crash or a failing disk never leaves part of a result in the output file. The figures for memory were measured by hand.

Indexes and arithmetic that the compiler couldn't prove safe are checked at run time. To check everything, run `stet prove --thorough` and `stet test --thorough --scripts`. The scripts' time limits need the optimized build that `--thorough` makes.
