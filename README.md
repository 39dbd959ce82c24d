# Polymer Bead Watermark Lab

`beadlab` writes a file onto simulated polymer strands, reads them through a pore that stutters, skips and misreads, and recovers the file by inferring the drift. It's a watermark code in the style of Davey and MacKay, for researchers to experiment with.

## Using it

Build it with `stet build -o tmp/beadlab`, and put that on your PATH.

    $ seq 100000 | head -c 20480 > file
    $ beadlab encode file -o strands
    wrote 20,480 bytes onto 83 strands (424,960 beads)
    $ beadlab damage strands -o reads --noise 0.05
    read 83 strands (423,950 beads), with insert 0.05, drop 0.05 and misread 0.05
    $ beadlab recover reads -o back
    recovered 20,480 bytes, and the checksum agrees

Strands beyond repair are named, and then nothing is written:

    $ sed '10d;20,22d' reads > fewer
    $ beadlab recover fewer -o back
    beadlab: not recovered: 4 of 83 strands beyond repair
      strand 2 (bytes 496-743)
      strands 12-14 (bytes 2976-3719)

If reads that decoded to nothing are further from their expected length than the band in use, the list is followed by a hint:

    $ sed '8,$s/.\{100\}$//' reads > cut
    $ beadlab recover cut -o back
    beadlab: not recovered: 83 of 83 strands beyond repair
      strands 0-82 (bytes 0-20479)
    a --band wider than 72 may help 77 reads of unexpected length

It counts the lines that have from a quarter to twice a strand's beads, and weren't set aside. It's only a hint, which goes by length alone. A wider band may not repair those reads, they may not be of the strands that were lost, and it may repair others that weren't counted.

With `--spares`, a lost strand needn't lose the file. `--lose` has the pore miss whole strands:

    $ beadlab encode file -o strands --spares 10
    wrote 20,480 bytes onto 83 strands and 9 spares (471,040 beads)
    $ beadlab damage strands -o reads --noise 0.05 --lose 0.05
    read 86 strands (439,193 beads), with insert 0.05, drop 0.05 and misread 0.05
    lost 6 strands
    $ beadlab recover reads -o back
    recovered 20,480 bytes, and the checksum agrees
    rebuilt 5 strands from spares

The sixth was a spare. `damage` counts spares as strands, but `recover` and `chart` count only the file's own.

A read with fewer than a quarter of a strand's beads decodes to nothing, in next to no time. `--length-slack` screens reads by their length, so that longer fragments are as cheap:

    $ tail -n 3 reads | cut -c 1-2000 | cat reads - > mixed
    $ beadlab recover mixed -o back --length-slack 200
    recovered 20,480 bytes, and the checksum agrees
    rebuilt 5 strands from spares
    set aside 3 reads

A read is expected to have a strand's beads × (1 − drop) × (1 + insert), to the nearest bead. The rates are the label's, or those given in their place, or a chart's at each level. A read that's further off than the slack is set aside, and decodes to nothing. The exception is an undamaged read of one of the file's own strands, which is always kept, so that it's never named. Spares are screened even if they're undamaged. **That exception flatters a tight screen's chart,** where short strands often arrive undamaged: they count as recovered, though a screen that only saw their length would lose them.

`chart` damages and recovers a file several times at each level of noise, and counts a rebuilt strand as recovered. `--csv` prints a table instead, which with spares has a last column, `strands_rebuilt`.

    $ beadlab chart file --from 0.07 --to 0.1 --steps 6
     noise  strands recovered                                  files
    0.0700  │████████████████████████████████████████│ 100.0%  5/5
    0.0750  │███████████████████████████████████████▉│  99.7%  4/5
    0.0800  │██████████████████████████████████████▌ │  96.3%  0/5
    0.0850  │███████████████████████████████▋        │  79.2%  0/5
    0.0900  │█████████████▍                          │  33.4%  0/5
    0.0950  │██▍                                     │   6.0%  0/5
    0.1000  │                                        │   0.0%  0/5

| Option | Of | What it does |
|-|-|-|
| `--strand-bytes`, `--parity`, `--watermark` | encode, chart | Set the bytes on a strand (1 to 65,536), the outer code's parity (0 to 400%) and the code's seed |
| `--spares` | encode, chart | Add spare strands (0 to 100%, by default 0) |
| `--lose` | damage, chart | Set the chance that the pore misses each strand or spare (by default 0, whatever the noise) |
| `--insert`, `--drop`, `--misread` | damage, chart | Fix one fault's rate, while the others follow the noise |
| `--insert`, `--drop`, `--misread` | recover | Have the decoder assume another rate than the one that `damage` recorded |
| `--band` | recover, chart | Set how many beads of drift the lattice allows either way |
| `--length-slack` | recover, chart | Set aside reads that are more than this many beads from their expected length |
| `--seed` | damage, chart | Choose the pore's faults, and which strands it misses |

`beadlab COMMAND --help` has the rest. The exit code is 1 if the file wasn't recovered, and 2 for a bad option or a file that can't be read, understood or written. With `-o /dev/stdout`, the summary goes to standard error, so the commands can be piped into each other.

`encode` and `damage` write to `/dev/stdout` or `/dev/fd/1` as they go, in about as little memory as a file takes. So if `damage` meets a malformed line, part of the tube may already have gone there. The next command can't tell that from a tube with strands missing, so check every exit code in a pipeline.

Ctrl-C, SIGTERM or a hangup ends any command by that signal, within two seconds. The output file is then as it was, or else complete, and nothing else is left. What has gone to standard output or another device stays there.

## Limits

- **A strand that was cut by hand may need a wider `--band`.** The default follows only the assumed rates. So with 30 beads cut out of an otherwise undamaged strand, it's lost until you give, say, `--band 40`.
- **`--band` has no cap.** The decoder's memory grows with it, and can run out, as with a band of millions on the longest strand.
- **Spares only help their own group.** If one is missing more members than it has spares, none of its strands is rebuilt, however many the others have left. A larger file has more groups that could be unlucky, so set `--spares` well above the share that you expect to lose.
- **A file can have at most 2^32 strands,** counting its spares, and has to fit in memory. The label has no protection, so it has to arrive intact.
- **Keep different files' reads apart.** Only a CRC-32 tells them apart, so one pair of files in 2^32 take each other's strands, as "file 0080612" and "file 0186742" do, each with a newline. If their reads are mixed, `recover` can say that the checksum disagrees though every right strand is there.
- **`-o` can't be a named pipe or `>(command)`.** They're refused with exit code 2, so pipe from `-o /dev/stdout`.
- **A forced kill can leave a hidden file** beside the output, named like `.strands.….saving~` and as large as the result. SIGKILL, a power cut or a second Ctrl-C during the cleanup can do that. The output still never holds part of a result. You can delete the hidden file, and the next save to the same name does.
- **A signal has to wait for the disk,** to finish a write and to free the hidden file. That took 1.6 seconds for a tube of 8 GB. It also waits for `damage` to finish a line, which takes seconds only if that's some hundred times the longest strand. After 30 seconds, it's a forced kill.
- **Other devices take more memory.** For any other output in /dev or /sys, such as `/dev/null`, `/dev/stderr` or `/dev/fd/3`, `encode` and `damage` gather the whole tube first. That's about 21 times the file's size, with the default design. Files in /dev/shm are saved like any others.
- **Long strands and hopeless reads are slow.** If the quick decoder is in doubt anywhere, the full one does the whole strand, even where a spare could replace it. 20 KB as one strand, with a parity of 400 and a noise of 0.1 to 0.15, takes up to 25 seconds.
- **An insertion is always a stutter:** a second reading of the same bead, which may be misread like any other.
- **The likelihoods are only known to be exact on tiny strands,** of up to four symbols, and the shortest that `encode` writes has 18. On longer ones, a burst of faults that's less likely than about 1e-100 is taken as a jump in the drift.

## How it works

- **Strands.** Each holds its number, 248 bytes of the file and a CRC-32. They're kept as lines of text, in any order, under a label that has the file's size, its SHA-256 and the code's settings. The label doesn't go through the pore. See src/strand.stet and src/tube_file.stet for the formats.
- **Outer code.** Each strand has its own LDPC code over GF(16), of rate 1/2 by default, which is decoded by belief propagation.
- **Spares.** The file's N strands are dealt into G groups, where G is N/128 rounded up, and strand i goes to group i mod G. Every group gets `--spares` percent of the largest one's size, rounded up. The spares follow the file's own strands, and number N+j belongs to group j mod G. Each group is a Reed-Solomon code over GF(256), so any of its spares can stand in for any of its strands (src/groups.stet and src/erasure.stet). A label with spares begins `beadlab 2`.
- **Watermark.** There are four beads, A to D. A 4-bit symbol covers five beads of a pseudorandom watermark, and changes at most one.
- **Pore.** A bead is dropped, or else read once, or twice if the pore stutters. Any reading may give one of the other three beads.
- **Lattice.** Forward-backward inference gives each symbol's likelihoods. Its band follows the straight line from the start of the read to its end, and by default is six standard deviations of the drift to each side. The chances of a drop and a stutter are tilted to fit the read's length, which cancels out of the answer. Rows are rescaled at each symbol, and no drift's share may fall below 1e-100.
- **Quick decoder.** A read that's exactly a strand needs no inference. Any other first gets the same inference in F32, over a window of 32 drifts that follows the weight through the band (src/beam.stet and src/quick_belief.stet). If that doesn't give a piece whose CRC agrees, the full decoder above starts afresh.

On four cores with AVX-512:

| Run | Time | Memory |
|-|-|-|
| A chart of 20 KB, at 11 levels with 10 trials | 2.8 s | 13 MB |
| 2 MB at a noise of 0.05: encode, damage, recover | 0.06 s, 0.08 s, 0.42 s | 6, 4, 9 MB |
| The same with `--spares 10` and `--lose 0.02` | 0.06 s, 0.08 s, 0.43 s | 6, 4, 11 MB |
| 100 MB at a noise of 0.03, with `--spares 100` and `--lose 0.3` | 4 s, 5 s, 24 s | 324, 6, 397 MB |
| 20 KB as one strand, at a noise of 0.05 | 0.03 s, 0.01 s, 0.08 s | 10, 4, 29 MB |

With only AVX2, decoding takes up to twice as long. The full decoder is some 20 times slower than the quick one on a default strand, and does all the work where the three rates add up to over 0.42, or the band is too narrow for the window. It also goes over every read that can't be repaired, which is most of that chart's time. Its time grows with `--band`, and as a strand's length to the power 1.5: the longest, of 3.3 million beads, takes two minutes and 290 MB at a noise of 0.15. The bytes of the file and its spares are held in memory, but the strands are read and written in batches, except by `chart` or to a device other than standard output.

## What's proved, and what's tested

Proved, for every run that doesn't panic:
- **What's saved.** `recover` saves only a file whose SHA-256 is the one in the label, and reports success only after saving it. This holds because the checksum is checked on every call.
- **What's named.** `recover` names a strand exactly when it's one of the file's own, no read decodes to it, and its group is missing more members than it has spares. That's unless it stops with exit code 2.
- **The list of lost strands.** It's printed, with exit code 1. It has each lost strand once and in order, its count is right, and each line gives just the bytes that its strands held.
- **Undamaged strands.** One of the file's own always decodes to the bytes that were written on it, whatever the rates, the band and the slack, so it's never named. A full set of them gives the file back, in any order and with repeats. An undamaged spare decodes too, unless it's set aside.
- **Spares.** If no group is missing more members than it has spares, those that are left give the file byte for byte, in any order and with repeats. That's if they decoded to the right bytes, and for a damaged read only its CRC vouches for that.
- **Damaged reads.** A read that has at least a quarter of a strand's beads, and isn't set aside, is given up only if the full decoder fails on it. That decoder tries any read of up to twice a strand's length, and accepts its own best guess exactly when the CRC agrees. If each symbol has one likeliest value, and those values meet the outer code's checks, they're its guess. Whether the likelihoods are right, and how much damage is repaired, are only tested.
- **The length screen.** With `--length-slack`, a read is set aside exactly when it's further than that from the expected length, and isn't one of the file's own strands undamaged. It then decodes to nothing. Without the option, none is set aside. The screen doesn't change how a read within the slack decodes, and a wider slack keeps all that a narrower one does. Working out the expected length is only tested.
- **Fragments.** A read that's set aside, or has under a quarter of a strand's beads, decodes to nothing, and neither decoder runs its inference on it. That inference couldn't have repaired one so short is only tested.
- **What a strand holds.** It has its number, its bytes and their CRC-32, as src/strand.stet lays them out. No bytes are taken from a read whose CRC disagrees once it's decoded.
- **The outer encoder.** Whatever the design and the seed, it gives the message and then parity that meets every one of the code's checks. That the checks are good ones is only tested.
- **The watermark.** Each symbol changes at most one of the five beads that it covers, and no two symbols make the same change.
- **Standard output.** A summary is printed there only after a check that it isn't also the command's output file. That a tube which is piped is the one that would be saved, and the memory that takes, aren't proved: the first is tested, and the second was measured.
- **A chart's trial.** Given the trial's reads, it counts just those of the file's own strands that `recover` wouldn't name. The rest of a chart is only tested: that those reads are the ones that `damage` gives, the count of files recovered, and adding up and drawing the trials.

That `encode` and then `recover` give the file back is tested, and not proved, even with no damage. That's because these steps around the rules above are only tested:
- `encode` writes the right label, strands and spares, and a well-formed file isn't refused.
- The decoder is given the rates, the band and the slack that you asked for, and `--length-slack` changes none of its other settings.
- The bytes that reads decode to are passed on unchanged.
- The counts of strands rebuilt, of reads set aside and of those in the hint about `--band` are right.

The first two rules assume that the reads file doesn't change while it's read. All the proofs rely on Stet's library, as for SHA-256 and CRC-32, and on work across cores giving what a plain loop would.

Also only tested:
- On strands of one to three symbols, the likelihoods match a sum over every alignment in the band, taken one at a time. The full decoder's match to 12 digits, and the quick one's to five places wherever it gives an answer. The full decoder's also match on the shortest and longest reads of four symbols. On a longer strand, a read that the pore all but rules out can reach the floor of 1e-100, and then its likelihoods aren't that sum.
- Long strands don't underflow, in either decoder. One whose probability is too small for a float matches a version in logarithms. Symbols are right as often as their likelihoods say, along 50,000 beads for the full decoder and 200,000 for the quick one. A burst of up to 300 drops spoils only the symbols near it, or has the quick decoder give no answer. A very wide band changes nothing in the full decoder, even if it's told the wrong rates of drops and stutters, and the longest strand comes back through each.
- In both decoders, belief propagation's messages match plain sums, and its beliefs stay positive when the evidence contradicts itself.
- The code, the pore and the full decoder match plain versions to the bit.
- On longer reads that the assumed pore made, the quick decoder's likelihoods match the full one's to about three places. That's a matter of chance, and not a guarantee, so it might repair a strand that the full one would lose. That didn't happen in 2.3 million strands of seven designs, most of them at their code's limit.
- Spares leave the file's own strands as they are, and more of them only add strands at the end. Without `--spares` and `--lose`, tubes, reads and charts match those from before they were added.
- A signal ends each command in time, and leaves neither a hidden file nor part of a result.
- `--lose` misses strands at its rate, and leaves the other reads as they would have been.
- The pore's rates, the rest of the file format, the speed, and that files come back through noise, the same way for the same seed on one core or several.

Indexes and arithmetic that the compiler couldn't prove safe are checked at run time.

To check it all, run `stet prove --thorough` and `stet test --thorough --scripts`. The scripts' time limits are for an optimized build, so they need `--thorough`.
