# Reviews

## 2027-01-07, at 1e8d330, after the length screen was added
**No bug found.**

### What was tried
- About 6,000 random runs of all four commands, with strands of 1 to 600 bytes, parities from 0 to 400, rates from 0 to 1, and bands and slacks from 0 to 2^56. The reads were also cut, doubled, reversed, repeated, shuffled and decoded with the wrong rates. There was no panic, no wrong file and no undamaged strand named. Each chart's trial matched `damage` and `recover`, and the reads set aside matched a separate model of the screen, with the exception in item 1 below.
- 300 tubes whose groups lost one fewer than their spares, just as many, or one more. The strands named matched a separate model, and otherwise the file came back.
- The full decoder's likelihoods on 24 strands of one to three symbols, against a separate sum over every word. They agree to 14 digits.
- The default design under 300 watermarks, which lost no strand at a noise of 0.02 or 0.05. Also each fault alone, bands from 0 to 6,000, the longest strand, a long one with 2,000 beads cut out, and 5 MB as ten million strands and spares.
- Files that were cut short, joined, given CR LF or a wrong label, or reached through a link or a pipe. Also an output that's the input, a device or a full disk, names that aren't UTF-8, and odd numbers as options.

### For the owner to decide
README.md or NOTES.md allows each of these, so none is counted as a bug. The first matters most.

1. **Keeping undamaged strands can make a tight screen look cheaper than it is.** This is NOTES.md's open question. Take a file of 2,000 bytes, and `chart --strand-bytes 4 --insert 0 --misread 0 --to 0.01 --steps 5 --length-slack 0`. It recovers 61% of the strands at a drop rate of 0.002, and then 76% at 0.004. At 0.004, a read is expected to have 239 beads, and about 37% do. The rest of those recovered are whole strands of 240, which the ticket would set aside, and a lab's screen would too. Should a chart follow the ticket here, or should it go on matching `recover`?
2. **One fragment of a long strand can cost over a minute.** 64 KB, with `--strand-bytes 65536 --parity 400` and a noise of 0.05, is recovered in 0.5 s. With the read's first 5,000 beads added as another line, that takes 77 s, though the fragment is far too short to hold the strand and the whole read is there. `--length-slack 5000` brings it back to 0.6 s. Should such reads be skipped without the option?
3. **Reads that can be repaired are called beyond repair, with no hint about `--band`.** Take 20 KB with the default design and noise, and cut the last 100 beads off every read. `recover` names all 83 strands, with or without a slack that keeps those reads, and `--band 500` recovers the file. Should it try a wider band, or suggest one?
4. **Another file's strand can hide the right one.** With the two files that README.md gives under "Keep different files' reads apart", `recover` says that the checksum disagrees if the other file's read comes first, and succeeds if it comes last. Nothing wrong is saved, and it's one pair of files in 2^32.

## 2027-01-07, at ac45451, a second look at the same code
**No bug found.** The four questions above are still open.

### What was tried
- About 2,500 random commands, some with broken labels, each run twice. The other run was a build from before spares, a build from before the length screen, one core, or a processor emulated without AVX-512. Every tube, read, message and exit code was the same (rules 6, 11 and 14).
- The pore against its model: the chance of each of a bead's 21 outcomes, at five sets of rates. No two of 41,412 reads from 204 seeds were alike, and neighboring seeds lose unrelated strands. So a chart's trials don't repeat each other.
- Rare losses, with the default design. Of 7.7 million strands at noises from 0.001 to 0.061, one was lost, at 0.051. A wider band didn't repair it, though assuming more drops and stutters did.
- 35 designs at four levels of noise, for time, and the slowest took 17 s. Charts across parities and bands, charts that run backward, and charts that take stutters or misreadings up to 1. At high rates, a wide band gave the same counts as the default.
- Input that's renamed over, rewritten or cut short while it's read. The first finishes with the old file, and the others are refused. Two runs saving to one file leave one whole result. After a signal or a limit on file size, the old output is intact.
- Pipes that stall for two minutes, that don't block or whose writer dies, a socket, a terminal, and closed or full standard streams. Also 220 MB piped through all three commands, which is over 2^32 beads.
- A reads file encoded as a file, reads mixed with the same file's strands in other designs, wrapped or joined lines, 10,000 blank lines, reads of one repeated bead, and README.md's examples of spares, the screen and a chart.

Not tried: a band of millions on a hopeless read of the longest strand. Going by the code, it would need more memory than the machine's 24 GB.

### For the owner to decide
No rule forbids these, so none is counted as a bug.

1. **Piping takes 20 times the file's size in memory.** For 220 MB, `encode -o strands` takes 215 MB, and `encode -o /dev/stdout` into a pipe takes 4.5 GB. README.md says that strands aren't written in batches "to a device", but it also recommends piping, and its Limits only ask that the file fit in memory. Should a pipe be written in batches, or should Limits give the figure?
2. **Ctrl-C leaves a hidden file, which can be huge.** Interrupting that `encode -o strands` after two seconds left 3.4 GB in `.strands.….saving~`, without a word. The next save to `strands` removed it, but a save to another name didn't. Should an interrupted command clean up?
3. **Appending works only through the standard streams.** `-o /dev/stdout >> log` adds to the log, but `-o /dev/fd/3 3>> log` wipes what it held. NOTES.md does say that an output file is replaced.

## Since then
The owner has decided all seven of those cases, and README.md and NOTES.md give the rules.
