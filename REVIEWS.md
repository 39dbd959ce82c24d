# Reviews

## 2027-01-07, at 1e8d330, after the length screen was added
**No bug found.**

### What was tried
- About 6,000 random runs of all four commands, with strands of 1 to 600 bytes, parities from 0 to 400, rates from 0 to 1, and bands and slacks from 0 to 2^56. The reads were also cut, doubled, reversed, repeated, shuffled and decoded with the wrong rates. There was no panic, no wrong file and no undamaged strand named. Each chart's trial matched `damage` and `recover`, and the reads set aside matched a separate model of the screen, with the exception in item 1 below.
- 300 tubes whose groups lost one fewer than their spares, just as many, or one more. The strands named matched a separate model, and otherwise the file came back.
- The full decoder's likelihoods on 24 strands of one to three symbols, against a separate sum over every word. They agree to 14 digits.
- The default design under 300 watermarks, which lost no strand at a noise of 0.02 or 0.05. Also each fault alone, bands from 0 to 6,000, the longest strand, a long one with 2,000 beads cut out, and 5 MB as ten million strands and spares.
- Files that were cut short, joined, given CR LF or a wrong label, or reached through a link or a pipe. Also an output that's the input, a device or a full disk, names that aren't UTF-8, and odd numbers as options.

### For the owner to decide
README.md or NOTES.md allows each of these, so none is counted as a bug. The first matters most.

1. **Keeping undamaged strands can make a tight screen look cheaper than it is.** This is NOTES.md's open question. Take a file of 2,000 bytes, and `chart --strand-bytes 4 --insert 0 --misread 0 --to 0.01 --steps 5 --length-slack 0`. It recovers 61% of the strands at a drop rate of 0.002, and then 76% at 0.004. At 0.004, a read is expected to have 239 beads, and about 37% do. The rest of those recovered are whole strands of 240, which the ticket would set aside, and a lab's screen would too. Should a chart follow the ticket here, or should it go on matching `recover`?
2. **One fragment of a long strand can cost over a minute.** 64 KB, with `--strand-bytes 65536 --parity 400` and a noise of 0.05, is recovered in 0.5 s. With the read's first 5,000 beads added as another line, that takes 77 s, though the fragment is far too short to hold the strand and the whole read is there. `--length-slack 5000` brings it back to 0.6 s. Should such reads be skipped without the option?
3. **Reads that can be repaired are called beyond repair, with no hint about `--band`.** Take 20 KB with the default design and noise, and cut the last 100 beads off every read. `recover` names all 83 strands, with or without a slack that keeps those reads, and `--band 500` recovers the file. Should it try a wider band, or suggest one?
4. **Another file's strand can hide the right one.** With the two files that README.md gives under "Keep different files' reads apart", `recover` says that the checksum disagrees if the other file's read comes first, and succeeds if it comes last. Nothing wrong is saved, and it's one pair of files in 2^32.
