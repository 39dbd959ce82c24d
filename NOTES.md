# Notes

## Open questions
- The spec has the pore both "repeat" and "insert" beads. They're taken to be one thing: an insertion is a second reading of the same bead, which may be misread like any other.
- The spec doesn't say whether the outer code spans strands. Here each strand has its own, so one strand beyond repair loses the file, and is named.
- The spec asks for probabilities that match the sum over alignments to within rounding. That's taken as each decoder's own rounding: 12 digits for the full one, and five places for the quick one, which goes first.
- The spec doesn't say how long a tiny strand is. It's taken as up to four symbols for the full decoder and three for the quick one, though the shortest that `encode` writes has 18. On longer ones, the full decoder takes a burst of faults that's less likely than about 1e-100 as a jump in the drift. Exact weights would be some 80 times slower on such reads, and would repair fewer strands that have stray beads put in.
- Should the default band allow for a read that doesn't fit the assumed rates? It follows only the rates, so a strand with 30 beads cut out by hand is named as beyond repair until `--band` is raised.
- Is 25 seconds soon enough for 20 KB as one strand, with a parity of 400 and a noise of 0.1 to 0.15? If the quick decoder is in doubt anywhere, the full one does the whole strand. It could redo just that stretch.
- Is a CRC-32 enough to tell files apart? One pair of files in 2^32 take each other's strands, as "file 0080612" and "file 0186742" do, each with a newline. If their reads are mixed, `recover` can say that the checksum disagrees though every right strand is there. A longer check needs a new format.
- Should `-o` take a named pipe or `>(command)`? They're refused, with exit code 2.
- The ticket asks both to keep the speed and for a chart's trials to be what `damage` and `recover` would do. The second was taken to matter more, so a chart runs the full decoder on every lost strand, and one that loses many takes about three times as long as it would on the quick decoder's word.

## Rules that must always hold
1. A file is reported as recovered, and written, only when its checksum agrees.
2. Every strand that's beyond repair is named, and no other is. An undamaged strand is never beyond repair.
3. On tiny strands, the inferred probabilities match a sum over every allowed alignment, to within rounding.
4. Long strands never underflow into meaningless answers.
5. A file that's read through a mildly noisy pore comes back byte for byte, and one of twenty kilobytes does so in seconds.
6. The same command with the same seed gives the same result, so an experiment can be repeated.
7. Each of a chart's trials is what `damage` and `recover` would do.

## Other rules
- The decoder takes a rate below 0.001 as 0.001, and one above 0.999 as 0.999. So strands that were edited by hand can be repaired, even if their label says `pore none`.
- An undamaged strand is recovered even if the label or the options give rates under which inference would lose it.
- Strands and bytes are numbered from 0.
- A read may be missing or repeated, and a read of another file's strand is ignored, unless its CRC agrees by chance.
- If every strand decodes but the checksum disagrees, `recover` says so, names no strand and exits with 1.
- A character other than A to D in a read makes the whole file malformed, and isn't treated as a misreading.
- `damage` refuses reads that have already been through a pore, since the decoder models a single pass.
- A command refuses to overwrite its own input. It replaces any other output file, all at once.
- If standard output can't take a summary or a chart, the exit code is 101.
- An empty file has no strands. It can be recovered, but not charted. A file can have at most 2^32 strands.
- `chart` refuses to run with all three rates fixed. Its trials use the seeds from `--seed` upward at every level, so `damage` can repeat any one's reads. Its bars and percentages round down, and its labels have four decimal places, or more if that's needed for two digits of the step or of the least noise.
- The strands that format 1 gives for a file and a label never change. A change to how the code is drawn from its seed needs a new format number.
