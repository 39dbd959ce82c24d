# Notes

## Open questions
- The spec has the pore both "repeat" and "insert" beads. They're taken to be one thing: an insertion is a second reading of the same bead, which may be misread like any other.
- The spec doesn't say whether the outer code spans strands. Here each strand has its own, so one strand beyond repair loses the file, and is named.
- The spec asks for probabilities that match the sum over alignments to within rounding. That's taken as each decoder's own rounding: 12 digits for the full one, and five places for the quick one, which goes first.
- The ticket asks both to keep the speed and for a chart's trials to be what `damage` and `recover` would do. The second was taken to matter more, so a chart runs the full decoder on every lost strand, and one that loses many takes about three times as long as it would on the quick decoder's word.

## Rules that must always hold
1. A file is reported as recovered, and written, only when its checksum agrees.
2. Every strand that's beyond repair is named, and no other is. An undamaged strand is never beyond repair.
3. On tiny strands, the inferred probabilities match a sum over every allowed alignment, to within rounding.
4. Long strands never underflow into meaningless answers.
5. A file that's read through a mildly noisy pore comes back byte for byte, and one of twenty kilobytes does so in seconds.
6. The same command with the same seed gives the same result, so an experiment can be repeated.
7. Each of a chart's trials is what `damage` and `recover` would do.

## Other rules
- The decoder takes a rate below 0.001 as 0.001, and one above 0.999 as 0.999. So strands that were edited by hand can be repaired, even if their label says `pore none`.
- An undamaged strand is recovered even if the label or the options give rates under which inference would lose it.
- Strands and bytes are numbered from 0.
- A read may be missing or repeated, and a read of another file's strand is ignored.
- If every strand decodes but the checksum disagrees, `recover` says so, names no strand and exits with 1.
- A character other than A to D in a read makes the whole file malformed, and isn't treated as a misreading.
- `damage` refuses reads that have already been through a pore, since the decoder models a single pass.
- A command refuses to overwrite its own input. It replaces any other output file, all at once.
- An empty file has no strands. It can be recovered, but not charted. A file can have at most 2^32 strands.
- `chart` refuses to run with all three rates fixed. Its trials use the seeds from `--seed` upward at every level, so `damage` can repeat any one's reads. Its bars and percentages round down.
- The strands that format 1 gives for a file and a label never change. A change to how the code is drawn from its seed needs a new format number.
