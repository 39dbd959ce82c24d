# Notes

## Open questions
- The spec has the pore both "repeat" and "insert" beads. They're taken to be one thing: an insertion is a second reading of the same bead, which may be misread like any other.
- The spec doesn't say whether the outer code spans strands. Here each strand has its own, so one strand beyond repair loses the file, and is named.

## Rules that must always hold
1. A file is reported as recovered, and written, only when its checksum agrees.
2. Every strand that's beyond repair is named, and no other is.
3. On tiny strands, the inferred probabilities match a sum over every allowed alignment, to within rounding.
4. Long strands never underflow into meaningless answers.
5. A file that's read through a mildly noisy pore comes back byte for byte, and one of twenty kilobytes does so in seconds.
6. The same command with the same seed gives the same result, so an experiment can be repeated.
