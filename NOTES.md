# Notes

## Open questions
None.

## Rules that must always hold
1. A file is reported as recovered, and written, only when its checksum agrees.
2. A strand is named exactly when it's one of the file's own, no read decodes to it, and its group is missing more members than it has spares. A read that's set aside, or has fewer than a quarter of a strand's beads, decodes to nothing, in next to no time. An undamaged read of one of the file's own strands is never set aside or counted as that, whatever the slack and whatever else could replace it, so its strand is never named. A spare is screened even if it's undamaged.
3. On tiny strands, the inferred probabilities match a sum over every allowed alignment, to within rounding. That's up to four symbols and 12 digits for the full decoder, and three symbols and five places for the quick one.
4. Long strands never underflow into meaningless answers.
5. A file that's read through a mildly noisy pore comes back byte for byte, and one of twenty kilobytes does so in seconds. That's unless `--length-slack` sets aside reads that it needs.
6. An experiment can be repeated: the same command with the same seed gives the same result, and each of a chart's trials is what `damage` and `recover` would do.
7. If no group is missing more members than it has spares, the file comes back byte for byte, whichever are missing. Rule 1 comes first, if a wrong read passes its CRC.
8. Spares leave the file's own strands as they are, bead for bead, and raising `--spares` only adds strands at the end.
9. Whether `--lose` misses a strand depends only on the seed, the rate and its place in the tube, so a higher rate misses the same strands and more. Those that get through have the same reads as without it.
10. `--length-slack` only decides which reads are set aside, and a wider slack keeps all that a narrower one does. A read within it is decoded just as it would be without the option, with the same `--band`, which has no cap.
11. A tube that's piped is byte for byte the one that would be saved, with no summary in it.
12. An interrupted command never leaves part of a result under the output file's name. After SIGINT, SIGTERM or SIGHUP it leaves no hidden file either, and ends by that signal within two seconds.
13. Old tubes and reads are still recovered, byte for byte. So the strands that formats 1 and 2 give for a file and a label never change, and a change to how the code is drawn from its seed, or how spares are made, needs a new format number.

## Other rules
### Tubes and spares
- Strands and bytes are numbered from 0. An empty file has no strands, and can be recovered but not charted.
- A character other than A to D in a read makes the whole file malformed, and isn't treated as a misreading.
- A tube with spares is in format 2, and its label has `spares` from 1 to 100. With `spares 0` it's malformed, since that tube is written in format 1. A first line that's neither format's gets `expected 'beadlab 1'`.
- A file's N strands make G groups, where G is N/128 rounded up, and strand i is in group i mod G. Every group gets `--spares` percent of the largest one's size, rounded up. The spares follow the file's own strands, and number N+j is in group j mod G.
- `damage` counts spares as strands, but `recover` and `chart` count only the file's own.
- `damage` refuses reads that have already been through a pore, since the decoder models a single pass. It loses no strand without `--lose`, whatever the noise.

### Recovering
- The decoder takes a rate below 0.001 as 0.001, and one above 0.999 as 0.999. So strands that were edited by hand can be repaired, even if their label says `pore none`.
- The default band is about six standard deviations of the drift to each side of the straight line from a read's start to its end.
- A read of another file's strand is ignored, unless its CRC agrees by chance. So is a read of a spare that the label doesn't count, as from a tube with a higher `--spares`.
- If every strand is decoded or rebuilt but the checksum disagrees, `recover` says so, names no strand and exits with 1. It says `decoded or rebuilt` if any was rebuilt, and otherwise `decoded`.
- A read's expected length is a strand's beads × (1 − drop) × (1 + insert), to the nearest bead. The rates are the label's, or those given in their place, or a chart's at each level.
- The hint about `--band` counts the reads that decoded to nothing, weren't set aside, have from a quarter to twice a strand's beads, and are further from the expected length than the band. It only follows a list of lost strands, and only if it counts any. Its count has commas, and its band doesn't.
- With `--length-slack`, the count of reads that were set aside ends every report, but isn't printed with exit code 2. It has commas. A read that's under a quarter of a strand only counts if the slack sets it aside.

### Charts
- `chart` refuses to run with all three rates fixed. Its trials use the seeds from `--seed` upward at every level, so `damage` can repeat any one's reads, and a trial loses the same strands at every level.
- A rebuilt strand counts as recovered. With spares, `--csv` has a last column, `strands_rebuilt`.
- Bars and percentages round down. The levels of noise have four decimal places, or more if that's needed for two digits of the step or of the least noise.

### Outputs and signals
- A command refuses to overwrite its own input. It replaces any other output file, all at once, including one in /dev/shm. A file that's reached through a descriptor such as `/dev/fd/3` is emptied and written in place, even if it was opened to append.
- A tube is printed as it's made only to `/dev/stdout` or `/dev/fd/1`, under just those names. All the lines of a summary go to the same stream.
- If standard output can't take a result, as when it's open only for reading, the exit code is 2. `damage` still reads the rest of its input, and reports a malformed line first, as it does if its output file can't be opened.
- If standard output can't take a summary or a chart, the exit code is 101.
- A command that's ended by a signal prints no message, and what has gone to a device stays there. A signal that was ignored when it started, as under `nohup`, stays ignored.
- A cleanup that takes over 30 seconds ends as a forced kill does. The next save to the same name deletes the hidden file that's left.
