# Notes

## Open questions
None.

## Rules that must always hold
1. A file is reported as recovered, and written, only when its checksum agrees.
2. A strand is named exactly when it's one of the file's own, no read decodes to it, and its group is missing more members than it has spares. A read that's set aside, or has fewer than a quarter of a strand's beads, decodes to nothing, in next to no time. An undamaged read of one of the file's own strands is never set aside or counted as that, whatever the slack and whatever else could replace it, so its strand is never named. A spare is screened even if it's undamaged.
3. On tiny strands, the inferred probabilities match a sum over every allowed alignment, to within rounding. That's up to four symbols and 12 digits for the full decoder, and three symbols and five places for the quick one.
4. Long strands never underflow into meaningless answers.
5. A file that's read through a mildly noisy pore comes back byte for byte, and one of twenty kilobytes does so in seconds. That's unless `--length-slack` sets aside reads that it needs.
6. An experiment can be repeated: the same command with the same seed gives the same result, and each of a chart's trials is what `damage` and `recover` would do.
7. If no group is missing more members than it has spares, the file comes back byte for byte, whichever are missing. Rule 1 comes first, if a wrong read passes its CRC.
8. Spares leave the file's own strands as they are, bead for bead, and raising `--spares` only adds strands at the end.
9. Whether `--lose` misses a strand depends only on the seed, the rate and its place in the tube, so a higher rate misses the same strands and more. Those that get through have the same reads as without it.
10. `--length-slack` only decides which reads are set aside, and a wider slack keeps all that a narrower one does. A read within it is decoded just as it would be without the option, with the same `--band`, which has no cap.
11. A tube that's piped is byte for byte the one that would be saved, with no summary in it.
12. An interrupted command never leaves part of a result under the output file's name. After SIGINT, SIGTERM or SIGHUP it leaves no hidden file either, and ends by that signal within two seconds.
13. Old tubes and reads are still recovered, byte for byte. So the strands that formats 1 and 2 give for a file and a label never change, and a change to how the code is drawn from its seed, or how spares are made, needs a new format number.

## Other rules
- The decoder takes a rate below 0.001 as 0.001, and one above 0.999 as 0.999. So strands that were edited by hand can be repaired, even if their label says `pore none`.
- Strands and bytes are numbered from 0.
- A read may be missing or repeated, and a read of another file's strand is ignored, unless its CRC agrees by chance.
- If every strand is decoded or rebuilt but the checksum disagrees, `recover` says so, names no strand and exits with 1. It says `decoded or rebuilt` if any was rebuilt, and otherwise `decoded`.
- A character other than A to D in a read makes the whole file malformed, and isn't treated as a misreading.
- `damage` refuses reads that have already been through a pore, since the decoder models a single pass.
- A command refuses to overwrite its own input. It replaces any other output file, all at once. A file that's reached through a descriptor such as `/dev/fd/3` is emptied and written in place, even if it was opened to append.
- A command that's ended by a signal prints no message. A signal that was ignored when it started, as under `nohup`, stays ignored.
- If standard output can't take a result, as when it's open only for reading, the exit code is 2. `damage` still reads the rest of its input, and reports a malformed line first.
- If standard output can't take a summary or a chart, the exit code is 101.
- An empty file has no strands. It can be recovered, but not charted.
- `chart` refuses to run with all three rates fixed. Its trials use the seeds from `--seed` upward at every level, so `damage` can repeat any one's reads, and a trial loses the same strands at every level. Its bars and percentages round down, and its labels have four decimal places, or more if that's needed for two digits of the step or of the least noise.
- A label of format 2 has `spares` from 1 to 100. With `spares 0` it's malformed, since that tube is written in format 1.
- A first line that's neither format's gets `expected 'beadlab 1'`.
- A read of a spare that the label doesn't count, as from a tube with a higher `--spares`, is ignored.
- All the lines of a summary go to the same stream.
- A read that's under a quarter of a strand only counts as set aside if the slack sets it aside.
- The hint about `--band` only follows a list of lost strands, and comes before any `set aside` line. Its expected length is the one that `--length-slack` uses. Its count has commas, and its band doesn't.
- With `--length-slack`, the count of reads that were set aside also ends the report that the checksum disagrees. It has commas, like other counts, and isn't printed with exit code 2.
