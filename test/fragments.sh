#!/bin/sh
# Runs the built program, $PROGRAM, on a file of real size whose reads are mixed with fragments.
set -eu
. "$(dirname "$0")/helpers.sh"

seq 1000000 | head -c 2000000 > file
"$PROGRAM" encode file -o strands
"$PROGRAM" damage strands -o reads --noise 0.05
sed '1,7d' reads | cut -c 1-1000 > fragments
sed '1,7d' reads | cut -c 1-2000 > longer

# The count goes with the summary, and stays out of the result.
head -n 800 fragments | cat reads - > mixed
"$PROGRAM" recover mixed -o /dev/stdout --length-slack 200 2> said | cmp file -
printf 'recovered 2,000,000 bytes, and the checksum agrees\nset aside 800 reads\n' | cmp said -

# Fragments that are set aside get no inference, whether or not they have a quarter of a strand's
# beads. These take a fraction of a second, and would otherwise take minutes.
for each in fragments longer; do
  head -n 7 reads | cat - $each $each $each $each > broken
  expect_exit 1 env STET_CORES=1 timeout 10 \
    "$PROGRAM" recover broken -o lost --length-slack 200 2> report
  [ "$(tail -n 1 report)" = 'set aside 32,260 reads' ]
done

# A read of under a quarter of a strand needs no slack. This one would take a minute and a half.
head -c 65536 file > most
"$PROGRAM" encode most -o strands --strand-bytes 65536 --parity 400
"$PROGRAM" damage strands -o reads --noise 0.05
tail -n 1 reads | cut -c 1-5000 | cat reads - > mixed
timeout 20 "$PROGRAM" recover mixed -o back
cmp most back

# So a chart is quick where the pore drops most of the beads.
timeout 20 "$PROGRAM" chart most --strand-bytes 65536 --parity 400 --from 0.8 --to 0.9 --steps 1 \
  --insert 0 --trials 1 --csv > chart
[ "$(tail -n 2 chart)" = "$(printf '0.8,0,0.8,0.8,0,1,0,1\n0.9,0,0.9,0.9,0,1,0,1')" ]
