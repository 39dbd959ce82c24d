#!/bin/sh
# Runs the built program, $PROGRAM, on files of real size that lose some of their strands.
set -eu
. "$(dirname "$0")/helpers.sh"

# Two megabytes are encoded and recovered in a second or two. It usually takes under one.
seq 1000000 | head -c 2097152 > large
timeout 10 "$PROGRAM" encode large -o strands --spares 10
"$PROGRAM" damage strands -o reads --lose 0.02
timeout 10 "$PROGRAM" recover reads -o back > said
cmp large back
grep -qx 'rebuilt 167 strands from spares' said

# Neither the spares nor the losses depend on the number of cores.
STET_CORES=1 "$PROGRAM" encode large -o again --spares 10
cmp strands again
STET_CORES=1 "$PROGRAM" damage strands -o again --lose 0.02
cmp reads again

# There are 67 groups with 13 spares each, so they can make up for a run of 871 strands.
sed '1009,1879d' strands > fewer
"$PROGRAM" recover fewer -o back
cmp large back
sed '1009,1880d' strands > fewer
expect_exit 1 "$PROGRAM" recover fewer -o lost 2> report
[ "$(sed -n 's/^  strand \([0-9]*\) .*/\1/p' report)" = "$(seq 1000 67 1871)" ]

# At this noise, a megabyte loses three strands, and with them the file, unless it has spares.
head -c 1000000 large > file
"$PROGRAM" encode file -o strands --spares 2
"$PROGRAM" damage strands -o reads --noise 0.075 --seed 2
"$PROGRAM" recover reads -o back > said
cmp file back
grep -qx 'rebuilt 3 strands from spares' said

# The largest group, of 128 of the longest strands, comes back from its spares alone.
seq 2000000 | head -c 8388608 > most
"$PROGRAM" encode most -o strands --strand-bytes 65536 --parity 0 --spares 100
sed '9,136d' strands | "$PROGRAM" recover /dev/stdin -o back
cmp most back
