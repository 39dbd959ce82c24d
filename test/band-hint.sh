#!/bin/sh
# Runs the built program, $PROGRAM, on reads that need a wider band than the one in use.
set -eu
. "$(dirname "$0")/helpers.sh"

# Reads that have lost their last 100 beads need a wider band, and the report says so.
seq 100000 | head -c 20480 > file
"$PROGRAM" encode file -o strands
"$PROGRAM" damage strands -o reads
sed '8,$s/.\{100\}$//' reads > cut
expect_exit 1 "$PROGRAM" recover cut -o lost 2> report
[ "$(tail -n 1 report)" = 'a --band wider than 57 may help 82 reads of unexpected length' ]
"$PROGRAM" recover cut -o back --band 500
cmp file back

# The hint counts the lines of every batch, and gives the band as the option takes it.
"$PROGRAM" encode file -o strands --strand-bytes 16
sed '8,$s/.\{300\}$//' strands > cut
expect_exit 1 "$PROGRAM" recover cut -o lost --insert 1 --band 700 2> report
[ "$(tail -n 1 report)" = 'a --band wider than 700 may help 1,280 reads of unexpected length' ]
"$PROGRAM" encode file -o strands
head -n 8 strands | sed '8s/.\{1100\}$//' > cut
expect_exit 1 "$PROGRAM" recover cut -o lost --band 1000 2> report
[ "$(tail -n 1 report)" = 'a --band wider than 1000 may help 1 read of unexpected length' ]
