#!/bin/sh
# Recovers the longest strand that the format allows, of 3,277,200 beads, through heavy noise.
# It takes about two minutes. Set PROGRAM to the built program's full path.
set -eu

folder=$(mktemp -d)
trap 'rm -r "$folder"' EXIT
cd "$folder"

seq 100000 | head -c 65536 > file
"$PROGRAM" encode file -o strands --strand-bytes 65536 --parity 400
"$PROGRAM" damage strands -o reads --noise 0.15
"$PROGRAM" recover reads -o back
cmp file back
