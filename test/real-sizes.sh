#!/bin/sh
# Runs the built program, $PROGRAM, on files of real size. It runs in an empty folder.
# The checksums and tallies are those of the plain program, from before it was tuned.
set -eu
. "$(dirname "$0")/helpers.sh"

seq 100000 | head -c 20480 > file

# Twenty kilobytes decode in seconds. It usually takes a hundredth of one.
"$PROGRAM" encode file -o strands
"$PROGRAM" damage strands -o reads --noise 0.06
[ "$(cat strands reads | cksum)" = "2113613348 848594" ]
timeout 10 "$PROGRAM" recover reads -o back
cmp file back

# Hopeless reads are the slowest, since the outer decoder uses all of its rounds on each.
"$PROGRAM" damage strands -o reads --noise 0.2
expect_exit 1 timeout 20 "$PROGRAM" recover reads -o lost 2> report
[ ! -e lost ]
cat > expected <<END
beadlab: not recovered: 83 of 83 strands beyond repair
  strands 0-82 (bytes 0-20479)
END
diff expected report

# The whole file as one strand of 409,760 beads, close to the most noise that it can bear.
"$PROGRAM" encode file -o strands --strand-bytes 20480
"$PROGRAM" damage strands -o reads --noise 0.08
[ "$(cat strands reads | cksum)" = "1530244429 817642" ]
"$PROGRAM" recover reads -o long
cmp file long

# The longest strand, of 3,277,200 beads. The quick decoder takes about a second over it. If its
# weights underflowed, the full one would have to step in, and take over a minute.
seq 100000 | head -c 65536 > most
"$PROGRAM" encode most -o strands --strand-bytes 65536 --parity 400
"$PROGRAM" damage strands -o reads --noise 0.08
timeout 30 "$PROGRAM" recover reads -o back
cmp most back

"$PROGRAM" chart file --from 0.06 --to 0.12 --steps 1 --trials 2 --csv > chart
cat > expected <<END
noise,insert,drop,misread,strands_recovered,strands,files_recovered,files
0.06,0.06,0.06,0.06,166,166,2,2
0.12,0.12,0.12,0.12,0,166,0,2
END
diff expected chart

# At the code's limit, where the quick decoder has to hand many strands over to the full one.
"$PROGRAM" chart file --from 0.08 --to 0.1 --steps 2 --trials 10 --csv > chart
cat > expected <<END
noise,insert,drop,misread,strands_recovered,strands,files_recovered,files
0.08,0.08,0.08,0.08,805,830,1,10
0.09,0.09,0.09,0.09,282,830,0,10
0.1,0.1,0.1,0.1,1,830,0,10
END
diff expected chart

# Two megabytes make over a thousand batches, which all the cores work on at once.
seq 1000000 | head -c 2097152 > large
"$PROGRAM" encode large -o strands
"$PROGRAM" damage strands -o reads --noise 0.05
[ "$(cat strands reads | cksum)" = "713904407 86507655" ]
"$PROGRAM" recover reads -o back
cmp large back

# The proofs take it on trust that the cores lose no batch. Strand 5,000 takes the last one's place.
sed -e '8d; 3008,3107d; 5008{h;d;}' -e '${x;}' reads > fewer
expect_exit 1 "$PROGRAM" recover fewer -o lost 2> report
[ ! -e lost ]
cat > expected <<END
beadlab: not recovered: 102 of 8,457 strands beyond repair
  strand 0 (bytes 0-247)
  strands 3000-3099 (bytes 744000-768799)
  strand 8456 (bytes 2097088-2097151)
END
diff expected report

# An experiment repeats on a machine with another number of cores.
STET_CORES=1 "$PROGRAM" damage strands -o again --noise 0.05
cmp reads again
sweep="--from 0.08 --to 0.09 --steps 1 --trials 2 --csv"
"$PROGRAM" chart file $sweep > chart
STET_CORES=1 "$PROGRAM" chart file $sweep | diff chart -

# A tube can come from a pipe, and go to a device.
"$PROGRAM" encode file -o /dev/null
"$PROGRAM" encode file -o strands
cat strands | "$PROGRAM" recover /dev/stdin -o back
cmp file back
