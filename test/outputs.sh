#!/bin/sh
# Runs the built program, $PROGRAM, with outputs that the simulated machine doesn't have.
set -eu
. "$(dirname "$0")/helpers.sh"

seq 1000 | head -c 1000 > file
"$PROGRAM" encode file -o strands > summaries
"$PROGRAM" damage strands -o reads >> summaries
"$PROGRAM" recover reads -o back >> summaries
[ "$(wc -l < summaries)" = 3 ]

# A result that's sent to standard output has nothing added to it, under either of its names.
for out in /dev/stdout /dev/fd/1; do
  "$PROGRAM" recover reads -o $out > got
  cmp file got

  {
    "$PROGRAM" encode file -o $out | cmp strands -
    "$PROGRAM" damage strands -o $out | cmp reads -
    "$PROGRAM" recover reads -o $out | cmp file -
  } 2> said
  cmp summaries said
done

# So the commands can be piped into each other.
"$PROGRAM" encode file -o /dev/stdout \
  | "$PROGRAM" damage /dev/stdin -o /dev/stdout \
  | "$PROGRAM" recover /dev/stdin -o piped
cmp file piped

# A summary's second line stays out of the result too.
{
  "$PROGRAM" encode file -o /dev/stdout --spares 100 \
    | "$PROGRAM" damage /dev/stdin -o /dev/stdout --lose 0.3 \
    | "$PROGRAM" recover /dev/stdin -o /dev/stdout \
    | cmp file -
} 2> said
grep -q '^lost [1-5] strands*$' said
grep -q '^rebuilt [1-5] strands* from spares$' said

# A tube goes to standard output as it's made, so it's never all in memory. Here, most of the reads
# have to arrive before the strands end.
seq 100000 | head -c 200000 > file
"$PROGRAM" encode file -o strands
"$PROGRAM" damage strands -o reads
for out in /dev/stdout /dev/fd/1; do
  : > got
  {
    cat strands
    timeout 20 sh -c 'until [ "$(wc -c < got)" -gt 3000000 ]; do sleep 0.05; done' || touch held
  } | "$PROGRAM" damage /dev/stdin -o $out | cat >> got
  [ ! -e held ]
  cmp reads got
done

# However it's redirected, standard output gets the bytes that would be saved, in their place.
for command in 'encode file' 'damage strands' 'damage strands --lose 0.5'; do
  "$PROGRAM" $command -o saved > summary
  "$PROGRAM" $command -o /dev/stdout 2> said | cmp saved -
  cmp summary said

  echo first > got
  "$PROGRAM" $command -o /dev/stdout >> got
  echo first | cat - saved | cmp got -

  { echo first; "$PROGRAM" $command -o /dev/stdout; echo last; } > got
  { echo first; cat saved; echo last; } | cmp got -
done

# Runs a command that has to be refused with this message. A pipeline would hide its failure, so
# that's recorded in the file `wrong`.
refused() {
  message=$1
  shift
  expect_exit 2 "$PROGRAM" "$@" 2> said && [ "$(cat said)" = "beadlab: $message" ] || touch wrong
}

# Lost output is reported under the name that it was given, but a malformed line comes first.
echo AXA | cat strands - > bad
malformed='bad, line 815: expected only the beads A, B, C and D'
for out in /dev/stdout /dev/fd/1; do
  for command in 'encode file' 'damage strands' 'recover reads'; do
    refused "$out: it's closed" $command -o $out | true
    refused "$out: the disk is full" $command -o $out > /dev/full
  done

  refused "$malformed" damage bad -o $out | cat > got
  cmp -n "$(wc -c < got)" reads got
  refused "$malformed" damage bad -o $out | true
  refused "$malformed" damage bad -o $out > /dev/full
done
[ ! -e wrong ]

# Any other descriptor is replaced, and gets nothing unless the tube is whole.
echo first > got
refused "$malformed" damage bad -o /dev/fd/3 3>> got
[ ! -e wrong ]
[ "$(cat got)" = first ]
"$PROGRAM" damage strands -o /dev/fd/3 3>> got
cmp reads got

# /dev/null isn't taken for standard output, even if that leads there and can't be written.
"$PROGRAM" encode file -o /dev/null 1< /dev/null

# A standard output that's open only for reading is refused, and its file is left alone.
echo first > got
for command in 'encode file' 'damage strands'; do
  expect_exit 2 "$PROGRAM" $command -o /dev/stdout 1< got
  [ "$(cat got)" = first ]
done
