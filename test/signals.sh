#!/bin/sh
# Interrupts the built program, $PROGRAM, at each kind of work.
set -eu

mkdir folder
echo earlier > folder/out

# Starts a command. The shell would otherwise have it ignore Ctrl-C.
start() {
  env --default-signal "$PROGRAM" "$@" &
  pid=$!
}

wait_until() { timeout 30 sh -c "until $1; do sleep 0.01; done"; }

# The command has to end by the signal, in two seconds and without a word, and leave nothing behind.
interrupt() {
  began=$(date +%s%3N)
  kill -s "$1" $pid
  code=0
  wait $pid || code=$?
  [ $(($(date +%s%3N) - began)) -lt 2000 ]
  [ "$(kill -l $code)" = "$1" ]
  [ "$(ls -A folder)" = out ]
  [ "$(cat folder/out)" = earlier ]
  [ ! -s said ]
}

seq 20000000 | head -c 100000000 > large
for signal in INT TERM HUP; do
  start encode large -o folder/out 2> said
  wait_until '[ "$(du -sk folder | cut -f 1)" -gt 10000 ]'
  interrupt $signal
done
