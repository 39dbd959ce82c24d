#!/bin/sh
# Interrupts the built program, $PROGRAM, at each kind of work.
set -eu
. "$(dirname "$0")/helpers.sh"

mkdir folder
echo earlier > folder/out

# Starts a command. The shell would otherwise have it ignore Ctrl-C.
start() {
  env --default-signal "$PROGRAM" "$@" &
  pid=$!
}

wait_until() { timeout 30 sh -c "until $1; do sleep 0.01; done"; }

# The exit code that the shell reports for a command that this signal ended.
code_after() { case $1 in HUP) echo 129 ;; INT) echo 130 ;; TERM) echo 143 ;; esac; }

# The command has to end by the signal, in two seconds and without a word, and leave nothing behind.
interrupt() {
  began=$(date +%s%3N)
  kill -s "$1" $pid
  expect_exit "$(code_after "$1")" wait $pid
  [ $(($(date +%s%3N) - began)) -lt 2000 ]
  [ "$(ls -A folder)" = out ]
  [ "$(cat folder/out)" = earlier ]
  [ ! -s said ]
}

seq 20000000 | head -c 100000000 > large
for signal in INT TERM HUP; do
  start encode large -o folder/out 2> said
  wait_until '[ "$(du -sk folder | cut -f 1)" -gt 10000 ]'
  interrupt $signal
done

seq 100000 | head -c 65536 > file
"$PROGRAM" encode file -o strands
"$PROGRAM" encode file -o long --strand-bytes 65536 --parity 400
"$PROGRAM" damage long -o hopeless --noise 0.3
seq 100000 > more
"$PROGRAM" encode more -o tube
mkfifo pipe
for signal in INT TERM HUP; do
  # This is waiting for more strands, which don't come.
  start damage pipe -o folder/out 2> said
  exec 3> pipe
  head -n 100 strands >&3
  wait_until '[ "$(ls -A folder)" != out ]'
  interrupt $signal
  exec 3>&-

  # Ctrl-C ends a whole pipeline, so the strands stop just as the signal comes. They aren't a tube.
  start damage pipe -o folder/out 2> said
  exec 3> pipe
  head -n 100 strands >&3
  wait_until '[ "$(ls -A folder)" != out ]'
  kill -s $signal $pid
  exec 3>&-
  wait $pid && exit 1
  [ "$(ls -A folder)" = out ]
  [ "$(cat folder/out)" = earlier ]

  # These would decode for minutes.
  for command in 'recover hopeless -o folder/out' 'chart file --from 0.2 --to 0.3 --trials 100'; do
    start $command > /dev/null 2> said
    sleep 0.5
    interrupt $signal
  done

  # These are writing to a pipe that nobody reads.
  for command in 'encode more' 'damage tube' 'recover tube'; do
    exec 3<> pipe
    start $command -o /dev/stdout > pipe 2> said
    head -c 1 <&3 > /dev/null
    interrupt $signal
    exec 3<&-
  done
done

# Under nohup, a hangup changes nothing.
nohup "$PROGRAM" damage pipe -o folder/out > /dev/null &
exec 3> pipe
head -n 100 strands >&3
wait_until '[ "$(ls -A folder)" != out ]'
kill -s HUP $!
tail -n +101 strands >&3
exec 3>&-
wait $!
"$PROGRAM" damage strands -o reads
cmp reads folder/out
