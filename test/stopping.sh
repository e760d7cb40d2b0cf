#!/bin/sh
# Tests how a timeout or a signal stops the fixers, both after and while they're sent the plan.
set -eu
. "$(dirname "$0")/helpers.sh"

echo 'run 09:00 10:00 movable' > day

# This is more than a pipe holds, so it's still being sent to a fixer that has stopped reading.
seq -f 'task-%05g 09:00 10:00 movable' 50000 > long-day

# Reads a line of the plan, and writes the id of a process that it starts to the file $1. If it's
# told to stop, it leaves the file `tidied` and approves, which mustn't count.
cat > tidy.sh <<'END'
trap 'touch tidied; echo approve; exit 0' TERM
read -r line
sleep 60 &
echo $! > "$1"
wait
END

mkfifo ready

# Sends the signal $1 during a run on the plan $2. A shell reports an end by that signal as $3.
interrupt() {
  rm -f tidied
  # A shell has its background jobs ignore SIGINT, and nohup has them ignore SIGHUP.
  env --default-signal "$PROGRAM" fixers "$2" > out 2> err &
  coordinator=$!
  cat ready > sleeper
  kill "-$1" "$coordinator"
  code=0
  wait "$coordinator" || code=$?
  [ "$code" = "$3" ] || { echo "SIG$1 on $2: expected $3, but got $code: $(cat err)"; exit 1; }
  expect_text out ''
  expect_text err 'mediate: round 1: power was interrupted'
  expect_gone sleeper
}

expect_tidied() { [ -e tidied ] || { echo "$1: the fixer didn't get SIGTERM"; exit 1; }; }
expect_killed_at_once() { [ ! -e tidied ] || { echo "$1: the fixer got to run on"; exit 1; }; }

# After a signal, a fixer that has the whole plan gets to clean up. One that doesn't is killed at
# once, since it could take a part of the plan for all of it.
echo 'power: exec sh tidy.sh ready' > fixers
for pair in HUP:129 INT:130 TERM:143; do
  signal=${pair%:*}
  interrupt "$signal" day "${pair#*:}"
  expect_tidied "SIG$signal"
  interrupt "$signal" long-day "${pair#*:}"
  expect_killed_at_once "SIG$signal"
done

# A fixer that ignores SIGTERM can't outlast the program.
echo 'power: trap "" TERM; read -r line; sleep 60 & echo $! > ready; wait' > fixers
interrupt INT day 130

time_out() {
  rm -f tidied sleeper
  expect_exit 3 "$PROGRAM" --timeout 2s fixers "$1"
  expect_text out ''
  expect_text err 'mediate: round 1: power ran out of time'
  expect_gone sleeper
}

# A timeout stops a fixer in the same ways.
echo 'power: exec sh tidy.sh sleeper' > fixers
time_out day
expect_tidied timeout
time_out long-day
expect_killed_at_once timeout

echo 'power: trap "" TERM; sleep 60 & echo $! > sleeper; echo approve; wait' > fixers
time_out day
