#!/bin/sh
# Tests how the built program treats real processes and pipes.
set -eu
. "$(dirname "$0")/helpers.sh"

echo 'run 09:00 10:00 movable' > day

expect_broken() {
  echo "power: $1" > fixers
  expect_exit 3 "$PROGRAM" fixers day
  expect_text out ''
  expect_text err "mediate: round 1: power $2"
}

expect_gone() {
  [ ! -e "/proc/$(cat "$1")" ] || { echo "the process in $1 is still there"; exit 1; }
}

# Each end of a named pipe waits for the other, so these two only finish if they run at once.
mkfifo meeting
cat > fixers <<'END'
power: cat > meeting; echo approve
comms: cmp -s - meeting && echo approve
END
expect_exit 0 timeout 60 "$PROGRAM" fixers day
cmp day out

expect_broken 'echo approve; exit 1' 'exited with code 1'
expect_broken 'echo approve; kill -KILL $$' 'was killed by signal 9'
expect_broken 'echo drop run' 'gave a bad reply: line 2: the reply ended without approve or propose'

# A process that a fixer leaves behind is killed, even in a session of its own.
echo 'power: setsid sleep 60 & echo $! > stray; echo approve' > fixers
expect_exit 3 "$PROGRAM" fixers day
grep -v '^Exec: ' err > ours  # The runtime reports the kill too, in its own words.
expect_text ours 'mediate: round 1: power left a process running, so its reply may be incomplete'
expect_gone stray

# A fixer that's out of time is killed with all that it started, even if it ignores SIGTERM.
echo 'power: trap "" TERM; sleep 60 & echo $! > stubborn; echo approve; wait' > fixers
expect_exit 3 "$PROGRAM" --timeout 2s fixers day
expect_text err 'mediate: round 1: power ran out of time'
expect_gone stubborn

# After a signal the fixers get to clean up, and the program ends by that signal.
mkfifo ready
echo 'power: trap "touch tidied; exit" TERM; sleep 60 & echo $! > ready; wait' > fixers
"$PROGRAM" fixers day > out 2> err &
coordinator=$!
cat ready > sleeper
kill -TERM "$coordinator"
code=0
wait "$coordinator" || code=$?
[ "$code" = 143 ]
[ -e tidied ]
expect_text out ''
expect_text err 'mediate: round 1: power was interrupted'
expect_gone sleeper

# A plan that can't be written isn't reported as accepted.
echo 'power: echo approve' > fixers
expect_exit 5 sh -c '"$PROGRAM" fixers day > /dev/full'
