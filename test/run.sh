#!/bin/sh
# Tests how the built program treats real processes and pipes.
set -eu
. "$(dirname "$0")/helpers.sh"

echo 'run 09:00 10:00 movable' > day

expect_broken() {
  printf 'power: %s\n' "$1" > fixers
  expect_exit 3 "$PROGRAM" fixers day
  expect_text out ''
  expect_text err "mediate: round 1: power $2"
}

# Each end of a named pipe waits for the other, so these two only finish if they run at once.
mkfifo meeting
cat > fixers <<'END'
power: cat > meeting; echo approve
comms: cmp -s - meeting && echo approve
END
expect_exit 0 timeout 60 "$PROGRAM" fixers day
cmp day out

expect_broken 'echo approve; exit 1' 'exited with code 1'
expect_broken 'echo approve; kill -KILL $$' 'was killed by signal 9'
expect_broken 'echo drop run' 'gave a bad reply: line 2: the reply ended without approve or propose'

# An approval doesn't count from a fixer that then fails, or that runs out of time.
printf '%s\n' 'a: echo approve' 'b: echo approve; echo offline >&2; exit 7' > fixers
expect_exit 3 "$PROGRAM" fixers day
expect_text out ''
expect_text err '[b] offline
mediate: round 1: b exited with code 7'

echo 'slow: echo approve; exec sleep 8' > fixers
expect_exit 3 "$PROGRAM" --timeout 1s fixers day
expect_text out ''
expect_text err 'mediate: round 1: slow ran out of time'

# Bytes that aren't UTF-8 spoil a reply, even in a comment. In a diagnostic they're only replaced.
expect_broken 'printf "# \377\napprove\n"' "gave a reply that isn't UTF-8"
expect_broken 'printf "drop run\npropose caf\303"' "gave a reply that isn't UTF-8"
printf '%s\n' 'power: printf "caf\351\n" >&2; echo approve' > fixers
expect_exit 0 "$PROGRAM" fixers day
expect_text err '[power] caf�'
cmp day out

# A process that a fixer leaves behind is killed, even in a session of its own.
echo 'power: setsid sleep 60 & echo $! > stray; echo approve' > fixers
expect_exit 3 "$PROGRAM" fixers day
grep -v '^Exec: ' err > ours  # The runtime reports the kill too, in its own words.
expect_text ours 'mediate: round 1: power left a process running, so its reply may be incomplete'
expect_gone stray

# A plan that can't be written isn't reported as accepted.
echo 'power: echo approve' > fixers
expect_exit 5 sh -c '"$PROGRAM" fixers day > /dev/full'
