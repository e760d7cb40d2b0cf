#!/bin/sh
# Tries plans and replies that are far larger than a pipe holds, a long cycle, and many fixers.
set -eu
. "$(dirname "$0")/helpers.sh"

seq -f 'task-%05g 09:00 10:00 movable' 50000 > day

# A fixer needn't read the plan, and may fill both its output pipes before it does.
cat > fixers <<'END'
idle: echo approve
noisy: seq 30000 >&2; seq -f '# %g' 30000; cmp -s - day && echo approve
END
expect_exit 0 "$PROGRAM" fixers day
cmp day out

echo 'run 09:00 10:00 movable' > day
cat > fixers <<'END'
creeper: awk '{ printf "move run 09:%02d\npropose\n", (substr($2, 4) + 1) % 60 }'
END
expect_exit 1 "$PROGRAM" fixers day
expect_text err 'mediate: no agreement: round 60 brought back the plan that round 1 began with
creeper keeps undoing its own changes to run:
  round 1: creeper moves it from 09:00-10:00 to 09:01-10:01, and changes it 59 more times'

seq -f 'fixer-%g: cmp -s - day && echo approve' 100 > fixers
expect_exit 0 "$PROGRAM" fixers day
cmp day out

# Prints $1 bytes in all: a comment, and then an approval.
cat > long.sh <<'END'
printf '#'
head -c $(($1 - 10)) /dev/zero | tr '\0' x
printf '\napprove\n'
END
limit=$((16 * 1024 * 1024))

echo "power: sh long.sh $limit; sh long.sh $limit >&2" > fixers
expect_exit 0 "$PROGRAM" fixers day
cmp day out

# A fixer that's stuck in a loop which prints is stopped at the limit, before it fills the memory.
for stream in 1 2; do
  echo "power: sh long.sh $((limit + 1)) >&$stream; sleep 60" > fixers
  expect_exit 3 "$PROGRAM" --timeout 30s fixers day
  expect_text out ''
  tail -n 1 err > last
  expect_text last 'mediate: round 1: power printed more than 16 MiB'
done
