#!/bin/sh
# Tries plans and replies that are far larger than a pipe holds, a long cycle, and many fixers.
set -eu
. "$(dirname "$0")/helpers.sh"

seq -f 'task-%05g 09:00 10:00 movable' 50000 > day

# A fixer needn't read the plan, and may fill both its output pipes before it does.
cat > fixers <<'END'
idle: echo approve
noisy: seq 30000 >&2; seq -f '# %g' 30000; cmp -s - day && echo approve
END
expect_exit 0 "$PROGRAM" fixers day
cmp day out

cat > fixers <<'END'
later: awk '$2 == "09:00" { print "move", $1, "11:00"; n++ } END { print n ? "propose" : "approve" }'
sooner: awk '$2 == "11:00" { print "move", $1, "09:00"; n++ } END { print n ? "propose" : "approve" }'
END
expect_exit 1 "$PROGRAM" fixers day
[ "$(wc -l < err)" = 11 ]
[ "$(grep -o 'task-[0-9]*' err | sort -u | wc -l)" = 50000 ]

echo 'run 09:00 10:00 movable' > day
cat > fixers <<'END'
creeper: awk '{ printf "move run 09:%02d\npropose\n", (substr($2, 4) + 1) % 60 }'
END
expect_exit 1 "$PROGRAM" fixers day
expect_text err 'mediate: no agreement: round 60 brought back the plan that round 1 began with
creeper keeps undoing its own changes to run:
  round 1: creeper moves it from 09:00-10:00 to 09:01-10:01, and changes it 59 more times'

seq -f 'fixer-%g: cmp -s - day && echo approve' 100 > fixers
expect_exit 0 "$PROGRAM" fixers day
cmp day out
