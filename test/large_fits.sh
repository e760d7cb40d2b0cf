#!/bin/sh
# Tries a fit for each of 100,000 activities, and one activity with as many limits as a reply holds.
set -eu
. "$(dirname "$0")/helpers.sh"

seq -f 'task-%06g 09:00 10:00 movable' 100000 > day

# The third fixer would leave no time, so in the first round its limits give way.
cat > limits.awk <<'END'
{ for (i = split(periods, time); i > 0; i -= 2) print "avoid", $1, time[i - 1], time[i] }
fits && $2 == "09:00" { print "fit", $1; edits++ }
END { print edits ? "propose" : "approve" }
END
cat > fixers <<'END'
comms: awk -v periods='00:00 03:00 16:00 24:00' -f limits.awk
power: awk -v periods='02:00 09:30 09:15 11:00 11:30 12:00' -v fits=1 -f limits.awk
greedy: awk '$2 == "09:00" { print "avoid", $1, "10:00 24:00" } END { print "approve" }'
exercise: awk -v periods='10:00 12:07 13:30 14:00' -f limits.awk
END
expect_exit 0 timeout 60 "$PROGRAM" --max-rounds 2 fixers day
seq -f 'task-%06g 12:07 13:07 movable' 100000 | cmp - out

# The nearest mark, 12:00, is ruled out.
expect_exit 0 timeout 60 "$PROGRAM" --max-rounds 2 --step 15 fixers day
seq -f 'task-%06g 12:15 13:15 movable' 100000 | cmp - out

# However many fits have no room, the account names one.
cat > fixers <<'END'
power: awk -v periods='00:00 24:00' -v fits=1 -f limits.awk
END
expect_exit 1 timeout 60 "$PROGRAM" fixers day
expect_text err "mediate: no agreement: round 1 left the plan as it was
power objects, but there's no room for task-000001: power rules out 00:00-24:00"

# These rule out every minute of the day many times over, and not in order.
echo 'run 09:00 09:01 movable' > day
cat > minutes.awk <<'END'
BEGIN {
  for (i = 0; i < 750000; i++) print "avoid run", clock(i * 7 % 1440), clock(i * 7 % 1440 + 1)
  print "fit run\npropose"
}
END
echo 'power: awk -f example/common.awk -f minutes.awk' > fixers
expect_exit 1 timeout 60 "$PROGRAM" fixers day
expect_text err "mediate: no agreement: round 1 left the plan as it was
power objects, but there's no room for run: power rules out 00:00-00:01, 00:07-00:08, \
00:14-00:15, 00:21-00:22, 00:28-00:29 and 749995 more"

# As many again rule out every mark but the last, and leave each minute between two marks.
echo 'run 09:00 09:01 movable' > day
cat > marks.awk <<'END'
$2 == "09:00" {
  for (i = 0; i < 750000; i++) print "avoid run", clock(i * 14 % 1438), clock(i * 14 % 1438 + 1)
  print "fit run\npropose"
  next
}
{ print "approve" }
END
echo 'power: awk -f example/common.awk -f marks.awk' > fixers
expect_exit 0 timeout 60 "$PROGRAM" --step 2 fixers day
expect_text out 'run 23:58 23:59 movable'
