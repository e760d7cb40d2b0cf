#!/bin/sh
# Runs the example's second set of fixers, which use limits.
set -eu
. "$(dirname "$0")/helpers.sh"

# Runs them on the day in standard input, and expects this exit code. Any options follow it.
mediate() {
  wanted=$1
  shift
  expect_exit "$wanted" "$PROGRAM" --max-rounds 30 "$@" example/limits/fixers.txt
}

mediate 0 < example/early-meal.txt
expect_text out 'briefing 07:30 07:45 pinned crew=all
brunch 10:30 11:00 pinned crew=all kind=meal
furnace 11:00 12:30 movable crew=ben power=high
treadmill 12:00 13:00 movable crew=ana power=high kind=exercise
school-call 15:10 15:30 movable crew=ben link=video'

mediate 0 --step 15 < example/early-meal.txt
expect_text out 'briefing 07:30 07:45 pinned crew=all
brunch 10:30 11:00 pinned crew=all kind=meal
furnace 11:00 12:30 movable crew=ben power=high
treadmill 12:00 13:00 movable crew=ana power=high kind=exercise
school-call 15:15 15:35 movable crew=ben link=video'

# The nearest mark to 15:10 is now 15:00, before the video window opens.
mediate 0 --step 30 < example/early-meal.txt
grep school-call out > call
expect_text call 'school-call 15:30 15:50 movable crew=ben link=video'

# The window has no mark at all, so the call isn't rounded.
mediate 0 --step 60 < example/early-meal.txt
grep school-call out > call
expect_text call 'school-call 15:10 15:30 movable crew=ben link=video'

# The furnace and the call first land together, and then the furnace makes way.
mediate 0 < example/quiet-day.txt
expect_text out 'briefing 07:30 07:45 pinned crew=all
treadmill 11:00 12:00 movable crew=ana power=high kind=exercise
lunch 12:00 13:00 pinned crew=all kind=meal
furnace 13:40 15:10 movable crew=ben power=high
school-call 15:10 15:30 movable crew=ben link=video'

# Activities that land together are parted, if they share a crew member.
mediate 0 <<'END'
a 09:00 10:00 movable crew=ana
b 09:00 10:00 movable crew=ben,ana
c 09:00 10:00 movable crew=all
d 09:00 10:00 movable
e 14:00 15:00 movable crew=ana
f 14:00 15:00 movable crew=anabel
END
expect_text out 'c 07:00 08:00 movable crew=all
b 08:00 09:00 movable crew=ben,ana
a 09:00 10:00 movable crew=ana
d 09:00 10:00 movable
e 14:00 15:00 movable crew=ana
f 14:00 15:00 movable crew=anabel'

# Other work makes way for a video call, and the hour after a late meal stops at midnight.
mediate 0 <<'END'
call 09:00 09:20 movable crew=ben link=video
lab 15:00 16:00 movable crew=ben
bike 23:40 24:00 movable crew=ana kind=exercise
supper 23:00 23:30 pinned crew=all kind=meal
END
expect_text out 'call 15:10 15:30 movable crew=ben link=video
lab 15:30 16:30 movable crew=ben
bike 22:40 23:00 movable crew=ana kind=exercise
supper 23:00 23:30 pinned crew=all kind=meal'

# A double booking that can't be mended isn't approved.
mediate 1 <<'END'
briefing 09:00 10:00 pinned crew=all
dock 09:30 10:30 pinned crew=ana
END
expect_text err 'mediate: no agreement: round 1 left the plan as it was
crew objects (someone is double-booked), but dock is pinned'

mediate 1 <<'END'
call 15:00 16:00 movable link=video
END
expect_text err "mediate: no agreement: round 1 left the plan as it was
comms objects (the video window is 15:10 to 15:50), but there's no room for call: \
comms rules out 00:00-15:10 and 15:50-24:00"

# Drawn days all settle, and break nobody's rule. Each has a briefing, two meals and a video call,
# and each of three crew members has a workout and two other jobs.
cat > day.awk <<'END'
function job(name, span, rest) { line(name, 420 + 5 * below(144), span, "movable " rest) }
BEGIN {
  line("briefing", 450, 15, "pinned crew=all")
  line("lunch", 630 + 30 * below(6), 45, "pinned crew=all kind=meal")
  line("supper", 1080 + 30 * below(4), 45, "pinned crew=all kind=meal")
  job("call", 20, "crew=p" below(3) " link=video")
  for (p = 0; p < 3; p++) {
    job("bike" p, 60, "crew=p" p " kind=exercise" (below(2) ? " power=high" : ""))
    job("lab" p, 30 + 15 * below(7), "crew=p" p (below(2) ? " power=high" : ""))
    job("chore" p, 15 + 15 * below(4), below(6) ? "crew=p" p : "crew=all")
  }
}
END
cat > faults.awk <<'END'
/power=high/ && $2 < "11:00" || /link=video/ && ($2 < "15:10" || $3 > "15:50")
{ text[NR] = $0; start[NR] = minutes($2); end[NR] = minutes($3); who[NR] = $5 }
END {
  if (NR != 13) print NR, "activities"
  for (i in text) for (j in text) {
    if (i == j || end[i] <= start[j]) continue
    if (start[i] < end[j] && (who[i] == who[j] || who[i] == "crew=all")) print text[i], text[j]
    if (start[i] < end[j] + 60 && text[i] ~ /exercise/ && text[j] ~ /meal/) print text[i], text[j]
  }
}
END
cat > off_mark.awk <<'END'
NR == FNR { was[$1] = $2 }
$2 != was[$1] && substr($2, 4) % 15 { print seed, $1, $2 }
END
for seed in $(seq 300); do
  draw_day "$seed" day.awk > day
  mediate 0 < day
  awk -f example/common.awk -f faults.awk out > faults
  expect_text faults ''

  mediate 0 --step 15 < day
  awk -f example/common.awk -f faults.awk out > faults
  expect_text faults ''
  awk -v seed="$seed" -f off_mark.awk day out >> off_mark
done

# With a step, all that has moved is on a quarter hour, but for two calls. Their crew member is busy
# from 15:30, so the limits leave only one start.
expect_text off_mark '110 call 15:10
208 call 15:10'
