#!/bin/sh
# Runs the example's fixers on both of its days.
set -eu
. "$(dirname "$0")/helpers.sh"

expect_exit 0 "$PROGRAM" example/fixers.txt example/quiet-day.txt
expect_text out 'briefing 07:30 07:45 pinned crew=all
furnace 11:00 12:30 movable crew=ben power=high
treadmill 11:00 12:00 movable crew=ana power=high kind=exercise
lunch 12:00 13:00 pinned crew=all kind=meal
school-call 15:10 15:30 movable crew=ben link=video'

expect_exit 1 "$PROGRAM" example/fixers.txt example/early-meal.txt
expect_text out ''
expect_text err "mediate: no agreement: round 3 brought back the plan that round 2 began with
exercise and power keep undoing each other's changes to treadmill:
  round 2: exercise moves it from 11:00-12:00 to 09:30-10:30 (too soon after a meal)
  round 3: power moves it from 09:30-10:30 to 11:00-12:00 (the arrays are parked until 11:00)"

# The fight doesn't mean that there's no plan: neither fixer thought of this one.
sed '/^treadmill/s/09:30 10:30/12:00 13:00/' example/early-meal.txt > later
expect_exit 0 "$PROGRAM" example/fixers.txt later
expect_text out 'briefing 07:30 07:45 pinned crew=all
brunch 10:30 11:00 pinned crew=all kind=meal
furnace 11:00 12:30 movable crew=ben power=high
treadmill 12:00 13:00 movable crew=ana power=high kind=exercise
school-call 15:10 15:30 movable crew=ben link=video'

# Exercise that starts with a meal is moved, even if its name puts it first in the plan.
printf '%s\n' 'bike 12:00 13:00 movable kind=exercise' 'lunch 12:00 13:00 pinned kind=meal' > tie
expect_exit 0 "$PROGRAM" example/fixers.txt tie
expect_text out 'bike 11:00 12:00 movable kind=exercise
lunch 12:00 13:00 pinned kind=meal'

# Wherever exercise starts, it's accepted only clear of each meal and the hour after it. One meal
# leaves no room before it, and one is inside another.
cat > meals <<'END'
early 00:30 01:00 pinned kind=meal
lunch 12:00 14:00 pinned kind=meal
snack 12:30 12:45 pinned kind=meal
END
cp meals busy
for hour in $(seq -w 0 22); do
  for minute in 00 30; do
    for name in bike treadmill; do
      echo "$name-$hour$minute $hour:$minute $hour:59 movable kind=exercise"
    done
  done
done >> busy
expect_exit 0 "$PROGRAM" example/fixers.txt busy
[ "$(wc -l < out)" = "$(wc -l < busy)" ]
awk '/exercise/ && ($2 >= "00:30" && $2 < "02:00" || $2 >= "12:00" && $2 < "15:00")' out > too-soon
expect_text too-soon ''

# Exercise that runs into a meal is moved too.
printf '%s\n' 'run 11:30 12:30 movable kind=exercise' 'lunch 12:00 13:00 pinned kind=meal' > into
expect_exit 0 "$PROGRAM" example/fixers.txt into
expect_text out 'run 11:00 12:00 movable kind=exercise
lunch 12:00 13:00 pinned kind=meal'

# A word that only begins like one of the fixers' doesn't count.
cat > alike <<'END'
call 09:00 09:20 movable link=video-off
kiln 09:00 10:00 movable power=high-ish
chop 12:00 13:00 pinned kind=meal-prep
run 12:00 13:00 movable kind=exercise
END
expect_exit 0 "$PROGRAM" example/fixers.txt alike
expect_text out "$(cat alike)"
