#!/bin/sh
# Runs the example's fixers on both of its days.
set -eu
. "$(dirname "$0")/helpers.sh"
ln -s "$(dirname "$0")/../example" example

expect_exit 0 "$PROGRAM" example/fixers.txt example/quiet-day.txt
expect_text out 'briefing 07:30 07:45 pinned crew=all
furnace 11:00 12:30 movable crew=ben power=high
treadmill 11:00 12:00 movable crew=ana power=high kind=exercise
lunch 12:00 13:00 pinned crew=all kind=meal
school-call 15:10 15:30 movable crew=ben link=video'

expect_exit 1 "$PROGRAM" example/fixers.txt example/early-meal.txt
expect_text out ''
expect_text err "mediate: no agreement: round 3 brought back the plan that round 2 began with
exercise and power keep undoing each other's changes to treadmill:
  round 2: exercise moves it from 11:00-12:00 to 09:30-10:30 (too soon after a meal)
  round 3: power moves it from 09:30-10:30 to 11:00-12:00 (the arrays are parked until 11:00)"

# The fight doesn't mean that there's no plan: neither fixer thought of this one.
sed '/^treadmill/s/09:30 10:30/12:00 13:00/' example/early-meal.txt > later
expect_exit 0 "$PROGRAM" example/fixers.txt later
expect_text out 'briefing 07:30 07:45 pinned crew=all
brunch 10:30 11:00 pinned crew=all kind=meal
furnace 11:00 12:30 movable crew=ben power=high
treadmill 12:00 13:00 movable crew=ana power=high kind=exercise
school-call 15:10 15:30 movable crew=ben link=video'

# Exercise that starts with a meal is moved, even if its name puts it first in the plan.
printf '%s\n' 'bike 12:00 13:00 movable kind=exercise' 'lunch 12:00 13:00 pinned kind=meal' > tie
expect_exit 0 "$PROGRAM" example/fixers.txt tie
expect_text out 'bike 11:00 12:00 movable kind=exercise
lunch 12:00 13:00 pinned kind=meal'
