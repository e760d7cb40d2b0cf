#!/bin/sh
# Tries fights over as many as 100,000 activities.
set -eu
. "$(dirname "$0")/helpers.sh"

# Moves everything that starts at `from` to `to`. Its reason is in the file that `why` names.
cat > move.awk <<'END'
$2 == from { print "move", $1, to; edits++ }
END { getline reason < why; print edits ? "propose " reason : "approve" }
END
cat > fighters <<'END'
power: awk -v from=09:00 -v to=11:00 -v why=reason -f move.awk
exercise: awk -v from=11:00 -v to=09:00 -v why=/dev/null -f move.awk
END

# Prints the names of the activities from number $1 to number $2, with $3 between them.
tasks() { seq -s "$3" -f 'task-%06g' "$1" "$2"; }

# Runs the fixers in the file $1 on the day, and checks the whole account. The fight is over $2
# activities and begins in round $3, and power gives the reason $4.
expect_fight() {
  count=$2 first=$3 last=$(($3 + 1)) reason=$4
  echo "$reason" > reason
  expect_exit 1 timeout 60 "$PROGRAM" "$1" day
  expect_text out ''
  {
    echo "mediate: no agreement: round $last brought back the plan that round $first began with"
    for name in $(tasks 1 3 ' '); do
      echo "power and exercise keep undoing each other's changes to $name:"
      echo "  round $first: power moves it from 09:00-10:00 to 11:00-12:00${reason:+ ($reason)}"
      echo "  round $last: exercise moves it from 11:00-12:00 to 09:00-10:00"
    done
    echo "and the same goes for $(tasks 4 23 ', ') and $((count - 23)) more"
  } | cmp - err
}

# The account is short, however many activities there are.
seq -f 'task-%06g 09:00 10:00 movable' 50000 > day
expect_fight fighters 50000 1 ''

# A reason that names each of them is told whole.
seq -f 'task-%06g 09:00 10:00 movable' 100000 > day
expect_fight fighters 100000 1 "no power for $(tasks 1 100000 ' ')"

# Here a fixer adds the activities that are then fought over.
echo 'briefing 07:30 07:45 pinned' > day
cat - fighters > fixers <<'END'
fill: if [ "$(grep -c '^task-')" = 0 ]; then seq -f 'add task-%06g 09:00 10:00' 10000; echo propose; else echo approve; fi
END
expect_fight fixers 10000 2 "no power for $(tasks 1 10000 ' ')"
