# mediate

mediate gets several programs to agree on a crew's day plan. Each of those programs, called a
*fixer*, looks after one concern, such as power, exercise or communication windows. mediate sends
the plan to all of them, applies the edits that they propose, and repeats that until they all
approve. If they keep undoing each other's changes instead, it says who is fighting over what.

## A first run

Build the program in the project's top folder:

    stet build -o tmp/mediate

These commands write a plan with two activities, a fixer that keeps heavy loads until 11:00, and a
list that names that fixer. The last one runs mediate on them.

```sh
cat > tmp/day.txt <<'EOF'
briefing 07:30 07:45 pinned
furnace  09:00 10:30 movable power=high
EOF

cat > tmp/power.awk <<'EOF'
$5 == "power=high" && $2 < "11:00" { print "move", $1, "11:00"; edits++ }
END { print edits ? "propose the arrays are parked" : "approve" }
EOF

echo 'power: awk -f tmp/power.awk' > tmp/fixers.txt

tmp/mediate tmp/fixers.txt tmp/day.txt
```

In the first round, the fixer reads the plan and prints `move furnace 11:00`, and then
`propose the arrays are parked`. In the second, it reads the changed plan and prints `approve`. So
mediate prints the accepted plan:

```text
briefing 07:30 07:45 pinned
furnace 11:00 12:30 movable power=high
```

## Running it

    mediate [--timeout DURATION] [--max-rounds N] [--step MINUTES] FIXERS [PLAN]

`--timeout 30s` limits each reply, and `--max-rounds` limits the run. Neither has a default. Every
version of the plan is kept, so 60 rounds that each move 100,000 activities take 1.4 GB. `--step` is
explained under [Rounding](#rounding).

Only an accepted plan goes to standard output. Everything else goes to standard error.

| Exit code | Meaning |
|-|-|
| 0 | Every fixer approved the plan that was printed. |
| 1 | An earlier plan came around again. |
| 2 | The command line, the plan or the list of fixers is wrong. |
| 3 | A fixer failed, ran out of time, printed more than 16 MiB or gave a bad reply. |
| 4 | `--max-rounds` was reached. |
| 5 | The accepted plan couldn't be written. |

### The plan and the list of fixers

**PLAN**, or standard input, has a line for each activity: a name, a start, an end, `pinned` or
`movable`, and any other words that your fixers need. Times run from 00:00 to 24:00. A pinned
activity never changes.

**FIXERS** has a line of `NAME: COMMAND` for each fixer, with the highest precedence first. Each
command is run by /bin/sh, in your working folder and with your rights, so treat the file as a script.

Blank lines and lines that begin with `#` are skipped, in both files and in a fixer's reply. A `#`
later in a line is an ordinary word and begins no comment, so fixers still see what follows it.

An empty plan is circulated like any other, and a last line needs no line end. So a plan or a list
of fixers that was cut short can't be noticed, and what's missing goes unchecked. In a pipe, a step
that failed looks like an empty plan, which the fixers may well accept. Check that step's exit code.

### A fixer's reply

In each round all the fixers run at once, with the plan on standard input. Each must exit with 0,
after printing either `approve`, or some edits and then `propose`.

| Line | Meaning |
|-|-|
| `approve` | Approve the plan as it is. |
| `move NAME START` | Move an activity, and keep its length. |
| `move NAME START END` | Give it a new start and end. |
| `add NAME START END [movable] [WORD…]` | Add a movable activity. |
| `drop NAME` | Remove an activity. |
| `propose [REASON]` | End the proposal. The reason appears in the account of a fight. |

A reply may also have `avoid` and `fit` lines, as [Limits and fits](#limits-and-fits) explains.

In `add`, `movable` straight after END is the status, and may be left out. `pinned` there is a bad
reply, since only the planner pins. Later in the line, either is an ordinary word, as in a plan.

Proposals are taken in order of precedence, and each is applied whole or left out. One is left out
if it would change a pinned activity, or if a proposal that's already applied wants something else
for one of its activities.

## When fixers fight

The folder example/ has three fixers and two days. The fixers settle example/quiet-day.txt, but two
of them fight over the other day. The run stops when an earlier plan comes around again, and gives
an account:

    $ tmp/mediate example/fixers.txt example/early-meal.txt
    mediate: no agreement: round 3 brought back the plan that round 2 began with
    exercise and power keep undoing each other's changes to treadmill:
      round 2: exercise moves it from 11:00-12:00 to 09:30-10:30 (too soon after a meal)
      round 3: power moves it from 09:30-10:30 to 11:00-12:00 (the arrays are parked until 11:00)

A fight shows only that these fixers didn't reach a plan from this one. There may still be a plan
that suits them all. Here they accept the day if it starts with the treadmill at 12:00-13:00.

If the same fixers fight over many activities, three are told in detail, up to twenty more are
named, and the rest are counted: `and the same goes for t04, t05, …, t23 and 7 more`. That limit
is for each set of fixers that fight, so an account of many such sets can still be long.

This example's exercise fixer tries just before the meal, or else an hour after it, and no third
time. So it can fight itself between two close meals, and gives a bad reply for a workout that's too
long for either side of a meal. Neither gives a wrong plan.

## Limits and fits

A fixer needn't name a time. It can say which times it rules out, and ask mediate to find one that
suits the other fixers too.

| Line | Meaning |
|-|-|
| `avoid NAME FROM TO` | Set a *limit*: no part of the activity may lie in this period. |
| `fit NAME` | Move an activity to the nearest time that the limits allow. |

The fixers in example/limits/ work this way, and a fourth one keeps crew members from being
double-booked. On the day that caused the fight, power and exercise begin with these replies:

    avoid furnace 00:00 11:00                   avoid treadmill 10:30 12:00
    avoid treadmill 00:00 11:00                 approve
    fit furnace
    fit treadmill
    propose the arrays are parked until 11:00

That finds the treadmill its time:

    $ tmp/mediate example/limits/fixers.txt example/early-meal.txt
    briefing 07:30 07:45 pinned crew=all
    brunch 10:30 11:00 pinned crew=all kind=meal
    furnace 11:00 12:30 movable crew=ben power=high
    treadmill 12:00 13:00 movable crew=ana power=high kind=exercise
    school-call 15:10 15:30 movable crew=ben link=video

These fixers can still fail on a day that has a plan, as when the crew fixer picks the wrong one of
two activities to move.

**A limit** isn't an edit, so it may come with `approve` too, but a fixer can't approve a plan that
breaks one of its own limits. An activity may touch either end of a period. Limits last for one
round, and count even if their fixer's proposal is left out. They only steer `fit`, and never block
another edit.

**A fit** is an edit. It keeps the activity's length, and has to keep the limits on it from its own
fixer and every higher one. Then each lower fixer's are kept too, in order of precedence: all of them
if some time would still be left, and otherwise none. The nearest start that's left wins, or the
earlier of two, and from there it's like `move`. Each activity is fitted by itself, so two may land
together. If the limits that must be kept leave no time, the proposal is left out and the run goes
on. An account of that round says so:

    power objects, but there's no room for lab: comms rules out 12:00-24:00; power rules out 00:00-11:01

### Rounding

A fit can give any minute. `--step` puts fitted activities on round times, so with `--step 15` the
call above starts at 15:15. The step is from 1 to 60, and the default, 1, rounds nothing.

*Marks* are the multiples of the step, counted from 00:00. A fit that moves an activity rounds the
start that it found to the nearest mark, or the earlier of two, and is then like `move` to that mark.
It passes over any mark at which the activity would end after 24:00, or break a limit that the fit
kept. So after `avoid lab 00:00 12:05`, `--step 15` gives 12:15 and not 12:00, and other limits could
put it hours away.

If no mark is left in the day, the start isn't rounded, and nothing is said about that. Nor is
anything rounded for a fit that leaves an activity where it is, or a time that the plan, `move` or
`add` gives. `--step` may cost a day its plan, as when rounding one call leaves no room for another.

## What's proved, and what's only tested

These rules are proved for any plan, whatever the fixers print:
- **Approval.** Every fixer in the list was given exactly the plan that's printed, approved it and
  exited with 0. The plan breaks no limit that came with those approvals.
- **Reading.** No activity, fixer, edit or limit is lost or made up when the lines are read. An
  activity is pinned just when its line in the plan says so, and no addition is pinned. `add` and a
  movable line of a plan give exactly that activity, if its name is free and allowed.
- **Proposals.** A proposal is applied just when its fits have room, and neither a pin nor an applied
  proposal of higher precedence is in its way. The next plan has all of each applied proposal, and
  no other change. A reply keeps its fixer's precedence whenever it arrives.
- **Pins.** Pinned activities are unchanged in every plan that's circulated or accepted.
- **Fits.** A fit finds its start and rounds it as described above. It has no room just when no
  start keeps the limits of its own fixer and of every higher one.
- **Stopping.** No version is circulated twice. The rounds end without a plan only if a version
  comes around again, a round lacks a usable reply, or `--max-rounds` have been played.
- **Fights.** A fixer counts as fighting over an activity just when its applied edit changed that
  activity in the last rounds, which led from a version back to that version.

The proofs take these things as given, and they're only tested:
- Apart from the rules above for pins and additions, it's only tested what one line means, such as
  that `move` and `fit` start from the activity as the plan has it.
- Tests alone cover reading the options, opening the files, telling which lines are comments,
  writing a plan out, and not refusing good input.
- It's only tested that a round takes the fixers in their order in FIXERS, and that two plans with
  the same text have the same activities.
- The wording of an account is only tested, including which names it gives and what it counts.
- The proofs end at the call that runs a command. Scripts try real pipes, stray processes, the limit
  on output, timeouts and signals.

The tests also compare generated runs with a plain model, in two orders of arrival. They run the
example's fixers on drawn days, try plans of 100,000 activities, and bound the memory of a fight.

Nothing proves that a run ends, or that it has enough memory. Some indexes and counts are checked
at run time, and a failed check ends the program without a plan.

## Working on it

Run `stet prove` to check the proofs, and `stet test --scripts` to run the tests. Each module in
src/ begins by saying what it's for, and src/main.stet is the place to start. The tests in src/runs/
play whole runs on a simulated machine, and the scripts in test/ run the built program. NOTES.md
lists the rules that must always hold, and the finer points that this page leaves out.
