# mediate

Circulates a crew's day plan among fixing commands until all accept it, or names the fixers that
keep undoing each other's changes.

    stet build -o tmp/mediate
    tmp/mediate example/fixers.txt example/quiet-day.txt

That prints the accepted plan. On the example's other day, two of the fixers fight:

    $ tmp/mediate example/fixers.txt example/early-meal.txt
    mediate: no agreement: round 3 brought back the plan that round 2 began with
    exercise and power keep undoing each other's changes to treadmill:
      round 2: exercise moves it from 11:00-12:00 to 09:30-10:30 (too soon after a meal)
      round 3: power moves it from 09:30-10:30 to 11:00-12:00 (the arrays are parked until 11:00)

A fight shows only that these fixers didn't reach a plan from this one. There may still be a plan
that suits them all: here they accept the day if it starts with the treadmill at 12:00-13:00.

## Using it

    mediate [--timeout DURATION] [--max-rounds N] FIXERS [PLAN]

`--timeout 30s` limits each reply, and `--max-rounds` limits the run. Neither has a default.

**PLAN**, or standard input, has a line for each activity: a name, a start, an end, `pinned` or
`movable`, and any other words that your fixers need. Times run from 00:00 to 24:00.

    briefing   07:30 07:45 pinned  crew=all
    treadmill  09:30 10:30 movable crew=ana power=high

**FIXERS** has a line of `NAME: COMMAND` for each fixer, highest precedence first. Each command is
run by /bin/sh, in your working folder and with your rights, so treat the file as a script.

In each round all the fixers run at once, with the plan on standard input. Each must exit with 0,
after printing either `approve`, or some edits and then `propose`:

| Line | Meaning |
|-|-|
| `move NAME START` | Move an activity, and keep its length. |
| `move NAME START END` | Give it a new start and end. |
| `add NAME START END [WORD…]` | Add a movable activity. |
| `drop NAME` | Remove an activity. |
| `propose [REASON]` | End the proposal. The reason appears in the account of a fight. |

Proposals are taken in order of precedence. One is left out if it would change a pinned activity, or
if a proposal that's already applied wants something else for one of its activities.

Only an accepted plan goes to standard output. Everything else goes to standard error.

| Exit code | Meaning |
|-|-|
| 0 | Every fixer approved the plan that was printed. |
| 1 | An earlier plan came around again. |
| 2 | The command line, the plan or the list of fixers is wrong. |
| 3 | A fixer failed, ran out of time or gave a bad reply. |
| 4 | `--max-rounds` was reached. |
| 5 | The accepted plan couldn't be written. |

## What's proved, and what's tested

These are proved, for any plan and any replies once they've been read:
- The plan that's printed is the last one that was circulated, and that round had as many approvals
  as there are fixers. A command that failed never counts as having replied.
- Every edit of an applied proposal is in the next plan, and nothing else in it changes.
- A proposal is applied exactly when neither a pin nor an applied proposal of higher precedence is
  in its way.
- Pinned activities are unchanged in every plan that's circulated or accepted.

These are only tested:
- The order in which replies arrive changes nothing that's printed, a run stops at the first plan
  that repeats, and the account names the right fixers and activities. Generated runs are compared
  with a plain model for these.
- Reading and writing the text of plans and replies, and matching each reply with its fixer.
- Pipes, timeouts, signals and stray processes, which the scripts in test/ try for real.
