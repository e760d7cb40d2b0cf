# mediate

Circulates a crew's day plan among fixing commands until all accept it, or names the fixers that
keep undoing each other's changes.

    stet build -o tmp/mediate
    tmp/mediate example/fixers.txt example/quiet-day.txt

That prints the accepted plan. On the example's other day, two of the fixers fight:

    $ tmp/mediate example/fixers.txt example/early-meal.txt
    mediate: no agreement: round 3 brought back the plan that round 2 began with
    exercise and power keep undoing each other's changes to treadmill:
      round 2: exercise moves it from 11:00-12:00 to 09:30-10:30 (too soon after a meal)
      round 3: power moves it from 09:30-10:30 to 11:00-12:00 (the arrays are parked until 11:00)

A fight shows only that these fixers didn't reach a plan from this one. There may still be a plan
that suits them all: here they accept the day if it starts with the treadmill at 12:00-13:00.

If the same fixers fight over many activities, three are told in detail, up to twenty more are
named, and the rest are counted: `and the same goes for t04, t05, …, t23 and 7 more`. That limit
is for each set of fixers that fight, so an account of many such sets can still be long.

The example's exercise fixer tries just before the meal, or else an hour after it, and no third time.
So it can fight itself between two close meals, and gives a bad reply for a workout that's too long
for either side of a meal. Neither gives a wrong plan.

The fixers in example/limits/ find the treadmill its time. They don't name one, but say which times
they rule out, and ask for a fit. The fourth of them keeps crew members from being double-booked.

    $ tmp/mediate example/limits/fixers.txt example/early-meal.txt
    briefing 07:30 07:45 pinned crew=all
    brunch 10:30 11:00 pinned crew=all kind=meal
    furnace 11:00 12:30 movable crew=ben power=high
    treadmill 12:00 13:00 movable crew=ana power=high kind=exercise
    school-call 15:10 15:30 movable crew=ben link=video

In the first round, power and exercise reply:

    avoid furnace 00:00 11:00                   avoid treadmill 10:30 12:00
    avoid treadmill 00:00 11:00                 approve
    fit furnace
    fit treadmill
    propose the arrays are parked until 11:00

A fit can give any minute. With `--step 15` it's rounded to a quarter hour, which moves the call:

    $ tmp/mediate --step 15 example/limits/fixers.txt example/early-meal.txt
    briefing 07:30 07:45 pinned crew=all
    brunch 10:30 11:00 pinned crew=all kind=meal
    furnace 11:00 12:30 movable crew=ben power=high
    treadmill 12:00 13:00 movable crew=ana power=high kind=exercise
    school-call 15:15 15:35 movable crew=ben link=video

## Using it

    mediate [--timeout DURATION] [--max-rounds N] [--step MINUTES] FIXERS [PLAN]

`--timeout 30s` limits each reply, and `--max-rounds` limits the run. Neither has a default.
Every version of the plan is kept, so a long cycle on a large plan needs much memory: 60 rounds that
each move 100,000 activities take 1.4 GB.

`--step` puts fitted activities on round times. It's from 1 to 60, and the default, 1, rounds nothing.

**PLAN**, or standard input, has a line for each activity: a name, a start, an end, `pinned` or
`movable`, and any other words that your fixers need. Times run from 00:00 to 24:00.

    briefing   07:30 07:45 pinned  crew=all
    treadmill  09:30 10:30 movable crew=ana power=high

Blank lines and lines that begin with `#` are skipped, as they are in FIXERS and in a reply. A `#`
later in a line is an ordinary word and begins no comment, so fixers still see what follows it.

**FIXERS** has a line of `NAME: COMMAND` for each fixer, highest precedence first. Each command is
run by /bin/sh, in your working folder and with your rights, so treat the file as a script.

An empty plan is circulated like any other, and a last line needs no line end. So a plan or a list
of fixers that was cut short can't be noticed, and what's missing goes unchecked. In a pipe, a step
that failed looks like an empty plan, which the fixers may well accept. Check that step's exit code.

In each round all the fixers run at once, with the plan on standard input. Each must exit with 0,
after printing either `approve`, or some edits and then `propose`. Either may come with limits.

| Line | Meaning |
|-|-|
| `move NAME START` | Move an activity, and keep its length. |
| `move NAME START END` | Give it a new start and end. |
| `add NAME START END [movable] [WORD…]` | Add a movable activity. |
| `drop NAME` | Remove an activity. |
| `fit NAME` | Move an activity to the nearest time that the limits allow. |
| `avoid NAME FROM TO` | A limit: no part of the activity may lie in this period. It isn't an edit. |
| `propose [REASON]` | End the proposal. The reason appears in the account of a fight. |

In `add`, `movable` straight after END is the status, and may be left out. `pinned` there is a bad
reply, since only the planner pins. Later in the line, either is an ordinary word, as in a plan.

Proposals are taken in order of precedence. One is left out if it has a fit with no room, if it
would change a pinned activity, or if a proposal that's already applied wants something else for one
of its activities.

**Limits** last for one round, and count even if their fixer's proposal is left out. They only steer
`fit`, and never block another edit. An activity may touch either end of a period. A fixer can't
approve a plan that breaks one of its own limits.

**A fit** keeps the activity's length, and has to keep the limits on it from its own fixer and every
higher one. Then each lower fixer's are kept too, in order of precedence: all of them if some time
would still be left, and otherwise none. The nearest start that's left wins, or the earlier of two,
and from there it's like `move`. Each activity is fitted by itself, so two may land together. If the
limits that must be kept leave no time, the run goes on, and an account of that round says so:

    power objects, but there's no room for lab: comms rules out 12:00-24:00; power rules out 00:00-11:01

**Marks** are the multiples of `--step`, counted from 00:00. A fit that moves an activity rounds the
start that it found to the nearest mark, or the earlier of two, and is then like `move` to that mark.
It passes over any mark at which the activity would end after 24:00, or break a limit that the fit
kept, however far off that leaves the nearest one. So after `avoid lab 00:00 12:05`, `--step 15`
gives 12:15 and not 12:00, and other limits could put it hours away. If no mark is left in the day,
the start isn't rounded, and nothing is said about that. Nor is anything rounded for a fit that
leaves an activity where it is, or a time that the plan, `move` or `add` gives. `--step` may cost a
day its plan, as when rounding one call leaves no room for another.

Only an accepted plan goes to standard output. Everything else goes to standard error.

| Exit code | Meaning |
|-|-|
| 0 | Every fixer approved the plan that was printed. |
| 1 | An earlier plan came around again. |
| 2 | The command line, the plan or the list of fixers is wrong. |
| 3 | A fixer failed, ran out of time, printed more than 16 MiB or gave a bad reply. |
| 4 | `--max-rounds` was reached. |
| 5 | The accepted plan couldn't be written. |

## What's proved, and what's tested

These are proved, for any plan and whatever the fixers print:
- **Reading.** The first round's plan has the activity on each line of the plan that was read, and
  no other. One is pinned just when its fourth word is `pinned`. No fixer is lost from the list.
- **Approval.** The bytes that are printed were given to the command of every fixer in the list.
  Each exited with 0, having printed `approve` and nothing else but limits, blank lines and
  comments. A plan is accepted in the first round in which all the replies are read as approvals.
- **Limits.** A reply has every limit that its fixer printed, and no other. An accepted plan breaks
  no limit that a fixer gave in approving it.
- **Fits.** A fit keeps the activity's length, and finds the nearest start that the limits allow, as
  described above. It has no room just when no start in the day keeps the limits of its own fixer
  and of every higher one.
- **Rounding.** A fit that moves an activity takes the mark nearest to the start that it found, or
  the earlier of two. Only marks that keep the same limits and leave the activity within the day
  count. If there are none, the start isn't rounded. Nothing else is ever rounded, and a step of 1
  changes nothing.
- **Order.** Each reply is read from its own fixer's output, and keeps that fixer's precedence,
  whenever it arrived.
- **Whole proposals.** A proposal has every edit that its fixer printed, and no other. Every edit of
  an applied proposal is in the next plan that's circulated, and nothing else in it changes.
- **Additions.** `add` followed by the words of a movable line of a plan is read as exactly that
  activity, if its name is free and allowed. No addition is pinned.
- **Precedence.** A proposal is applied exactly when all of its fits have room, and neither a pin
  nor an applied proposal of higher precedence is in its way.
- **Pins.** Pinned activities are unchanged in every plan that's circulated or accepted.
- **Stopping.** No version is circulated twice. The rounds end without a plan only if a version
  comes around again, a round lacks a usable reply, or `--max-rounds` have been played.
- **Fights.** An account is made from the run's last rounds, which lead from a version back to that
  version. A fixer counts as fighting over an activity just when its edit was applied in one of
  those rounds, and changed that activity.

The proofs stop here, and the rest is only tested:
- **Text.** The proofs take as given what one line of a plan, a reply or the list of fixers means,
  apart from the rule for additions. They also take as given which lines are comments, and how a plan
  is written out. So it's only tested that `move` and `fit` start from the activity as the plan has
  it, and keep its other words, and that `add` means the same without `movable`. The same goes for
  reading the options, opening the right files, and refusing a stray CR or byte-order mark.
- **Who comes first.** The rules above hold for the order in which a round takes the fixers. It's
  only tested that this is their order in FIXERS.
- **Good input.** It's only tested that a good plan, list of fixers or reply isn't refused.
- **Versions.** A version is a plan's text. That two plans with the same text have the same
  activities is tested, by reading printed plans back. The proof about fights assumes it.
- **The account's words.** That covers turning the fights into lines and printing them, the names
  and round numbers in those lines, the "objects" lines with their periods, and the message at
  `--max-rounds`. On drawn fights, each activity that's fought over is named or counted, and no other.
- **A fight's memory.** Fights among up to 100 activities and 101 fixers stay within 1 MB and twenty
  times their input, with a long reason, name, list of words or list of limits.
- **Whole runs.** Generated runs are compared with a plain model, on each plan that's circulated,
  the exit code and every line that's printed. Each is run with two orders of arrival, and has to
  print the same. Their three fixers limit, fit, move, resize, add and drop three activities, break
  in five ways and meet `--max-rounds`, with and without a step.
- **Speed.** A script settles 100,000 activities, each with eight limits and a fit, in seconds.
  Another tells a fight over as many, with a reason that names them all.
- **The examples.** The fixers that use limits settle 300 drawn days, with no rule broken and nobody
  double-booked. They also do with `--step 15`, where all that moves is on a mark but for two calls,
  whose limits leave none. They can still fail on a day that has a plan, as when the crew fixer
  picks the wrong one of two activities to move, or rounding one call leaves no room for another.
  On 100 other days, with one meal and words that resemble theirs, both sets of fixers keep the rules
  for power, video and exercise, and move only what broke one.
- **Processes.** The proofs end at the call that runs a command. The scripts in test/ try real
  pipes, stray processes, replies that aren't UTF-8, the limit on output, a timeout and all three
  signals. They stop a fixer both while it's being sent the plan and afterward.

Nothing proves that a run ends, or that it has enough memory. Some indexes and counts are checked
at run time, and a failed check ends the program without a plan.
