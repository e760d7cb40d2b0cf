# Reviews

Nothing here is still open. The bug and questions 8 and 10 led to fixes, and the owner settled the
other questions as built, which README.md describes.

## 2027-01-08, after `--step`

**No bug found.** These were tried on the built program:
- 6,000 random runs against a separate brute-force model, with up to five fixers, steps from 1 to 60,
  and times at both ends of the day. The exit code, the plan and who fought over what all agreed.
  182 of the runs ended in a fight.
- Odd text: byte-order marks, CR, NUL, form feeds, activities named `fit` or `approve`, a plan cut
  short, and wrong values for each option.
- Closed and non-blocking streams, a named pipe, a folder as the plan, the program piped into itself
  and run as its own fixer, and signals that were ignored or blocked at the start.
- Fixers that don't read the plan, stop themselves, signal their group, leave processes behind or read
  from the terminal. The program was also suspended, killed and run under nohup during a round.
- 1,000 fixers, 200 under a limit of 1,024 files, 50,000 activities, 2,000 rounds, and 16 million
  lines on either of a fixer's streams. None took over 8 seconds.

### For the owner to decide
Each of these follows README.md and NOTES.md, but could hurt a planner. The worst is first.

1. **Should an empty plan be accepted?** A step that fails upstream looks like a day with nothing in
   it. `mediate example/fixers.txt example/early-meal.txt | mediate example/limits/fixers.txt` prints
   no plan and exits with 0, though the first run found no agreement.
2. **Should a plan whose last line has no line end be accepted?** Cut the last 12 bytes off
   example/early-meal.txt, and the call loses `link=video`. The fixers in example/limits/ then accept
   it at 14:00, outside the video window, with no warning.
3. **Should rounding move an activity by hours?** With `lab 09:00 10:00 movable`, a fixer replies
   `avoid lab 00:00 09:05`, `avoid lab 10:10 22:00` and `fit lab`. The lab goes to 09:05, but with
   `--step 15` it goes to 22:00, and nothing is said. The ticket's nearest mark, 09:00, breaks a limit.
   This is the first open question in NOTES.md.
4. **Should a start that's left off the marks be reported?** On the early-meal day, the fixers in
   example/limits/ put the call at 15:10 even with `--step 60`. The ticket says that it must be on a
   mark, so the planner may not look. This is the second open question in NOTES.md.
5. **May `--step` cost a day its plan?** Give the fixers in example/limits/ two calls, at 09:00-09:20
   and 10:00-10:20, each `movable crew=ben link=video`. They settle at 15:10 and 15:30. With
   `--step 15` the first takes 15:15, and the run ends with "no room" for the second. The account
   doesn't mention the step.
6. **Should a `#` later in a line begin a comment?** It's a word like any other, so the example's power
   fixer moves `lab 09:00 10:00 movable # was power=high` to 11:00.

## 2027-01-08, a second look

**One bug found.** This review went where the last one didn't, on the built program:
- The cost of an account, with long reasons and long cycles, and 100 fixers that each fit 2,000
  activities.
- What a fixer inherits: signals, descriptors, odd variables and a deleted working folder. Also fixers
  in pipelines or under `timeout` and `setsid` when time runs out, a pause longer than `--timeout`,
  huge timeouts, and children that the program had before it began.
- A plan reached through a link, both inputs replaced during a round, a file name that isn't UTF-8,
  a full standard error, escape codes in a reason, and commands with a NUL or of 200 KB.
- The example's own fixers, on words that resemble theirs and on 600 crowded days with up to seven
  crew members. The 442 plans that were accepted broke no rule. The other days ended in "no room".

### Bug: a fight takes gigabytes when a fixer's reason names the activities that it moves
**Input.** Put these two lines in `fixers`:

    power: awk '$2 == "09:00" { print "move", $1, "11:00"; s = s " " $1 } END { print s ? "propose no power for" s : "approve" }'
    exercise: awk '$2 == "11:00" { print "move", $1, "09:00"; n++ } END { print n ? "propose" : "approve" }'

Then run this, which takes 3.6 GB:

    seq -f 'task-%06g 09:00 10:00 movable' 10000 | mediate fixers

**The right answer** is exit code 1 and the account, in about the time and memory that the same fight
takes with a short reason. It lasts two rounds, and the account is under 1 MB. At 20,000 activities
power's reply is 700 KB, far below its 16 MiB, and README.md promises plans five times that size.

**What it did.** Memory grows with the square of the plan:

| Activities | As above | With just `propose no power` |
|-|-|-|
| 5,000 | 0.9 GB, 0.3 s | 14 MB, under 0.1 s |
| 10,000 | 3.6 GB, 2.9 s | 26 MB, 0.1 s |
| 20,000 | 14 GB, 11 s | 48 MB, 0.4 s |

Under `ulimit -v 8000000`, the run of 20,000 ends with `stopped: Memory`, exit code 102 and no account,
while the one with the short reason still gives its account. Larger plans weren't run, but at this
rate 100,000 would need 350 GB. With power as the only fixer, 100,000 are accepted in 75 MB.

### For the owner to decide
The six questions above are still open. These are new, and the worst is first.

7. **Should a list of fixers that was cut short be noticed?** With just the first four lines of
   example/limits/fixers.txt, the crew fixer is gone, and a double booking is accepted with exit code 0.
   A run that succeeds doesn't say which fixers approved.
8. **Should the example's two sets of fixers have the same rules?** Those in example/fixers.txt accept
   exercise at 11:30-12:30 with a meal at 12:00-13:00. They also match the start of a word, so they take
   `kind=meal-prep` for a meal, and move `link=video-off` into the video window. Those in
   example/limits/ do none of this. A planner may well copy the first set.
9. **Should a long cycle on a large plan take less memory?** NOTES.md gives 240 MB for 4,000 rounds.
   But a fixer that moves 100,000 activities by a minute each round takes 1.7 GB in 60 rounds, and
   `--max-rounds` has no default.
10. **Should an account name every activity?** SPEC.md asks for a short one. A fight over 100,000
    activities names them all, on one line of 1.3 MB.
