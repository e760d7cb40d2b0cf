# Reviews

## 2027-01-08, after `--step`

**No bug found.** These were tried on the built program:
- 6,000 random runs against a separate brute-force model, with up to five fixers, steps from 1 to 60,
  and times at both ends of the day. The exit code, the plan and who fought over what all agreed.
  182 of the runs ended in a fight.
- Odd text: byte-order marks, CR, NUL, form feeds, activities named `fit` or `approve`, a plan cut
  short, and wrong values for each option.
- Closed and non-blocking streams, a named pipe, a folder as the plan, the program piped into itself
  and run as its own fixer, and signals that were ignored or blocked at the start.
- Fixers that don't read the plan, stop themselves, signal their group, leave processes behind or read
  from the terminal. The program was also suspended, killed and run under nohup during a round.
- 1,000 fixers, 200 under a limit of 1,024 files, 50,000 activities, 2,000 rounds, and 16 million
  lines on either of a fixer's streams. None took over 8 seconds.

### For the owner to decide
Each of these follows README.md and NOTES.md, but could hurt a planner. The worst is first.

1. **Should an empty plan be accepted?** A step that fails upstream looks like a day with nothing in
   it. `mediate example/fixers.txt example/early-meal.txt | mediate example/limits/fixers.txt` prints
   no plan and exits with 0, though the first run found no agreement.
2. **Should a plan whose last line has no line end be accepted?** Cut the last 12 bytes off
   example/early-meal.txt, and the call loses `link=video`. The fixers in example/limits/ then accept
   it at 14:00, outside the video window, with no warning.
3. **Should rounding move an activity by hours?** With `lab 09:00 10:00 movable`, a fixer replies
   `avoid lab 00:00 09:05`, `avoid lab 10:10 22:00` and `fit lab`. The lab goes to 09:05, but with
   `--step 15` it goes to 22:00, and nothing is said. The ticket's nearest mark, 09:00, breaks a limit.
   This is the first open question in NOTES.md.
4. **Should a start that's left off the marks be reported?** On the early-meal day, the fixers in
   example/limits/ put the call at 15:10 even with `--step 60`. The ticket says that it must be on a
   mark, so the planner may not look. This is the second open question in NOTES.md.
5. **May `--step` cost a day its plan?** Give the fixers in example/limits/ two calls, at 09:00-09:20
   and 10:00-10:20, each `movable crew=ben link=video`. They settle at 15:10 and 15:30. With
   `--step 15` the first takes 15:15, and the run ends with "no room" for the second. The account
   doesn't mention the step.
6. **Should a `#` later in a line begin a comment?** It's a word like any other, so the example's power
   fixer moves `lab 09:00 10:00 movable # was power=high` to 11:00.
