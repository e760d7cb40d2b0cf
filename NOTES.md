# Notes

## Open questions
- **Should an account also limit how many sets of fixers it tells of?** The limit of three
  activities in detail and twenty by name is for each set of fixers that fight. So if 100 fixers
  each fight power over their own activities, the account has 1,000 lines, and gives power's reason
  300 times. It's printed a line at a time, so that takes no more memory.
- **Should the first example's exercise fixer look for another time?** It only tries just before the
  meal, or else an hour after it. Between meals at 00:30 and 02:30 it can fight itself, and a workout
  too long for either side gets a bad reply. Neither gives a wrong plan.

## Rules that always hold
1. A plan is accepted only when every fixer has approved that exact version.
2. A fixer's proposal is applied whole or left out.
3. Pinned activities never move.
4. A proposal is left out only for a fit that has no room, for a pinned activity, or for a conflict
   with a proposal of higher precedence that was applied.
5. The order in which replies arrive never changes the outcome.
6. The run stops as soon as an earlier plan comes around again, and names just the activities and
   the fixers that keep it going around.
7. An accepted plan breaks no limit that a fixer gave in approving it.
8. A fit keeps the limits of its own fixer and of every higher one. It keeps all of each lower
   fixer's too, in order of precedence, if some time would still be left, and otherwise none of that
   fixer's. Of the starts that are left it finds the nearest, or the earlier of two.
9. There's "no room" only when no start keeps the limits that must be kept.
10. With `--step`, a fit that moves an activity keeps its length, and puts it on a mark if any of the
    starts that are left is one. It takes the nearest of those marks to the start that it found, or
    the earlier of two. A fit that leaves an activity where it is isn't rounded, nor is any other time.
11. Without `--step`, or with `--step 1`, a fit gives the start that it found.
12. Telling a fight takes memory in proportion to the plans and replies, and never to one times the
    other. Reasons are still given whole.
13. `add` followed by a movable line of a plan, word for word, gives exactly that activity.
14. An account names or counts every activity that's fought over, and no other.

## Other rules
- Plans, lists of fixers and replies are UTF-8. Blank lines and lines that begin with `#` are skipped.
- Their lines end with LF or CR LF. A CR with text on both sides is refused, even in a comment.
- Fixers get the plan just as it would be printed: sorted by start and then by name, with single
  spaces and no comments. Two plans are the same version if that text is the same.
- Fixers are expected to answer the same plan in the same way, so one repeat ends the run.
- Names are one word, are case-sensitive and can't be used twice. There has to be at least one fixer.
- An activity's name can't begin with `#` or a byte-order mark, since the printed plan wouldn't read
  back. Nor can a fixer's name begin with a mark. One at the very start of an input is skipped.
- A reply is bad if it moves, fits or drops an unknown activity, adds one that exists, edits one
  twice or runs one past 24:00.
- A reply is also bad if a limit names an activity that wasn't in the plan that was sent, if its
  times couldn't be an activity's, or if the reply approves a plan that breaks it.
- A bad reply or a broken fixer ends the run without a plan, whatever the fixer's precedence.
- Proposals conflict when they want different things for the same activity. Two activities at the
  same time don't conflict. Objecting to an overlap is a fixer's job.
- A limit lasts for its round, counts even if its fixer's proposal is left out, and only steers fits.
- Moving or fitting an activity to where it already is holds it there against lower precedence.
  That's allowed for a pinned activity, and is never an approval.
- The 16 MiB that a fixer may print is for each round, and for each of its two streams.
- A round waits for every fixer, even after one has failed. What they wrote to standard error is
  then passed on in order of precedence, with `[NAME]` before each line.
- The last round that `--max-rounds` allows can still accept a plan, or end with an account.
- A fixer that reads from the terminal, as to ask for a password, counts as failed.
- All the fixers run at once, with about seven open files each. Any that the system's hard limit has
  no room for count as failed. A limit of 1,024 has room for about 140.
- A process that a fixer leaves running is killed after a second, and that fixer counts as failed.
- At a timeout, SIGINT, SIGTERM or SIGHUP, fixers get SIGTERM, and SIGKILL a second later. One that's
  still being sent the plan is killed at once. After a signal, the program ends by that signal.
- An account gives each fixer's first change to an activity, and counts the rest. Activities are told
  in the order of their first change in the cycle, with those that the same fixers fight over together.
- "No room" is told ahead of a pin or a conflict, for the proposal's first fit that has none. It
  gives each fixer's first five periods, in the order that they were printed, and counts the rest.
- If a fixer finds no room for an activity in several rounds of a cycle, against the same fixers,
  that's told once, with the periods of the first of those rounds.
