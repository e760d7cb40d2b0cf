# Notes

## Rules that always hold
1. A plan is accepted only when every fixer has approved that exact version, and it breaks no limit
   that a fixer gave in approving it.
2. A proposal is applied whole or left out. It's left out only for a fit that has no room, for a
   pinned activity, or for a conflict with a proposal of higher precedence that was applied.
3. Pinned activities never move.
4. The order in which replies arrive never changes the outcome.
5. The run stops as soon as an earlier plan comes around again. Its account names or counts just the
   activities that keep it going around, and names just the fixers that do.
6. A fit keeps the activity's length, and the limits of its own fixer and of every higher one. It has
   no room only when no start keeps those. It keeps all of each lower fixer's limits too, in order of
   precedence, if some time would still be left, and otherwise none of that fixer's. It finds the
   nearest start that's left. If that moves the activity, it takes the nearest mark that's left to
   the start that it found, if there is one. Of two that are as near, the earlier wins. Without
   `--step` every minute is a mark, and no other time is ever rounded.
7. `add` followed by a movable line of a plan, word for word, gives exactly that activity.
8. Telling a fight takes memory in proportion to the plans and replies, and never to one times the
   other, though it gives each reason whole.

## Other rules
### Input
- Plans, lists of fixers and replies are UTF-8, and their lines end with LF or CR LF. A CR with text
  on both sides is refused, even in a comment.
- Names are one word, are case-sensitive and can't be used twice. There has to be at least one fixer.
- No name can begin with `#` or a byte-order mark. A mark at the very start of an input is skipped.
- A reply is bad if it moves, fits, drops or limits an activity that wasn't in the plan that was
  sent. It's also bad if it adds one that exists, edits one twice, runs one past 24:00 or gives a
  limit whose times couldn't be an activity's.

### Rounds
- Fixers get the plan just as it would be printed: sorted by start and then by name, with single
  spaces and no comments. Two plans are the same version if that text is the same.
- Fixers are expected to answer the same plan in the same way, so one repeat ends the run.
- Proposals that put two activities at the same time don't conflict. Objecting to an overlap is a
  fixer's job.
- Moving or fitting an activity to where it already is holds it there against lower precedence.
  That's allowed for a pinned activity, and is never an approval.
- A bad reply or a broken fixer ends the run without a plan, whatever the fixer's precedence, but the
  round still waits for every fixer. What they wrote to standard error is passed on when the round
  ends, in order of precedence, with `[NAME]` before each line.
- The last round that `--max-rounds` allows can still accept a plan, or end with an account.

### Processes
- The 16 MiB that a fixer may print is for each round, and for each of its two streams.
- A fixer counts as failed if it reads from the terminal, as to ask for a password, or if it leaves a
  process running. That process is killed after a second.
- Each fixer takes about seven open files. Any that the system's hard limit has no room for count as
  failed. A limit of 1,024 has room for about 140.
- At a timeout, SIGINT, SIGTERM or SIGHUP, fixers get SIGTERM, and SIGKILL a second later. One that's
  still being sent the plan is killed at once. After a signal, the program ends by that signal.

### Accounts
- An account gives each fixer's first change to an activity, and counts the rest. Activities are told
  in the order of their first change in the cycle, with those that the same fixers fight over together.
- "No room" is told ahead of a pin or a conflict, for the proposal's first fit that has none. It
  gives each fixer's first five periods, in the order that they were printed, and counts the rest.
  If a fixer finds no room for that activity in several rounds of a cycle, against the same fixers,
  only the first of them is told.
