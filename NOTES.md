# Notes

## Open questions
- **When do two proposals conflict?** The spec doesn't say. Here they conflict when they want
  different things for the same activity. Two activities that end up at the same time don't
  conflict, since a crew works in parallel. Objecting to an overlap is a fixer's job.
- **May a fixer pin an activity that it adds?** Here only the planner pins, and
  `add NAME START END pinned` is a bad reply. If it were allowed, a fixer of low precedence could
  add something that no other could move or drop.
- **What if a fixer breaks?** The run stops without a plan, since that fixer hasn't approved one.
- **What if the plans never repeat?** A fixer that keeps adding activities could go on forever, and
  so could one that hangs. The spec gives no limit, so there's none unless the planner asks for one.
  Every version is kept, so memory grows too: 4,000 rounds that each add an activity take 240 MB.
- **Is an empty plan a mistake?** Here it's circulated like any other. So if the command that pipes
  the plan in dies before it prints, an empty day may be accepted. Refusing it would stop that, but
  fixers could then no longer build a day from nothing.
- **How much may a fixer print?** The spec gives no limit, but a loop that prints takes a gigabyte
  a second. Here a fixer fails if it prints more than 16 MiB to standard output, or to standard
  error, in one round. That's about 700,000 edits.

## Rules that always hold
1. A plan is accepted only when every fixer has approved that exact version.
2. A fixer's proposal is applied whole or left out.
3. Pinned activities never move.
4. A proposal is left out only for a pinned activity, or for a conflict with a proposal of higher
   precedence that was applied.
5. The order in which replies arrive never changes the outcome.
6. The run stops as soon as an earlier plan comes around again, and names just the activities and
   the fixers that keep it going around.

## Other rules
- Plans, lists of fixers and replies are UTF-8. Blank lines and lines that begin with `#` are skipped.
- Their lines end with LF or CR LF. A CR with text on both sides is refused, even in a comment.
- Fixers get the plan just as it would be printed: sorted by start and then by name, with single
  spaces and no comments. Two plans are the same version if that text is the same.
- Fixers are expected to answer the same plan in the same way, so one repeat ends the run.
- Names are one word, are case-sensitive and can't be used twice. There has to be at least one fixer.
- An activity's name can't begin with `#` or a byte-order mark, since the printed plan wouldn't read
  back. Nor can a fixer's name begin with a mark. One at the very start of an input is skipped.
- A reply is bad if it moves or drops an unknown activity, adds one that exists, edits one twice or
  runs one past 24:00. That ends the run, whatever the fixer's precedence.
- Moving an activity to where it already is holds it there against lower precedence. That's allowed
  for a pinned activity, and is never an approval.
- A round waits for every fixer, even after one has failed. What they wrote to standard error is
  then passed on in order of precedence, with `[NAME]` before each line.
- The last round that `--max-rounds` allows can still accept a plan, or end with an account.
- A fixer that reads from the terminal, as to ask for a password, counts as failed.
- All the fixers run at once, with about seven open files each. Any that the system's hard limit has
  no room for count as failed. A limit of 1,024 has room for about 140.
- A process that a fixer leaves running is killed after a second, and that fixer counts as failed.
- At a timeout, SIGINT, SIGTERM or SIGHUP, fixers get SIGTERM, and SIGKILL a second later. One that's
  still being sent the plan is killed at once. After a signal, the program ends by that signal.
- An account gives each fixer's first change to an activity, and counts the rest. If the same fixers
  fight over more than three activities, the others are only named.
