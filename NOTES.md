# Notes

## Open questions
- **When do two proposals conflict?** The spec doesn't say. Here they conflict when they want
  different things for the same activity. Two activities that end up at the same time don't
  conflict, since a crew works in parallel. Objecting to an overlap is a fixer's job.
- **What if a fixer breaks?** The run stops without a plan, since that fixer hasn't approved one.
- **What if the plans never repeat?** A fixer that keeps adding activities could go on forever, and
  so could one that hangs. The spec gives no limit, so there's none unless the planner asks for one.

## Rules that always hold
1. A plan is accepted only when every fixer has approved that exact version.
2. A fixer's proposal is applied whole or left out.
3. Pinned activities never move.
4. A proposal is left out only for a pinned activity, or for a conflict with a proposal of higher
   precedence that was applied.
5. The order in which replies arrive never changes the outcome.
6. The run stops as soon as an earlier plan comes around again, and names just the activities and
   the fixers that keep it going around.
