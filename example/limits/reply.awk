# What these fixers share. An activity is known by its line in the plan.
{ name[NR] = $1; start[NR] = minutes($2); end[NR] = minutes($3) }

function overlaps(i, from, to) { return start[i] < to && from < end[i] }

# A limit is given even if the plan keeps it, so that it steers the other fixers' fits.
function avoid(i, from, to) {
  print "avoid", name[i], clock(from), clock(to)
  if (overlaps(i, from, to)) misplaced[i] = 1
}

# Asks for a fit of each activity that breaks a limit, or approves if there's none.
function conclude(reason,    i, edits) {
  for (i = 1; i <= NR; i++) if (i in misplaced) { print "fit", name[i]; edits++ }
  print edits ? "propose " reason : "approve"
}
