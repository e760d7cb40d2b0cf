# Nobody does two things at once. An activity has `crew=ana`, `crew=ana,ben` or `crew=all`.
{
  for (f = 5; f <= NF; f++) if ($f ~ /^crew=./) crew[NR] = crew[NR] "," substr($f, 6) ","
  if (NR in crew) crewed[++count] = NR

  # A video call has so little room that it's better to move what it clashes with.
  firmness[NR] = $4 == "pinned" ? 2 : has("link=video") ? 1 : 0
}

function share_crew(i, j,    people, p) {
  if (index(crew[i] crew[j], ",all,")) return 1
  for (p = split(crew[i], people, ","); p > 0; p--) {
    if (people[p] != "" && index(crew[j], "," people[p] ",")) return 1
  }
  return 0
}

# Of two that clash, one has to stay. If both were fitted, they could land together every time.
function stays(i, j) { return firmness[i] == firmness[j] ? i < j : firmness[i] > firmness[j] }

END {
  for (a = 1; a <= count; a++) {
    for (b = 1; b <= count; b++) {
      i = crewed[a]
      j = crewed[b]
      if (i == j || !share_crew(i, j)) continue
      if (!overlaps(i, start[j], end[j]) || !stays(i, j)) avoid(i, start[j], end[j])
    }
  }
  conclude("someone is double-booked")
}
