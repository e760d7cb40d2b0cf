# Exercise that overlaps a meal, or the hour after it, goes just before the meal instead.
# If the day has no room there, it waits out that hour.
has("kind=meal") { meal_start[++meals] = minutes($2); digested[meals] = minutes($3) + 60 }
has("kind=exercise") { name[++count] = $1; start[count] = minutes($2); end[count] = minutes($3) }
END {
  for (i = 1; i <= count; i++) {
    for (m = 1; m <= meals; m++) {
      if (end[i] <= meal_start[m] || start[i] >= digested[m]) continue
      earlier = meal_start[m] - (end[i] - start[i])
      print "move", name[i], clock(earlier >= 0 ? earlier : digested[m])
      edits++
      break
    }
  }
  print edits ? "propose too soon after a meal" : "approve"
}
