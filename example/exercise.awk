# Exercise that starts during a meal, or within an hour of its end, goes before the meal instead.
# If the day has no room there, it waits out that hour.
/ kind=meal/ { meal_start[++meals] = minutes($2); digested[meals] = minutes($3) + 60 }
/ kind=exercise/ { name[++count] = $1; start[count] = minutes($2); end[count] = minutes($3) }
END {
  for (i = 1; i <= count; i++) {
    for (m = 1; m <= meals; m++) {
      if (start[i] < meal_start[m] || start[i] >= digested[m]) continue
      earlier = meal_start[m] - (end[i] - start[i])
      print "move", name[i], clock(earlier >= 0 ? earlier : digested[m])
      edits++
      break
    }
  }
  print edits ? "propose too soon after a meal" : "approve"
}
