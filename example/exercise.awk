# Exercise that starts within an hour of a meal goes before the meal instead.
/ kind=meal/ { meal_start = minutes($2); digested = minutes($3) + 60 }
/ kind=exercise/ && minutes($2) < digested {
  print "move", $1, clock(meal_start - (minutes($3) - minutes($2)))
  edits++
}
END { print edits ? "propose too soon after a meal" : "approve" }
