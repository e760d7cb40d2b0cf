# There's no exercise during a meal, or within an hour of its end.
has("kind=meal") { meal[++meals] = NR }
has("kind=exercise") { workout[++workouts] = NR }
END {
  for (m = 1; m <= meals; m++) {
    digested = end[meal[m]] + 60
    if (digested > minutes("24:00")) digested = minutes("24:00")
    for (w = 1; w <= workouts; w++) avoid(workout[w], start[meal[m]], digested)
  }
  conclude("too soon after a meal")
}
