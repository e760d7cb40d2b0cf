#!/bin/sh
# Holds both of the example's sets of fixers to the same rules, on drawn days. An accepted plan
# breaks no rule, and an activity only moves if it broke one.
set -eu
. "$(dirname "$0")/helpers.sh"

# Each day has a meal, which may leave no room before it, and activities all over the day. Each has
# one of the fixers' words, or one that resembles it, as its name or among its other words. A second
# activity that's much like a meal isn't one.
cat > day.awk <<'END'
function resembling(word,    way) {
  way = below(4)
  return way == 0 ? word "-ish" : way == 1 ? word "s" : way == 2 ? "was-" word : word ",no"
}
function among_others(word) { return (below(2) ? "a=1 " : "") word (below(2) ? " z=9" : "") }
BEGIN {
  meal = below(4) ? 10 * below(130) : 10 * below(4)
  line("lunch", meal, 30, "pinned " among_others("kind=meal"))
  line("chop", 10 * below(130), 60, "pinned " among_others(resembling("kind=meal")))
  line("kind=meal", 10 * below(130), 60, "pinned")
  split("power=high link=video kind=exercise", words)
  for (w = 1; w <= 3; w++) {
    line(words[w], meal, 30, "movable")
    for (i = 0; i < 40; i++) {
      word = below(3) ? words[w] : resembling(words[w])
      start = 10 * below(140)
      if (below(2) && meal >= 60 && meal < 1200) start = meal - 60 + 10 * below(18)
      line("job-" w "-" i, start + (below(3) ? 0 : 1), 10 + 10 * below(4), "movable " among_others(word))
    }
  }
}
END

# Reads the day and then the accepted plan, and prints what's wrong. It goes minute by minute, and
# shares only `minutes` with the fixers.
cat > faults.awk <<'END'
function breaks_rule(words, from, to,    word, w, minute) {
  for (w = split(words, word); w > 4; w--) for (minute = from; minute < to; minute++) {
    if (word[w] == "power=high" && minute < 660) return 1
    if (word[w] == "link=video" && (minute < 910 || minute >= 950)) return 1
    if (word[w] == "kind=exercise" && minute in resting) return 1
  }
  return 0
}
$1 == "lunch" { for (minute = minutes($2); minute < minutes($3) + 60; minute++) resting[minute] }
NR == FNR { was[$1] = $0; start[$1] = minutes($2); end[$1] = minutes($3); next }
breaks_rule($0, minutes($2), minutes($3)) { print "breaks a rule:", $0 }
$0 != was[$1] && !breaks_rule($0, start[$1], end[$1]) { print "needn't have moved:", was[$1] }
END { if (NR != 2 * FNR) print "activities were lost or added" }
END

for seed in $(seq 100); do
  draw_day "$seed" day.awk > day
  for fixers in example/limits/fixers.txt example/fixers.txt; do
    expect_exit 0 "$PROGRAM" "$fixers" day
    awk -f example/common.awk -f faults.awk day out | sed "s|^|$fixers, day $seed: |" > faults
    expect_text faults ''
  done
done
