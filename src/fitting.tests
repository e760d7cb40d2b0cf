import random { Rng }

// Reads periods such as "09:00-10:00 12:00-13:00".
fn periods_in(text: Str) -> List<Slot> {
  text.words().map(word => plans.parse_slot(word[..5], word[6..]))
}

fn fitted(slot: Str, limits: [Str], rank: Size = 0, step: Step = 1) -> Text {
  periods = limits.map(periods_in)
  found =
    find_slot(periods_in(slot)[0], periods.map(list => list[..]), rank, step) else return "no room"
  "{found}"
}

test "the nearest start wins, or the earlier of two, and it may touch a period" {
  expect fitted("10:00-11:00", [""]) == "10:00-11:00"
  expect fitted("10:00-11:00", ["11:00-24:00 00:00-10:00"]) == "10:00-11:00"
  expect fitted("10:00-11:00", ["10:00-11:00"]) == "09:00-10:00"
  expect fitted("10:00-11:00", ["10:00-10:59"]) == "10:59-11:59"
  expect fitted("14:00-15:00", ["17:07-24:00 12:30-14:01 15:00-16:07 11:00-13:00"]) == "16:07-17:07"
}

test "an activity stays within the day" {
  expect fitted("00:10-00:40", ["00:29-01:00"]) == "01:00-01:30"
  expect fitted("00:10-00:40", ["00:30-01:00"]) == "00:00-00:30"
  expect fitted("20:00-20:30", ["00:00-23:30"]) == "23:30-24:00"
  expect fitted("20:00-20:30", ["00:00-23:31"]) == "no room"
  expect fitted("00:00-24:00", [""]) == "00:00-24:00"
  expect fitted("00:00-24:00", ["12:00-12:01"]) == "no room"
}

test "a higher fixer's limits must be kept, but a lower one's give way" {
  limits = ["00:00-11:01", "12:00-24:00"]
  expect fitted("09:00-10:00", limits, rank: 1) == "no room"
  expect fitted("09:00-10:00", limits, rank: 0) == "11:01-12:01"
}

test "a lower fixer's limits are all kept or all ignored, and then the next fixer is taken" {
  expect fitted("09:00-10:00", ["00:00-11:00", "11:00-13:00 13:00-24:00", "11:00-12:07"])
    == "12:07-13:07"
}

test "a lower fixer's limits bind the fixers below it, even if they didn't move the activity" {
  expect fitted("09:00-10:00", ["", "10:00-24:00", "00:00-09:30"]) == "09:00-10:00"
}

fn nearest_mark(slot: Str, periods: Str, step: Step) -> Text {
  found = nearest_clear_slot(periods_in(slot)[0], periods_in(periods), step) else return "no mark"
  "{found}"
}

test "the search can keep to marks, and passes over those that are ruled out" {
  expect nearest_mark("12:08-12:58", "", 15) == "12:15-13:05"
  expect nearest_mark("13:45-14:15", "", 50) == "13:20-13:50"
  expect nearest_mark("12:08-12:18", "12:20-12:31 11:50-12:01", 15) == "12:45-12:55"
  expect nearest_mark("12:07-12:17", "12:20-12:31 11:50-12:01", 15) == "11:30-11:40"
  expect nearest_mark("12:08-12:18", "00:00-12:01 12:24-24:00", 15) == "no mark"
}

test "the start that's found is rounded, and not the one that the activity had" {
  // It finds 10:21. From 10:05, the mark at 09:45 would be the nearer.
  expect fitted("10:05-10:15", ["09:56-10:21"], step: 45) == "10:30-10:40"
}

test "rounding passes over a mark that breaks a limit which the fit keeps" {
  expect fitted("09:00-10:00", ["00:00-12:05"], step: 15) == "12:15-13:15"
  expect fitted("14:00-14:30", ["14:10-18:00"], step: 15) == "13:30-14:00"
  expect fitted("09:00-10:00", ["00:00-12:05", ""], rank: 1, step: 15) == "12:15-13:15"
  expect fitted("09:00-10:00", ["00:00-12:00", "11:00-12:05"], step: 15) == "12:15-13:15"
  expect fitted("09:00-10:00", ["00:00-12:05 13:10-20:01"], step: 15) == "20:15-21:15"

  // Nor is an activity rounded back to where it was.
  expect fitted("12:00-13:00", ["12:00-12:01"], step: 15) == "12:15-13:15"
}

test "a lower fixer whose limits gave way has no say in rounding" {
  expect fitted("09:00-10:00", ["00:00-12:08", "12:00-24:00"], step: 15) == "12:15-13:15"
}

test "if the limits leave time but no mark, the start isn't rounded" {
  expect fitted("09:00-10:00", ["00:00-12:05 13:10-24:00"], step: 15) == "12:05-13:05"
  expect fitted("09:00-10:00", ["00:00-12:05", "13:10-24:00"], step: 15) == "12:05-13:05"
  expect fitted("09:00-09:10", ["00:00-23:46"], step: 15) == "23:46-23:56"
  expect fitted("09:00-10:00", ["00:00-12:05 13:04-24:00"], step: 15) == "no room"
}

// README.md's rules for fits and marks, tried on a list of every start. It shares no code with
// find_slot, so that one slip can't be in both.
fn plain_start(slot: Slot, limits: [List<Slot>], rank: Size, step: Int) -> Int? {
  length = slot.end - slot.start
  var starts = List.filled_by(24 * 60 - length + 1, start => Int(start))
  for other, periods in limits {
    left = starts.filter(start => periods.all(it => start + length <= it.start or start >= it.end))
    if other <= rank or not left.is_empty() { starts = left }
  }

  found = try starts.min_by(start => ((start - slot.start).abs(), start))
  if found == slot.start { return found }

  var rounded = (found + (step - 1) / 2) / step * step
  if rounded + length > 24 * 60 { rounded -= step }
  if starts.has(rounded) { return rounded }

  // The nearest mark breaks a limit that the fit kept, so it's passed over.
  marks = starts.filter(start => start % step == 0)
  marks.min_by(mark => ((mark - found).abs(), mark)) else found
}

// Its times are on the hour or a minute off, so that there are many ties and near misses.
fn any_slot(edit rng: Rng, max_hours: Int) -> Slot {
  loop {
    start = rng.below(24) * 60 + rng.below(3) - 1
    end = start + rng.below(max_hours + 1) * 60 + rng.below(3) - 1
    if 0 <= start < end <= 24 * 60 { return Slot { start, end } }
  }
}

test "a fit finds the same start as trying every minute does" (seed: Int, any_step: Step) {
  var rng = random.new(seed)
  slot = any_slot(edit rng, 6)
  limits = List.filled_by(5, _ => List.filled_by(rng.below(4), _ => any_slot(edit rng, 12)))
  for rank in 0..limits.size {
    for step in [1, 2, 60, any_step] {
      found = find_slot(slot, limits.map(periods => periods[..]), rank, step)
      expect found.map(it => (Int(it.start), Int(it.end)))
        == plain_start(slot, limits, rank, step)
          .map(start => (start, start + slot.end - slot.start))
    }
  }
}
