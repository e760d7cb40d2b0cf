// Finds the time for an activity that a fixer asks to have fitted.
import ./plans { Activity, Slot, minutes_per_day }
import ./replies { Edit, Reply, Request, Wish }

// The minutes from one mark to the next, counted from 00:00. With a step of 1, any start is a mark.
pub type Step = Int where 1 <= it <= 60

// A request in which each wish has become an edit, since each fit has been given its time.
pub data Proposal { edits: Map<Text, Edit>, reason: Text = "" }

// If a fit with no room had to avoid more of one fixer's periods than this, the rest are counted.
const periods_in_detail = 5

// The first few of one fixer's periods for an activity, and how many it gave in all. Keeping them
// all would take a copy for each lower fixer that finds no room.
pub data RuledOut { first: List<Slot>, count: Size }

// A fit that has no room, and what it had to avoid. There's an entry for each fixer, from the
// highest down to the one that asked.
pub data NoRoom { activity: Text, limits: List<RuledOut> }

// Whether an activity with this start and length lies wholly before or after each period.
spec fn is_clear(start: Int, length: Int, periods: [Slot]) -> Bool {
  every period in periods { start + length <= period.start or period.end <= start }
}

spec fn is_in_day(start: Int, length: Int) -> Bool { 0 <= start and start + length <= 24 * 60 }

spec fn is_mark(start: Int, step: Step) -> Bool { start % step == 0 }

// Whether `start` wins over `other`, or is the same.
spec fn is_preferred(start: Int, other: Int, present: Int) -> Bool {
  (start - present).abs() < (other - present).abs()
    or ((start - present).abs() == (other - present).abs() and start <= other)
}

// Whether `start` keeps the limits of the fixer at `rank`, and of every higher one.
spec fn is_possible(start: Int, length: Int, limits: [[Slot]], rank: Int) -> Bool {
  is_in_day(start, length)
    and every periods in limits.first_items(rank + 1) { is_clear(start, length, periods) }
}

// Whether `start` is left for the fixer at `rank`, once the first `count` fixers have been taken.
spec fn is_left(start: Int, length: Int, limits: [[Slot]], rank: Size, count: Int) -> Bool {
  claim if result { is_possible(start, length, limits, rank) }
  decreases count

  if count <= rank + 1 { return is_possible(start, length, limits, rank) }
  periods = limits.get(count - 1) else return false
  is_left(start, length, limits, rank, count - 1)
    and (is_clear(start, length, periods) or every other: Int {
      not (is_left(other, length, limits, rank, count - 1) and is_clear(other, length, periods))
    })
}

// Whether `start` is on a mark, and is left once all the fixers have been taken.
spec fn is_open_mark(start: Int, length: Int, limits: [[Slot]], rank: Size, step: Step) -> Bool {
  is_mark(start, step) and is_left(start, length, limits, rank, limits.size)
}

// Whether `found` is the start that a fit has to find for an activity which is now at `slot`.
spec fn is_nearest(found: Int, slot: Slot, limits: [[Slot]], rank: Size) -> Bool {
  length = slot.end - slot.start
  is_left(found, length, limits, rank, limits.size) and every other: Int {
    if is_left(other, length, limits, rank, limits.size) { is_preferred(found, other, slot.start) }
  }
}

// Whether `start` is the open mark that's nearest to `found`, or is `found` if no mark is open.
spec fn is_rounded(
  start: Int,
  found: Int,
  length: Int,
  limits: [[Slot]],
  rank: Size,
  step: Step,
) -> Bool {
  (start == found or is_open_mark(start, length, limits, rank, step)) and every mark: Int {
    if is_open_mark(mark, length, limits, rank, step) {
      is_mark(start, step) and is_preferred(start, mark, found)
    }
  }
}

// Whether `given` is the slot that a fit has to give an activity which is now at `slot`.
spec fn is_best(given: Slot, slot: Slot, limits: [[Slot]], rank: Size, step: Step) -> Bool {
  length = slot.end - slot.start
  given.end - given.start == length and any found: Int {
    is_nearest(found, slot, limits, rank)
      and if found == slot.start {
        given.start == found
      } else {
        is_rounded(given.start, found, length, limits, rank, step)
      }
  }
}

spec fn has_room(slot: Slot, limits: [[Slot]], rank: Size) -> Bool {
  any start: Int { is_possible(start, slot.end - slot.start, limits, rank) }
}

// This is Slot.overlaps for a start that the search is trying. That may put the activity outside
// the day, where it can't be a Slot.
fn is_in_the_way(period: Slot, start: Int, length: Int) -> Bool {
  period.start < start + length and start < period.end
}

// The first mark that's clear of these periods, from the slot's own start onward. It may be too
// late for the day.
fn next_clear_start(slot: Slot, periods: [Slot], step: Step) -> Int {
  claim result >= slot.start and is_mark(result, step) and is_clear(result, slot.length(), periods)
  claim every other in slot.start..result {
    not (is_mark(other, step) and is_clear(other, slot.length(), periods))
  }

  var start = slot.start.round_up(step)
  in_order = periods.sorted_by(period => period.start)
  for index, period in in_order {
    // The periods are in order, so moving past one can't run into any that came before it.
    invariant start >= slot.start and is_clear(start, slot.length(), in_order[..index])

    if is_in_the_way(period, start, slot.length()) { start = period.end.round_up(step) }
  }

  start
}

// The same, going back. It may be too early for the day.
fn previous_clear_start(slot: Slot, periods: [Slot], step: Step) -> Int {
  claim result <= slot.start and is_mark(result, step) and is_clear(result, slot.length(), periods)
  claim every other in result + 1..=slot.start {
    not (is_mark(other, step) and is_clear(other, slot.length(), periods))
  }

  var start = slot.start.round_down(step)
  in_order = periods.sorted_by(period => -period.end)
  for index, period in in_order {
    invariant start <= slot.start and is_clear(start, slot.length(), in_order[..index])

    if is_in_the_way(period, start, slot.length()) {
      start = (period.start - slot.length()).round_down(step)
    }
  }

  start
}

// The nearest slot of the same length that starts on a mark and is clear of these periods, or the
// earlier of two.
fn nearest_clear_slot(slot: Slot, periods: [Slot], step: Step) -> Slot? {
  claim if result is some(found) {
    found.length() == slot.length()
      and is_mark(found.start, step)
      and is_clear(found.start, slot.length(), periods)
  }

  claim every other: Int {
    if is_in_day(other, slot.length())
        and is_mark(other, step)
        and is_clear(other, slot.length(), periods) {
      result is some(found) and is_preferred(found.start, other, slot.start)
    }
  }

  earlier = previous_clear_start(slot, periods, step)
  later = next_clear_start(slot, periods, step)
  starts = [earlier, later].filter(start => 0 <= start <= minutes_per_day - slot.length())
  start = try starts.min_by(start => (start - slot.start).abs())
  Slot { start, end: start + slot.length() }
}

// The periods of the fixer at `rank` and of every higher one, which a fit has to keep.
fn required_periods(limits: [[Slot]], rank: Size) -> List<Slot> {
  require rank < limits.size
  claim every start: Int, length: Int {
    is_possible(start, length, limits, rank)
      == (is_in_day(start, length) and is_clear(start, length, result))
  }

  var required = List<Slot>()
  for periods in limits[..rank + 1] { required.extend(periods) }

  required
}

// The slot that a fit finds before it's rounded, and all the periods that it has kept clear of.
data Found { slot: Slot, kept: List<Slot> }

// Starts from the required periods, and adds each lower fixer's if they leave some time. Returns
// none if there's no room.
fn find_nearest(slot: Slot, limits: [[Slot]], rank: Size) -> Found? {
  require rank < limits.size
  claim (result is not none) == has_room(slot, limits, rank)
  claim if result is some(found) {
    found.slot.length() == slot.length() and is_nearest(found.slot.start, slot, limits, rank)
  }

  // The starts that are left are those that are clear of what it kept.
  claim if result is some(found) {
    every start: Int {
      is_left(start, slot.length(), limits, rank, limits.size)
        == (is_in_day(start, slot.length()) and is_clear(start, slot.length(), found.kept))
    }
  }

  spec length = slot.length()
  var kept = required_periods(limits, rank)
  var best = try nearest_clear_slot(slot, kept, step: 1)
  for lower in rank + 1..limits.size {
    invariant every start: Int {
      is_left(start, length, limits, rank, lower)
        == (is_in_day(start, length) and is_clear(start, length, kept))
    }

    invariant best.length() == length and is_clear(best.start, length, kept)
    invariant every start: Int {
      if is_in_day(start, length) and is_clear(start, length, kept) {
        is_preferred(best.start, start, slot.start)
      }
    }

    periods = limits[lower]

    // If they leave the best slot free, it's still the best, and there's no need to search again.
    if periods.any(period => period.overlaps(best)) {
      best = nearest_clear_slot(slot, copy kept + periods, step: 1) else continue
    }

    kept.extend(periods)
  }

  Found { slot: best, kept }
}

// Rounding mustn't break a limit that was kept. If they leave no mark, the start isn't rounded.
fn Found.rounded(self, step: Step) -> Slot {
  if @slot.start % step == 0 { return @slot }
  nearest_clear_slot(@slot, @kept, step) else @slot
}

// `limits` has each fixer's periods for the activity, in order of precedence, and `rank` is the
// position of the fixer that asks. Returns none if there's no room.
fn find_slot(slot: Slot, limits: [[Slot]], rank: Size, step: Step) -> Slot? {
  require rank < limits.size
  claim (result is not none) == has_room(slot, limits, rank)
  claim if result is some(given) { is_best(given, slot, limits, rank, step) }

  // The next three follow from is_best, and are here to check it. It restates the rule, so a slip
  // that's in both it and the code would still be proved, but could make one of these false.

  // With a step of 1, nothing is rounded.
  claim if step == 1 and result is some(given) { is_nearest(given.start, slot, limits, rank) }

  // Whatever the step is and the lower fixers say, it's never put where this fixer or a higher one
  // ruled it out.
  claim if result is some(given) {
    every periods in limits[..rank + 1] {
      every period in periods { given.end <= period.start or period.end <= given.start }
    }
  }

  // Nor is it ever moved to an odd time while a mark is open.
  claim if result is some(given) and given != slot and given.start % step != 0 {
    every mark: Int { not is_open_mark(mark, slot.length(), limits, rank, step) }
  }

  found = try find_nearest(slot, limits, rank)
  if found.slot == slot { slot } else { found.rounded(step) }
}

// Each fixer's periods for this activity, in order of precedence.
fn limits_by_fixer(answers: [Reply], name: Str) -> List<[Slot]> {
  claim result.size == answers.size
  claim every rank in 0..answers.size { result[rank] == (answers[rank].limits.get(name) else []) }

  answers.map(answer => answer.limits_on(name))
}

// Whether `change` is what the fixer at `rank` wished for.
spec fn grants(change: Edit, wish: Wish, limits: [[Slot]], rank: Size, step: Step) -> Bool {
  match wish {
    :exact(wanted) => change == wanted
    :fit(activity) => change is :place(placed)
      and placed == Activity { ..activity, slot: placed.slot }
      and is_best(placed.slot, activity.slot, limits, rank, step)
  }
}

// Turns each fit in the request into a move. `answers` are the round's replies in order of
// precedence, and the request is from the one at `rank`.
pub fn fit_all(request: Request, answers: [Reply], rank: Size, step: Step) -> Proposal {
  require rank < answers.size

  // The proposal has an edit for each wish of the request, and no other.
  claim if succeeds {
    every name, wish in request.wishes {
      result.edits.get(name) is some(change)
        and grants(change, wish, limits_by_fixer(answers, name), rank, step)
    }
  }

  claim if succeeds {
    every name, _ in result.edits { request.wishes.has(name) }
  }

  // It only fails for a fit that has no room, and then says which limits that had to keep.
  claim if fails NoRoom { activity: name, limits: told } {
    request.wishes.get(name) is some(:fit(activity))
      and not has_room(activity.slot, limits_by_fixer(answers, name), rank)
      and told.size == rank + 1
      and every higher in 0..=rank {
        told[higher].first == limits_by_fixer(answers, name)[higher].first_items(5)
          and told[higher].count == limits_by_fixer(answers, name)[higher].size
      }
  }

  var edits = Map<Text, Edit>()
  for name, wish in request.wishes {
    edits[name] = match wish {
      :exact(change) => change
      :fit(activity) => {
        limits = limits_by_fixer(answers, name)
        slot = find_slot(activity.slot, limits, rank, step) else fail NoRoom {
          activity: name,
          limits: limits[..rank + 1].map(periods => RuledOut {
            first: periods.first_items(periods_in_detail),
            count: periods.size,
          }),
        }

        :place(Activity { ..activity, slot })
      }
    }
  }

  Proposal { edits, reason: request.reason }
}
