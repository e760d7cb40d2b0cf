// Finds the time for an activity that a fixer asks to have fitted.
import ./plans { Activity, Slot, minutes_per_day }
import ./replies { Edit, Proposal, Reply, Request }

// A fit that has no room, and the periods that it had to avoid. Each fixer has a list of them, from
// the highest down to the one that asked.
pub data NoRoom { activity: Text, limits: List<List<Slot>> }

fn is_in_the_way(period: Slot, start: Int, length: Int) -> Bool {
  period.start < start + length and start < period.end
}

// The first start that's clear of these periods, from the slot's own onward. It may be too late
// for the day.
fn next_clear_start(slot: Slot, periods: [Slot]) -> Int {
  var start: Int = slot.start
  for period in periods.sorted_by(period => period.start) {
    if is_in_the_way(period, start, slot.length()) { start = period.end }
  }

  start
}

// The same, going back. It may be too early for the day.
fn previous_clear_start(slot: Slot, periods: [Slot]) -> Int {
  var start: Int = slot.start
  for period in periods.sorted_by(period => -period.end) {
    if is_in_the_way(period, start, slot.length()) { start = period.start - slot.length() }
  }

  start
}

// The nearest slot of the same length that's clear of these periods, or the earlier of two.
fn nearest_clear_slot(slot: Slot, periods: [Slot]) -> Slot? {
  earlier = previous_clear_start(slot, periods)
  later = next_clear_start(slot, periods)
  starts = [earlier, later].filter(start => 0 <= start <= minutes_per_day - slot.length())
  start = try starts.min_by(start => (start - slot.start).abs())
  Slot { start, end: start + slot.length() }
}

// `limits` has each fixer's periods for the activity, in order of precedence, and `rank` is the
// position of the fixer that asks. Returns none if there's no room.
fn find_slot(slot: Slot, limits: [[Slot]], rank: Size) -> Slot? {
  var kept = List<Slot>()
  for periods in limits[..rank + 1] { kept.extend(periods) }
  var best = try nearest_clear_slot(slot, kept)
  for periods in limits[rank + 1..] {
    // If they leave the best slot free, it's still the best, and there's no need to search again.
    if periods.any(period => period.overlaps(best)) {
      best = nearest_clear_slot(slot, copy kept + periods) else continue
    }

    kept.extend(periods)
  }

  best
}

// Turns each fit in the request into a move. `answers` are the round's replies in order of
// precedence, and the request is from the one at `rank`.
pub fn fit_all(request: Request, answers: [Reply], rank: Size) -> Proposal {
  var edits = Map<Text, Edit>()
  for name, wish in request.edits {
    edits[name] = match wish {
      :exact(change) => change
      :fit(activity) => {
        limits = answers.map(answer => answer.limits_on(name))
        slot = find_slot(activity.slot, limits, rank) else fail NoRoom {
          activity: name,
          limits: limits[..rank + 1].map(periods => copy periods),
        }

        :place(Activity { ..activity, slot })
      }
    }
  }

  Proposal { edits, reason: request.reason }
}
