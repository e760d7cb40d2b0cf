// A slow, plain model of the spec, on a small world. It shares no code with the program.

// There are three activities, a0 to a2, and each takes one of three hours, so fixers often collide.
pub type Index = Int where 0 <= it <= 2
pub type Hours = [Index; 3]

// While `activity` is at `hour`, a fixer wants it an hour later, or first if it's last. It may want
// the next activity at some hour too.
pub data Habit { activity: Index, hour: Index, next_to: Index? }

pub data World { hours: Hours, pinned: Index?, fixers: [List<Habit>; 3] }

pub type Verdict =
  | accepted(Hours)
  | repeated(round: Int, fights: Set<(Text, Text)>)  // Each fixer, with an activity that it moved.

// Returns pairs of an activity and an hour, or none at all for an approval.
pub fn wishes(habits: [Habit], hours: Hours) -> List<(Index, Index)> {
  habit = habits.first_where(habit => hours[habit.activity] == habit.hour) else return []
  var moves: List<(Index, Index)> = [(habit.activity, (habit.hour + 1) % 3)]
  if habit.next_to is some(hour) { moves.push(((habit.activity + 1) % 3, hour)) }
  moves
}

pub fn World.plan_text(self, hours: Hours) -> Text {
  var text = ""
  for hour in 0..3 {
    for activity in 0..3 {
      status = if @pinned == activity { "pinned" } else { "movable" }
      if hours[activity] == hour { text.add("a{activity} 0{hour}:00 0{hour + 1}:00 {status}\n") }
    }
  }

  text
}

// Returns the next plan, and who moved what.
fn World.play_round(self, hours: Hours) -> (Hours, List<(Text, Text)>) {
  var next = hours, is_decided = [false; 3], movers = List<(Text, Text)>()
  if @pinned is some(activity) { is_decided[activity] = true }
  for rank, habits in @fixers {
    moves = wishes(habits, hours)
    if moves.any(((activity, hour)) => is_decided[activity] and next[activity] != hour) { continue }
    for (activity, hour) in moves {
      next[activity] = hour
      is_decided[activity] = true
      if hour != hours[activity] { movers.push(("f{rank}", "a{activity}")) }
    }
  }

  (next, movers)
}

pub fn World.verdict(self) -> Verdict {
  var hours = @hours, history = List<Hours>()
  loop {
    if @fixers.all(habits => wishes(habits, hours).is_empty()) { return :accepted(hours) }
    history.push(hours)
    hours = @play_round(hours).0
    if history.find(hours) is some(first) {
      return :repeated(history.size, Set.of(history[first..].flat_map(plan => @play_round(plan).1)))
    }
  }
}
