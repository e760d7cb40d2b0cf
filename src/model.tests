// A slow, plain model of the spec, on a small world. It shares no code with the program.
import random { Rng }

// There are three fixers, f0 to f2, and three activities, a0 to a2. Each activity starts in one of
// the day's first three minutes, so fixers often collide.
pub type Index = Int where 0 <= it <= 2

pub data Place { minute: Index, is_long: Bool = false, has_crew: Bool = false }

// An activity that isn't in the plan has no place.
pub type Day = [Place?; 3]

// If the activity isn't in the plan, any of these adds it.
pub type Change = delay | move_to(Index) | resize | drop | fit

// While `activity` is at `minute`, or missing if that's none, a fixer wants to change it. It may
// want to change the next activity too.
pub data Habit { activity: Index, minute: Index?, change: Change, next: Change? }

// A fixer rules out one of the three minutes for `activity`: the one that it starts at, or one
// that's `delay` minutes on. So its limits change from round to round.
pub data Ban { activity: Index, delay: Index }

// Of the three minutes, a step of 2 has marks on the first and the last, and 3 on the first alone.
pub type Step = Int where 1 <= it <= 3

pub data World {
  day: Day,
  pinned: Index?,
  fixers: [List<Habit>; 3],
  bans: [List<Ban>; 3],
  step: Step? = none,
}

fn any_index(edit rng: Rng) -> Index { rng.below(3) }

fn any_change(edit rng: Rng) -> Change {
  changes: [Change; 6] = [:delay, :move_to(any_index(edit rng)), :resize, :drop, :fit, :fit]
  changes[rng.below(6)]
}

// In most generated worlds a fixer or two are idle. Here all three have several habits and bans.
pub fn busy_world(seed: Int) -> World {
  var rng = random.new(seed)
  var world = World {
    day: [none; 3],
    pinned: Index.of(rng.below(9)),
    fixers: [[], [], []],
    bans: [[], [], []],
  }

  for edit place in world.day { place = Place { minute: any_index(edit rng) } }
  for edit habits in world.fixers {
    for _ in 0..4 {
      next: Change? = if rng.below(3) == 0 { any_change(edit rng) } else { none }
      habits.push(Habit {
        activity: any_index(edit rng),
        minute: Index.of(rng.below(4)),
        change: any_change(edit rng),
        next,
      })
    }
  }

  for edit bans in world.bans {
    for _ in 0..4 {
      bans.push(Ban { activity: any_index(edit rng), delay: any_index(edit rng) })
    }
  }

  world.step = Step.of(rng.below(4))
  world
}

// A line of a proposal, and the place that it would give its activity.
data Wish { activity: Index, place: Place?, line: Text }

// A line of a reply that rules out the minutes between `from` and `to`.
pub data Limit { activity: Index, from: Int, to: Int }

// A fit that found no time, and the limits of each fixer that it had to keep.
pub data Squeeze { activity: Index, limits: List<(Text, List<Limit>)> }

fn clock(minute: Int) -> Text { "{(minute / 60).zero_pad(2)}:{(minute % 60).zero_pad(2)}" }

fn Limit.times(self, separator: Str) -> Text { "{clock(@from)}{separator}{clock(@to)}" }

fn Place.length(self) -> Int {
  if @is_long { 2 } else { 1 }
}

fn Place.keeps(self, limit: Limit) -> Bool {
  @minute + @length() <= limit.from or @minute >= limit.to
}

fn Place.times(self, separator: Str) -> Text {
  "{clock(@minute)}{separator}{clock(@minute + @length())}"
}

fn Place.details(self) -> Text {
  if @has_crew { " crew=ana" } else { "" }
}

// A fixer with no changes approves.
fn World.changes(self, rank: Size, day: Day) -> List<(Index, Change)> {
  habit =
    @fixers[rank].first_where(habit => day[habit.activity]?.minute == habit.minute) else return []
  var changes: List<(Index, Change)> = [(habit.activity, habit.change)]
  if habit.next is some(change) { changes.push(((habit.activity + 1) % 3, change)) }
  changes
}

fn World.limits(self, rank: Size, day: Day) -> List<Limit> {
  changes = @changes(rank, day)
  var limits = List<Limit>()
  for Ban { activity, delay } in @bans[rank] {
    now = day[activity] else continue
    from = (now.minute + delay) % 3
    limit = Limit { activity, from, to: from + 1 }
    if now.keeps(limit) or not changes.is_empty() { limits.push(limit) }
  }

  // A fixer that fits an activity keeps it to the three minutes.
  for (activity, change) in changes {
    if change is :fit and day[activity] is some(now) {
      limits.push(Limit { activity, from: 2 + now.length(), to: 24 * 60 })
    }
  }

  limits
}

fn nearest(places: [Place], to: Place) -> Place? {
  places.min_by(place => ((place.minute - to.minute).abs(), place.minute))
}

fn World.fit(self, rank: Size, day: Day, activity: Index, now: Place) -> Place {
  var places = [0, 1, 2].map(minute => Place { ..now, minute })
  var kept = List<(Text, List<Limit>)>()
  for other in 0..3 {
    limits = @limits(other, day).filter(limit => limit.activity == activity)
    left = places.filter(place => limits.all(limit => place.keeps(limit)))
    if other <= rank or not left.is_empty() { places = left }
    if other <= rank and not limits.is_empty() { kept.push(("f{other}", limits)) }
  }

  found = nearest(places, now) else fail Squeeze { activity, limits: kept }
  step = @step else return found
  if found == now { return now }
  nearest(places.filter(place => place.minute % step == 0), found) else found
}

fn wish_for(day: Day, activity: Index, change: Change) -> Wish {
  name = "a{activity}"
  now = day[activity] else {
    minute: Index = if change is :move_to(wanted) { wanted } else { 0 }
    place = Place { minute, is_long: change is :resize, has_crew: change is :drop }

    // The status may be left out, so a fit and a delay add the same activity in different words.
    status = if change is :fit | :drop { " movable" } else { "" }
    return Wish { activity, place, line: "add {name} {place.times(" ")}{status}{place.details()}" }
  }

  match change {
    :delay => wish_for(day, activity, :move_to((now.minute + 1) % 3))
    :move_to(minute) => Wish {
      activity,
      place: Place { ..now, minute },
      line: "move {name} {clock(minute)}",
    }
    :resize => {
      place = Place { ..now, is_long: not now.is_long }
      Wish { activity, place, line: "move {name} {place.times(" ")}" }
    }
    :drop => Wish { activity, place: none, line: "drop {name}" }
    :fit => Wish { activity, place: now, line: "fit {name}" }
  }
}

// The fixer's wishes, with each fit in its place.
fn World.wishes(self, rank: Size, day: Day) -> List<Wish> {
  @changes(rank, day).map(((activity, change)) => {
    wish = wish_for(day, activity, change)
    (:fit, some(now)) = (change, day[activity]) else return wish
    Wish { ..wish, place: @fit(rank, day, activity, now) }
  })
}

fn Squeeze.text(self) -> Text {
  parts = @limits.map(((fixer, limits)) => {
    var periods = limits.map(limit => limit.times("-"))
    if limits.size > 5 { periods = periods[..5] + ["{limits.size - 5} more"] }
    "{fixer} rules out {in_words(periods)}"
  })

  "there's no room for a{@activity}: {parts.join("; ")}"
}

// An activity that a fixer adds is never pinned.
fn World.is_pinned(self, activity: Int) -> Bool {
  @pinned == activity and @day[activity] is not none
}

fn World.plan_text(self, day: Day) -> Text {
  var text = ""
  for minute in 0..3 {
    for activity, entry in day {
      place = entry else continue
      status = if @is_pinned(activity) { "pinned" } else { "movable" }
      if place.minute == minute {
        text.add("a{activity} {place.times(" ")} {status}{place.details()}\n")
      }
    }
  }

  text
}

// What one fixer said in a round, and what came of it.
pub data Turn {
  reply: Text = "",
  is_approval: Bool,
  reason: Text,
  obstacle: Text? = none,
  squeeze: Squeeze? = none,
  // Each activity that it changed, and how.
  changes: List<(Index, Text)> = [],
}

pub data Round { plan: Text, turns: List<Turn>, next: Day }

fn describe(before: Place?, after: Place?) -> Text {
  match (before, after) {
    (_, none) => "drops it"
    (none, some(place)) => "adds it at {place.times("-")}"
    (some(was), some(place)) => "moves it from {was.times("-")} to {place.times("-")}"
  }
}

// `owners` has the first fixer that got its way with each activity.
fn World.obstacle(self, wishes: [Wish], next: Day, owners: [Int?; 3]) -> Text? {
  differing = wishes.filter(wish => wish.place != next[wish.activity]).map(wish => wish.activity)
  if differing.first_where(activity => @is_pinned(activity)) is some(activity) {
    return "a{activity} is pinned"
  }

  for rank in 0..3 {
    if differing.first_where(activity => owners[activity] == rank) is some(activity) {
      return "f{rank} has precedence on a{activity}"
    }
  }

  none
}

fn World.play_round(self, day: Day, number: Int) -> Round {
  var next = day, owners: [Int?; 3] = [none; 3], turns = List<Turn>()
  for rank in 0..3 {
    changes = @changes(rank, day)
    var turn = Turn { is_approval: changes.is_empty(), reason: "reason {number}.{rank}" }
    for (activity, change) in changes { turn.reply.add("{wish_for(day, activity, change).line}\n") }
    for limit in @limits(rank, day) {
      turn.reply.add("avoid a{limit.activity} {limit.times(" ")}\n")
    }

    turn.reply += if turn.is_approval { "approve" } else { "propose {turn.reason}" }

    wishes = @wishes(rank, day) catch squeeze {
      turns.push(Turn { ..turn, obstacle: squeeze.text(), squeeze })
      continue
    }

    turn.obstacle = @obstacle(wishes, next, owners)
    if turn.obstacle is none {
      for Wish { activity, place, .. } in wishes {
        next[activity] = place
        owners[activity] = owners[activity] else rank
        if place != day[activity] {
          turn.changes.push((activity, describe(day[activity], place)))
        }
      }
    }

    turns.push(turn)
  }

  Round { plan: @plan_text(day), turns, next }
}

// The rounds up to the first plan that comes around again, which round `first_round` began with. A
// plan that everyone approves comes around again too.
pub data Story { rounds: List<Round>, first_round: Int, step: Step? }

pub fn World.story(self) -> Story {
  var day = @day, history = List<Day>(), rounds = List<Round>()
  loop {
    if history.find(day) is some(index) {
      return Story { rounds, first_round: index + 1, step: @step }
    }

    history.push(day)
    round = @play_round(day, history.size)
    day = round.next
    rounds.push(round)
  }
}

fn in_words(names: [Text]) -> Text {
  match names {
    [a] => a
    [a, b] => "{a} and {b}"
    else => "{names[0]}, {in_words(names[1..])}"
  }
}

// Each turn in the cycle, with the number of its round and the name of its fixer.
fn Story.cycle(self) -> List<(Int, Text, Turn)> {
  var turns = List<(Int, Text, Turn)>()
  for number in @first_round..=@rounds.size {
    for rank, turn in @rounds[number - 1].turns { turns.push((number, "f{rank}", turn)) }
  }

  turns
}

fn Story.fight_over(self, activity: Int) -> Text? {
  var changes = Map<Text, List<Text>>()
  for (number, fixer, turn) in @cycle() {
    if turn.changes.first_where(change => change.0 == activity) is some((_, how)) {
      changes.get_or_insert(fixer, []).push("round {number}: {fixer} {how} ({turn.reason})")
    }
  }

  if changes.is_empty() { return none }
  deed = if changes.size == 1 { "keeps undoing its own" } else { "keep undoing each other's" }
  var text = "{in_words(changes.keys())} {deed} changes to a{activity}:"
  for _, lines in changes {
    text.add("\n  {lines[0]}")
    if lines.size == 2 { text.add(", and changes it 1 more time") }
    if lines.size > 2 { text.add(", and changes it {lines.size - 1} more times") }
  }

  text
}

fn Story.objections(self) -> List<Text> {
  turns = @cycle()
  var lines = Map<(Text, Text), Text>()
  for (_, fixer, turn) in turns {
    is_fighting = turns.any(other => other.1 == fixer and not other.2.changes.is_empty())
    if turn.is_approval or (turn.obstacle is none and is_fighting) { continue }
    setback = turn.obstacle else "its proposal changes nothing"
    topic = turn.squeeze.map(it => "a{it.activity} {it.limits.map(entry => entry.0)}") else setback
    _ = lines.get_or_insert((fixer, topic), "{fixer} objects ({turn.reason}), but {setback}")
  }

  lines.values()
}

// The account's parts, whose order isn't a rule: its summary, its fights and its objections.
fn Story.account(self) -> Set<Text> {
  last = @rounds.size
  summary = if last == @first_round {
    "round {last} left the plan as it was"
  } else {
    "round {last} brought back the plan that round {@first_round} began with"
  }

  var parts = Set<Text>()
  parts.add("mediate: no agreement: {summary}")
  parts.extend([0, 1, 2].filter_map(activity => @fight_over(activity)))
  parts.extend(@objections())
  parts
}

pub table Fault | complaint: Str {
  exits         | "exited with code 7"
  hangs         | "ran out of time"
  garbles       | "gave a reply that isn't UTF-8"
  says_nothing  | "gave a bad reply: line 1: the reply ended without approve or propose"
  drops_unknown | "gave a bad reply: line 1: the plan has no activity of that name: drop a9"
}

pub type RoundNumber = Int where 1 <= it <= 5

// What may cut a run short: a limit on rounds, and for each fixer a round in which it breaks.
pub data Trouble { max_rounds: RoundNumber? = none, faults: [(RoundNumber, Fault)?; 3] = [none; 3] }

pub fn Trouble.fault(self, rank: Int, round: Int) -> Fault? {
  (when, fault) = try @faults[rank]
  if when == round { fault } else { none }
}

// How a run ends after this many rounds. The messages are what it says on standard error.
pub data Verdict { rounds: Int, exit_code: Int, plan: Text = "", messages: Set<Text> = Set() }

fn refused(rounds: Int, exit_code: Int, message: Str) -> Verdict {
  Verdict { rounds, exit_code, messages: Set.of<Text>(["mediate: {message}"]) }
}

pub fn Story.verdict(self, trouble: Trouble) -> Verdict {
  for number in 1..=@rounds.size {
    round = @rounds[number - 1]
    complaints =
      [0, 1, 2].filter_map(rank => "f{rank} {(try trouble.fault(rank, number)).complaint}")
    if not complaints.is_empty() {
      return refused(number, 3, "round {number}: {complaints.join("; ")}")
    }

    objectors = [0, 1, 2].filter(rank => not round.turns[rank].is_approval).map(rank => "f{rank}")
    if objectors.is_empty() {
      return Verdict { rounds: number, exit_code: 0, plan: round.plan }
    }

    // A cycle that's found in the last round that's allowed is still told.
    if number == trouble.max_rounds and number < @rounds.size {
      return refused(
        number,
        4,
        "gave up after round {number}, with {in_words(objectors)} still objecting",
      )
    }
  }

  Verdict { rounds: @rounds.size, exit_code: 1, messages: @account() }
}
