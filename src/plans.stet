// A crew's day plan, and the text that planners and fixers see it as.
import ./inputs { BadLine }

pub const minutes_per_day = 24 * 60

// Minutes since midnight. The day's last activity may end at 24:00.
pub type Minute = Int where 0 <= it <= minutes_per_day

pub data Slot { start: Minute, end: Minute } where start < end

// The details, such as `crew=ana` or `watts=900`, only mean something to the fixers. They're
// shared, since every edit that moves an activity holds a copy of it.
pub data Activity { slot: Slot, is_pinned: Bool = false, details: Frozen<List<Text>> }

// The activities, by name.
pub type Plan = Map<Text, Activity>

pub table Problem | message: Str {
  too_few_words   | "expected NAME START END, and then pinned or movable"
  bad_time        | "a time is written HH:MM, from 00:00 to 24:00"
  ends_too_soon   | "an activity has to end after it starts"
  past_midnight   | "the activity would end after 24:00"
  bad_status      | "the fourth word has to be pinned or movable"
  name_taken      | "the plan already has an activity of that name"
}

pub fn parse_time(word: Str) -> Minute {
  if word.size != 5 or word[2] != ':' { fail Problem.bad_time }
  hour = word.bytes[..2].parse_digits(10) else fail Problem.bad_time
  minute = word.bytes[3..].parse_digits(10) else fail Problem.bad_time
  if hour > 24 or minute > 59 { fail Problem.bad_time }
  Minute.of(hour * 60 + minute) else fail Problem.bad_time
}

fn format_time(time: Minute) -> Text { "{(time / 60).zero_pad(2)}:{(time % 60).zero_pad(2)}" }

pub fn parse_slot(start_word: Str, end_word: Str) -> Slot {
  start = parse_time(start_word)
  end = parse_time(end_word)
  if end <= start { fail Problem.ends_too_soon }
  Slot { start, end }
}

pub Slot is Shown {
  fn text(self) -> Text { "{format_time(@start)}-{format_time(@end)}" }
}

pub fn Slot.length(self) -> Int { @end - @start }

pub fn Slot.moved_to(self, start: Minute) -> Slot {
  end = Minute.of(start + @end - @start) else fail Problem.past_midnight
  Slot { start, end }
}

// Slots that only touch don't overlap.
pub fn Slot.overlaps(self, other: Slot) -> Bool { @start < other.end and other.start < @end }

pub fn check_new_name(plan: Plan, name: Str) {
  inputs.check_name(name)
  if plan.has(name) { fail Problem.name_taken }
}

pub fn parse_activity(words: [Str]) -> (Text, Activity) {
  claim if succeeds {
    words.size >= 4 and result.0 == words[0] and result.1.is_pinned == (words[3] == "pinned")
  }

  [name, start, end, status, ..] = words else fail Problem.too_few_words

  // The word is required either way, so that a misspelling can't unpin an activity.
  is_pinned = match status {
    "pinned" => true
    "movable" => false
    else => fail Problem.bad_status
  }

  details = Frozen.of(words[4..].map(word => copy word))
  (name, Activity { slot: parse_slot(start, end), is_pinned, details })
}

spec fn describes(line: Str, name: Text, activity: Activity) -> Bool {
  not inputs.is_blank_or_comment(line)
    and parse_activity(line.words().list()) returns (its_name, its_activity)
    and its_name == name
    and its_activity == activity
}

// Whether the plan has the activity on each of these lines, and no other.
spec fn is_written_on(plan: Plan, lines: [Str]) -> Bool {
  (every line in lines {
    inputs.is_blank_or_comment(line)
      or (parse_activity(line.words().list()) returns (name, activity)
        and plan.get(name) == activity)
  })
    and every name, activity in plan {
      any line in lines { describes(line, name, activity) }
    }
}

pub fn parse(text: Str) -> Plan {
  // No activity is lost, replaced or made up.
  claim if succeeds { is_written_on(result, text.lines()) }

  var plan: Plan = Map()
  lines = text.lines()
  inputs.check_line_ends(lines)
  for index, line in lines {
    invariant is_written_on(plan, lines[..index])

    if inputs.is_blank_or_comment(line) { continue }
    {
      (name, activity) = parse_activity(line.words().list())
      check_new_name(plan, name)
      plan[name] = activity
    } catch e {
      message = match e {
        Problem(problem) => problem.message
        inputs.BadName(problem) => problem.message
      }

      fail BadLine { number: index + 1, message }
    }
  }

  plan
}

fn format_activity(name: Str, activity: Activity) -> Text {
  status = if activity.is_pinned { "pinned" } else { "movable" }
  details = activity.details.map(word => " {word}").join("")
  "{name} {format_time(activity.slot.start)} {format_time(activity.slot.end)} {status}{details}\n"
}

// Lists the activities by start and then by name, so that a plan has one text however it came
// about.
pub fn format(plan: Plan) -> Text {
  plan.entry_list()
    .sorted_by(entry => (entry.value.slot.start, entry.key[..]))
    .map(entry => format_activity(entry.key, entry.value))
    .join("")
}
