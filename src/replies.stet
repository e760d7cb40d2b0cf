// What a fixer says about a plan: any limits and wishes, one on each line, and then its verdict.
import ./inputs { BadLine }
import ./plans { Activity, Plan, Slot }

// What a fixer wants to become of one activity.
pub type Edit = place(Activity) | drop

// An edit as a fixer writes it. A fit only gets its time once every fixer's limits are known.
pub type Wish = exact(Edit) | fit(Activity)

// What a reply that ends with `propose` asks for. The wishes are keyed by the activity's name.
pub data Request { wishes: Map<Text, Wish>, reason: Text = "" }

pub type Verdict = approve | propose(Request)

// The periods that no part of an activity may lie in, by the activity's name.
pub type Limits = Map<Text, List<Slot>>

pub data Reply { verdict: Verdict, limits: Limits = Map() }

table Problem     | message: Str {
  unknown_line    | "expected move, add, drop, fit, avoid, propose or approve, with the words that it takes"
  unknown_name    | "the plan has no activity of that name"
  added_as_pinned | "only the planner can pin an activity"
  edited_twice    | "this reply has already edited that activity"
  approved_edits  | "a reply with edits has to end with propose"
  no_edits        | "a proposal needs an edit"
  no_verdict      | "the reply ended without approve or propose"
  after_verdict   | "nothing can follow approve or propose"
}

// A limit that the plan breaks, in a reply that approves it.
data BrokenLimit { name: Text, period: Slot }

// The activity as a plan has it once this edit is made.
pub fn Edit.wanted(self) -> Activity? {
  match self {
    :place(activity) => activity
    :drop => none
  }
}

pub fn Reply.limits_on(self, name: Str) -> [Slot] {
  periods = @limits.get(name) else return []
  periods
}

fn find(plan: Plan, name: Str) -> read Activity {
  from plan

  plan.get(name) else fail Problem.unknown_name
}

// Reads the words after `add`.
fn parse_addition(plan: Plan, words: [Str]) -> (Text, Activity) {
  [name, start, end, ..] = words else fail Problem.unknown_line
  plans.check_new_name(plan, name)

  // The status comes straight after the end, as in a plan, but `movable` may be left out.
  rest = match words.get(3) {
    some("pinned") => fail Problem.added_as_pinned
    some("movable") => words[4..]
    else => words[3..]
  }

  details = Frozen.of(rest.map(word => copy word))
  (name, Activity { slot: plans.parse_slot(start, end), details })
}

fn parse_wish(plan: Plan, words: [Str]) -> (Text, Wish) {
  // `add` and a movable line of a plan give exactly that activity, if the name can be used.
  claim if words.first() is some("add")
      and plans.parse_activity(words[1..]) returns (name, activity) {
    if not activity.is_pinned and plans.check_new_name(plan, name) succeeds {
      succeeds and result.0 == name and result.1 == :exact(:place(activity))
    }
  }

  // Only the planner pins, whatever follows `add`.
  claim if succeeds and words.first() is some("add") {
    words.get(4) is not some("pinned") and result.1 is :exact(:place(added)) and not added.is_pinned
  }

  match words {
    ["move", name, start] => {
      activity = find(plan, name)
      slot = activity.slot.moved_to(plans.parse_time(start))
      (name, :exact(:place(Activity { ..activity, slot })))
    }
    ["move", name, start, end] =>
      (name, :exact(:place(Activity { ..find(plan, name), slot: plans.parse_slot(start, end) })))
    ["add", ..] => {
      (name, activity) = parse_addition(plan, words[1..])
      (name, :exact(:place(activity)))
    }
    ["drop", name] => {
      _ = find(plan, name)
      (name, :exact(:drop))
    }
    ["fit", name] => (name, :fit(find(plan, name)))
    else => fail Problem.unknown_line
  }
}

fn parse_limit(plan: Plan, words: [Str]) -> (Text, Slot) {
  ["avoid", name, from, to] = words else fail Problem.unknown_line
  _ = find(plan, name)
  (name, plans.parse_slot(from, to))
}

// Whether each of these activities is in the plan, and wholly before or after each of its periods.
pub spec fn keeps_limits(plan: Plan, limits: Limits) -> Bool {
  every name, periods in limits {
    plan.get(name) is some(activity) and every period in periods {
      activity.slot.end <= period.start or period.end <= activity.slot.start
    }
  }
}

fn check_limits(plan: Plan, limits: Limits) {
  claim succeeds == keeps_limits(plan, limits)

  for name, periods in limits {
    slot = find(plan, name).slot
    if periods.first_where(period => period.overlaps(slot)) is some(period) {
      fail BrokenLimit { name, period }
    }
  }
}

spec fn is_limit(words: [Str]) -> Bool { words.first() is some("avoid") }

spec fn is_wish(words: [Str]) -> Bool { words.first() is some("move" | "add" | "drop" | "fit") }

spec fn has_wish(wishes: Map<Text, Wish>, plan: Plan, words: [Str]) -> Bool {
  parse_wish(plan, words) returns (name, wish) and wishes.get(name) == wish
}

spec fn asks_for(words: [Str], plan: Plan, name: Text, wish: Wish) -> Bool {
  parse_wish(plan, words) returns (its_name, its_wish) and its_name == name and its_wish == wish
}

// Whether these are the wishes on these lines, with none lost and none made up.
spec fn are_wishes_on(wishes: Map<Text, Wish>, plan: Plan, lines: [Str]) -> Bool {
  (every line in lines {
    if not inputs.is_blank_or_comment(line) and is_wish(line.words().list()) {
      has_wish(wishes, plan, line.words().list())
    }
  })
    and every name, wish in wishes {
      any line in lines { asks_for(line.words().list(), plan, name, wish) }
    }
}

spec fn has_limit(limits: Limits, name: Text, period: Slot) -> Bool {
  limits.get(name) is some(periods) and periods.has(period)
}

spec fn rules_out(words: [Str], plan: Plan, name: Text, period: Slot) -> Bool {
  parse_limit(plan, words) returns (its_name, its_period)
    and its_name == name
    and its_period == period
}

// Whether these are the limits on these lines, with none lost and none made up.
spec fn are_limits_on(limits: Limits, plan: Plan, lines: [Str]) -> Bool {
  (every line in lines {
    if not inputs.is_blank_or_comment(line) and is_limit(line.words().list()) {
      parse_limit(plan, line.words().list()) returns (name, period)
        and has_limit(limits, name, period)
    }
  })
    and every name: Text, period: Slot {
      if has_limit(limits, name, period) {
        any line in lines { rules_out(line.words().list(), plan, name, period) }
      }
    }
}

// A reply that's still being read.
type Draft { wishes: Map<Text, Wish> = Map(), limits: Limits = Map(), verdict: Verdict? = none }

fn Draft.read_line(edit self, plan: Plan, words: [Str]) {
  claim if succeeds { old @verdict is none }
  claim if succeeds { (@verdict is some(:approve)) == (words == ["approve"]) }
  claim if succeeds and not is_limit(words) {
    if @verdict is some(:approve) { (old @wishes).is_empty() } else { not @wishes.is_empty() }
  }

  claim every name, wish in old @wishes { @wishes.get(name) == wish }
  claim if succeeds and is_wish(words) { has_wish(@wishes, plan, words) }
  claim every name, wish in @wishes {
    (old @wishes).get(name) == wish or asks_for(words, plan, name, wish)
  }

  claim if succeeds and @verdict is some(:propose(request)) { identical(request.wishes, @wishes) }

  claim if succeeds and is_limit(words) { parse_limit(plan, words) returns _ }
  claim if succeeds {
    every name: Text, period: Slot {
      has_limit(@limits, name, period)
        == (has_limit(old @limits, name, period) or rules_out(words, plan, name, period))
    }
  }

  claim if succeeds and @verdict is some(:approve) { keeps_limits(plan, @limits) }

  if @verdict is not none { fail Problem.after_verdict }
  match words {
    ["approve"] => {
      if not @wishes.is_empty() { fail Problem.approved_edits }
      check_limits(plan, @limits)
      @verdict = :approve
    }
    ["propose", ..] => {
      if @wishes.is_empty() { fail Problem.no_edits }
      @verdict = :propose(Request { wishes: @wishes, reason: words[1..].join(" ") })
    }
    ["avoid", ..] => {
      (name, period) = parse_limit(plan, words)
      @limits.get_or_insert(name, []).push(period)
    }
    else => {
      (name, wish) = parse_wish(plan, words)
      if @wishes.has(name) { fail Problem.edited_twice }
      @wishes[name] = wish
    }
  }
}

// Whether `text` says approve, and apart from comments and limits nothing else.
pub spec fn is_approval(text: Str) -> Bool {
  opaque
  (any line in text.lines() { says_approve(line) })
    and every line in text.lines() { is_comment_or_limit(line) or says_approve(line) }
}

spec fn is_comment_or_limit(line: Str) -> Bool {
  inputs.is_blank_or_comment(line) or is_limit(line.words().list())
}

spec fn says_approve(line: Str) -> Bool {
  not inputs.is_blank_or_comment(line) and line.word_list() == ["approve"]
}

// The verdict comes last so that a reply that was cut short, as when the first command of a
// pipeline dies, can't pass for an approval or for a smaller request.
pub fn parse(plan: Plan, text: Str) -> Reply {
  // Nothing else passes for an approval, and an approval is never read as a request.
  claim if succeeds { (result.verdict is :approve) == is_approval(text) }

  // The reply has each wish and each limit that the fixer printed, and no other.
  claim if succeeds and result.verdict is :propose(request) {
    are_wishes_on(request.wishes, plan, text.lines())
  }

  claim if succeeds { are_limits_on(result.limits, plan, text.lines()) }

  // An approved plan breaks none of the limits that came with the approval.
  claim if succeeds and result.verdict is :approve { keeps_limits(plan, result.limits) }

  var draft = Draft {}
  lines = text.lines()
  inputs.check_line_ends(lines)
  for index, line in lines {
    invariant (draft.verdict is some(:approve)) == any done in lines[..index] { says_approve(done) }
    invariant if draft.verdict is some(:approve) {
      every done in lines[..index] { is_comment_or_limit(done) or says_approve(done) }
    }

    invariant if draft.verdict is none and draft.wishes.is_empty() {
      every done in lines[..index] { is_comment_or_limit(done) }
    }

    invariant if draft.verdict is some(:propose(request)) {
      identical(request.wishes, draft.wishes)
    }

    invariant are_wishes_on(draft.wishes, plan, lines[..index])
    invariant are_limits_on(draft.limits, plan, lines[..index])

    // The limits are checked at `approve`, and no line can add one after that.
    invariant if draft.verdict is some(:approve) { keeps_limits(plan, draft.limits) }

    if inputs.is_blank_or_comment(line) { continue }
    draft.read_line(plan, line.words().list()) catch e {
      message = match e {
        Problem(problem) => problem.message
        plans.Problem(problem) => problem.message
        inputs.BadName(problem) => problem.message
        BrokenLimit(limit) => "the plan breaks this reply's limit on {limit.name}, {limit.period}"
      }

      fail BadLine { number: index + 1, message: "{message}: {line.trim()}" }
    }
  }

  verdict = take draft.verdict
    else fail BadLine { number: lines.size + 1, message: Problem.no_verdict.message }
  Reply { verdict, limits: draft.limits }
}
