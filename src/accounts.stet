// Tells the planner why there's no plan. What a fixer does again and again is told once, so a
// long cycle still has a short account.
import ./fitting { NoRoom }
import ./merging { Obstacle, Ruling }
import ./negotiations { Cycle, Round }
import ./plans { Activity, Plan, Slot }
import ./replies { Reply }

// If the same fixers fight over more activities than this, the rest are only named.
const fights_in_detail = 3

// If a fit with no room had to avoid more of one fixer's periods than this, the rest are counted.
const periods_in_detail = 5

// What one fixer did to one activity in the cycle: its first change, and how many it made in all.
data Part { first_change: Text, changes: Int = 0 }

// The part of each fixer that changed an activity, by the fixer's name.
type Fight = Map<Text, Part>

// The fight over each activity, by the activity's name.
type Fights = Map<Text, Fight>

fn describe_change(before: Activity?, after: Activity?) -> Text {
  placed = after else return "drops it"
  found = before else return "adds it at {placed.slot}"
  "moves it from {found.slot} to {placed.slot}"
}

fn reason_in_parentheses(reason: Str) -> Text {
  if reason.is_empty() { "" } else { " ({reason})" }
}

// Whether one of these rulings applied an edit of this fixer's to the activity.
spec fn was_edited_by(round: [Ruling], fixers: [Text], fixer: Text, activity: Text) -> Bool {
  any rank in 0..round.size {
    fixers.get(rank) == fixer and round[rank] is :applied(proposal) and proposal.edits.has(activity)
  }
}

// Whether an edit of this fixer's changed the activity in one of the cycle's first rounds.
spec fn was_changed_by(
  cycle: Cycle,
  rounds: Int,
  fixers: [Text],
  fixer: Text,
  activity: Text,
) -> Bool {
  any index in 0..min(rounds, cycle.rounds.size) {
    cycle.path[index].get(activity) != cycle.path[index + 1].get(activity)
      and was_edited_by(cycle.rounds[index], fixers, fixer, activity)
  }
}

spec fn is_listed(fights: Fights, activity: Text, fixer: Text) -> Bool {
  fights.get(activity) is some(fight) and fight.has(fixer)
}

// Adds what each fixer changed in a round that led from `before` to `after`.
fn note_changes(
  edit fights: Fights,
  round: Round,
  number: Int,
  fixers: [Text],
  before: Plan,
  after: Plan,
) {
  claim every activity: Text, fixer: Text {
    is_listed(fights, activity, fixer)
      == (is_listed(old fights, activity, fixer)
        or (before.get(activity) != after.get(activity)
          and was_edited_by(round, fixers, fixer, activity)))
  }

  for rank, ruling in round {
    invariant every activity: Text, fixer: Text {
      is_listed(fights, activity, fixer)
        == (is_listed(old fights, activity, fixer)
          or (before.get(activity) != after.get(activity)
            and was_edited_by(round[..rank], fixers, fixer, activity)))
    }

    :applied(proposal) = ruling else continue
    spec so_far = fights
    for name, _ in proposal.edits {
      invariant every activity: Text, fixer: Text {
        is_listed(fights, activity, fixer)
          == (is_listed(so_far, activity, fixer)
            or (before.get(activity) != after.get(activity)
              and fixers.get(rank) == fixer
              and proposal.edits.has(activity)
              and not _rest.has(activity)))
      }

      if after.get(name) == before.get(name) { continue }
      change =
        describe_change(before.get(name), after.get(name)) + reason_in_parentheses(proposal.reason)
      first_change = "round {number}: {fixers[rank]} {change}"
      edit fight = fights.get_or_insert(name, Map())
      fight.get_or_insert(fixers[rank], Part { first_change }).changes += 1
    }
  }
}

// Replays the cycle. It ends with the plan that it began with, so every change in it gets undone.
fn find_fights(cycle: Cycle, fixers: [Text]) -> Fights {
  // A fixer is listed under an activity just when it changed that activity in the cycle. The two
  // plans in the condition have one text, and plans.tests checks that such plans are equal.
  claim if cycle.path[0] == cycle.plan {
    every activity: Text, fixer: Text {
      is_listed(result, activity, fixer)
        == was_changed_by(cycle, cycle.rounds.size, fixers, fixer, activity)
    }
  }

  var fights: Fights = Map(), plan = copy cycle.plan
  for index, round in cycle.rounds {
    invariant if cycle.path[0] == cycle.plan {
      every name: Text { plan.get(name) == cycle.path[index].get(name) }
    }

    invariant if cycle.path[0] == cycle.plan {
      every activity: Text, fixer: Text {
        is_listed(fights, activity, fixer) == was_changed_by(cycle, index, fixers, fixer, activity)
      }
    }

    given = copy plan
    for rank, ruling in round {
      invariant every name: Text {
        plan.get(name)
          == if merging.is_edited(round[..rank], name) {
            cycle.path[index + 1].get(name)
          } else {
            given.get(name)
          }
      }

      if ruling is :applied(proposal) { merging.apply(edit plan, proposal) }
    }

    note_changes(edit fights, round, cycle.first_round + index, fixers, given, plan)
  }

  fights
}

fn list_in_words(names: [Text]) -> Text {
  last = names.size - 1
  if last == 0 { names[0] } else { "{names[..last].join(", ")} and {names[last]}" }
}

fn headline(activity: Str, fighters: [Text]) -> Text {
  if fighters is [only] { return "{only} keeps undoing its own changes to {activity}:" }
  "{list_in_words(fighters)} keep undoing each other's changes to {activity}:"
}

fn describe_part(part: Part) -> Text {
  if part.changes == 1 { return part.first_change }
  "{part.first_change}, and changes it {(part.changes - 1).with_noun("more time", "more times")}"
}

fn describe_fights(fights: Fights) -> List<Text> {
  var lines = List<Text>()
  for _, group in fights.entry_list().group_by(fight => fight.value.keys().sorted()) {
    for fight in group.first_items(fights_in_detail) {
      lines.push(headline(fight.key, fight.value.keys()))
      for _, part in fight.value { lines.push("  {describe_part(part)}") }
    }

    if group.size > fights_in_detail {
      others = group[fights_in_detail..].map(fight => fight.key)
      lines.push("and the same goes for {list_in_words(others)}")
    }
  }

  lines
}

fn describe_periods(periods: [Slot]) -> Text {
  var parts = periods.first_items(periods_in_detail).map(period => "{period}")
  if periods.size > periods_in_detail { parts.push("{periods.size - periods_in_detail} more") }
  list_in_words(parts)
}

fn describe_no_room(crowded: NoRoom, fixers: [Text]) -> Text {
  var parts = List<Text>()
  for rank, periods in crowded.limits {
    if periods.is_empty() { continue }
    parts.push("{fixers[rank]} rules out {describe_periods(periods)}")
  }

  "there's no room for {crowded.activity}: {parts.join("; ")}"
}

// Periods may shift from round to round. It's still the same obstacle if the activity and the
// fixers that limit it are the same.
fn gist_of(crowded: NoRoom) -> Text {
  "{crowded.activity} {crowded.limits.map(periods => periods.is_empty())}"
}

fn describe_obstacle(obstacle: Obstacle, fixers: [Text]) -> Text {
  match obstacle {
    :no_room(crowded) => describe_no_room(crowded, fixers)
    :pinned(activity) => "{activity} is pinned"
    :outranked(winner, activity) => "{fixers[winner]} has precedence on {activity}"
  }
}

// Has a line for each obstacle that a fixer met, and for each fixer that only asked for what the
// plan already had.
fn describe_objections(cycle: Cycle, fixers: [Text], fights: Fights) -> List<Text> {
  fighters = Set.of(fights.values().flat_map(fight => fight.keys()))
  var lines = List<Text>(), described = Set<(Size, Text)>()
  for round in cycle.rounds {
    for rank, ruling in round {
      (reason, setback) = match ruling {
        :left_out(request, obstacle) =>
          (reason_in_parentheses(request.reason), describe_obstacle(obstacle, fixers))
        :applied(proposal) if not fighters.has(fixers[rank]) =>
          (reason_in_parentheses(proposal.reason), "its proposal changes nothing")
        :applied(_) | :approved => continue
      }

      gist = if ruling is :left_out(_, :no_room(crowded)) { gist_of(crowded) } else { setback }
      if described.add((rank, gist)) { lines.push("{fixers[rank]} objects{reason}, but {setback}") }
    }
  }

  lines
}

fn summary(cycle: Cycle) -> Text {
  first = cycle.first_round
  last = first + cycle.rounds.size - 1
  if last == first { return "round {last} left the plan as it was" }
  "round {last} brought back the plan that round {first} began with"
}

// `fixers` are the fixers' names, in order of precedence.
pub fn describe_cycle(cycle: Cycle, fixers: [Text]) -> Text {
  // The fights that are put into words are this cycle's, among these fixers.
  claim before describe_fights(told) { identical(told, find_fights(cycle, fixers)) }

  var lines: List<Text> = ["no agreement: {summary(cycle)}"]
  fights = find_fights(cycle, fixers)
  lines.append(describe_fights(fights))
  lines.append(describe_objections(cycle, fixers, fights))
  lines.join("\n")
}

// `answers` are the replies in the last round, where at least one fixer didn't approve.
pub fn describe_giving_up(round: Int, answers: [Reply], fixers: [Text]) -> Text {
  var objectors = List<Text>()
  for rank, answer in answers {
    if answer.verdict is not :approve { objectors.push(fixers[rank]) }
  }

  "gave up after round {round}, with {list_in_words(objectors)} still objecting"
}
