// Puts into words why there's no plan. What a fixer does again and again is told once, so a
// long cycle still has a short account.
import ./fights { Change, Fights, Part, find_fights }
import ./fitting { NoRoom, RuledOut }
import ./merging { Obstacle }
import ./negotiations { Cycle }
import ./replies { Reply }

// If the same fixers fight over more activities than this, the rest are only named.
const fights_in_detail = 3

// If more than this many would be only named, the rest of them are counted.
const fights_named = 20

// A cycle, and the fixers' names in order of precedence.
pub data Account { cycle: Cycle, fixer_names: List<Text> }

fn reason_in_parentheses(reason: Str) -> Text {
  if reason.is_empty() { "" } else { " ({reason})" }
}

fn list_in_words(names: [Text]) -> Text {
  last = names.size - 1
  if last == 0 { names[0] } else { "{names[..last].join(", ")} and {names[last]}" }
}

// Lists the first few of `total` things, and counts the rest.
fn list_and_count(take first: List<Text>, total: Int) -> Text {
  if total > first.size { first.push("{total - first.size} more") }
  list_in_words(first)
}

fn headline(activity: Str, fighters: [Text]) -> Text {
  if fighters is [only] { return "{only} keeps undoing its own changes to {activity}:" }
  "{list_in_words(fighters)} keep undoing each other's changes to {activity}:"
}

fn describe_change(change: Change) -> Text {
  after = change.after else return "drops it"
  before = change.before else return "adds it at {after}"
  "moves it from {before} to {after}"
}

fn describe_part(fixer_name: Str, part: Part) -> Text {
  change = describe_change(part.first_change)
  first = "round {part.round}: {fixer_name} {change}{reason_in_parentheses(part.reason)}"
  if part.changes == 1 { return first }
  "{first}, and changes it {(part.changes - 1).with_noun("more time", "more times")}"
}

fn tell_fights(fights: Fights, fixer_names: [Text], say: fn(Str)) {
  for _, group in fights.entry_list().group_by(fight => fight.value.keys().sorted()) {
    for fight in group.first_items(fights_in_detail) {
      say(headline(fight.key, fight.value.keys().map(rank => fixer_names[rank])))
      for rank, part in fight.value { say("  {describe_part(fixer_names[rank], part)}") }
    }

    if group.size > fights_in_detail {
      others = group[fights_in_detail..]
      names = others.first_items(fights_named).map(fight => fight.key)
      say("and the same goes for {list_and_count(names, others.size)}")
    }
  }
}

fn describe_periods(periods: RuledOut) -> Text {
  list_and_count(periods.first.map(period => "{period}"), periods.count)
}

// The ranks of the fixers whose limits left no room.
fn limiters_of(crowded: NoRoom) -> List<Size> {
  var ranks = List<Size>()
  for rank, periods in crowded.limits {
    if periods.count > 0 { ranks.push(rank) }
  }

  ranks
}

fn describe_no_room(crowded: NoRoom, fixer_names: [Text]) -> Text {
  parts = limiters_of(crowded)
    .map(rank => "{fixer_names[rank]} rules out {describe_periods(crowded.limits[rank])}")
  "there's no room for {crowded.activity}: {parts.join("; ")}"
}

// What an objection comes down to. A fixer's objections with the same gist are told once. Periods
// may shift from round to round, so a lack of room only has the ranks of the fixers that cause it.
type Gist =
  | no_room(activity: Text, limiters: List<Size>)
  | pinned(activity: Text)
  | outranked(winner: Size, activity: Text)
  | changes_nothing

fn gist_of(obstacle: Obstacle) -> Gist {
  match obstacle {
    :no_room(crowded) => :no_room(crowded.activity, limiters_of(crowded))
    :pinned(activity) => :pinned(activity)
    :outranked(winner, activity) => :outranked(winner, activity)
  }
}

fn describe_obstacle(obstacle: Obstacle, fixer_names: [Text]) -> Text {
  match obstacle {
    :no_room(crowded) => describe_no_room(crowded, fixer_names)
    :pinned(activity) => "{activity} is pinned"
    :outranked(winner, activity) => "{fixer_names[winner]} has precedence on {activity}"
  }
}

// Has a line for each obstacle that a fixer met, and for each fixer that only asked for what the
// plan already had.
fn tell_objections(cycle: Cycle, fixer_names: [Text], fights: Fights, say: fn(Str)) {
  fighters = Set.of(fights.values().flat_map(fight => fight.keys()))
  var told = Set<(Size, Gist)>()
  for round in cycle.rounds {
    for rank, ruling in round {
      (gist, reason, setback) = match ruling {
        :left_out(request, obstacle) =>
          (gist_of(obstacle), request.reason[..], describe_obstacle(obstacle, fixer_names))
        :applied(proposal) if not fighters.has(rank) =>
          (Gist.changes_nothing, proposal.reason[..], "its proposal changes nothing")
        :applied(_) | :approved => continue
      }

      if told.add((rank, gist)) {
        say("{fixer_names[rank]} objects{reason_in_parentheses(reason)}, but {setback}")
      }
    }
  }
}

pub fn summary(cycle: Cycle) -> Text {
  first = cycle.first_round
  last = first + cycle.rounds.size - 1
  if last == first { return "no agreement: round {last} left the plan as it was" }
  "no agreement: round {last} brought back the plan that round {first} began with"
}

// Passes `say` each line that follows the summary. The lines aren't gathered, since many of them
// may give the same long reason.
pub fn Account.tell(self, say: fn(Str)) {
  // The fights that are put into words are this cycle's, among these fixers.
  claim before tell_fights(told, fixer_names, _) {
    identical(told, find_fights(@cycle)) and fixer_names == @fixer_names
  }

  fights = find_fights(@cycle)
  tell_fights(fights, @fixer_names, say)
  tell_objections(@cycle, @fixer_names, fights, say)
}

// `answers` are the replies in the last round, where at least one fixer didn't approve.
pub fn describe_giving_up(round: Int, answers: [Reply], fixer_names: [Text]) -> Text {
  var objectors = List<Text>()
  for rank, answer in answers {
    if answer.verdict is not :approve { objectors.push(fixer_names[rank]) }
  }

  "gave up after round {round}, with {list_in_words(objectors)} still objecting"
}
