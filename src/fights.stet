// Finds which fixers fight over which activities in a cycle. A fixer is known here by its rank, and
// accounts.stet puts the fights into words.
import ./merging { Ruling }
import ./negotiations { Cycle, Round }
import ./plans { Plan, Slot }

// An activity's slot on each side of a round. It has none while it isn't in the plan.
pub data Change { before: Slot?, after: Slot? }

// What one fixer did to one activity in the cycle: its first change, and how many it made in all.
// The reason is borrowed, since one reply may give it for every activity in the plan.
pub data Part { round: Int, first_change: Change, reason: Str, changes: Int = 0 }

// The part of each fixer that changed an activity, by the fixer's rank.
pub type Fight = Map<Size, Part>

// The fight over each activity, by the activity's name.
pub type Fights = Map<Text, Fight>

// Whether one of these rulings applied an edit to the activity from the fixer at `rank`.
spec fn was_edited_by(round: [Ruling], rank: Size, activity: Text) -> Bool {
  round.get(rank) is some(:applied(proposal)) and proposal.edits.has(activity)
}

// Whether an edit from the fixer at `rank` changed the activity in one of the cycle's first rounds.
spec fn was_changed_by(cycle: Cycle, rounds: Int, rank: Size, activity: Text) -> Bool {
  any index in 0..min(rounds, cycle.rounds.size) {
    cycle.path[index].get(activity) != cycle.path[index + 1].get(activity)
      and was_edited_by(cycle.rounds[index], rank, activity)
  }
}

spec fn is_listed(fights: Fights, activity: Text, rank: Size) -> Bool {
  fights.get(activity) is some(fight) and fight.has(rank)
}

// Adds what each fixer changed in a round that led from `before` to `after`.
fn note_changes(edit fights: Fights, round: Round, number: Int, before: Plan, after: Plan) {
  from round

  claim every activity: Text, rank: Size {
    is_listed(fights, activity, rank)
      == (is_listed(old fights, activity, rank)
        or (before.get(activity) != after.get(activity) and was_edited_by(round, rank, activity)))
  }

  for current, ruling in round {
    invariant every activity: Text, rank: Size {
      is_listed(fights, activity, rank)
        == (is_listed(old fights, activity, rank)
          or (before.get(activity) != after.get(activity)
            and was_edited_by(round[..current], rank, activity)))
    }

    :applied(proposal) = ruling else continue
    spec so_far = fights
    for name, _ in proposal.edits {
      invariant every activity: Text, rank: Size {
        is_listed(fights, activity, rank)
          == (is_listed(so_far, activity, rank)
            or (before.get(activity) != after.get(activity)
              and rank == current
              and proposal.edits.has(activity)
              and not _rest.has(activity)))
      }

      if after.get(name) == before.get(name) { continue }
      first_change = Change { before: before.get(name)?.slot, after: after.get(name)?.slot }
      part = Part { round: number, first_change, reason: proposal.reason }
      edit fight = fights.get_or_insert(name, Map())
      fight.get_or_insert(current, part).changes += 1
    }
  }
}

// Replays the cycle. It ends with the plan that it began with, so every change in it gets undone.
pub fn find_fights(cycle: Cycle) -> Fights {
  // A fixer is listed under an activity just when it changed that activity in the cycle. The two
  // plans in the condition have one text, and plans.tests checks that such plans are equal.
  claim if cycle.path[0] == cycle.plan {
    every activity: Text, rank: Size {
      is_listed(result, activity, rank) == was_changed_by(cycle, cycle.rounds.size, rank, activity)
    }
  }

  var fights: Fights = Map(), plan = copy cycle.plan
  for index, round in cycle.rounds {
    invariant if cycle.path[0] == cycle.plan {
      every name: Text { plan.get(name) == cycle.path[index].get(name) }
    }

    invariant if cycle.path[0] == cycle.plan {
      every activity: Text, rank: Size {
        is_listed(fights, activity, rank) == was_changed_by(cycle, index, rank, activity)
      }
    }

    given = copy plan
    for rank, ruling in round {
      invariant every name: Text {
        plan.get(name)
          == if merging.is_edited(round[..rank], name) {
            cycle.path[index + 1].get(name)
          } else {
            given.get(name)
          }
      }

      if ruling is :applied(proposal) { merging.apply(edit plan, proposal) }
    }

    note_changes(edit fights, round, cycle.first_round + index, given, plan)
  }

  fights
}
