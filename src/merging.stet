// Decides which of one round's proposals are applied, and applies them. A fixer is known here by
// its rank, which is its position in the order of precedence.
import ./fitting { NoRoom, Proposal, Step }
import ./plans { Plan }
import ./replies { Reply, Request }

// Why a proposal is left out.
pub type Obstacle =
  | no_room(NoRoom)
  | pinned(activity: Text)
  | outranked(winner: Size, activity: Text)

pub type Ruling = approved | applied(Proposal) | left_out(Request, Obstacle)

pub data Merged { plan: Plan, rulings: List<Ruling> }

pub spec fn keeps_pins(before: Plan, after: Plan) -> Bool {
  every name, activity in before {
    if activity.is_pinned { after.get(name) == activity }
  }
}

spec fn disturbs_pin(proposal: Proposal, plan: Plan, name: Text) -> Bool {
  plan.get(name) is some(activity)
    and activity.is_pinned
    and proposal.edits.get(name) is some(change)
    and change != :place(activity)
}

spec fn disagree_on(ours: Proposal, theirs: Proposal, name: Text) -> Bool {
  ours.edits.has(name) and theirs.edits.has(name) and ours.edits.get(name) != theirs.edits.get(name)
}

// Whether `ruling` is the right one for the reply at `rank`, after the rulings of higher
// precedence.
spec fn is_fair(
  ruling: Ruling,
  answers: [Reply],
  rank: Size,
  plan: Plan,
  earlier: [Ruling],
  step: Step,
) -> Bool {
  reply = answers.get(rank) else return false
  :propose(request) = reply.verdict else return ruling is :approved
  match ruling {
    :approved => false
    :applied(ours) => fitting.fit_all(request, answers, rank, step) returns fitted
      and fitted == ours
      and every name, _ in ours.edits {
        not disturbs_pin(ours, plan, name) and every other in earlier {
          not (other is :applied(theirs) and disagree_on(ours, theirs, name))
        }
      }
    :left_out(asked, :no_room(crowded)) =>
      asked == request and fitting.fit_all(request, answers, rank, step) fails crowded
    :left_out(asked, :pinned(name)) => asked == request
      and fitting.fit_all(request, answers, rank, step) returns ours
      and disturbs_pin(ours, plan, name)
    :left_out(asked, :outranked(winner, name)) => asked == request
      and fitting.fit_all(request, answers, rank, step) returns ours
      and earlier.get(winner) is some(:applied(theirs))
      and disagree_on(ours, theirs, name)
  }
}

spec fn is_carried_out(proposal: Proposal, plan: Plan) -> Bool {
  every name, change in proposal.edits {
    match change {
      :place(activity) => plan.get(name) == activity
      :drop => not plan.has(name)
    }
  }
}

pub spec fn is_edited(rulings: [Ruling], name: Text) -> Bool {
  any ruling in rulings { ruling is :applied(proposal) and proposal.edits.has(name) }
}

// Whether `after` has all of each applied proposal, and is otherwise the same as `before`.
pub spec fn leads_to(before: Plan, rulings: [Ruling], after: Plan) -> Bool {
  (every ruling in rulings {
    if ruling is :applied(proposal) { is_carried_out(proposal, after) }
  })
    and every name: Text {
      is_edited(rulings, name) or after.get(name) == before.get(name)
    }
}

fn rule_on(answers: [Reply], rank: Size, plan: Plan, earlier: [Ruling], step: Step) -> Ruling {
  claim is_fair(result, answers, rank, plan, earlier, step)

  :propose(request) = answers[rank].verdict else return :approved
  proposal = fitting.fit_all(request, answers, rank, step) catch e {
    return :left_out(request, :no_room(e))
  }

  for name, change in proposal.edits {
    if plan.get(name) is some(activity) and activity.is_pinned and change.wanted() != activity {
      return :left_out(request, :pinned(name))
    }
  }

  for higher, ruling in earlier {
    :applied(winner) = ruling else continue
    for name, change in proposal.edits {
      if winner.edits.get(name) is some(other) and other != change {
        return :left_out(request, :outranked(higher, name))
      }
    }
  }

  :applied(proposal)
}

pub fn apply(edit plan: Plan, proposal: Proposal) {
  claim is_carried_out(proposal, plan)
  claim every name: Text {
    proposal.edits.has(name) or plan.get(name) == (old plan).get(name)
  }

  for name, change in proposal.edits {
    match change {
      :place(activity) => plan[name] = activity
      :drop => _ = plan.swap_remove(name)
    }
  }
}

// `answers` are the replies to `plan`, in order of precedence.
pub fn merge(plan: Plan, answers: [Reply], step: Step) -> Merged {
  // Each proposal is applied unless it has a fit with no room, or a pin or an applied proposal of
  // higher precedence is in its way.
  claim result.rulings.size == answers.size
  claim every rank in 0..answers.size {
    is_fair(result.rulings[rank], answers, rank, plan, result.rulings[..rank], step)
  }

  // All of an applied proposal is in the new plan, and nothing else changes.
  claim leads_to(plan, result.rulings, result.plan)
  claim keeps_pins(plan, result.plan)

  var next = plan, rulings = List<Ruling>()
  for rank in 0..answers.size {
    invariant every earlier in rulings {
      if earlier is :applied(proposal) { is_carried_out(proposal, next) }
    }

    invariant every name: Text { is_edited(rulings, name) or next.get(name) == plan.get(name) }

    ruling = rule_on(answers, rank, plan, rulings, step)
    if ruling is :applied(proposal) { apply(edit next, proposal) }
    rulings.push(ruling)
  }

  Merged { plan: next, rulings }
}
