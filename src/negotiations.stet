// Follows a plan from round to round, until it's accepted or comes around again.
import ./fitting { Step }
import ./merging { Ruling }
import ./plans { Plan }
import ./replies { Reply }

// The ruling on each fixer's reply, in order of precedence.
pub type Round = List<Ruling>

// Whether each round leads from one plan of `path` to the next.
pub spec fn is_path(path: [Plan], rounds: [Round]) -> Bool {
  path.size == rounds.size + 1 and every index in 0..rounds.size {
    merging.leads_to(path[index], rounds[index], path[index + 1])
  }
}

pub spec fn is_same_version(one: Plan, other: Plan) -> Bool {
  plans.format(one) == plans.format(other)
}

// Rounds that lead from `plan` back to it. The first of them is round number `first_round`.
pub type Cycle {
  pub readonly plan: Plan,
  pub readonly first_round: Int,
  pub readonly rounds: List<Round>,
  // The plan that each round began with, and then the one that the last round made.
  pub readonly path: ProofOnly<List<Plan>>,
}
  claim @rounds.size > 0
    and is_path(@path, @rounds)
    and identical(@path[@rounds.size], @plan)
    and is_same_version(@path[0], @plan)

pub type Ending = accepted(Plan) | deadlocked(Cycle)

pub type Negotiation {
  pub readonly plan: Plan,
  pub readonly rounds: List<Round> = [],
  // The plan that each round began with, and then the current one.
  pub readonly path: ProofOnly<List<Plan>>,
  // The text of each plan that the fixers have answered, with that round's index.
  seen: Map<Text, Size> = Map(),
}
  claim is_path(@path, @rounds) and identical(@path[@rounds.size], @plan)
  claim every index in 0..@rounds.size { @seen.has(plans.format(@path[index])) }
  claim every text, index in @seen { index < @rounds.size and plans.format(@path[index]) == text }

pub fn Negotiation.new(take plan: Plan) -> Negotiation {
  Negotiation { plan, path: proof_only([plan]) }
}

// Takes the replies to the current plan, in order of precedence. Returns none if there's a new plan
// to circulate.
pub fn Negotiation.hear(edit self, answers: [Reply], step: Step) -> Ending? {
  claim (result is some(:accepted(_))) == every answer in answers { answer.verdict is :approve }
  claim if result is some(:accepted(plan)) { identical(plan, old @plan) }
  claim result is some(:accepted(_))
    or identical(@plan, merging.merge(old @plan, answers, step).plan)
  claim merging.keeps_pins(old @plan, @plan)

  claim identical(@path, old @path + [@plan])
  claim identical(@rounds, old @rounds + [merging.merge(old @plan, answers, step).rulings])

  // It goes on just when the new plan is a version that the fixers haven't answered.
  claim if result is none {
    every earlier in old @path { not is_same_version(earlier, @plan) }
  }

  claim if result is some(:deadlocked(cycle)) {
    1 <= cycle.first_round <= @rounds.size
      and identical(cycle.plan, @plan)
      and identical(cycle.path, @path[cycle.first_round - 1..])
      and identical(cycle.rounds, @rounds[cycle.first_round - 1..])
  }

  merged = merging.merge(@plan, answers, step)
  @seen[plans.format(@plan)] = @rounds.size
  @rounds.push(merged.rulings)
  if answers.all(answer => answer.verdict is :approve) {
    @path = proof_only(@path + [@plan])
    return :accepted(copy @plan)
  }

  @plan = merged.plan
  @path = proof_only(@path + [@plan])
  index = try @seen.get(plans.format(@plan))
  :deadlocked(Cycle {
    plan: @plan,
    first_round: index + 1,
    rounds: @rounds[index..],
    path: proof_only(@path[index..]),
  })
}
