// Follows a plan from round to round, until it's accepted or comes around again.
import ./merging { Ruling }
import ./plans { Plan }
import ./replies { Reply }

// The ruling on each fixer's reply, in order of precedence.
pub type Round = List<Ruling>

// Rounds that lead from `plan` back to it. The first of them is round number `first_round`.
pub data Cycle { plan: Plan, first_round: Int, rounds: List<Round> }

pub type Ending = accepted(Plan) | deadlocked(Cycle)

pub type Negotiation {
  pub readonly plan: Plan,
  pub readonly rounds: List<Round> = [],
  // The text of each plan that the fixers have answered, with that round's index.
  seen: Map<Text, Size> = Map(),
}

pub fn Negotiation.new(take plan: Plan) -> Negotiation { Negotiation { plan } }

// Takes the replies to the current plan, in order of precedence. Returns none if there's a new plan
// to circulate.
pub fn Negotiation.hear(edit self, answers: [Reply]) -> Ending? {
  claim (result is some(:accepted(_))) == every answer in answers { answer is :approve }
  claim if result is some(:accepted(plan)) { identical(plan, old @plan) }
  claim result is some(:accepted(_)) or identical(@plan, merging.merge(old @plan, answers).plan)
  claim merging.keeps_pins(old @plan, @plan)

  merged = merging.merge(@plan, answers)
  @seen[plans.format(@plan)] = @rounds.size
  @rounds.push(merged.rulings)
  if answers.all(answer => answer is :approve) { return :accepted(copy @plan) }

  @plan = merged.plan
  index = try @seen.get(plans.format(@plan))
  :deadlocked(Cycle { plan: @plan, first_round: index + 1, rounds: @rounds[index..] })
}
