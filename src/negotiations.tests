import ./replies

const day = "call 08:00 08:15 pinned\nlab 09:00 11:00 movable\nrun 09:00 10:00 movable\n"

// Plays the replies that each round lists, in order of precedence, and returns how the last round
// ended. No earlier one may end the negotiation.
pub fn play(plan: Str, rounds: [[Str]]) -> Ending? {
  var negotiation = Negotiation(plans.parse(plan)), ending: Ending? = none
  for texts in rounds {
    expect ending is none
    ending = negotiation.hear(texts.map(text => replies.parse(negotiation.plan, text)), step: 1)
  }

  ending
}

fn outcome_of(rounds: [[Str]]) -> Text {
  match play(day, rounds) {
    none => "unfinished"
    some(:accepted(plan)) => plans.format(plan)
    some(:deadlocked(cycle)) => "a cycle of {cycle.rounds.size} from round {cycle.first_round}"
  }
}

test "a plan that everyone approves is accepted as it is" {
  expect outcome_of([["approve", "approve"]]) == day
}

test "an approval doesn't carry over to the next version" {
  expect outcome_of([
    ["approve", "move run 11:00\npropose"],
    ["move lab 16:00\npropose", "approve"],
  ]) == "unfinished"
}

test "a changed plan is accepted once everyone has seen it" {
  expect outcome_of([["approve", "drop lab\npropose"], ["approve", "approve"]])
    == "call 08:00 08:15 pinned\nrun 09:00 10:00 movable\n"
}

test "a cycle leaves out the rounds that led up to it" {
  expect outcome_of([
    ["move run 11:00\npropose"],
    ["move run 12:00\npropose"],
    ["move run 11:00\npropose"],
  ]) == "a cycle of 2 from round 2"
}

test "dropping an activity and adding it back gives the same plan" {
  expect outcome_of([["drop run\npropose"], ["add run 09:00 10:00\npropose"]])
    == "a cycle of 2 from round 1"
}

test "a proposal that changes nothing isn't an approval" {
  proposal = each("move run 09:00\npropose", "move call 07:00\npropose")
  expect outcome_of([["approve", proposal]]) == "a cycle of 1 from round 1"
}
