// The list of fixers, and running each as a process that's piped a plan.
import exec
import io
import tasks
import ./inputs { BadLine }
import ./plans { Plan }
import ./replies { Reply }

pub data Fixer { name: Text, command: Text }

// A line about each fixer that gave no usable reply, in order of precedence.
pub data Broken { complaints: List<Text> }

// How long a fixer's processes get to end by themselves before they're killed.
pub const grace = 1s

// How much a fixer may print to each stream in one round. A loop that prints would otherwise fill
// the memory within seconds.
const max_output_mib = 16

// Whether these are the fixers on these lines, one for each and in order.
spec fn are_listed(roster: [Fixer], lines: [Str]) -> Bool {
  entries = lines.filter(line => not inputs.is_blank_or_comment(line))
  roster.size == entries.size
    and every rank in 0..roster.size { parse_fixer(entries[rank]) == roster[rank] }
}

// Reads lines of the form `NAME: COMMAND`. The first has the highest precedence.
pub fn parse(text: Str) -> List<Fixer> {
  // With no fixers, any plan at all would be accepted.
  claim if succeeds { result.size > 0 }

  // A name stands for one fixer, so one's approval can't count as another's.
  claim if succeeds {
    every later in 0..result.size {
      every earlier in 0..later { result[earlier].name != result[later].name }
    }
  }

  // No line is skipped, and precedence is the order of the lines.
  claim if succeeds { are_listed(result, text.lines()) }

  var roster = List<Fixer>()
  lines = text.lines()
  inputs.check_line_ends(lines)
  for index, line in lines {
    invariant are_listed(roster, lines[..index])

    if inputs.is_blank_or_comment(line) { continue }
    number = index + 1
    fixer = parse_fixer(line) else fail BadLine { number, message: "expected NAME: COMMAND" }
    inputs.check_name(fixer.name) catch problem {
      fail BadLine { number, message: problem.message }
    }

    if roster.any(other => other.name == fixer.name) {
      fail BadLine { number, message: "there's already a fixer named {fixer.name}" }
    }

    roster.push(fixer)
  }

  if roster.is_empty() {
    fail BadLine { number: lines.size + 1, message: "no fixer is listed" }
  }

  roster
}

fn parse_fixer(line: Str) -> Fixer? {
  (label, some(command)) = line.cut(':') else return none
  if label.words().count() != 1 or command.is_blank() { return none }
  Fixer { name: label.trim(), command: command.trim() }
}

fn Fixer.run(self, plan_text: Str, timeout: Duration) -> exec.RunResult {
  // It runs this fixer's command once, on this text, and a complete result is that command's own.
  claim exec.run.calls.size == 1
  claim before exec.run(command, _, _, _, input, _) {
    identical(command, exec.any_program("/bin/sh", ["-c", "--", @command]))
      and input == plan_text.bytes
  }

  claim if result.complete { last exec.run returned outcome and outcome == result }

  // In a tree, nothing that the fixer started can outlive its turn and disturb a later round.
  options = exec.Start { group: :tree(grace), input_permit: exec.any_input() }
  command = exec.any_program("/bin/sh", ["-c", "--", @command])
  exec.run(command, options, timeout, max_output_mib << 20, input: plan_text.bytes) catch e {
    e.result
  }
}

data NoReply { why: Text }

fn why_unfinished(outcome: exec.RunResult) -> Text? {
  match outcome.status {
    :exited(0) if outcome.complete => none
    :exited(0) => "left a process running, so its reply may be incomplete"
    :exited(code) => "exited with code {code}"
    :killed(signal) => "was killed by signal {signal}"
    :timed_out => "ran out of time"
    :needs_terminal => "tried to use the terminal"
    :too_large => "printed more than {max_output_mib} MiB"
    :canceled => "was interrupted"
    :not_runnable => "couldn't be started"
    :failed(cause) => "couldn't be run: {cause}"
  }
}

spec fn is_approving(outcome: exec.RunResult) -> Bool {
  outcome.status is :exited(0)
    and outcome.complete
    and outcome.unchecked_output.utf8() is some(text)
    and replies.is_approval(text)
}

fn read_reply(plan: Plan, outcome: exec.RunResult) -> Reply {
  claim if succeeds { outcome.status is :exited(0) and outcome.complete }
  claim if succeeds { (result.verdict is :approve) == is_approving(outcome) }

  // The reply is what all of the output says, so the claims of replies.parse hold of it.
  claim if succeeds {
    outcome.unchecked_output.utf8() is some(printed)
      and replies.parse(plan, printed) returns reply
      and identical(reply, result)
  }

  if why_unfinished(outcome) is some(why) { fail NoReply { why } }
  text = outcome.unchecked_output.utf8() else fail NoReply { why: "gave a reply that isn't UTF-8" }
  replies.parse(plan, text) catch e { fail NoReply { why: "gave a bad reply: {e}" } }
}

// Whether this fixer was sent exactly these bytes, printed an approval and exited with 0.
pub spec fn has_approved(fixer: Fixer, plan_text: [u8]) -> Bool {
  any Fixer.run(asked, sent, _) returned outcome {
    asked == fixer and sent.bytes == plan_text and is_approving(outcome)
  }
}

// Runs all the fixers at once, and returns their replies in order of precedence.
pub fn ask_all(roster: [Fixer], plan: Plan, timeout: Duration = forever) -> List<Reply> {
  claim if succeeds { result.size == roster.size }

  // Each reply is read from what its own fixer printed about this plan, whenever that arrived.
  claim if succeeds {
    every rank in 0..roster.size {
      any Fixer.run(fixer, text, _) returned outcome {
        fixer == roster[rank]
          and text == plans.format(plan)
          and read_reply(plan, outcome) returns reply
          and identical(reply, result[rank])
      }
    }
  }

  claim if succeeds {
    every rank in 0..roster.size {
      if result[rank].verdict is :approve { has_approved(roster[rank], plans.format(plan).bytes) }
    }
  }

  claim if succeeds {
    every answer in result {
      if answer.verdict is :approve { replies.keeps_limits(plan, answer.limits) }
    }
  }

  // Nothing is looked at until every fixer has ended, not even a failure or a diagnostic. That's
  // what keeps the order of arrival out of all that this program prints.
  plan_text = plans.format(plan)
  outcomes = tasks.map(roster, fixer => fixer.run(plan_text, timeout))
  prove every rank in 0..roster.size {
    any Fixer.run(fixer, text, _) returned outcome {
      fixer == roster[rank] and text == plan_text and outcome == outcomes[rank]
    }
  }

  var answers = List<Reply>(), complaints = List<Text>()
  for rank, outcome in outcomes {
    invariant if complaints.is_empty() {
      every done in 0..rank {
        if answers.get(done)?.verdict is some(:approve) { is_approving(outcomes[done]) }
      }
    }

    invariant if complaints.is_empty() {
      answers.size == rank and every done in 0..rank {
        read_reply(plan, outcomes[done]) returns reply and identical(reply, answers[done])
      }
    }

    name = roster[rank].name
    for line in outcome.error.utf8_lossy().lines() { io.print_error("[{name}] {line}") }
    reply = read_reply(plan, outcome) catch e {
      complaints.push("{name} {e.why}")
      continue
    }

    answers.push(reply)
  }

  if not complaints.is_empty() { fail Broken { complaints } }
  answers
}
