// The list of fixers, and running each as a process that's piped a plan.
import exec
import io
import tasks
import ./plans { BadLine, Plan }
import ./replies { Reply }

pub data Fixer { name: Text, command: Text }

// A line about each fixer that gave no usable reply, in order of precedence.
pub data Broken { complaints: List<Text> }

// How long a fixer's processes get to end by themselves before they're killed.
pub const grace = 1s

// Reads lines of the form `NAME: COMMAND`. The first has the highest precedence.
pub fn parse(text: Str) -> List<Fixer> {
  // With no fixers, any plan at all would be accepted.
  claim if succeeds { result.size > 0 }

  var roster = List<Fixer>()
  lines = text.lines()
  for index, line in lines {
    if plans.is_blank_or_comment(line) { continue }
    number = index + 1
    fixer = parse_fixer(line) else fail BadLine { number, message: "expected NAME: COMMAND" }
    if roster.any(other => other.name == fixer.name) {
      fail BadLine { number, message: "there's already a fixer named {fixer.name}" }
    }

    roster.push(fixer)
  }

  if roster.is_empty() {
    fail BadLine { number: lines.size + 1, message: "no fixer is listed" }
  }

  roster
}

fn parse_fixer(line: Str) -> Fixer? {
  (label, some(command)) = line.cut(':') else return none
  if label.words().count() != 1 or command.is_blank() { return none }
  Fixer { name: label.trim(), command: command.trim() }
}

fn Fixer.run(self, plan_text: Str, timeout: Duration) -> exec.RunResult {
  // In a tree, nothing that the fixer started can outlive its turn and disturb a later round.
  options = exec.Start { group: :tree(grace), input_permit: exec.any_input() }
  command = exec.any_program("/bin/sh", ["-c", "--", @command])
  exec.run(command, options, timeout, input: plan_text.bytes) catch e { e.result }
}

data NoReply { why: Text }

fn why_unfinished(outcome: exec.RunResult) -> Text? {
  match outcome.status {
    :exited(0) if outcome.complete => none
    :exited(0) => "left a process running, so its reply may be incomplete"
    :exited(code) => "exited with code {code}"
    :killed(signal) => "was killed by signal {signal}"
    :timed_out => "ran out of time"
    :needs_terminal => "tried to use the terminal"
    :too_large => "printed too much"
    :canceled => "was interrupted"
    :not_runnable => "couldn't be started"
    :failed(cause) => "couldn't be run: {cause}"
  }
}

fn read_reply(plan: Plan, outcome: exec.RunResult) -> Reply {
  claim if succeeds { outcome.status is :exited(0) and outcome.complete }

  if why_unfinished(outcome) is some(why) { fail NoReply { why } }
  text = outcome.unchecked_output.utf8() else fail NoReply { why: "gave a reply that isn't UTF-8" }
  replies.parse(plan, text) catch e { fail NoReply { why: "gave a bad reply: {e}" } }
}

// Runs all the fixers at once, and returns their replies in order of precedence.
pub fn ask_all(roster: [Fixer], plan: Plan, timeout: Duration = forever) -> List<Reply> {
  claim if succeeds { result.size == roster.size }

  // Nothing is looked at until every fixer has ended, not even a failure or a diagnostic. That's
  // what keeps the order of arrival out of all that this program prints.
  plan_text = plans.format(plan)
  outcomes = tasks.map(roster, fixer => fixer.run(plan_text, timeout))

  var answers = List<Reply>(), complaints = List<Text>()
  for rank, outcome in outcomes {
    name = roster[rank].name
    for line in outcome.error.utf8_lossy().lines() { io.print_error("[{name}] {line}") }
    reply = read_reply(plan, outcome) catch e {
      complaints.push("{name} {e.why}")
      continue
    }

    answers.push(reply)
  }

  if not complaints.is_empty() { fail Broken { complaints } }
  answers
}
