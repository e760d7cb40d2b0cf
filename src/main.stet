// mediate [--timeout DURATION] [--max-rounds N] [--step MINUTES] FIXERS [PLAN]
//
// Circulates a day plan among the fixers. Only an accepted plan goes to standard output.
import cli
import io
import sockets
import ./accounts { Account }
import ./fitting { Step }
import ./fixers { Fixer }
import ./inputs { BadLine }
import ./merging
import ./negotiations { Negotiation, Round }
import ./plans { Plan }
import ./replies

// Whatever is printed was sent, byte for byte, to every fixer in the list, and each approved it.
claim before io.write_stdout(bytes) {
  last fixers.parse returned roster
    and roster.size > 0
    and every fixer in roster { fixers.has_approved(fixer, bytes) }
}

// The list of fixers and the plan are each parsed from all that was read.
claim before fixers.parse(text) {
  last io.Reader.read_all returned bytes and text.bytes == bytes
}

claim before plans.parse(text) {
  last io.Reader.read_all returned bytes and text.bytes == bytes
}

// Nothing else goes to standard output, apart from the text of --help.
claim never uses Stdout except [io.write_stdout, cli.read, cli.report]

// Circulates a day plan among fixing commands, and prints it once all of them approve.
data Options {
  fixers: cli.File,         // a line of NAME: COMMAND for each fixer, highest precedence first
  plan: cli.FileOrDash?,    // the day plan (default: standard input)
  timeout: Timeout?,        // how long a fixer may take over one reply, such as 30s
  max_rounds: RoundCount?,  // give up after this many rounds
  step: Step = 1,           // round the start that a fit finds to a multiple of this
}

Options is cli.Cli {
  fixers as "FIXERS", plan as "PLAN", timeout as "--timeout DURATION", step as "--step MINUTES"
}

type Timeout = Duration where it > 0s, "must be more than 0s"
type RoundCount = Int where it >= 1

table Exit      | code: u8 {
  deadlocked    | 1
  bad_input     | 2
  broken_fixer  | 3
  out_of_rounds | 4
  output_lost   | 5
}

// Why a run ends without printing a plan. Any account is told after the message.
data Failure { exit: Exit, message: Text, account: Account? = none }

fn read_input<T: Owned>(file: Path?, name: Str, parse: fn(Str) -> T fails BadLine) -> T {
  bytes = io.reader_or_stdin(file).read_all() catch e {
    fail Failure { exit: :bad_input, message: "{e.unquoted()}" }
  }

  text = bytes.utf8() else fail Failure { exit: :bad_input, message: "{name}: it isn't UTF-8" }
  parse(text) catch e { fail Failure { exit: :bad_input, message: "{name}: {e}" } }
}

// Whether the fixers have answered this version.
spec fn was_circulated(plan: Plan) -> Bool {
  any fixers.ask_all(_, earlier, _) returned _ { negotiations.is_same_version(earlier, plan) }
}

// Whether this is the plan that the latest round's replies make.
spec fn is_next(plan: Plan, step: Step) -> Bool {
  last fixers.ask_all(_, given, _) returned answers
    and identical(plan, merging.merge(given, answers, step).plan)
}

// Whether the fixers answered `plan`, and these were the rulings on their replies.
spec fn took_place(plan: Plan, round: Round, step: Step) -> Bool {
  any fixers.ask_all(_, given, _) returned answers {
    identical(given, plan) and identical(round, merging.merge(given, answers, step).rulings)
  }
}

// Returns the accepted plan.
fn circulate(roster: [Fixer], first_plan: Plan, options: Options) -> Plan {
  // Every fixer approved this exact version.
  claim if succeeds {
    last fixers.ask_all(asked, plan, _) returned answers
      and asked == roster
      and identical(plan, result)
      and answers.size == roster.size
      and every answer in answers { answer.verdict is :approve }
  }

  claim if succeeds {
    every fixer in roster { fixers.has_approved(fixer, plans.format(result).bytes) }
  }

  // It breaks no limit that a fixer gave in approving it.
  claim if succeeds {
    last fixers.ask_all returned answers
      and every answer in answers { replies.keeps_limits(result, answer.limits) }
  }

  // No plan has a pinned activity out of place, not even one that only the fixers see.
  claim before fixers.ask_all(_, plan, _) { merging.keeps_pins(first_plan, plan) }
  claim if succeeds { merging.keeps_pins(first_plan, result) }

  // The fixers get the planner's plan, and then what each round makes of it, but no version twice.
  claim before fixers.ask_all(_, plan, _) {
    if fixers.ask_all called { is_next(plan, options.step) } else { identical(plan, first_plan) }
  }

  claim before fixers.ask_all(_, plan, _) { not was_circulated(plan) }

  // An account is only given of rounds that took place, up to one that brought back an earlier
  // plan.
  claim if fails Failure { account: some(Account { cycle, .. }), .. } {
    is_next(cycle.plan, options.step)
      and was_circulated(cycle.plan)
      and cycle.first_round + cycle.rounds.size - 1 == fixers.ask_all.calls.size
      and every index in 0..cycle.rounds.size {
        took_place(cycle.path[index], cycle.rounds[index], options.step)
      }
  }

  // Each fixer goes by its own name in the account.
  claim if fails Failure { account: some(Account { fixer_names, .. }), .. } {
    fixer_names.size == roster.size
      and every rank in 0..roster.size { fixer_names[rank] == roster[rank].name }
  }

  // The run ends without a plan for just these three reasons.
  claim if fails Failure { exit, message, account } {
    match exit {
      :deadlocked => account is some(told) and message == accounts.summary(told.cycle)
      :broken_fixer => fixers.ask_all failed _
      :out_of_rounds => options.max_rounds is some(limit) and fixers.ask_all.calls.size == limit
      :bad_input | :output_lost => false
    }
  }

  // Once all have approved a plan, it's accepted.
  claim if fails {
    every fixers.ask_all(_, _, _) returned answers {
      any answer in answers { answer.verdict is not :approve }
    }
  }

  fixer_names = roster.map(fixer => fixer.name)
  var negotiation = Negotiation(first_plan)
  loop {
    invariant fixers.ask_all.calls.size == negotiation.rounds.size

    invariant every index in 0..negotiation.rounds.size {
      took_place(negotiation.path[index], negotiation.rounds[index], options.step)
    }

    invariant every fixers.ask_all(_, given, _) returned _ {
      any index in 0..negotiation.rounds.size { identical(given, negotiation.path[index]) }
    }

    round = negotiation.rounds.size + 1
    answers = fixers.ask_all(roster, negotiation.plan, options.timeout else forever) catch e {
      fail Failure { exit: :broken_fixer, message: "round {round}: {e.complaints.join("; ")}" }
    }

    match negotiation.hear(answers, options.step) {
      none => {}
      some(:accepted(plan)) => return plan
      some(:deadlocked(cycle)) => fail Failure {
        exit: :deadlocked,
        message: accounts.summary(cycle),
        account: Account { cycle, fixer_names },
      }
    }

    if round == options.max_rounds {
      message = accounts.describe_giving_up(round, answers, fixer_names)
      fail Failure { exit: :out_of_rounds, message }
    }
  }
}

fn run(options: Options) {
  // The rounds begin with the planner's plan, so its pins are the ones that are kept.
  claim before circulate(_, plan, _) {
    last plans.parse returned parsed and identical(plan, parsed)
  }

  // What's printed is the accepted plan.
  claim before io.write_stdout(bytes) {
    last circulate returned agreed and bytes == plans.format(agreed).bytes
  }

  roster = read_input(options.fixers.path(), options.fixers.text(), fixers.parse)
  plan = read_input(options.plan?.path(), options.plan?.text() else "-", plans.parse)

  // A signal cancels the round, which gives its fixers a chance to clean up.
  (accepted, received) = sockets.until_signal([:int, :term, :hup], fixers.grace * 5, () => {
    circulate(roster, plan, options)
  })

  if received is some(signal) { Signals.exit_with_signal(signal) }
  io.write_stdout(plans.format(accepted)) catch e {
    fail Failure { exit: :output_lost, message: "the plan wasn't written in full: {e}" }
  }
}

fn main() -> u8 {
  options = cli.read<Options>("mediate") catch e { return cli.report(e) }
  run(options) catch failure {
    io.print_error("mediate: {failure.message}")
    if failure.account is some(account) { account.tell(line => io.print_error(line)) }
    return failure.exit.code
  }

  0
}
