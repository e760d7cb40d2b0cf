// mediate [PLAN]
//
// Reads a day plan, and prints it as the fixers will see it.
import cli
import io
import ./plans

// Checks a day plan.
data Options {
  plan: cli.FileOrDash?,  // the day plan (default: standard input)
}

Options is cli.Cli { plan as "PLAN" }

table Exit    | code: u8 {
  bad_input   | 2
  output_lost | 5
}

// Why a run ends without printing a plan.
data Failure { exit: Exit, message: Text }

fn read_input<T: Owned>(file: Path?, name: Str, parse: fn(Str) -> T fails plans.BadLine) -> T {
  bytes = io.reader_or_stdin(file).read_all() catch e {
    fail Failure { exit: :bad_input, message: "{e.unquoted()}" }
  }

  text = bytes.utf8() else fail Failure { exit: :bad_input, message: "{name}: it isn't UTF-8" }

  // Some editors begin a file with a byte-order mark, which would join the first name.
  parse(text.trim_prefix("\u{feff}")) catch e {
    fail Failure { exit: :bad_input, message: "{name}: {e}" }
  }
}

fn run(options: Options) {
  plan = read_input(options.plan?.path(), options.plan?.text() else "-", plans.parse)
  io.write_stdout(plans.format(plan)) catch e {
    fail Failure { exit: :output_lost, message: "the plan wasn't written in full: {e}" }
  }
}

fn main() -> u8 {
  options = cli.read<Options>("mediate") catch e { return cli.report(e) }
  run(options) catch failure {
    io.print_error("mediate: {failure.message}")
    return failure.exit.code
  }

  0
}
