// These tests run the real main on a simulated machine.
import server/scenarios { CommandResult, run_command }

const day = "call 08:00 08:15 pinned\nrun 09:00 10:00 movable crew=ana\nlab 13:00 15:00 movable\n"

fn with_tool(scene: fn()) {
  scenarios.run(main, autostart: false, files: [("day", day)], scene)
}

fn refusal(exit_code: Int, message: Str) -> CommandResult {
  CommandResult { exit_code, stderr: "mediate: {message}\n" }
}

test "the plan comes from a file or from standard input" with scenarios {
  with_tool(() => {
    expect run_command("day") == CommandResult { stdout: day }
    expect run_command("", input: day) == CommandResult { stdout: day }
    expect run_command("-", input: "\u{feff}{day}") == CommandResult { stdout: day }
  })
}

test "a plan that can't be read is refused" with scenarios {
  with_tool(() => {
    expect run_command("night") == refusal(2, "night: no such file or folder")
    expect run_command("", input: [0xff]) == refusal(2, "-: it isn't UTF-8")
    expect run_command("", input: "run 10:00 09:00 movable")
      == refusal(2, "-: line 1: an activity has to end after it starts")
  })
}
