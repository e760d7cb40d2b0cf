// Runs the real main on a simulated machine. The tests here are of its command line and its inputs,
// and those in runs/ share the helpers.
import tasks
import server/scenarios { CommandResult, run_command, write_file }

pub const day =
  "call 08:00 08:15 pinned\nrun 09:00 10:00 movable crew=ana\nlab 13:00 15:00 movable\n"

pub const lab = "lab 09:00 10:00 movable"

// Stands in for /bin/sh. A command is `SECONDS | TEXT > REPLY | TEXT > REPLY …`. After that many
// seconds it gives the first reply whose text is in the plan, with a line for each `;`, or
// approves.
fn fake_shell() -> u8 {
  command = Env.args().last() else panic("the shell is given a command")
  parts = command.split_text(" | ").list()
  plan = (io.read_stdin() catch _ { return 1 }).utf8_lossy()
  seconds = parts[0].to_int() else {
    io.print_error("no such command")
    return 127
  }

  _ = tasks.sleep(seconds * 1s)
  rule = parts[1..].first_where(part => plan.contains(part.cut_text(" > ").0))
  Console.print((rule?.cut_text(" > ").1 else "approve").replace(";", "\n"))
  0
}

// Plays a scene on a simulated machine that has the real main, and `shell` in place of /bin/sh.
pub fn with_shell(shell: concurrent fn() -> u8, scene: fn()) {
  scenarios.run(main, autostart: false, other_programs: _ => shell(), scene)
}

// Plays a scene in a folder that has `day` in the file day, and these lines in the file fixers.
pub fn with_fixers(lines: [Str], scene: fn()) {
  roster = lines.join("\n")
  with_shell(fake_shell, () => {
    write_file("day", day)
    write_file("fixers", roster)
    scene()
  })
}

pub fn accepting(lines: [Str]) -> CommandResult {
  CommandResult { stdout: lines.join("\n") + "\n" }
}

pub fn refusal(exit_code: Int, message: Str) -> CommandResult {
  CommandResult { exit_code, stderr: "mediate: {message}\n" }
}

test "the plan comes from a file or from standard input" with scenarios {
  with_fixers(["power: 1"], () => {
    expect run_command("fixers day") == CommandResult { stdout: day }
    expect run_command("fixers", input: day) == CommandResult { stdout: day }
    expect run_command("fixers -", input: "\u{feff}{day}") == CommandResult { stdout: day }
  })
}

test "a plan is printed tidily, however it and the list of fixers were written" with scenarios {
  input = "\u{feff}# Tuesday\r\nlab   09:00 11:00 movable  crew=ana\r\n\r\n"
    + "nap 14:00 14:30 movable\r\ncall 08:00 08:15 pinned # no comment\r\nZed 08:00 08:15 movable"
  a = "a: 1 | nap > move lab 10:15 10:45; drop nap; propose"
  with_fixers(["# Highest first\r", "\r", a], () => {
    write_file("untidy", input)
    expect run_command("fixers untidy") == accepting([
      "Zed 08:00 08:15 movable",
      "call 08:00 08:15 pinned # no comment",
      "lab 10:15 10:45 movable crew=ana",
    ])
  })
}

test "input that can't be read is refused" with scenarios {
  with_fixers(["power: 1"], () => {
    expect run_command("fixers night") == refusal(2, "night: no such file or folder")
    expect run_command("fixers", input: [0xff]) == refusal(2, "-: it isn't UTF-8")
    expect run_command("fixers", input: "run 10:00 09:00 movable")
      == refusal(2, "-: line 1: an activity has to end after it starts")
    expect run_command("fixers", input: "{lab}\nlab 11:00 12:00 pinned\n")
      == refusal(2, "-: line 2: the plan already has an activity of that name")
    expect run_command("day fixers") == refusal(2, "day: line 1: expected NAME: COMMAND")
  })
}

const lone_cr = "a line has to end with LF or CR LF, and not with CR alone"

test "a plan whose lines end with CR alone isn't taken for an empty day" with scenarios {
  with_fixers(["power: 1"], () => {
    expect run_command("fixers", input: "# Tuesday\n{day}".replace("\n", "\r"))
      == refusal(2, "-: line 1: {lone_cr}")
  })
}

test "a list whose lines end with CR alone doesn't lose its second fixer" with scenarios {
  with_fixers(["power: 1 | night > approve\rcomms: missing"], () => {
    expect run_command("fixers day") == refusal(2, "fixers: line 1: {lone_cr}")
  })
}

test "a step is a whole number from 1 to 60" with scenarios {
  with_fixers(["a: 1"], () => {
    expect run_command("--step 60 fixers day") == CommandResult { stdout: day }
    for wrong in ["61", "0", "-15", "7.5", "15m", "99999999999999999999", ""] {
      outcome = run_command("fixers day --step {wrong}")
      expect (outcome.exit_code, outcome.stdout) == (2, "")
      expect outcome.stderr.lines()[0].contains("--step")
    }
  })
}
