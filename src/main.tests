// These tests run the real main on a simulated machine.
import tasks
import unix { SignalKind }
import server/scenarios { CommandResult, run_command, start_command, write_file }

const day = "call 08:00 08:15 pinned\nrun 09:00 10:00 movable crew=ana\nlab 13:00 15:00 movable\n"

// Stands in for /bin/sh. A command is `SECONDS | TEXT > REPLY | TEXT > REPLY …`. After that many
// seconds it gives the first reply whose text is in the plan, with a line for each `;`, or
// approves.
fn fake_shell() -> u8 {
  command = Env.args().last() else panic("the shell is given a command")
  parts = command.split_text(" | ").list()
  plan = (io.read_stdin() catch _ { return 1 }).utf8_lossy()
  seconds = parts[0].to_int() else {
    io.print_error("no such command")
    return 127
  }

  _ = tasks.sleep(seconds * 1s)
  rule = parts[1..].first_where(part => plan.contains(part.cut_text(" > ").0))
  Console.print((rule?.cut_text(" > ").1 else "approve").replace(";", "\n"))
  0
}

// Plays a scene on a simulated machine that has the real main, and `shell` in place of /bin/sh.
pub fn with_shell(shell: concurrent fn() -> u8, scene: fn()) {
  scenarios.run(main, autostart: false, other_programs: _ => shell(), scene)
}

fn with_fixers(lines: [Str], scene: fn()) {
  roster = lines.join("\n")
  with_shell(fake_shell, () => {
    write_file("day", day)
    write_file("fixers", roster)
    scene()
  })
}

fn refusal(exit_code: Int, message: Str) -> CommandResult {
  CommandResult { exit_code, stderr: "mediate: {message}\n" }
}

test "the plan comes from a file or from standard input" with scenarios {
  with_fixers(["power: 1"], () => {
    expect run_command("fixers day") == CommandResult { stdout: day }
    expect run_command("fixers", input: day) == CommandResult { stdout: day }
    expect run_command("fixers -", input: "\u{feff}{day}") == CommandResult { stdout: day }
  })
}

test "input that can't be read is refused" with scenarios {
  with_fixers(["power: 1"], () => {
    expect run_command("fixers night") == refusal(2, "night: no such file or folder")
    expect run_command("fixers", input: [0xff]) == refusal(2, "-: it isn't UTF-8")
    expect run_command("fixers", input: "run 10:00 09:00 movable")
      == refusal(2, "-: line 1: an activity has to end after it starts")
    expect run_command("day fixers") == refusal(2, "day: line 1: expected NAME: COMMAND")
  })
}

const lone_cr = "a line has to end with LF or CR LF, and not with CR alone"

test "a plan whose lines end with CR alone isn't taken for an empty day" with scenarios {
  with_fixers(["power: 1"], () => {
    expect run_command("fixers", input: "# Tuesday\n{day}".replace("\n", "\r"))
      == refusal(2, "-: line 1: {lone_cr}")
  })
}

test "a list whose lines end with CR alone doesn't lose its second fixer" with scenarios {
  with_fixers(["power: 1 | night > approve\rcomms: missing"], () => {
    expect run_command("fixers day") == refusal(2, "fixers: line 1: {lone_cr}")
  })
}

const power = "power: 2 | run 09:00 > move run 11:00; propose in shadow"
const comms = "comms: 1 | lab 16:00 > approve | run 11:00 > move lab 16:00; propose"
const exercise = "exercise: 3 | run 11:00 > move run 09:00; propose too near lunch"

const agreed =
  "call 08:00 08:15 pinned\nrun 11:00 12:00 movable crew=ana\nlab 16:00 18:00 movable\n"

test "a fixer that approved an earlier version still gets its say" with scenarios {
  with_fixers([power, comms], () => {
    expect run_command("fixers day") == CommandResult { stdout: agreed }
  })
}

test "a fight gives an account and no plan" with scenarios {
  account = """
    no agreement: round 4 brought back the plan that round 3 began with
    power and exercise keep undoing each other's changes to run:
      round 3: power moves it from 09:00-10:00 to 11:00-12:00 (in shadow)
      round 4: exercise moves it from 11:00-12:00 to 09:00-10:00 (too near lunch)
    """
  with_fixers([comms, power, exercise], () => {
    expect run_command("fixers day") == refusal(1, account)
  })
}

test "an account names twenty activities after the first three, and counts the rest"
    with scenarios {
  (count, ending) = each((23, " and t23"), (24, ", t23 and 1 more"), (30, ", t23 and 7 more"))
  names = List.filled_by(count, index => "t{(index + 1).zero_pad(2)}")
  later = names.map(name => "move {name} 11:00; ").join("")
  sooner = later.replace("11:00", "09:00")
  input = names.map(name => "{name} 09:00 10:00 movable\n").join("")
  with_fixers(
    ["power: 1 | 09:00 > {later}propose no power", "exercise: 1 | 11:00 > {sooner}propose"],
    () => {
      outcome = run_command("fixers", input: input)
      expect (outcome.exit_code, outcome.stdout) == (1, "")
      expect outcome.stderr.lines()[10..]
        == ["and the same goes for {names[3..22].join(", ")}{ending}"]
    },
  )
}

test "an activity that a fixer adds as pinned is never moved" with scenarios {
  docking = "docking: 1 | dock > approve | call > add dock 16:00 17:00 pinned; propose"
  with_fixers([docking, "power: 1 | dock 16:00 > move dock 20:00; propose"], () => {
    expect run_command("fixers day") == refusal(
      3,
      "round 1: docking gave a bad reply: line 1: only the planner can pin an activity: add dock 16:00 17:00 pinned",
    )
  })
}

const lab = "lab 09:00 10:00 movable"

test "an added activity says movable once" with scenarios {
  a = "a: 1 | dock > approve | lab > add dock 16:00 17:00 movable crew=ana;"
    + "add nap 14:00 14:30 movable; propose"
  with_fixers([a], () => {
    expect run_command("fixers", input: lab)
      == accepting([lab, "nap 14:00 14:30 movable", "dock 16:00 17:00 movable crew=ana"])
  })
}

test "two additions that differ only in saying movable don't conflict" with scenarios {
  a = "a: 1 | dock > approve | lab > add dock 16:00 17:00 crew=ana; propose"
  b = "b: 1 | dock > approve | lab > add dock 16:00 17:00 movable crew=ana; move lab 11:00; propose"
  with_fixers([a, b], () => {
    expect run_command("fixers", input: lab)
      == accepting(["lab 11:00 12:00 movable", "dock 16:00 17:00 movable crew=ana"])
  })
}

test "a later movable or pinned in an addition is an ordinary word" with scenarios {
  a = "a: 1 | dock > approve | lab > add dock 16:00 17:00 movable movable;"
    + "add nap 14:00 14:30 movable pinned; add gym 18:00 19:00 crew=ana movable; propose"
  with_fixers([a], () => {
    expect run_command("fixers", input: lab) == accepting([
      lab,
      "nap 14:00 14:30 movable pinned",
      "dock 16:00 17:00 movable movable",
      "gym 18:00 19:00 movable crew=ana movable",
    ])
  })
}

test "a later movable doesn't excuse adding an activity as pinned" with scenarios {
  with_fixers(["a: 1 | lab > add dock 16:00 17:00 pinned movable; propose"], () => {
    expect run_command("fixers", input: lab) == refusal(
      3,
      "round 1: a gave a bad reply: line 1: only the planner can pin an activity: add dock 16:00 17:00 pinned movable",
    )
  })
}

test "a broken fixer stops the run, and its diagnostics are passed on" with scenarios {
  stderr = "[comms] no such command\nmediate: round 1: comms exited with code 127\n"
  with_fixers(["power: 1", "comms: missing"], () => {
    expect run_command("fixers day") == CommandResult { exit_code: 3, stderr }
  })
}

test "a fixer has all the time it needs, unless there's a timeout" with scenarios {
  with_fixers(["power: 1", "comms: 40"], () => {
    expect run_command("fixers day") == CommandResult { stdout: day }
    expect run_command("--timeout 30s fixers day") == refusal(3, "round 1: comms ran out of time")
    expect run_command("--timeout 0s fixers day").exit_code == 2
  })
}

test "the timeout starts again in each round" with scenarios {
  with_fixers([power, comms], () => {
    expect run_command("--timeout 3s fixers day") == CommandResult { stdout: agreed }
  })
}

test "a signal in any round ends the run without a plan" with scenarios {
  (signal, round) = (each(SignalKind.int, :term, :hup), each(1, 2, 3))
  with_fixers([power, comms], () => {
    // Each round takes two seconds, and comms has replied after the first.
    process = start_command("fixers day")
    _ = tasks.sleep(round * 2s - 500ms)
    process.signal(signal)
    expect process.wait_for_exit(2s) == 128 + signal.number
    expect process.stdout() == ""
    expect process.stderr() == "mediate: round {round}: power was interrupted\n"
  })
}

test "the last round that's allowed can still accept the plan" with scenarios {
  with_fixers([power, comms], () => {
    expect run_command("--max-rounds 3 fixers day") == CommandResult { stdout: agreed }
    expect run_command("--max-rounds 2 fixers day")
      == refusal(4, "gave up after round 2, with comms still objecting")
    expect run_command("--max-rounds 0 fixers day").exit_code == 2
  })
}

fn accepting(lines: [Str]) -> CommandResult { CommandResult { stdout: lines.join("\n") + "\n" } }

test "a fit keeps a limit that another fixer gave in approving" with scenarios {
  arrays = "power: 1 | treadmill 09:30 > avoid treadmill 00:00 11:00; fit treadmill; propose parked"
    + " | treadmill > avoid treadmill 00:00 11:00; approve"
  meals = "exercise: 1 | treadmill 11:00 > avoid treadmill 10:30 12:00; fit treadmill; propose"
    + " | treadmill > avoid treadmill 10:30 12:00; approve"
  input = "treadmill 09:30 10:30 movable crew=ana\nbrunch 10:30 11:00 pinned kind=meal\n"
  with_fixers([arrays, meals], () => {
    expect run_command("--max-rounds 2 fixers", input: input) == accepting([
      "brunch 10:30 11:00 pinned kind=meal",
      "treadmill 12:00 13:00 movable crew=ana",
    ])
  })
}

test "one reply fits several activities, with its limits in any order" with scenarios {
  fixer = "a: 1 | tie 10:00 > fit tie; avoid tie 10:00 11:00; avoid dawn 00:29 01:00; fit dawn;"
    + "avoid dusk 00:00 23:30; fit dusk; avoid gap 11:00 13:00; avoid gap 12:30 14:01;"
    + "avoid gap 15:00 16:07; avoid gap 17:07 24:00; fit gap; fit stay; propose"
  input = """
    tie 10:00 11:00 movable
    dawn 00:10 00:40 movable
    dusk 20:00 20:30 movable
    gap 14:00 15:00 movable
    stay 05:00 06:00 movable
    """
  with_fixers([fixer], () => {
    expect run_command("fixers", input: input) == accepting([
      "dawn 01:00 01:30 movable",
      "stay 05:00 06:00 movable",
      "tie 09:00 10:00 movable",
      "gap 16:07 17:07 movable",
      "dusk 23:30 24:00 movable",
    ])
  })
}

test "a fit passes over a lower fixer that leaves no time, and heeds the next" with scenarios {
  a = "a: 1 | lab 09:00 > avoid lab 00:00 11:00; fit lab; propose | lab > avoid lab 00:00 11:00; approve"
  b = "b: 1 | purge > avoid lab 11:00 13:00; avoid lab 13:00 24:00; drop purge; propose"
  c = "c: 1 | lab > avoid lab 11:00 12:07; approve"
  input = "lab 09:00 10:00 movable\npurge 11:00 24:00 movable\n"
  with_fixers([a, b, c], () => {
    expect run_command("--max-rounds 2 fixers", input: input)
      == accepting(["lab 12:07 13:07 movable"])
  })
}

test "the limits of a proposal that's left out still count" with scenarios {
  a = "a: 1 | lab 09:00 > avoid lab 10:00 12:00; avoid nap 00:00 24:00; fit nap; move call 20:00; propose"
  b = "b: 1 | lab 09:00 > avoid lab 00:00 10:00; fit lab; propose"
  rest = "nap 14:00 14:30 movable\ncall 16:00 16:20 movable"
  with_fixers([a, b], () => {
    expect run_command("fixers", input: "lab 09:00 10:00 movable\n{rest}")
      == accepting(["lab 12:00 13:00 movable", rest])
  })
}

test "a limit blocks no move, and lasts for its round only" with scenarios {
  a = "a: 1 | lab 09:00 > avoid lab 13:00 18:00; approve"
  b = "b: 1 | lab 09:00 > move lab 14:00; propose"
  c = "c: 1 | lab 09:00 > avoid lab 00:00 10:00; fit lab; drop nap; propose"
    + " | lab 14:00 > avoid lab 14:00 14:30; fit lab; propose"
  with_fixers([a, b, c], () => {
    expect run_command("fixers", input: "lab 09:00 10:00 movable\nnap 20:00 20:30 movable\n")
      == accepting(["lab 14:30 15:30 movable", "nap 20:00 20:30 movable"])
  })
}

const standstill = "no agreement: round 1 left the plan as it was"

test "a fit with no room is told in the account" with scenarios {
  window = "comms: 1 | lab > avoid lab 12:00 24:00; approve"
  arrays = "power: 1 | lab > avoid lab 00:00 11:01; fit lab; propose the arrays are parked"
  objection = "power objects (the arrays are parked), but there's no room for lab:"
    + " comms rules out 12:00-24:00; power rules out 00:00-11:01"
  with_fixers([window, arrays], () => {
    expect run_command("fixers", input: "lab 09:00 10:00 movable\n")
      == refusal(1, "{standstill}\n{objection}")
  })
}

test "a fit doesn't move a pinned activity" with scenarios {
  with_fixers(["power: 1 | briefing > avoid briefing 00:00 11:00; fit briefing; propose"], () => {
    expect run_command("fixers", input: "briefing 07:30 07:45 pinned\n")
      == refusal(1, "{standstill}\npower objects, but briefing is pinned")
  })
}

test "a plan isn't accepted by an approval whose own limit it breaks" with scenarios {
  with_fixers(["power: 1 | lab > avoid lab 09:59 11:00; approve"], () => {
    expect run_command("fixers", input: "lab 09:00 10:00 movable\n") == refusal(
      3,
      "round 1: power gave a bad reply: line 2: the plan breaks this reply's limit on lab, 09:59-11:00: approve",
    )
  })
}

test "a fit is rounded to the nearest mark, and a step of 1 changes nothing" with scenarios {
  fixer = "a: 1 | lab 09:00 > avoid lab 00:00 12:08; fit lab; avoid nap 14:05 18:00; fit nap;"
    + "avoid gym 00:00 11:00; fit gym; propose"
  input = "lab 09:00 09:50 movable crew=ana\nnap 14:00 14:30 movable\ngym 08:00 09:00 movable\n"
  gym = "gym 11:00 12:00 movable"
  with_fixers([fixer], () => {
    expect run_command("--step 15 fixers", input: input)
      == accepting([gym, "lab 12:15 13:05 movable crew=ana", "nap 13:30 14:00 movable"])

    unrounded = accepting([gym, "lab 12:08 12:58 movable crew=ana", "nap 13:35 14:05 movable"])
    expect run_command("--step 1 fixers", input: input) == unrounded
    expect run_command("fixers", input: input) == unrounded
  })
}

test "marks are counted from 00:00, and the earlier of two wins" with scenarios {
  fixer =
    "a: 1 | lab 09:00 > avoid lab 00:00 12:10; fit lab; avoid nap 14:15 18:00; fit nap; propose"
  input = "lab 09:00 09:30 movable\nnap 14:00 14:30 movable\n"
  with_fixers([fixer], () => {
    expect run_command("--step 50 fixers", input: input)
      == accepting(["lab 12:30 13:00 movable", "nap 13:20 13:50 movable"])
  })
}

test "an activity that would end after 24:00 takes the mark before" with scenarios {
  with_fixers(["a: 1 | log 23:40 > avoid log 23:59 24:00; fit log; propose"], () => {
    expect run_command("--step 15 fixers", input: "log 23:40 24:00 movable\n")
      == accepting(["log 23:30 23:50 movable"])
  })
}

test "only a fit that moves an activity is rounded" with scenarios {
  fixer = "a: 1 | lab 09:00 > move lab 10:07; add dock 16:02 16:41 crew=ben; fit stay; propose"
  input = """
    lab 09:00 10:00 movable
    stay 05:07 06:00 movable
    walk 18:11 18:30 movable
    briefing 07:33 07:45 pinned
    """
  with_fixers([fixer], () => {
    expect run_command("--step 15 fixers", input: input) == accepting([
      "stay 05:07 06:00 movable",
      "briefing 07:33 07:45 pinned",
      "lab 10:07 11:07 movable",
      "dock 16:02 16:41 movable crew=ben",
      "walk 18:11 18:30 movable",
    ])
  })
}

test "a rounded fit doesn't conflict with a move to the same time" with scenarios {
  a = "a: 1 | lab 09:00 > move lab 12:15; propose"
  b = "b: 1 | lab 09:00 > avoid lab 00:00 12:10; fit lab; drop nap; propose"
  input = "lab 09:00 10:00 movable\nnap 20:00 20:30 movable\n"
  with_fixers([a, b], () => {
    expect run_command("--step 15 fixers", input: input) == accepting(["lab 12:15 13:15 movable"])
  })
}

test "an account shows the rounded time" with scenarios {
  a = "a: 1 | lab 09:00 > avoid lab 00:00 12:08; fit lab; propose"
  b = "b: 1 | lab 12: > move lab 09:00; propose"
  account = """
    no agreement: round 2 brought back the plan that round 1 began with
    a and b keep undoing each other's changes to lab:
      round 1: a moves it from 09:00-10:00 to 12:15-13:15
      round 2: b moves it from 12:15-13:15 to 09:00-10:00
    """
  with_fixers([a, b], () => {
    expect run_command("--step 15 fixers", input: "lab 09:00 10:00 movable\n")
      == refusal(1, account)
  })
}

test "rounding doesn't put an activity where its fixer would object again" with scenarios {
  (limits, times) = each(
    ("avoid lab 00:00 12:05", "12:15 13:15"),
    ("avoid lab 00:00 12:05; avoid lab 13:10 24:00", "12:05 13:05"),
  )
  with_fixers(["a: 1 | lab 09:00 > {limits}; fit lab; propose | lab > {limits}; approve"], () => {
    expect run_command("--step 15 fixers", input: "lab 09:00 10:00 movable\n")
      == accepting(["lab {times} movable"])
  })
}

test "a step is a whole number from 1 to 60" with scenarios {
  with_fixers(["a: 1"], () => {
    expect run_command("--step 60 fixers day") == CommandResult { stdout: day }
    for wrong in ["61", "0", "-15", "7.5", "15m", "99999999999999999999", ""] {
      outcome = run_command("fixers day --step {wrong}")
      expect (outcome.exit_code, outcome.stdout) == (2, "")
      expect outcome.stderr.lines()[0].contains("--step")
    }
  })
}
