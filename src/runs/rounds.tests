// Whole runs that go from round to round, until there's a plan, a fight or no round left.
import server/scenarios { CommandResult, run_command }
import /src/main { accepting, lab, refusal, with_fixers }

// These two settle the day in three rounds, on the plan `agreed`.
pub const power = "power: 2 | run 09:00 > move run 11:00; propose in shadow"
pub const comms = "comms: 1 | lab 16:00 > approve | run 11:00 > move lab 16:00; propose"

pub const agreed =
  "call 08:00 08:15 pinned\nrun 11:00 12:00 movable crew=ana\nlab 16:00 18:00 movable\n"

// This one undoes what power does.
const exercise = "exercise: 3 | run 11:00 > move run 09:00; propose too near lunch"

test "a fixer that approved an earlier version still gets its say" with scenarios {
  with_fixers([power, comms], () => {
    expect run_command("fixers day") == CommandResult { stdout: agreed }
  })
}

test "a proposal that's outranked is left out whole, and blocks no lower one" with scenarios {
  a = "a: 1 | lab 09:00 > move lab 11:00; propose"
  b = "b: 1 | lab 09:00 > move lab 12:00; move nap 15:00; drop gym; propose"
  c = "c: 1 | lab 09:00 > move nap 16:00; propose"
  gym = "gym 18:00 19:00 movable"
  with_fixers([a, b, c], () => {
    expect run_command("--max-rounds 2 fixers", input: "{lab}\nnap 14:00 14:30 movable\n{gym}\n")
      == accepting(["lab 11:00 12:00 movable", "nap 16:00 16:30 movable", gym])
  })
}

test "the last round that's allowed can still accept the plan" with scenarios {
  with_fixers([power, comms], () => {
    expect run_command("--max-rounds 3 fixers day") == CommandResult { stdout: agreed }
    expect run_command("--max-rounds 2 fixers day")
      == refusal(4, "gave up after round 2, with comms still objecting")
    expect run_command("--max-rounds 0 fixers day").exit_code == 2
  })
}

test "a plan that the last round made isn't accepted unseen" with scenarios {
  with_fixers(["calm: 1", "power: 1 | lab 09:00 > move lab 11:00; propose"], () => {
    expect run_command("--max-rounds 1 fixers", input: lab)
      == refusal(4, "gave up after round 1, with power still objecting")
  })
}

test "a proposal that changes nothing ends the run without a plan" with scenarios {
  account = """
    no agreement: round 1 left the plan as it was
    a objects, but its proposal changes nothing
    """
  with_fixers(["a: 1 | lab > move lab 09:00; propose"], () => {
    expect run_command("fixers", input: lab) == refusal(1, account)
  })
}

test "a fight gives an account and no plan" with scenarios {
  account = """
    no agreement: round 4 brought back the plan that round 3 began with
    power and exercise keep undoing each other's changes to run:
      round 3: power moves it from 09:00-10:00 to 11:00-12:00 (in shadow)
      round 4: exercise moves it from 11:00-12:00 to 09:00-10:00 (too near lunch)
    """
  with_fixers([comms, power, exercise], () => {
    expect run_command("fixers day") == refusal(1, account)
  })
}

test "an account names twenty activities after the first three, and counts the rest"
    with scenarios {
  (count, ending) = each((23, " and t23"), (24, ", t23 and 1 more"), (30, ", t23 and 7 more"))
  names = List.filled_by(count, index => "t{(index + 1).zero_pad(2)}")
  later = names.map(name => "move {name} 11:00; ").join("")
  sooner = later.replace("11:00", "09:00")
  input = names.map(name => "{name} 09:00 10:00 movable\n").join("")
  with_fixers(
    ["power: 1 | 09:00 > {later}propose no power", "exercise: 1 | 11:00 > {sooner}propose"],
    () => {
      outcome = run_command("fixers", input: input)
      expect (outcome.exit_code, outcome.stdout) == (1, "")
      expect outcome.stderr.lines()[10..]
        == ["and the same goes for {names[3..22].join(", ")}{ending}"]
    },
  )
}
