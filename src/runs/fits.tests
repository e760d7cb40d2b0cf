// Whole runs with limits and fits.
import server/scenarios { run_command }
import /src/main { accepting, lab, refusal, with_fixers }

const standstill = "no agreement: round 1 left the plan as it was"

test "a fit keeps a limit that another fixer gave in approving" with scenarios {
  arrays = "power: 1 | treadmill 09:30 > avoid treadmill 00:00 11:00; fit treadmill; propose parked"
    + " | treadmill > avoid treadmill 00:00 11:00; approve"
  meals = "exercise: 1 | treadmill 11:00 > avoid treadmill 10:30 12:00; fit treadmill; propose"
    + " | treadmill > avoid treadmill 10:30 12:00; approve"
  input = "treadmill 09:30 10:30 movable crew=ana\nbrunch 10:30 11:00 pinned kind=meal\n"
  with_fixers([arrays, meals], () => {
    expect run_command("--max-rounds 2 fixers", input: input) == accepting([
      "brunch 10:30 11:00 pinned kind=meal",
      "treadmill 12:00 13:00 movable crew=ana",
    ])
  })
}

test "one reply fits several activities, with its limits in any order" with scenarios {
  fixer = "a: 1 | tie 10:00 > fit tie; avoid tie 10:00 11:00; avoid dawn 00:29 01:00; fit dawn;"
    + "avoid dusk 00:00 23:30; fit dusk; avoid gap 11:00 13:00; avoid gap 12:30 14:01;"
    + "avoid gap 15:00 16:07; avoid gap 17:07 24:00; fit gap; fit stay; propose"
  input = """
    tie 10:00 11:00 movable
    dawn 00:10 00:40 movable
    dusk 20:00 20:30 movable
    gap 14:00 15:00 movable
    stay 05:00 06:00 movable
    """
  with_fixers([fixer], () => {
    expect run_command("fixers", input: input) == accepting([
      "dawn 01:00 01:30 movable",
      "stay 05:00 06:00 movable",
      "tie 09:00 10:00 movable",
      "gap 16:07 17:07 movable",
      "dusk 23:30 24:00 movable",
    ])
  })
}

test "a fit passes over a lower fixer that leaves no time, and heeds the next" with scenarios {
  a = "a: 1 | lab 09:00 > avoid lab 00:00 11:00; fit lab; propose | lab > avoid lab 00:00 11:00; approve"
  b = "b: 1 | purge > avoid lab 11:00 13:00; avoid lab 13:00 24:00; drop purge; propose"
  c = "c: 1 | lab > avoid lab 11:00 12:07; approve"
  input = "{lab}\npurge 11:00 24:00 movable\n"
  with_fixers([a, b, c], () => {
    expect run_command("--max-rounds 2 fixers", input: input)
      == accepting(["lab 12:07 13:07 movable"])
  })
}

test "the limits of a proposal that's left out still count" with scenarios {
  a = "a: 1 | lab 09:00 > avoid lab 10:00 12:00; avoid nap 00:00 24:00; fit nap; move call 20:00; propose"
  b = "b: 1 | lab 09:00 > avoid lab 00:00 10:00; fit lab; propose"
  rest = "nap 14:00 14:30 movable\ncall 16:00 16:20 movable"
  with_fixers([a, b], () => {
    expect run_command("fixers", input: "{lab}\n{rest}")
      == accepting(["lab 12:00 13:00 movable", rest])
  })
}

test "a limit blocks no move, and lasts for its round only" with scenarios {
  a = "a: 1 | lab 09:00 > avoid lab 13:00 18:00; approve"
  b = "b: 1 | lab 09:00 > move lab 14:00; propose"
  c = "c: 1 | lab 09:00 > avoid lab 00:00 10:00; fit lab; drop nap; propose"
    + " | lab 14:00 > avoid lab 14:00 14:30; fit lab; propose"
  with_fixers([a, b, c], () => {
    expect run_command("fixers", input: "{lab}\nnap 20:00 20:30 movable\n")
      == accepting(["lab 14:30 15:30 movable", "nap 20:00 20:30 movable"])
  })
}

test "a fit with no room is told in the account" with scenarios {
  window = "comms: 1 | lab > avoid lab 12:00 24:00; approve"
  arrays = "power: 1 | lab > avoid lab 00:00 11:01; fit lab; propose the arrays are parked"
  objection = "power objects (the arrays are parked), but there's no room for lab:"
    + " comms rules out 12:00-24:00; power rules out 00:00-11:01"
  with_fixers([window, arrays], () => {
    expect run_command("fixers", input: lab) == refusal(1, "{standstill}\n{objection}")
  })
}

test "a fit doesn't move a pinned activity" with scenarios {
  with_fixers(["power: 1 | briefing > avoid briefing 00:00 11:00; fit briefing; propose"], () => {
    expect run_command("fixers", input: "briefing 07:30 07:45 pinned\n")
      == refusal(1, "{standstill}\npower objects, but briefing is pinned")
  })
}

test "a plan isn't accepted by an approval whose own limit it breaks" with scenarios {
  with_fixers(["power: 1 | lab > avoid lab 09:59 11:00; approve"], () => {
    expect run_command("fixers", input: lab) == refusal(
      3,
      "round 1: power gave a bad reply: line 2: the plan breaks this reply's limit on lab, 09:59-11:00: approve",
    )
  })
}
