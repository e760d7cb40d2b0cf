// Whole runs with --step.
import server/scenarios { run_command }
import /src/main { accepting, lab, refusal, with_fixers }

test "a fit is rounded to the nearest mark, and a step of 1 changes nothing" with scenarios {
  fixer = "a: 1 | lab 09:00 > avoid lab 00:00 12:08; fit lab; avoid nap 14:05 18:00; fit nap;"
    + "avoid gym 00:00 11:00; fit gym; propose"
  input = "lab 09:00 09:50 movable crew=ana\nnap 14:00 14:30 movable\ngym 08:00 09:00 movable\n"
  gym = "gym 11:00 12:00 movable"
  with_fixers([fixer], () => {
    expect run_command("--step 15 fixers", input: input)
      == accepting([gym, "lab 12:15 13:05 movable crew=ana", "nap 13:30 14:00 movable"])

    unrounded = accepting([gym, "lab 12:08 12:58 movable crew=ana", "nap 13:35 14:05 movable"])
    expect run_command("--step 1 fixers", input: input) == unrounded
    expect run_command("fixers", input: input) == unrounded
  })
}

test "marks are counted from 00:00, and the earlier of two wins" with scenarios {
  fixer =
    "a: 1 | lab 09:00 > avoid lab 00:00 12:10; fit lab; avoid nap 14:15 18:00; fit nap; propose"
  input = "lab 09:00 09:30 movable\nnap 14:00 14:30 movable\n"
  with_fixers([fixer], () => {
    expect run_command("--step 50 fixers", input: input)
      == accepting(["lab 12:30 13:00 movable", "nap 13:20 13:50 movable"])
  })
}

test "an activity that would end after 24:00 takes the mark before" with scenarios {
  with_fixers(["a: 1 | log 23:40 > avoid log 23:59 24:00; fit log; propose"], () => {
    expect run_command("--step 15 fixers", input: "log 23:40 24:00 movable\n")
      == accepting(["log 23:30 23:50 movable"])
  })
}

test "only a fit that moves an activity is rounded" with scenarios {
  fixer = "a: 1 | lab 09:00 > move lab 10:07; add dock 16:02 16:41 crew=ben; fit stay; propose"
  input = """
    {lab}
    stay 05:07 06:00 movable
    walk 18:11 18:30 movable
    briefing 07:33 07:45 pinned
    """
  with_fixers([fixer], () => {
    expect run_command("--step 15 fixers", input: input) == accepting([
      "stay 05:07 06:00 movable",
      "briefing 07:33 07:45 pinned",
      "lab 10:07 11:07 movable",
      "dock 16:02 16:41 movable crew=ben",
      "walk 18:11 18:30 movable",
    ])
  })
}

test "a rounded fit doesn't conflict with a move to the same time" with scenarios {
  a = "a: 1 | lab 09:00 > move lab 12:15; propose"
  b = "b: 1 | lab 09:00 > avoid lab 00:00 12:10; fit lab; drop nap; propose"
  input = "{lab}\nnap 20:00 20:30 movable\n"
  with_fixers([a, b], () => {
    expect run_command("--step 15 fixers", input: input) == accepting(["lab 12:15 13:15 movable"])
  })
}

test "an account shows the rounded time" with scenarios {
  a = "a: 1 | lab 09:00 > avoid lab 00:00 12:08; fit lab; propose"
  b = "b: 1 | lab 12: > move lab 09:00; propose"
  account = """
    no agreement: round 2 brought back the plan that round 1 began with
    a and b keep undoing each other's changes to lab:
      round 1: a moves it from 09:00-10:00 to 12:15-13:15
      round 2: b moves it from 12:15-13:15 to 09:00-10:00
    """
  with_fixers([a, b], () => {
    expect run_command("--step 15 fixers", input: lab) == refusal(1, account)
  })
}

test "rounding doesn't put an activity where its fixer would object again" with scenarios {
  (limits, times) = each(
    ("avoid lab 00:00 12:05", "12:15 13:15"),
    ("avoid lab 00:00 12:05; avoid lab 13:10 24:00", "12:05 13:05"),
  )
  with_fixers(["a: 1 | lab 09:00 > {limits}; fit lab; propose | lab > {limits}; approve"], () => {
    expect run_command("--step 15 fixers", input: lab) == accepting(["lab {times} movable"])
  })
}
