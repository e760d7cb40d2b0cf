// Whole runs in which a fixer adds an activity.
import server/scenarios { run_command }
import /src/main { accepting, lab, refusal, with_fixers }

test "an added activity says movable once" with scenarios {
  a = "a: 1 | dock > approve | lab > add dock 16:00 17:00 movable crew=ana;"
    + "add nap 14:00 14:30 movable; propose"
  with_fixers([a], () => {
    expect run_command("fixers", input: lab)
      == accepting([lab, "nap 14:00 14:30 movable", "dock 16:00 17:00 movable crew=ana"])
  })
}

test "a fixer can add to an empty plan" with scenarios {
  // The second rule has no text, so it matches any plan.
  a = "a: 1 | sleep > approve |  > add sleep 22:00 24:00 crew=all; propose"
  with_fixers([a], () => {
    expect run_command("fixers", input: "") == accepting(["sleep 22:00 24:00 movable crew=all"])
  })
}

test "two additions that differ only in saying movable don't conflict" with scenarios {
  a = "a: 1 | dock > approve | lab > add dock 16:00 17:00 crew=ana; propose"
  b = "b: 1 | dock > approve | lab > add dock 16:00 17:00 movable crew=ana; move lab 11:00; propose"
  with_fixers([a, b], () => {
    expect run_command("fixers", input: lab)
      == accepting(["lab 11:00 12:00 movable", "dock 16:00 17:00 movable crew=ana"])
  })
}

test "a later movable or pinned in an addition is an ordinary word" with scenarios {
  a = "a: 1 | dock > approve | lab > add dock 16:00 17:00 movable movable;"
    + "add nap 14:00 14:30 movable pinned; add gym 18:00 19:00 crew=ana movable; propose"
  with_fixers([a], () => {
    expect run_command("fixers", input: lab) == accepting([
      lab,
      "nap 14:00 14:30 movable pinned",
      "dock 16:00 17:00 movable movable",
      "gym 18:00 19:00 movable crew=ana movable",
    ])
  })
}

test "adding an activity as pinned is a bad reply, even with a later movable" with scenarios {
  line = "add dock 16:00 17:00 {each("pinned", "pinned movable")}"
  docking = "docking: 1 | dock > approve | call > {line}; propose"
  with_fixers([docking, "power: 1 | dock 16:00 > move dock 20:00; propose"], () => {
    expect run_command("fixers day") == refusal(
      3,
      "round 1: docking gave a bad reply: line 1: only the planner can pin an activity: {line}",
    )
  })
}
