// Whole runs that a broken fixer, a timeout or a signal may cut short.
import tasks
import unix { SignalKind }
import server/scenarios { CommandResult, run_command, start_command }
import /src/main { day, refusal, with_fixers }
import ./rounds { agreed, comms, power }

test "a broken fixer stops the run, and its diagnostics are passed on" with scenarios {
  stderr = "[comms] no such command\nmediate: round 1: comms exited with code 127\n"
  with_fixers(["power: 1", "comms: missing"], () => {
    expect run_command("fixers day") == CommandResult { exit_code: 3, stderr }
  })
}

test "a fixer has all the time it needs, unless there's a timeout" with scenarios {
  with_fixers(["power: 1", "comms: 40"], () => {
    expect run_command("fixers day") == CommandResult { stdout: day }
    expect run_command("--timeout 30s fixers day") == refusal(3, "round 1: comms ran out of time")
    expect run_command("--timeout 0s fixers day").exit_code == 2
  })
}

test "the timeout starts again in each round" with scenarios {
  with_fixers([power, comms], () => {
    expect run_command("--timeout 3s fixers day") == CommandResult { stdout: agreed }
  })
}

test "a signal in any round ends the run without a plan" with scenarios {
  (signal, round) = (each(SignalKind.int, :term, :hup), each(1, 2, 3))
  with_fixers([power, comms], () => {
    // Each round takes two seconds, and comms has replied after the first.
    process = start_command("fixers day")
    _ = tasks.sleep(round * 2s - 500ms)
    process.signal(signal)
    expect process.wait_for_exit(2s) == 128 + signal.number
    expect process.stdout() == ""
    expect process.stderr() == "mediate: round {round}: power was interrupted\n"
  })
}
