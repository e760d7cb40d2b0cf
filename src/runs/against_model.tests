// Compares whole runs with the plain model in model.tests.
import io
import tasks
import server/scenarios { CommandResult, run_command, write_file }
import /src/main { with_shell }
import /src/model { Story, Trouble, World }

// How many milliseconds each fixer takes, in turn from round to round.
type Delays = [[u8; 3]; 3]

// Plays the fixer whose rank is the shell's command. It only knows the model's plans, by their
// exact text, and says on standard error which one it got.
fn play_fixer(story: Story, trouble: Trouble, delays: Delays) -> u8 {
  rank = Env.args().last()?.to_int() else panic("the command is a rank")
  plan = (io.read_stdin() catch _ { return 1 }).utf8_lossy()
  index = story.rounds.find_where(round => round.plan == plan) else return 2
  _ = tasks.sleep(Int(delays[rank][index % 3]) * 1ms)
  io.print_error("got plan {index + 1}")
  fault = trouble.fault(rank, index + 1)
  if fault is :says_nothing { return 0 }
  if fault is :drops_unknown { Console.print("drop a9") }
  if fault is :garbles {
    io.write_stdout(['#', 0xff, '\n']) catch _ { return 1 }
  }

  Console.print(story.rounds[index].turns[rank].reply)
  if fault is :hangs { _ = tasks.sleep(1h) }
  if fault is :exits { 7 } else { 0 }
}

fn run_in(story: Story, trouble: Trouble, delays: Delays) -> CommandResult {
  limit = if trouble.max_rounds is some(rounds) { "--max-rounds {rounds} " } else { "" }
  step = if story.step is some(minutes) { "--step {minutes} " } else { "" }
  var outcome = CommandResult {}
  with_shell(
    () => play_fixer(story, trouble, delays),
    () => {
      write_file("fixers", "f0: 0\nf1: 1\nf2: 2")
      outcome = run_command("{limit}{step}--timeout 1s fixers", input: story.rounds[0].plan)
    },
  )

  outcome
}

// Splits text into messages. An indented line belongs to the one above it.
fn messages_in(text: Str) -> List<Text> {
  text.replace("\n ", "\t").lines().map(message => message.replace("\t", "\n "))
}

fn check_run(story: Story, trouble: Trouble, delays: Delays) {
  outcome = run_in(story, trouble, delays)
  expect outcome == run_in(story, trouble, [[1; 3], [2; 3], [3; 3]])

  verdict = story.verdict(trouble)
  expect (outcome.exit_code, outcome.stdout) == (verdict.exit_code, verdict.plan)

  var diagnostics = ""
  for round in 1..=verdict.rounds {
    for rank in 0..3 { diagnostics.add("[f{rank}] got plan {round}\n") }
  }

  expect outcome.stderr.starts_with(diagnostics)
  expect messages_in(outcome.stderr[diagnostics.size..]).sorted()
    == verdict.messages.keys().sorted()
}

test "a run ends as the model does, and prints the same whatever order the replies arrive in" (
  world: World,
  delays: Delays,
) with scenarios {
  check_run(world.story(), Trouble {}, delays)
}

test "so does a run in which every fixer is busy" (seed: Int, delays: Delays) with scenarios {
  check_run(model.busy_world(seed).story(), Trouble {}, delays)
}

test "so does a run whose fixers break, or that has a limit on rounds" (
  world: World,
  trouble: Trouble,
  delays: Delays,
) with scenarios {
  check_run(world.story(), trouble, delays)
}
