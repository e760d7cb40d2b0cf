import exec { FakeExec, FakeStreams, Script, Scripts }

with Exec, Scripts = FakeExec.new(), Net = FakeStreams.new()

const day = "run 09:00 10:00 movable\n"

fn replying(text: Str, delay: Duration = 0s, code: Int = 0) -> Script {
  Script { code, steps: [:read_to_end, :sleep(delay), :stdout(text)] }
}

fn ask(power: Script, comms: Script) -> List<Reply> {
  Exec.register("/bin/sh", power, ["./power"])
  Exec.register("/bin/sh", comms, ["./comms"])
  ask_all(parse("power: ./power\ncomms: ./comms"), plans.parse(day))
}

test "a command is all that follows the first colon" {
  expect parse("# By precedence\n\n power : ./power --from 06:00 | cat\r\ncomms:./comms") == [
    Fixer { name: "power", command: "./power --from 06:00 | cat" },
    Fixer { name: "comms", command: "./comms" },
  ]
}

test "a list with a bad line, a repeated name or no fixers is refused" {
  expect parse(each("./power", "power:", ": ./power", "./power --from 06:00")) fails BadLine {
    number: 1,
    message: "expected NAME: COMMAND",
  }

  expect parse("a: x\na: y") fails BadLine { number: 2, message: "there's already a fixer named a" }
  expect parse("# none") fails BadLine { number: 2, message: "no fixer is listed" }
}

test "a byte-order mark doesn't bring back a fixer that's commented out, or hide a repeated name" {
  line = each("#comms: ./comms", "power: ./other")
  expect parse("power: ./power\n\u{feff}{line}") fails BadLine {
    number: 2,
    message: "a name can't begin with a byte-order mark",
  }
}

test "fixers get the same plan at the same time, and their replies keep the declared order" {
  (power_delay, comms_delay) = each((2h, 3h), (3h, 2h), (3h, 3h))
  began = Clock.monotonic()
  answers = ask(replying("drop run\npropose", power_delay), replying("approve", comms_delay))
  expect answers.map(answer => answer.verdict) is [:propose(_), :approve]
  expect Exec.stdin_of(0) == day and Exec.stdin_of(1) == day
  expect Clock.monotonic() - began < 3h + 1s
}

test "neither silence nor a failed command is an approval, and a quick failure hides no slow one" {
  complaints: List<Text> = [
    "power exited with code 7",
    "comms gave a bad reply: line 1: the reply ended without approve or propose",
  ]
  expect ask(replying("approve", each(1s, 3s), code: 7), replying("", 2s)) fails Broken {
    complaints,
  }
}
