import ./fixers
import ./replies

test "a plan is tidied, and keeps its details" {
  text = """
    # Tuesday
    run    09:00 10:00 movable  crew=ana   watts=900

    сон    21:30 24:00 pinned
    call   09:00 09:15 pinned
    """
  expect format(parse(text))
    == "call 09:00 09:15 pinned\nrun 09:00 10:00 movable crew=ana watts=900\nсон 21:30 24:00 pinned\n"
}

test "a plan may be empty" { expect format(parse(each("", "\r\n", " # nothing"))) == "" }

test "every minute of the day reads back" {
  for minute in 0..=1440 { expect parse_time(format_time(minute)) == minute }
}

test "a time outside the day, or in another form, is refused" {
  word = each("24:01", "25:00", "09:60", "9:00", "09:0", "0900", "-1:00", "+1:00", "09.00", "0é00")
  expect parse_time(word) fails Problem.bad_time
}

test "a mistake is reported with its line" {
  (line, message) = each(
    ("run 09:00 10:00", Problem.too_few_words.message),
    ("run 09:00 10:00 pined", Problem.bad_status.message),
    ("run 09:00 09:00 movable", Problem.ends_too_soon.message),
    ("run 23:00 01:00 movable", Problem.ends_too_soon.message),
    ("call 11:00 12:00 movable", Problem.name_taken.message),
    ("\u{feff}run 07:00 08:00 pinned", inputs.BadName.mark.message),
  )
  expect parse("call 08:00 08:15 pinned\n\n{line}") fails BadLine { number: 3, message }
}

test "a slot keeps its length when it moves, and stays inside the day" {
  slot = parse_slot("09:00", "10:30")
  expect slot.moved_to(parse_time("22:30")) == parse_slot("22:30", "24:00")
  expect slot.moved_to(parse_time("22:31")) fails Problem.past_midnight
}

test "a plan has one text, which reads back as that plan" (rows: List<(Slot, Bool, List<u8>)>) {
  var pairs = List<(Text, Activity)>()
  for index, (slot, is_pinned, numbers) in rows {
    details = Frozen.of(numbers.map(number => "watts={number}"))
    pairs.push(("task-{index}", Activity { slot, is_pinned, details }))
  }

  plan = Map.of_pairs(pairs)
  expect parse(format(plan)) == plan
  expect format(Map.of_pairs(pairs.reversed())) == format(plan)
}

// Checks that an editor's way of separating the lines can't change what they're taken to say.
fn check_separator<T: Equal + Owned>(
  lines: [Str],
  separator: Str,
  read: fn(Str) -> T fails BadLine,
) {
  meaning = read(lines.join("\n"))
  at = each(1..lines.size)
  found = read(lines[..at].join("\n") + separator + lines[at..].join("\n")) catch _ {
    expect separator != "\n" and separator != "\r\n"
    return
  }

  expect found == meaning
}

test "however its lines are separated, each kind of input is read in full or refused" {
  // A byte-order mark comes between lines when two files are joined.
  separator =
    each("\n", "\r\n", "\r", "\n\r", "\r\r\n", "\r \r") + each("", "\u{feff}", "\u{feff} ")
  day: [Str] = [
    "# Tuesday",
    "run 09:00 10:00 movable",
    "call 08:00 08:15 pinned",
    "#lab 13:00 15:00 pinned",
  ]
  roster: [Str] = ["# By precedence", "power: ./power", "comms: ./comms", "#exercise: ./exercise"]
  reply: [Str] = ["# Checked", "add bike 16:00 17:00", "drop run", "propose", "# Done"]
  plan = parse(day.join("\n"))
  match each("plan", "fixers", "reply") {
    "plan" => check_separator(day, separator, parse)
    "fixers" => check_separator(roster, separator, fixers.parse)
    else => check_separator(reply, separator, text => replies.parse(plan, text))
  }
}
