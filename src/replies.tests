import ./merging

fn read_reply(text: Str) -> Reply {
  parse(plans.parse("run 09:00 10:00 movable crew=ana\nlab 13:00 15:00 movable"), text)
}

fn placed(start: Str, end: Str, details: List<Text> = []) -> Wish {
  :exact(:place(Activity { slot: plans.parse_slot(start, end), details: Frozen.of(details) }))
}

test "an approval may come with comments and blank lines" {
  expect read_reply(each("approve", "approve\r\n", "# fine\n\n approve \n\n"))
    == Reply { verdict: :approve }
}

test "a proposal moves, adds and drops activities" {
  wishes = Map.of_pairs<Text, Wish>([
    ("run", placed("11:30", "12:30", ["crew=ana"])),
    ("bike", placed("16:00", "16:45", ["crew=ben"])),
    ("lab", :exact(:drop)),
  ])
  expect read_reply("move run 11:30\nadd bike 16:00 16:45 crew=ben\ndrop lab\npropose it's dark\n")
    == Reply { verdict: :propose(Request { wishes, reason: "it's dark" }) }
}

test "a move with two times changes the length" {
  wishes = Map.of_pairs<Text, Wish>([("run", placed("09:00", "09:30", ["crew=ana"]))])
  expect read_reply("move run 09:00 09:30\npropose")
    == Reply { verdict: :propose(Request { wishes }) }
}

test "a reply that's cut short anywhere is refused" {
  whole =
    each("approve", "avoid run 11:00 12:00\napprove", "move run 11:30 12:00\ndrop lab\npropose")
  for size in 0..whole.size { expect read_reply(whole[..size]) fails BadLine { .. } }
}

test "one bad line spoils the whole reply" {
  (line, message) = each(
    ("shift run 11:00", Problem.unknown_line.message),
    ("move run", Problem.unknown_line.message),
    ("approve not", Problem.unknown_line.message),
    ("move swim 11:00", Problem.unknown_name.message),
    ("drop swim", Problem.unknown_name.message),
    ("add #swim 11:00 12:00", inputs.BadName.comment.message),
    ("move lab 11:00", Problem.edited_twice.message),
    ("approve", Problem.approved_edits.message),
    ("add run 11:00 12:00", plans.Problem.name_taken.message),
    ("add \u{feff}#swim 07:00 08:00", inputs.BadName.mark.message),
    ("move run 23:01", plans.Problem.past_midnight.message),
    ("move run noon", plans.Problem.bad_time.message),
    ("move run 11:00 11:00", plans.Problem.ends_too_soon.message),
    ("fit run 11:00", Problem.unknown_line.message),
    ("fit swim", Problem.unknown_name.message),
    ("fit lab", Problem.edited_twice.message),
    ("avoid run 11:00", Problem.unknown_line.message),
    ("avoid run 11:00 12:00 dark", Problem.unknown_line.message),
    ("avoid swim 11:00 12:00", Problem.unknown_name.message),
    ("avoid run 23:00 24:01", plans.Problem.bad_time.message),
    ("avoid run 11:00 11:00", plans.Problem.ends_too_soon.message),
    ("avoid run 23:00 01:00", plans.Problem.ends_too_soon.message),
  )
  expect read_reply("drop lab\n{line}\npropose") fails BadLine {
    number: 2,
    message: "{message}: {line}",
  }
}

test "a reply has one verdict, which comes last" {
  expect read_reply("") fails BadLine { number: 1, message: Problem.no_verdict.message }
  expect read_reply("propose") fails BadLine {
    number: 1,
    message: "a proposal needs an edit: propose",
  }

  expect read_reply("approve\ndrop lab") fails BadLine {
    number: 2,
    message: "nothing can follow approve or propose: drop lab",
  }
}

test "limits come with either verdict, and may overlap" {
  limits = Map.of_pairs<Text, List<Slot>>([
    ("run", [plans.parse_slot("11:00", "24:00"), plans.parse_slot("10:00", "12:00")]),
    ("lab", [plans.parse_slot("00:00", "13:00")]),
  ])
  (first, rest) = ("avoid run 11:00 24:00\n", "avoid lab 00:00 13:00\navoid run 10:00 12:00\n")
  expect read_reply("{first}{rest}approve") == Reply { verdict: :approve, limits }

  wishes = Map.of_pairs<Text, Wish>([("run", :exact(:drop))])
  expect read_reply("{first}drop run\n{rest}propose")
    == Reply { verdict: :propose(Request { wishes }), limits }
}

test "a limit isn't an edit, can't follow the verdict and can't be on what the reply adds" {
  (text, problem) = each(
    ("avoid run 11:00 12:00\npropose", Problem.no_edits),
    ("approve\navoid run 11:00 12:00", Problem.after_verdict),
    ("add swim 07:00 08:00\navoid swim 11:00 12:00", Problem.unknown_name),
  )
  expect read_reply(text) fails BadLine {
    number: 2,
    message: "{problem.message}: {text.lines()[1]}",
  }
}

test "a fit is an edit" {
  (line, problem) = each(
    ("fit run", Problem.edited_twice),
    ("move run 11:00", Problem.edited_twice),
    ("drop run", Problem.edited_twice),
    ("approve", Problem.approved_edits),
  )
  expect read_reply("fit run\n{line}") fails BadLine {
    number: 2,
    message: "{problem.message}: {line}",
  }
}

test "a fixer can't approve a plan that breaks one of its own limits" {
  (from, to) = each(("08:00", "09:01"), ("09:59", "11:00"), ("09:20", "09:21"), ("00:00", "24:00"))
  limits = "avoid lab 00:00 01:00\navoid run 00:00 01:00\navoid run {from} {to}\n"
  expect read_reply("{limits}approve") fails BadLine {
    number: 4,
    message: "the plan breaks this reply's limit on run, {from}-{to}: approve",
  }

  expect read_reply("{limits}drop lab\npropose").verdict is :propose(_)
}

// Parts of words that the text of a plan could lose, or take for something else.
table Piece       | text: Str {
  letter          | "a"
  hash            | "#"
  status          | "pinned"
  space           | " "
  form_feed       | "\u{c}"
  cr              | "\r"
  vertical_tab    | "\u{b}"
  nul             | "\u{0}"
  no_break_space  | "\u{a0}"
  byte_order_mark | "\u{feff}"
}

// Versions are told apart by their text, so two plans that differ mustn't have the same one.
test "whatever odd words a planner or a fixer gets into a plan, its text reads back as that plan" {
  word = each(Piece.all).text + each(Piece.all).text + each("", "b")
  last_line = "lab 13:00 15:00 pinned\n"
  if each(true, false) {
    plan = plans.parse("{last_line}{word} 09:00 10:00 movable {word}") catch _ { return }
    expect plans.parse(plans.format(plan)) == plan
  } else {
    var plan = plans.parse(last_line)
    reply = parse(plan, "add {word} 09:00 10:00 {word}\npropose") catch _ { return }
    plan = merging.merge(plan, [reply], step: 1).plan
    expect plan.size == 2 and plans.parse(plans.format(plan)) == plan
  }
}

table Detail | word: Str {
  movable    | "movable"
  pinned     | "pinned"
  hash       | "#"
  crew       | "crew=ana"
}

// A fixer may well write what follows `add` as it would a line of the plan.
test "adding a line of a plan gives exactly that activity, unless it's pinned" (
  slot: plans.Slot,
  is_pinned: Bool,
  words: List<Detail>,
) {
  details = Frozen.of(words.map(detail => copy detail.word))
  written = Map.of_pairs<Text, Activity>([("dock", Activity { slot, is_pinned, details })])
  reply = read_reply("add {plans.format(written)}propose") catch _ {
    expect is_pinned
    return
  }

  expect merging.merge(Map(), [reply], step: 1).plan == written
}
