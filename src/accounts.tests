import tasks
import ./negotiations { play }

const day = "call 08:00 08:15 pinned\nrun 09:00 10:00 movable\nlab 13:00 15:00 movable\n"

fn cycle_of(plan: Str, rounds: [[Str]]) -> Cycle {
  some(:deadlocked(cycle)) = play(plan, rounds) else panic("these rounds don't form a cycle")
  cycle
}

fn account_of(rounds: [[Str]], plan: Str = day) -> Text {
  account = Account { cycle: cycle_of(plan, rounds), fixer_names: ["power", "exercise", "comms"] }
  var text = summary(account.cycle)
  account.tell(line => text.add("\n{line}"))
  text
}

test "a fight is told without what was settled before it" {
  expect account_of([
    ["approve", "approve", "move lab 16:00\npropose"],
    ["move run 11:00\nmove lab 16:00\npropose in shadow", "approve", "approve"],
    ["approve", "move run 09:00\npropose too near lunch", "approve"],
  ]) == """
    no agreement: round 3 brought back the plan that round 2 began with
    power and exercise keep undoing each other's changes to run:
      round 2: power moves it from 09:00-10:00 to 11:00-12:00 (in shadow)
      round 3: exercise moves it from 11:00-12:00 to 09:00-10:00 (too near lunch)
    """
}

test "fixers that make the same change are both named" {
  expect account_of([
    ["approve", "add bike 16:00 17:00\npropose", "approve"],
    ["drop bike\npropose", "approve", "drop bike\npropose"],
  ]) == """
    no agreement: round 2 brought back the plan that round 1 began with
    exercise, power and comms keep undoing each other's changes to bike:
      round 1: exercise adds it at 16:00-17:00
      round 2: power drops it
      round 2: comms drops it
    """
}

test "a fixer that can't make up its mind gets one line, and so does one that it outranks" {
  expect account_of([
    ["move run 10:00\npropose", "drop run\npropose"],
    ["move run 11:00\npropose", "drop run\npropose"],
    ["move run 09:00\npropose", "drop run\npropose"],
  ]) == """
    no agreement: round 3 brought back the plan that round 1 began with
    power keeps undoing its own changes to run:
      round 1: power moves it from 09:00-10:00 to 10:00-11:00, and changes it 2 more times
    exercise objects, but power has precedence on run
    """
}

test "a standstill names each fixer that objects" {
  expect account_of([["move run 09:00\npropose", "approve", "drop call\npropose no signal"]]) == """
    no agreement: round 1 left the plan as it was
    power objects, but its proposal changes nothing
    comms objects (no signal), but call is pinned
    """
}

test "a fight doesn't hide that one of its fixers is also up against a pin" {
  account = account_of([
    ["move run 11:00\npropose", "approve"],
    ["move call 07:00\npropose", "move run 09:00\npropose"],
  ])
  expect account.lines().last() == "power objects, but call is pinned"
}

test "a fight over many activities gives the details of three, and names the rest" {
  names = ["a", "b", "c", "d", "e"]
  additions = names.map(name => "add {name} 16:00 17:00\n").join("") + "propose"
  drops = names.map(name => "drop {name}\n").join("") + "propose"
  account = account_of([[additions, "approve"], ["approve", drops]])
  expect account.lines().last_items(4) == [
    "power and exercise keep undoing each other's changes to c:",
    "  round 1: power adds it at 16:00-17:00",
    "  round 2: exercise drops it",
    "and the same goes for d and e",
  ]
}

test "no room names just the fixers whose limits on the activity had to be kept" {
  expect account_of([
    [
      "avoid lab 00:00 13:00\napprove",
      "fit lab\navoid run 12:00 24:00\navoid run 00:00 12:00\nfit run\npropose",
      "avoid run 20:00 21:00\napprove",
    ],
  ]) == """
    no agreement: round 1 left the plan as it was
    exercise objects, but there's no room for run: exercise rules out 12:00-24:00 and 00:00-12:00
    """
}

test "no room gives five periods for each fixer, and counts the rest" {
  (count, ending) =
    each((5, " and 04:00-04:30"), (6, ", 04:00-04:30 and 1 more"), (9, ", 04:00-04:30 and 4 more"))
  limits = List.filled_by(count, hour => "avoid run 0{hour}:00 0{hour}:30\n").join("")
  periods = "00:00-00:30, 01:00-01:30, 02:00-02:30, 03:00-03:30{ending}"
  account = account_of([["{limits}approve", "avoid run 04:30 24:00\nfit run\npropose"]])
  expect account.lines()[1..] == [
    "exercise objects, but there's no room for run: power rules out {periods}; exercise rules out 04:30-24:00",
  ]
}

test "no room is told once against the same fixers, and not from before the cycle" {
  account = account_of([
    ["move run 10:00\npropose", "avoid lab 00:00 24:00\nfit lab\npropose"],
    ["move run 11:00\npropose", "avoid lab 00:01 24:00\nfit lab\npropose"],
    ["move run 12:00\npropose", "avoid lab 00:02 24:00\nfit lab\npropose"],
    ["avoid lab 00:03 24:00\nmove run 10:00\npropose", "fit lab\npropose"],
  ])
  expect account.lines()[3..] == [
    "exercise objects, but there's no room for lab: exercise rules out 00:01-24:00",
    "exercise objects, but there's no room for lab: power rules out 00:03-24:00",
  ]
}

test "a fight of fits is told as moves" {
  expect account_of([
    ["avoid run 00:00 11:00\nfit run\npropose in shadow", "approve"],
    ["approve", "avoid run 10:00 24:00\nfit run\npropose too near lunch"],
  ]) == """
    no agreement: round 2 brought back the plan that round 1 began with
    power and exercise keep undoing each other's changes to run:
      round 1: power moves it from 09:00-10:00 to 11:00-12:00 (in shadow)
      round 2: exercise moves it from 11:00-12:00 to 09:00-10:00 (too near lunch)
    """
}

// A line for each of these activities, with its name in place of NAME.
fn lines_for(names: [Text], pattern: Str) -> Text {
  names.map(name => pattern.replace("NAME", name) + "\n").join("")
}

test "a reason that names all 2,000 activities is told whole, in a few megabytes" {
  names = List.filled_by(2000, index => "task-{index.zero_pad(6)}")
  plan = lines_for(names, "NAME 09:00 10:00 movable")
  reason = "no power for {names.join(" ")}"
  later = lines_for(names, "move NAME 11:00") + "propose {reason}"
  sooner = lines_for(names, "move NAME 09:00") + "propose"
  account = tasks.isolated(limits: tasks.Limits { memory: 16 << 20 }, () => {
    account_of([[later, "approve"], ["approve", sooner]], plan)
  })

  told = "  round 1: power moves it from 09:00-10:00 to 11:00-12:00 ({reason})"
  expect account.lines().count(line => line == told) == 3
}

// The parts of a fight's input that may be very long.
type Bulk = reason | activity_name | details | limits | fixer_name

// 100 KB of this piece if `part` is the long one, and otherwise nothing.
fn Bulk.filler(self, part: Bulk, piece: Str) -> Text {
  if self == part { piece.repeat(100_000 / piece.size) } else { "" }
}

data Quarrel { plan: Text, fixer_names: List<Text>, rounds: List<List<Text>> }

// The first fixer moves every activity, while each lower one asks for `edit_line` on its share of
// them. Then the lower ones move them back.
fn quarrel(bulk: Bulk, activities: Size, lower_fixers: Size, edit_line: Str) -> Quarrel {
  first = "run{bulk.filler(:activity_name, "x")}"
  rest = List.filled_by(activities - 1, index => "task-{index}")
  names = [first] + rest
  details = bulk.filler(:details, " note={"x".repeat(100)}")
  plan = "{first} 09:00 10:00 movable{details}\n" + lines_for(rest, "NAME 09:00 10:00 movable")

  opening = lines_for(names, "move NAME 11:00")
    + bulk.filler(:limits, "avoid run 00:00 01:00\n")
    + "propose {bulk.filler(:reason, "dark ")}"
  var fixer_names: List<Text> = ["power{bulk.filler(:fixer_name, "x")}"]
  var there: List<Text> = [opening], back: List<Text> = ["approve"]
  for index in 0..lower_fixers {
    share = if lower_fixers == 1 { names[..] } else { names[index % activities..][..1] }
    fixer_names.push("fixer-{index}")
    there.push(lines_for(share, edit_line) + "propose")
    back.push(lines_for(share, "move NAME 09:00") + "propose")
  }

  Quarrel { plan, fixer_names, rounds: [there, back] }
}

fn Quarrel.input_size(self) -> Int {
  @plan.size + @fixer_names.join("").size + @rounds.sum(texts => texts.join("").size)
}

// A copy of the long part for each activity, fixer or line would take at least 7 MB.
test "a fight takes memory in proportion to its input, whichever part of that is long" {
  set_time_limit(120s)
  edit_line = each("move NAME 11:00", "move NAME 12:00", "avoid NAME 00:00 24:00\nfit NAME")
  (activities, lower_fixers, in_detail) = each((100, 1, 3), (1, 100, 1), (100, 100, 100))
  given = quarrel(each(Bulk.all), activities, lower_fixers, edit_line)
  rounds = given.rounds.map(texts => texts.map(text => text[..]))
  limits = tasks.Limits { memory: 1_000_000 + 20 * given.input_size() }
  told = tasks.isolated(limits, () => {
    cycle = cycle_of(given.plan, rounds.map(texts => texts[..]))
    var count = 0
    Account { cycle, fixer_names: given.fixer_names }.tell(line => {
      if line.starts_with("  round 1: power") { count += 1 }
    })

    count
  })

  expect told == in_detail
}

// What's done to an activity before a cycle of two rounds, and in each of them. Each entry has the
// start that power, exercise and comms ask for, or nothing.
table Role           | is_fought: Bool | starts: [[Str; 3]; 3] {
  untouched          | false           | [["", "", ""], ["", "", ""], ["", "", ""]]
  held               | false           | [["", "", ""], ["09:00", "", ""], ["", "09:00", ""]]
  settled            | false           | [["", "", "10:00"], ["", "", ""], ["", "", ""]]
  power_alone        | true            | [["", "", ""], ["11:00", "", ""], ["09:00", "", ""]]
  power_and_exercise | true            | [["", "", ""], ["11:00", "", ""], ["", "09:00", ""]]
  exercise_and_power | true            | [["", "", ""], ["", "11:00", ""], ["09:00", "", ""]]
  all_three          | true            | [["", "", ""], ["11:00", "", ""], ["", "09:00", "09:00"]]
}

fn reply_in(round: Int, rank: Int, roles: Map<Text, Role>) -> Text {
  var moves = ""
  for name, role in roles {
    start = role.starts[round][rank]
    if not start.is_empty() { moves.add("move {name} {start}\n") }
  }

  if moves.is_empty() { "approve" } else { "{moves}propose" }
}

type Headcount = Int where 0 <= it <= 50

test "an account names or counts each activity that's fought over and no other, on short lines" (
  crowds: [(Role, Headcount); 6],
) {
  var roles = Map.of_pairs<Text, Role>([("task-0", :settled), ("task-1", :power_and_exercise)])
  for (role, count) in crowds {
    for _ in 0..count { roles.put("task-{roles.size}", role) }
  }

  rounds = List.filled_by(3, round => List.filled_by(3, rank => reply_in(round, rank, roles)))
  texts = rounds.map(round => round.map(text => text[..]))
  account =
    account_of(texts.map(round => round[..]), lines_for(roles.keys(), "NAME 09:00 10:00 movable"))

  var named = Set<Text>(), counted = 0
  for line in account.lines() {
    words = line.words().map(word => word.trim_suffix(",").trim_suffix(":"))
    names = words.filter(word => roles.has(word))
    expect names.size <= 20
    for name in names { expect roles[name].is_fought and named.add(name) }
    if words is [.., "and", rest, "more"] {
      expect names.size == 20
      counted += rest.to_int() else panic("a count is a number")
    }
  }

  expect named.size + counted == roles.count((_, role) => role.is_fought)
}
