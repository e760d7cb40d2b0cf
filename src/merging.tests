import ./plans
import ./replies

const call = "call 08:00 08:15 pinned\n"
const day = "{call}run 09:00 10:00 movable\nlab 13:00 15:00 movable\n"

// Returns the day after these replies, and what stood in the way of each.
fn merge_texts(texts: [Str], step: Step = 1) -> (Text, List<Obstacle?>) {
  plan = plans.parse(day)
  merged = merge(plan, texts.map(text => replies.parse(plan, text)), step)
  (plans.format(merged.plan), merged.rulings.map(obstacle_of))
}

fn obstacle_of(ruling: Ruling) -> Obstacle? {
  if ruling is :left_out(_, obstacle) { obstacle } else { none }
}

test "proposals about different activities are all applied, even if the activities then overlap" {
  expect merge_texts(["move run 11:00\npropose", "approve", "move lab 11:30\npropose"])
    == ("{call}run 11:00 12:00 movable\nlab 11:30 13:30 movable\n", [none, none, none])
}

test "the loser of a conflict is left out whole" {
  rival = each("move run 12:00", "move run 11:00 11:30", "drop run")
  expect merge_texts(["move run 11:00\npropose", "drop lab\n{rival}\npropose"])
    == (day.replace("09:00 10:00", "11:00 12:00"), [none, :outranked(0, "run")])
}

test "two fixers that want the same edit don't conflict" {
  expect merge_texts(["drop run\npropose", "drop run\ndrop lab\npropose"]) == (call, [none, none])
}

test "two different additions of one name conflict" {
  expect merge_texts(["add bike 16:00 17:00\npropose", "add bike 16:00 17:00 crew=ben\npropose"])
    == ("{day}bike 16:00 17:00 movable\n", [none, :outranked(0, "bike")])
}

test "a proposal that would move, shorten or drop a pinned activity is left out whole" {
  change = each("move call 08:01", "move call 08:00 08:10", "drop call")
  expect merge_texts(["drop lab\n{change}\npropose"]) == (day, [:pinned("call")])
}

test "a proposal that's left out stands in nobody's way" {
  texts = ["drop run\npropose", "move run 11:00\nmove lab 16:00\npropose", "drop lab\npropose"]
  expect merge_texts(texts) == (call, [none, :outranked(0, "run"), none])
}

test "moving an activity to where it is holds it there, and is allowed for a pinned one" {
  expect merge_texts(["move call 08:00\nmove run 09:00\npropose", "move run 11:00\npropose"])
    == (day, [none, :outranked(0, "run")])
}

test "a limit never blocks a move or a drop" {
  limits = "avoid run 11:00 24:00\navoid lab 00:00 13:00\n"
  expect merge_texts(["{limits}approve", "{limits}move run 11:00\ndrop lab\npropose"])
    == ("{call}run 11:00 12:00 movable\n", [none, none])
}

test "a fit is a move from there on, for pins, conflicts and holding an activity in place" {
  (fit, move) = each(
    ("fit run", "move run 09:00"),
    ("avoid run 00:00 11:00\nfit run", "move run 11:00"),
    ("fit call", "move call 08:00"),
    ("avoid call 00:00 11:00\nfit call", "move call 11:00"),
  )
  other = each("move run 11:00\npropose", "drop run\npropose")
  (fitting, moving) = ("{fit}\ndrop lab\npropose", "{move}\ndrop lab\npropose")
  expect merge_texts([fitting, other]) == merge_texts([moving, other])
  expect merge_texts([other, fitting]) == merge_texts([other, moving])
}

test "activities are fitted by themselves, so two may land together" {
  expect merge_texts(["avoid run 00:00 20:00\navoid lab 00:00 20:00\nfit run\nfit lab\npropose"])
    == ("{call}lab 20:00 22:00 movable\nrun 20:00 21:00 movable\n", [none])
}

test "two fixers that fit one activity agree on its time" {
  texts = ["avoid run 00:00 11:00\nfit run\npropose", "avoid run 09:30 12:00\nfit run\npropose"]
  expect merge_texts(texts) == (day.replace("09:00 10:00", "12:00 13:00"), [none, none])
}

test "a proposal with no room is left out whole, whatever else is in its way" {
  other = each("drop lab", "drop call")
  own = fitting.RuledOut { first: [plans.parse_slot("00:30", "23:30")], count: 1 }
  no_room = NoRoom { activity: "run", limits: [fitting.RuledOut { first: [], count: 0 }, own] }
  expect merge_texts([
    "move lab 13:00\npropose",
    "{other}\navoid run 00:30 23:30\nfit run\npropose",
  ]) == (day, [none, :no_room(no_room)])
}

test "a rounded fit is a move to the rounded start" {
  (fit, move) = each(
    ("avoid run 00:00 11:05\nfit run", "move run 11:15"),
    ("avoid call 00:00 08:01\nfit call", "move call 08:15"),
  )
  other = each("move run 11:15\npropose", "move run 11:05\npropose")
  (fitting, moving) = ("{fit}\ndrop lab\npropose", "{move}\ndrop lab\npropose")
  expect merge_texts([fitting, other], step: 15) == merge_texts([moving, other])
  expect merge_texts([other, fitting], step: 15) == merge_texts([other, moving])
}

test "a fit that needn't move an activity holds it off the marks, even if it's pinned" {
  expect merge_texts(["fit call\nfit run\npropose", "move run 09:10\npropose"], step: 50)
    == (day, [none, :outranked(0, "run")])
}
