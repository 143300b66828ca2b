// Searches a million items in the shapes that give the planner the most work. If a probe ever took
// time in proportion to the whole list, this would run for hours.
import runfinder { BrokenPromise, Goal, Known, Outcome, Run, Zone, find_runs, unit_cost }

const count = 1_000_000

data Miscount { shape: Text, runs: Int, probes: Int }

fn search(
  shape: Str,
  items: [Int],
  runs: Int,
  most_probes: Int,
  probe: fn(Int) -> Outcome<Int>,
  cost: fn(Int) -> Size,
  goal: Goal<Int> = Goal {},
  suspects: [Int] = [],
) {
  var known = Known<Int, Int>()
  started = Clock.monotonic()
  report = find_runs(items, edit known, probe, :unlimited, cost, goal, suspects)
  Console.print("{shape}: {known.size} probes in {Clock.monotonic() - started}")
  if not report.is_finished() or report.runs.size != runs or known.size > most_probes {
    fail Miscount { shape, runs: report.runs.size, probes: known.size }
  }
}

fn give_up_on_half(items: [Int]) {
  var known = Known<Int, Text>()
  report = find_runs(
    items,
    edit known,
    item => if item < 500_000 { :untestable } else { :answer("a") },
    goal: Goal { gap: 10_000 },
  )

  Console.print("half given up: {known.size} probes")
  if known.size > 160
      or report.runs != [Run<Text> { first: 500_000, last: 999_999, answer: "a" }]
      or report.zones != [Zone { first: 0, last: 499_999, doubt: :given_up }] {
    fail Miscount { shape: "half given up", runs: report.runs.size, probes: known.size }
  }
}

// These goals skip little, so the zones have to be judged again and again.
fn search_with_goals(items: [Int]) {
  half = count / 2
  for goal in [
    Goal<Int> { width: 1 },
    Goal<Int> { gap: 1 },
    Goal<Int> { wanted: [0, -1], gap: 2 },
  ] {
    search("all untestable, {goal}", items, 0, count, _ => :untestable, unit_cost, goal)
  }

  every_other = items.map(at => if at % 2 == 0 { 0 } else { at })
  goal = Goal<Int> { wanted: items, gap: 1 }
  search("all different and wanted", items, count, count, item => :answer(item), unit_cost, goal)
  search(
    "listed twice, with a gap",
    items.map(at => at % half),
    0,
    half,
    _ => :untestable,
    unit_cost,
    Goal { gap: 1 },
  )
  search(
    "one item in every other place, with a width",
    every_other,
    half,
    half + 1,
    item => if item == 0 { :untestable } else { :answer(item) },
    unit_cost,
    Goal { width: 1 },
  )
  search(
    "many blocks to give up",
    items,
    count / 100,
    half,
    item => if item % 100 < 60 { :untestable } else { :answer(item / 100) },
    unit_cost,
    Goal { gap: 5 },
  )
}

// Each block of 40 has a zone that's given up, until the answer of a repeated item lands in it.
fn reopen_many_zones() {
  items = List.filled_by(count, at => if at % 40 == 17 { at + 20 } else { at })
  var known = Known<Int, Int>()
  for at in 0..count {
    place = at % 40
    if place == 36 or place == 39 { known[at] = :answer(2 * (at / 40) + place / 39) }
    if place == 38 or (place < 36 and (place % 3 == 0 or place == 35)) { known[at] = :untestable }
  }

  started = Clock.monotonic()
  report = find_runs(items, edit known, item => :answer(2 * (item / 40)), goal: Goal { gap: 2 })
  Console.print("many zones reopened: {Clock.monotonic() - started}")
  if not report.is_finished() or report.runs.size != count / 20 {
    fail Miscount { shape: "many zones reopened", runs: report.runs.size, probes: known.size }
  }
}

fn confirm_nine_suspects(items: [Int]) {
  var known = Known<Int, Int>()
  suspects = List.filled_by(9, i => 900_000 - 100_000 * i)
  started = Clock.monotonic()
  report = find_runs(items, edit known, item => :answer(item / 100_000), suspects: suspects)
  Console.print("nine suspects: {known.size} probes in {Clock.monotonic() - started}")
  if known.size != 20
      or not report.is_finished()
      or report.boundaries.map(boundary => boundary.is_exact) != List.filled(9, true) {
    fail Miscount { shape: "nine suspects", runs: report.runs.size, probes: known.size }
  }
}

// Each suspect cuts a few items off a zone that holds the rest of the list.
fn suspect_many(items: [Int]) {
  tenths = List.filled_by(count / 10, i => 10 * i)
  for goal in [Goal<Int> {}, Goal<Int> { wanted: [count / 10 - 1], width: 5, gap: 5 }] {
    search(
      "every tenth suspected, {goal}",
      items,
      count / 10,
      count / 5,
      item => :answer(item / 10),
      unit_cost,
      goal,
      tenths,
    )
  }

  search(
    "all suspected",
    items,
    count,
    count,
    item => :answer(item),
    unit_cost,
    Goal { gap: 1 },
    items,
  )

  // These zones begin and end with untestable items, so they have to be kept from being given up.
  // Each ten items take two probes for their suspect, and four to bisect the other eight.
  for gap in [Size(5), count] {
    search(
      "each after an untestable item, with a gap of {gap}",
      items,
      count / 10,
      6 * count / 10 + 1,
      item => if item == 0 or item % 10 == 9 { :untestable } else { :answer(item / 10) },
      unit_cost,
      Goal { gap },
      tenths.reversed(),
    )
  }

  search(
    "all untestable, with a suspect",
    items,
    0,
    count,
    _ => :untestable,
    unit_cost,
    Goal { width: 1 },
    [5],
  )
}

// Each of these has a great many zones that are waiting for their turns.
fn share_among_many_zones(items: [Int]) {
  search(
    "a change in every weekend",
    items[..count - 1],
    count / 7,
    count,
    item => if item % 7 >= 5 { :untestable } else { :answer(item / 7) },
    unit_cost,
  )

  // The items at 1 and 3 in each five are untestable, and have a run of one between them.
  var known = Known<Int, Int>()
  for at in items {
    if at % 5 != 2 {
      known[at] = if at % 5 is 1 | 3 { :untestable } else { :answer((at + 1) / 5) }
    }
  }

  started = Clock.monotonic()
  report = find_runs(
    items,
    edit known,
    item => :answer(item / 5 - count),
    :cost(count),
    item => 1 + item.floor_mod(19),
  )
  Console.print("many zones on a cost budget: {Clock.monotonic() - started}")
  if report.is_finished() or report.runs.size < count / 4 {
    fail Miscount {
      shape: "many zones on a cost budget",
      runs: report.runs.size,
      probes: known.size,
    }
  }
}

// The same untestable items are listed in an unwanted zone, and in one that has to be finished.
fn repeat_into_unwanted_zone(items: [Int]) {
  half = count / 2
  var known = Map.of([half - 2, half - 1], at => (at, Outcome<Int>.answer(at)))
  started = Clock.monotonic()
  report = find_runs(
    items[..count - 2].map(at => at % half),
    edit known,
    _ => :untestable,
    goal: Goal { wanted: [half - 1] },
  )

  Console.print("repeated into an unwanted zone: {Clock.monotonic() - started}")
  if not report.is_finished() or known.size != half {
    fail Miscount {
      shape: "repeated into an unwanted zone",
      runs: report.runs.size,
      probes: known.size,
    }
  }
}

// The first item is listed again all through a patchy zone, after another answer.
fn break_promise_by_repeats(items: [Int]) {
  var known = Map.of(items.filter(at => at % 4 == 3), at => (at, Outcome<Int>.untestable))
  known[1] = :answer(1)
  started = Clock.monotonic()
  repeated = items.map(at => if at % 4 == 0 { 0 } else { at })
  report = find_runs(repeated, edit known, _ => :answer(0)) catch BrokenPromise(_) {
    Console.print("promise broken by repeats: {Clock.monotonic() - started}")
    return
  }

  fail Miscount { shape: "promise broken by repeats", runs: report.runs.size, probes: known.size }
}

fn main() {
  items = List.filled_by(count, at => at)
  give_up_on_half(items)
  search_with_goals(items)
  reopen_many_zones()
  confirm_nine_suspects(items)
  repeat_into_unwanted_zone(items)
  break_promise_by_repeats(items)
  suspect_many(items)
  share_among_many_zones(items)
  search("ten runs", items, 10, 200, item => :answer(item / 100_000), unit_cost)
  search("rising costs", items, 10, 400, item => :answer(item / 100_000), item => item * item)
  search("all different", items, count, count, item => :answer(item), unit_cost)
  search(
    "all different, with rising costs",
    items,
    count,
    count,
    item => :answer(item),
    item => item * item,
  )
  search("all untestable", items, 0, count, _ => :untestable, unit_cost)
  search(
    "every midpoint untestable",
    items[..(1 << 19) + 1],
    2,
    200,
    item => if item % 2 == 0 { :untestable } else { :answer(item / 300_000) },
    unit_cost,
  )
  search(
    "free untestable weekends",
    items,
    2,
    200,
    item => if item % 7 >= 5 { :untestable } else { :answer(item / 600_000) },
    item => if item % 7 >= 5 { 0 } else { 20 },
  )
  search(
    "all untestable, with rising costs",
    items,
    0,
    count,
    _ => :untestable,
    item => item * item,
  )

  half = count / 2
  search("in pairs", items.map(at => at / 2), half, half, item => :answer(item), unit_cost)
  search("listed twice", items.map(at => at % half), 0, half, _ => :untestable, unit_cost)
  search("a thousand times", items.map(at => at % 1000), 0, 1000, _ => :untestable, unit_cost)
  search(
    "one item in every other place",
    items.map(at => if at % 2 == 0 { 0 } else { at }),
    half,
    half + 1,
    item => if item == 0 { :untestable } else { :answer(item) },
    unit_cost,
  )
}
