// Searches a million items in the shapes that give the planner the most work. If a probe ever took
// time in proportion to the whole list, this would run for hours.
//
// The files in test/ are programs that `stet test --scripts` builds and runs, for what only shows
// at full size: time and memory. The ordinary tests are in tests/, and in the .tests file beside a
// module.
import runfinder {
  BrokenPromise, Budget, Goal, Known, Outcome, Report, Run, Zone, find_runs, unit_cost,
}

const count = 1_000_000
const half = count / 2

// The arguments of one search, apart from its probe and its costs.
data Search<Answer: Key + Copy + Owned> {
  shape: Text,
  items: List<Int> = numbers(count),
  known: Known<Int, Answer> = Map(),
  budget: Budget = :unlimited,
  goal: Goal<Answer> = Goal {},
  suspects: List<Int> = [],
}

// There's no report if the promise was broken. `known` counts what was known beforehand too.
data Found<Answer> { shape: Text, report: Report<Answer>?, known: Size }

data Miscount { shape: Text, runs: Int?, known: Size }

fn numbers(size: Size) -> List<Int> { List.filled_by(size, at => at) }

fn Search.run(
  take self,
  probe: fn(Int) -> Outcome<Answer>,
  cost: fn(Int) -> Size = unit_cost,
) -> Found<Answer> {
  var known = take @known, report: Report<Answer>? = none
  already = known.size
  started = Clock.monotonic()
  {
    report = find_runs(@items, edit known, probe, @budget, cost, @goal, @suspects)
  } catch BrokenPromise(_) {}

  Console.print("{@shape}: {known.size - already} probes in {Clock.monotonic() - started}")
  Found { shape: @shape, report, known: known.size }
}

fn Found.fail_unless(self, is_right: Bool) {
  if not is_right {
    fail Miscount { shape: @shape, runs: @report.map(report => report.runs.size), known: @known }
  }
}

fn Found.expect_finished(self, runs: Int, most_probes: Int) {
  @fail_unless(
    @report is some(report)
      and report.is_finished()
      and report.runs.size == runs
      and @known <= most_probes
  )
}

fn own_answer(item: Int) -> Outcome<Int> { :answer(item) }

fn ten_answers(item: Int) -> Outcome<Int> { :answer(item / 100_000) }

fn no_answer(_item: Int) -> Outcome<Int> { :untestable }

fn own_answer_but_0(item: Int) -> Outcome<Int> {
  if item == 0 { :untestable } else { :answer(item) }
}

// Every item is below `count`, but the prover asks for a cost that fits whatever the item is.
fn rising_cost(item: Int) -> Size {
  at = item.floor_mod(count)
  at * at
}

fn listed_twice() -> List<Int> { numbers(count).map(at => at % half) }

fn item_0_in_every_other_place() -> List<Int> {
  numbers(count).map(at => if at % 2 == 0 { 0 } else { at })
}

fn search_plain_lists() {
  Search<Int> { shape: "ten runs" }.run(ten_answers).expect_finished(runs: 10, most_probes: 200)

  Search<Int> { shape: "rising costs" }.run(ten_answers, cost: rising_cost)
    .expect_finished(runs: 10, most_probes: 400)

  Search<Int> { shape: "all different" }.run(own_answer)
    .expect_finished(runs: count, most_probes: count)

  Search<Int> { shape: "all different, with rising costs" }.run(own_answer, cost: rising_cost)
    .expect_finished(runs: count, most_probes: count)
}

fn search_untestable_items() {
  Search<Int> { shape: "all untestable" }.run(no_answer)
    .expect_finished(runs: 0, most_probes: count)

  Search<Int> { shape: "all untestable, with rising costs" }.run(no_answer, cost: rising_cost)
    .expect_finished(runs: 0, most_probes: count)

  Search<Int> { shape: "every midpoint untestable", items: numbers((1 << 19) + 1) }
    .run(item => if item % 2 == 0 { :untestable } else { :answer(item / 300_000) })
    .expect_finished(runs: 2, most_probes: 200)

  Search<Int> { shape: "free untestable weekends" }
    .run(
      item => if item % 7 >= 5 { :untestable } else { :answer(item / 600_000) },
      cost: item => if item % 7 >= 5 { 0 } else { 20 },
    )
    .expect_finished(runs: 2, most_probes: 200)
}

fn search_repeated_items() {
  Search<Int> { shape: "in pairs", items: numbers(count).map(at => at / 2) }.run(own_answer)
    .expect_finished(runs: half, most_probes: half)

  Search<Int> { shape: "listed twice", items: listed_twice() }.run(no_answer)
    .expect_finished(runs: 0, most_probes: half)

  cycling = numbers(count).map(at => at % 1000)
  Search<Int> { shape: "a thousand times", items: cycling }.run(no_answer)
    .expect_finished(runs: 0, most_probes: 1000)

  items = item_0_in_every_other_place()
  Search<Int> { shape: "one item in every other place", items }.run(own_answer_but_0)
    .expect_finished(runs: half, most_probes: half + 1)
}

// The same untestable items are listed in an unwanted zone, and in one that has to be finished.
fn repeat_into_unwanted_zone() {
  found = Search<Int> {
    shape: "repeated into an unwanted zone",
    items: numbers(count - 2).map(at => at % half),
    known: Map.of([half - 2, half - 1], at => (at, own_answer(at))),
    goal: Goal { wanted: [half - 1] },
  }.run(no_answer)

  found.fail_unless(found.report is some(report) and report.is_finished() and found.known == half)
}

// The first item is listed again all through a patchy zone, after another answer.
fn break_promise_by_repeats() {
  var known = Map.of(numbers(count).filter(at => at % 4 == 3), at => (at, no_answer(at)))
  known[1] = :answer(1)
  items = numbers(count).map(at => if at % 4 == 0 { 0 } else { at })
  found = Search<Int> { shape: "promise broken by repeats", items, known }.run(_ => :answer(0))
  found.fail_unless(found.report is none)
}

fn give_up_on_half() {
  found = Search<Text> { shape: "half given up", goal: Goal { gap: 10_000 } }.run(
    item => if item < half { :untestable } else { :answer("a") }
  )

  found.expect_finished(runs: 1, most_probes: 160)
  found.fail_unless(
    found.report is some(report)
      and report.runs == [Run<Text> { first: half, last: count - 1, answer: "a" }]
      and report.zones == [Zone { first: 0, last: half - 1, doubt: :given_up }]
  )
}

// These goals skip little, so the zones have to be judged again and again.
fn search_with_goals() {
  for goal in [
    Goal<Int> { width: 1 },
    Goal<Int> { gap: 1 },
    Goal<Int> { wanted: [0, -1], gap: 2 },
  ] {
    Search<Int> { shape: "all untestable, {goal}", goal }.run(no_answer)
      .expect_finished(runs: 0, most_probes: count)
  }

  Search<Int> {
    shape: "all different and wanted",
    goal: Goal { wanted: numbers(count), gap: 1 },
  }.run(own_answer).expect_finished(runs: count, most_probes: count)

  Search<Int> {
    shape: "listed twice, with a gap",
    items: listed_twice(),
    goal: Goal { gap: 1 },
  }.run(no_answer).expect_finished(runs: 0, most_probes: half)

  Search<Int> {
    shape: "one item in every other place, with a width",
    items: item_0_in_every_other_place(),
    goal: Goal { width: 1 },
  }.run(own_answer_but_0).expect_finished(runs: half, most_probes: half + 1)

  Search<Int> { shape: "many blocks to give up", goal: Goal { gap: 5 } }
    .run(item => if item % 100 < 60 { :untestable } else { :answer(item / 100) })
    .expect_finished(runs: count / 100, most_probes: half)
}

// Each block of 40 has a zone that's given up, until the answer of a repeated item lands in it.
fn reopen_many_zones() {
  items = numbers(count).map(at => if at % 40 == 17 { at + 20 } else { at })
  var known = Known<Int, Int>()
  for at in 0..count {
    place = at % 40
    if place == 36 or place == 39 { known[at] = :answer(2 * (at / 40) + place / 39) }
    if place == 38 or (place < 36 and (place % 3 == 0 or place == 35)) { known[at] = :untestable }
  }

  Search<Int> { shape: "many zones reopened", items, known, goal: Goal { gap: 2 } }
    .run(item => :answer(2 * (item / 40)))
    .expect_finished(runs: count / 20, most_probes: count)
}

fn confirm_nine_suspects() {
  suspects = List.filled_by(9, i => 900_000 - 100_000 * i)
  found = Search<Int> { shape: "nine suspects", suspects }.run(ten_answers)
  found.fail_unless(
    found.known == 20
      and found.report is some(report)
      and report.is_finished()
      and report.boundaries.map(boundary => boundary.is_exact) == List.filled(9, true)
  )
}

// Each suspect cuts a few items off a zone that holds the rest of the list.
fn suspect_many() {
  tenths = List.filled_by(count / 10, i => 10 * i)
  for goal in [Goal<Int> {}, Goal<Int> { wanted: [count / 10 - 1], width: 5, gap: 5 }] {
    Search<Int> { shape: "every tenth suspected, {goal}", goal, suspects: copy tenths }
      .run(item => :answer(item / 10))
      .expect_finished(runs: count / 10, most_probes: count / 5)
  }

  suspects = numbers(count)
  Search<Int> { shape: "all suspected", goal: Goal { gap: 1 }, suspects }.run(own_answer)
    .expect_finished(runs: count, most_probes: count)

  // These zones begin and end with untestable items, so they have to be kept from being given up.
  // Each ten items take two probes for their suspect, and four to bisect the other eight.
  for gap in [Size(5), count] {
    shape = "each after an untestable item, with a gap of {gap}"
    Search<Int> { shape, goal: Goal { gap }, suspects: tenths.reversed() }
      .run(item => if item == 0 or item % 10 == 9 { :untestable } else { :answer(item / 10) })
      .expect_finished(runs: count / 10, most_probes: 6 * count / 10 + 1)
  }

  Search<Int> {
    shape: "all untestable, with a suspect",
    goal: Goal { width: 1 },
    suspects: [5],
  }.run(no_answer).expect_finished(runs: 0, most_probes: count)
}

// Each of these has a great many zones that are waiting for their turns.
fn share_among_many_zones() {
  Search<Int> { shape: "a change in every weekend", items: numbers(count - 1) }
    .run(item => if item % 7 >= 5 { :untestable } else { :answer(item / 7) })
    .expect_finished(runs: count / 7, most_probes: count)

  // The items at 1 and 3 in each five are untestable, and have a run of one between them.
  var known = Known<Int, Int>()
  for at in 0..count {
    if at % 5 != 2 {
      known[at] = if at % 5 is 1 | 3 { :untestable } else { :answer((at + 1) / 5) }
    }
  }

  found = Search<Int> { shape: "many zones on a cost budget", known, budget: :cost(count) }.run(
    item => :answer(item / 5 - count),
    cost: item => 1 + item.floor_mod(19),
  )

  found.fail_unless(
    found.report is some(report) and not report.is_finished() and report.runs.size >= count / 4
  )
}

fn main() {
  search_plain_lists()
  search_untestable_items()
  search_repeated_items()
  repeat_into_unwanted_zone()
  break_promise_by_repeats()
  give_up_on_half()
  search_with_goals()
  reopen_many_zones()
  confirm_nine_suspects()
  suspect_many()
  share_among_many_zones()
}
