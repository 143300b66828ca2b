// Checks the package against the spec's rules on generated lists, using only what a user can.
import runfinder { BrokenPromise, Budget, Known, Outcome, Report, find_runs }

type Small = Int where 0 <= it <= 5

// Some consecutive items that are alike.
type Stretch { extra_items: Small, changes_answer: Bool, is_untestable: Bool, cost: Small }

// The right answer is there even if a probe can't get it.
type Build { answer: Int, is_untestable: Bool, cost: Size = 1 }

fn builds_of(stretches: [Stretch]) -> List<Build> {
  var builds = List<Build>(), answer = 0
  for stretch in stretches {
    if stretch.changes_answer { answer += 1 }
    build = Build {
      answer,
      is_untestable: stretch.is_untestable,
      cost: stretch.cost * stretch.cost,
    }

    builds.grow_by(1 + stretch.extra_items, build)
  }

  builds
}

fn search(
  builds: [Build],
  edit known: Known<Int, Int>,
  edit asked: List<Int>,
  budget: Budget,
) -> Report<Int> {
  search_in(List.filled_by(builds.size, at => at), builds, edit known, edit asked, budget)
}

// Each item is the index of its build.
fn search_in(
  items: [Int],
  builds: [Build],
  edit known: Known<Int, Int>,
  edit asked: List<Int>,
  budget: Budget,
) -> Report<Int> {
  find_runs(items, edit known, at => probe(builds, at, edit asked), budget, at => builds[at].cost)
}

fn probe(builds: [Build], at: Int, edit asked: List<Int>) -> Outcome<Int> {
  asked.push(at)
  if builds[at].is_untestable { :untestable } else { :answer(builds[at].answer) }
}

fn expect_truthful(report: Report<Int>, builds: [Build], asked: [Int]) {
  for at, build in builds {
    runs = report.runs.filter(run => run.first <= at <= run.last)
    expect runs.size + report.zones.count(zone => zone.first <= at <= zone.last) == 1
    expect runs.all(run => run.answer == build.answer)
  }

  expect report.boundaries.size == max(report.runs.size - 1, 0)
  for boundary in report.boundaries {
    expect asked.has(boundary.before) and builds[boundary.before].answer == boundary.from
    expect asked.has(boundary.after) and builds[boundary.after].answer == boundary.to
    expect boundary.from != boundary.to
    expect boundary.is_exact == (boundary.after == boundary.before + 1)
  }

  for i in 1..report.zones.size { expect report.zones[i - 1].last + 1 < report.zones[i].first }

  for zone in report.zones {
    items = List.filled_by(zone.last - zone.first + 1, i => zone.first + i)
    expect items.all(at => builds[at].is_untestable or not asked.has(at))
    expect (zone.doubt is :untestable) == items.all(at => asked.has(at))
  }
}

// The first position, last position and answer of each run, found by testing every item.
fn runs_by_brute_force(builds: [Build]) -> List<(Int, Int, Int)> {
  var runs = List<(Int, Int, Int)>()
  for at, build in builds {
    if build.is_untestable { continue }
    if edit runs.last() is some(run) and run.2 == build.answer {
      run.1 = at
    } else {
      runs.push((at, at, build.answer))
    }
  }

  runs
}

test "a full search finds what probing every item would" (stretches: List<Stretch>) {
  builds = builds_of(stretches)
  var known = Known<Int, Int>(), asked = List<Int>()
  report = search(builds, edit known, edit asked, :unlimited)
  expect report.runs.map(run => (Int(run.first), Int(run.last), run.answer))
    == runs_by_brute_force(builds)

  expect report.is_finished() and Set.of(asked).size == asked.size
  expect_truthful(report, builds, asked)
}

test "a search in installments makes the same probes" (
  stretches: List<Stretch>,
  limits: List<Small>,
) {
  builds = builds_of(stretches)
  var known = Known<Int, Int>(), asked = List<Int>()
  for limit in limits {
    already = asked.size
    report = search(builds, edit known, edit asked, :probes(limit))
    expect asked.size - already <= limit
    expect report.is_finished() or asked.size - already == limit
    expect_truthful(report, builds, asked)
  }

  var known_at_once = Known<Int, Int>(), asked_at_once = List<Int>()
  expect search(builds, edit known, edit asked, :unlimited)
    == search(builds, edit known_at_once, edit asked_at_once, :unlimited)

  expect asked == asked_at_once
}

// Between installments, `known` also gains items that aren't in the list, as it would if it were
// shared with a search of another.
fn expect_same_probes_when_resumed(items: [Int], builds: [Build], limit: Size) {
  var known_at_once = Known<Int, Int>(), asked_at_once = List<Int>()
  _ = search_in(items, builds, edit known_at_once, edit asked_at_once, :unlimited)

  var known = Known<Int, Int>(), asked = List<Int>()
  while not search_in(items, builds, edit known, edit asked, :probes(limit)).is_finished() {
    known[-1 - known.size] = :untestable
  }

  expect asked == asked_at_once
}

test "installments make the same probes when items are listed several times in a row" (
  stretches: List<Stretch>,
  repeats: List<Size>,
  limit: Small,
) {
  builds = builds_of(stretches)
  if builds.is_empty() { return }
  items = List.filled_by(builds.size, at => at) + repeats.map(n => n % builds.size)
  expect_same_probes_when_resumed(items.sorted(), builds, limit + 1)
}

test "installments make the same probes when testable items are repeated later in their runs" (
  stretches: List<Stretch>,
  repeats: List<Size>,
  limit: Small,
) {
  builds = builds_of(stretches).map(build => Build { ..build, is_untestable: false })
  if builds.is_empty() { return }
  items = List.filled_by(builds.size, at => at) + repeats.map(n => n % builds.size)
  expect_same_probes_when_resumed(items.sorted_by(item => builds[item].answer), builds, limit + 1)
}

test "a search stops only when it can't afford any uncertain item" (
  stretches: List<Stretch>,
  limits: List<Small>,
) {
  builds = builds_of(stretches)
  var known = Known<Int, Int>(), asked = List<Int>()
  for limit in limits {
    already = asked.size
    report = search(builds, edit known, edit asked, :cost(limit * 7))
    left = limit * 7 - asked[already..].sum(at => builds[at].cost)
    expect left >= 0
    for zone in report.zones {
      for at in zone.first..=zone.last { expect asked.has(at) or builds[at].cost > left }
    }

    expect_truthful(report, builds, asked)
  }

  expect search(builds, edit known, edit asked, :unlimited).is_finished()
  expect Set.of(asked).size == asked.size
}

fn has_answer_returned(builds: [Build], asked: [Int]) -> Bool {
  answers = asked.sorted().filter(at => not builds[at].is_untestable).map(at => builds[at].answer)
  for i in 1..answers.size {
    if answers[i] != answers[i - 1] and answers[..i].has(answers[i]) { return true }
  }

  false
}

// It tries every list of six items that give one of three answers or are untestable.
test "a broken promise is reported exactly when it's seen, and ends the search" {
  for code in 0..4096 {
    digits = List.filled_by(6, at => (code >> (2 * at)) & 3)
    builds = digits.map(digit => Build { answer: digit, is_untestable: digit == 3 })
    var known = Known<Int, Int>(), asked = List<Int>()
    _ = search(builds, edit known, edit asked, :unlimited) catch BrokenPromise(broken) {
      expect broken.earlier < broken.between < broken.later
      expect [broken.earlier, broken.between, broken.later].all(at => known[at] is :answer(_))
      expect digits[broken.earlier] == digits[broken.later]
      expect digits[broken.earlier] != digits[broken.between]
      expect not has_answer_returned(builds, asked[..asked.size - 1])
      continue
    }

    expect not has_answer_returned(builds, asked)
  }
}

test "a list with repeated items is searched to the end" (items: List<Small>, untestable: Small) {
  var known = Known<Int, Int>(), asked = List<Int>()
  report = find_runs(items.map(item => Int(item)), edit known, item => {
    expect not asked.has(item)
    asked.push(item)
    if item == untestable { :untestable } else { :answer(item / 2) }
  }) catch BrokenPromise(broken) {
    expect items[broken.earlier] / 2 == items[broken.later] / 2
    expect items[broken.earlier] / 2 != items[broken.between] / 2
    return
  }

  expect report.is_finished()
}
