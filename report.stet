// Works out what a list's outcomes show. It doesn't depend on how the probes were chosen, so a
// mistake in choosing them can waste probes, but can't make a report false.
//
// `outcomes` has an entry for each item, which is none if that item hasn't been probed.
import ./goal { Goal, Wishlist, doubt_of, is_needed, marks_of }
import ./span { Span }
import ./survey { Doubt, Survey, is_zone }

// What probing one item gave.
pub type Outcome<Answer> = answer(Answer) | untestable

// The items at positions first..=last. Both ends gave this answer, so the promise covers the rest.
pub data Run<Answer> { first: Size, last: Size, answer: Answer }

// Where one run gives way to the next. If it isn't exact, a zone lies between the two.
pub data Boundary<Answer> {
  from: Answer,
  to: Answer,
  before: Size,  // The position of the last item that's known to give `from`.
  after: Size,   // The position of the first item that's known to give `to`.
  is_exact: Bool,
}

// The items at positions first..=last, whose answers are uncertain. They may hide whole runs.
pub data Zone { first: Size, last: Size, doubt: Doubt }

// Each list is in order of position. Every item is in exactly one run or zone, and no two zones
// touch.
pub data Report<Answer> {
  runs: List<Run<Answer>>,
  boundaries: List<Boundary<Answer>>,
  zones: List<Zone>,
}

// Three positions, in order. The outer two gave the same answer, and the middle one gave another.
pub data BrokenPromise { earlier: Size, between: Size, later: Size }

pub BrokenPromise is Shown {
  fn text(self) -> Text {
    "the answer at position {@earlier} returned at {@later}, after a different one at {@between}"
  }
}

// Whether there's nothing left that a probe could settle, apart from what the goal allows.
pub fn Report.is_finished(self) -> Bool { @zones.all(zone => zone.doubt is not :unfinished) }

pub fn summarize<Answer: Key + Copy + Owned>(
  outcomes: [Outcome<Answer>?],
  goal: Goal<Answer>,
) -> Report<Answer> {
  claim if fails BrokenPromise(broken) {
    shows_return(outcomes, broken.earlier, broken.between, broken.later)
  }

  claim if succeeds { keeps_promise(outcomes) and is_faithful(result, outcomes) }
  claim if succeeds {
    every zone in result.zones {
      zone.doubt == doubt_of(outcomes, goal, zone.first, zone.last)
    }
  }

  runs = runs_in(outcomes)
  survey = Wishlist<Answer>.new(goal.wanted, outcomes).survey(outcomes, goal)
  zones = zones_around(runs, outcomes, survey)
  Report { boundaries: boundaries_between(runs), zones, runs }
}

fn runs_in<Answer: Key + Copy + Owned>(outcomes: [Outcome<Answer>?]) -> List<Run<Answer>> {
  claim if fails BrokenPromise(broken) {
    shows_return(outcomes, broken.earlier, broken.between, broken.later)
  }

  claim if succeeds { result.all(run => run.first < outcomes.size) }
  claim if succeeds { are_runs_of(result, outcomes, outcomes.size) }

  var runs = List<Run<Answer>>(), first_seen = Map<Answer, Size>()
  for at, outcome in outcomes {
    invariant are_runs_of(runs, outcomes, at)
    invariant every run in runs { first_seen.has(run.answer) }
    invariant every answer, first in first_seen {
      gave(outcomes, first, answer) and runs.size > 0 and first <= runs[runs.size - 1].first
    }

    some(:answer(answer)) = outcome else continue
    if edit runs.last() is some(latest) {
      if latest.answer == answer {
        latest.last = at
        continue
      }

      if first_seen.get(answer) is some(earlier) {
        fail BrokenPromise { earlier, between: latest.last, later: at }
      }
    }

    first_seen[answer] = at
    runs.push(Run { first: at, last: at, answer })
  }

  runs
}

pub fn boundaries_between<Answer: Equal + Copy + Owned>(
  runs: [Run<Answer>],
) -> List<Boundary<Answer>> {
  claim are_boundaries_of(result, runs)

  var boundaries = List<Boundary<Answer>>()
  for i in 1..runs.size {
    before = runs[i - 1].last
    after = runs[i].first
    is_exact = after - before == 1
    boundaries.push(Boundary {
      from: runs[i - 1].answer,
      to: runs[i].answer,
      before,
      after,
      is_exact,
    })
  }

  boundaries
}

fn zones_around<Answer: Equal>(
  runs: [Run<Answer>],
  outcomes: [Outcome<Answer>?],
  survey: Survey,
) -> List<Zone> {
  require runs.all(run => run.first < outcomes.size)
  proved require survey.marks.size == outcomes.size
  proved require are_runs_of(runs, outcomes, outcomes.size)
  proved require every at, mark in survey.marks {
    (mark is :unprobed) == (outcomes[at] is none)
      and (mark is :untestable) == (outcomes[at] is some(:untestable))
  }

  claim every zone in result { is_zone_of(zone, outcomes) }
  claim every zone in result { zone.doubt == survey.ruling(zone.first, zone.last) }
  claim are_apart(result)
  claim every at in 0..outcomes.size { times_covered(at, runs, result) == 1 }

  var zones = List<Zone>(), start = 0
  for i, run in runs {
    invariant start == if i == 0 { 0 } else { runs[i - 1].last + 1 }
    invariant are_apart(zones) and every zone in zones { zone.last + 1 < start }
    invariant every at in 0..outcomes.size {
      times_covered(at, runs[..i], zones) == if at < start { 1 } else { 0 }
    }

    if start < run.first { zones.push(zone_of(survey, start, run.first - 1)) }
    start = run.last + 1
  }

  if start < outcomes.size { zones.push(zone_of(survey, start, outcomes.size - 1)) }
  zones
}

fn zone_of(survey: Survey, first: Size, last: Size) -> Zone {
  proved require is_zone(survey.marks, first, last)

  Zone { first, last, doubt: survey.doubt(Span { first, last }) }
}

// The claims above are written in terms of these definitions, which are never compiled.

// Whether the item at this position was probed, and gave this answer.
pub spec fn gave<Answer: Equal>(outcomes: [Outcome<Answer>?], at: Int, answer: Answer) -> Bool {
  0 <= at < outcomes.size and outcomes[at] is some(:answer(given)) and given == answer
}

pub spec fn shows_return<Answer: Equal>(
  outcomes: [Outcome<Answer>?],
  earlier: Int,
  between: Int,
  later: Int,
) -> Bool {
  0 <= earlier < between < later < outcomes.size
    and outcomes[earlier] is some(:answer(answer))
    and outcomes[between] is some(:answer(other))
    and other != answer
    and gave(outcomes, later, answer)
}

pub spec fn keeps_promise<Answer: Equal>(outcomes: [Outcome<Answer>?]) -> Bool {
  every later in 0..outcomes.size {
    every between in 0..later {
      every earlier in 0..between { not shows_return(outcomes, earlier, between, later) }
    }
  }
}

// Whether a probe here could tell us something new.
pub spec fn is_uncertain<Answer: Equal>(outcomes: [Outcome<Answer>?], at: Int) -> Bool {
  0 <= at < outcomes.size and outcomes[at] is none and not is_covered(outcomes, at)
}

// Whether this position is at or between two that gave the same answer.
spec fn is_covered<Answer: Equal>(outcomes: [Outcome<Answer>?], at: Int) -> Bool {
  any first, outcome in outcomes {
    first <= at
      and outcome is some(:answer(answer))
      and any last in at..outcomes.size { gave(outcomes, last, answer) }
  }
}

pub spec fn is_faithful<Answer: Equal>(
  report: Report<Answer>,
  outcomes: [Outcome<Answer>?],
) -> Bool {
  are_runs_of(report.runs, outcomes, outcomes.size)
    and are_boundaries_of(report.boundaries, report.runs)
    and (every zone in report.zones { is_zone_of(zone, outcomes) })
    and are_apart(report.zones)
    and every at in 0..outcomes.size { times_covered(at, report.runs, report.zones) == 1 }
}

// Each run starts and ends with its answer. They're in order, no two have the same answer, and they
// account for every answer before `end`.
spec fn are_runs_of<Answer: Equal>(
  runs: [Run<Answer>],
  outcomes: [Outcome<Answer>?],
  end: Int,
) -> Bool {
  (every run in runs {
    run.first <= run.last < end
      and gave(outcomes, run.first, run.answer)
      and gave(outcomes, run.last, run.answer)
  })
    and (every j in 0..runs.size {
      every i in 0..j {
        runs[i].last < runs[j].first and runs[i].answer != runs[j].answer
      }
    })
    and every at, outcome in outcomes {
      if at < end and outcome is some(:answer(answer)) {
        any run in runs { run.first <= at <= run.last and run.answer == answer }
      }
    }
}

spec fn are_boundaries_of<Answer: Equal>(
  boundaries: [Boundary<Answer>],
  runs: [Run<Answer>],
) -> Bool {
  boundaries.size == max(runs.size - 1, 0) and every i, boundary in boundaries {
    boundary.before == runs[i].last
      and boundary.from == runs[i].answer
      and boundary.after == runs[i + 1].first
      and boundary.to == runs[i + 1].answer
      and boundary.is_exact == (boundary.before + 1 == boundary.after)
  }
}

// A zone holds no answer, and reaches to an answer or an end of the list on each side.
spec fn is_zone_of<Answer>(zone: Zone, outcomes: [Outcome<Answer>?]) -> Bool {
  zone.first <= zone.last < outcomes.size
    and (zone.first == 0 or outcomes[zone.first - 1] is some(:answer(_)))
    and (zone.last == outcomes.size - 1 or outcomes[zone.last + 1] is some(:answer(_)))
    and (every at in zone.first..=zone.last {
      outcomes[at] is none or outcomes[at] is some(:untestable)
    })
    and (zone.doubt is :untestable)
      == every at in zone.first..=zone.last { outcomes[at] is some(:untestable) }
}

// The zones are in order, and no two touch.
spec fn are_apart(zones: [Zone]) -> Bool {
  every j in 0..zones.size {
    every i in 0..j { zones[i].last + 1 < zones[j].first }
  }
}

spec fn times_covered<Answer>(at: Int, runs: [Run<Answer>], zones: [Zone]) -> Int {
  runs.count(run => run.first <= at <= run.last)
    + zones.count(zone => zone.first <= at <= zone.last)
}

// A report is unfinished exactly when some item is worth probing.
pub proof fn unfinished_leaves_work<Answer: Equal>(
  report: Report<Answer>,
  outcomes: [Outcome<Answer>?],
  goal: Goal<Answer>,
) {
  require keeps_promise(outcomes) and is_faithful(report, outcomes)
  require every zone in report.zones {
    zone.doubt == doubt_of(outcomes, goal, zone.first, zone.last)
  }

  claim report.zones.any(zone => zone.doubt is :unfinished)
    == any at in 0..outcomes.size { is_uncertain(outcomes, at) and is_needed(outcomes, goal, at) }

  marks = marks_of(outcomes, goal.wanted)
  prove every zone in report.zones { is_zone(marks, zone.first, zone.last) }
}

// Once no item is uncertain, probing the rest would change nothing, if the promise is kept.
pub proof fn settled_fits_truth<Answer: Equal>(
  report: Report<Answer>,
  outcomes: [Outcome<Answer>?],
  truth: [Outcome<Answer>?],
) {
  require is_faithful(report, outcomes) and keeps_promise(truth) and truth.size == outcomes.size
  require every at, outcome in outcomes { outcome is none or outcome == truth[at] }
  require every at in 0..outcomes.size { not is_uncertain(outcomes, at) }
  claim is_faithful(report, truth)
}

// When every item has an outcome, just one report is faithful to them.
pub proof fn only_one_report<Answer: Equal>(
  a: Report<Answer>,
  b: Report<Answer>,
  truth: [Outcome<Answer>?],
) {
  require is_faithful(a, truth)
    and is_faithful(b, truth)
    and every outcome in truth { outcome is not none }
  claim a == b

  prove every run in a.runs { b.runs.has(run) }
  prove every run in b.runs { a.runs.has(run) }

  same_in_order(a.runs, b.runs, run => run.first)
  prove every zone in a.zones { b.zones.has(zone) } by { shares_zone(a, b, truth, zone) }
  prove every zone in b.zones { a.zones.has(zone) } by { shares_zone(b, a, truth, zone) }
  same_in_order(a.zones, b.zones, zone => zone.first)
}

proof fn shares_zone<Answer: Equal>(
  a: Report<Answer>,
  b: Report<Answer>,
  truth: [Outcome<Answer>?],
  zone: Zone,
) {
  require is_faithful(a, truth) and is_faithful(b, truth) and a.runs == b.runs and a.zones.has(zone)
  require every outcome in truth { outcome is not none }
  claim b.zones.has(zone)

  prove times_covered(zone.first, a.runs, a.zones) == 1
    and times_covered(zone.first, b.runs, b.zones) == 1
  prove any other in b.zones { other.first <= zone.first <= other.last }
}

// Two lists with the same members are equal if the keys of both rise.
proof fn same_in_order<T: Equal>(a: [T], b: [T], key: fn(T) -> Int) {
  require (every x in a { b.has(x) }) and every x in b { a.has(x) }
  require every j in 0..a.size {
    every i in 0..j { key(a[i]) < key(a[j]) }
  }

  require every j in 0..b.size {
    every i in 0..j { key(b[i]) < key(b[j]) }
  }

  claim a == b

  if a.size > 0 and b.size > 0 { same_in_order(a[..a.size - 1], b[..b.size - 1], key) }
}
