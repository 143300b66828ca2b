// Works out what a list's outcomes show. It doesn't depend on how the probes were chosen, so a
// mistake in choosing them can waste probes, but can't make a report false.
//
// `outcomes` has an entry for each item, which is none if that item hasn't been probed.

// What probing one item gave.
pub type Outcome<Answer> = answer(Answer) | untestable

// The items at positions first..=last. Both ends gave this answer, so the promise covers the rest.
pub data Run<Answer> { first: Size, last: Size, answer: Answer }

// Where one run gives way to the next. If it isn't exact, a zone lies between the two.
pub data Boundary<Answer> {
  from: Answer,
  to: Answer,
  before: Size,  // The position of the last item that's known to give `from`.
  after: Size,   // The position of the first item that's known to give `to`.
  is_exact: Bool,
}

// The items at positions first..=last, whose answers are uncertain. They may hide whole runs.
pub data Zone { first: Size, last: Size, doubt: Doubt }

// Either all of a zone's items are untestable, or it has some that are still to be probed.
pub type Doubt = untestable | unfinished

// Each list is in order of position. Every item is in exactly one run or zone.
pub data Report<Answer> {
  runs: List<Run<Answer>>,
  boundaries: List<Boundary<Answer>>,
  zones: List<Zone>,
}

// Three positions, in order. The outer two gave the same answer, and the middle one gave another.
pub data BrokenPromise { earlier: Size, between: Size, later: Size }

pub BrokenPromise is Shown {
  fn text(self) -> Text {
    "the answer at position {@earlier} returned at {@later}, after a different one at {@between}"
  }
}

// Whether there's nothing left that a probe could settle.
pub fn Report.is_finished(self) -> Bool { @zones.all(zone => zone.doubt is :untestable) }

pub fn summarize<Answer: Key + Copy + Owned>(outcomes: [Outcome<Answer>?]) -> Report<Answer> {
  runs = runs_in(outcomes)
  Report { boundaries: boundaries_between(runs), zones: zones_around(runs, outcomes), runs }
}

fn runs_in<Answer: Key + Copy + Owned>(outcomes: [Outcome<Answer>?]) -> List<Run<Answer>> {
  var runs = List<Run<Answer>>(), first_seen = Map<Answer, Size>()
  for at, outcome in outcomes {
    some(:answer(answer)) = outcome else continue
    if edit runs.last() is some(latest) {
      if latest.answer == answer {
        latest.last = at
        continue
      }

      if first_seen.get(answer) is some(earlier) {
        fail BrokenPromise { earlier, between: latest.last, later: at }
      }
    }

    first_seen[answer] = at
    runs.push(Run { first: at, last: at, answer })
  }

  runs
}

fn boundaries_between<Answer: Copy + Owned>(runs: [Run<Answer>]) -> List<Boundary<Answer>> {
  var boundaries = List<Boundary<Answer>>()
  for i in 1..runs.size {
    before = runs[i - 1].last
    after = runs[i].first
    is_exact = after - before == 1
    boundaries.push(Boundary {
      from: runs[i - 1].answer,
      to: runs[i].answer,
      before,
      after,
      is_exact,
    })
  }

  boundaries
}

fn zones_around<Answer>(runs: [Run<Answer>], outcomes: [Outcome<Answer>?]) -> List<Zone> {
  var zones = List<Zone>(), start = 0
  for run in runs {
    if start < run.first { zones.push(zone_of(outcomes, start, run.first - 1)) }
    start = run.last + 1
  }

  if start < outcomes.size { zones.push(zone_of(outcomes, start, outcomes.size - 1)) }
  zones
}

fn zone_of<Answer>(outcomes: [Outcome<Answer>?], first: Size, last: Size) -> Zone {
  has_unprobed = outcomes[first..last + 1].any(outcome => outcome is none)
  Zone { first, last, doubt: if has_unprobed { :unfinished } else { :untestable } }
}
