// Keeps track of which items are still uncertain as outcomes arrive, without reading the whole list
// each time as a report does. The answers are given as numbers.
import ./report { Outcome, gave, is_uncertain, keeps_promise }
import ./span { Span }

// An item is settled once it lies within a run.
pub type State = open | untestable | settled

pub type Coverage {
  pub readonly states: List<State>,
  runs: Map<Size, Span> = Map(),

  // The states aren't kept up once this is true.
  pub readonly is_promise_broken: Bool = false,

  // What has been marked at each position.
  pub readonly outcomes: ProofOnly<List<Outcome<Size>?>>,
}
  claim @outcomes.size == @states.size
  claim if @is_promise_broken { not keeps_promise(@outcomes) }
  claim if not @is_promise_broken { fit_outcomes(@states, @runs, @outcomes) }

pub fn Coverage.new(outcomes: [Outcome<Size>?]) -> Coverage {
  claim result.states.size == outcomes.size
  claim result.outcomes == outcomes

  var coverage = Coverage {
    states: List.filled(outcomes.size, State.open),
    outcomes: proof_only(outcomes.map(_ => none)),
  }

  for at, outcome in outcomes {
    invariant every i in 0..outcomes.size {
      coverage.outcomes[i] == if i < at { outcomes[i] } else { none }
    }

    if outcome is some(earlier) { coverage.mark(at, earlier) }
  }

  coverage
}

// Marks the position that was probed, and any others that have the same item.
pub fn Coverage.mark_item(edit self, probed: Size, repeats: [Size], outcome: Outcome<Size>) {
  proved require probed < @states.size and @outcomes[probed] is none
  proved require every at in repeats { at < @states.size and @outcomes[at] is none }
  claim @states.size == old @states.size
  claim every at, marked in @outcomes {
    marked == if at == probed or repeats.has(at) { some(outcome) } else { (old @outcomes)[at] }
  }

  claim unprobed(@outcomes) < unprobed(old @outcomes)
  claim every at, state in @states {
    if state is :open { (old @states)[at] is :open }
  }

  @mark(probed, outcome)
  for i, at in repeats {
    invariant every other, marked in @outcomes {
      marked
        == if other == probed or repeats[..i].has(other) {
          some(outcome)
        } else {
          (old @outcomes)[other]
        }
    }

    @mark(at, outcome)
  }
}

// An answer that has been seen before stretches its run as far as this position.
fn Coverage.mark(edit self, at: Size, outcome: Outcome<Size>) {
  proved require at < @states.size and (@outcomes[at] is none or @outcomes[at] == outcome)
  claim @states.size == old @states.size
  claim @outcomes == (old @outcomes).with_item_at(at, some(outcome))
  claim every other, state in @states {
    if state is :open { (old @states)[other] is :open }
  }

  @outcomes = proof_only(@outcomes.with_item_at(at, some(outcome)))
  if @is_promise_broken { return }
  :answer(answer) = outcome else {
    if @states[at] is :open { @states[at] = :untestable }
    return
  }

  (start, end, run) = match @runs.get(answer) {
    none => (at, at + 1, Span { first: at, last: at })
    some(run) if at < run.first => (at, run.first, Span { ..run, first: at })
    some(run) => (run.last + 1, at + 1, Span { ..run, last: max(run.last, at) })
  }

  @runs[answer] = run
  @is_promise_broken = not settle(edit @states, start, end)
}

// Returns false if another run is in the way.
fn settle(edit states: List<State>, start: Int, end: Int) -> Bool {
  proved require 0 <= start and end <= states.size
  claim states.size == old states.size
  claim result == every at in start..end { (old states)[at] is not :settled }
  claim every at, state in states { state is :settled or state == (old states)[at] }
  claim if result {
    every at, state in states {
      state == if start <= at < end { :settled } else { (old states)[at] }
    }
  }

  for at in start..end {
    if states[at] is :settled { return false }
    states[at] = :settled
  }

  true
}

// Until the promise is seen to be broken, the open items are exactly the uncertain ones.
pub proof fn states_are_right(coverage: Coverage) {
  claim coverage.is_promise_broken == not keeps_promise(coverage.outcomes)
  claim if not coverage.is_promise_broken {
    every at, state in coverage.states { (state is :open) == is_uncertain(coverage.outcomes, at) }
  }
}

pub spec fn unprobed(outcomes: [Outcome<Size>?]) -> Int {
  outcomes.count(outcome => outcome is none)
}

spec fn fit_outcomes(states: [State], runs: Map<Size, Span>, outcomes: [Outcome<Size>?]) -> Bool {
  opaque
  states.size == outcomes.size
    and (every answer, run in runs {
      gave(outcomes, run.first, answer)
        and gave(outcomes, run.last, answer)
        and every at in run.first..=run.last { states[at] is :settled }
    })
    and (every answer, run in runs {
      every other, other_run in runs {
        answer == other or run.last < other_run.first or other_run.last < run.first
      }
    })
    and (every at, outcome in outcomes {
      if outcome is some(:answer(answer)) {
        runs.get(answer) is some(run) and run.first <= at <= run.last
      }
    })
    and every at, state in states {
      match state {
        :open => outcomes[at] is none
        :untestable => outcomes[at] is some(:untestable)
        :settled => any _, run in runs { run.first <= at <= run.last }
      }
    }
}
