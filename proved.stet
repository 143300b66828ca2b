// A generic function is proved only for the types and closures that it's given. This file gives
// find_runs a probe that may answer anything or fail, and a cost that may differ for each item.
import ./goal { is_needed }
import ./report {
  is_uncertain, keeps_promise, only_one_report, settled_fits_truth, unfinished_leaves_work,
}
import ./runfinder { BrokenPromise, Budget, Goal, Known, Outcome, Report, find_runs }

pub data Build { id: Int, minutes: Size }
pub data Offline {}

pub port Tester {
  try_build(build: Build) -> Outcome<Text> fails Offline
}

pub fn search_builds(
  builds: [Build],
  edit known: Known<Build, Text>,
  budget: Budget,
  goal: Goal<Text>,
  suspects: [Build],
) -> Report<Text> {
  // A search always ends, if each probe does.
  claim terminates

  // The claims of find_runs are about the calls of `ask`. Those are the real probes, one for one.
  claim Tester.try_build.calls.size == runfinder.ask.calls.size
  claim every Tester.try_build(build) returned outcome { known.get(build) == outcome }

  // No build is probed twice, and `known` gains nothing but what real probes returned.
  claim before Tester.try_build(build) {
    not (old known).has(build) and Tester.try_build(build) never called
  }

  claim every build, outcome in known {
    (old known).has(build) or Tester.try_build(build) returned outcome
  }

  // A probe's failure ends the search and is passed on, so it's never taken for an outcome.
  claim before Tester.try_build { Tester.try_build never failed }
  claim (fails Offline) == (Tester.try_build failed)

  // An exact boundary lies between neighbors that were both probed, and gave different answers.
  claim if succeeds {
    every boundary in result.boundaries {
      if boundary.is_exact {
        boundary.after == boundary.before + 1
          and boundary.after < builds.size
          and boundary.from != boundary.to
          and known.get(builds[boundary.before]) == :answer(boundary.from)
          and known.get(builds[boundary.after]) == :answer(boundary.to)
      }
    }
  }

  // Whatever the unprobed items would really say, a caller who keeps the promise is never blamed
  // for breaking it, and is never told a wrong answer for any item.
  claim every truth: List<Text> {
    if could_be_true(truth, builds, known) {
      not fails BrokenPromise
        and if succeeds {
          every run in result.runs {
            every at in run.first..=run.last { truth[at] == run.answer }
          }
        }
    }
  }

  // Without a goal, a report is finished exactly when each build is in a run, or has proved
  // untestable.
  claim if succeeds and goal.wanted.is_empty() and goal.width == 0 and goal.gap == 0 {
    result.is_finished() == every at, build in builds {
      known.get(build) is some(:untestable)
        or any run in result.runs { run.first <= at <= run.last }
    }
  }

  // With any goal, a report is finished exactly when no build is left that's worth probing.
  claim if succeeds {
    outcomes = builds.map(build => known.get(build))
    result.is_finished() == every at in 0..builds.size {
      not (is_uncertain(outcomes, at) and is_needed(outcomes, goal, at))
    }
  }

  // A zone that's given up has a build that proved untestable in any stretch longer than the gap.
  claim if succeeds {
    every zone in result.zones {
      if zone.doubt is :given_up {
        every start in zone.first..=zone.last - goal.gap {
          any at in start..=start + goal.gap { known.get(builds[at]) is some(:untestable) }
        }
      }
    }
  }

  // A zone that's narrow enough is within the width, and never holds the oldest or newest build.
  claim if succeeds {
    every zone in result.zones {
      if zone.doubt is :narrow_enough {
        zone.last - zone.first < goal.width and 0 < zone.first and zone.last < builds.size - 1
      }
    }
  }

  // If the caller keeps the promise, an unwanted zone hides no answer that they named.
  claim every truth: List<Text> {
    if could_be_true(truth, builds, known) and succeeds {
      every zone in result.zones {
        if zone.doubt is :unwanted {
          not goal.wanted.is_empty()
            and every at in zone.first..=zone.last { not goal.wanted.has(truth[at]) }
        }
      }
    }
  }

  // With no limit, a search leaves no zone unfinished.
  claim if succeeds and budget is :unlimited { result.is_finished() }

  found = find_runs(
    builds,
    edit known,
    build => Tester.try_build(build),
    budget,
    build => build.minutes,
    goal,
    suspects,
  )
  proof unfinished_leaves_work(found, builds.map(build => known.get(build)), goal)
  found
}

// A suspect is never taken for a fact. If the caller keeps the promise, two searches with no budget
// and no goal end with the same report, whatever each suspects and whatever each knew at first.
pub fn search_twice(
  builds: [Build],
  edit known: Known<Build, Text>,
  suspects: [Build],
  edit other_known: Known<Build, Text>,
  other_suspects: [Build],
) -> (Report<Text>, Report<Text>) {
  claim every truth: List<Outcome<Text>?> {
    if succeeds
        and could_be_outcomes(truth, builds, known)
        and could_be_outcomes(truth, builds, other_known) {
      result.0 == result.1
    }
  }

  found = search_fully(builds, edit known, suspects)
  other = search_fully(builds, edit other_known, other_suspects)
  prove every truth: List<Outcome<Text>?> {
    if could_be_outcomes(truth, builds, known) and could_be_outcomes(truth, builds, other_known) {
      found == other
    }
  } by {
    if could_be_outcomes(truth, builds, known) and could_be_outcomes(truth, builds, other_known) {
      // Both reports are faithful to what probing every build would give, and only one can be.
      settled_fits_truth(found, builds.map(build => known.get(build)), truth)
      settled_fits_truth(other, builds.map(build => other_known.get(build)), truth)
      only_one_report(found, other, truth)
    }
  }

  (found, other)
}

// With no budget and no goal, a search leaves no build uncertain.
fn search_fully(
  builds: [Build],
  edit known: Known<Build, Text>,
  suspects: [Build],
) -> Report<Text> {
  claim if succeeds {
    outcomes = builds.map(build => known.get(build))
    report.is_faithful(result, outcomes)
      and every at in 0..builds.size { not is_uncertain(outcomes, at) }
  }

  found = find_runs(
    builds,
    edit known,
    build => Tester.try_build(build),
    cost: build => build.minutes,
    suspects: suspects,
  )
  spec seen = builds.map(build => known.get(build))
  proof unfinished_leaves_work(found, seen, Goal {})
  found
}

// Whether probing every build could give these outcomes, and keep the promise.
spec fn could_be_outcomes(
  truth: [Outcome<Text>?],
  builds: [Build],
  known: Known<Build, Text>,
) -> Bool {
  truth.size == builds.size and keeps_promise(truth) and every at, build in builds {
    truth[at] is not none and (known.get(build) is none or known.get(build) == truth[at])
  }
}

// Whether these answers, one for each build, keep the promise and agree with what's known.
spec fn could_be_true(truth: [Text], builds: [Build], known: Known<Build, Text>) -> Bool {
  truth.size == builds.size
    and (every at, build in builds {
      if known.get(build) is some(:answer(answer)) { truth[at] == answer }
    })
    and every later in 0..truth.size {
      every earlier in 0..later {
        if truth[earlier] == truth[later] {
          every at in earlier..later { truth[at] == truth[later] }
        }
      }
    }
}
