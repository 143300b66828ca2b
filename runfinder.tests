// Checks plain searches. Each other subject has a file of its own in tests/.
import ./tests/helpers/bisection { RunLengths, most_probes, outcomes_in_runs }
import ./tests/helpers/scene { Scene, numbers }
import ./tests/helpers/stretches { Build, Small, Stretch, builds_of, expect_truthful, scene_of }

test "an empty list needs no probes" {
  var scene = Scene(0, [])
  expect scene.search().runs.is_empty() and scene.asked.is_empty()
}

test "a single item is probed once" {
  var scene = Scene(1, [])
  expect scene.search().runs == [Run { first: 0, last: 0, answer: 0 }] and scene.asked == [0]
}

test "ends that agree settle the whole list" {
  var scene = Scene(1000, [])
  expect scene.search().runs == [Run { first: 0, last: 999, answer: 0 }]
  expect scene.asked == [0, 999]
}

test "one change among 257 items takes the ends and eight more probes" {
  for change in 1..257 {
    var scene = Scene(257, [change])
    expect scene.search().boundaries
      == [Boundary { from: 0, to: 1, before: change - 1, after: change, is_exact: true }]

    expect scene.asked.size == 10
  }
}

test "a run of a single item is found" {
  var scene = Scene(1000, [300, 301, 800])
  expect scene.search().runs.map(run => (run.first, run.last))
    == [(0, 299), (300, 300), (301, 799), (800, 999)]
}

// The first position, last position and answer of each run, found by testing every item.
fn runs_by_brute_force(builds: [Build]) -> List<(Int, Int, Int)> {
  var runs = List<(Int, Int, Int)>()
  for at, build in builds {
    if build.is_untestable { continue }
    if edit runs.last() is some(run) and run.2 == build.answer {
      run.1 = at
    } else {
      runs.push((at, at, build.answer))
    }
  }

  runs
}

test "a full search finds what probing every item would" (stretches: List<Stretch>) {
  builds = builds_of(stretches)
  var scene = scene_of(builds)
  report = scene.search()
  expect report.runs.map(run => (Int(run.first), Int(run.last), run.answer))
    == runs_by_brute_force(builds)

  expect report.is_finished() and Set.of(scene.asked).size == scene.asked.size
  expect_truthful(report, builds, scene.asked)
}

test "items that cost the same take no more probes than bisection" (
  lengths: RunLengths,
  cost: Small,
) {
  truth = outcomes_in_runs(lengths)
  var known = Known<Int, Int>()
  report = find_runs(numbers(0, truth.size), edit known, at => truth[at], cost: _ => cost)
  expect report.runs.size == lengths.size and report.zones.is_empty()
  expect known.size <= most_probes(truth.size, lengths.size - 1)
}

test "the ends come first, whatever is known and whatever they cost" (
  lengths: RunLengths,
  known_already: List<Size>,
) {
  truth = outcomes_in_runs(lengths)
  last = truth.size - 1
  var known = Map.of(known_already.map(n => n % truth.size), at => (Int(at), truth[at]))
  _ = find_runs(numbers(0, truth.size), edit known, at => truth[at], :probes(2), at => {
    if at == 0 or at == last { 1000 } else { 1 }
  })

  expect known.has(0) and known.has(last)
}
