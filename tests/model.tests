// Checks the package against the spec's rules on generated lists, using only what a user can.
import runfinder { BrokenPromise, Known, find_runs }
import ./helpers/model { Seen, has_answer_returned }
import ./helpers/scene { Scene }
import ./helpers/stretches { Build, Small, Stretch, builds_of, expect_truthful, scene_of }

// The first position, last position and answer of each run, found by testing every item.
fn runs_by_brute_force(builds: [Build]) -> List<(Int, Int, Int)> {
  var runs = List<(Int, Int, Int)>()
  for at, build in builds {
    if build.is_untestable { continue }
    if edit runs.last() is some(run) and run.2 == build.answer {
      run.1 = at
    } else {
      runs.push((at, at, build.answer))
    }
  }

  runs
}

test "a full search finds what probing every item would" (stretches: List<Stretch>) {
  builds = builds_of(stretches)
  var scene = scene_of(builds)
  report = scene.search()
  expect report.runs.map(run => (Int(run.first), Int(run.last), run.answer))
    == runs_by_brute_force(builds)

  expect report.is_finished() and Set.of(scene.asked).size == scene.asked.size
  expect_truthful(report, builds, scene.asked)
}

test "a search stops only when it can't afford any uncertain item" (
  stretches: List<Stretch>,
  limits: List<Small>,
) {
  builds = builds_of(stretches)
  var scene = scene_of(builds)
  for limit in limits {
    already = scene.asked.size
    report = scene.search(:cost(limit * 7))
    left = limit * 7 - scene.asked[already..].sum(at => builds[at].cost)
    expect left >= 0
    for zone in report.zones {
      for at in zone.first..=zone.last { expect scene.asked.has(at) or builds[at].cost > left }
    }

    expect_truthful(report, builds, scene.asked)
  }

  expect scene.search().is_finished()
  expect Set.of(scene.asked).size == scene.asked.size
}

// What these probes showed at each position.
fn seen_by(probes: [Int], scene: Scene) -> List<Seen> {
  scene.items.map(item => if probes.has(item) { scene.truth[item] } else { none })
}

// It tries every list of six items that give one of three answers or are untestable.
test "a broken promise is reported exactly when it's seen, and ends the search" {
  for code in 0..4096 {
    digits = List.filled_by(6, at => (code >> (2 * at)) & 3)
    builds = digits.map(digit => Build { answer: digit, is_untestable: digit == 3 })
    var scene = scene_of(builds)
    _ = scene.search() catch BrokenPromise(broken) {
      expect broken.earlier < broken.between < broken.later
      expect [broken.earlier, broken.between, broken.later].all(at => scene.known[at] is :answer(_))
      expect digits[broken.earlier] == digits[broken.later]
      expect digits[broken.earlier] != digits[broken.between]
      expect not has_answer_returned(seen_by(scene.asked[..scene.asked.size - 1], scene))
      continue
    }

    expect not has_answer_returned(seen_by(scene.asked, scene))
  }
}

test "a list with repeated items is searched to the end" (items: List<Small>, untestable: Small) {
  var known = Known<Int, Int>(), asked = List<Int>()
  report = find_runs(items.map(item => Int(item)), edit known, item => {
    expect not asked.has(item)
    asked.push(item)
    if item == untestable { :untestable } else { :answer(item / 2) }
  }) catch BrokenPromise(broken) {
    expect items[broken.earlier] / 2 == items[broken.later] / 2
    expect items[broken.earlier] / 2 != items[broken.between] / 2
    return
  }

  expect report.is_finished()
}
