// Checks what happens when an answer returns after a different one.
import runfinder { Boundary, BrokenPromise, Goal }
import ./helpers/examples { builds, exact_change }
import ./helpers/model { Seen, has_answer_returned }
import ./helpers/scene { Scene }
import ./helpers/stretches { Build, scene_of }

test "the search stops as soon as an answer returns, and keeps what it learned" {
  var scene = Scene(101, [10, 60])
  scene.truth[25] = :answer(2)
  expect scene.search() fails BrokenPromise { earlier: 25, between: 50, later: 100 }
  expect scene.asked == [0, 100, 50, 25] and scene.known.size == 4

  expect scene.search() fails BrokenPromise { earlier: 25, between: 50, later: 100 }
  expect scene.asked.size == 4
}

test "a broken promise among unwanted answers is still reported" {
  var scene = Scene { ..Scene(10, []), goal: Goal { wanted: [2] } }
  for (item, answer) in [(0, 0), (3, 1), (6, 0), (7, 2), (9, 2)] {
    scene.known[item] = :answer(answer)
  }

  expect scene.search() fails BrokenPromise { earlier: 0, between: 3, later: 6 }
  expect scene.asked.is_empty()
}

test "a flaky answer that broke the promise stops every search, until it's removed" {
  var scene = builds()
  scene.truth[999] = :answer(2)
  expect scene.search() fails BrokenPromise { earlier: 0, between: 999, later: 1124 }
  expect scene.asked == [0, 1999, 999, 1499, 499, 749, 1249, 874, 1124]

  scene.asked.clear()
  expect scene.search(:probes(0)) fails BrokenPromise { earlier: 0, between: 999, later: 1124 }

  _ = scene.known.swap_remove(999)
  found = scene.search()
  expect scene.asked == [1186, 1217, 1233, 1241, 1237, 1235, 1234]
  expect found.is_finished() and found.boundaries == [exact_change()]
}

test "a flaky answer that breaks no promise can give a false exact boundary" {
  var scene = builds()
  scene.truth[1499] = :answer(0)
  found = scene.search()
  expect found.is_finished()
  expect found.boundaries
    == [Boundary { from: 0, to: 1, before: 1499, after: 1500, is_exact: true }]
}

// What these probes showed at each position.
fn seen_by(probes: [Int], scene: Scene) -> List<Seen> {
  scene.items.map(item => if probes.has(item) { scene.truth[item] } else { none })
}

// It tries every list of six items that give one of three answers or are untestable.
test "a broken promise is reported exactly when it's seen, and ends the search" {
  for code in 0..4096 {
    digits = List.filled_by(6, at => (code >> (2 * at)) & 3)
    builds = digits.map(digit => Build { answer: digit, is_untestable: digit == 3 })
    var scene = scene_of(builds)
    _ = scene.search() catch BrokenPromise(broken) {
      expect broken.earlier < broken.between < broken.later
      expect [broken.earlier, broken.between, broken.later].all(at => scene.known[at] is :answer(_))
      expect digits[broken.earlier] == digits[broken.later]
      expect digits[broken.earlier] != digits[broken.between]
      expect not has_answer_returned(seen_by(scene.asked[..scene.asked.size - 1], scene))
      continue
    }

    expect not has_answer_returned(seen_by(scene.asked, scene))
  }
}
