// Checks that a search keeps to its budget, and spends it only on items that are still uncertain.
import runfinder { BrokenPromise, Known, Outcome, Run, Zone }
import ./helpers/bisection { outcomes_in_runs }
import ./helpers/examples { priced_days }
import ./helpers/model { has_answer_returned, seen_along }
import ./helpers/scene { Scene, numbers }
import ./helpers/stretches { Small, Stretch, builds_of, expect_truthful, scene_of }

test "a budget of nothing only reports what's known" {
  var scene = Scene(10, [5])
  expect scene.search(:probes(0)).zones == [Zone { first: 0, last: 9, doubt: :unfinished }]
  expect scene.asked.is_empty()
}

test "an untestable item uses up a probe" {
  var scene = Scene(10, [])
  scene.make_untestable(0, 10)
  expect not scene.search(:probes(9)).is_finished() and scene.asked.size == 9
}

test "an end that's too dear is left until a budget can afford it" {
  var scene = Scene(100, [])
  scene.costs[0] = 50
  scene.costs[99] = 50
  expect scene.search(:cost(49)).runs == [Run { first: 1, last: 98, answer: 0 }]
  expect scene.asked == [1, 98]

  expect scene.search(:cost(99)).zones == [Zone { first: 99, last: 99, doubt: :unfinished }]
  expect scene.search(:cost(50)).is_finished()
}

test "a budget that can only afford a weekend is spent on one" {
  var scene = priced_days(2004, 10)
  found = scene.search(:cost(15))
  expect scene.asked == [5] and found.runs.is_empty()
  expect found.zones == [Zone { first: 0, last: 3649, doubt: :unfinished }]
}

test "a search stops only when it can't afford any uncertain item" (
  stretches: List<Stretch>,
  limits: List<Small>,
) {
  builds = builds_of(stretches)
  var scene = scene_of(builds)
  for limit in limits {
    already = scene.asked.size
    report = scene.search(:cost(limit * 7))
    left = limit * 7 - scene.asked[already..].sum(at => builds[at].cost)
    expect left >= 0
    for zone in report.zones {
      for at in zone.first..=zone.last { expect scene.asked.has(at) or builds[at].cost > left }
    }

    expect_truthful(report, builds, scene.asked)
  }

  expect scene.search().is_finished()
  expect Set.of(scene.asked).size == scene.asked.size
}

fn answers_along(items: [Int], known: Known<Int, Int>) -> List<Int> {
  items.filter_map(item => if known.get(item) is some(:answer(answer)) { answer } else { none })
}

// The items that haven't been probed, and don't have the same answer somewhere on each side.
fn uncertain_items(items: [Int], known: Known<Int, Int>) -> List<Int> {
  numbers(0, items.size).filter_map(at => {
    after = answers_along(items[at..], known)
    is_covered = answers_along(items[..at], known).any(answer => after.has(answer))
    if is_covered or known.has(items[at]) { none } else { items[at] }
  })
}

// The costs are 0, 1 and 2 in rotation.
fn scene_with_small_costs(take truth: List<Outcome<Int>>) -> Scene {
  costs = List.filled_by(truth.size, item => Size(item % 3))
  Scene { ..Scene.of(truth), costs }
}

// Makes one call, and then replays its probes one at a time.
fn expect_no_waste(edit scene: Scene, limit: Size) {
  var replayed = copy scene.known, is_broken = false
  scene.asked.clear()
  _ = scene.search(:cost(limit)) catch BrokenPromise(_) { is_broken = true }

  for item in scene.asked {
    expect not has_answer_returned(seen_along(scene.items, replayed))
    expect uncertain_items(scene.items, replayed).has(item)
    replayed[item] = scene.truth[item]
  }

  left = limit - scene.spent()
  expect scene.known == replayed and left >= 0
  expect is_broken == has_answer_returned(seen_along(scene.items, scene.known))
  expect is_broken
    or uncertain_items(scene.items, scene.known).all(item => scene.costs[item] > left)
}

// Each edit spoils a list of the items 0 to 23, whose answer goes up at every sixth. It may repeat
// an item, or break the promise.
type Item = Int where 0 <= it < 24
type Edit = repeat(Item, Item) | untestable(Item) | answer(Item, Small) | known_already(Item)
type Edits = List<Edit> where it.size <= 12

test "a search probes only uncertain items, until it can't afford one or sees a broken promise" (
  edits: Edits,
  limits: List<Small>,
) {
  var scene = scene_with_small_costs(outcomes_in_runs([6, 6, 6, 6]))
  for change in edits {
    match change {
      :repeat(item, at) => scene.items.insert(at, item)
      :untestable(item) => scene.truth[item] = :untestable
      :answer(item, answer) => scene.truth[item] = :answer(answer)
      :known_already(item) => scene.known[item] = scene.truth[item]
    }
  }

  for limit in limits.first_items(3) { expect_no_waste(edit scene, limit) }
  expect_no_waste(edit scene, 100)
}

// Of the five items, two share an answer, two have their own, and one is untestable.
test "a search probes only uncertain items, in every list of six that's drawn from five" {
  five = scene_with_small_costs([:answer(0), :answer(0), :answer(1), :answer(2), :untestable])
  for code in 0..5.pow(6) {
    var scene = Scene { ..five, items: List.filled_by(6, at => code / 5.pow(at) % 5) }
    expect_no_waste(edit scene, 100)
  }
}
