// Checks which items are probed, and how many, on generated lists.
import runfinder { BrokenPromise, Known, Outcome, find_runs }
import ./helpers/bisection { RunLengths, most_probes, outcomes_of }
import ./helpers/model { has_answer_returned, seen_along }
import ./helpers/scene { Scene, numbers }
import ./helpers/stretches { Small }

test "items that cost the same take no more probes than bisection" (
  lengths: RunLengths,
  cost: Small,
) {
  truth = outcomes_of(lengths)
  var known = Known<Int, Int>()
  report = find_runs(numbers(0, truth.size), edit known, at => truth[at], cost: _ => cost)
  expect report.runs.size == lengths.size and report.zones.is_empty()
  expect known.size <= most_probes(truth.size, lengths.size - 1)
}

test "the ends come first, whatever is known and whatever they cost" (
  lengths: RunLengths,
  known_already: List<Size>,
) {
  truth = outcomes_of(lengths)
  last = truth.size - 1
  var known = Map.of(known_already.map(n => n % truth.size), at => (Int(at), truth[at]))
  _ = find_runs(numbers(0, truth.size), edit known, at => truth[at], :probes(2), at => {
    if at == 0 or at == last { 1000 } else { 1 }
  })

  expect known.has(0) and known.has(last)
}

// The tests below allow what the others rule out: repeated items, and broken promises.

fn answers_along(items: [Int], known: Known<Int, Int>) -> List<Int> {
  items.filter_map(item => if known.get(item) is some(:answer(answer)) { answer } else { none })
}

// The items that haven't been probed, and don't have the same answer somewhere on each side.
fn uncertain_items(items: [Int], known: Known<Int, Int>) -> List<Int> {
  numbers(0, items.size).filter_map(at => {
    after = answers_along(items[at..], known)
    is_covered = answers_along(items[..at], known).any(answer => after.has(answer))
    if is_covered or known.has(items[at]) { none } else { items[at] }
  })
}

// The costs are 0, 1 and 2 in rotation.
fn scene_with_small_costs(take truth: List<Outcome<Int>>) -> Scene {
  costs = List.filled_by(truth.size, item => Size(item % 3))
  Scene { ..Scene.of(truth), costs }
}

// Makes one call, and then replays its probes one at a time.
fn expect_no_waste(edit scene: Scene, limit: Size) {
  var replayed = copy scene.known, is_broken = false
  scene.asked.clear()
  _ = scene.search(:cost(limit)) catch BrokenPromise(_) { is_broken = true }

  for item in scene.asked {
    expect not has_answer_returned(seen_along(scene.items, replayed))
    expect uncertain_items(scene.items, replayed).has(item)
    replayed[item] = scene.truth[item]
  }

  left = limit - scene.spent()
  expect scene.known == replayed and left >= 0
  expect is_broken == has_answer_returned(seen_along(scene.items, scene.known))
  expect is_broken
    or uncertain_items(scene.items, scene.known).all(item => scene.costs[item] > left)
}

// Each edit spoils a list of the items 0 to 23, whose answer goes up at every sixth.
type Item = Int where 0 <= it < 24
type Edit = repeat(Item, Item) | untestable(Item) | answer(Item, Small) | known_already(Item)
type Edits = List<Edit> where it.size <= 12

test "a search probes only uncertain items, until it can't afford one or sees a broken promise" (
  edits: Edits,
  limits: List<Small>,
) {
  var scene = scene_with_small_costs(outcomes_of([6, 6, 6, 6]))
  for change in edits {
    match change {
      :repeat(item, at) => scene.items.insert(at, item)
      :untestable(item) => scene.truth[item] = :untestable
      :answer(item, answer) => scene.truth[item] = :answer(answer)
      :known_already(item) => scene.known[item] = scene.truth[item]
    }
  }

  for limit in limits.first_items(3) { expect_no_waste(edit scene, limit) }
  expect_no_waste(edit scene, 100)
}

// Of the five items, two share an answer, two have their own, and one is untestable.
test "a search probes only uncertain items, in every list of six that's drawn from five" {
  five = scene_with_small_costs([:answer(0), :answer(0), :answer(1), :answer(2), :untestable])
  for code in 0..5.pow(6) {
    var scene = Scene { ..five, items: List.filled_by(6, at => code / 5.pow(at) % 5) }
    expect_no_waste(edit scene, 100)
  }
}
