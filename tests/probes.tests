// Checks which items are probed, and how many, on generated lists.
import random
import runfinder { BrokenPromise, Known, Outcome, find_runs }
import ./helpers/bisection {
  Period, RunLengths, Twentieths, most_probes, outcomes_changing_at, outcomes_of,
}
import ./helpers/model { has_answer_returned, seen_along }
import ./helpers/scene { Scene, numbers }
import ./helpers/stretches { Small }

test "items that cost the same take no more probes than bisection" (
  lengths: RunLengths,
  cost: Small,
) {
  truth = outcomes_of(lengths)
  var known = Known<Int, Int>()
  report = find_runs(numbers(0, truth.size), edit known, at => truth[at], cost: _ => cost)
  expect report.runs.size == lengths.size and report.zones.is_empty()
  expect known.size <= most_probes(truth.size, lengths.size - 1)
}

type Layout = recurring | scattered
type Tenths = Int where 0 <= it <= 9

// The costs from `least` to `least + spread`.
type CostRange { least: Cost, spread: Cost }
type Cost = Int where 0 <= it <= 1000

// Up to half of the items are untestable, and draw their costs from one range. The others draw from
// a second, apart from a few that cost as the untestable ones do. The answers at the start of the
// list may be known already, so what worked there mustn't excuse a scan of the rest.
type Shape {
  layout: Layout,
  period: Period,
  more_untestable: Size,
  untestable_costs: CostRange,
  other_costs: CostRange,
  known_share: Tenths,
}

const shape_size = 4000

fn Shape.count_probes(self, change: Twentieths, seed: Size) -> Int {
  var truth = outcomes_changing_at(change, shape_size), rng = random.new(seed)
  var costs = List<Size>(), known = Known<Int, Int>()
  for at in 0..shape_size {
    place = if @layout is :recurring { (at + seed) % @period } else { rng.below(@period) }
    is_untestable = place <= @more_untestable % (@period / 2)
    range = if is_untestable or rng.below(50) == 0 { @untestable_costs } else { @other_costs }
    costs.push(range.least + rng.below(range.spread + 1))
    if is_untestable {
      truth[at] = :untestable
    } else if at < shape_size * @known_share / 10 {
      known[at] = truth[at]
    }
  }

  already = known.size
  expect find_runs(numbers(0, shape_size), edit known, at => truth[at], cost: at => costs[at])
    .is_finished()
  known.size - already
}

// One list can be unlucky, so its limit is twice the average's. A scan takes up to 2,000 probes.
test "no costs make a search probe untestable items one by one" (shape: Shape, seed: u16) {
  bisection = most_probes(shape_size, 1)
  counts = List.filled_by(21, change => shape.count_probes(change, Int(seed) + change))
  expect counts.all(count => count <= 20 * bisection)
  expect counts.sum() <= 10 * bisection * counts.size
}

test "an unlucky list takes more than ten times the probes of bisection" {
  shape = Shape {
    layout: :scattered,
    period: 2,
    more_untestable: 0,
    untestable_costs: CostRange { least: 10, spread: 0 },
    other_costs: CostRange { least: 20, spread: 0 },
    known_share: 0,
  }

  expect shape.count_probes(12, 4745) == 168
}

fn probes_of(truth: [Outcome<Int>], cost: fn(Int) -> Size) -> List<Int> {
  var known = Known<Int, Int>()
  _ = find_runs(numbers(0, truth.size), edit known, at => truth[at], :unlimited, cost)
  known.keys()
}

test "items that all cost the same get the probes of a search without costs" (
  lengths: RunLengths,
  untestable_share: Tenths,
  cost: Cost,
  seed: u16,
) {
  var truth = outcomes_of(lengths), rng = random.new(seed)
  for edit outcome in truth {
    if rng.below(10) < untestable_share { outcome = :untestable }
  }

  expect probes_of(truth, _ => cost) == probes_of(truth, _ => 1)
}

type Pattern = List<Small> where it.size > 0

test "after the ends, a probe splits the widest zone, and no item there is a better buy" (
  lengths: RunLengths,
  pattern: Pattern,
) {
  truth = outcomes_of(lengths.map(length => length % 40 + 1))
  items = numbers(0, truth.size)
  costs = items.map(at => pattern[at % pattern.size])
  var known = Known<Int, Int>()
  var report = find_runs(items, edit known, at => truth[at], :probes(2), at => costs[at])
  expect known.has(0) and known.has(items.size - 1)

  while report.zones.max_by(zone => (zone.last - zone.first, -zone.first)) is some(widest) {
    zone = copy widest
    report = find_runs(items, edit known, at => truth[at], :probes(1), at => costs[at])
    probed = known.key_at(known.size - 1)
    expect zone.first <= probed <= zone.last

    // Any item that's nearer the middle costs more, and none that's as near costs less.
    offset = (2 * probed - zone.first - zone.last).abs()
    for other in zone.first..=zone.last {
      other_offset = (2 * other - zone.first - zone.last).abs()
      if other_offset < offset { expect costs[other] > costs[probed] }
      if other_offset == offset { expect costs[other] >= costs[probed] }
    }
  }
}

test "the ends come first, whatever is known and whatever they cost" (
  lengths: RunLengths,
  known_already: List<Size>,
) {
  truth = outcomes_of(lengths)
  last = truth.size - 1
  var known = Map.of(known_already.map(n => n % truth.size), at => (Int(at), truth[at]))
  _ = find_runs(numbers(0, truth.size), edit known, at => truth[at], :probes(2), at => {
    if at == 0 or at == last { 1000 } else { 1 }
  })

  expect known.has(0) and known.has(last)
}

// The tests below allow what the others rule out: repeated items, and broken promises.

fn answers_along(items: [Int], known: Known<Int, Int>) -> List<Int> {
  items.filter_map(item => if known.get(item) is some(:answer(answer)) { answer } else { none })
}

// The items that haven't been probed, and don't have the same answer somewhere on each side.
fn uncertain_items(items: [Int], known: Known<Int, Int>) -> List<Int> {
  numbers(0, items.size).filter_map(at => {
    after = answers_along(items[at..], known)
    is_covered = answers_along(items[..at], known).any(answer => after.has(answer))
    if is_covered or known.has(items[at]) { none } else { items[at] }
  })
}

// The costs are 0, 1 and 2 in rotation.
fn scene_with_small_costs(take truth: List<Outcome<Int>>) -> Scene {
  costs = List.filled_by(truth.size, item => Size(item % 3))
  Scene { ..Scene.of(truth), costs }
}

// Makes one call, and then replays its probes one at a time.
fn expect_no_waste(edit scene: Scene, limit: Size) {
  var replayed = copy scene.known, is_broken = false
  scene.asked.clear()
  _ = scene.search(:cost(limit)) catch BrokenPromise(_) { is_broken = true }

  for item in scene.asked {
    expect not has_answer_returned(seen_along(scene.items, replayed))
    expect uncertain_items(scene.items, replayed).has(item)
    replayed[item] = scene.truth[item]
  }

  left = limit - scene.spent()
  expect scene.known == replayed and left >= 0
  expect is_broken == has_answer_returned(seen_along(scene.items, scene.known))
  expect is_broken
    or uncertain_items(scene.items, scene.known).all(item => scene.costs[item] > left)
}

// Each edit spoils a list of the items 0 to 23, whose answer goes up at every sixth.
type Item = Int where 0 <= it < 24
type Edit = repeat(Item, Item) | untestable(Item) | answer(Item, Small) | known_already(Item)
type Edits = List<Edit> where it.size <= 12

test "a search probes only uncertain items, until it can't afford one or sees a broken promise" (
  edits: Edits,
  limits: List<Small>,
) {
  var scene = scene_with_small_costs(outcomes_of([6, 6, 6, 6]))
  for change in edits {
    match change {
      :repeat(item, at) => scene.items.insert(at, item)
      :untestable(item) => scene.truth[item] = :untestable
      :answer(item, answer) => scene.truth[item] = :answer(answer)
      :known_already(item) => scene.known[item] = scene.truth[item]
    }
  }

  for limit in limits.first_items(3) { expect_no_waste(edit scene, limit) }
  expect_no_waste(edit scene, 100)
}

// Of the five items, two share an answer, two have their own, and one is untestable.
test "a search probes only uncertain items, in every list of six that's drawn from five" {
  five = scene_with_small_costs([:answer(0), :answer(0), :answer(1), :answer(2), :untestable])
  for code in 0..5.pow(6) {
    var scene = Scene { ..five, items: List.filled_by(6, at => code / 5.pow(at) % 5) }
    expect_no_waste(edit scene, 100)
  }
}
