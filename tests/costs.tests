// Checks that cheap items are favored, unless they're the untestable ones.
import random
import runfinder { Budget, Known, Outcome, Zone, find_runs }
import ./helpers/bisection {
  Period, RunLengths, Twentieths, most_probes, outcomes_changing_at, outcomes_in_runs,
}
import ./helpers/examples { cached_builds, cost_with_cache, priced_days }
import ./helpers/scene { Scene, numbers }
import ./helpers/stretches { Small }

test "a cheap item near the middle is probed in place of a dear one" {
  var scene = Scene(101, [70])
  scene.costs = List.filled(101, Size(60))
  scene.costs[41] = 2
  _ = scene.search(:probes(3))
  expect scene.asked == [0, 100, 41]
}

test "a small saving isn't worth a lopsided split" {
  var scene = Scene(101, [70])
  scene.costs = List.filled(101, Size(60))
  scene.costs[2] = 30
  _ = scene.search(:probes(3))
  expect scene.asked == [0, 100, 50]
}

test "cached builds narrow a change before any other is built" {
  var scene = Scene(1025, [700])
  scene.costs = List.filled_by(1025, item => if item % 16 == 0 { 1 } else { 100 })
  expect scene.search().boundaries[0].after == 700
  expect scene.asked.map(item => scene.costs[item]) == [1, 1, 1, 1, 1, 1, 1, 1, 100, 100, 100, 100]
}

test "with nothing untestable, cached builds leave only six others to probe" {
  var scene = cached_builds()
  expect scene.search().is_finished() and scene.asked.size == 14 and scene.spent() == 147
}

test "free items are bisected too, and need no budget" {
  var scene = Scene(257, [3])
  scene.costs = List.filled(257, Size(0))
  expect scene.search(:cost(0)).is_finished() and scene.asked.size == 10
  expect Scene { ..scene, known: Map() }.search(:probes(0)).runs.is_empty()
}

test "the largest costs don't overflow" {
  var scene = Scene(1000, numbers(1, 1000))
  scene.costs = List.filled(1000, Size(1 << 56))
  expect not scene.search(:cost(1 << 56)).is_finished() and scene.asked == [0]
  expect scene.search().runs.size == 1000
}

test "without a cost function, each item costs one" {
  var known = Known<Int, Int>()
  _ = find_runs(numbers(0, 100), edit known, item => :answer(item), budget: :cost(7))
  expect known.size == 7
}

test "cost is called once for each position, whatever is known or can be afforded" {
  items: List<Int> = [1, 2, 2, 3, 4, 5]
  var known = Known<Int, Int>()
  for budget in [Budget.probes(0), :cost(2), :unlimited, :unlimited] {
    var priced = List<Int>()
    _ = find_runs(items, edit known, item => :answer(item / 3), budget, item => {
      priced.push(item)
      1
    })

    expect priced == items
  }
}

test "a cheap item is still preferred between two untestable ones" {
  for cheap in 30..70 {
    var scene = Scene(101, [])
    scene.known = Map.of_pairs([(0, :untestable), (100, :untestable)])
    scene.costs = List.filled(101, Size(60))
    scene.costs[cheap] = 2
    _ = scene.search(:probes(1))
    expect scene.asked == [cheap]
  }
}

// Every seventh of 2,000 builds is untestable.
fn patchy_builds(change: Int, cost: fn(Size) -> Size) -> Scene {
  var scene = Scene(2000, [change])
  for build in 0..2000 { scene.costs[build] = cost(build) }
  for build in 3..2000 by 7 { scene.truth[build] = :untestable }
  scene
}

// Searches each list to the end, and returns the average number of probes and the average cost,
// both rounded up.
fn averages(take scenes: List<Scene>) -> (Int, Int) {
  for edit scene in scenes { expect scene.search().is_finished() }
  probes = scenes.sum(scene => scene.asked.size)
  (probes.ceil_div(scenes.size), scenes.sum(scene => scene.spent()).ceil_div(scenes.size))
}

test "sixty probes find a change in ten years of days whose weekends are cheap and untestable" {
  var scene = priced_days(2004, 10)
  found = scene.search(:probes(60))
  expect found.runs.map(run => (run.first, run.last)) == [(0, 2003), (2004, 3649)]
  expect found.is_finished() and found.boundaries[0].is_exact and found.zones.is_empty()
}

test "untestable weekends that are cheap or free take few probes, and cost little" {
  (weekend_cost, most_cost) = each((Size(10), 650), (Size(0), 570))
  (probes, cost) = averages(numbers(1, 37).map(n => priced_days(100 * n, weekend_cost)))
  expect probes <= 54 and cost <= most_cost
}

test "untestable builds that stop early, each at its own cost, take few probes and cost little" {
  (probes, cost) = averages(numbers(1, 40).map(n => {
    patchy_builds(50 * n, build => if build % 7 == 3 { 1 + build % 5 } else { 15 + build % 11 })
  }))

  expect probes <= 44 and cost <= 535
}

test "cached builds are still favored when some builds are untestable" {
  (_, cost) = averages(numbers(0, 40).map(n => patchy_builds(25 + 50 * n, cost_with_cache)))
  expect cost <= 200
}

test "cheap items that work are still favored when the untestable ones are cheaper yet" {
  (probes, cost) = averages(numbers(1, 37).map(n => {
    var scene = priced_days(100 * n, 1)
    for day, outcome in scene.truth {
      if outcome is :untestable { continue }
      scene.costs[day] = if day % 20 == 0 { 5 } else { 100 }
    }

    scene
  }))

  // The probes of a search without costs come to about 1,250.
  expect probes <= 54 and cost <= 750
}

test "between two untestable items, just the costs in an untestable item's group stop counting" {
  // The stretch is between items 0 and 100, and item 102 is inside a run. Item 10 is so far from
  // the middle that only its cost could get it picked.
  for (cost, is_favored) in [
    (0, false),
    (1, true),
    (2, false),
    (3, false),
    (4, true),
    (7, true),
    (8, false),
    (15, false),
    (16, true),
  ] {
    var scene = Scene(104, [101])
    scene.known = Map.of_pairs([(0, :untestable), (100, :untestable), (102, :untestable)])
    for item in [101, 103] { scene.known[item] = scene.truth[item] }
    scene.costs = List.filled(104, Size(1000))
    for (item, its_cost) in [(0, 8), (100, 0), (102, 2), (10, cost)] {
      scene.costs[item] = its_cost
    }

    _ = scene.search(:probes(1))
    expect (scene.asked == [10]) == is_favored
  }
}

test "an item that costs the same as the untestable ones can still hold a run" {
  var scene = Scene(15, [6, 7])
  scene.costs = List.filled(15, Size(20))
  for item in [5, 6, 12, 13] { scene.costs[item] = 10 }
  for item in [5, 12, 13] { scene.truth[item] = :untestable }
  found = scene.search()
  expect found.runs.map(run => (run.first, run.last, run.answer))
    == [(0, 4, 0), (6, 6, 1), (7, 14, 2)]

  expect found.zones == [Zone { first: 5, last: 5, doubt: :untestable }]
  expect found.boundaries.map(boundary => boundary.is_exact) == [false, true]
}

type Layout = recurring | scattered
type Tenths = Int where 0 <= it <= 9

// The costs from `least` to `least + spread`.
type CostRange { least: Cost, spread: Cost }
type Cost = Int where 0 <= it <= 1000

// Up to half of the items are untestable, and draw their costs from one range. The others draw from
// a second, apart from a few that cost as the untestable ones do. The answers at the start of the
// list may be known already, so what worked there mustn't excuse a scan of the rest.
type Shape {
  layout: Layout,
  period: Period,
  more_untestable: Size,
  untestable_costs: CostRange,
  other_costs: CostRange,
  known_share: Tenths,
}

const shape_size = 4000

fn Shape.count_probes(self, change: Twentieths, seed: Size) -> Int {
  var truth = outcomes_changing_at(change, shape_size), rng = random.new(seed)
  var costs = List<Size>(), known = Known<Int, Int>()
  for at in 0..shape_size {
    place = if @layout is :recurring { (at + seed) % @period } else { rng.below(@period) }
    is_untestable = place <= @more_untestable % (@period / 2)
    range = if is_untestable or rng.below(50) == 0 { @untestable_costs } else { @other_costs }
    costs.push(range.least + rng.below(range.spread + 1))
    if is_untestable {
      truth[at] = :untestable
    } else if at < shape_size * @known_share / 10 {
      known[at] = truth[at]
    }
  }

  already = known.size
  expect find_runs(numbers(0, shape_size), edit known, at => truth[at], cost: at => costs[at])
    .is_finished()
  known.size - already
}

// One list can be unlucky, so its limit is twice the average's. A scan takes up to 2,000 probes.
test "no costs make a search probe untestable items one by one" (shape: Shape, seed: u16) {
  bisection = most_probes(shape_size, 1)
  counts = List.filled_by(21, change => shape.count_probes(change, Int(seed) + change))
  expect counts.all(count => count <= 20 * bisection)
  expect counts.sum() <= 10 * bisection * counts.size
}

test "an unlucky list takes more than ten times the probes of bisection" {
  shape = Shape {
    layout: :scattered,
    period: 2,
    more_untestable: 0,
    untestable_costs: CostRange { least: 10, spread: 0 },
    other_costs: CostRange { least: 20, spread: 0 },
    known_share: 0,
  }

  expect shape.count_probes(12, 4745) == 168
}

fn probes_of(truth: [Outcome<Int>], cost: fn(Int) -> Size) -> List<Int> {
  var known = Known<Int, Int>()
  _ = find_runs(numbers(0, truth.size), edit known, at => truth[at], :unlimited, cost)
  known.keys()
}

test "items that all cost the same get the probes of a search without costs" (
  lengths: RunLengths,
  untestable_share: Tenths,
  cost: Cost,
  seed: u16,
) {
  var truth = outcomes_in_runs(lengths), rng = random.new(seed)
  for edit outcome in truth {
    if rng.below(10) < untestable_share { outcome = :untestable }
  }

  expect probes_of(truth, _ => cost) == probes_of(truth, _ => 1)
}

type Pattern = List<Small> where it.size > 0

test "after the ends, a probe splits the widest zone, and no item there is a better buy" (
  lengths: RunLengths,
  pattern: Pattern,
) {
  truth = outcomes_in_runs(lengths.map(length => length % 40 + 1))
  items = numbers(0, truth.size)
  costs = items.map(at => pattern[at % pattern.size])
  var known = Known<Int, Int>()
  var report = find_runs(items, edit known, at => truth[at], :probes(2), at => costs[at])
  expect known.has(0) and known.has(items.size - 1)

  while report.zones.max_by(zone => (zone.last - zone.first, -zone.first)) is some(widest) {
    zone = copy widest
    report = find_runs(items, edit known, at => truth[at], :probes(1), at => costs[at])
    probed = known.key_at(known.size - 1)
    expect zone.first <= probed <= zone.last

    // Any item that's nearer the middle costs more, and none that's as near costs less.
    offset = (2 * probed - zone.first - zone.last).abs()
    for other in zone.first..=zone.last {
      other_offset = (2 * other - zone.first - zone.last).abs()
      if other_offset < offset { expect costs[other] > costs[probed] }
      if other_offset == offset { expect costs[other] >= costs[probed] }
    }
  }
}
