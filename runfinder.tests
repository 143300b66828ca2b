import ./tests/helpers/examples { cached_builds, cost_with_cache, priced_days }
import ./tests/helpers/scene { Scene, numbers }

test "an empty list needs no probes" {
  var scene = Scene(0, [])
  expect scene.search().runs.is_empty() and scene.asked.is_empty()
}

test "a single item is probed once" {
  var scene = Scene(1, [])
  expect scene.search().runs == [Run { first: 0, last: 0, answer: 0 }] and scene.asked == [0]
}

test "ends that agree settle the whole list" {
  var scene = Scene(1000, [])
  expect scene.search().runs == [Run { first: 0, last: 999, answer: 0 }]
  expect scene.asked == [0, 999]
}

test "one change among 257 items takes the ends and eight more probes" {
  for change in 1..257 {
    var scene = Scene(257, [change])
    expect scene.search().boundaries
      == [Boundary { from: 0, to: 1, before: change - 1, after: change, is_exact: true }]

    expect scene.asked.size == 10
  }
}

test "a run of a single item is found" {
  var scene = Scene(1000, [300, 301, 800])
  expect scene.search().runs.map(run => (run.first, run.last))
    == [(0, 299), (300, 300), (301, 799), (800, 999)]
}

test "the search stops as soon as an answer returns, and keeps what it learned" {
  var scene = Scene(101, [10, 60])
  scene.truth[25] = :answer(2)
  expect scene.search() fails BrokenPromise { earlier: 25, between: 50, later: 100 }
  expect scene.asked == [0, 100, 50, 25] and scene.known.size == 4

  expect scene.search() fails BrokenPromise { earlier: 25, between: 50, later: 100 }
  expect scene.asked.size == 4
}

test "an item that's listed twice is probed once" {
  var known = Known<Text, Int>(), asked = List<Text>()
  items: List<Text> = ["ox", "ox", "ox", "yak", "yak"]
  found = find_runs(items, edit known, item => {
    asked.push(item)
    :answer(item.size)
  })

  expect asked == ["ox", "yak"]
  expect found.boundaries == [Boundary { from: 2, to: 3, before: 2, after: 3, is_exact: true }]
}

test "a break that shows at an item's second position stops the search at once" {
  var scene = Scene(100, numbers(1, 10).map(n => n * 10))
  scene.items.insert(70, 25)
  expect scene.search() fails BrokenPromise { earlier: 25, between: 50, later: 70 }
  expect scene.asked == [0, 99, 50, 25]
}

test "an item's two positions are the ends of a run, unless another answer is known between them" {
  var scene = Scene(100, numbers(1, 10).map(n => n * 10))
  scene.items.insert(3, 99)
  expect scene.search().runs.map(run => (run.first, run.last)) == [(0, 2), (3, 100)]
  expect scene.asked == [0, 99, 1, 2]

  scene = Scene { ..scene, known: Map.of_pairs([(49, scene.truth[49])]), asked: [] }
  expect scene.search() fails BrokenPromise { earlier: 3, between: 50, later: 100 }
  expect scene.asked == [0, 99]
}

test "what an item's second position settles isn't probed" {
  var scene = Scene(100, [41])
  scene.items.insert(41, 0)
  expect scene.search().is_finished() and scene.asked.filter(item => item < 41) == [0]
}

test "a budget of nothing only reports what's known" {
  var scene = Scene(10, [5])
  expect scene.search(:probes(0)).zones == [Zone { first: 0, last: 9, doubt: :unfinished }]
  expect scene.asked.is_empty()
}

test "an untestable item uses up a probe" {
  var scene = Scene(10, [])
  scene.make_untestable(0, 10)
  expect not scene.search(:probes(9)).is_finished() and scene.asked.size == 9
}

test "a cheap item near the middle is probed in place of a dear one" {
  var scene = Scene(101, [70])
  scene.costs = List.filled(101, Size(60))
  scene.costs[41] = 2
  _ = scene.search(:probes(3))
  expect scene.asked == [0, 100, 41]
}

test "a small saving isn't worth a lopsided split" {
  var scene = Scene(101, [70])
  scene.costs = List.filled(101, Size(60))
  scene.costs[2] = 30
  _ = scene.search(:probes(3))
  expect scene.asked == [0, 100, 50]
}

test "cached builds narrow a change before any other is built" {
  var scene = Scene(1025, [700])
  scene.costs = List.filled_by(1025, item => if item % 16 == 0 { 1 } else { 100 })
  expect scene.search().boundaries[0].after == 700
  expect scene.asked.map(item => scene.costs[item]) == [1, 1, 1, 1, 1, 1, 1, 1, 100, 100, 100, 100]
}

test "free items are bisected too, and need no budget" {
  var scene = Scene(257, [3])
  scene.costs = List.filled(257, Size(0))
  expect scene.search(:cost(0)).is_finished() and scene.asked.size == 10
  expect Scene { ..scene, known: Map() }.search(:probes(0)).runs.is_empty()
}

test "an end that's too dear is left until a budget can afford it" {
  var scene = Scene(100, [])
  scene.costs[0] = 50
  scene.costs[99] = 50
  expect scene.search(:cost(49)).runs == [Run { first: 1, last: 98, answer: 0 }]
  expect scene.asked == [1, 98]

  expect scene.search(:cost(99)).zones == [Zone { first: 99, last: 99, doubt: :unfinished }]
  expect scene.search(:cost(50)).is_finished()
}

test "the largest costs don't overflow" {
  var scene = Scene(1000, numbers(1, 1000))
  scene.costs = List.filled(1000, Size(1 << 56))
  expect not scene.search(:cost(1 << 56)).is_finished() and scene.asked == [0]
  expect scene.search().runs.size == 1000
}

test "without a cost function, each item costs one" {
  var known = Known<Int, Int>()
  _ = find_runs(numbers(0, 100), edit known, item => :answer(item), budget: :cost(7))
  expect known.size == 7
}

test "cost is called once for each position, whatever is known or can be afforded" {
  items: List<Int> = [1, 2, 2, 3, 4, 5]
  var known = Known<Int, Int>()
  for budget in [Budget.probes(0), :cost(2), :unlimited, :unlimited] {
    var priced = List<Int>()
    _ = find_runs(items, edit known, item => :answer(item / 3), budget, item => {
      priced.push(item)
      1
    })

    expect priced == items
  }
}

test "a cheap item is still preferred between two untestable ones" {
  for cheap in 30..70 {
    var scene = Scene(101, [])
    scene.known = Map.of_pairs([(0, :untestable), (100, :untestable)])
    scene.costs = List.filled(101, Size(60))
    scene.costs[cheap] = 2
    _ = scene.search(:probes(1))
    expect scene.asked == [cheap]
  }
}

// Every seventh of 2,000 builds is untestable.
fn patchy_builds(change: Int, cost: fn(Size) -> Size) -> Scene {
  var scene = Scene(2000, [change])
  for build in 0..2000 { scene.costs[build] = cost(build) }
  for build in 3..2000 by 7 { scene.truth[build] = :untestable }
  scene
}

// Searches each list to the end, and returns the average number of probes and the average cost,
// both rounded up.
fn averages(take scenes: List<Scene>) -> (Int, Int) {
  for edit scene in scenes { expect scene.search().is_finished() }
  probes = scenes.sum(scene => scene.asked.size)
  (probes.ceil_div(scenes.size), scenes.sum(scene => scene.spent()).ceil_div(scenes.size))
}

test "sixty probes find a change in ten years of days whose weekends are cheap and untestable" {
  var scene = priced_days(2004, 10)
  found = scene.search(:probes(60))
  expect found.runs.map(run => (run.first, run.last)) == [(0, 2003), (2004, 3649)]
  expect found.is_finished() and found.boundaries[0].is_exact and found.zones.is_empty()
}

test "untestable weekends that are cheap or free take few probes, and cost little" {
  (weekend_cost, most_cost) = each((Size(10), 650), (Size(0), 570))
  (probes, cost) = averages(numbers(1, 37).map(n => priced_days(100 * n, weekend_cost)))
  expect probes <= 54 and cost <= most_cost
}

test "untestable builds that stop early, each at its own cost, take few probes and cost little" {
  (probes, cost) = averages(numbers(1, 40).map(n => {
    patchy_builds(50 * n, build => if build % 7 == 3 { 1 + build % 5 } else { 15 + build % 11 })
  }))

  expect probes <= 44 and cost <= 535
}

test "cached builds are still favored when some builds are untestable" {
  (_, cost) = averages(numbers(0, 40).map(n => patchy_builds(25 + 50 * n, cost_with_cache)))
  expect cost <= 200
}

test "with nothing untestable, cached builds leave only six others to probe" {
  var scene = cached_builds()
  expect scene.search().is_finished() and scene.asked.size == 14 and scene.spent() == 147
}

test "cheap items that work are still favored when the untestable ones are cheaper yet" {
  (probes, cost) = averages(numbers(1, 37).map(n => {
    var scene = priced_days(100 * n, 1)
    for day, outcome in scene.truth {
      if outcome is :untestable { continue }
      scene.costs[day] = if day % 20 == 0 { 5 } else { 100 }
    }

    scene
  }))

  // The probes of a search without costs come to about 1,250.
  expect probes <= 54 and cost <= 750
}

test "between two untestable items, just the costs in an untestable item's group stop counting" {
  // The stretch is between items 0 and 100, and item 102 is inside a run. Item 10 is so far from
  // the middle that only its cost could get it picked.
  for (cost, is_favored) in [
    (0, false),
    (1, true),
    (2, false),
    (3, false),
    (4, true),
    (7, true),
    (8, false),
    (15, false),
    (16, true),
  ] {
    var scene = Scene(104, [101])
    scene.known = Map.of_pairs([(0, :untestable), (100, :untestable), (102, :untestable)])
    for item in [101, 103] { scene.known[item] = scene.truth[item] }
    scene.costs = List.filled(104, Size(1000))
    for (item, its_cost) in [(0, 8), (100, 0), (102, 2), (10, cost)] {
      scene.costs[item] = its_cost
    }

    _ = scene.search(:probes(1))
    expect (scene.asked == [10]) == is_favored
  }
}

test "a budget that can only afford a weekend is spent on one" {
  var scene = priced_days(2004, 10)
  found = scene.search(:cost(15))
  expect scene.asked == [5] and found.runs.is_empty()
  expect found.zones == [Zone { first: 0, last: 3649, doubt: :unfinished }]
}

test "an item that costs the same as the untestable ones can still hold a run" {
  var scene = Scene(15, [6, 7])
  scene.costs = List.filled(15, Size(20))
  for item in [5, 6, 12, 13] { scene.costs[item] = 10 }
  for item in [5, 12, 13] { scene.truth[item] = :untestable }
  found = scene.search()
  expect found.runs.map(run => (run.first, run.last, run.answer))
    == [(0, 4, 0), (6, 6, 1), (7, 14, 2)]

  expect found.zones == [Zone { first: 5, last: 5, doubt: :untestable }]
  expect found.boundaries.map(boundary => boundary.is_exact) == [false, true]
}
