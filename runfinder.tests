import random
import ./tests/helpers/examples {
  builds, cached_builds, cost_with_cache, days, days_with_block, days_with_known_weekends,
  priced_days, six_runs,
}
import ./tests/helpers/scene { Scene, numbers, ranges_of }

test "an empty list needs no probes" {
  var scene = Scene(0, [])
  expect scene.search().runs.is_empty() and scene.asked.is_empty()
}

test "a single item is probed once" {
  var scene = Scene(1, [])
  expect scene.search().runs == [Run { first: 0, last: 0, answer: 0 }] and scene.asked == [0]
}

test "ends that agree settle the whole list" {
  var scene = Scene(1000, [])
  expect scene.search().runs == [Run { first: 0, last: 999, answer: 0 }]
  expect scene.asked == [0, 999]
}

test "one change among 257 items takes the ends and eight more probes" {
  for change in 1..257 {
    var scene = Scene(257, [change])
    expect scene.search().boundaries
      == [Boundary { from: 0, to: 1, before: change - 1, after: change, is_exact: true }]

    expect scene.asked.size == 10
  }
}

test "a run of a single item is found" {
  var scene = Scene(1000, [300, 301, 800])
  expect scene.search().runs.map(run => (run.first, run.last))
    == [(0, 299), (300, 300), (301, 799), (800, 999)]
}

test "untestable items on a change are left as a zone" {
  var scene = Scene(100, [50])
  scene.make_untestable(48, 53)
  found = scene.search()
  expect found.zones == [Zone { first: 48, last: 52, doubt: :untestable }] and found.is_finished()
  expect found.boundaries == [Boundary { from: 0, to: 1, before: 47, after: 53, is_exact: false }]
}

test "untestable ends are stepped around" {
  var scene = Scene(100, [])
  scene.make_untestable(0, 3)
  scene.make_untestable(99, 100)
  expect scene.search().runs == [Run { first: 3, last: 98, answer: 0 }]
}

test "one testable item is found among untestable ones" {
  var scene = Scene(50, [])
  scene.make_untestable(0, 17)
  scene.make_untestable(18, 50)
  expect scene.search().runs == [Run { first: 17, last: 17, answer: 0 }]
}

test "the search stops as soon as an answer returns, and keeps what it learned" {
  var scene = Scene(101, [10, 60])
  scene.truth[25] = :answer(2)
  expect scene.search() fails BrokenPromise { earlier: 25, between: 50, later: 100 }
  expect scene.asked == [0, 100, 50, 25] and scene.known.size == 4

  expect scene.search() fails BrokenPromise { earlier: 25, between: 50, later: 100 }
  expect scene.asked.size == 4
}

test "an item that's listed twice is probed once" {
  var known = Known<Text, Int>(), asked = List<Text>()
  items: List<Text> = ["ox", "ox", "ox", "yak", "yak"]
  found = find_runs(items, edit known, item => {
    asked.push(item)
    :answer(item.size)
  })

  expect asked == ["ox", "yak"]
  expect found.boundaries == [Boundary { from: 2, to: 3, before: 2, after: 3, is_exact: true }]
}

test "a break that shows at an item's second position stops the search at once" {
  var scene = Scene(100, numbers(1, 10).map(n => n * 10))
  scene.items.insert(70, 25)
  expect scene.search() fails BrokenPromise { earlier: 25, between: 50, later: 70 }
  expect scene.asked == [0, 99, 50, 25]
}

test "an item's two positions are the ends of a run, unless another answer is known between them" {
  var scene = Scene(100, numbers(1, 10).map(n => n * 10))
  scene.items.insert(3, 99)
  expect scene.search().runs.map(run => (run.first, run.last)) == [(0, 2), (3, 100)]
  expect scene.asked == [0, 99, 1, 2]

  scene = Scene { ..scene, known: Map.of_pairs([(49, scene.truth[49])]), asked: [] }
  expect scene.search() fails BrokenPromise { earlier: 3, between: 50, later: 100 }
  expect scene.asked == [0, 99]
}

test "what an item's second position settles isn't probed" {
  var scene = Scene(100, [41])
  scene.items.insert(41, 0)
  expect scene.search().is_finished() and scene.asked.filter(item => item < 41) == [0]
}

test "a budget of nothing only reports what's known" {
  var scene = Scene(10, [5])
  expect scene.search(:probes(0)).zones == [Zone { first: 0, last: 9, doubt: :unfinished }]
  expect scene.asked.is_empty()
}

test "a small budget is spread over all the changes" {
  var scene = Scene(129, [20, 100])
  expect scene.search(:probes(7)).zones.map(zone => zone.last - zone.first + 1) == [15, 15]
}

test "an untestable item uses up a probe" {
  var scene = Scene(10, [])
  scene.make_untestable(0, 10)
  expect not scene.search(:probes(9)).is_finished() and scene.asked.size == 9
}

test "a cheap item near the middle is probed in place of a dear one" {
  var scene = Scene(101, [70])
  scene.costs = List.filled(101, Size(60))
  scene.costs[41] = 2
  _ = scene.search(:probes(3))
  expect scene.asked == [0, 100, 41]
}

test "a small saving isn't worth a lopsided split" {
  var scene = Scene(101, [70])
  scene.costs = List.filled(101, Size(60))
  scene.costs[2] = 30
  _ = scene.search(:probes(3))
  expect scene.asked == [0, 100, 50]
}

test "cached builds narrow a change before any other is built" {
  var scene = Scene(1025, [700])
  scene.costs = List.filled_by(1025, item => if item % 16 == 0 { 1 } else { 100 })
  expect scene.search().boundaries[0].after == 700
  expect scene.asked.map(item => scene.costs[item]) == [1, 1, 1, 1, 1, 1, 1, 1, 100, 100, 100, 100]
}

test "free items are bisected too, and need no budget" {
  var scene = Scene(257, [3])
  scene.costs = List.filled(257, Size(0))
  expect scene.search(:cost(0)).is_finished() and scene.asked.size == 10
  expect Scene { ..scene, known: Map() }.search(:probes(0)).runs.is_empty()
}

test "an end that's too dear is left until a budget can afford it" {
  var scene = Scene(100, [])
  scene.costs[0] = 50
  scene.costs[99] = 50
  expect scene.search(:cost(49)).runs == [Run { first: 1, last: 98, answer: 0 }]
  expect scene.asked == [1, 98]

  expect scene.search(:cost(99)).zones == [Zone { first: 99, last: 99, doubt: :unfinished }]
  expect scene.search(:cost(50)).is_finished()
}

test "the largest costs don't overflow" {
  var scene = Scene(1000, numbers(1, 1000))
  scene.costs = List.filled(1000, Size(1 << 56))
  expect not scene.search(:cost(1 << 56)).is_finished() and scene.asked == [0]
  expect scene.search().runs.size == 1000
}

test "without a cost function, each item costs one" {
  var known = Known<Int, Int>()
  _ = find_runs(numbers(0, 100), edit known, item => :answer(item), budget: :cost(7))
  expect known.size == 7
}

test "cost is called once for each position, whatever is known or can be afforded" {
  items: List<Int> = [1, 2, 2, 3, 4, 5]
  var known = Known<Int, Int>()
  for budget in [Budget.probes(0), :cost(2), :unlimited, :unlimited] {
    var priced = List<Int>()
    _ = find_runs(items, edit known, item => :answer(item / 3), budget, item => {
      priced.push(item)
      1
    })

    expect priced == items
  }
}

test "a long block of untestable items beside a change is stepped over" {
  for distance in [1, 3, 50, 900] {
    var scene = Scene(10_000, [4000])
    scene.make_untestable(4000 + distance, 5500 + distance)
    expect scene.search().boundaries[0].is_exact and scene.asked.size <= 45
  }
}

test "a block is stepped over one probe at a time, in a list that repeats its items" {
  // The first item is listed once, and each of the others twice.
  var scene = Scene { ..Scene(2000, [800]), items: numbers(1, 4000).map(n => n / 2) }
  scene.make_untestable(801, 1101)
  while not scene.search(:probes(1)).is_finished() {}
  expect scene.asked.size <= 45
}

test "scattered untestable items cost only a few more probes" {
  var rng = random.new(1), probes = 0
  for _ in 0..50 {
    var scene = Scene(2000, [rng.below(1999) + 1])
    for edit outcome in scene.truth {
      if rng.below(10) < 3 { outcome = :untestable }
    }

    expect scene.search().is_finished()
    probes += scene.asked.size
  }

  // With nothing untestable, a search takes 13.
  expect probes <= 50 * 26
}

test "ten years of dates are still bisected when the weekends are known to be untestable" {
  var scene = days_with_known_weekends(3000)
  expect scene.search().boundaries[0].after == 3000 and scene.asked.size <= 60
}

test "untestable items that fall on every midpoint are stepped around" {
  // Halving 897 days from a Sunday lands on a Sunday, seven times over.
  for (count, period) in [(897, 7), (1025, 2)] {
    var scene = Scene(count, [600])
    for item in 0..count by period { scene.truth[item] = :untestable }
    expect scene.search().is_finished() and scene.asked.size <= 60
  }
}

test "a cheap item is still preferred between two untestable ones" {
  for cheap in 30..70 {
    var scene = Scene(101, [])
    scene.known = Map.of_pairs([(0, :untestable), (100, :untestable)])
    scene.costs = List.filled(101, Size(60))
    scene.costs[cheap] = 2
    _ = scene.search(:probes(1))
    expect scene.asked == [cheap]
  }
}

// Every seventh of 2,000 builds is untestable.
fn patchy_builds(change: Int, cost: fn(Size) -> Size) -> Scene {
  var scene = Scene(2000, [change])
  for build in 0..2000 { scene.costs[build] = cost(build) }
  for build in 3..2000 by 7 { scene.truth[build] = :untestable }
  scene
}

// Searches each list to the end, and returns the average number of probes and the average cost,
// both rounded up.
fn averages(take scenes: List<Scene>) -> (Int, Int) {
  for edit scene in scenes { expect scene.search().is_finished() }
  probes = scenes.sum(scene => scene.asked.size)
  (probes.ceil_div(scenes.size), scenes.sum(scene => scene.spent()).ceil_div(scenes.size))
}

test "sixty probes find a change in ten years of days whose weekends are cheap and untestable" {
  var scene = priced_days(2004, 10)
  found = scene.search(:probes(60))
  expect found.runs.map(run => (run.first, run.last)) == [(0, 2003), (2004, 3649)]
  expect found.is_finished() and found.boundaries[0].is_exact and found.zones.is_empty()
}

test "untestable weekends that are cheap or free take few probes, and cost little" {
  (weekend_cost, most_cost) = each((Size(10), 650), (Size(0), 570))
  (probes, cost) = averages(numbers(1, 37).map(n => priced_days(100 * n, weekend_cost)))
  expect probes <= 54 and cost <= most_cost
}

test "untestable builds that stop early, each at its own cost, take few probes and cost little" {
  (probes, cost) = averages(numbers(1, 40).map(n => {
    patchy_builds(50 * n, build => if build % 7 == 3 { 1 + build % 5 } else { 15 + build % 11 })
  }))

  expect probes <= 44 and cost <= 535
}

test "cached builds are still favored when some builds are untestable" {
  (_, cost) = averages(numbers(0, 40).map(n => patchy_builds(25 + 50 * n, cost_with_cache)))
  expect cost <= 200
}

test "with nothing untestable, cached builds leave only six others to probe" {
  var scene = cached_builds()
  expect scene.search().is_finished() and scene.asked.size == 14 and scene.spent() == 147
}

test "cheap items that work are still favored when the untestable ones are cheaper yet" {
  (probes, cost) = averages(numbers(1, 37).map(n => {
    var scene = priced_days(100 * n, 1)
    for day, outcome in scene.truth {
      if outcome is :untestable { continue }
      scene.costs[day] = if day % 20 == 0 { 5 } else { 100 }
    }

    scene
  }))

  // The probes of a search without costs come to about 1,250.
  expect probes <= 54 and cost <= 750
}

test "between two untestable items, just the costs in an untestable item's group stop counting" {
  // The stretch is between items 0 and 100, and item 102 is inside a run. Item 10 is so far from
  // the middle that only its cost could get it picked.
  for (cost, is_favored) in [
    (0, false),
    (1, true),
    (2, false),
    (3, false),
    (4, true),
    (7, true),
    (8, false),
    (15, false),
    (16, true),
  ] {
    var scene = Scene(104, [101])
    scene.known = Map.of_pairs([(0, :untestable), (100, :untestable), (102, :untestable)])
    for item in [101, 103] { scene.known[item] = scene.truth[item] }
    scene.costs = List.filled(104, Size(1000))
    for (item, its_cost) in [(0, 8), (100, 0), (102, 2), (10, cost)] {
      scene.costs[item] = its_cost
    }

    _ = scene.search(:probes(1))
    expect (scene.asked == [10]) == is_favored
  }
}

test "a budget that can only afford a weekend is spent on one" {
  var scene = priced_days(2004, 10)
  found = scene.search(:cost(15))
  expect scene.asked == [5] and found.runs.is_empty()
  expect found.zones == [Zone { first: 0, last: 3649, doubt: :unfinished }]
}

test "an item that costs the same as the untestable ones can still hold a run" {
  var scene = Scene(15, [6, 7])
  scene.costs = List.filled(15, Size(20))
  for item in [5, 6, 12, 13] { scene.costs[item] = 10 }
  for item in [5, 12, 13] { scene.truth[item] = :untestable }
  found = scene.search()
  expect found.runs.map(run => (run.first, run.last, run.answer))
    == [(0, 4, 0), (6, 6, 1), (7, 14, 2)]

  expect found.zones == [Zone { first: 5, last: 5, doubt: :untestable }]
  expect found.boundaries.map(boundary => boundary.is_exact) == [false, true]
}

test "a right suspect is confirmed by two probes after the ends" {
  var scene = builds(suspects: [1234])
  found = scene.search()
  expect scene.asked == [0, 1999, 1234, 1233] and found.is_finished()
  expect found.boundaries
    == [Boundary { from: 0, to: 1, before: 1233, after: 1234, is_exact: true }]
}

test "a wrong suspect costs probes, and doesn't change the report" {
  var scene = builds(suspects: [1500]), right = builds(suspects: [1234])
  expect scene.search() == right.search()
  expect scene.asked[..5] == [0, 1999, 1500, 1499, 749] and scene.asked.size == 15
}

test "suspects are taken in the order given, even one probe at a time" {
  var plain = Scene(2000, [600, 1400])
  var scene = Scene { ..plain, suspects: [1400, 5000, 600, 1400] }
  var resumed = copy scene
  found = scene.search()
  expect scene.asked == [0, 1999, 1400, 1399, 600, 599]
  expect found.boundaries.map(boundary => boundary.is_exact) == [true, true]
  expect plain.search() == found and plain.asked.size == 23

  while not resumed.search(:probes(1)).is_finished() {}
  expect resumed.asked == scene.asked
}

test "the item before an untestable suspect is still probed" {
  var scene = builds(suspects: [1234])
  scene.make_untestable(1234, 1235)
  found = scene.search()
  expect scene.asked[..5] == [0, 1999, 1234, 1233, 1616] and scene.asked.size == 13
  expect found.zones == [Zone { first: 1234, last: 1234, doubt: :untestable }]
  expect found.boundaries.map(boundary => boundary.is_exact) == [false]
}

test "a suspect's items are probed however dear they are, if the budget can afford them" {
  var scene = cached_builds(suspects: [1234])
  var limited = copy scene
  _ = scene.search()
  expect scene.asked == [0, 1999, 1234, 1233] and scene.spent() == 61

  expect limited.search(:cost(45)).zones == [Zone { first: 1151, last: 1233, doubt: :unfinished }]
  expect limited.asked == [0, 1999, 1234, 600, 900, 1050, 1150]
}

test "with a wanted answer, a wrong suspect can send the rest of the search a longer way" {
  var plain = Scene { ..Scene(2000, numbers(1, 100).map(n => 20 * n)), goal: Goal { wanted: [9] } }
  var scene = Scene { ..plain, suspects: [357] }
  wanted = Run<Int> { first: 180, last: 199, answer: 9 }
  expect plain.search().runs.has(wanted) and plain.asked.size == 30
  expect scene.search().runs.has(wanted) and scene.asked.size == 164
  expect scene.asked[..4] == [0, 1999, 357, 356]
}

test "with untestable weekends, a wrong suspect can send the rest of the search a longer way" {
  var plain = days([1234], count: 2000)
  var scene = Scene { ..plain, suspects: [923] }
  found = scene.search()
  expect scene.asked[..4] == [0, 1999, 923, 922] and found.zones.is_empty()
  expect found.boundaries
    == [Boundary { from: 0, to: 1, before: 1233, after: 1234, is_exact: true }]
  expect plain.search() == found and plain.asked.size == 16 and scene.asked.size == 43
}

test "a wrong suspect is paid for in full" {
  var scene = cached_builds(suspects: [1510])
  expect scene.search().is_finished() and scene.spent() == 186
}

test "suspects are named by value, and what's known or not in the list is passed over" {
  var scene = Scene { ..Scene(3000, [1234]), suspects: [500, 1000, 1234] }
  scene.known[1233] = :answer(0)
  scene.items = numbers(1000, 3000)
  found = scene.search()
  expect scene.asked == [1000, 2999, 1234] and found.is_finished()
  expect found.boundaries == [Boundary { from: 0, to: 1, before: 233, after: 234, is_exact: true }]
}

test "the ends keep their order, unless the first item is a suspect" {
  (suspects, ends) = each((List<Int>(), [1999, 0]), ([1, 1234], [1999, 0]), ([1234, 0], [0, 1999]))
  var scene = builds(suspects)
  scene.known[200] = :answer(0)
  _ = scene.search(:probes(2))
  expect scene.asked == ends
}

test "a right suspect for the wanted answer is all that a search needs" {
  var scene = Scene { ..six_runs([5]), suspects: [1800] }
  found = scene.search()
  expect scene.asked == [0, 1999, 1800, 1799] and found.is_finished()
  expect found.zones == [Zone { first: 1, last: 1798, doubt: :unwanted }]
}

test "no probe is spent on a suspect's item that a run covers" {
  // Build 1,000 gives the older answer, so the run covers builds 999, 500 and 499.
  var scene = builds(suspects: [1000, 500, 1234])
  _ = scene.search()
  expect scene.asked == [0, 1999, 1000, 1234, 1233]
}

test "no probe is spent on a suspect's item in a zone that meets the goal" {
  var scene = Scene { ..six_runs([5]), suspects: [1800, 700] }
  _ = scene.search()
  expect scene.asked == [0, 1999, 1800, 1799]

  scene = Scene { ..builds(suspects: [1230, 1234]), goal: Goal { width: 5 } }
  expect scene.search().zones == [Zone { first: 1231, last: 1233, doubt: :narrow_enough }]
  expect scene.asked == [0, 1999, 1230, 1234]
}

test "no probe is spent once a suspect has shown that the promise is broken" {
  var scene = builds(suspects: [600, 300])
  scene.truth[599] = :answer(1)
  scene.truth[600] = :answer(2)
  expect scene.search() fails BrokenPromise { earlier: 599, between: 600, later: 1999 }
  expect scene.asked == [0, 1999, 600, 599]
}

test "a suspect that's listed twice counts at its first position" {
  var scene = builds(suspects: [1234])
  scene.items.insert(1300, 1234)
  expect scene.search().is_finished() and scene.asked == [0, 1999, 1234, 1233]
}

test "a suspect comes after the items that stand in for the ends" {
  var scene = builds(suspects: [1234])
  for build in [0, 1999] { scene.costs[build] = 50 }
  _ = scene.search(:cost(10))
  expect scene.asked == [1, 1998, 1234, 1233]
}

test "suspects in an empty list, or a list of one, add no probes" {
  count = each(0..2)
  var scene = Scene { ..Scene(count, []), suspects: [1, 0, 0] }
  expect scene.search().is_finished() and scene.asked == numbers(0, count)
}

test "old untestable days don't hold up a later change, even one probe at a time" {
  var scene = days_with_block(0, 1000, [1581])
  var resumed = copy scene
  found = scene.search(:probes(100))
  expect found.runs.map(run => run.last) == [1579, 3649] and found.runs[1].first == 1582
  expect found.zones.map(zone => (zone.first, zone.doubt))
    == [(0, :unfinished), (1580, :untestable)]
  expect not found.is_finished()

  for _ in 0..100 { _ = resumed.search(:probes(1)) }
  expect resumed.asked == scene.asked

  finished = resumed.search()
  expect ranges_of(finished) == [(1001, 1579), (1582, 3649)]
  expect finished.zones == [
    Zone { first: 0, last: 1000, doubt: :untestable },
    Zone { first: 1580, last: 1581, doubt: :untestable },
  ]
}

// A change is settled once the nearest testable item on each side has been probed, and all those
// between them. That has to happen within 100 probes, and this returns how many it took.
fn probes_to_settle(take scene: Scene, change: Size) -> Int {
  _ = scene.search(:probes(100))
  before = scene.truth[..change].find_last_where(outcome => outcome is :answer(_))
  after = scene.truth[change..].find_where(outcome => outcome is :answer(_))
  needed = numbers(before else 0, change + (after else 0) + 1)
  expect needed.all(item => scene.asked.has(item))
  1 + (scene.asked.find_last_where(item => needed.has(item)) else 0)
}

test "a change after a block at the start is settled in 45 probes on average" {
  changes = numbers(22, 73).map(n => 50 * n)
  expect changes.sum(at => probes_to_settle(days_with_block(0, 1000, [at]), at))
    <= 45 * changes.size
}

test "a change after a block that hides another is settled in 45 probes on average" {
  changes = numbers(32, 73).map(n => 50 * n)
  expect changes.sum(at => probes_to_settle(days_with_block(500, 1500, [500, at]), at))
    <= 45 * changes.size
}

test "a change among scattered untestable builds and before a block takes 45 probes on average" {
  changes = numbers(2, 55).map(n => 25 * n)
  probes = changes.sum(at => {
    var scene = Scene(2000, [at])
    for build in 0..2000 {
      if build % 10 is 1 | 4 | 8 or build >= 1400 { scene.truth[build] = :untestable }
    }

    probes_to_settle(scene, at)
  })

  expect probes <= 45 * changes.size
}
