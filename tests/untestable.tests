// Checks that a search steps around untestable items.
import random
import runfinder { Boundary, Known, Run, Zone, find_runs }
import ./helpers/bisection {
  Period, RunLength, RunLengths, Twentieths, most_probes, outcomes_changing_at, outcomes_in_runs,
}
import ./helpers/examples { days_with_known_weekends }
import ./helpers/scene { Scene, numbers }
import ./helpers/stretches { Small }

test "untestable items on a change are left as a zone" {
  var scene = Scene(100, [50])
  scene.make_untestable(48, 53)
  found = scene.search()
  expect found.zones == [Zone { first: 48, last: 52, doubt: :untestable }] and found.is_finished()
  expect found.boundaries == [Boundary { from: 0, to: 1, before: 47, after: 53, is_exact: false }]
}

test "untestable ends are stepped around" {
  var scene = Scene(100, [])
  scene.make_untestable(0, 3)
  scene.make_untestable(99, 100)
  expect scene.search().runs == [Run { first: 3, last: 98, answer: 0 }]
}

test "one testable item is found among untestable ones" {
  var scene = Scene(50, [])
  scene.make_untestable(0, 17)
  scene.make_untestable(18, 50)
  expect scene.search().runs == [Run { first: 17, last: 17, answer: 0 }]
}

test "a long block of untestable items beside a change is stepped over" {
  for distance in [1, 3, 50, 900] {
    var scene = Scene(10_000, [4000])
    scene.make_untestable(4000 + distance, 5500 + distance)
    expect scene.search().boundaries[0].is_exact and scene.asked.size <= 45
  }
}

test "a block is stepped over one probe at a time, in a list that repeats its items" {
  // The first item is listed once, and each of the others twice.
  var scene = Scene { ..Scene(2000, [800]), items: numbers(1, 4000).map(n => n / 2) }
  scene.make_untestable(801, 1101)
  while not scene.search(:probes(1)).is_finished() {}
  expect scene.asked.size <= 45
}

test "scattered untestable items cost only a few more probes" {
  var rng = random.new(1), probes = 0
  for _ in 0..50 {
    var scene = Scene(2000, [rng.below(1999) + 1])
    for edit outcome in scene.truth {
      if rng.below(10) < 3 { outcome = :untestable }
    }

    expect scene.search().is_finished()
    probes += scene.asked.size
  }

  // With nothing untestable, a search takes 13.
  expect probes <= 50 * 26
}

test "ten years of dates are still bisected when the weekends are known to be untestable" {
  var scene = days_with_known_weekends(3000)
  expect scene.search().boundaries[0].after == 3000 and scene.asked.size <= 60
}

test "untestable items that fall on every midpoint are stepped around" {
  // Halving 897 days from a Sunday lands on a Sunday, seven times over.
  for (count, period) in [(897, 7), (1025, 2)] {
    var scene = Scene(count, [600])
    for item in 0..count by period { scene.truth[item] = :untestable }
    expect scene.search().is_finished() and scene.asked.size <= 60
  }
}

// The block's two edges count as changes. Its items all have to be probed only if they form a zone.
test "a block of untestable items at most doubles the probes" (
  lengths: RunLengths,
  block_start: Size,
  block_length: RunLength,
) {
  var truth = outcomes_in_runs(lengths)
  start = block_start % truth.size
  for at in start..min(start + block_length, truth.size) { truth[at] = :untestable }

  var known = Known<Int, Int>()
  report = find_runs(numbers(0, truth.size), edit known, at => truth[at])
  in_zones = report.zones.sum(zone => zone.last - zone.first + 1)
  expect report.is_finished()
  expect known.size - in_zones <= 2 * most_probes(truth.size, lengths.size + 1)
}

type Gap = Int where 1 <= it <= 12
type GapCount = Int where 1 <= it <= 300
type Spacing = even | widening | narrowing

test "untestable items that are known in advance don't turn a search into a scan" (
  gap: Gap,
  gap_count: GapCount,
  spacing: Spacing,
  change: Twentieths,
) {
  var known = Known<Int, Int>(), count = 0
  for i in 0..gap_count {
    known[count] = :untestable
    extra = match spacing {
      :even => 0
      :widening => i / 2
      :narrowing => (gap_count - i) / 2
    }

    count += 1 + gap + extra
  }

  truth = outcomes_changing_at(change, count)
  expect find_runs(numbers(0, count), edit known, at => truth[at]).is_finished()
  expect known.size - gap_count <= 10 * most_probes(count, 1)
}

type Doublings = Int where 0 <= it <= 9

// Up to half of each period is untestable. The list's size is about a period times a power of two,
// so that halving it keeps landing on the same place in the period.
test "untestable items that recur don't have to be probed one by one" (
  period: Period,
  phase: Size,
  more_untestable: Size,
  doublings: Doublings,
  extra_items: Small,
  change: Twentieths,
  cost: Small,
) {
  var truth = outcomes_changing_at(change, (period << doublings) + extra_items)
  for at in 0..truth.size {
    if (at + phase) % period <= more_untestable % (period / 2) { truth[at] = :untestable }
  }

  var known = Known<Int, Int>()
  expect find_runs(numbers(0, truth.size), edit known, at => truth[at], cost: _ => cost)
    .is_finished()
  expect known.size <= 10 * most_probes(truth.size, 1)
}
