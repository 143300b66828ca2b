// Checks searches with goals, on examples and against a slow model of the rules.
import random
import runfinder { Boundary, Doubt, Goal, Run, Zone }
import ./helpers/examples {
  builds, cached_builds, days, days_with_known_weekends, priced_days, six_runs,
}
import ./helpers/generate {
  random_goal, random_scene, repeat_items, rounds, scene_with_shared_items,
}
import ./helpers/model { expect_goal_followed, longest_stretch }
import ./helpers/scene { Scene, numbers, ranges_of }

// The answer changes among 300 builds that don't compile.
fn broken_builds(goal: Goal<Int>) -> Scene {
  var scene = Scene { ..Scene(2000, [1000, 1100]), goal }
  scene.make_untestable(900, 1200)
  scene
}

test "a block of untestable builds is given up, and can be finished later" {
  var scene = broken_builds(Goal { gap: 30 })
  found = scene.search()
  expect found.is_finished() and scene.asked.size <= 50
  expect ranges_of(found) == [(0, 899), (1200, 1999)] and not found.boundaries[0].is_exact
  expect found.zones == [Zone { first: 900, last: 1199, doubt: :given_up }]

  skipped = numbers(900, 1200).filter(build => not scene.asked.has(build))
  scene = Scene { ..scene, goal: Goal {}, asked: [] }
  expect scene.search().zones == [Zone { first: 900, last: 1199, doubt: :untestable }]
  expect scene.asked.sorted() == skipped
}

test "a working stretch that's longer than the gap is found, even one probe at a time" {
  var scene = broken_builds(Goal { gap: 30 })
  for build in 1040..=1070 { scene.truth[build] = :answer(1) }
  var resumed = copy scene
  found = scene.search()
  expect found.is_finished() and scene.asked.size <= 70
  expect ranges_of(found) == [(0, 899), (1040, 1070), (1200, 1999)]
  expect found.zones.map(zone => zone.doubt) == [:given_up, :given_up]

  while not resumed.search(:probes(1)).is_finished() {}
  expect resumed.asked == scene.asked
}

test "a width leaves each change in a zone that's no wider" {
  var scene = Scene { ..Scene(3650, [1000, 2500]), goal: Goal { width: 30 } }
  found = scene.search()
  expect found.is_finished() and scene.asked.size == 15
  expect found.boundaries.map(boundary => boundary.is_exact) == [false, false]
  expect found.zones == [
    Zone { first: 998, last: 1025, doubt: :narrow_enough },
    Zone { first: 2480, last: 2507, doubt: :narrow_enough },
  ]
}

test "wanting the latest answer skips the older changes" {
  var scene = six_runs([5])
  found = scene.search()
  expect scene.asked.size <= 13 and found.zones.all(zone => zone.doubt is :unwanted)
  expect found.runs.last() == Run { first: 1800, last: 1999, answer: 5 }
  expect found.boundaries.last()?.is_exact == true
}

test "a wanted answer in the middle gets exact boundaries on both sides" {
  var scene = six_runs([2])
  found = scene.search()
  expect found.is_finished() and scene.asked.size <= 25
  expect found.runs.has(Run { first: 700, last: 1099, answer: 2 })
  expect found.boundaries.count(edge => edge.is_exact and (edge.from == 2 or edge.to == 2)) == 2
}

test "wanting an answer that never comes is the same as wanting them all" {
  var scene = six_runs([5, 25]), plain = six_runs([])
  found = scene.search()
  expect found == plain.search() and found.runs.size == 6 and found.zones.is_empty()
  expect scene.asked == plain.asked and scene.asked.size == 48
}

test "untestable builds before an unwanted run are left alone" {
  var scene = Scene { ..Scene(2000, [1500]), goal: Goal { wanted: [1] } }
  scene.make_untestable(0, 500)
  found = scene.search()
  expect scene.asked.size <= 15
  expect found.boundaries
    == [Boundary { from: 0, to: 1, before: 1499, after: 1500, is_exact: true }]

  expect found.zones.map(zone => (zone.first, zone.doubt)) == [(0, :unwanted)]
}

fn Scene.doubts(edit self, goal: Goal<Int>) -> List<Doubt> {
  @goal = goal
  @search(:probes(0)).zones.map(zone => zone.doubt)
}

test "with no probes, the zones are judged by what's known and this call's goal" {
  var scene = Scene(27, [4, 7, 9, 13, 24])
  for item in [0, 4, 7, 9, 13, 24] { scene.known[item] = scene.truth[item] }
  for item in [8, 14, 15, 16, 17, 20, 21, 22, 23] { scene.known[item] = :untestable }
  goal = Goal<Int> { wanted: [2, 4, 5], width: 2, gap: 2 }
  scene.goal = goal
  expect scene.search(:probes(0)).zones == [
    Zone { first: 1, last: 3, doubt: :unwanted },
    Zone { first: 5, last: 6, doubt: :narrow_enough },
    Zone { first: 8, last: 8, doubt: :untestable },
    Zone { first: 10, last: 12, doubt: :unfinished },
    Zone { first: 14, last: 23, doubt: :given_up },
    Zone { first: 25, last: 26, doubt: :unfinished },
  ]

  expect scene.doubts(Goal { ..goal, wanted: [2, 4, 5, 25] })[0] is :unfinished
  expect scene.doubts(Goal { ..goal, gap: 1 })[4] is :unfinished
  _ = scene.known.swap_remove(15)
  expect scene.doubts(goal)[4] is :unfinished and scene.asked.is_empty()
}

test "a zone that was given up is searched again if a repeated item's answer lands in it" {
  // Item 24 is listed again after item 9, and is probed once the rest has been given up.
  var scene = Scene { ..Scene(26, [5, 25]), goal: Goal { gap: 5 } }
  scene.items.insert(10, 24)
  for item in [0, 1, 2, 3, 8, 13, 17, 21, 22] { scene.known[item] = :untestable }
  for item in [23, 25] { scene.known[item] = scene.truth[item] }
  var resumed = copy scene
  found = scene.search()
  expect found.is_finished() and ranges_of(found) == [(4, 4), (5, 25), (26, 26)]

  while not resumed.search(:probes(1)).is_finished() {}
  expect resumed.asked == scene.asked and scene.asked[0] == 24
}

test "known weekends get a wide zone given up, unless the gap is shorter than a working week" {
  var scene = days_with_known_weekends(2004, Goal { gap: 5 })
  expect scene.search().zones == [Zone { first: 1986, last: 2120, doubt: :given_up }]

  scene = days_with_known_weekends(2004, Goal { gap: 4 })
  expect scene.search().zones.is_empty()

  // This list starts and ends on a Saturday.
  scene = Scene { ..days_with_known_weekends(2004, Goal { gap: 5 }), items: numbers(5, 3646) }
  expect scene.search().zones == [Zone { first: 0, last: 3640, doubt: :given_up }]

  expect scene.asked.is_empty()
}

test "cheap weekends get a wide zone given up, even if they aren't known beforehand" {
  var scene = Scene { ..days([1780]), goal: Goal { gap: 30 } }
  expect scene.search().boundaries
    == [Boundary { from: 0, to: 1, before: 1779, after: 1780, is_exact: true }]
  expect scene.asked.size == 14

  scene = Scene { ..priced_days(1780, 10), goal: Goal { gap: 30 } }
  found = scene.search()
  expect found.is_finished() and scene.asked.size == 39
  expect found.zones == [Zone { first: 1776, last: 1847, doubt: :given_up }]
}

test "dense and scattered untestable items can get a zone of many working ones given up" {
  var rng = random.new(13), scene = Scene { ..builds(), goal: Goal { gap: 30 } }
  for edit outcome in scene.truth {
    if rng.below(10) < 5 { outcome = :untestable }
  }

  expect scene.search().zones == [
    Zone { first: 0, last: 0, doubt: :untestable },
    Zone { first: 1215, last: 1351, doubt: :given_up },
    Zone { first: 1999, last: 1999, doubt: :untestable },
  ]

  expect scene.truth[1215..1352].count(outcome => outcome is :answer(_)) == 64
}

test "a width can hide the whole run of a wanted answer" {
  var scene = Scene { ..builds(), goal: Goal { wanted: [2], width: 20 } }
  for build in 1234..=1236 { scene.truth[build] = :answer(2) }
  found = scene.search()
  expect scene.asked == [0, 1999, 999, 1499, 1249, 1124, 1186, 1217, 1233]
  expect found.is_finished() and found.runs.all(run => run.answer != 2)
  expect found.zones == [Zone { first: 1234, last: 1248, doubt: :narrow_enough }]
}

test "new builds are probed whatever the width, but not if only an older answer is wanted" {
  var scene = Scene { ..Scene(103, [50]), items: numbers(0, 100), goal: Goal { wanted: [0] } }
  _ = scene.search()
  scene = Scene { ..scene, items: numbers(0, 103), asked: [] }
  expect scene.search().is_finished() and scene.asked.is_empty()

  scene.goal = Goal { width: 1000 }
  expect scene.search().zones.is_empty() and scene.asked == [102]
}

test "cached builds are still favored with a goal" {
  var scene = Scene { ..cached_builds(), goal: Goal { wanted: [1], width: 49, gap: 5 } }
  expect scene.search().zones == [Zone { first: 1201, last: 1249, doubt: :narrow_enough }]
  expect scene.asked.filter(build => scene.costs[build] > 1) == [1999]
}

test "a search probes only unfinished zones, and goes on while it can afford to" (seed: u64) {
  var rng = random.new(seed)
  for _ in 0..rounds {
    var scene = random_scene(edit rng)
    scene.goal = random_goal(edit rng)
    expect_goal_followed(edit scene, :probes(rng.below(12)))
    scene.goal = random_goal(edit rng)
    expect_goal_followed(edit scene, :cost(rng.below(12)))
    scene.goal = random_goal(edit rng)
    expect_goal_followed(edit scene, :unlimited)
    scene.goal = Goal {}
    expect_goal_followed(edit scene, :unlimited)
  }
}

test "a finished search misses only what its goal allows" (seed: u64) {
  var rng = random.new(seed)
  for _ in 0..rounds {
    var scene = random_scene(edit rng)
    scene.goal = random_goal(edit rng)
    for zone in scene.search().zones {
      hidden = scene.truth[zone.first..zone.last + 1]
      expect match zone.doubt {
        :untestable => hidden.all(outcome => outcome is :untestable)
        :unwanted => scene.goal.wanted.all(answer => not hidden.has(:answer(answer)))
        :narrow_enough => hidden.size <= scene.goal.width
        :given_up => longest_stretch(hidden.map(outcome => outcome is :answer(_))) <= scene.goal.gap
        :unfinished => false
      }
    }
  }
}

test "a goal is followed when items are listed again, even where they break the promise" (
  seed: u64,
) {
  var rng = random.new(seed)
  for _ in 0..rounds {
    var scene = random_scene(edit rng)
    repeat_items(edit scene, edit rng, rng.below(40))
    if rng.below(2) == 0 { scene = scene_with_shared_items(edit rng) }
    scene.goal = random_goal(edit rng)
    expect_goal_followed(edit scene, :cost(rng.below(12)))
    expect_goal_followed(edit scene, :unlimited)
  }
}
