// Checks that a search can be resumed, and then makes the probes of an unbroken one.
import random
import runfinder { Boundary, BrokenPromise, Budget, Zone, find_runs }
import ./helpers/examples { builds, cached_builds, exact_change, priced_days }
import ./helpers/generate {
  any_scene, random_goal, random_scene, random_suspects, repeat_items, rounds,
}
import ./helpers/scene { Offline, Scene, numbers }
import ./helpers/stretches { Build, Small, Stretch, builds_of, expect_truthful, scene_of }

test "a probe's failure is passed on, and the search resumes from there" {
  var scene = Scene(101, [40])
  expect scene.search_or_fail(:unlimited, item => item == 25) fails Offline {}
  expect scene.known.keys() == [0, 100, 50]
  expect scene.search().boundaries[0].after == 40 and scene.asked[3] == 25
}

test "a probe that always fails stops every search, until its item is recorded as untestable" {
  var scene = builds()
  calls: List<List<Int>> = [[0, 1999, 999], [999]]
  for expected in calls {
    var tried = List<Int>()
    expect scene.search_or_fail(:unlimited, item => {
      tried.push(item)
      item == 999
    }) fails Offline {}

    expect tried == expected
  }

  scene.known[999] = :untestable
  scene.asked.clear()
  found = scene.search_or_fail(:unlimited, item => item == 999)
  expect scene.asked.size == 13 and found.is_finished()
  expect found.boundaries == [exact_change()] and found.zones.is_empty()
}

test "an untestable item that's repaired and removed from what's known is the only one probed" {
  var scene = builds()
  scene.make_untestable(1234, 1235)
  expect scene.search().zones == [Zone { first: 1234, last: 1234, doubt: :untestable }]

  scene.truth[1234] = :answer(1)
  _ = scene.known.swap_remove(1234)
  scene.asked.clear()
  expect scene.search().boundaries == [exact_change()] and scene.asked == [1234]
}

test "earlier answers still apply when the list has moved on" {
  var scene = Scene(100, [40])
  _ = scene.search()

  var asked = List<Int>()
  found = find_runs(numbers(10, 120), edit scene.known, item => {
    asked.push(item)
    :answer(if item < 40 { 0 } else { 1 })
  })

  expect asked.sorted() == [10, 119]
  expect found.boundaries == [Boundary { from: 0, to: 1, before: 29, after: 30, is_exact: true }]
}

test "a search that runs out leaves a zone, and the next one carries on" {
  var scene = Scene(101, [40])
  partial = scene.search(:probes(4))
  expect partial.zones == [Zone { first: 26, last: 49, doubt: :unfinished }]
  expect not partial.is_finished() and scene.asked == [0, 100, 50, 25]

  expect scene.search(:probes(5)).is_finished() and scene.asked.size == 9
}

test "cheap untestable weekends get the same probes one at a time as in one call" {
  var at_once = priced_days(2004, 10), resumed = priced_days(2004, 10)
  _ = at_once.search(:probes(60))
  while not resumed.search(:probes(1)).is_finished() {}
  expect resumed.asked == at_once.asked
}

test "a cost that drops to 0 once its item is probed makes a resumed search far longer" {
  (is_free_once_probed, probes) = each((false, 44), (true, 562))
  var scene = priced_days(2004, 10)
  while not scene.search(:probes(1)).is_finished() {
    if is_free_once_probed { scene.costs[scene.asked[scene.asked.size - 1]] = 0 }
  }

  expect scene.asked.size == probes
}

test "resuming makes the probes of an unbroken search after a budget of probes, but not of cost" {
  var by_cost = cached_builds(suspects: [1234])
  var by_probes = copy by_cost

  _ = by_cost.search(:cost(45))
  expect by_cost.search().is_finished()
  expect by_cost.asked == [0, 1999, 1234, 600, 900, 1050, 1150, 1233]

  _ = by_probes.search(:probes(3))
  expect by_probes.asked == [0, 1999, 1234]
  expect by_probes.search().is_finished() and by_probes.asked == [0, 1999, 1234, 1233]
}

test "a suspect whose probe failed is tried again first" {
  var scene = builds(suspects: [1234])
  expect scene.search_or_fail(:unlimited, item => item == 1233) fails Offline {}

  scene.asked.clear()
  expect scene.search().is_finished() and scene.asked == [1233]
}

// Between installments, `known` also gains items that aren't in the list, as it would if it were
// shared with a search of another.
fn expect_same_in_installments(scene: Scene, next_limit: fn() -> Size) {
  var at_once = copy scene, resumed = copy scene
  found = at_once.search()
  while not resumed.search(:probes(next_limit())).is_finished() {
    resumed.known[-1 - resumed.known.size] = :untestable
  }

  expect resumed.asked == at_once.asked and resumed.search() == found
}

test "a search in installments keeps to each budget, and makes the probes of an unbroken one" (
  stretches: List<Stretch>,
  limits: List<Small>,
) {
  builds = builds_of(stretches)
  var scene = scene_of(builds)
  for limit in limits {
    already = scene.asked.size
    report = scene.search(:probes(limit))
    expect scene.asked.size - already <= limit
    expect report.is_finished() or scene.asked.size - already == limit
    expect_truthful(report, builds, scene.asked)
  }

  var at_once = scene_of(builds)
  expect scene.search() == at_once.search() and scene.asked == at_once.asked
}

test "installments make the same probes when items are listed several times in a row" (
  stretches: List<Stretch>,
  repeats: List<Size>,
  limit: Small,
) {
  builds = builds_of(stretches)
  if builds.is_empty() { return }
  items = numbers(0, builds.size) + repeats.map(n => n % builds.size)
  expect_same_in_installments(Scene { ..scene_of(builds), items: items.sorted() }, () => limit + 1)
}

test "installments make the same probes when testable items are repeated later in their runs" (
  stretches: List<Stretch>,
  repeats: List<Size>,
  limit: Small,
) {
  builds = builds_of(stretches).map(build => Build { ..build, is_untestable: false })
  if builds.is_empty() { return }
  items = numbers(0, builds.size) + repeats.map(n => n % builds.size)
  scene = Scene { ..scene_of(builds), items: items.sorted_by(item => builds[item].answer) }
  expect_same_in_installments(scene, () => limit + 1)
}

test "with the same goal, a search in installments makes the same probes" (seed: u64) {
  var rng = random.new(seed)
  for _ in 0..rounds {
    var scene = random_scene(edit rng)
    if rng.below(2) == 0 { repeat_items(edit scene, edit rng, 0) }
    scene.goal = random_goal(edit rng)
    expect_same_in_installments(scene, () => 1 + rng.below(3))
  }
}

fn expect_same_with_suspects(take scene: Scene, edit rng: random.Rng) {
  scene.suspects = random_suspects(edit rng, scene)
  if rng.below(2) != 0 { scene.goal = random_goal(edit rng) }
  expect_same_in_installments(scene, () => 1 + rng.below(3))
}

test "with the same suspects, a search in installments makes the same probes" (seed: u64) {
  var rng = random.new(seed)
  for _ in 0..rounds {
    var scene = random_scene(edit rng)
    if rng.below(2) == 0 { repeat_items(edit scene, edit rng, 0) }
    expect_same_with_suspects(scene, edit rng)
  }
}

test "installments with suspects make the same probes when testable items recur in their runs" (
  seed: u64,
) {
  var rng = random.new(seed)
  for _ in 0..rounds {
    var scene = Scene { ..random_scene(edit rng), known: Map() }
    length = 1 + rng.below(30)
    scene.truth = scene.items.map(item => :answer(item / length))
    repeat_items(edit scene, edit rng, 40)
    scene.items.sort_by(item => item / length)
    expect_same_with_suspects(scene, edit rng)
  }
}

// Makes one call, in which the probe fails after this many outcomes. Returns whether it got so far.
fn fails_after(edit scene: Scene, count: Int, budget: Budget) -> Bool {
  var tried = 0
  _ = scene.search_or_fail(budget, _ => {
    tried += 1
    tried > count
  }) catch e {
    return e is Offline(_)
  }

  false
}

// A suspect that's passed over in a zone that was given up is the rule's one exception, so these
// have suspects or a gap, and never both.
fn scene_with_suspects_or_gap(edit rng: random.Rng) -> Scene {
  var scene = any_scene(edit rng)
  if rng.below(3) != 0 { scene.goal = random_goal(edit rng) }
  if rng.below(3) == 0 {
    scene.suspects = List.filled_by(rng.below(8), _ => rng.below(scene.truth.size))
    scene.goal.gap = 0
  }

  scene
}

test "installments make the same probes even with untestable items that are repeated far apart" (
  seed: u64,
) {
  var rng = random.new(seed)
  for _ in 0..rounds {
    scene = scene_with_suspects_or_gap(edit rng)
    var at_once = copy scene, resumed = copy scene
    _ = at_once.search() catch BrokenPromise(_) {}
    {
      while not resumed.search(:probes(1 + rng.below(3))).is_finished() {}
    } catch BrokenPromise(_) {}

    expect resumed.asked == at_once.asked
  }
}

test "resuming after a failed probe, with the rest of a cost budget, makes the same probes" (
  seed: u64,
) {
  var rng = random.new(seed)
  for _ in 0..rounds {
    scene = scene_with_suspects_or_gap(edit rng)
    total = [10, 100, 100_000][rng.below(3)]
    var at_once = copy scene, resumed = copy scene, left = total
    _ = at_once.search(:cost(total)) catch BrokenPromise(_) {}
    while fails_after(edit resumed, 1 + rng.below(3), :cost(left)) {
      left = total - resumed.spent()
    }

    expect resumed.asked == at_once.asked
  }
}
