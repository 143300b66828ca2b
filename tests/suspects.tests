// Checks searches with suspects, on examples and against a slow model of the rules.
import random
import runfinder { Boundary, BrokenPromise, Budget, Goal, Known, Run, Zone, find_runs }
import ./helpers/bisection { RunLength, most_probes, outcomes_in_runs }
import ./helpers/examples { builds, cached_builds, days, exact_change, six_runs }
import ./helpers/generate {
  random_goal, random_scene, random_suspects, repeat_items, rounds, scene_with_shared_items,
}
import ./helpers/model { expect_goal_followed, has_answer_returned, model_zones, seen_along }
import ./helpers/scene { Scene, numbers }

test "a right suspect is confirmed by two probes after the ends" {
  var scene = builds(suspects: [1234])
  found = scene.search()
  expect scene.asked == [0, 1999, 1234, 1233] and found.is_finished()
  expect found.boundaries == [exact_change()]
}

test "a wrong suspect costs probes, and doesn't change the report" {
  var scene = builds(suspects: [1500]), right = builds(suspects: [1234])
  expect scene.search() == right.search()
  expect scene.asked[..5] == [0, 1999, 1500, 1499, 749] and scene.asked.size == 15
}

test "suspects are taken in the order given, even one probe at a time" {
  var plain = Scene(2000, [600, 1400])
  var scene = Scene { ..plain, suspects: [1400, 5000, 600, 1400] }
  var resumed = copy scene
  found = scene.search()
  expect scene.asked == [0, 1999, 1400, 1399, 600, 599]
  expect found.boundaries.map(boundary => boundary.is_exact) == [true, true]
  expect plain.search() == found and plain.asked.size == 23

  while not resumed.search(:probes(1)).is_finished() {}
  expect resumed.asked == scene.asked
}

test "wrong suspects that are named newest first each take both their probes" {
  expect builds(suspects: [1900, 1700, 1500, 1234]).probes()
    == [0, 1999, 1900, 1899, 1700, 1699, 1500, 1499, 1234, 1233]

  expect builds(suspects: [1234, 1500, 1700, 1900]).probes() == [0, 1999, 1234, 1233]
}

test "the item before an untestable suspect is still probed" {
  var scene = builds(suspects: [1234])
  scene.make_untestable(1234, 1235)
  found = scene.search()
  expect scene.asked[..5] == [0, 1999, 1234, 1233, 1616] and scene.asked.size == 13
  expect found.zones == [Zone { first: 1234, last: 1234, doubt: :untestable }]
  expect found.boundaries.map(boundary => boundary.is_exact) == [false]
}

test "a suspect's items are probed however dear they are, if the budget can afford them" {
  var scene = cached_builds(suspects: [1234])
  var limited = copy scene
  _ = scene.search()
  expect scene.asked == [0, 1999, 1234, 1233] and scene.spent() == 61

  expect limited.search(:cost(45)).zones == [Zone { first: 1151, last: 1233, doubt: :unfinished }]
  expect limited.asked == [0, 1999, 1234, 600, 900, 1050, 1150]
}

test "with a wanted answer, a wrong suspect can send the rest of the search a longer way" {
  var plain = Scene { ..Scene(2000, numbers(1, 100).map(n => 20 * n)), goal: Goal { wanted: [9] } }
  var scene = Scene { ..plain, suspects: [357] }
  wanted = Run<Int> { first: 180, last: 199, answer: 9 }
  expect plain.search().runs.has(wanted) and plain.asked.size == 30
  expect scene.search().runs.has(wanted) and scene.asked.size == 164
  expect scene.asked[..4] == [0, 1999, 357, 356]
}

test "with untestable weekends, a wrong suspect can send the rest of the search a longer way" {
  var plain = days([1234], count: 2000)
  var scene = Scene { ..plain, suspects: [923] }
  found = scene.search()
  expect scene.asked[..4] == [0, 1999, 923, 922] and found.zones.is_empty()
  expect found.boundaries == [exact_change()]
  expect plain.search() == found and plain.asked.size == 16 and scene.asked.size == 43
}

test "a wrong suspect is paid for in full" {
  var scene = cached_builds(suspects: [1510])
  expect scene.search().is_finished() and scene.spent() == 186
}

test "suspects are named by value, and what's known or not in the list is passed over" {
  var scene = Scene { ..Scene(3000, [1234]), suspects: [500, 1000, 1234] }
  scene.known[1233] = :answer(0)
  scene.items = numbers(1000, 3000)
  found = scene.search()
  expect scene.asked == [1000, 2999, 1234] and found.is_finished()
  expect found.boundaries == [Boundary { from: 0, to: 1, before: 233, after: 234, is_exact: true }]
}

test "the ends keep their order, unless the first item is a suspect" {
  (suspects, ends) = each((List<Int>(), [1999, 0]), ([1, 1234], [1999, 0]), ([1234, 0], [0, 1999]))
  var scene = builds(suspects)
  scene.known[200] = :answer(0)
  _ = scene.search(:probes(2))
  expect scene.asked == ends
}

test "a right suspect for the wanted answer is all that a search needs" {
  var scene = Scene { ..six_runs([5]), suspects: [1800] }
  found = scene.search()
  expect scene.asked == [0, 1999, 1800, 1799] and found.is_finished()
  expect found.zones == [Zone { first: 1, last: 1798, doubt: :unwanted }]
}

test "no probe is spent on a suspect's item that a run covers" {
  // Build 1,000 gives the older answer, so the run covers builds 999, 500 and 499.
  var scene = builds(suspects: [1000, 500, 1234])
  _ = scene.search()
  expect scene.asked == [0, 1999, 1000, 1234, 1233]
}

test "no probe is spent on a suspect's item in a zone that meets the goal" {
  var scene = Scene { ..six_runs([5]), suspects: [1800, 700] }
  _ = scene.search()
  expect scene.asked == [0, 1999, 1800, 1799]

  scene = Scene { ..builds(suspects: [1230, 1234]), goal: Goal { width: 5 } }
  expect scene.search().zones == [Zone { first: 1231, last: 1233, doubt: :narrow_enough }]
  expect scene.asked == [0, 1999, 1230, 1234]
}

test "no probe is spent once a suspect has shown that the promise is broken" {
  var scene = builds(suspects: [600, 300])
  scene.truth[599] = :answer(1)
  scene.truth[600] = :answer(2)
  expect scene.search() fails BrokenPromise { earlier: 599, between: 600, later: 1999 }
  expect scene.asked == [0, 1999, 600, 599]
}

test "a suspect that's listed twice counts at its first position" {
  var scene = builds(suspects: [1234])
  scene.items.insert(1300, 1234)
  expect scene.search().is_finished() and scene.asked == [0, 1999, 1234, 1233]
}

test "a suspect comes after the items that stand in for the ends" {
  var scene = builds(suspects: [1234])
  for build in [0, 1999] { scene.costs[build] = 50 }
  _ = scene.search(:cost(10))
  expect scene.asked == [1, 1998, 1234, 1233]
}

test "suspects in an empty list, or a list of one, add no probes" {
  count = each(0..2)
  var scene = Scene { ..Scene(count, []), suspects: [1, 0, 0] }
  expect scene.search().is_finished() and scene.asked == numbers(0, count)
}

// Follows the rules by hand, with the help of searches that have no suspects.
type Model { scene: Scene, left: Budget, asked: List<Int> = [] }

fn Model.can_probe(self, at: Int) -> Bool {
  item = @scene.items.get(at) else return false
  seen = seen_along(@scene.items, @scene.known)
  is_affordable = match @left {
    :unlimited => true
    :probes(count) => count > 0
    :cost(total) => total >= @scene.costs[item]
  }

  is_affordable
    and seen[at] is none
    and not has_answer_returned(seen)
    and model_zones(seen, @scene.goal)
      .any(zone => zone.doubt is :unfinished and zone.first <= at <= zone.last)
}

fn Model.probe(edit self, item: Int) {
  @asked.push(item)
  @scene.known[item] = @scene.truth[item]
  @left = match @left {
    :unlimited => :unlimited
    :probes(count) => :probes(count - 1)
    :cost(total) => :cost(total - @scene.costs[item])
  }
}

// Whether an end can be probed, or one of the unprobed items that lead up to it.
fn Model.has_end_left(self) -> Bool {
  count = @scene.items.size
  from_start = List.filled_by(count, at => at)
  [from_start, from_start.reversed()].any(way => {
    unprobed = way.find_where(at => @scene.known.has(@scene.items[at])) else count
    way[..unprobed].any(at => @can_probe(at))
  })
}

fn model_probes(scene: Scene, budget: Budget) -> List<Int> {
  plain = Scene { ..scene, suspects: [] }
  if not scene.suspects.any(suspect => scene.items.has(suspect)) { return plain.probes(budget) }

  var model = Model { scene: plain, left: budget }, named = Set<Int>()
  if scene.suspects.has(scene.items[0]) and model.can_probe(0) { model.probe(scene.items[0]) }

  while model.has_end_left() { model.probe(model.scene.probes(model.left)[0]) }

  for suspect in scene.suspects {
    first = scene.items.find(suspect) else continue
    if not named.add(suspect) { continue }
    for at in [first, first - 1] {
      if model.can_probe(at) { model.probe(scene.items[at]) }
    }
  }

  model.asked + model.scene.probes(model.left)
}

fn random_budget(edit rng: random.Rng) -> Budget {
  [Budget.unlimited, :probes(rng.below(15)), :cost(rng.below(20))][rng.below(3)]
}

test "a search takes the ends, then the suspects, and then goes on as one without any" (seed: u64) {
  var rng = random.new(seed)
  for _ in 0..rounds {
    var scene = if rng.below(4) == 0 {
      scene_with_shared_items(edit rng)
    } else {
      random_scene(edit rng)
    }

    if rng.below(3) == 0 { repeat_items(edit scene, edit rng, rng.below(40)) }
    scene.suspects = random_suspects(edit rng, scene)
    if rng.below(3) != 0 { scene.goal = random_goal(edit rng) }
    budget = random_budget(edit rng)
    expect scene.probes(budget) == model_probes(scene, budget)
    expect_goal_followed(edit scene, budget)
  }
}

// Suspect 20 is in a zone that's given up, until the answer of item 38 lands in it.
test "a suspect that was passed over leaves no trace in the order of later probes" {
  var scene = Scene { suspects: [20, 30, 46, 20, 6, 36, 32, 13, 16] }
  scene.costs = [
    2, 0, 2, 2, 2, 1, 0, 3, 3, 3, 1, 0, 0, 2, 2, 3, 3, 0, 1, 1, 3, 2, 3, 0, 2, 3, 1, 0, 0, 0, 0, 0,
    3, 2, 1, 0, 3, 0, 3, 2, 1, 3, 1, 0, 0, 1, 2, 3,
  ]
  for item in 0..48 {
    is_untestable = if item < 40 {
      item % 3 == 0 or [1, 7, 13, 14, 19, 26, 31].has(item)
    } else {
      item % 2 == 1
    }

    scene.items.push(item)
    scene.truth.push(if is_untestable { :untestable } else { :answer((item + 13) / 30) })
    if is_untestable or item == 40 { scene.known[item] = scene.truth[item] }
  }

  scene.items.extend([26, 42, 37, 38, 41])
  for (at, item) in [(34, 12), (30, 17), (22, 3), (17, 5), (13, 42), (13, 47)] {
    scene.items.insert(at, item)
  }

  scene.goal = Goal { wanted: [2, 0], width: 5, gap: 4 }
  expect scene.probes() == model_probes(scene, :unlimited)
}

test "with no budget and no goal, the report is the same whatever is suspected" (seed: u64) {
  var rng = random.new(seed)
  for _ in 0..rounds {
    var plain = random_scene(edit rng)
    if rng.below(2) == 0 { repeat_items(edit plain, edit rng, 0) }
    var scene = Scene { ..plain, suspects: random_suspects(edit rng, plain) }
    expect scene.search() == plain.search()
  }
}

type Suspects = List<Size> where it.size <= 5

test "with one change, each suspect adds at most two probes to those of bisection" (
  before: RunLength,
  after: RunLength,
  named: Suspects,
) {
  truth = outcomes_in_runs([before, after])
  suspects = named.map(n => Int(n % truth.size))
  var known = Known<Int, Int>()
  expect find_runs(numbers(0, truth.size), edit known, at => truth[at], suspects: suspects)
    .is_finished()
  expect known.size <= most_probes(truth.size, 1) + 2 * suspects.size
}
