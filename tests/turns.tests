// Checks how zones share the probes, on examples and against a slow model of the rules.
import random
import runfinder { BrokenPromise, Goal, Zone }
import ./helpers/examples { days_with_block }
import ./helpers/generate { any_scene, random_goal, rounds }
import ./helpers/model { model_zones, seen_along }
import ./helpers/scene { Scene, numbers, ranges_of }

test "a small budget is spread over all the changes" {
  var scene = Scene(129, [20, 100])
  expect scene.search(:probes(7)).zones.map(zone => zone.last - zone.first + 1) == [15, 15]
}

test "a clear zone gets every other probe, and two patchy ones take turns at the rest" {
  var scene = Scene(377, [100, 120, 320])
  scene.make_untestable(1, 100)
  scene.make_untestable(101, 120)
  for item in [0, 50, 100, 110, 120, 376] { scene.known[item] = scene.truth[item] }
  asked = scene.probes(:probes(8))
  expect asked.size == 8 and [0, 2, 4, 6].map(i => asked[i]) == [248, 312, 344, 328]
  expect [1, 5].all(i => 101 <= asked[i] <= 119) and [3, 7].all(i => 1 <= asked[i] <= 99)
}

test "old untestable days don't hold up a later change, even one probe at a time" {
  var scene = days_with_block(0, 1000, [1581])
  var resumed = copy scene
  found = scene.search(:probes(100))
  expect found.runs.map(run => run.last) == [1579, 3649] and found.runs[1].first == 1582
  expect found.zones.map(zone => (zone.first, zone.doubt))
    == [(0, :unfinished), (1580, :untestable)]
  expect not found.is_finished()

  for _ in 0..100 { _ = resumed.search(:probes(1)) }
  expect resumed.asked == scene.asked

  finished = resumed.search()
  expect ranges_of(finished) == [(1001, 1579), (1582, 3649)]
  expect finished.zones == [
    Zone { first: 0, last: 1000, doubt: :untestable },
    Zone { first: 1580, last: 1581, doubt: :untestable },
  ]
}

// A change is settled once the nearest testable item on each side has been probed, and all those
// between them. That has to happen within 100 probes, and this returns how many it took.
fn probes_to_settle(take scene: Scene, change: Size) -> Int {
  _ = scene.search(:probes(100))
  before = scene.truth[..change].find_last_where(outcome => outcome is :answer(_))
  after = scene.truth[change..].find_where(outcome => outcome is :answer(_))
  needed = numbers(before else 0, change + (after else 0) + 1)
  expect needed.all(item => scene.asked.has(item))
  1 + (scene.asked.find_last_where(item => needed.has(item)) else 0)
}

test "a change after a block at the start is settled in 45 probes on average" {
  changes = numbers(22, 73).map(n => 50 * n)
  expect changes.sum(at => probes_to_settle(days_with_block(0, 1000, [at]), at))
    <= 45 * changes.size
}

test "a change after a block that hides another is settled in 45 probes on average" {
  changes = numbers(32, 73).map(n => 50 * n)
  expect changes.sum(at => probes_to_settle(days_with_block(500, 1500, [500, at]), at))
    <= 45 * changes.size
}

test "a change among scattered untestable builds and before a block takes 45 probes on average" {
  changes = numbers(2, 55).map(n => 25 * n)
  probes = changes.sum(at => {
    var scene = Scene(2000, [at])
    for build in 0..2000 {
      if build % 10 is 1 | 4 | 8 or build >= 1400 { scene.truth[build] = :untestable }
    }

    probes_to_settle(scene, at)
  })

  expect probes <= 45 * changes.size
}

// Up to four parts, each with an answer of its own. A part has 1,000 items or a few, and its own
// share of untestable ones, some or all of which may be known already.
fn scene_with_blocks(edit rng: random.Rng) -> Scene {
  var scene = Scene {}
  for answer in 0..2 + rng.below(3) {
    untestable_tenths = [0, 3, 5, 10, 10][rng.below(5)]
    known_tenths = [0, 0, 3, 9, 10][rng.below(5)]
    for _ in 0..[20, 1000, 1000][rng.below(3)] {
      item = scene.items.size
      is_untestable = rng.below(10) < untestable_tenths
      scene.items.push(item)
      scene.costs.push(1)
      scene.truth.push(if is_untestable { :untestable } else { :answer(answer) })
      if is_untestable and rng.below(10) < known_tenths { scene.known[item] = :untestable }
    }
  }

  scene
}

data Wait { first: Size, last: Size, unprobed: Int, probes_elsewhere: Int = 0 }

fn waits_in(scene: Scene) -> List<Wait> {
  seen = seen_along(scene.items, scene.known)
  model_zones(seen, Goal {}).map(zone => Wait {
    first: zone.first,
    last: zone.last,
    unprobed: seen[zone.first..zone.last + 1].count(outcome => outcome is none),
  })
}

// Halving the stretches on both sides of four runs takes up to 100 probes, and as many again may go
// elsewhere meanwhile. A block has 1,000 items.
const longest_wait = 250

test "no unfinished zone waits while another's untestable items are probed one by one" (seed: u64) {
  var rng = random.new(seed), scene = scene_with_blocks(edit rng)
  var replayed = copy scene, waits = waits_in(scene)
  _ = scene.search()
  for item in scene.asked {
    replayed.known[item] = scene.truth[item]
    if scene.truth[item] is :answer(_) {
      waits = waits_in(replayed)
      continue
    }

    for edit wait in waits {
      if wait.first <= item <= wait.last {
        wait.unprobed -= 1
        wait.probes_elsewhere = 0
      } else if wait.unprobed > 0 {
        wait.probes_elsewhere += 1
        expect wait.probes_elsewhere <= longest_wait
      }
    }
  }
}

// A stretch of unprobed items, and how many of the two items beside it are untestable.
data Stretch { first: Int, last: Int, untestable_sides: Int }

fn Stretch.width(self) -> Int { @last - @first + 1 }

// The zone's stretches that have an item to afford.
fn stretches_in(zone: Zone, scene: Scene, left: Int) -> List<Stretch> {
  seen = seen_along(scene.items, scene.known)
  var stretches = List<Stretch>(), first = zone.first
  for end in zone.first..=zone.last + 1 {
    if end <= zone.last and seen[end] is none { continue }
    if scene.items[first..end].any(item => scene.costs[item] <= left) {
      untestable_sides = [first - 1, end].count(at => seen.get(at) is some(some(:untestable)))
      stretches.push(Stretch { first, last: end - 1, untestable_sides })
    }

    first = end + 1
  }

  stretches
}

fn widest_of(stretches: [Stretch]) -> Stretch? {
  stretches.max_by(stretch => (stretch.width(), -stretch.first))
}

// The stretches that the rules allow the next probe to be in, when this much of the budget is left.
fn model_choices(scene: Scene, left: Int) -> List<Stretch> {
  zones = model_zones(seen_along(scene.items, scene.known), scene.goal)
    .filter(zone => zone.doubt is :unfinished)
    .map(zone => stretches_in(zone, scene, left))
    .filter(zone => not zone.is_empty())

  ends =
    zones.flat_map(zone => zone).filter(end => end.first == 0 or end.last == scene.items.size - 1)
  if widest_of(ends) is some(end) { return [end] }

  patchy = zones.filter(zone => zone[0].untestable_sides > 0)
  clear = zones.map(zone => zone[0]).filter(stretch => stretch.untestable_sides == 0)
  var turn = Set.of(scene.items).count(item => scene.known.has(item))
  if widest_of(clear) is some(widest) {
    if patchy.is_empty() or turn % 2 == 0 { return [widest] }
    turn /= 2
  }

  zone = patchy[turn % patchy.size]
  enclosed = zone.filter(stretch => stretch.untestable_sides == 2)
  bits = enclosed.map(stretch => stretch.width().bit_width()).max() else 0
  if widest_of(zone.filter(stretch => stretch.untestable_sides == 1)) is some(exposed) {
    is_odd_round = turn / patchy.size % 2 == 1
    if not is_odd_round or (1 << bits) / 2 <= exposed.width() { return [exposed] }
  }

  enclosed.filter(stretch => stretch.width().bit_width() == bits)
}

test "each probe goes to the zone whose turn it is, with any goal and budget" (seed: u64) {
  var rng = random.new(seed)
  for _ in 0..rounds {
    var scene = any_scene(edit rng), left = [10, 100, 100_000][rng.below(3)]
    if rng.below(2) != 0 { scene.goal = random_goal(edit rng) }
    var replayed = copy scene
    _ = scene.search(:cost(left)) catch BrokenPromise(_) {}
    for item in scene.asked {
      expect model_choices(replayed, left)
        .any(stretch => scene.items[stretch.first..stretch.last + 1].has(item))

      replayed.known[item] = scene.truth[item]
      left -= scene.costs[item]
    }
  }
}
