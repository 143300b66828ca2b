// Checks searches with suspects against a slow model of the rules, on generated lists.
import random
import runfinder { Budget, Goal }
import ./helpers/generate {
  random_goal, random_scene, random_suspects, repeat_items, rounds, scene_with_shared_items,
}
import ./helpers/model { expect_goal_followed, has_answer_returned, model_zones, seen_along }
import ./helpers/scene { Scene }

// Follows the rules by hand, with the help of searches that have no suspects.
type Model { scene: Scene, left: Budget, asked: List<Int> = [] }

fn Model.can_probe(self, at: Int) -> Bool {
  item = @scene.items.get(at) else return false
  seen = seen_along(@scene.items, @scene.known)
  is_affordable = match @left {
    :unlimited => true
    :probes(count) => count > 0
    :cost(total) => total >= @scene.costs[item]
  }

  is_affordable
    and seen[at] is none
    and not has_answer_returned(seen)
    and model_zones(seen, @scene.goal)
      .any(zone => zone.doubt is :unfinished and zone.first <= at <= zone.last)
}

fn Model.probe(edit self, item: Int) {
  @asked.push(item)
  @scene.known[item] = @scene.truth[item]
  @left = match @left {
    :unlimited => :unlimited
    :probes(count) => :probes(count - 1)
    :cost(total) => :cost(total - @scene.costs[item])
  }
}

// Whether an end can be probed, or one of the unprobed items that lead up to it.
fn Model.has_end_left(self) -> Bool {
  count = @scene.items.size
  from_start = List.filled_by(count, at => at)
  [from_start, from_start.reversed()].any(way => {
    unprobed = way.find_where(at => @scene.known.has(@scene.items[at])) else count
    way[..unprobed].any(at => @can_probe(at))
  })
}

fn model_probes(scene: Scene, budget: Budget) -> List<Int> {
  plain = Scene { ..scene, suspects: [] }
  if not scene.suspects.any(suspect => scene.items.has(suspect)) { return plain.probes(budget) }

  var model = Model { scene: plain, left: budget }, named = Set<Int>()
  if scene.suspects.has(scene.items[0]) and model.can_probe(0) { model.probe(scene.items[0]) }

  while model.has_end_left() { model.probe(model.scene.probes(model.left)[0]) }

  for suspect in scene.suspects {
    first = scene.items.find(suspect) else continue
    if not named.add(suspect) { continue }
    for at in [first, first - 1] {
      if model.can_probe(at) { model.probe(scene.items[at]) }
    }
  }

  model.asked + model.scene.probes(model.left)
}

fn random_budget(edit rng: random.Rng) -> Budget {
  [Budget.unlimited, :probes(rng.below(15)), :cost(rng.below(20))][rng.below(3)]
}

test "a search takes the ends, then the suspects, and then goes on as one without any" (seed: u64) {
  var rng = random.new(seed)
  for _ in 0..rounds {
    var scene = if rng.below(4) == 0 {
      scene_with_shared_items(edit rng)
    } else {
      random_scene(edit rng)
    }

    if rng.below(3) == 0 { repeat_items(edit scene, edit rng, rng.below(40)) }
    scene.suspects = random_suspects(edit rng, scene)
    if rng.below(3) != 0 { scene.goal = random_goal(edit rng) }
    budget = random_budget(edit rng)
    expect scene.probes(budget) == model_probes(scene, budget)
    expect_goal_followed(edit scene, budget)
  }
}

// Suspect 20 is in a zone that's given up, until the answer of item 38 lands in it.
test "a suspect that was passed over leaves no trace in the order of later probes" {
  var scene = Scene { suspects: [20, 30, 46, 20, 6, 36, 32, 13, 16] }
  scene.costs = [
    2, 0, 2, 2, 2, 1, 0, 3, 3, 3, 1, 0, 0, 2, 2, 3, 3, 0, 1, 1, 3, 2, 3, 0, 2, 3, 1, 0, 0, 0, 0, 0,
    3, 2, 1, 0, 3, 0, 3, 2, 1, 3, 1, 0, 0, 1, 2, 3,
  ]
  for item in 0..48 {
    is_untestable = if item < 40 {
      item % 3 == 0 or [1, 7, 13, 14, 19, 26, 31].has(item)
    } else {
      item % 2 == 1
    }

    scene.items.push(item)
    scene.truth.push(if is_untestable { :untestable } else { :answer((item + 13) / 30) })
    if is_untestable or item == 40 { scene.known[item] = scene.truth[item] }
  }

  scene.items.extend([26, 42, 37, 38, 41])
  for (at, item) in [(34, 12), (30, 17), (22, 3), (17, 5), (13, 42), (13, 47)] {
    scene.items.insert(at, item)
  }

  scene.goal = Goal { wanted: [2, 0], width: 5, gap: 4 }
  expect scene.probes() == model_probes(scene, :unlimited)
}

test "with no budget and no goal, the report is the same whatever is suspected" (seed: u64) {
  var rng = random.new(seed)
  for _ in 0..rounds {
    var plain = random_scene(edit rng)
    if rng.below(2) == 0 { repeat_items(edit plain, edit rng, 0) }
    var scene = Scene { ..plain, suspects: random_suspects(edit rng, plain) }
    expect scene.search() == plain.search()
  }
}
