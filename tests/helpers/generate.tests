// Makes random scenes, goals and suspects.
import random
import runfinder { Goal }
import ./scene { Scene }

// How many lists a test makes from each seed.
pub const rounds = 10

// Up to eight stretches, each with its own share of untestable items and of known ones. The answer
// mostly goes up between them, and now and then inside one.
pub fn random_scene(edit rng: random.Rng) -> Scene {
  var scene = Scene {}, answer = 0
  for _ in 0..=rng.below(8) {
    untestable_tenths = [0, 0, 5, 9, 10, 10][rng.below(6)]
    known_tenths = [0, 0, 0, 6][rng.below(4)]
    answer += min(rng.below(3), 1)
    for _ in 0..=rng.below(30) {
      item = scene.items.size
      if rng.below(30) == 0 { answer += 1 }
      scene.items.push(item)
      scene.costs.push(rng.below(4))
      scene.truth.push(
        if rng.below(10) < untestable_tenths { :untestable } else { :answer(answer) }
      )
      if rng.below(10) < known_tenths { scene.known[item] = scene.truth[item] }
    }
  }

  scene
}

pub fn random_goal(edit rng: random.Rng) -> Goal<Int> {
  Goal {
    wanted: List.filled_by(rng.below(3), _ => rng.below(6)),
    width: rng.below(2) * rng.below(20),
    gap: rng.below(8),
  }
}

// Lists some items again, up to this many places later.
pub fn repeat_items(edit scene: Scene, edit rng: random.Rng, reach: Size) {
  for _ in 0..rng.below(12) {
    at = rng.below(scene.items.size)
    scene.items.insert(min(at + rng.below(reach + 1), scene.items.size), scene.items[at])
  }
}

// A zone that may be given up lies before a run, and lists some of the items that come after it.
// Those are in narrower stretches, so their turn comes once the zone has been passed over.
pub fn scene_with_shared_items(edit rng: random.Rng) -> Scene {
  var scene = Scene {}
  for item in 0..48 {
    is_untestable = if item < 40 { item % 3 == 0 or rng.below(4) == 0 } else { item % 2 == 1 }
    scene.items.push(item)
    scene.costs.push(rng.below(4))
    scene.truth.push(if is_untestable { :untestable } else { :answer((item + 13) / 30) })
    if is_untestable or item == 40 { scene.known[item] = scene.truth[item] }
  }

  for _ in 0..=rng.below(4) { scene.items.insert(10 + rng.below(30), 41 + rng.below(7)) }
  scene
}

// Some repeat their items with others in between, and so may break the promise.
pub fn any_scene(edit rng: random.Rng) -> Scene {
  var scene = if rng.below(5) == 0 {
    scene_with_shared_items(edit rng)
  } else {
    random_scene(edit rng)
  }

  if rng.below(2) == 0 {
    repeat_items(edit scene, edit rng, rng.below(2) * rng.below(200))
  }

  if rng.below(2) == 0 {
    scene.costs = scene.costs.map(cost => [Size(0), 1, 5, 40][cost])
  }

  scene
}

// Some are right, some are named twice, and some aren't in the list.
pub fn random_suspects(edit rng: random.Rng, scene: Scene) -> List<Int> {
  count = scene.truth.size
  changes = List
    .filled_by(count, item => item)
    .filter(item => item == 0 or scene.truth[item] != scene.truth[item - 1])

  List.filled_by(rng.below([4, 12, 60][rng.below(3)]), _ => {
    if rng.below(3) == 0 { changes[rng.below(changes.size)] } else { rng.below(count + 4) - 2 }
  })
}
