// Checks how zones share the probes, on generated lists.
import random
import runfinder { Goal }
import ./goals { Scene, model_zones, seen_along }

// Up to four parts, each with an answer of its own. A part has 1,000 items or a few, and its own
// share of untestable ones, some or all of which may be known already.
fn scene_with_blocks(edit rng: random.Rng) -> Scene {
  var scene = Scene {}
  for answer in 0..2 + rng.below(3) {
    untestable_tenths = [0, 3, 5, 10, 10][rng.below(5)]
    known_tenths = [0, 0, 3, 9, 10][rng.below(5)]
    for _ in 0..[20, 1000, 1000][rng.below(3)] {
      item = scene.items.size
      is_untestable = rng.below(10) < untestable_tenths
      scene.items.push(item)
      scene.costs.push(1)
      scene.truth.push(if is_untestable { :untestable } else { :answer(answer) })
      if is_untestable and rng.below(10) < known_tenths { scene.known[item] = :untestable }
    }
  }

  scene
}

data Wait { first: Size, last: Size, unprobed: Int, probes_elsewhere: Int = 0 }

fn waits_in(scene: Scene) -> List<Wait> {
  seen = seen_along(scene.items, scene.known)
  model_zones(seen, Goal {}).map(zone => Wait {
    first: zone.first,
    last: zone.last,
    unprobed: seen[zone.first..zone.last + 1].count(outcome => outcome is none),
  })
}

// Halving the stretches on both sides of four runs takes up to 100 probes, and as many again may go
// elsewhere meanwhile. A block has 1,000 items.
const longest_wait = 250

test "no unfinished zone waits while another's untestable items are probed one by one" (seed: u64) {
  var rng = random.new(seed), scene = scene_with_blocks(edit rng)
  var replayed = copy scene, waits = waits_in(scene)
  _ = scene.search(Goal {}, :unlimited)
  for item in scene.asked {
    replayed.known[item] = scene.truth[item]
    if scene.truth[item] is :answer(_) {
      waits = waits_in(replayed)
      continue
    }

    for edit wait in waits {
      if wait.first <= item <= wait.last {
        wait.unprobed -= 1
        wait.probes_elsewhere = 0
      } else if wait.unprobed > 0 {
        wait.probes_elsewhere += 1
        expect wait.probes_elsewhere <= longest_wait
      }
    }
  }
}
