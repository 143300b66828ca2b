// Checks that a resumed search makes the probes of an unbroken one, on generated lists.
import random
import runfinder { BrokenPromise, Budget }
import ./helpers/generate { any_scene, random_goal, rounds }
import ./helpers/scene { Offline, Scene }

// Makes one call, in which the probe fails after this many outcomes. Returns whether it got so far.
fn fails_after(edit scene: Scene, count: Int, budget: Budget) -> Bool {
  var tried = 0
  _ = scene.search_or_fail(budget, _ => {
    tried += 1
    tried > count
  }) catch e {
    return e is Offline(_)
  }

  false
}

// A suspect that's passed over in a zone that was given up is the rule's one exception, so these
// have suspects or a gap, and never both.
fn scene_with_suspects_or_gap(edit rng: random.Rng) -> Scene {
  var scene = any_scene(edit rng)
  if rng.below(3) != 0 { scene.goal = random_goal(edit rng) }
  if rng.below(3) == 0 {
    scene.suspects = List.filled_by(rng.below(8), _ => rng.below(scene.truth.size))
    scene.goal.gap = 0
  }

  scene
}

test "after a budget of probes, even with untestable items that are repeated far apart" (
  seed: u64,
) {
  var rng = random.new(seed)
  for _ in 0..rounds {
    scene = scene_with_suspects_or_gap(edit rng)
    var at_once = copy scene, resumed = copy scene
    _ = at_once.search() catch BrokenPromise(_) {}
    {
      while not resumed.search(:probes(1 + rng.below(3))).is_finished() {}
    } catch BrokenPromise(_) {}

    expect resumed.asked == at_once.asked
  }
}

test "after a failed probe, with what the other probes left of a cost budget" (seed: u64) {
  var rng = random.new(seed)
  for _ in 0..rounds {
    scene = scene_with_suspects_or_gap(edit rng)
    total = [10, 100, 100_000][rng.below(3)]
    var at_once = copy scene, resumed = copy scene, left = total
    _ = at_once.search(:cost(total)) catch BrokenPromise(_) {}
    while fails_after(edit resumed, 1 + rng.below(3), :cost(left)) {
      left = total - resumed.spent()
    }

    expect resumed.asked == at_once.asked
  }
}
