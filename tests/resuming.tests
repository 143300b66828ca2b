// Checks that a resumed search makes the probes of an unbroken one, on generated lists.
import random
import runfinder { BrokenPromise, Budget, Goal, find_runs }
import ./goals { Scene, random_goal }
import ./turns { any_scene }

data Offline {}

// Makes one call, in which the probe fails after this many outcomes. Returns whether it got so far.
fn fails_after(edit scene: Scene, count: Int, goal: Goal<Int>, budget: Budget) -> Bool {
  limit = scene.asked.size + count
  _ = find_runs(
    scene.items,
    edit scene.known,
    item => {
      if scene.asked.size == limit { fail Offline {} }
      scene.asked.push(item)
      scene.truth[item]
    },
    budget,
    item => scene.costs[item],
    goal,
    scene.suspects,
  ) catch e {
    return e is Offline(_)
  }

  false
}

// A suspect that's passed over in a zone that was given up is the rule's one exception, so these
// have suspects or a gap, and never both.
fn scene_and_goal(edit rng: random.Rng) -> (Scene, Goal<Int>) {
  var scene = any_scene(edit rng)
  var goal = if rng.below(3) == 0 { Goal<Int> {} } else { random_goal(edit rng) }
  if rng.below(3) == 0 {
    scene.suspects = List.filled_by(rng.below(8), _ => rng.below(scene.truth.size))
    goal.gap = 0
  }

  (scene, goal)
}

// Each seed gives this many lists.
const rounds = 10

test "after a budget of probes, even with untestable items that are repeated far apart" (
  seed: u64,
) {
  var rng = random.new(seed)
  for _ in 0..rounds {
    (scene, goal) = scene_and_goal(edit rng)
    var at_once = copy scene, resumed = copy scene
    _ = at_once.search(goal, :unlimited) catch BrokenPromise(_) {}
    {
      while not resumed.search(goal, :probes(1 + rng.below(3))).is_finished() {}
    } catch BrokenPromise(_) {}

    expect resumed.asked == at_once.asked
  }
}

test "after a failed probe, with what the other probes left of a cost budget" (seed: u64) {
  var rng = random.new(seed)
  for _ in 0..rounds {
    (scene, goal) = scene_and_goal(edit rng)
    total = [10, 100, 100_000][rng.below(3)]
    var at_once = copy scene, resumed = copy scene, left = total
    _ = at_once.search(goal, :cost(total)) catch BrokenPromise(_) {}
    while fails_after(edit resumed, 1 + rng.below(3), goal, :cost(left)) {
      left = total - resumed.asked.sum(item => scene.costs[item])
    }

    expect resumed.asked == at_once.asked
  }
}
