// Checks searches with goals against a slow model of the rules, on generated lists.
import random
import runfinder { Goal }
import ./helpers/generate {
  random_goal, random_scene, repeat_items, rounds, scene_with_shared_items,
}
import ./helpers/model { expect_goal_followed, longest_stretch }

test "a search probes only unfinished zones, and goes on while it can afford to" (seed: u64) {
  var rng = random.new(seed)
  for _ in 0..rounds {
    var scene = random_scene(edit rng)
    scene.goal = random_goal(edit rng)
    expect_goal_followed(edit scene, :probes(rng.below(12)))
    scene.goal = random_goal(edit rng)
    expect_goal_followed(edit scene, :cost(rng.below(12)))
    scene.goal = random_goal(edit rng)
    expect_goal_followed(edit scene, :unlimited)
    scene.goal = Goal {}
    expect_goal_followed(edit scene, :unlimited)
  }
}

test "a finished search misses only what its goal allows" (seed: u64) {
  var rng = random.new(seed)
  for _ in 0..rounds {
    var scene = random_scene(edit rng)
    scene.goal = random_goal(edit rng)
    for zone in scene.search().zones {
      hidden = scene.truth[zone.first..zone.last + 1]
      expect match zone.doubt {
        :untestable => hidden.all(outcome => outcome is :untestable)
        :unwanted => scene.goal.wanted.all(answer => not hidden.has(:answer(answer)))
        :narrow_enough => hidden.size <= scene.goal.width
        :given_up => longest_stretch(hidden.map(outcome => outcome is :answer(_))) <= scene.goal.gap
        :unfinished => false
      }
    }
  }
}

test "a goal is followed when items are listed again, even where they break the promise" (
  seed: u64,
) {
  var rng = random.new(seed)
  for _ in 0..rounds {
    var scene = random_scene(edit rng)
    repeat_items(edit scene, edit rng, rng.below(40))
    if rng.below(2) == 0 { scene = scene_with_shared_items(edit rng) }
    scene.goal = random_goal(edit rng)
    expect_goal_followed(edit scene, :cost(rng.below(12)))
    expect_goal_followed(edit scene, :unlimited)
  }
}
