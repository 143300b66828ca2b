// Checks searches with goals against a slow model of the rules, on generated lists.
import random
import runfinder { BrokenPromise, Budget, Doubt, Goal, Known, Outcome, Report, Zone, find_runs }

pub type Seen = Outcome<Int>?

fn answer_at(seen: [Seen], at: Int) -> Int? {
  if seen.get(at) is some(some(:answer(answer))) { answer } else { none }
}

fn longest_stretch(flags: [Bool]) -> Int {
  var longest = 0, length = 0
  for flag in flags {
    length = if flag { length + 1 } else { 0 }
    longest = max(longest, length)
  }

  longest
}

fn model_doubt(seen: [Seen], first: Int, last: Int, goal: Goal<Int>) -> Doubt {
  inside = seen[first..last + 1]
  untestable = inside.count(outcome => outcome is some(:untestable))
  if untestable == inside.size { return :untestable }

  beside = [first - 1, last + 1].filter_map(at => answer_at(seen, at))
  are_found = goal.wanted.all(answer => seen.has(some(:answer(answer))))
  if goal.wanted.size > 0 and are_found and not beside.any(answer => goal.wanted.has(answer)) {
    return :unwanted
  }

  if beside.size == 2 and inside.size <= goal.width { return :narrow_enough }
  is_capped = seen[first] is some(:untestable) and seen[last] is some(:untestable)
  longest = longest_stretch(inside.map(outcome => outcome is none))
  if is_capped and untestable >= 8 and longest <= goal.gap { :given_up } else { :unfinished }
}

pub fn seen_along(items: [Int], known: Known<Int, Int>) -> List<Seen> {
  items.map(item => known.get(item))
}

// The zones are the stretches without an answer, unless the same one is on both sides.
pub fn model_zones(seen: [Seen], goal: Goal<Int>) -> List<Zone> {
  var zones = List<Zone>(), first = 0
  for end in 0..=seen.size {
    after = answer_at(seen, end)
    if end < seen.size and after is none { continue }
    if first < end and (after is none or after != answer_at(seen, first - 1)) {
      zones.push(Zone { first, last: end - 1, doubt: model_doubt(seen, first, end - 1, goal) })
    }

    first = end + 1
  }

  zones
}

// The unprobed items of the unfinished zones.
fn worth_probing(items: [Int], known: Known<Int, Int>, goal: Goal<Int>) -> List<Int> {
  model_zones(seen_along(items, known), goal)
    .filter(zone => zone.doubt is :unfinished)
    .flat_map(zone => items[zone.first..zone.last + 1].filter(item => not known.has(item)))
}

pub fn has_answer_returned(seen: [Seen]) -> Bool {
  var answers = List.filled_by(seen.size, at => at).filter_map(at => answer_at(seen, at))
  answers.dedup()
  Set.of(answers).size < answers.size
}

// `truth` and `costs` have an entry for each item, however often it's listed.
pub data Scene {
  items: List<Int> = [],
  truth: List<Outcome<Int>> = [],
  costs: List<Size> = [],
  known: Known<Int, Int> = Map(),
  suspects: List<Int> = [],
  asked: List<Int> = [],
}

pub fn Scene.search(edit self, goal: Goal<Int>, budget: Budget) -> Report<Int> {
  find_runs(
    @items,
    edit @known,
    item => {
      @asked.push(item)
      @truth[item]
    },
    budget,
    item => @costs[item],
    goal,
    @suspects,
  )
}

// Makes one call, and then replays its probes against the model.
pub fn Scene.expect_goal_followed(edit self, goal: Goal<Int>, budget: Budget) {
  var replayed = copy @known, report: Report<Int>? = none
  @asked.clear()
  { report = @search(goal, budget) } catch BrokenPromise(_) {}

  for item in @asked {
    expect not has_answer_returned(seen_along(@items, replayed))
    expect worth_probing(@items, replayed, goal).has(item)
    replayed[item] = @truth[item]
  }

  seen = seen_along(@items, @known)
  expect @known == replayed and (report is none) == has_answer_returned(seen)
  found = report else return
  expect found.zones == model_zones(seen, goal)
  expect found.is_finished() == worth_probing(@items, @known, goal).is_empty()

  spent = @asked.sum(item => @costs[item])
  expect worth_probing(@items, @known, goal).all(item => match budget {
    :unlimited => false
    :probes(limit) => @asked.size == limit
    :cost(limit) => spent + @costs[item] > limit
  })
}

// Up to eight stretches, each with its own share of untestable items and of known ones. The answer
// mostly goes up between them, and now and then inside one.
pub fn random_scene(edit rng: random.Rng) -> Scene {
  var scene = Scene {}, answer = 0
  for _ in 0..=rng.below(8) {
    untestable_tenths = [0, 0, 5, 9, 10, 10][rng.below(6)]
    known_tenths = [0, 0, 0, 6][rng.below(4)]
    answer += min(rng.below(3), 1)
    for _ in 0..=rng.below(30) {
      item = scene.items.size
      if rng.below(30) == 0 { answer += 1 }
      scene.items.push(item)
      scene.costs.push(rng.below(4))
      scene.truth.push(
        if rng.below(10) < untestable_tenths { :untestable } else { :answer(answer) }
      )
      if rng.below(10) < known_tenths { scene.known[item] = scene.truth[item] }
    }
  }

  scene
}

pub fn random_goal(edit rng: random.Rng) -> Goal<Int> {
  Goal {
    wanted: List.filled_by(rng.below(3), _ => rng.below(6)),
    width: rng.below(2) * rng.below(20),
    gap: rng.below(8),
  }
}

// Lists some items again, up to this many places later.
pub fn Scene.repeat_items(edit self, edit rng: random.Rng, reach: Size) {
  for _ in 0..rng.below(12) {
    at = rng.below(@items.size)
    @items.insert(min(at + rng.below(reach + 1), @items.size), @items[at])
  }
}

// Each seed gives this many lists.
const rounds = 10

test "a search probes only unfinished zones, and goes on while it can afford to" (seed: u64) {
  var rng = random.new(seed)
  for _ in 0..rounds {
    var scene = random_scene(edit rng)
    scene.expect_goal_followed(random_goal(edit rng), :probes(rng.below(12)))
    scene.expect_goal_followed(random_goal(edit rng), :cost(rng.below(12)))
    scene.expect_goal_followed(random_goal(edit rng), :unlimited)
    scene.expect_goal_followed(Goal {}, :unlimited)
  }
}

test "with the same goal, a search in installments makes the same probes" (seed: u64) {
  var rng = random.new(seed)
  for _ in 0..rounds {
    var at_once = random_scene(edit rng)
    if rng.below(2) == 0 { at_once.repeat_items(edit rng, 0) }
    var resumed = copy at_once
    goal = random_goal(edit rng)
    found = at_once.search(goal, :unlimited)
    while not resumed.search(goal, :probes(1 + rng.below(3))).is_finished() {}
    expect resumed.asked == at_once.asked and resumed.search(goal, :unlimited) == found
  }
}

test "a finished search misses only what its goal allows" (seed: u64) {
  var rng = random.new(seed)
  for _ in 0..rounds {
    var scene = random_scene(edit rng)
    goal = random_goal(edit rng)
    for zone in scene.search(goal, :unlimited).zones {
      hidden = scene.truth[zone.first..zone.last + 1]
      expect match zone.doubt {
        :untestable => hidden.all(outcome => outcome is :untestable)
        :unwanted => goal.wanted.all(answer => not hidden.has(:answer(answer)))
        :narrow_enough => hidden.size <= goal.width
        :given_up => longest_stretch(hidden.map(outcome => outcome is :answer(_))) <= goal.gap
        :unfinished => false
      }
    }
  }
}

// A zone that may be given up lies before a run, and lists some of the items that come after it.
// Those are in narrower stretches, so their turn comes once the zone has been passed over.
pub fn scene_with_shared_items(edit rng: random.Rng) -> Scene {
  var scene = Scene {}
  for item in 0..48 {
    is_untestable = if item < 40 { item % 3 == 0 or rng.below(4) == 0 } else { item % 2 == 1 }
    scene.items.push(item)
    scene.costs.push(rng.below(4))
    scene.truth.push(if is_untestable { :untestable } else { :answer((item + 13) / 30) })
    if is_untestable or item == 40 { scene.known[item] = scene.truth[item] }
  }

  for _ in 0..=rng.below(4) { scene.items.insert(10 + rng.below(30), 41 + rng.below(7)) }
  scene
}

test "a goal is also followed when items are listed again, even where they break the promise" (
  seed: u64,
) {
  var rng = random.new(seed)
  for _ in 0..rounds {
    var scene = random_scene(edit rng)
    scene.repeat_items(edit rng, rng.below(40))
    if rng.below(2) == 0 { scene = scene_with_shared_items(edit rng) }
    goal = random_goal(edit rng)
    scene.expect_goal_followed(goal, :cost(rng.below(12)))
    scene.expect_goal_followed(goal, :unlimited)
  }
}
