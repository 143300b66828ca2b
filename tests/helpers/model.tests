// A slow model of the rules on zones and goals. It shares no code with the package.
import runfinder { BrokenPromise, Budget, Doubt, Goal, Known, Outcome, Report, Zone }
import ./scene { Scene }

pub type Seen = Outcome<Int>?

fn answer_at(seen: [Seen], at: Int) -> Int? {
  if seen.get(at) is some(some(:answer(answer))) { answer } else { none }
}

pub fn longest_stretch(flags: [Bool]) -> Int {
  var longest = 0, length = 0
  for flag in flags {
    length = if flag { length + 1 } else { 0 }
    longest = max(longest, length)
  }

  longest
}

fn model_doubt(seen: [Seen], first: Int, last: Int, goal: Goal<Int>) -> Doubt {
  inside = seen[first..last + 1]
  untestable = inside.count(outcome => outcome is some(:untestable))
  if untestable == inside.size { return :untestable }

  beside = [first - 1, last + 1].filter_map(at => answer_at(seen, at))
  are_found = goal.wanted.all(answer => seen.has(some(:answer(answer))))
  if goal.wanted.size > 0 and are_found and not beside.any(answer => goal.wanted.has(answer)) {
    return :unwanted
  }

  if beside.size == 2 and inside.size <= goal.width { return :narrow_enough }
  is_capped = seen[first] is some(:untestable) and seen[last] is some(:untestable)
  longest = longest_stretch(inside.map(outcome => outcome is none))
  if is_capped and untestable >= 8 and longest <= goal.gap { :given_up } else { :unfinished }
}

pub fn seen_along(items: [Int], known: Known<Int, Int>) -> List<Seen> {
  items.map(item => known.get(item))
}

// The zones are the stretches without an answer, unless the same one is on both sides.
pub fn model_zones(seen: [Seen], goal: Goal<Int>) -> List<Zone> {
  var zones = List<Zone>(), first = 0
  for end in 0..=seen.size {
    after = answer_at(seen, end)
    if end < seen.size and after is none { continue }
    if first < end and (after is none or after != answer_at(seen, first - 1)) {
      zones.push(Zone { first, last: end - 1, doubt: model_doubt(seen, first, end - 1, goal) })
    }

    first = end + 1
  }

  zones
}

// The unprobed items of the unfinished zones.
fn worth_probing(items: [Int], known: Known<Int, Int>, goal: Goal<Int>) -> List<Int> {
  model_zones(seen_along(items, known), goal)
    .filter(zone => zone.doubt is :unfinished)
    .flat_map(zone => items[zone.first..zone.last + 1].filter(item => not known.has(item)))
}

pub fn has_answer_returned(seen: [Seen]) -> Bool {
  var answers = List.filled_by(seen.size, at => at).filter_map(at => answer_at(seen, at))
  answers.dedup()
  Set.of(answers).size < answers.size
}

// Makes one call, and then replays its probes against the model.
pub fn expect_goal_followed(edit scene: Scene, budget: Budget) {
  var replayed = copy scene.known, report: Report<Int>? = none
  scene.asked.clear()
  { report = scene.search(budget) } catch BrokenPromise(_) {}

  for item in scene.asked {
    expect not has_answer_returned(seen_along(scene.items, replayed))
    expect worth_probing(scene.items, replayed, scene.goal).has(item)
    replayed[item] = scene.truth[item]
  }

  seen = seen_along(scene.items, scene.known)
  expect scene.known == replayed and (report is none) == has_answer_returned(seen)
  found = report else return
  expect found.zones == model_zones(seen, scene.goal)
  expect found.is_finished() == worth_probing(scene.items, scene.known, scene.goal).is_empty()

  spent = scene.spent()
  expect worth_probing(scene.items, scene.known, scene.goal).all(item => match budget {
    :unlimited => false
    :probes(limit) => scene.asked.size == limit
    :cost(limit) => spent + scene.costs[item] > limit
  })
}
