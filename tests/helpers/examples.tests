// The lists that several tests use as examples.
import runfinder { Boundary, Goal }
import ./scene { Scene }

// The answer changes at build 1,234 of 2,000.
pub fn builds(suspects: [Int] = []) -> Scene { Scene { ..Scene(2000, [1234]), suspects } }

// What a search of those builds finds, if it can test them all.
pub fn exact_change() -> Boundary<Int> {
  Boundary { from: 0, to: 1, before: 1233, after: 1234, is_exact: true }
}

// Every 50th build is cached.
pub fn cost_with_cache(build: Size) -> Size {
  if build % 50 == 0 { 1 } else { 20 }
}

pub fn cached_builds(suspects: [Int] = []) -> Scene {
  Scene { ..builds(suspects), costs: List.filled_by(2000, cost_with_cache) }
}

// The answers are 0 to 5.
pub fn six_runs(wanted: [Int]) -> Scene {
  Scene { ..Scene(2000, [300, 700, 1100, 1500, 1800]), goal: Goal { wanted } }
}

// The weekends are untestable. By default there are ten years of days.
pub fn days(changes: [Int], count: Size = 3650) -> Scene {
  var scene = Scene(count, changes)
  for day in 0..count {
    if day % 7 >= 5 { scene.truth[day] = :untestable }
  }

  scene
}

// The days that can be tested cost 20.
pub fn priced_days(change: Int, weekend_cost: Size) -> Scene {
  var scene = days([change])
  scene.costs = scene.truth.map(outcome => if outcome is :untestable { weekend_cost } else { 20 })
  scene
}

pub fn days_with_known_weekends(change: Int, goal: Goal<Int> = Goal {}) -> Scene {
  var scene = Scene { ..days([change]), goal }
  for day, outcome in scene.truth {
    if outcome is :untestable { scene.known[day] = :untestable }
  }

  scene
}

// The days in start..end are untestable too.
pub fn days_with_block(start: Size, end: Size, changes: [Int]) -> Scene {
  var scene = days(changes)
  scene.make_untestable(start, end)
  scene
}
