// A list to search, with a check that remembers what it was asked.
import runfinder { BrokenPromise, Budget, Goal, Known, Outcome, Report, find_runs }

// The items are numbers from 0. `truth` and `costs` have an entry for each, however often it's
// listed.
pub data Scene {
  items: List<Int> = [],
  truth: List<Outcome<Int>> = [],
  costs: List<Size> = [],
  goal: Goal<Int> = Goal {},
  suspects: List<Int> = [],
  known: Known<Int, Int> = Map(),

  // The items that gave an outcome, in the order that they were probed.
  asked: List<Int> = [],
}

pub data Offline {}

// Lists each item once, at a cost of 1.
pub fn Scene.of(take truth: List<Outcome<Int>>) -> Scene {
  Scene { items: numbers(0, truth.size), costs: List.filled(truth.size, Size(1)), truth }
}

// The answer starts at 0, and goes up by one at each change.
pub fn Scene.new(count: Size, changes: [Int]) -> Scene {
  Scene.of(List.filled_by(count, item => :answer(changes.count(at => at <= item))))
}

pub fn Scene.make_untestable(edit self, start: Size, end: Size) {
  for item in start..end { @truth[item] = :untestable }
}

pub fn Scene.search(edit self, budget: Budget = :unlimited) -> Report<Int> {
  @search_or_fail(budget, _ => false)
}

// A probe fails with Offline if `is_offline` says so of its item.
pub fn Scene.search_or_fail(edit self, budget: Budget, is_offline: fn(Int) -> Bool) -> Report<Int> {
  find_runs(
    @items,
    edit @known,
    item => {
      if is_offline(item) { fail Offline {} }
      @asked.push(item)
      @truth[item]
    },
    budget,
    item => @costs[item],
    @goal,
    @suspects,
  )
}

// Returns the probes that one more call would make, even if it found the promise broken.
pub fn Scene.probes(self, budget: Budget = :unlimited) -> List<Int> {
  var scene = Scene { ..self, asked: [] }
  _ = scene.search(budget) catch BrokenPromise(_) {}
  scene.asked
}

pub fn Scene.spent(self) -> Int { @asked.sum(item => @costs[item]) }

pub fn numbers(start: Int, end: Int) -> List<Int> { List.filled_by(end - start, i => start + i) }

pub fn ranges_of(found: Report<Int>) -> List<(Size, Size)> {
  found.runs.map(run => (run.first, run.last))
}
