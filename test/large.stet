// Searches a million items in the shapes that give the planner the most work. If a probe ever took
// time in proportion to the whole list, this would run for hours.
import runfinder { Known, Outcome, find_runs, unit_cost }

const count = 1_000_000

data Miscount { shape: Text, runs: Int, probes: Int }

fn search(
  shape: Str,
  runs: Int,
  most_probes: Int,
  probe: fn(Int) -> Outcome<Int>,
  cost: fn(Int) -> Size,
) {
  var known = Known<Int, Int>()
  started = Clock.monotonic()
  report = find_runs(List.filled_by(count, at => at), edit known, probe, :unlimited, cost)
  Console.print("{shape}: {known.size} probes in {Clock.monotonic() - started}")
  if not report.is_finished() or report.runs.size != runs or known.size > most_probes {
    fail Miscount { shape, runs: report.runs.size, probes: known.size }
  }
}

fn main() {
  search("ten runs", 10, 200, item => :answer(item / 100_000), unit_cost)
  search("rising costs", 10, 400, item => :answer(item / 100_000), item => item * item)
  search("all different", count, count, item => :answer(item), unit_cost)
  search(
    "all different, with rising costs",
    count,
    count,
    item => :answer(item),
    item => item * item,
  )
  search("all untestable", 0, count, _ => :untestable, unit_cost)
}
