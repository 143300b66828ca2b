// Searches lists whose items are repeated, and whose answers are a million bytes each.
import runfinder { Goal, Known, Outcome, find_runs }
import unix

const answer_size = 1_000_000
const most_memory = 100_000_000

data WrongSearch { shape: Text, probes: Int }
data TooSlow { shape: Text, taken: Duration }
data TooMuchMemory { shape: Text, peak: Int }

fn output_of(build: Int) -> Outcome<Text> {
  letter = if build < 20 { "a" } else if build < 37 { "b" } else { "c" }
  :answer(letter.repeat(answer_size))
}

fn expect_little_memory(shape: Str) {
  :ok(_, _, peak) = Process.resource_usage() else panic("the peak memory can be read")
  Console.print("{shape}: peaked at {peak / 1_000_000} MB")
  if peak > most_memory { fail TooMuchMemory { shape, peak } }
}

fn search_days(shape: Str, edit known: Known<Int, Text>) {
  report = find_runs(List.filled_by(50 * 73, day => day / 73), edit known, output_of)
  if known.size != 12
      or report.runs.map(run => (run.first, run.last)) != [(0, 1459), (1460, 2700), (2701, 3649)] {
    fail WrongSearch { shape, probes: known.size }
  }

  expect_little_memory(shape)
}

fn processor_time() -> Duration {
  :ok(user, system, _) = Process.resource_usage() else panic("the time that's used can be read")
  Duration.from_ms((user + system) / 1000)
}

type Layout = in_a_row | cycling_in_each_run | only_the_ends_repeated

fn Layout.build_at(self, at: Size, count: Size) -> Int {
  build = at * 50 / count
  match self {
    :in_a_row => build
    :cycling_in_each_run => if build < 20 {
      at % 20
    } else if build < 37 {
      20 + at % 17
    } else {
      37 + at % 13
    }
    :only_the_ends_repeated => (at - count / 2).clamp(0, 49)
  }
}

// Each search takes a few hundredths of a second. Just comparing an answer at each position would
// take ten seconds or more, and copying it would take 300 GB.
fn search_many_positions(layout: Layout, has_goal: Bool) {
  shape = "{layout.name}, {if has_goal { "with" } else { "without" }} a goal and a suspect"
  count = 300_000
  items = List.filled_by(count, at => layout.build_at(at, count))
  goal = Goal<Text> { wanted: if has_goal { ["b".repeat(answer_size)] } else { [] } }
  suspects: List<Int> = if has_goal { [20] } else { [] }

  var known = Known<Int, Text>()
  started = processor_time()
  _ = find_runs(items, edit known, output_of, :probes(4), goal: goal, suspects: suspects)
  report = find_runs(items, edit known, output_of, goal: goal, suspects: suspects)
  if report.runs.size != 3 or not report.zones.is_empty() {
    fail WrongSearch { shape, probes: known.size }
  }

  taken = processor_time() - started
  if taken > 3s { fail TooSlow { shape, taken } }
  expect_little_memory(shape)
}

fn main() {
  var known = Known<Int, Text>()
  search_days("each build for 73 days", edit known)
  search_days("the same, resumed", edit known)
  known.clear()

  for layout in Layout.all {
    for has_goal in [false, true] { search_many_positions(layout, has_goal) }
  }
}
