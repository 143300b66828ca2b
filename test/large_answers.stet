// Searches lists whose items are repeated, and whose answers are a million bytes each.
import runfinder { Known, Outcome, find_runs }
import unix

const answer_size = 1_000_000
const most_memory = 100_000_000

data WrongSearch { shape: Text, probes: Int }
data TooMuchMemory { shape: Text, peak: Int }

fn output_of(build: Int) -> Outcome<Text> {
  letter = if build < 20 { "a" } else if build < 37 { "b" } else { "c" }
  :answer(letter.repeat(answer_size))
}

fn expect_little_memory(shape: Str) {
  :ok(_, _, peak) = Process.resource_usage() else panic("the peak memory can be read")
  Console.print("{shape}: peaked at {peak / 1_000_000} MB")
  if peak > most_memory { fail TooMuchMemory { shape, peak } }
}

fn search_days(shape: Str, edit known: Known<Int, Text>) {
  report = find_runs(List.filled_by(50 * 73, day => day / 73), edit known, output_of)
  if known.size != 12
      or report.runs.map(run => (run.first, run.last)) != [(0, 1459), (1460, 2700), (2701, 3649)] {
    fail WrongSearch { shape, probes: known.size }
  }

  expect_little_memory(shape)
}

fn main() {
  var known = Known<Int, Text>()
  search_days("each build for 73 days", edit known)
  search_days("the same, resumed", edit known)
}
