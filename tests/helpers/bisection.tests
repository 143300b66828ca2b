// Lists of plain runs, and how many probes bisection takes on them.
import runfinder { Outcome }

pub type RunLength = Int where 1 <= it <= 300
pub type RunLengths = List<RunLength> where 1 <= it.size <= 8

// The answers 0, 1, 2 and so on, each for as many items as its length says.
pub fn outcomes_in_runs(lengths: [RunLength]) -> List<Outcome<Int>> {
  var outcomes = List<Outcome<Int>>()
  for answer, length in lengths { outcomes.grow_by(length, :answer(answer)) }
  outcomes
}

// Where the answer changes, in twentieths of the list.
pub type Twentieths = Int where 0 <= it <= 20

pub fn outcomes_changing_at(change: Twentieths, count: Size) -> List<Outcome<Int>> {
  List.filled_by(count, at => :answer(if at < count * change / 20 { 0 } else { 1 }))
}

// Bisection probes the ends. Then each round halves every stretch that holds a change, of which
// there's at first one, and in each round at most twice as many.
pub fn most_probes(count: Int, changes: Int) -> Int {
  var probes = min(count, 2), stretches = 1
  while stretches < count - 1 {
    probes += min(stretches, changes)
    stretches *= 2
  }

  probes
}

test most_probes {
  1, 0         => 1
  1000, 0      => 2
  257, 1       => 10
  1_000_000, 9 => 161
}

// How often untestable items recur.
pub type Period = Int where 2 <= it <= 12
