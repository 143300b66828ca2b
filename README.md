# runfinder
A slow check often gives one answer for hundreds of consecutive builds or dates, and then changes to another. This Stet package finds those runs while probing few of the items. You promise that an answer never returns once it has ended. It probes the ends of the list and divides any stretch whose ends disagree, favoring cheap items and stepping around untestable ones. Ten runs among a million items take about 160 probes.

Add it with `stet add DIR local/runfinder`, where DIR is this folder.

```stet
import local/runfinder { Known, Outcome, find_runs }

// This stands in for a slow check. A real one may use ports, and may fail.
fn check(build: Int) -> Outcome<Text> {
  if build == 700 { return :untestable }
  :answer(if build < 250 { "fast" } else if build < 700 { "slow" } else { "broken" })
}

fn main() {
  builds = List.filled_by(1000, at => at + 1)
  var known = Known<Int, Text>()
  report = find_runs(builds, edit known, check, budget: :probes(30))

  for run in report.runs {
    Console.print("{builds[run.first]} to {builds[run.last]}: {run.answer}")
  }

  for zone in report.zones {
    Console.print("{builds[zone.first]} to {builds[zone.last]}: {zone.doubt.name}")
  }
}
```
```
1 to 249: fast
250 to 699: slow
701 to 1000: broken
700 to 700: untestable
```
demo/main.stet also gives the builds costs, and saves its answers as JSON to resume from.

## The call
`find_runs(items, edit known, probe, budget, cost)` returns a Report. Items and answers can be of any type that a Map's keys can.

| Argument | What it is |
|-|-|
| `items` | The list, in order. An item is recognized by its value, so use ids that don't change between searches. |
| `known` | A Map from each item that has been probed to its outcome. Each new outcome is added at once. |
| `probe` | Returns `:answer(value)` or `:untestable` for an item. If it fails, the search fails in the same way. |
| `budget` | `:probes(n)`, `:cost(total)` or, by default, `:unlimited`. It's for this call alone. |
| `cost` | What probing an item would take, as a whole number from 0, in any unit. By default it's 1. It's called once for every item, so it should be quick. |

A report gives positions in `items`, and its ranges include both ends.

| In the report | What it says |
|-|-|
| `runs` | The items from `first` to `last` have this `answer`. |
| `zones` | The items from `first` to `last` are uncertain, and may hide other runs. The `doubt` is `:untestable` if all of them are, and `:unfinished` if the budget left some unprobed. |
| `boundaries` | The answer changes `from` one `to` another between the positions `before` and `after`. It `is_exact` if those are neighbors. |
| `is_finished()` | No more probing could narrow any zone. |

**To resume,** call it again with the same `known`, after the budget ran out or a probe failed. The list may have grown or been trimmed since. To retry an untestable item, remove it from `known`. A budget of `:probes(0)` just reports what's known, and `:probes(1)` in a loop lets you save after each probe. A `:cost` budget never finishes while a needed item costs more than all of it.

**If an answer is seen to return,** the call fails with `BrokenPromise { earlier, between, later }`, which are three positions that show it. Only probed items can show that: if two of them agree, nothing between them is probed.

## What's proved
- No item is probed twice, and none that's already in `known` is probed at all.
- A call never makes more probes, or spends more, than its budget. That counts a probe that fails.
- `known` keeps all that it had, and gains each probe's outcome and nothing else, even if the call fails.
- A boundary is called exact only if its two items are neighbors, and `known` has their different answers.
- A call never returns a report while `known` shows an answer returning, and the three positions in a BrokenPromise do show one.
- If you keep the promise, every item in a run has that run's answer.
- Every item is in exactly one run or zone. No zone holds a known answer, and a zone is called untestable exactly when all of its items are.

The proofs are checked for items that are records and answers that are text, with any probe and any costs (proved.stet).

## What's only tested
The choice of probes is only tested, against brute force on generated lists and on lists of a million items. That covers these:
- A search ends, and with enough budget it leaves only untestable items uncertain.
- It takes few probes, favors cheap items, and steps over blocks of untestable ones.
- It stops probing when the promise is broken.
- In a list without repeated items, a search that's resumed after a budget of probes makes the same probes as one that never stopped.
