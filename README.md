# runfinder
A slow check often gives one answer for hundreds of consecutive builds or dates, and then changes to another. This Stet package finds those runs of equal answers while checking, or *probing*, few of the items. Ten runs among a million items take about 160 probes.

You pass it the items and a probe function, and you promise that an answer never returns once it has ended. It probes the ends of the list and divides any stretch whose ends disagree, favoring cheap items and stepping around those that can't be tested. It returns the runs, and the uncertain *zones* between them.

## A first search
In a Stet project, run `stet add DIR local/runfinder`, where DIR is this folder. Save this program as main.stet, and run it with `stet run main.stet`.

```stet
import local/runfinder { Known, Outcome, find_runs }

// This stands in for a slow check. A real one may use ports, and may fail.
fn check(build: Int) -> Outcome<Text> {
  if build == 700 { return :untestable }
  :answer(if build < 250 { "fast" } else if build < 700 { "slow" } else { "broken" })
}

fn main() {
  builds = List.filled_by(1000, at => at + 1)
  var known = Known<Int, Text>()
  report = find_runs(builds, edit known, check, budget: :probes(30))

  for run in report.runs {
    Console.print("{builds[run.first]} to {builds[run.last]}: {run.answer}")
  }

  for zone in report.zones {
    Console.print("{builds[zone.first]} to {builds[zone.last]}: {zone.doubt.name}")
  }
}
```
```
1 to 249: fast
250 to 699: slow
701 to 1000: broken
700 to 700: untestable
```
A longer example, which gives the builds costs and saves its answers as JSON, runs from this folder with `stet run demo/main.stet`.

## The call and its report
The whole call is `find_runs(items, edit known, probe, budget, cost, goal, suspects)`. The last four are optional, and apply to this call alone.

| Argument | What it is |
|-|-|
| `items` | This is the list, in order. An item is recognized by its value, so use ids that don't change. One that's listed twice is probed once. |
| `known` | This Map holds the outcome of each item that has been probed, and each new outcome is added at once. Entries for items that aren't in the list are kept, and have no effect. |
| `probe` | It returns `:answer(value)` or `:untestable` for an item. It may also fail. |
| `budget` | It's `:probes(n)`, `:cost(total)` or, by default, `:unlimited`. Every probe is charged, even if it fails or its item is untestable. A `:cost` budget skips an item that costs more than is left, and goes on with the others, so a free one is always affordable. |
| `cost` | It says what probing an item would take, as a whole number from 0 in any unit, and by default that's 1. It's called once for each position, so it should be quick. |
| `goal` | It says when the search has found enough. Without one, it settles everything. |
| `suspects` | These are items that you think each start a new run. |

Items and answers can be of any type that a Map's keys can, if it owns its data, as a Text does and a Str doesn't. A large answer takes memory and time for each item that gave it and for its run, but no more if an item is listed many times.

A report gives positions in `items`, and its ranges include both ends.

| In the report | What it says |
|-|-|
| `runs` | The items from `first` to `last` have this `answer`. An untestable item with the same answer on both sides is part of that run, and isn't pointed out. |
| `zones` | The items from `first` to `last` are uncertain, and may hide other runs. The `doubt` is `:untestable` if probes have shown that they all are. It's `:unwanted`, `:narrow_enough` or `:given_up` if the goal allows the zone, and `:unfinished` if the budget left it. |
| `boundaries` | The answer changes `from` one `to` another between the positions `before` and `after`. It `is_exact` if those are neighbors. |
| `is_finished()` | No zone is `:unfinished`. |

## Resuming, and going on after a failure
To resume, call it again with the same `known`. The list may have grown or been trimmed since, and the goal and the suspects may differ. A budget of `:probes(0)` just reports what's known, and `:probes(1)` in a loop lets you save after each probe. A `:cost` budget never finishes while a needed item costs more than all of it.

With the same goal and suspects, a search that's resumed after a budget of probes or a failed probe makes the same probes as one that never stopped. They may differ once a `:cost` budget has skipped an item, or if the search has both suspects and a gap and its list repeats an item with others in between.

- **If a probe fails,** so does the call. Its item has no outcome, so the next call tries it again. One that always fails stops every call, until you record it in `known` as `:untestable` or have `probe` return that.
- **If an untestable item is repaired,** remove it from `known`, and it can be probed again.
- **If an answer is seen to return,** the call fails with `BrokenPromise { earlier, between, later }`, which are three positions that show it. So does every later call, even with `:probes(0)`. If a flaky check is to blame, check those three items again, remove the wrong outcome from `known`, and resume. The other answers still count, and the item isn't probed again if a run now covers it.

**The search can only catch a wrong answer that breaks the promise.** Nothing is probed between two items that agree, and each outcome is believed. Say that 2,000 builds change from "old" to "new" at 1,234, but a flaky check calls 1,499 "old". The search then finishes with a false exact boundary between 1,499 and 1,500.

## Saying when it has found enough
A goal has up to three parts, and works with any budget and costs. To find where "broken" began, to within five builds, without probing all of a long untestable block, import `Goal` and pass this as `goal`:

```stet
Goal<Text> { wanted: ["broken"], width: 5, gap: 30 }
```
Say that the builds 0 to 1,999 turn "slow" at 300 and "broken" at 900, and that 900 to 1,199 are untestable. That goal cuts the search from 322 probes to 35. It leaves 1 to 498 unwanted, and gives up the block.

A zone is judged by the list, the known outcomes and this call's goal alone. Unless it's wholly untestable, it gets the first of these that fits, and is unfinished if none does.

| Part | The zone is | It can hide |
|-|-|-|
| `wanted`, the answers whose runs matter | `:unwanted`, if each of them has a run, and none of those runs is directly beside it. | Any other run or change, and new items at the end of the list if the last run isn't wanted. |
| `width` | `:narrow_enough`, if it lies between two runs and has at most that many items. | Exactly where the answer changes, and whole runs that fit in it, even wanted ones. |
| `gap` | `:given_up`, if its first and last items have proved untestable, at least eight of its items have, and it has no more consecutive unprobed items than the gap. | Any number of working stretches that are each no longer than the gap, with whatever runs they hold, even wanted ones. |

Naming no answers wants them all, and a width or a gap of 0 is the same as none. Widths, gaps and the eight count positions in the list. A skipped item stays out of `known`, so a later search can probe it. A broken promise is reported whichever answers it involves, unless it's hidden among the skipped items.

**A gap can give up a wide zone of working items,** if untestable ones are mixed in with them. To avoid that, keep the gap shorter than the stretches between the untestable items, or leave those items out of the list. It can happen in three ways:
- **They're known beforehand.** In ten years of days with known untestable weekends, a gap of 5 or more gives up any zone that starts and ends on a weekend and holds four of them. That left one change in a zone of 135 days. If the list itself starts and ends on a weekend, all of it is given up without a probe.
- **They're cheap,** so the search tries them first. With weekends that aren't known, a gap of 30 finds a change at day 1,780 exactly, in 14 probes. If weekends cost 10 and other days 20, it takes 39, and gives up days 1,776 to 1,847.
- **They're dense and scattered.** With half of 2,000 builds untestable at random, a gap of 30 gave up a zone of 137, of which 64 worked.

## Naming the items that you suspect
You may have a guess at where a run starts, such as the build that upgraded the compiler. Take the builds 0 to 1,999, with a change at 1,234. A plain search takes 13 probes, but `find_runs(builds, edit known, check, suspects: [1234])` probes just 0, 1,999, 1,234 and 1,233.

The ends of the list still come first. Then the search takes the suspects in your order, and probes each one and then the item just before it, however dear they are. After the last, it goes on as a search without suspects would from the same known outcomes.

- Either of the two items is passed over if it's already known, the rest of the budget can't afford it, a run covers it, or its zone meets the goal.
- A suspect is named by its value. One that isn't in the list is ignored, and naming one again adds nothing.
- A suspect that's listed twice counts at its first position, and its run or zone is judged there. At the start of the list, it has no item before it.

**Name the likeliest suspect first.** Each wrong one that's named newest first can take both its probes, at their full price, and a small budget can go entirely on those. In the builds above, suspecting 1,900, 1,700, 1,500 and 1,234 takes ten probes, and the opposite order takes four.

**A wrong suspect can also make the rest of the search longer,** since that starts from other stretches. With one change and no goal, among items that cost the same and can all be tested, each suspect adds at most two probes to the most that bisection takes. Otherwise only a budget limits what it adds. With a budget or a goal, suspects can also change which zones are left.

| Among 2,000 items | Suspect | Without it | With it |
|-|-|-|-|
| A change at 1,234 | 1,500 | 13 probes | 15 |
| The same, where every 50th build costs 1 and the others cost 20 | 1,510 | a cost of 147 | 186 |
| A change at 1,234, with untestable weekends (`build % 7 >= 5`) | 923 | 16 probes | 43 |
| Each answers `build / 20`, and the goal wants 9 | 357 | 30 probes | 164 |

## Giving the items costs
A cheap item is preferred to a dear one, unless the saving is small and the split is lopsided. But the cheap items are often the ones that can't be tested. So costs are grouped by powers of two: 0, 1, 2 to 3, 4 to 7, 8 to 15 and so on. **In a stretch between two untestable items, an item counts as the stretch's dearest if any item of the list in its group has proved untestable.** This only changes which item is chosen. Each probe is still charged its true cost.

Take ten years of days, whose weekends are untestable and cost 10, and whose other days cost 20. One change takes 42 probes on average, and costs about 575. A search can still cost more than it might:
- **If no cheap item works,** they're still tried wherever a stretch has an answer beside it. That can take two to three times the probes of a search without costs, so leave `cost` out if you know that it's so. Those days then take 18 probes, which come to 325.
- **If cheap items that work share a group with an untestable one,** even just one, they're passed over between two untestable items, even for much dearer ones.
- **If the untestable items' costs are spread over many groups,** each group can waste a probe of its own.
- **If a `:cost` budget can only afford the untestable items,** what's left of it goes on them one by one, since any of them might work. If they're free, that's every one in an unfinished zone. A budget of `:probes` doesn't have this problem.

**Have `cost` keep giving an item's old cost after it has been probed,** even if it's now cached. A resumed search works out the groups again from `cost`, and would otherwise forget which costs were untestable. In those days with a change at 2,004, one probe at a time takes 44 probes. It takes 562 if a probed item then costs 0.

## How zones share the probes
A zone is *patchy* if one of its items is known to be untestable, and otherwise it's *clear*. After the ends and the suspects, the patchy zones take turns, one probe each, in the order of the list. While there are clear zones too, those get every other probe. The widest clear zone always goes first, so a small budget narrows them all. A zone that meets the goal, or has no affordable item, gets no turn.

So while the same z patchy zones are waiting, each gets one probe in every z, or in every 2z if there are clear ones too. Among untestable weekends, a change is settled after about 31 probes even if the first 1,000 days are untestable too, though finishing that block takes a probe for each of its days.

The rule has limits. A block gets its full share, so each one slows the other zones until it's finished or given up. A wide patchy zone gets no more turns than a narrow one, and the order jumps when a zone splits or finishes. So among many changes, a small budget can leave some zones much wider than others.

## What's proved
`stet prove` proves all of this, whatever you suspect.

**Probes**
- No item is probed twice in a call, and none that's already in `known` is probed at all.
- No item is probed if a run already covers it, or its zone already meets the goal. An item that's listed twice may be probed if either of its positions needs it.
- Nothing is probed once an answer is seen to return.
- A call never makes more probes, or spends more, than its budget.
- A probe that fails is the call's last, and its failure is passed on.
- `known` keeps all that it had, and gains each probe's outcome and nothing else, even if the call fails.
- A search ends if each probe does, and the package's own code never panics.

**Reports**
- Every item is in exactly one run or zone. Runs, boundaries and zones are each in order of position.
- If you keep the promise, every item in a run has that run's answer, unless it's untestable.
- A boundary is called exact only if its two items are neighbors, and `known` has their different answers.
- A call never returns a report if the known answers along the list show one returning. When it fails for that reason, the three positions in its BrokenPromise do show it.
- If you keep the promise, and an item always gives the same outcome, two searches of a list with no budget and no goal return the same report. So a suspect is never taken for a fact.

**Zones**
- An item is left uncertain only if it's untestable, its zone meets the goal, or the rest of the budget can't afford it. So with no budget, every report `is_finished()`.
- `is_finished()` is true exactly when every item is in a run, is known to be untestable, or is in a zone that meets the goal.
- A zone holds no known answer, and reaches to a run or an end of the list on both sides.
- Each zone gets its doubt as the tables above say. So one that's given up never hides more consecutive working items than the gap, and one that's narrow enough is within the width and isn't at an end of the list.
- If you keep the promise, an unwanted zone hides no answer that you named.

**Where the proofs stop**
- They trust what's in `known`, including what you put there. Trimming a list can hide a broken promise.
- They're checked for one record type of item, with text answers and any cost that depends only on the item (proved.stet). Other types run the same code but aren't proved separately, so a few indexes are still checked at run time.
- They allow any probe, except one that itself fails with BrokenPromise, as a search inside a probe can. That failure is passed on, and its positions are those of the inner list.
- They don't cover running out of memory, or a panic in your `probe` or `cost`.

## What's only tested
The proofs don't say which item is probed next, how many probes a search takes without a budget, or how much time and memory it needs. The order of the ends and the suspects, the limit on what a suspect adds, the zones' turns and the probes of a resumed search are tested on generated lists. So are these limits, for searches without suspects:
- If all items cost the same and can be tested, a search takes no more probes than bisection, which is the two ends and about log₂ of the list's size for each change.
- One block of untestable items at most doubles that, counting its edges as changes and leaving out the items that end up in a zone.
- With equal costs, one change takes at most ten times the probes of bisection if up to half of a period of at most 12 is untestable. The same goes for single untestable items that are already known, with even, widening or narrowing gaps. Other lists may take more.
- In 4,000 items that cost from 0 to 2,000, of which up to half are untestable, one change takes at most 140 probes on average, which is ten times bisection. That holds whether they recur or are scattered, and with answers known beforehand. One unlucky list takes 168, and the test allows each 280.
- Equal costs give the probes of a search without costs. Where all items can be tested and there's no goal, no item nearer the middle of a zone is as cheap as the one that's probed.

The cost groups, how often `cost` is called and how many probes a goal saves are tested on chosen lists alone. So are these:
- If three items in ten are untestable, at random, a search takes at most twice the probes on average.
- If the cheap items are the untestable ones, a search averages at most three times the probes and twice the cost of one without costs. Cheap items that work are still favored among untestable ones, and with a goal.
- With a block of untestable items elsewhere, a change among weekends or scattered untestable items is settled after at most 45 probes on average, and never after more than 100.
- A million items are planned quickly, even with a goal and every item a suspect.
- Answers of 1 MB, on items that are each listed up to thousands of times, take under 100 MB.

## Working on the package
Start with `find_runs` in runfinder.stet, and then read the top of search.stet, which says how the other parts fit together. NOTES.md has the rules that must always hold, and the finer ones that this page leaves out.

`stet test` runs the tests in tests/, which has a file for each subject and shared code in tests/helpers/, and those in the .tests files beside the modules. With `--scripts` it also runs the programs in test/, which try time and memory at full size. After changing generic code, try `stet add` from another project too, since it refuses indexes that `stet prove` accepts here.
