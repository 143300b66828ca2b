# runfinder
A slow check often gives one answer for hundreds of consecutive builds or dates, and then changes to another. This Stet package finds those runs while probing few of the items. You promise that an answer never returns once it has ended. It probes the ends of the list and divides any stretch whose ends disagree, favoring cheap items and stepping around untestable ones. Ten runs among a million items take about 160 probes.

Add it with `stet add DIR local/runfinder`, where DIR is this folder.

```stet
import local/runfinder { Known, Outcome, find_runs }

// This stands in for a slow check. A real one may use ports, and may fail.
fn check(build: Int) -> Outcome<Text> {
  if build == 700 { return :untestable }
  :answer(if build < 250 { "fast" } else if build < 700 { "slow" } else { "broken" })
}

fn main() {
  builds = List.filled_by(1000, at => at + 1)
  var known = Known<Int, Text>()
  report = find_runs(builds, edit known, check, budget: :probes(30))

  for run in report.runs {
    Console.print("{builds[run.first]} to {builds[run.last]}: {run.answer}")
  }

  for zone in report.zones {
    Console.print("{builds[zone.first]} to {builds[zone.last]}: {zone.doubt.name}")
  }
}
```
```
1 to 249: fast
250 to 699: slow
701 to 1000: broken
700 to 700: untestable
```
demo/main.stet also gives the builds costs, and saves its answers as JSON to resume from.

## The call
`find_runs(items, edit known, probe, budget, cost, goal, suspects)` returns a Report. Items and answers can be of any type that a Map's keys can, if it owns its data, as a Text does and a Str doesn't. A large answer takes no more memory or time if its item is listed many times.

| Argument | What it is |
|-|-|
| `items` | The list, in order. An item is recognized by its value, so use ids that don't change between searches. |
| `known` | A Map from each item that has been probed to its outcome. Each new outcome is added at once. |
| `probe` | Returns `:answer(value)` or `:untestable` for an item. If it fails, the search fails in the same way. |
| `budget` | `:probes(n)`, `:cost(total)` or, by default, `:unlimited`. It's for this call alone. |
| `cost` | What probing an item would take, as a whole number from 0, in any unit. By default it's 1. It's called once for each position in `items`, so it should be quick. |
| `goal` | When the search has found enough, as described below. By default it settles everything. It's for this call alone. |
| `suspects` | Items that you think each start a new run, as described below. By default there are none. They're for this call alone. |

A report gives positions in `items`, and its ranges include both ends.

| In the report | What it says |
|-|-|
| `runs` | The items from `first` to `last` have this `answer`. |
| `zones` | The items from `first` to `last` are uncertain, and may hide other runs. The `doubt` is `:untestable` if all of them are. Otherwise it's `:unwanted`, `:narrow_enough` or `:given_up` if the goal allows the zone, and `:unfinished` if the budget left it. |
| `boundaries` | The answer changes `from` one `to` another between the positions `before` and `after`. It `is_exact` if those are neighbors. |
| `is_finished()` | No zone is `:unfinished`. |

**To resume,** call it again with the same `known`, after the budget ran out or a probe failed. The list may have grown or been trimmed since, and the goal and the suspects may be the same, others or none. A probe that failed has no outcome, so its item is tried again: return `:untestable` for one that would always fail. To retry an untestable item, remove it from `known`. A budget of `:probes(0)` just reports what's known, and `:probes(1)` in a loop lets you save after each probe. A `:cost` budget never finishes while a needed item costs more than all of it.

**If an answer is seen to return,** the call fails with `BrokenPromise { earlier, between, later }`, which are three positions that show it. Only probed items can show that: if two of them agree, nothing between them is probed.

## How zones share the probes
A zone is *patchy* if one of its items is known to be untestable, and otherwise it's *clear*. After the ends and the suspects, **the patchy zones take turns, one probe each, in the order of the list.** While there are clear zones too, those get every other probe, widest first. A zone that meets the goal, or has no item that the budget can afford, gets no turn.

So while the same z patchy zones are waiting, each gets one probe in every z, or in every 2z if there are clear ones too. It doesn't matter how many untestable items the others hold. In ten years of days with untestable weekends, a change is settled after about 31 probes if the first 1,000 days are untestable too, though finishing that block takes a probe for each of its days.

That's also the rule's limit. A block gets its full share, so each one slows the other zones down until it's finished or given up. A wide patchy zone gets no more turns than a narrow one, and the order jumps when a zone splits or finishes, so among many changes a small budget can leave some much wider than others.

## Saying when it has found enough
A goal has up to three parts, and works with any budget and costs. This search wants to know where "broken" began, and takes 35 probes. Without its goal it takes 322.

```stet
import local/runfinder { Goal, Known, Outcome, find_runs }

fn check(build: Int) -> Outcome<Text> {
  if 900 <= build < 1200 { return :untestable }
  :answer(if build < 300 { "fast" } else if build < 900 { "slow" } else { "broken" })
}

fn main() {
  builds = List.filled_by(2000, at => at)
  var known = Known<Int, Text>()
  goal = Goal<Text> { wanted: ["broken"], width: 5, gap: 30 }
  report = find_runs(builds, edit known, check, goal: goal)

  for zone in report.zones {
    Console.print("{builds[zone.first]} to {builds[zone.last]}: {zone.doubt.name}")
  }
}
```
```
1 to 498: unwanted
900 to 1199: given_up
```

A search probes only in zones that are `:unfinished` at that moment. A zone that isn't wholly untestable gets the first of these that fits, and is unfinished if none does.

| Part | The zone is | What it can miss |
|-|-|-|
| `wanted`, the answers whose runs matter | `:unwanted`, if each of them has a run, and none of those runs is directly beside it. | Any other run or change. That includes new items at the end of the list, if the last run isn't wanted. |
| `width` | `:narrow_enough`, if it lies between two runs and has at most that many items. | Exactly where the answer changes, and whole runs that fit in the zone, even wanted ones. |
| `gap` | `:given_up`, if its first and last items have proved untestable, at least eight of its items have, and it has no more consecutive unprobed items than the gap. | Any number of working stretches that are each no longer than the gap, and whatever runs and changes they hold, even wanted ones. |

Naming no answers wants them all, and a width or a gap of 0 is the same as none. Widths, gaps and the eight count positions in the list. An item that's skipped stays in its zone and out of `known`, so a later search can probe it. A broken promise is reported whichever answers it involves, but not if it's hidden among the skipped items.

**Untestable items that recur can make a wide zone be given up.** If the weekends are known beforehand to be untestable, no more than five days in a row are ever unprobed. So with a gap of 5 or more, any zone that starts and ends on a weekend and holds four of them is given up, though all its weekdays work. In ten years of days, that left one change in a zone of 135. If the list itself starts and ends on a weekend, all of it is given up without a probe. Keep the gap shorter than the stretches between such items, or leave them out of the list.

## Naming the items that you suspect
A suspect is an item that you think is the first of a new run, such as the build that upgraded the compiler. This search takes 4 probes. Without its suspect it takes 13.

```stet
import local/runfinder { Known, Outcome, find_runs }

fn check(build: Int) -> Outcome<Text> { :answer(if build < 1234 { "old" } else { "new" }) }

fn main() {
  builds = List.filled_by(2000, at => at)
  var known = Known<Int, Text>()
  report = find_runs(builds, edit known, check, suspects: [1234])

  Console.print("Probed {known.keys()}")
  for run in report.runs {
    Console.print("{builds[run.first]} to {builds[run.last]}: {run.answer}")
  }
}
```
```
Probed [0, 1999, 1234, 1233]
0 to 1233: old
1234 to 1999: new
```

The ends of the list still come first. Then the search takes the suspects in your order, and probes each one and then the item just before it, however dear they are. After the last, it goes on as a search without suspects would from the same known outcomes.

- These probes are charged like any other. If one of the two items is already known, or the rest of the budget can't afford it, just that one is passed over.
- So is one that a run already covers, or whose zone meets the goal. If a suspect gives the same answer as an earlier item, the item before it isn't probed.
- A suspect is named by its value. One that isn't in the list is ignored, and naming one again adds nothing.
- A suspect that's listed twice counts at its first position. At the start of the list, it has no item before it.

**A suspect takes up to two probes of its own, at their full price, but a wrong one can add many more to the whole search.** The rest of the search starts from other stretches, so it makes other probes, and may have worse luck. A small budget can also go entirely on wrong suspects, so name the likeliest first.

You can rely on a total in one case. With one change and no goal, among items that cost the same and can all be tested, a search takes at most two probes for each suspect beyond the most that bisection takes. Otherwise the whole search can grow by more: if there are several changes, untestable items, unequal costs or a goal. Then only a budget limits it, and you can resume if that runs out.

| Among 2,000 items | Suspect | Without it | With it |
|-|-|-|-|
| A change at 1,234, as above | 1,500 | 13 probes | 15 |
| The same, where every 50th build costs 1 and the others cost 20 | 1,510 | a cost of 147 | 186 |
| A change at 1,234, with untestable weekends (`build % 7 >= 5`) | 923 | 16 probes | 43 |
| Each answers `build / 20`, and the goal wants 9 | 357 | 30 probes | 164 |

A hunch is never taken for a fact. If you keep the promise, a search with no budget and no goal ends with the same report whatever you suspect. With a budget or a goal, the report is just as true, but its zones may differ.

## When a low cost stops counting
The items that can't be tested are often the cheap ones. So costs are grouped by powers of two: 0, 1, 2 to 3, 4 to 7, 8 to 15 and so on. **In a stretch between two untestable items, an item counts as the stretch's dearest if any item of the list in its group has proved untestable.** Everywhere else, a cheap item is favored. This only changes which item is chosen: each probe is charged its true cost, and no item is taken to be untestable without one.

Take ten years of days, whose weekends are untestable and cost 10, and whose other days cost 20. One change takes 42 probes on average, and costs about 575. A search can still cost more than it might:
- **If no cheap item works,** they're still tried wherever a stretch has an answer beside it. That can take two to three times the probes of a search without costs, so leave `cost` out if you know that it's so. Those days then take 18 probes, which come to 325.
- **If cheap items that work share a group with an untestable one,** they're passed over between two untestable items, even for much dearer ones. One untestable item is enough for that.
- **If the untestable items' costs are spread over many groups,** each group can waste a probe of its own.
- **If a `:cost` budget can only afford the untestable items,** what's left of it goes on them one by one, since any of them might work. If they're free, that's every one that is still in an unfinished zone. A budget of `:probes` doesn't have this problem.

The groups are worked out again when a search resumes, so `cost` should still give an item's old cost after it has been probed.

## What's proved
All of this holds whatever you suspect.

**Probes**
- No item is probed twice in a call, and none that's already in `known` is probed at all.
- No item is probed if a run already covers it, or its zone already meets the goal. An item that's listed twice may be probed if either of its positions needs it.
- Nothing is probed once an answer is seen to return.
- A call never makes more probes, or spends more, than its budget. That counts a probe that fails.
- A probe that fails is the call's last, and its failure is passed on.
- `known` keeps all that it had, and gains each probe's outcome and nothing else, even if the call fails.
- A search ends if each probe does, and the package's own code never panics.

**Reports**
- Every item is in exactly one run or zone. Runs, boundaries and zones are each in order of position.
- If you keep the promise, every item in a run has that run's answer, unless it's untestable. A run can hold untestable items, and the report doesn't point them out.
- A boundary is called exact only if its two items are neighbors, and `known` has their different answers.
- A call never returns a report if the known answers along the list show one returning. When it fails for that reason, the three positions in its BrokenPromise do show it.
- If you keep the promise, and an item always gives the same outcome, two searches of a list with no budget and no goal return the same report.

**Zones**
- An item is left uncertain only if it's untestable, its zone meets the goal, or the rest of the budget can't afford it. So with no budget, every report `is_finished()`.
- `is_finished()` is true exactly when every item is in a run, is known to be untestable, or is in a zone that meets the goal.
- A zone holds no known answer, and reaches to a run or an end of the list on both sides.
- A zone is called untestable exactly when all of its items are known to be. Any other gets its doubt from the table of goals above.
- A zone that's given up never hides more consecutive working items than the gap.
- A zone that's narrow enough is no wider than the width, and isn't at an end of the list.
- If you keep the promise, an unwanted zone hides no answer that you named.

**Where the proofs stop**
- They trust what's in `known`, including what you put there. Entries for items that aren't in the list don't count, so trimming a list can hide a broken promise.
- They don't say that the best item is probed, or that your suspects are, or how many probes a search takes without a budget. That's only tested.
- They're checked for one record type of item, with text answers and any cost that depends only on the item (proved.stet). Other types run the same code but aren't proved separately, so a few indexes are still checked at run time.
- They allow any probe, except one that itself fails with BrokenPromise, as a search inside a probe can. That failure is passed on, and its positions are those of the inner list.
- They don't cover running out of memory, or a panic in your `probe` or `cost`.

## What's only tested
These are tested on generated lists (tests/), and some on lists of a million items (test/large.stet). The numbers and the order of probes are for searches without suspects, unless a line names them.
- If all items cost the same and can be tested, a search takes no more probes than bisection: the two ends, and about log₂ of the list's size for each change.
- One block of untestable items at most doubles that, counting its edges as changes and leaving out the items that end up in a zone.
- Untestable items that recur, as weekends do, don't force a scan. In the tested lists, which have equal costs and up to half of a period of at most 12 untestable, one change takes at most ten times the probes of bisection. The same goes for those with single ones that are already in `known`, with even, widening or narrowing gaps. Another list may take more.
- Nor do cheap ones. In 4,000 items of which up to half are untestable, whether they recur or are scattered, one change takes at most ten times the probes of bisection on average, which is 140. One list can take more: an unlucky one takes 168, and the test allows each 280. That's tested with costs from 0 to 2,000, and with answers known beforehand.
- Items that all cost the same get the probes of a search without costs.
- Zones take turns by the rule above, with any goal and budget, so none waits while another's untestable items are probed one by one.
- Without a goal, the ends are probed first. Where all items can be tested, each later probe splits the widest zone, and any item nearer its middle costs more.
- A search that's resumed after a budget of probes or a failed probe, with the same goal and suspects, makes the same probes as one that never stopped. They may differ if it has both suspects and a gap, and the list repeats an item with others in between. They may also differ once a `:cost` budget has skipped an item that it couldn't afford.
- The ends are probed first, then the suspects by the rules above, and then what a search without suspects would probe.
- With one change and no goal, among items that cost the same and can be tested, each suspect adds at most two probes to the most that bisection takes.

These are tested on chosen lists alone:
- If three items in ten are untestable, at random, a search takes at most twice the probes on average.
- A cheap item is preferred to a dear one, unless the saving is small and the split is lopsided.
- If the cheap items are the untestable ones, as in the days above, a search averages at most three times the probes and twice the cost of one without costs.
- Cheap items that work are still favored if some items are untestable, and lose that only by the rule above.
- With a block of untestable items elsewhere in the list, a change among weekends or scattered untestable items is settled after at most 45 probes on average, and never after more than 100.
- `cost` is called once for each position in the list.
- Answers of 1 MB on items that are each listed up to thousands of times take under 100 MB (test/large_answers.stet).
- How many probes a goal saves, and that cheap items are still favored with one.
- A million items are still planned quickly, even with a goal and every item a suspect.
