# Notes

## Open questions about the spec
- **What does a budget count?** The spec doesn't say, so the caller chooses: a number of probes, or a total cost.
- **What makes two items the same?** Their values, and not their positions. Earlier answers therefore stay right when the list grows or is trimmed, and an item that's listed twice is probed once.
- **Do a repeated item's two positions make a run?** Yes. Both have its answer, so the promise covers all that lies between them, and none of that is probed. An item that's listed again in the wrong place can therefore hide other runs, unless one of their answers is already known.
- **Does an untestable item belong to the run around it?** Yes. If the items on both sides of it gave the same answer, the promise covers it, and it makes no uncertain zone.
- **Does a search go on after the promise is broken?** No. Its runs could be false, so it spends nothing more, and fails with the three items that show the break. The answers are kept.
- **Does a probe that fails count as having probed its item?** No. It's charged to that call's budget, but it has no outcome, so a resumed search tries the item again. One that always fails therefore blocks the search until the caller marks it untestable. Marking it automatically would instead hide an item for good after a passing fault.
- **What if the cheap items are the untestable ones?** They're still favored. In ten years of dates whose weekends are untestable and cost a twentieth as much, one change takes 566 probes and costs over three times what ignoring the costs would. Ignoring costs after an untestable probe would avoid that, but would pass over cheap items that do work.
- **Must a resumed search make the very probes of an unbroken one?** Not always. If a list has untestable items and also repeats an item with others in between, they may differ, though their number is about the same on average. Matching exactly would need an index from each position to its stretch.

## Rules that must always hold
1. No item is probed twice in one search, and none that gave an outcome is probed again after resuming it.
2. A search never spends more than its budget.
3. A boundary is called exact only when the items on both sides of it were probed.
4. If an answer is seen to return after a different one, I'm told, and I'm never told so falsely.
5. If I keep my promise, every item in a run has that run's answer, and every other item is in an uncertain zone.
6. An answer that I paid for is never lost, even if the budget runs out or a later probe fails.
7. With enough budget, only untestable items are left uncertain.
8. No probe is spent on an item that a run already covers, or after the promise is seen to be broken.
9. A search ends, if each probe does.

## Other rules
- The ends of the list are probed first, whatever they cost. If the budget can't afford one, the nearest item that it can afford stands in.
- After the ends, wider stretches come before narrower ones, so a small budget narrows every zone and doesn't settle just the first.
- A stretch between two untestable items gets at most every other probe while there are other stretches to probe. Those of about the same width are taken in a shuffled order, and each is split off center. Both choices are the same in every search.
- A search skips the items that it can't afford, and goes on while any uncertain item is affordable. Under a `:cost` budget, an item that costs 0 always is.
- An untestable item is charged to the budget like any other.
- A zone is only called untestable once each of its items has been probed, since any of them could hold a run of its own.
- If an item is listed twice, its outcome counts at both positions as soon as it's probed.
- Entries in `known` for items that aren't in the list are kept, and have no effect on the report.
