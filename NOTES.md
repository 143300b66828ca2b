# Notes

## Open questions about the spec
- **What does a budget count?** The spec doesn't say, so the caller chooses: a number of probes, or a total cost.
- **What makes two items the same?** Their values, and not their positions. Earlier answers therefore stay right when the list grows or is trimmed, and an item that's listed twice is probed once.
- **Do a repeated item's two positions make a run?** Yes. Both have its answer, so the promise covers all that lies between them, and none of that is probed. An item that's listed again in the wrong place can therefore hide other runs, unless one of their answers is already known.
- **Does an untestable item belong to the run around it?** Yes. If the items on both sides of it gave the same answer, the promise covers it, and it makes no uncertain zone.
- **Does a search go on after the promise is broken?** No. Its runs could be false, so it spends nothing more, and fails with the three items that show the break. The answers are kept.

## Rules that must always hold
1. No item is probed twice, in one search or after resuming it.
2. A search never spends more than its budget.
3. A boundary is called exact only when the items on both sides of it were probed.
4. If an answer is seen to return after a different one, I'm told, and I'm never told so falsely.
5. If I keep my promise, every item in a run has that run's answer, and every other item is in an uncertain zone.
6. An answer that I paid for is never lost, even if the budget runs out or a later probe fails.
7. With enough budget, only untestable items are left uncertain.
8. No probe is spent on an item that a run already covers, or after the promise is seen to be broken.
9. A search ends, if each probe does.

## Other rules
- The ends of the list are probed first, whatever they cost. If the budget can't afford one, the nearest item that it can afford stands in.
- After the ends, wider stretches come before narrower ones, so a small budget narrows every zone and doesn't settle just the first.
- A stretch between two untestable items gets at most every other probe while there are other stretches to probe. Those of about the same width are taken in a shuffled order, and each is split off center. Both choices are the same in every search.
- A search skips the items that it can't afford, and goes on while any uncertain item is affordable. Under a `:cost` budget, an item that costs 0 always is.
- An untestable item is charged to the budget like any other.
- A zone is only called untestable once each of its items has been probed, since any of them could hold a run of its own.
- If an item is listed twice, its outcome counts at both positions as soon as it's probed.
- Entries in `known` for items that aren't in the list are kept, and have no effect on the report.
