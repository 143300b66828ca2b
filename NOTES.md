# Notes

## Rules that must always hold
1. No item is probed twice, and an outcome that I paid for is never lost. Even after the budget runs out or a later probe fails, a resumed search doesn't probe that item again.
2. A search never spends more than its budget, counted in the costs that I gave.
3. A report never says more than is known, whatever my goal and suspects. A boundary is called exact only when the items on both sides of it were probed. If I keep my promise, every item in a run has that run's answer, and every other item is in an uncertain zone. An item that my goal skips stays in a zone, and is never recorded as untestable.
4. If an answer is seen to return after a different one, I'm told, and I'm never told so falsely.
5. With enough budget, an item is left uncertain only if it's untestable or my goal allows it, however cheap or dear it is. So if I keep my promise, a search with no budget and no goal ends with the same report whatever I suspect.
6. No probe is spent on an item that a run already covers, in a zone that already meets my goal, or after the promise is seen to be broken.
7. A search ends, if each probe does.
8. Untestable items don't hold a search up by being probed one by one. Cheap ones that are scattered or recur through the list don't make it probe them all, and while I can afford its items, an unfinished zone doesn't wait for another zone's. The exception is a `:cost` budget that can only afford untestable items, which is still spent on them.
9. A zone that's given up never hides more consecutive working items than my gap.
10. Resumed with the same suspects and goal after a budget of probes or a failed probe, a search makes the probes of an unbroken one. That isn't promised once a `:cost` budget has skipped an item that it couldn't afford. The one exception is a suspect that was passed over in a zone that was given up: if a repeated item's answer then lands there, only the resumed search tries it again.

## Other rules
- A repeated item's outcome counts at all of its positions as soon as it's probed. If that's an answer, the positions make a run, so nothing between them is probed. An item that's listed again in the wrong place can therefore hide other runs, unless one of their answers is already known.
- If a repeated item's answer lands in a zone that was given up, what's left of the zone is judged afresh, and is searched again if it's unfinished.
- The ends of the list are probed first, whatever they cost, unless they're in an unwanted zone. If the budget can't afford one, the nearest item that it can afford stands in.
- The list's first item goes first if it's a suspect. Otherwise the search starts with the end that has more unprobed items beside it, or with the first if they have as many.
- A suspect, or the item before it, that's passed over isn't tried again as a suspect in that call, even if its zone is searched again. So a suspect can't test the promise inside a run, or make a boundary exact that's already narrow enough.
- Which patchy zone has the turn follows from how many of the list's items are known and how many zones are waiting.
- In a patchy zone, wider stretches come first, but those between two untestable items get at most every other turn while the zone has others to probe. Those of about the same width are taken in a shuffled order, and each is split off center. Both choices are the same in every search.
