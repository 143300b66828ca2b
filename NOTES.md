# Notes

## Open questions about the spec
None.

## Rules that must always hold
1. No item is probed twice in one search, and none that gave an outcome is probed again after resuming it.
2. A search never spends more than its budget, counted in the costs that I gave.
3. A boundary is called exact only when the items on both sides of it were probed.
4. If an answer is seen to return after a different one, I'm told, and I'm never told so falsely.
5. If I keep my promise, every item in a run has that run's answer, and every other item is in an uncertain zone.
6. An answer that I paid for is never lost, even if the budget runs out or a later probe fails.
7. With enough budget, an item is left uncertain only if it's untestable or my goal allows it, however cheap or dear it is.
8. No probe is spent on an item that a run already covers, in a zone that already meets my goal, or after the promise is seen to be broken.
9. A search ends, if each probe does.
10. Cheap untestable items that are scattered or recur through the list don't make the search probe them one by one. The exception is a `:cost` budget that can only afford untestable items, which is still spent on them.
11. A zone that's given up never hides more consecutive working items than my gap.
12. A goal never makes a report say more than is known. An item that it skips stays in a zone, and is never recorded as untestable.
13. A hunch is never taken for a fact. If I keep my promise, a search with no budget and no goal ends with the same report whatever I suspect.
14. Resumed with the same suspects and goal after a budget of probes or a failed probe, a search makes the probes of an unbroken one. That isn't promised once a `:cost` budget has skipped an item that it couldn't afford. The one exception is a suspect that was passed over in a zone that was given up: if a repeated item's answer then lands there, only the resumed search gives it another turn.
15. While I can afford its items, an unfinished zone doesn't wait for another zone's untestable items to be probed one by one.

## Other rules
- A budget counts a number of probes or a total cost, as the caller chooses.
- Two items are the same if their values are, whatever their positions. Earlier answers therefore stay right when the list grows or is trimmed, and an item that's listed twice is probed once.
- A repeated item's two positions make a run, so nothing between them is probed. An item that's listed again in the wrong place can therefore hide other runs, unless one of their answers is already known.
- An untestable item belongs to the run around it. If the items on both sides of it gave the same answer, it makes no uncertain zone.
- A search doesn't go on after the promise is broken. It spends nothing more, and fails with the three items that show the break. The answers are kept.
- A probe that fails is charged to that call's budget, but has no outcome, so a resumed search tries the item again. It's never marked untestable for the caller, so one that always fails blocks the search until the caller marks it.
- The ends of the list are probed first, whatever they cost. If the budget can't afford one, the nearest item that it can afford stands in. An end in an unwanted zone isn't probed.
- The list's first item goes first if it's a suspect. Otherwise the search starts with the end that has more unprobed items beside it, or with the first if they have as many.
- After the ends or their stand-ins, the suspects are taken in the order that I gave: each suspect and then the item just before it, however dear they are. After the last, the search goes on as one without suspects would from the same known outcomes.
- Each of those two items is passed over if, at its turn, it's known, the rest of the budget can't afford it, a run covers it, or its zone meets the goal. It gets no second turn in that call, even if its zone is searched again. So a hunch can't test the promise inside a run, or make a boundary exact that's already narrow enough.
- A suspect is named by its value, for one call. One that isn't in the list is ignored, and naming one again adds nothing.
- A suspect that's listed twice counts at its first position, which is also where its run or zone is judged. At the start of the list, it has no item before it.
- After the ends and the suspects, the unfinished zones with an affordable item share the probes. A zone is patchy if it holds an item that's known to be untestable, and otherwise it's clear.
- Among clear zones, wider ones come before narrower ones, so a small budget narrows every one and doesn't settle just the first. While there are both kinds, the clear ones get every other probe.
- Patchy zones take the other probes in turn, one each in the order of the list, whatever their widths. The turn follows from how many of the list's items are known and how many zones are waiting, so it can jump when a zone splits or finishes.
- In a patchy zone, wider stretches come first, but those between two untestable items get at most every other turn while the zone has others to probe. Those of about the same width are taken in a shuffled order, and each is split off center. Both choices are the same in every search.
- A search skips the items that it can't afford, and goes on while it can afford an unprobed item in an unfinished zone. Under a `:cost` budget, an item that costs 0 always is.
- An untestable item is charged to the budget like any other.
- A zone is only called untestable once each of its items has been probed, since any of them could hold a run of its own.
- An answer's size is paid for each item that gave it and for its run, in memory and in time, and never for each position of a repeated item.
- If an item is listed twice, its outcome counts at both positions as soon as it's probed.
- Entries in `known` for items that aren't in the list are kept, and have no effect on the report or on which items are probed.
- A goal has up to three parts: the answers that I want, a width and a gap. Naming no answers wants them all, and a width or a gap of 0 is the same as none.
- A zone is unwanted if each wanted answer has a run in this list, and none of those runs is directly beside the zone.
- A zone is narrow enough if it lies between two runs, and has no more items than the width.
- A zone is given up if its first and last items have proved untestable, at least eight of its items have, and it has no more consecutive unprobed items than the gap.
- Widths, gaps and the eight count positions, so a repeated item counts at each of its own.
- A zone is the first of these that fits: untestable, unwanted, narrow enough, given up, unfinished. That follows from the list, the known outcomes and this call's goal alone. A report is finished when no zone is unfinished.
- If a repeated item's answer lands in a zone that was given up, what's left of the zone is judged afresh, and is searched again if it's unfinished.
