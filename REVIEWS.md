# Reviews

## 2027-01-09, at d4d6607
One bug: a wrong suspect can cost far more than README.md says. I saw no wrong run, zone or boundary, no lost answer, no item probed twice and no panic.

Items are numbered from 0 below. Unless a case says otherwise there are 2,000, which answer "old" up to 1,233 and "new" from 1,234, with equal costs, no budget and no goal. "Weekends" are the items with `item % 7 >= 5`, and are untestable.

### Bugs
**1. A wrong suspect costs many more than two probes, if there are untestable items or a wanted answer.**

| Input | Probes without the suspect | With it |
|-|-|-|
| Weekends, suspecting 923 | 16 | 43 |
| Each item answers `item / 20`, wanting 9 and suspecting 357 | 30 | 164 |

- **The right answer** is at most 18 and 32. README.md says in bold, with no exception, "A wrong suspect costs up to two probes, at their full price", and illustrates that by comparing totals. The ticket asks it to say what a wrong one can cost, and a user would size a budget by it.
- **It isn't rare.** With weekends, 773 of the 2,000 possible suspects add more than two probes. On average they add 2.5. I found the two rows by looking for bad cases.
- The ticket fixes the order of probes, so it may be the sentence that has to change. I left it as it is.

### Two smaller statements that aren't true
- NOTES.md's rule 14 says that a resumed search makes the probes of an unbroken one, with one exception for repeated items. It also doesn't hold under a `:cost` budget. Resuming the ticket's case 5 probes 0, 1,999, 1,234, 600, 900, 1,050, 1,150 and 1,233, where an unbroken search makes four probes. The ticket asks for that, and README.md rightly says "after a budget of probes".
- README.md says that items can be of any type that a Map's keys can. A Str can be a key, but the lines from `text.lines()` are refused as items, when the caller is compiled.

### For the owner to decide
These follow the rules as written, but could hurt a user. I tried each.
1. **Should a `:cost` budget be able to turn a gap into a wide miss?** Take 3,650 days with weekends that cost 0, weekdays that cost 20 and a gap of 5. With no budget, 37 probes find the change exactly. Resumed with `:cost(100)` each time, the first call spends 170 probes on weekends, and the third reports that it's finished, with 1,118 to 1,420 given up. All the weekdays there work. README.md gives each half of this, but only warns of weekends that are known beforehand.
2. **Should a list be given up without a probe?** With its weekends known and a gap of 5, the list 5 to 3,646 is finished at once, with no runs.
3. **Should a suspect be probed inside a run?** This is the open question in NOTES.md. If 500 to 899 answer "bad" and the rest "good", suspecting 500 gives one finished run of "good" after two probes. The hunch was right, and would have shown the broken promise. Likewise, suspecting 600 doesn't probe 599, though the ticket says "whatever the suspect gave".
4. **Should an item that's listed again far away be refused?** Adding item 0 to the end of the list gives one finished run of "old" after one probe, with no warning.
5. **Should a goal finish without the answer that it wants?** If 1,234 to 1,236 answer "bad", wanting "bad" with a width of 20 finishes with no such run. And once a list has grown from 1,000 items to 2,000, wanting only its first answer probes none of the new ones.
6. **Should a search say that it's stuck?** A probe that always fails on 999 stops every call there. A `:cost` budget that's below a needed item's cost never finishes, so a loop on `is_finished()` spins.

### What I tried
All of it was from a separate program, which added the package by `stet add`.
- README.md's three examples and the demo, text and record items saved as JSON, optional answers, and the largest cost, budget, width and gap.
- 300,000 random lists of up to 300 items with known answers, mixing untestable items, adjacent repeats, costs, earlier outcomes, goals and suspects. Every report fitted the truth. Resuming after a budget of probes or a failed probe never changed a probe.
- 480 lists of a million items, with those same things mixed. The slowest took 1.3 s.
- 12,000 lists of 50,000 items, up to half untestable, with costs chosen to force a scan. The worst took 162 probes outside its zones, which is nine times bisection.
- One search inside another's probe. The inner one's BrokenPromise comes out of the outer call, with the inner list's positions.

## 2027-01-09, second review, at bf60cd1
One small bug: a limit on probes that README.md gives can be exceeded. I saw no wrong run, zone or boundary, no lost answer and no panic. The code hasn't changed since the review above, so its findings are still open.

Items and weekends are as above. "The days" are 3,650 items with untestable weekends, and "a change at c" means that testable items before c answer "old", and the rest "new".

### Bugs
**1. Cheap untestable items can take more than ten times the probes of bisection.**
- **The input** is one that tests/probes.tests can generate, in "no costs make a search probe untestable items one by one". Give it `layout` scattered, `period` 2, `more_untestable` 0, `known_share` 0, `change` 12 and `seed` 4745. Give `untestable_costs` a `least` of 10 and `other_costs` one of 20, each with a `spread` of 0. That makes 4,000 items, of which 1,949 are untestable, with a change at 2,400.
- **The right answer** is at most 140 probes. README.md says, under "What's only tested", that "In 4,000 items of which up to half are untestable, whether they recur or are scattered, one change takes at most ten times the probes of bisection".
- **The search took 166,** and that test fails with those values. So the gate fails if it ever draws such a list.
- **It's rare, and it isn't a scan.** Of 253,251 other random lists with nearly half untestable at those costs, 36 took more than 140, and the worst took 163. It may be the sentence that has to change.

### For the owner to decide
These follow the rules as written, but could hurt a user. I tried each, and the numbers go on from those above.

7. **Should a very dear item be probed when ordinary ones would do?** In the days, let those with `item % 10 == 5` cost 10,000, and all the others cost 20, weekends included. A change at 2,000 costs 30,540. Before the rule on cheap untestable items (at 5c76bbf), it cost 600. Of the 355 changes at 50, 60 and so on, 41 now probe a dear day, and none did before. README.md warns that cheap items are passed over "even for much dearer ones", but here no untestable item is cheaper than an ordinary one.
8. **Should giving costs be able to turn a gap into a miss, with no budget?** In the days, with a change at 1,780 and a gap of 30, 14 probes find the change exactly. If weekends cost 10 and weekdays 20, the search takes 39, and finishes with 1,776 to 1,847 given up, though all the weekdays there work. It gave up for 24 of 710 changes, and never did without costs. This is question 1 without its budget.
9. **Should a block of untestable items hold up a change that's elsewhere?** In the days, a change at 1,581 is settled in 28 probes. If days 0 to 999 are untestable too, it's settled by probe 385, and a budget of 100 leaves it in a zone of 107. Over 68 changes, the average goes from 20 to 92. Wanting "new" brings that case back to 28, but README.md doesn't suggest it for this.
10. **Should a cost that drops once an item is probed bring back the scan?** Take the days with a change at 2,004, weekends that cost 10 and weekdays 20, resumed with `:probes(1)`. That takes 44 probes. If `cost` gives 0 for an item that has been probed, as one that looks in a build cache would, it takes 562. README.md asks for the old cost, but doesn't say what's at stake.
11. **Should README.md warn about flaky checks?** Among 2,000 items with a change at 1,234, let 1,499 wrongly answer "old". The search finishes with an exact boundary between 1,499 and 1,500. If 999 wrongly gives a third answer, the call fails with BrokenPromise. Once a break is in `known`, even `:probes(0)` gives no report, and README.md doesn't say how to go on.
12. **Should a large answer take memory at each position of a repeated item?** With 50 items that are each listed 73 times in a row, and answers of 1 MB, a search of 12 probes peaked at 858 MB.

### What I tried
All of it was from separate programs, which added the package by `stet add`.
- What each ticket says stays as it is: 20,000 random lists against the package as it was before each of the three tickets that changed the search. No probe or report differed.
- Resuming 60,000 random lists part way, with goals, suspects, repeats that aren't adjacent and broken promises. Only lists with both repeats and untestable items differed, which README.md allows, and only 60 of those 20,000.
- Changing one argument in 20,000 lists: entries in `known` for other items, `known` in reverse, suspects and wanted answers named twice, and costs and the budget times 2⁴⁰. Nothing differed.
- README.md's other limits on probes: every change in 4,000 items that are half untestable with even periods up to 12, a sample of changes with a period of 2 in up to a million, 40,000 blocks, and 5,000 lists with known untestable items. All held, though one took 197 probes of the 210 allowed.
- Saving `known` as JSON after each probe, with odd text, the largest u64s and tuples as items, and lists and optionals as answers. Also dates as items, and an empty list.
- A deadline that cut a search short eleven times, which lost no answer and changed no probe. Three searches at once each took as many probes as alone.
- Ten million items took 2 s, and a million long texts 0.6 s. A million items with `:probes(1)` in a loop took 0.1 s a call.
- A caller's own `stet test` and `stet prove`, which pass.
