# Reviews

## 2027-01-09, at d4d6607
One bug: a wrong suspect can cost far more than README.md says. I saw no wrong run, zone or boundary, no lost answer, no item probed twice and no panic.

Items are numbered from 0 below. Unless a case says otherwise there are 2,000, which answer "old" up to 1,233 and "new" from 1,234, with equal costs, no budget and no goal. "Weekends" are the items with `item % 7 >= 5`, and are untestable.

### Bugs
**1. A wrong suspect costs many more than two probes, if there are untestable items or a wanted answer.**

| Input | Probes without the suspect | With it |
|-|-|-|
| Weekends, suspecting 923 | 16 | 43 |
| Each item answers `item / 20`, wanting 9 and suspecting 357 | 30 | 164 |

- **The right answer** is at most 18 and 32. README.md says in bold, with no exception, "A wrong suspect costs up to two probes, at their full price", and illustrates that by comparing totals. The ticket asks it to say what a wrong one can cost, and a user would size a budget by it.
- **It isn't rare.** With weekends, 773 of the 2,000 possible suspects add more than two probes. On average they add 2.5. I found the two rows by looking for bad cases.
- The ticket fixes the order of probes, so it may be the sentence that has to change. I left it as it is.

### Two smaller statements that aren't true
- NOTES.md's rule 14 says that a resumed search makes the probes of an unbroken one, with one exception for repeated items. It also doesn't hold under a `:cost` budget. Resuming the ticket's case 5 probes 0, 1,999, 1,234, 600, 900, 1,050, 1,150 and 1,233, where an unbroken search makes four probes. The ticket asks for that, and README.md rightly says "after a budget of probes".
- README.md says that items can be of any type that a Map's keys can. A Str can be a key, but the lines from `text.lines()` are refused as items, when the caller is compiled.

### For the owner to decide
These follow the rules as written, but could hurt a user. I tried each.
1. **Should a `:cost` budget be able to turn a gap into a wide miss?** Take 3,650 days with weekends that cost 0, weekdays that cost 20 and a gap of 5. With no budget, 37 probes find the change exactly. Resumed with `:cost(100)` each time, the first call spends 170 probes on weekends, and the third reports that it's finished, with 1,118 to 1,420 given up. All the weekdays there work. README.md gives each half of this, but only warns of weekends that are known beforehand.
2. **Should a list be given up without a probe?** With its weekends known and a gap of 5, the list 5 to 3,646 is finished at once, with no runs.
3. **Should a suspect be probed inside a run?** This is the open question in NOTES.md. If 500 to 899 answer "bad" and the rest "good", suspecting 500 gives one finished run of "good" after two probes. The hunch was right, and would have shown the broken promise. Likewise, suspecting 600 doesn't probe 599, though the ticket says "whatever the suspect gave".
4. **Should an item that's listed again far away be refused?** Adding item 0 to the end of the list gives one finished run of "old" after one probe, with no warning.
5. **Should a goal finish without the answer that it wants?** If 1,234 to 1,236 answer "bad", wanting "bad" with a width of 20 finishes with no such run. And once a list has grown from 1,000 items to 2,000, wanting only its first answer probes none of the new ones.
6. **Should a search say that it's stuck?** A probe that always fails on 999 stops every call there. A `:cost` budget that's below a needed item's cost never finishes, so a loop on `is_finished()` spins.

### What I tried
All of it was from a separate program, which added the package by `stet add`.
- README.md's three examples and the demo, text and record items saved as JSON, optional answers, and the largest cost, budget, width and gap.
- 300,000 random lists of up to 300 items with known answers, mixing untestable items, adjacent repeats, costs, earlier outcomes, goals and suspects. Every report fitted the truth. Resuming after a budget of probes or a failed probe never changed a probe.
- 480 lists of a million items, with those same things mixed. The slowest took 1.3 s.
- 12,000 lists of 50,000 items, up to half untestable, with costs chosen to force a scan. The worst took 162 probes outside its zones, which is nine times bisection.
- One search inside another's probe. The inner one's BrokenPromise comes out of the outer call, with the inner list's positions.
