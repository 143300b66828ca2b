// Finds the runs of equal answers along a list, while probing few of its items.

pub module

import ./budget as budgets
import ./planner { Planner }
import ./report

pub type Budget = budgets.Budget
pub type Outcome<Answer> = report.Outcome<Answer>
pub type Report<Answer> = report.Report<Answer>
pub type Run<Answer> = report.Run<Answer>
pub type Boundary<Answer> = report.Boundary<Answer>
pub type Zone = report.Zone
pub type Doubt = report.Doubt
pub type BrokenPromise = report.BrokenPromise

// What each item gave when it was probed. It's an ordinary Map, so you can save it, fill it with
// what you already know, or remove an item to have it probed again.
pub type Known<Item: Key, Answer> = Map<Item, Outcome<Answer>>

// Probes some of the items, and reports the runs of equal answers along the list. You promise that
// an answer never returns once it has ended. If one is seen to, this fails with BrokenPromise.
//
// An item that's in `known` isn't probed, and each new outcome is added to it at once. So if the
// budget runs out, or `probe` fails and its failure is passed on, calling this again resumes the
// search.
//
// `cost` says what probing an item would take, in any unit. It's called once for each item.
pub fn find_runs<Item: Key + Copy + Owned, Answer: Key + Copy + Owned, E>(
  items: [Item],
  edit known: Known<Item, Answer>,
  probe: fn(Item) -> Outcome<Answer> fails E,
  budget: Budget = :unlimited,
  cost: fn(Item) -> Size = unit_cost,
) -> Report<Answer> fails BrokenPromise | E {
  costs = items.map(cost)
  var planner = Planner<Answer>.new(outcomes_of(items, known)), left = budget
  while planner.next(costs, left) is some(pick) {
    item = items[pick.at]

    // The same item may have been probed at another position.
    if not known.has(item) {
      left.spend(costs[pick.at])
      known[item] = probe(item)
    }

    planner.record(pick, known[item])
  }

  report.summarize(outcomes_of(items, known))
}

// The default cost, which favors no item over another.
pub fn unit_cost<Item>(_item: Item) -> Size { 1 }

fn outcomes_of<Item: Key, Answer: Copy + Owned>(
  items: [Item],
  known: Known<Item, Answer>,
) -> List<Outcome<Answer>?> {
  items.map(item => known.get(item))
}
