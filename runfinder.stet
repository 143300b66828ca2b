// Finds the runs of equal answers along a list, while probing few of its items.

pub module

must not panic

import ./budget as budgets
import ./goal as goals { doubt_of, is_needed }
import ./indexes { index_below }
import ./report
import ./search as searches { Search }
import ./survey

pub type Budget = budgets.Budget
pub type Goal<Answer> = goals.Goal<Answer>
pub type Outcome<Answer> = report.Outcome<Answer>
pub type Report<Answer> = report.Report<Answer>
pub type Run<Answer> = report.Run<Answer>
pub type Boundary<Answer> = report.Boundary<Answer>
pub type Zone = report.Zone
pub type Doubt = survey.Doubt
pub type BrokenPromise = report.BrokenPromise

// What each item gave when it was probed. It's an ordinary Map, so you can save it, fill it with
// what you already know, or remove an item to have it probed again.
pub type Known<Item: Key, Answer> = Map<Item, Outcome<Answer>>

// Probes some of the items, and reports the runs of equal answers along the list. You promise that
// an answer never returns once it has ended. If one is seen to, this fails with BrokenPromise.
//
// An item that's in `known` isn't probed, and each new outcome is added to it at once. So if the
// budget runs out, or `probe` fails and its failure is passed on, calling this again resumes the
// search.
//
// `cost` says what probing an item would take, in any unit. It's called once for each position.
//
// `goal` says when the search has found enough. No probe is made in a zone that meets it.
//
// `suspects` are items that you think each start a new run. After the ends of the list, the search
// probes each one and then the item before it, if they're affordable and still worth probing.
pub fn find_runs<Item: Key + Copy + Owned, Answer: Key + Copy + Owned, E>(
  items: [Item],
  edit known: Known<Item, Answer>,
  probe: fn(Item) -> Outcome<Answer> fails E,
  budget: Budget = :unlimited,
  cost: fn(Item) -> Size = unit_cost,
  goal: Goal<Answer> = Goal {},
  suspects: [Item] = [],
) -> Report<Answer> fails BrokenPromise | E {
  // No item is probed twice, and no outcome is lost, even if the call fails.
  claim before ask<Item>(item, _, _) { not (old known).has(item) and ask<Item>(item) never called }
  claim every item, outcome in old known { known.get(item) == outcome }
  claim every ask<Item, Answer>(item, _, _) returned outcome { known.get(item) == outcome }

  // No probe is wasted on an item that a run covers or in a zone that meets the goal, or made once
  // the promise is seen to be broken.
  claim before ask<Item, Answer>(probed, _, known_then) {
    outcomes = items.map(item => known_then.get(item))
    report.keeps_promise(outcomes) and any at, item in items {
      item == probed and report.is_uncertain(outcomes, at) and is_needed(outcomes, goal, at)
    }
  }

  // Nothing is made up: whatever is new in `known` came from a probe.
  claim every item, outcome in known {
    (old known).has(item) or ask<Item, Answer>(item) returned outcome
  }

  // The budget covers every probe, including one that fails.
  claim before ask {
    if budget is :probes(limit) { ask.calls.size < limit }
  }

  claim if budget is :cost(limit) {
    spent = total_cost(known, cost) - total_cost(old known, cost)
    spent <= limit and every ask<Item>(item, _, _) failed { spent + cost(item) <= limit }
  }

  // A search leaves an item uncertain only if it's untestable, the goal allows it, or the rest of
  // the budget can't afford it.
  claim if succeeds {
    outcomes = items.map(item => known.get(item))
    every at, item in items {
      if report.is_uncertain(outcomes, at) and is_needed(outcomes, goal, at) {
        match budget {
          :unlimited => false
          :probes(limit) => ask.calls.size == limit
          :cost(limit) => total_cost(known, cost) - total_cost(old known, cost) + cost(item) > limit
        }
      }
    }
  }

  // The report is true to what's known, and a broken promise is reported exactly when it's seen.
  claim if succeeds {
    outcomes = items.map(item => known.get(item))
    report.keeps_promise(outcomes) and report.is_faithful(result, outcomes)
  }

  claim if succeeds {
    outcomes = items.map(item => known.get(item))
    every zone in result.zones {
      zone.doubt == doubt_of(outcomes, goal, zone.first, zone.last)
    }
  }

  claim if fails BrokenPromise(broken) {
    outcomes = items.map(item => known.get(item))
    report.shows_return(outcomes, broken.earlier, broken.between, broken.later)
  }

  var search = Search<Answer>.new(items, known, items.map(cost), budget, goal, suspects)

  // Each pass but the last probes a new item, so the passes never run out. With a `while`,
  // `stet add` would warn that the loop may not end.
  for pass in 0..items.size + 1 {
    invariant search.unprobed_count() <= items.size - pass
    invariant search.outcomes == outcomes_of(items, known) and search.repeats.are_of(items)
    invariant search.goal == goal and search.progress.costs == items.map(cost)
    invariant every item, outcome in old known { known.get(item) == outcome }
    invariant every item: Item { known.has(item) or ask<Item>(item) never called }
    invariant ask never failed
    invariant match budget {
      :unlimited => search.progress.budget_left is :unlimited
      :probes(limit) =>
        search.progress.budget_left is :probes(rest) and rest + ask.calls.size == limit
      :cost(limit) => search.progress.budget_left is :cost(rest)
        and rest + total_cost(known, cost) == limit + total_cost(old known, cost)
    }

    at = search.choose() else break
    item = items[index_below(at, items.size)]

    // The search only chooses a position that has no outcome.
    prove not known.has(item)
    outcome = ask(item, probe, proof_only(known))

    // The outcome moves into `known`, and the search reads it there, so a large one isn't copied.
    saved = known.get_or_insert(item, outcome)
    search.record(at, saved)
  }

  prove every ask<Item>(_, _, _) failed { false }
  search.report(items, known)
}

// The default cost, which favors no item over another.
pub fn unit_cost<Item>(_item: Item) -> Size { 1 }

// Every probe has to go through here, because claims can't name the calls of a closure. The last
// argument lets them say what was known at the time.
fn ask<Item: Key, Answer, E>(
  item: Item,
  probe: fn(Item) -> Outcome<Answer> fails E,
  _known: ProofOnly<Known<Item, Answer>>,
) -> Outcome<Answer> fails E {
  probe(item)
}

spec fn outcomes_of<Item: Key, Answer: Copy + Owned>(
  items: [Item],
  known: Known<Item, Answer>,
) -> [Outcome<Answer>?] {
  items.map(item => known.get(item))
}

spec fn total_cost<Item: Key + Copy, Answer: Copy>(
  known: Known<Item, Answer>,
  cost: fn(Item) -> Size,
) -> Int {
  known.entry_list().sum(entry => cost(entry.key))
}
