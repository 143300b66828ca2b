// One call's search, apart from the items themselves and their probes.
//
// Read find_runs in runfinder.stet first, and then this file, which joins the other parts:
// - Numbering stands a number in for each answer, and Repeats finds an item's other positions.
// - Progress is what's known and what can still be spent. In it, Coverage says which items no run
//   covers, and Focus says which of those the goal lets the search skip. Focus does that by asking
//   a Survey, which has the rules for judging a zone, and remembering its verdicts.
// - Planner chooses the next item from the Progress. It keeps the spans of open items in Turns,
//   which says whose turn it is.
// - Suspects chooses in the Planner's place, until each of the caller's suspects has been tried.
// - report.stet works out the report afresh from the outcomes, with a Survey of its own.
import ./budget { Budget }
import ./coverage { unprobed }
import ./goal { Goal, doubt_of, is_needed }
import ./numbering { Numbering, numbers_keep_up, numbers_say_the_same }
import ./planner { Planner }
import ./progress { Progress, is_charged, progress_is_right }
import ./repeats { Repeats }
import ./report {
  BrokenPromise, Outcome, Report, is_faithful, is_uncertain, keeps_promise, shows_return,
}
import ./suspects { Suspects }

pub type Search<Answer: Key + Owned> {
  numbering: Numbering<Answer>,
  numbered_goal: Goal<Size>,
  pub readonly repeats: Repeats,
  pub readonly progress: Progress,
  planner: Planner,

  // This is none once their stage is over.
  suspects: Suspects?,

  // The outcome at each position, and the goal, with their real answers.
  pub readonly outcomes: ProofOnly<List<Outcome<Answer>?>>,
  pub readonly goal: ProofOnly<Goal<Answer>>,
}
  claim @outcomes.size == @progress.costs.size and @outcomes.size == @repeats.firsts.size
  claim every at, first in @repeats.firsts { (@outcomes[at] is none) == (@outcomes[first] is none) }
  claim @numbering.are_outcomes(@progress.coverage.outcomes, @outcomes)
  claim @numbering.is_goal(@numbered_goal, @goal) and @progress.goal == @numbered_goal
  claim @progress.coverage.is_promise_broken or @planner.has_all_work(@progress)
  claim if @suspects is some(suspects) { suspects.item_count == @outcomes.size }

pub fn Search.new<Answer: Key + Copy + Owned, Item: Key + Copy + Owned>(
  items: [Item],
  known: Map<Item, Outcome<Answer>>,
  take costs: List<Size>,
  budget: Budget,
  goal: Goal<Answer>,
  suspects: [Item],
) -> Search<Answer> {
  proved require costs.size == items.size
  claim result.outcomes == items.map(item => known.get(item)) and result.goal == goal
  claim result.progress.costs == old costs and result.progress.budget_left == budget
  claim result.repeats.are_of(items)

  repeats = Repeats.new(items)
  var numbering = Numbering<Answer>()
  numbered_goal = numbering.number_goal(goal)
  numbered = numbering.number_known(items, repeats, known)
  progress = Progress.new(numbered, repeats.firsts, costs, budget, numbered_goal)
  Search {
    numbering,
    numbered_goal,
    repeats,
    planner: Planner.new(progress),
    progress,
    suspects: Suspects.find(items, suspects),
    outcomes: proof_only(items.map(item => known.get(item))),
    goal: proof_only(goal),
  }
}

// Returns the position to probe, or none if the search is over. Call `record` before asking again.
pub fn Search.choose(edit self) -> Size? {
  claim @has_same_setting(old self) and @outcomes == old @outcomes
  claim @progress.budget_left == old @progress.budget_left
  claim @unprobed_count() == (old self).unprobed_count()
  claim if result is some(at) {
    @awaits(at)
  } else if keeps_promise(@outcomes) {
    every at in 0..@outcomes.size { not @is_worth_probing(at) }
  }

  proof search_is_right(self)
  if @progress.coverage.is_promise_broken { return none }
  if edit @suspects is some(suspects) {
    if suspects.next(edit @planner, edit @progress) is some(at) { return at }

    // The spans and verdicts that the suspects left could change the order, from a new search's.
    @suspects = none
    @planner.restart(@progress)
    @progress.forget_zones()
  }

  chosen = @planner.next(edit @progress)
  proof search_is_right(self)
  chosen
}

// Takes note of the outcome at the position that was chosen, and at its item's other positions.
pub fn Search.record<Answer: Key + Copy + Owned>(
  edit self,
  probed: Size,
  outcome: Outcome<Answer>,
) {
  proved require @awaits(probed)
  claim @has_same_setting(old self) and @unprobed_count() < (old self).unprobed_count()
  claim is_charged(@progress.budget_left, old @progress.budget_left, @progress.costs[probed])
  claim @outcomes == @repeats.with_value(old @outcomes, probed, some(outcome))

  spec before = self
  proof search_is_right(self)
  numbered = @numbering.number_outcome(outcome)
  positions = @repeats.positions_of(probed)
  reopened = @progress.record(probed, positions, numbered)
  if @suspects is none { @planner.record(@progress, probed, positions) }
  if reopened is some(span) { @planner.requeue(@progress, span) }

  @outcomes = proof_only(@repeats.with_value(@outcomes, probed, some(outcome)))
  proof numbers_keep_up(
    before.numbering, before.progress.coverage.outcomes, before.outcomes, @numbering,
    @progress.coverage.outcomes, @outcomes,
  )
}

// The outcomes are read again from `known`, since a search doesn't keep them. This takes the search
// apart, so that its memory is freed before the report takes any.
pub fn Search.report<Answer: Key + Copy + Owned, Item: Key>(
  take self,
  items: [Item],
  known: Map<Item, Outcome<Answer>>,
) -> Report<Answer> {
  proved require @repeats.are_of(items) and @outcomes == items.map(item => known.get(item))
  claim if fails BrokenPromise(broken) {
    shows_return(old @outcomes, broken.earlier, broken.between, broken.later)
  }

  claim if succeeds {
    keeps_promise(old @outcomes) and is_faithful(result, old @outcomes)
  }

  claim if succeeds {
    every zone in result.zones {
      zone.doubt == doubt_of(old @outcomes, old @goal, zone.first, zone.last)
    }
  }

  _ = take @progress
  _ = take @planner
  var numbering = take @numbering
  numbered = numbering.number_known(items, @repeats, known)
  _ = take @repeats
  numbering.report(numbered, @numbered_goal, @outcomes, @goal)
}

// The claims are written in terms of these definitions, which are never compiled.

// Whether no run covers this item, the goal needs it, and the rest of the budget can afford it.
pub spec fn Search.is_worth_probing(self, at: Int) -> Bool {
  is_uncertain(@outcomes, at)
    and is_needed(@outcomes, @goal, at)
    and @progress.costs.get(at) is some(cost)
    and @progress.budget_left.can_afford(cost)
}

// Whether this position is ready to be probed and recorded.
pub spec fn Search.awaits(self, at: Int) -> Bool {
  keeps_promise(@outcomes)
    and @is_worth_probing(at)
    and (@suspects is not none or @planner.is_splitting())
}

pub spec fn Search.unprobed_count(self) -> Int {
  claim 0 <= result <= @progress.coverage.outcomes.size

  unprobed(@progress.coverage.outcomes)
}

// Whether the two have the same list, costs and goal.
pub spec fn Search.has_same_setting(self, before: Search<Answer>) -> Bool {
  @repeats.firsts == before.repeats.firsts
    and @progress.costs == before.progress.costs
    and @goal == before.goal
}

// What the progress says of the numbers holds of the real answers.
proof fn search_is_right<Answer: Key + Owned>(search: Search<Answer>) {
  claim search.progress.coverage.is_promise_broken == not keeps_promise(search.outcomes)
  claim if keeps_promise(search.outcomes) {
    every at: Int {
      search.is_worth_probing(at) == search.progress.is_worth_probing(at)
    }
  }

  claim every at: Int {
    if search.progress.is_worth_probing(at) { search.progress.is_pending(at) }
  }

  progress_is_right(search.progress)
  numbers_say_the_same(
    search.numbering, search.progress.coverage.outcomes, search.numbered_goal, search.outcomes,
    search.goal,
  )
}
