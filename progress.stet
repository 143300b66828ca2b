// What a search has found out and what it can still spend, which is all that its choices depend on.
//
// Each outcome goes through `record`, which keeps the parts in step. Answers are given as numbers.
import ./budget { Budget }
import ./cost_groups { CostGroups }
import ./coverage { Coverage, states_are_right, unprobed }
import ./focus { Focus, skipped_is_not_needed }
import ./goal {
  Goal, Wishlist, complete_if_all_found, is_needed, reflect_outcomes, survey_is_right,
}
import ./report { Outcome, is_uncertain, keeps_promise }
import ./span { Span }

pub type Progress {
  pub readonly costs: List<Size>,
  pub readonly budget_left: Budget,
  pub readonly coverage: Coverage,
  pub readonly focus: Focus,
  wishlist: Wishlist<Size>,
  pub readonly goal: ProofOnly<Goal<Size>>,

  // These two include what earlier calls found, so that a resumed search chooses as an unbroken one
  // would. A repeated item counts once, and an untestable one still counts when a run covers it.
  pub readonly known_count: Size,
  pub readonly untestable_costs: CostGroups,
}
  claim @costs.size == @coverage.states.size and @costs.size == @focus.survey.marks.size
  claim reflect_outcomes(@wishlist, @focus.survey, @coverage.outcomes, @goal)
  claim @known_count + unprobed(@coverage.outcomes) <= @costs.size

// `firsts` says where each position's item is first listed.
pub fn Progress.new(
  outcomes: [Outcome<Size>?],
  firsts: [Size],
  take costs: List<Size>,
  budget: Budget,
  goal: Goal<Size>,
) -> Progress {
  proved require firsts.size == outcomes.size and costs.size == outcomes.size
  claim result.coverage.outcomes == outcomes and result.goal == goal
  claim result.costs == old costs and result.budget_left == budget

  var known_count: Size = 0, untestable_costs = CostGroups()
  for at, outcome in outcomes {
    invariant known_count + unprobed(outcomes[..at]) <= at

    known = outcome else continue
    if firsts[at] == at { known_count += 1 }
    if known is :untestable { untestable_costs.add(costs[at]) }
  }

  wishlist = Wishlist<Size>.new(goal.wanted, outcomes)
  Progress {
    costs,
    budget_left: budget,
    coverage: Coverage.new(outcomes),
    focus: Focus.new(wishlist.survey(outcomes, goal)),
    wishlist,
    goal: proof_only(goal),
    known_count,
    untestable_costs,
  }
}

pub fn Progress.item_count(self) -> Size { @costs.size }

// Charges a probe, and marks its outcome at each position of its item. Returns the items that were
// skipped and may now be needed.
pub fn Progress.record(edit self, probed: Size, repeats: [Size], outcome: Outcome<Size>) -> Span? {
  proved require probed < @costs.size and @coverage.outcomes[probed] is none
  proved require every at in repeats { at < @costs.size and @coverage.outcomes[at] is none }
  proved require @budget_left.can_afford(@costs[probed])
  claim @costs == old @costs and @goal == old @goal
  claim is_charged(@budget_left, old @budget_left, @costs[probed])
  claim every at, marked in @coverage.outcomes {
    marked
      == if at == probed or repeats.has(at) { some(outcome) } else { (old @coverage.outcomes)[at] }
  }

  claim unprobed(@coverage.outcomes) < unprobed(old @coverage.outcomes)
  claim if result is some(span) { span.last < @costs.size }
  claim every at: Int {
    if @is_pending(at) {
      (old self).is_pending(at) or (result is some(span) and span.holds(at))
    }
  }

  proof survey_is_right(@wishlist, @focus.survey, @coverage.outcomes, @goal)
  @budget_left.spend(@costs[probed])
  @coverage.mark_item(probed, repeats, outcome)
  @known_count += 1
  if outcome is :untestable { @untestable_costs.add(@costs[probed]) }

  reopened = @focus.mark_item(probed, repeats, @wishlist.mark_of(outcome))
  @wishlist.cross_off(outcome)
  proof complete_if_all_found(@wishlist, @goal.wanted, @coverage.outcomes)
  if @wishlist.is_complete() { @focus.drop_unwanted() }
  reopened
}

// Whether this span of open items has one that the goal needs and the budget can afford.
pub fn Progress.has_work_in(edit self, span: Span) -> Bool {
  proved require not @coverage.is_promise_broken and span.last < @costs.size
  proved require every at in span.first..=span.last { @coverage.states[at] is :open }
  claim @only_skips_more(old self)
  claim if result {
    @has_work(span)
  } else {
    every at in span.first..=span.last { not @is_pending(at) }
  }

  not @focus.skips(span)
    and @costs[span.first..span.last + 1].any(cost => @budget_left.can_afford(cost))
}

// Whether a suspect's item is open, the budget can afford it and the goal needs it.
pub fn Progress.admits_suspect(edit self, at: Size) -> Bool {
  proved require not @coverage.is_promise_broken and at < @costs.size
  claim @only_skips_more(old self)
  claim if result { @is_worth_probing(at) }

  @coverage.states[at] is :open
    and @budget_left.can_afford(@costs[at])
    and not @focus.skips_suspect(at)
}

// Drops all that has been worked out about the zones, as if the search were new.
pub fn Progress.forget_zones(edit self) {
  claim @has_same_facts(old self)

  @focus.forget_zones()
}

// The claims are written in terms of these definitions, which are never compiled.

// Whether this item is open and affordable, and its zone hasn't yet been found to meet the goal.
pub spec fn Progress.is_pending(self, at: Int) -> Bool {
  @is_within_reach(at) and not @focus.is_skipped(at)
}

pub spec fn Progress.is_worth_probing(self, at: Int) -> Bool {
  @is_within_reach(at) and @focus.survey.needs(at)
}

spec fn Progress.is_within_reach(self, at: Int) -> Bool {
  0 <= at < @costs.size
    and at < @coverage.states.size
    and @coverage.states[at] is :open
    and @budget_left.can_afford(@costs[at])
}

// Whether the span has an affordable item, and each such item is worth probing.
pub spec fn Progress.has_work(self, span: Span) -> Bool {
  span.last < @costs.size
    and (any at in span.first..=span.last { @budget_left.can_afford(@costs[at]) })
    and every at in span.first..=span.last {
      if @budget_left.can_afford(@costs[at]) { @is_worth_probing(at) }
    }
}

// Whether `after` is what's left of `before` after one probe of this cost.
pub spec fn is_charged(after: Budget, before: Budget, cost: Int) -> Bool {
  match before {
    :unlimited => after is :unlimited
    :probes(count) => after is :probes(left) and left == count - 1
    :cost(total) => after is :cost(left) and left == total - cost
  }
}

// Whether the two differ in nothing but what the focus has worked out.
pub spec fn Progress.has_same_facts(self, before: Progress) -> Bool {
  identical(@coverage, before.coverage)
    and identical(@costs, before.costs)
    and identical(@focus.survey, before.focus.survey)
    and identical(@goal, before.goal)
    and @budget_left == before.budget_left
}

pub spec fn Progress.only_skips_more(self, before: Progress) -> Bool {
  @has_same_facts(before) and every at: Int {
    if @is_pending(at) { before.is_pending(at) }
  }
}

// A search's own account of an item says what a report would.
pub proof fn progress_is_right(progress: Progress) {
  spec outcomes = progress.coverage.outcomes
  claim progress.coverage.is_promise_broken == not keeps_promise(outcomes)
  claim if not progress.coverage.is_promise_broken {
    every at, cost in progress.costs {
      progress.is_worth_probing(at)
        == (is_uncertain(outcomes, at)
          and is_needed(outcomes, progress.goal, at)
          and progress.budget_left.can_afford(cost))
    }
  }

  claim every at: Int {
    if progress.is_worth_probing(at) { progress.is_pending(at) }
  }

  states_are_right(progress.coverage)
  survey_is_right(progress.wishlist, progress.focus.survey, outcomes, progress.goal)

  // So an item that the goal needs is never among those that were skipped.
  skipped_is_not_needed(progress.focus)
}
