// Says which item of a span is the best one to probe, for what it costs.
import ./progress { Progress }
import ./ranks { scramble }
import ./span { Span }
import ./turns { is_enclosed }

// Returns the best item in the span that the budget can afford, if there is one. At an end of the
// list that's the outermost, however much it costs, since no other probe can vouch for it.
pub fn best_item(span: Span, progress: Progress) -> Size? {
  require span.last < progress.item_count()
  claim if result is some(at) {
    span.holds(at) and progress.budget_left.can_afford(progress.costs[at])
  }

  claim if result is none {
    every at, cost in progress.costs {
      if span.holds(at) { not progress.budget_left.can_afford(cost) }
    }
  }

  costs = progress.costs[..]
  budget = progress.budget_left
  untestable_costs = progress.untestable_costs
  if span.first == 0 {
    return costs[..span.last + 1].find_where(cost => budget.can_afford(cost))
  }

  if span.last == costs.size - 1 {
    return span.first + try costs[span.first..].find_last_where(cost => budget.can_afford(cost))
  }

  // The cheap items may be the untestable ones, and favoring them would then probe every one. So in
  // an enclosed span, an item that costs about the same as an untestable one counts as the dearest.
  is_between_untestable = is_enclosed(span, progress.coverage.states)
  dearest = if is_between_untestable { costs[span.first..span.last + 1].max() } else { none }
  (extra_below, extra_above) = if is_between_untestable { padding(span) } else { (0, 0) }
  var best: Size? = none, best_price = (0.0, 0)
  for at in span.first..span.last + 1 {
    if not budget.can_afford(costs[at]) { continue }
    below = at - span.first + 1 + extra_below
    above = span.last - at + 1 + extra_above
    cost = if dearest is some(most) and untestable_costs.has(costs[at]) { most } else { costs[at] }
    price = price_of_split(cost, below, above)
    if best is none or price < best_price {
      best = at
      best_price = price
    }
  }

  best
}

// If untestable items recur, as weekends do, the middle of two is often a third. So an enclosed
// span is priced as if it had extra items on one side, which moves its middle by up to a quarter.
fn padding(span: Span) -> (Size, Size) {
  most = (span.last - span.first + 2) / 2
  extra = Int(scramble(span) % u64(2 * most + 1)) - most
  (max(extra, 0), max(-extra, 0))
}

// A probe leaves `below` places for a change on one side of it, and `above` on the other. The
// number that it can be expected to rule out is in proportion to their product, so the best probe
// has the least cost for that. If several tie, as free ones do, it's the one that's nearest the
// middle.
fn price_of_split(cost: Size, below: Int, above: Int) -> (F64, Int) {
  require below > 0 and above > 0

  (F64(cost) / (F64(below) * F64(above)), (below - above).abs())
}
