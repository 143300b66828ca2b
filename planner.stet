// Chooses which item to probe next.
//
// The items that are still worth probing form spans. Each probe splits one span in two, and a span
// is dropped once a run covers it, its zone meets the goal, or nothing in it is affordable.
// The caller's hunches are probed after the ends of the list, and before any other span.
import ./budget { Budget }
import ./cost_groups { CostGroups }
import ./coverage { Span, State }
import ./focus { Focus }
import ./ranks { enclosed_rank, exposed_rank, is_inside, scramble }

// The position to probe, and the span that it splits. A hunch has none, as its span stays queued.
pub type Pick { pub readonly at: Size, pub readonly span: Span? }

pub type Planner {
  pub readonly item_count: Size,

  // A span is enclosed if the items on both sides of it are untestable. Either heap may hold spans
  // whose items are no longer all open, which are cut up when their turn comes.
  enclosed: Heap<Span> = Heap(),
  exposed: Heap<Span> = Heap(),
  has_odd_probes: Bool,

  // The total width of what has been queued again, which the heaps may now hold twice.
  pub readonly requeued: Size = 0,

  // The positions that the suspects ask for and that haven't had their turn, with the next one
  // last.
  hunches: List<Size>,
  is_trying_hunches: Bool,
}
  claim every at in @hunches { at < @item_count }
  claim every span in @enclosed.items() { span.last < @item_count }
  claim every span in @exposed.items() { span.last < @item_count }
  claim @requeued <= @item_count

pub fn Planner.new(states: [State], probe_count: Size, hunches: [Size]) -> Planner {
  proved require every at in hunches { at < states.size }
  claim result.item_count == states.size and result.requeued == 0
  claim result.total_width() <= states.size
  claim every at, state in states {
    if state is :open { result.is_queued(at) }
  }

  var planner = Planner {
    item_count: states.size,
    has_odd_probes: probe_count % 2 == 1,
    hunches: hunches.reversed(),
    is_trying_hunches: not hunches.is_empty(),
  }

  planner.add_open_spans(states, 0, states.size)
  planner
}

// Returns none when the search is over. Otherwise, pass the pick to `record` before asking again.
pub fn Planner.next(
  edit self,
  states: [State],
  costs: [Size],
  untestable_costs: CostGroups,
  budget: Budget,
  edit focus: Focus,
) -> Pick? {
  proved require states.size == @item_count and costs.size == @item_count
  proved require @total_width() <= @item_count + @requeued
  proved require focus.survey.marks.size == @item_count
  proved require every at, state in states {
    if state is :open { focus.survey.marks[at] is :unprobed }
  }

  claim if result is some(pick) { @has_room_for(pick) }
  claim if result is some(pick) {
    pick.at < costs.size and budget.can_afford(costs[pick.at]) and states[pick.at] is :open
  }

  claim if result is some(pick) { focus.survey.needs(pick.at) }
  claim focus.survey == old focus.survey

  // An open item is only dropped if it can't be afforded, or the goal allows it.
  claim @keeps_queued(old self, result, states, costs, budget, focus, old focus)
  claim if result is none { @total_width() == 0 }

  // A hunch is passed over for the same reasons as any other item. A resumed search finds that they
  // still hold, so it needs no record of which hunches have had their turn.
  for _ in 0..@hunches.size + 1 {
    invariant @keeps_queued(old self, none, states, costs, budget, focus, old focus)

    if not @is_trying_hunches { break }
    if @hunches.last() != 0 {
      end = @next_split(states, costs, untestable_costs, budget, edit focus, ends_only: true)
      if end is some(pick) { return pick }
    }

    at = @hunches.pop() else {
      // The spans and verdicts that the hunches left could change the order, from a new search's.
      @is_trying_hunches = false
      @restart(states)
      focus.forget_zones()
      break
    }

    if states[at] is :open and budget.can_afford(costs[at]) and not focus.skips_hunch(at) {
      return Pick { at, span: none }
    }
  }

  @next_split(states, costs, untestable_costs, budget, edit focus, ends_only: false)
}

// Picks from the first span that has an item to probe. With `ends_only`, it stops at one that
// doesn't reach an end of the list.
fn Planner.next_split(
  edit self,
  states: [State],
  costs: [Size],
  untestable_costs: CostGroups,
  budget: Budget,
  edit focus: Focus,
  ends_only: Bool,
) -> Pick? {
  proved require states.size == @item_count and costs.size == @item_count
  proved require @total_width() <= @item_count + @requeued
  proved require focus.survey.marks.size == @item_count
  proved require every at, state in states {
    if state is :open { focus.survey.marks[at] is :unprobed }
  }

  claim @item_count == old @item_count
  claim if result is some(pick) {
    @has_room_for(pick)
  } else {
    @total_width() <= @item_count + @requeued
  }

  claim if result is some(pick) {
    pick.at < costs.size and budget.can_afford(costs[pick.at]) and states[pick.at] is :open
  }

  claim if result is some(pick) { focus.survey.needs(pick.at) }
  claim focus.survey == old focus.survey
  claim @keeps_queued(old self, result, states, costs, budget, focus, old focus)
  claim if result is none and not ends_only { @total_width() == 0 }

  // Each turn drops at least one item from the spans, so the turns never run out early. With a
  // `while`, `stet add` would warn that the loop may not end.
  for turn in 0..@item_count + @requeued {
    invariant @total_width() <= @item_count + @requeued - turn

    // A span is only dropped if nothing in it can still be probed.
    invariant @keeps_queued(old self, none, states, costs, budget, focus, old focus)

    if ends_only and not @is_end_next() { break }
    span = @pop_span() else break
    if states[span.first..span.last + 1].any(state => state is not :open) {
      @add_open_spans(states, span.first, span.last + 1)
      continue
    }

    if focus.skips(span) { continue }
    if choose(span, is_enclosed(span, states), costs, untestable_costs, budget) is some(at) {
      return Pick { at, span }
    }
  }

  none
}

// Call this once the states show the pick's outcome.
pub fn Planner.record(edit self, states: [State], pick: Pick) {
  proved require @has_room_for(pick) and states.size == @item_count
  claim @total_width() <= @item_count + @requeued
  claim every at, state in states {
    if state is :open and ((old self).is_queued(at) or pick.holds(at)) { @is_queued(at) }
  }

  @has_odd_probes = not @has_odd_probes
  if pick.span is some(span) { @add_open_spans(states, span.first, span.last + 1) }
}

// Queues this span's open items again, in case they were dropped. Starting afresh takes a pass over
// the whole list, so that waits until the heaps could hold a whole list's worth of duplicates.
pub fn Planner.requeue(edit self, states: [State], span: Span) {
  proved require span.last < states.size and states.size == @item_count
  proved require @total_width() <= @item_count + @requeued
  claim @item_count == old @item_count and @total_width() <= @item_count + @requeued
  claim every at, state in states {
    if state is :open and ((old self).is_queued(at) or span.first <= at <= span.last) {
      @is_queued(at)
    }
  }

  requeued = @requeued + span.last - span.first + 1
  if requeued <= @item_count {
    @requeued = requeued
    @add_open_spans(states, span.first, span.last + 1)
  } else {
    @restart(states)
  }
}

// Queues the spans afresh, as a new search would.
fn Planner.restart(edit self, states: [State]) {
  proved require states.size == @item_count
  claim @item_count == old @item_count and @total_width() <= @item_count + @requeued
  claim every at, state in states {
    if state is :open { @is_queued(at) }
  }

  @enclosed = Heap()
  @exposed = Heap()
  @requeued = 0
  @add_open_spans(states, 0, states.size)
}

// Adds a span for each stretch of open items in start..end.
fn Planner.add_open_spans(edit self, states: [State], start: Size, end: Size) {
  require start <= end <= states.size and states.size == @item_count
  claim every at, state in states {
    if state is :open and ((old self).is_queued(at) or start <= at < end) { @is_queued(at) }
  }

  claim @total_width() == (old self).total_width() + open_count(states[start..end])

  var first = start
  for at in start..end {
    invariant @total_width() + at - first
      == (old self).total_width() + open_count(states[start..at])
    invariant every other, state in states {
      if state is :open and ((old self).is_queued(other) or start <= other < first) {
        @is_queued(other)
      }
    }

    if states[at] is :open { continue }
    @add_span(states, first, at)
    first = at + 1
  }

  @add_span(states, first, end)
}

fn Planner.add_span(edit self, states: [State], start: Size, end: Size) {
  require end <= @item_count
  claim every at: Int {
    @is_queued(at) == ((old self).is_queued(at) or start <= at < end)
  }

  claim @total_width() == (old self).total_width() + max(end - start, 0)

  if start >= end { return }
  span = Span { first: start, last: end - 1 }
  goes_in_enclosed = is_enclosed(span, states)
  edit spans = if goes_in_enclosed { @enclosed } else { @exposed }
  spans.push(span, (a, b) => is_sooner(a, b, goes_in_enclosed, states.size))
}

fn is_enclosed(span: Span, states: [State]) -> Bool {
  states.get(span.first - 1) == :untestable and states.get(span.last + 1) == :untestable
}

fn Planner.is_end_next(self) -> Bool {
  @exposed.peek() is some(span) and not is_inside(span, @item_count)
}

// Untestable items may be scattered, and then the widest span is the best one to split. Or they may
// form a block, and then the probes in an enclosed span are wasted. There's no telling which, so
// enclosed spans sit out every other turn. The turn depends only on how many items have been
// probed, so that a resumed search carries on where the last one stopped.
fn Planner.pop_span(edit self) -> Span? {
  claim if result is some(span) { span.last < @item_count }
  claim if result is some(span) { @total_width() == (old self).total_width() - width(span) }
  claim every at: Int {
    (old self).is_queued(at)
      == (result is some(span) and (@is_queued(at) or span.first <= at <= span.last))
  }

  count: Size = @item_count
  takes_enclosed = match (@enclosed.peek(), @exposed.peek()) {
    (some(enclosed), some(exposed)) => {
      @has_odd_probes and enclosed_rank(enclosed) < exposed_rank(exposed, count)
    }
    (_, none) => true
    (none, _) => false
  }

  edit spans = if takes_enclosed { @enclosed } else { @exposed }
  spans.pop((a, b) => is_sooner(a, b, takes_enclosed, count))
}

fn is_sooner(a: Span, b: Span, are_enclosed: Bool, count: Size) -> Bool {
  if are_enclosed { return enclosed_rank(a) < enclosed_rank(b) }
  exposed_rank(a, count) < exposed_rank(b, count)
}

// Returns the best item in the span that the budget can afford, if there is one. At an end of the
// list that's the outermost, however much it costs, since no other probe can vouch for it.
fn choose(
  span: Span,
  is_between_untestable: Bool,
  costs: [Size],
  untestable_costs: CostGroups,
  budget: Budget,
) -> Size? {
  require span.last < costs.size
  claim if result is some(at) {
    span.first <= at <= span.last and budget.can_afford(costs[at])
  }

  claim if result is none {
    every at, cost in costs {
      if span.first <= at <= span.last { not budget.can_afford(cost) }
    }
  }

  if span.first == 0 {
    return costs[..span.last + 1].find_where(cost => budget.can_afford(cost))
  }

  if span.last == costs.size - 1 {
    return span.first + try costs[span.first..].find_last_where(cost => budget.can_afford(cost))
  }

  // The cheap items may be the untestable ones, and favoring them would then probe every one. So in
  // an enclosed span, an item that costs about the same as an untestable one counts as the dearest.
  dearest = if is_between_untestable { costs[span.first..span.last + 1].max() } else { none }
  (extra_below, extra_above) = if is_between_untestable { padding(span) } else { (0, 0) }
  var best: Size? = none, best_price = (0.0, 0)
  for at in span.first..span.last + 1 {
    if not budget.can_afford(costs[at]) { continue }
    below = at - span.first + 1 + extra_below
    above = span.last - at + 1 + extra_above
    cost = if dearest is some(most) and untestable_costs.has(costs[at]) { most } else { costs[at] }
    price = price_of_split(cost, below, above)
    if best is none or price < best_price {
      best = at
      best_price = price
    }
  }

  best
}

// If untestable items recur, as weekends do, the middle of two is often a third. So an enclosed
// span is priced as if it had extra items on one side, which moves its middle by up to a quarter.
fn padding(span: Span) -> (Size, Size) {
  most = (span.last - span.first + 2) / 2
  extra = Int(scramble(span) % u64(2 * most + 1)) - most
  (max(extra, 0), max(-extra, 0))
}

// A probe leaves `below` places for a change on one side of it, and `above` on the other. The
// number that it can be expected to rule out is in proportion to their product, so the best probe
// has the least cost for that. If several tie, as free ones do, it's the one that's nearest the
// middle.
fn price_of_split(cost: Size, below: Int, above: Int) -> (F64, Int) {
  require below > 0 and above > 0

  (F64(cost) / (F64(below) * F64(above)), (below - above).abs())
}

// Whether one of the spans that are waiting their turn holds this position.
pub spec fn Planner.is_queued(self, at: Int) -> Bool {
  @enclosed.items().any(span => span.first <= at <= span.last)
    or @exposed.items().any(span => span.first <= at <= span.last)
}

pub spec fn Planner.total_width(self) -> Int {
  claim result >= 0
  claim if result == 0 {
    every at: Int { not @is_queued(at) }
  }

  @enclosed.items().sum(width) + @exposed.items().sum(width)
}

// Whether the pick's span could be queued again, without outgrowing the bound on a search's turns.
pub spec fn Planner.has_room_for(self, pick: Pick) -> Bool {
  match pick.span {
    some(span) =>
      span.last < @item_count and @total_width() + width(span) <= @item_count + @requeued
    none => @total_width() <= @item_count + @requeued
  }
}

// Whether each item that was queued or skipped before, and can still be probed, is queued now or is
// in the pick.
pub spec fn Planner.keeps_queued(
  self,
  before: Planner,
  pick: Pick?,
  states: [State],
  costs: [Size],
  budget: Budget,
  focus: Focus,
  focus_before: Focus,
) -> Bool {
  costs.size == states.size and every at, state in states {
    if state is :open
        and budget.can_afford(costs[at])
        and not focus.is_skipped(at)
        and (before.is_queued(at) or focus_before.is_skipped(at)) {
      @is_queued(at) or (pick is some(picked) and picked.holds(at))
    }
  }
}

pub spec fn Pick.holds(self, at: Int) -> Bool {
  @span is some(span) and span.first <= at <= span.last
}

pub spec fn width(span: Span) -> Int { span.last - span.first + 1 }

spec fn open_count(states: [State]) -> Int { states.count(state => state is :open) }
