// Chooses which item to probe next.
//
// The items that are still worth probing form spans. Each probe splits one span in two, and a span
// is dropped once a run covers it, its zone meets the goal, or nothing in it is affordable.
// The caller's suspects are probed after the ends of the list, and before any other span.
import ./coverage { State }
import ./pricing { best_item }
import ./progress { Progress }
import ./queueing { queue_open_items, queue_whole_list, update_zone }
import ./span { Span, span_at }
import ./turns { Queue, Turns, width }

// The position to probe, and the span that it splits. A suspect has none, as its span stays queued.
pub type Pick { pub readonly at: Size, pub readonly span: Span? }

pub type Planner {
  pub readonly item_count: Size,

  // This may hold spans whose items are no longer all open, which are cut up when they come next.
  turns: Turns,

  // Whether every wanted answer had a run when the zones were last reviewed.
  had_all_wanted: Bool = false,

  // The total width of what has been queued again, which the queues may now hold twice.
  pub readonly requeued: Size = 0,

  // The positions that the suspects ask for and that haven't been tried, with the next one last.
  suspected: List<Size>,
  is_trying_suspects: Bool,
}
  claim every at in @suspected { at < @item_count }
  claim @turns.item_count == @item_count
  claim @requeued <= @item_count

pub fn Planner.new(states: [State], suspected: [Size]) -> Planner {
  proved require every at in suspected { at < states.size }
  claim result.item_count == states.size and result.requeued == 0
  claim result.total_width() <= states.size
  claim every at, state in states {
    if state is :open { result.is_queued(at) }
  }

  var planner = Planner {
    item_count: states.size,
    turns: Turns(states.size),
    suspected: suspected.reversed(),
    is_trying_suspects: not suspected.is_empty(),
  }

  queue_whole_list(edit planner.turns, states)
  planner
}

// Returns none when the search is over. Otherwise, pass the pick to `record` before asking again.
pub fn Planner.next(edit self, edit progress: Progress) -> Pick? {
  proved require progress.item_count() == @item_count and not progress.coverage.is_promise_broken
  proved require @total_width() <= @item_count + @requeued
  claim if result is some(pick) { @has_room_for(pick) }
  claim if result is some(pick) { progress.is_worth_probing(pick.at) }
  claim progress.has_same_facts(old progress)

  // An open item is only dropped if it can't be afforded, or the goal allows it.
  claim @keeps_queued(old self, result, progress, old progress)
  claim if result is none { @total_width() == 0 }

  // A suspect is passed over for the same reasons as any other item. A resumed search finds that
  // they still hold, so it needs no record of which suspects have been tried.
  for _ in 0..@suspected.size + 1 {
    invariant @keeps_queued(old self, none, progress, old progress)

    if not @is_trying_suspects { break }
    if @suspected.last() != 0 {
      end = @next_split(edit progress, ends_only: true)
      if end is some(pick) { return pick }
    }

    at = @suspected.pop() else {
      // The spans and verdicts that the suspects left could change the order, from a new search's.
      @is_trying_suspects = false
      @restart(progress.coverage.states)
      progress.forget_zones()
      break
    }

    if progress.admits_suspect(at) { return Pick { at, span: none } }
  }

  @next_split(edit progress, ends_only: false)
}

// Picks from the first span that has an item to probe. With `ends_only`, it stops at one that
// doesn't reach an end of the list.
fn Planner.next_split(edit self, edit progress: Progress, ends_only: Bool) -> Pick? {
  proved require progress.item_count() == @item_count and not progress.coverage.is_promise_broken
  proved require @total_width() <= @item_count + @requeued
  claim @item_count == old @item_count
  claim if result is some(pick) {
    @has_room_for(pick)
  } else {
    @total_width() <= @item_count + @requeued
  }

  claim if result is some(pick) { progress.is_worth_probing(pick.at) }
  claim progress.has_same_facts(old progress)
  claim @keeps_queued(old self, result, progress, old progress)
  claim if result is none and not ends_only { @total_width() == 0 }

  // Each pass drops at least one item from the spans, so the passes never run out early. With a
  // `while`, `stet add` would warn that the loop may not end.
  for pass in 0..@item_count + @requeued {
    invariant @total_width() <= @item_count + @requeued - pass

    // A span is only dropped if nothing in it can still be probed.
    invariant @keeps_queued(old self, none, progress, old progress)

    if not @turns.is_end_next() {
      if ends_only { break }
      @review_zones(edit progress)
    }

    span = @turns.pop(@turns.next_queue(progress.known_count)) else break
    if not is_open(span, progress.coverage.states) {
      queue_open_items(edit @turns, progress.coverage.states, span)
      continue
    }

    if not progress.has_work_in(span) { continue }
    return Pick { at: try best_item(span, progress), span }
  }

  none
}

// Drops the zones that have nothing left to probe, since the turns depend on how many there are.
fn Planner.review_zones(edit self, edit progress: Progress) {
  proved require progress.item_count() == @item_count and not progress.coverage.is_promise_broken
  claim @item_count == old @item_count and @total_width() <= (old self).total_width()
  claim progress.has_same_facts(old progress)
  claim @keeps_queued(old self, none, progress, old progress)

  if progress.focus.survey.has_all_wanted and not @had_all_wanted {
    @had_all_wanted = true
    @turns.ask_to_review_all()
  }

  // Only cutting up a span can call for another pass, and that drops at least one item.
  for _ in 0..@item_count + @requeued {
    if not @turns.has_patchy_zones() { break }
    _ = @review_queue(:clear, edit progress)
    firsts = @turns.take_reviews(progress.budget_left)
    if firsts.is_empty() { break }

    for queue in firsts.flat_map(first => [Queue.exposed(first), :enclosed(first)]) {
      invariant @keeps_queued(old self, none, progress, old progress)

      least = @review_queue(queue, edit progress) else continue
      if progress.budget_left is :cost(_) and queue is :exposed(first) | :enclosed(first) {
        @turns.review_once_unaffordable(first, least)
      }
    }
  }
}

// Drops spans until the queue's next one has an item to probe, and returns the least cost in that.
fn Planner.review_queue(edit self, queue: Queue, edit progress: Progress) -> Size? {
  proved require progress.item_count() == @item_count and not progress.coverage.is_promise_broken
  claim @item_count == old @item_count and @requeued == old @requeued
  claim @total_width() <= (old self).total_width()
  claim progress.has_same_facts(old progress)
  claim @keeps_queued(old self, none, progress, old progress)

  // As in `next_split`, each pass drops at least one item from the spans.
  for _ in 0..@item_count + @requeued {
    span = try @turns.peek(queue)
    if not is_open(span, progress.coverage.states) {
      _ = @turns.pop(queue)
      queue_open_items(edit @turns, progress.coverage.states, span)
      continue
    }

    if progress.has_work_in(span) { return progress.costs[span.first..span.last + 1].min() }
    _ = @turns.pop(queue)
  }

  none
}

// Call this once the states show the pick's outcome. `repeats` are the positions of its item.
pub fn Planner.record(edit self, progress: Progress, pick: Pick, repeats: [Size]) {
  spec states = progress.coverage.states
  proved require @has_room_for(pick) and states.size == @item_count
  proved require pick.at < states.size and every at in repeats { at < states.size }
  claim @item_count == old @item_count and @total_width() <= @item_count + @requeued
  claim every at, state in states {
    if state is :open and ((old self).is_queued(at) or pick.holds(at)) { @is_queued(at) }
  }

  // All the spans are queued afresh after the last suspect.
  span = pick.span else return
  update_zone(edit @turns, progress.coverage.states, pick.at)
  queue_open_items(edit @turns, progress.coverage.states, span)

  for at in repeats {
    if span.first <= at <= span.last { continue }
    update_zone(edit @turns, progress.coverage.states, at)

    // Cutting up this position's span can't wait, as its parts may give a zone a turn. In a zone
    // that's skipped they can't, and finding that out again would mean reading all of it.
    if progress.coverage.states[at] is :untestable and not progress.focus.has_skipped(at) {
      @requeue(
        progress.coverage.states,
        span_at(at).widened(progress.coverage.states, state => state is not :open),
      )
    }
  }
}

// Queues this span's open items again, in case they were dropped. Starting afresh takes a pass over
// the whole list, so that waits until the queues could hold a whole list's worth of duplicates.
pub fn Planner.requeue(edit self, states: [State], span: Span) {
  proved require span.last < states.size and states.size == @item_count
  proved require @total_width() <= @item_count + @requeued
  claim @item_count == old @item_count and @total_width() <= @item_count + @requeued
  claim every at, state in states {
    if state is :open and ((old self).is_queued(at) or span.first <= at <= span.last) {
      @is_queued(at)
    }
  }

  requeued = @requeued + span.last - span.first + 1
  if requeued <= @item_count {
    @requeued = requeued
    queue_open_items(edit @turns, states, span)
  } else {
    @restart(states)
  }
}

// Queues the spans afresh, as a new search would.
fn Planner.restart(edit self, states: [State]) {
  proved require states.size == @item_count
  claim @item_count == old @item_count and @total_width() <= @item_count + @requeued
  claim every at, state in states {
    if state is :open { @is_queued(at) }
  }

  @turns = Turns(@item_count)
  @requeued = 0
  queue_whole_list(edit @turns, states)
}

fn is_open(span: Span, states: [State]) -> Bool {
  require span.last < states.size

  states[span.first..span.last + 1].all(state => state is :open)
}

pub spec fn Planner.is_queued(self, at: Int) -> Bool { @turns.holds(at) }

pub spec fn Planner.total_width(self) -> Int { @turns.total_width() }

// Whether the pick's span could be queued again, without outgrowing the bound on the passes of its
// loops.
pub spec fn Planner.has_room_for(self, pick: Pick) -> Bool {
  match pick.span {
    some(span) =>
      span.last < @item_count and @total_width() + width(span) <= @item_count + @requeued
    none => @total_width() <= @item_count + @requeued
  }
}

// Whether each item that was queued or skipped before, and can still be probed, is queued now or is
// in the pick.
pub spec fn Planner.keeps_queued(
  self,
  before: Planner,
  pick: Pick?,
  progress: Progress,
  earlier: Progress,
) -> Bool {
  every at: Int {
    if progress.is_pending(at) and (before.is_queued(at) or not earlier.is_pending(at)) {
      @is_queued(at) or (pick is some(picked) and picked.holds(at))
    }
  }
}

pub spec fn Pick.holds(self, at: Int) -> Bool {
  @span is some(span) and span.first <= at <= span.last
}
