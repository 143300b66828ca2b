// Chooses which item to probe next.
//
// The items that are still worth probing form spans. Each probe splits one span in two, and a span
// is dropped once a run covers it, its zone meets the goal, or nothing in it is affordable.
// The caller's suspects are probed after the ends of the list, and before any other span.
import ./pricing { best_item }
import ./progress { Progress }
import ./queueing { queue_open_items, queue_whole_list, update_zone }
import ./review { drop_if_stale, holds_all_work, review_zones }
import ./span { Span, span_at }
import ./turns { Queue, Turns }

pub type Planner {
  pub readonly item_count: Size,

  // This may hold spans whose items are no longer all open, which are cut up when they come next.
  turns: Turns,

  // Whether every wanted answer had a run when all the zones were last put up for review.
  had_all_wanted: Bool = false,

  // The total width of what has been queued again, which the queues may now hold twice.
  requeued: Size = 0,

  // The queue whose next span holds the item that's being probed. A suspect has none.
  splitting: Queue? = none,

  // The positions that the suspects ask for and that haven't been tried, with the next one last.
  suspected: List<Size>,
  is_trying_suspects: Bool,
}
  claim every at in @suspected { at < @item_count }
  claim @turns.item_count == @item_count
  claim @requeued <= @item_count and @turns.total_width() <= @item_count + @requeued

pub fn Planner.new(progress: Progress, suspected: [Size]) -> Planner {
  proved require every at in suspected { at < progress.item_count() }
  claim progress.coverage.is_promise_broken or result.has_all_work(progress)

  var planner = Planner {
    item_count: progress.item_count(),
    turns: Turns(progress.item_count()),
    suspected: suspected.reversed(),
    is_trying_suspects: not suspected.is_empty(),
  }

  planner.restart(progress)
  planner
}

// Returns the position to probe, or none when the search is over. Call `record` before asking
// again.
pub fn Planner.next(edit self, edit progress: Progress) -> Size? {
  proved require @has_all_work(progress)
  claim @has_all_work(progress) and progress.has_same_facts(old progress)
  claim if result is some(at) {
    progress.is_worth_probing(at)
  } else {
    every at: Int { not progress.is_pending(at) }
  }

  // A suspect is passed over for the same reasons as any other item. A resumed search finds that
  // they still hold, so it needs no record of which suspects have been tried.
  for _ in 0..@suspected.size + 1 {
    if not @is_trying_suspects { break }
    if @suspected.last() != 0 {
      if @next_end(edit progress) is some(end) { return end }
    }

    at = @suspected.pop() else {
      // The spans and verdicts that the suspects left could change the order, from a new search's.
      @is_trying_suspects = false
      @restart(progress)
      progress.forget_zones()
      break
    }

    @splitting = none
    if progress.admits_suspect(at) { return at }
  }

  for pass in 0..@turns.most_passes() {
    invariant @turns.total_width() <= @turns.most_passes() - pass

    if @turns.next_end() is none { review_zones(edit @turns, edit progress) }
    queue = @turns.next_queue(progress.known_count)
    span = @turns.peek(queue) else break
    if drop_if_stale(edit @turns, queue, span, edit progress) { continue }
    @splitting = queue
    return best_item(span, progress)
  }

  none
}

// Returns an end of the list or its stand-in, if one is still to be probed. Its span stays queued.
fn Planner.next_end(edit self, edit progress: Progress) -> Size? {
  proved require @has_all_work(progress)
  claim @has_all_work(progress) and progress.has_same_facts(old progress)
  claim if result is some(at) { progress.is_worth_probing(at) }

  @splitting = none
  for _ in 0..@turns.most_passes() {
    span = try @turns.next_end()
    if not drop_if_stale(edit @turns, :clear, span, edit progress) {
      return best_item(span, progress)
    }
  }

  none
}

// Call this once the progress shows the outcome. `repeats` are the positions of the probed item.
pub fn Planner.record(edit self, progress: Progress, probed: Size, repeats: [Size]) {
  proved require progress.item_count() == @item_count
  proved require probed < @item_count and every at in repeats { at < @item_count }
  claim @item_count == old @item_count
  claim every at, state in progress.coverage.states {
    if state is :open and (old @turns).holds(at) { @turns.holds(at) }
  }

  // All the spans are queued afresh after the last suspect.
  states = progress.coverage.states[..]
  span = @turns.pop(@splitting else return) else return
  update_zone(edit @turns, states, probed)
  queue_open_items(edit @turns, states, span)

  for at in repeats {
    if span.first <= at <= span.last { continue }
    update_zone(edit @turns, states, at)

    // Cutting up this position's span can't wait, as its parts may give a zone a turn. In a zone
    // that's skipped they can't, and finding that out again would mean reading all of it.
    if states[at] is :untestable and not progress.focus.has_skipped(at) {
      @requeue(progress, span_at(at).widened(states, state => state is not :open))
    }
  }

  // Once the last wanted answer has turned up, any zone may be unwanted.
  if progress.focus.survey.has_all_wanted and not @had_all_wanted {
    @had_all_wanted = true
    @turns.ask_to_review_all()
  }
}

// Queues this span's open items again, in case they were dropped. Starting afresh takes a pass over
// the whole list, so that waits until the queues could hold a whole list's worth of duplicates.
pub fn Planner.requeue(edit self, progress: Progress, span: Span) {
  proved require span.last < @item_count and progress.item_count() == @item_count
  claim @item_count == old @item_count
  claim every at, state in progress.coverage.states {
    if state is :open and ((old @turns).holds(at) or span.first <= at <= span.last) {
      @turns.holds(at)
    }
  }

  requeued = @requeued + span.last - span.first + 1
  if requeued <= @item_count {
    @requeued = requeued
    queue_open_items(edit @turns, progress.coverage.states, span)
  } else {
    @restart(progress)
  }
}

// Queues the spans afresh, as a new search would.
fn Planner.restart(edit self, progress: Progress) {
  proved require progress.item_count() == @item_count
  claim @item_count == old @item_count
  claim every at, state in progress.coverage.states {
    if state is :open { @turns.holds(at) }
  }

  @turns = Turns(@item_count)
  @requeued = 0
  @had_all_wanted = progress.focus.survey.has_all_wanted
  queue_whole_list(edit @turns, progress.coverage.states)
}

// Whether each item that the search may still have to probe is queued.
pub spec fn Planner.has_all_work(self, progress: Progress) -> Bool {
  holds_all_work(@turns, progress)
}
