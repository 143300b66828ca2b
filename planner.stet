// Chooses which item to probe next.
//
// The items that are still worth probing form spans, which wait in the queues of a Turns. Each
// probe splits the span whose turn it is. pricing.stet picks the item in that span, queueing.stet
// queues its parts, and review.stet drops the spans that have nothing left to probe.
import ./pricing { best_item }
import ./progress { Progress }
import ./queueing { queue_open_items, queue_whole_list, update_zone }
import ./review { drop_if_stale, holds_all_work, review_zones }
import ./span { Span, span_at }
import ./turns { Queue, Turns }

pub type Planner {
  // This may hold spans whose items are no longer all open, which are cut up when they come next.
  turns: Turns,

  // The total width of what has been queued again, which the queues may now hold twice.
  requeued: Size = 0,

  // Whether every wanted answer had a run when all the zones were last put up for review.
  had_all_wanted: Bool = false,

  // The queue whose next span holds the item that `next` last chose.
  splitting: Queue = :clear,
}
  claim @requeued <= @turns.item_count and @turns.total_width() <= @turns.item_count + @requeued

pub fn Planner.new(progress: Progress) -> Planner {
  claim result.has_all_open(progress)

  var planner = Planner { turns: Turns(progress.item_count()) }
  planner.restart(progress)
  planner
}

// Queues the spans afresh, as a new search would.
pub fn Planner.restart(edit self, progress: Progress) {
  claim @has_all_open(progress)

  @turns = Turns(progress.item_count())
  @requeued = 0
  @had_all_wanted = progress.focus.survey.has_all_wanted
  queue_whole_list(edit @turns, progress.coverage.states)
}

// Returns the position to probe, or none when the search is over. Call `record` before asking
// again.
pub fn Planner.next(edit self, edit progress: Progress) -> Size? {
  proved require @has_all_work(progress)
  claim @has_all_work(progress) and progress.has_same_facts(old progress)
  claim if result is some(at) {
    progress.is_worth_probing(at) and @is_splitting()
  } else {
    every at: Int { not progress.is_pending(at) }
  }

  for pass in 0..@turns.most_passes() {
    invariant @turns.total_width() <= @turns.most_passes() - pass

    if @turns.next_end() is none { review_zones(edit @turns, edit progress) }
    @splitting = @turns.next_queue(progress.known_count)
    span = @turns.peek(@splitting) else break
    if not drop_if_stale(edit @turns, @splitting, span, edit progress) {
      return best_item(span, progress)
    }
  }

  none
}

// Returns an end of the list or its stand-in, if one is still to be probed. It's for the suspects'
// stage, whose outcomes needn't be recorded here, since a restart follows it.
pub fn Planner.next_end(edit self, edit progress: Progress) -> Size? {
  proved require @has_all_work(progress)
  claim @has_all_work(progress) and progress.has_same_facts(old progress)
  claim if result is some(at) { progress.is_worth_probing(at) }

  for _ in 0..@turns.most_passes() {
    span = try @turns.next_end()
    if not drop_if_stale(edit @turns, :clear, span, edit progress) {
      return best_item(span, progress)
    }
  }

  none
}

// Call this once the progress shows the outcome. `repeats` are the positions of the probed item.
pub fn Planner.record(edit self, progress: Progress, probed: Size, repeats: [Size]) {
  proved require @is_splitting() and @item_count() == progress.item_count()
  proved require probed < @item_count() and every at in repeats { at < @item_count() }
  claim @keeps_queued(old self, progress)

  states = progress.coverage.states[..]
  span = @turns.pop(@splitting) else never
  update_zone(edit @turns, states, probed)
  queue_open_items(edit @turns, states, span)

  for at in repeats {
    if span.first <= at <= span.last { continue }
    update_zone(edit @turns, states, at)

    // Cutting up this position's span can't wait, as its parts may give a zone a turn. In a zone
    // that's skipped they can't, and finding that out again would mean reading all of it.
    if states[at] is :untestable and not progress.focus.has_skipped(at) {
      @requeue(progress, span_at(at).widened(states, state => state is not :open))
    }
  }

  // Once the last wanted answer has turned up, any zone may be unwanted.
  if progress.focus.survey.has_all_wanted and not @had_all_wanted {
    @had_all_wanted = true
    @turns.ask_to_review_all()
  }
}

// Queues this span's open items again, in case they were dropped. Starting afresh takes a pass over
// the whole list, so that waits until the queues could hold a whole list's worth of duplicates.
pub fn Planner.requeue(edit self, progress: Progress, span: Span) {
  proved require @item_count() == progress.item_count() and span.last < @item_count()
  claim @keeps_queued(old self, progress)
  claim every at, state in progress.coverage.states {
    if state is :open and span.holds(at) { @turns.holds(at) }
  }

  requeued = @requeued + span.last - span.first + 1
  if requeued <= @turns.item_count {
    @requeued = requeued
    queue_open_items(edit @turns, progress.coverage.states, span)
  } else {
    @restart(progress)
  }
}

// The claims are written in terms of these definitions, which are never compiled.

pub spec fn Planner.item_count(self) -> Int { @turns.item_count }

pub spec fn Planner.is_splitting(self) -> Bool { @turns.peek(@splitting) is not none }

pub spec fn Planner.has_all_work(self, progress: Progress) -> Bool {
  holds_all_work(@turns, progress)
}

pub spec fn Planner.has_all_open(self, progress: Progress) -> Bool {
  @item_count() == progress.costs.size and every at, state in progress.coverage.states {
    if state is :open { @turns.holds(at) }
  }
}

// Whether each item that was queued before still is, if it's still open.
pub spec fn Planner.keeps_queued(self, before: Planner, progress: Progress) -> Bool {
  @item_count() == before.item_count() and every at, state in progress.coverage.states {
    if state is :open and before.turns.holds(at) { @turns.holds(at) }
  }
}
