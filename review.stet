// Drops the spans that have nothing left to probe.
//
// An outcome can leave a span anywhere in the queues covered by a run, in a zone that meets the
// goal, or too dear for the rest of the budget. That's only looked into when the span comes to the
// front of its queue.
import ./coverage { State }
import ./progress { Progress }
import ./queueing { queue_open_items }
import ./span { Span }
import ./turns { Queue, Turns }

// Takes the queue's next span out, unless it's ready to be split. One whose items are no longer all
// open is replaced by the stretches that are.
pub fn drop_if_stale(edit turns: Turns, queue: Queue, span: Span, edit progress: Progress) -> Bool {
  proved require holds_all_work(turns, progress) and turns.peek(queue) == span
  claim drops_no_work(turns, old turns, progress, old progress)
  claim if result {
    turns.total_width() < (old turns).total_width()
  } else {
    progress.has_work(span) and turns.peek(queue) == span
  }

  is_whole = is_open(span, progress.coverage.states)
  if is_whole and progress.has_work_in(span) { return false }
  _ = turns.pop(queue)
  if not is_whole { queue_open_items(edit turns, progress.coverage.states, span) }
  true
}

// Drops the zones that have nothing left to probe, since the turns depend on how many there are.
pub fn review_zones(edit turns: Turns, edit progress: Progress) {
  proved require holds_all_work(turns, progress)
  claim drops_no_work(turns, old turns, progress, old progress)

  // Only cutting up a span can call for another pass, and that drops at least one item.
  for _ in 0..turns.most_passes() {
    if not turns.has_patchy_zones() { break }
    _ = review_queue(edit turns, :clear, edit progress)
    firsts = turns.take_reviews(progress.budget_left)
    if firsts.is_empty() { break }

    for queue in firsts.flat_map(first => [Queue.exposed(first), :enclosed(first)]) {
      invariant drops_no_work(turns, old turns, progress, old progress)

      span = review_queue(edit turns, queue, edit progress) else continue
      if progress.budget_left is :cost(_)
          and queue is :exposed(first) | :enclosed(first)
          and progress.costs[span.first..span.last + 1].min() is some(least) {
        turns.review_once_unaffordable(first, least)
      }
    }
  }
}

// Returns the span that's left at the front of the queue, once the stale ones are gone.
fn review_queue(edit turns: Turns, queue: Queue, edit progress: Progress) -> Span? {
  proved require holds_all_work(turns, progress)
  claim drops_no_work(turns, old turns, progress, old progress)
  claim if result is some(span) { span.last < progress.item_count() }

  for _ in 0..turns.most_passes() {
    span = try turns.peek(queue)
    if not drop_if_stale(edit turns, queue, span, edit progress) { return span }
  }

  none
}

fn is_open(span: Span, states: [State]) -> Bool {
  require span.last < states.size

  states[span.first..span.last + 1].all(state => state is :open)
}

// The claims are written in terms of these definitions, which are never compiled.

// Whether the search can go on, and each item that it may still have to probe is in a queue.
pub spec fn holds_all_work(turns: Turns, progress: Progress) -> Bool {
  turns.item_count == progress.costs.size
    and not progress.coverage.is_promise_broken
    and every at: Int {
      if progress.is_pending(at) { turns.holds(at) }
    }
}

// An open item is only dropped if it can't be afforded, or the goal allows it.
spec fn drops_no_work(
  turns: Turns,
  turns_before: Turns,
  progress: Progress,
  before: Progress,
) -> Bool {
  holds_all_work(turns, progress)
    and progress.has_same_facts(before)
    and turns.total_width() <= turns_before.total_width()
}
