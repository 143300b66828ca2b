// Puts the stretches of open items in the queues, and sorts them again when their zone is split.
import ./coverage { State }
import ./span { Span, span_from }
import ./turns { Turns, any_holds, width }

pub fn queue_whole_list(edit turns: Turns, states: [State]) {
  proved require states.size == turns.item_count
  claim turns.item_count == old turns.item_count
  claim turns.total_width() <= (old turns).total_width() + states.size
  claim every at, state in states {
    if state is :open { turns.holds(at) }
  }

  if span_from(0, states.size - 1) is some(list) { queue_open_items(edit turns, states, list) }
}

// Queues each stretch of open items in this span.
pub fn queue_open_items(edit turns: Turns, states: [State], span: Span) {
  require span.last < states.size and states.size == turns.item_count
  claim turns.item_count == old turns.item_count
  claim every at, state in states {
    if state is :open and ((old turns).holds(at) or span.holds(at)) { turns.holds(at) }
  }

  claim turns.total_width()
    == (old turns).total_width() + open_count(states[span.first..span.last + 1])

  var first = span.first
  for at in span.first..span.last + 1 {
    invariant span.first <= first <= at
    invariant turns.total_width() + at - first
      == (old turns).total_width() + open_count(states[span.first..at])
    invariant every other, state in states {
      if state is :open and ((old turns).holds(other) or span.first <= other < first) {
        turns.holds(other)
      }
    }

    // An open item joins the stretch that starts at `first`, and any other ends it.
    prove open_count(states[span.first..at + 1])
      == open_count(states[span.first..at]) + if states[at] is :open { 1 } else { 0 }
    if states[at] is :open { continue }
    if first < at { turns.push(Span { first, last: at - 1 }, states) }
    first = at + 1
  }

  if first <= span.last { turns.push(Span { first, last: span.last }, states) }
}

// Call this when a position gets an outcome. An answer splits its zone, and an untestable item may
// finish it.
pub fn update_zone(edit turns: Turns, states: [State], at: Size) {
  proved require at < states.size and states.size == turns.item_count
  claim turns.item_count == old turns.item_count
  claim turns.total_width() <= (old turns).total_width()
  claim every other, state in states {
    if state is :open and (old turns).holds(other) { turns.holds(other) }
  }

  zone = turns.zones.zone_at(at) else return

  // A position stays open if the promise was seen to be broken before it was marked.
  if states[at] is not :settled {
    turns.ask_for_review(zone.first)
    return
  }

  spans = turns.pop_all(:exposed(zone.first)) + turns.pop_all(:enclosed(zone.first))
  for done, span in spans {
    invariant turns.total_width() + spans[done..].sum(width) <= (old turns).total_width()
    invariant every other, state in states {
      if state is :open and (old turns).holds(other) {
        turns.holds(other) or any_holds(spans[done..], other)
      }
    }

    queue_open_items(edit turns, states, span)
  }
}

pub spec fn open_count(states: [State]) -> Int { states.count(state => state is :open) }
