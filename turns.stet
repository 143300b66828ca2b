// Holds the spans that are waiting to be split, and says whose turn it is.
//
// A zone is patchy if it holds an item that's known to be untestable, and otherwise it's clear.
// There's no telling how many probes a patchy zone will waste, so those take turns.
//
// A turn depends only on how many items are known and which zones are waiting, so that a
// resumed search carries on where the last one stopped. A zone therefore can't stay here until its
// turn to be found finished. Whatever might leave it with nothing to probe puts it up for review.
import ./budget { Budget }
import ./coverage { State }
import ./ranks { enclosed_rank, exposed_rank, is_inside }
import ./span { Span }
import ./zone_set { ZoneSet }

// A patchy zone is named by its first position, and has two queues. A span is enclosed if the items
// on both sides of it are untestable. The clear zones share a queue with the ends of the list.
pub type Queue = clear | exposed(Size) | enclosed(Size)

// The zone that starts at `first` has an item to probe while the budget can afford this cost.
type Need { cost: Size, first: Size }

pub type Turns {
  pub readonly item_count: Size,
  queues: Map<Queue, Heap<Span>> = Map(),

  // The patchy zones that have a span in a queue. A turn has to find one by its rank, which Focus
  // couldn't do without reading the whole list.
  pub readonly zones: ZoneSet = ZoneSet(),

  to_review: List<Size> = [],
  needs: Heap<Need> = Heap(),
}
  claim every _, spans in @queues { spans.size > 0 }
  claim every _, spans in @queues {
    every span in spans.items() { span.last < @item_count }
  }

  claim every first: Size {
    @zones.has(first) == (@queues.has(:exposed(first)) or @queues.has(:enclosed(first)))
  }

pub fn Turns.new(item_count: Size) -> Turns {
  claim result.item_count == item_count and result.total_width() == 0

  Turns { item_count }
}

pub fn Turns.push(edit self, span: Span, states: [State]) {
  proved require span.last < states.size and states.size == @item_count
  claim @item_count == old @item_count
  claim @total_width() == (old self).total_width() + width(span)
  claim every at: Int {
    @holds(at) == ((old self).holds(at) or span.first <= at <= span.last)
  }

  count: Size = @item_count
  var queue = Queue.clear
  if is_inside(span, count)
      and (states[span.first - 1] is :untestable or states[span.last + 1] is :untestable) {
    waiting = @zones.zone_at(span.first)
    zone = waiting else span.widened(states, state => state is :settled)
    if waiting is none { @zones.put(zone) }
    queue = if is_enclosed(span, states) { :enclosed(zone.first) } else { :exposed(zone.first) }
    ask_once(edit @to_review, zone.first)
  }

  @queues.get_or_insert(queue, Heap()).push(span, (a, b) => is_sooner(a, b, queue, count))
}

// Returns the queue that the next probe comes from. After the ends, the clear zones get every other
// probe, and the patchy ones share the rest in the order of the list.
pub fn Turns.next_queue(self, known_count: Size) -> Queue {
  claim @peek(result) is not none or @total_width() == 0

  if not @has_patchy_zones() or @next_end() is not none { return :clear }
  has_clear = @queues.has(:clear)
  if has_clear and known_count % 2 == 0 { return :clear }

  turn = if has_clear { known_count / 2 } else { known_count }
  zone = @zones.at_rank(turn % @zones.size) else return :clear
  @queue_in_zone(zone.first, round: turn / @zones.size)
}

// Untestable items may be scattered, and then the widest span is the best one to split. Or they may
// form a block, and then the probes in an enclosed span are wasted. There's no telling which, so a
// zone's enclosed spans sit out every other round.
fn Turns.queue_in_zone(self, first: Size, round: Int) -> Queue {
  takes_enclosed = match (@peek(:enclosed(first)), @peek(:exposed(first))) {
    (some(enclosed), some(exposed)) => {
      round % 2 == 1 and enclosed_rank(enclosed) < exposed_rank(exposed, @item_count)
    }
    (_, none) => true
    (none, _) => false
  }

  if takes_enclosed { :enclosed(first) } else { :exposed(first) }
}

// Returns the span that's next if it reaches an end of the list, since those go before all others.
pub fn Turns.next_end(self) -> Span? {
  claim result is none or result == @peek(:clear)

  span = try @peek(:clear)
  if is_inside(span, @item_count) { none } else { span }
}

// The Planner never lets the queues hold more than twice the list, so a loop that drops an item on
// each pass needs no more passes than this. With a `while`, `stet add` would warn that such a loop
// may not end.
pub fn Turns.most_passes(self) -> Int { 2 * @item_count }

pub fn Turns.has_patchy_zones(self) -> Bool { @zones.size > 0 }

pub fn Turns.peek(self, queue: Queue) -> Span? {
  claim (result is not none) == @queues.has(queue)
  claim if result is some(span) { span.last < @item_count }

  (try @queues.get(queue)).peek()
}

// Removes the span that `peek` returns.
pub fn Turns.pop(edit self, queue: Queue) -> Span? {
  claim @item_count == old @item_count and result == (old self).peek(queue)
  claim @total_width()
    == (old self).total_width() - if result is some(span) { width(span) } else { 0 }
  claim every at: Int {
    (old self).holds(at) == (@holds(at) or (result is some(span) and span.first <= at <= span.last))
  }

  count: Size = @item_count
  edit spans = @queues.get(queue) else return none
  if spans.size == 1 { return @pop_all(queue).first() }
  spans.pop((a, b) => is_sooner(a, b, queue, count))
}

pub fn Turns.pop_all(edit self, queue: Queue) -> List<Span> {
  claim @item_count == old @item_count and every span in result { span.last < @item_count }
  claim result == if (old @queues).get(queue) is some(spans) { spans.items() } else { [] }
  claim @total_width() == (old self).total_width() - result.sum(width)
  claim every at: Int {
    (old self).holds(at) == (@holds(at) or any_holds(result, at))
  }

  spans = @queues.swap_remove(queue) else return []
  if queue is :exposed(first) | :enclosed(first)
      and not @queues.has(:exposed(first))
      and not @queues.has(:enclosed(first)) {
    @zones.remove(first)
  }

  spans.into_list()
}

pub fn Turns.ask_for_review(edit self, first: Size) { ask_once(edit @to_review, first) }

pub fn Turns.ask_to_review_all(edit self) { @to_review = @zones.firsts() }

pub fn Turns.review_once_unaffordable(edit self, first: Size, cost: Size) {
  @needs.push(Need { cost, first }, is_dearer)
}

// Returns the zones that are up for review, some of which may no longer have any spans.
pub fn Turns.take_reviews(edit self, budget: Budget) -> List<Size> {
  for _ in 0..@needs.size {
    need = @needs.peek() else break
    if budget.can_afford(need.cost) { break }
    ask_once(edit @to_review, need.first)
    @needs.pop(is_dearer)
  }

  replace(edit @to_review, [])
}

fn ask_once(edit to_review: List<Size>, first: Size) {
  if to_review.last() != first { to_review.push(first) }
}

pub fn is_enclosed(span: Span, states: [State]) -> Bool {
  states.get(span.first - 1) == :untestable and states.get(span.last + 1) == :untestable
}

fn is_sooner(a: Span, b: Span, queue: Queue, count: Size) -> Bool {
  if queue is :enclosed(_) { return enclosed_rank(a) < enclosed_rank(b) }
  exposed_rank(a, count) < exposed_rank(b, count)
}

fn is_dearer(a: Need, b: Need) -> Bool { a.cost > b.cost }

// Whether one of the spans that are waiting their turn holds this position.
pub spec fn Turns.holds(self, at: Int) -> Bool {
  opaque
  any _, spans in @queues { any_holds(spans.items(), at) }
}

pub spec fn Turns.total_width(self) -> Int {
  claim result >= 0
  claim if result == 0 {
    every at: Int { not @holds(at) }
  }

  @queues.values().sum(spans => spans.items().sum(width))
}

pub spec fn any_holds(spans: [Span], at: Int) -> Bool {
  spans.any(span => span.first <= at <= span.last)
}

pub spec fn width(span: Span) -> Int { span.last - span.first + 1 }
