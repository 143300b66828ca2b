// A range of positions in the list, which is how zones, runs and the stretches in them are passed.

// The positions first..=last.
pub data Span { first: Size, last: Size } where first <= last

// Returns this span with all that lies beside it, up to the nearest edge on each side.
pub fn Span.widened<T>(self, list: [T], is_edge: fn(T) -> Bool) -> Span {
  require @last < list.size
  claim result.first <= @first and @last <= result.last < list.size
  claim result.first == 0 or is_edge(list[result.first - 1])
  claim result.last == list.size - 1 or is_edge(list[result.last + 1])
  claim every at in result.first..=result.last { @holds(at) or not is_edge(list[at]) }

  before = list[..@first].find_last_where(is_edge) else -1
  after = list[@last + 1..].find_where(is_edge) else (list.size - @last - 1)
  Span { first: before + 1, last: @last + after }
}

pub fn span_at(at: Size) -> Span { Span { first: at, last: at } }

// Returns none if no position is in first..=last.
pub fn span_from(first: Size, last: Int) -> Span? {
  require last < 1 << 56

  if first <= last { Span { first, last } } else { none }
}

pub spec fn Span.holds(self, at: Int) -> Bool { @first <= at <= @last }
