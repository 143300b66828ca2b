// Says which of two spans is split first.
import random
import ./span { Span }

pub fn is_inside(span: Span, count: Size) -> Bool { span.first > 0 and span.last < count - 1 }

// Whether a span is away from the list's ends, its negated width, and what breaks a tie. The span
// with the lowest rank goes first.
type Rank = (Bool, Int, u64)

// The ends of the list come first. After that the widest span does, so that a search which stops
// early has narrowed all of its zones, and not just the first.
pub fn exposed_rank(span: Span, count: Size) -> Rank {
  (is_inside(span, count), -(span.last - span.first + 1), u64(span.first))
}

// A zone can hold many enclosed spans, and taking those in the list's order would rule out just one
// with each probe. So their widths are rounded down to a power of two, and ties are shuffled.
pub fn enclosed_rank(span: Span) -> Rank {
  (true, -(1 << ((span.last - span.first + 1).bit_width() - 1)), scramble(span))
}

// A number that looks random, but is the same in a resumed search.
pub fn scramble(span: Span) -> u64 {
  var rng = random.stream(span.first, span.last)
  rng.next()
}
