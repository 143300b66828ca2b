// Judges a zone by a goal.
import ./span { Span, span_at }

// Why a zone's items are uncertain. Only an unfinished zone has any that are still to be probed.
pub type Doubt = untestable | unfinished | unwanted | narrow_enough | given_up

// All that a goal needs to know of one item.
pub type Mark = unprobed | untestable | wanted_answer | other_answer

pub fn Mark.is_answer(self) -> Bool { self is :wanted_answer | :other_answer }

// A list's outcomes and a goal, without the answers themselves.
pub data Survey { marks: List<Mark>, has_all_wanted: Bool, width: Size, gap: Size }

// With fewer, some scattered untestable items could pass for a block.
const least_untestable = 8

// Whether any zone could meet the goal now. Wanted answers only count once they all have runs.
pub fn Survey.can_skip_zones(self) -> Bool { @has_all_wanted or @width > 0 or @gap > 0 }

pub fn Survey.doubt(self, zone: Span) -> Doubt {
  proved require is_zone(@marks, zone.first, zone.last)
  claim result == @ruling(zone.first, zone.last)

  if not @marks[zone.first..zone.last + 1].has(:unprobed) { return :untestable }
  if @is_unwanted(zone) { return :unwanted }
  if @is_narrow_enough(zone) { return :narrow_enough }
  if @obstacle(zone) is none { :given_up } else { :unfinished }
}

pub fn Survey.is_unwanted(self, zone: Span) -> Bool {
  @has_all_wanted
    and @marks.get(zone.first - 1) != :wanted_answer
    and @marks.get(zone.last + 1) != :wanted_answer
}

pub fn Survey.is_narrow_enough(self, zone: Span) -> Bool {
  zone.first > 0 and zone.last < @marks.size - 1 and zone.last - zone.first + 1 <= @width
}

// Returns none if the zone is to be given up. Otherwise it returns a part of the zone, and the zone
// can't be given up until an item in that part is probed.
pub fn Survey.obstacle(self, zone: Span) -> Span? {
  proved require is_zone(@marks, zone.first, zone.last)
  claim if result is some(part) {
    is_obstacle(@marks, @gap, zone.first, zone.last, part.first, part.last)
  }

  claim (result is none) == is_given_up(@marks, @gap, zone.first, zone.last)

  @obstacle_by(zone, () => @middle_wide_stretch(zone), () => untestable_in(@marks, zone))
}

// The rule on giving up, for any way of measuring a zone. A wide stretch has more unprobed items
// than the gap. Either measure may read the whole zone, so each is only taken if it's needed.
pub inline fn Survey.obstacle_by(
  self,
  zone: Span,
  find_wide_stretch: fn() -> Span?,
  untestable: fn() -> Size,
) -> Span? {
  require zone.last < @marks.size

  if @marks[zone.first] is :unprobed { return span_at(zone.first) }
  if @marks[zone.last] is :unprobed { return span_at(zone.last) }
  if find_wide_stretch() is some(stretch) { return stretch }
  if untestable() < least_untestable { zone } else { none }
}

pub fn untestable_in(marks: [Mark], zone: Span) -> Size {
  require zone.last < marks.size

  marks[zone.first..zone.last + 1].count(mark => mark is :untestable)
}

// Any wide stretch is an obstacle. The middle one lasts if they're probed in order, from either
// end.
fn Survey.middle_wide_stretch(self, zone: Span) -> Span? {
  require zone.last < @marks.size

  starts = @wide_stretches(zone.first, zone.last)
  start = try starts.get(starts.size / 2)
  Span { first: start, last: start + @gap }
}

// Returns where each stretch of more unprobed items than the gap starts.
fn Survey.wide_stretches(self, first: Size, last: Size) -> List<Size> {
  require first <= last < @marks.size
  claim every start in result {
    first <= start and start + @gap <= last and are_unprobed(@marks, start, start + @gap)
  }

  claim if result.is_empty() {
    every start in first..=last - @gap { not are_unprobed(@marks, start, start + @gap) }
  }

  var starts = List<Size>(), start = first
  for at in first..last + 1 {
    invariant first <= start <= at and are_unprobed(@marks, start, at - 1)
    invariant start == first or @marks[start - 1] is not :unprobed

    if @marks[at] is not :unprobed {
      start = at + 1
    } else if at - start == @gap {
      starts.push(start)
    }
  }

  starts
}

// The claims are written in terms of these definitions, which are never compiled.

// Whether these positions hold no answer, and reach to one or to an end of the list on each side.
pub spec fn is_zone(marks: [Mark], first: Int, last: Int) -> Bool {
  0 <= first <= last < marks.size
    and (first == 0 or marks[first - 1].is_answer())
    and (last == marks.size - 1 or marks[last + 1].is_answer())
    and every at in first..=last { not marks[at].is_answer() }
}

// Whether this position is in an unfinished zone.
pub spec fn Survey.needs(self, at: Int) -> Bool {
  opaque
  any first in 0..=at {
    any last in at..@marks.size {
      is_zone(@marks, first, last) and @ruling(first, last) is :unfinished
    }
  }
}

// Whether the two differ in nothing but what has been marked.
pub spec fn Survey.has_same_goal(self, other: Survey) -> Bool {
  @marks.size == other.marks.size
    and @has_all_wanted == other.has_all_wanted
    and @width == other.width
    and @gap == other.gap
}

pub spec fn Survey.ruling(self, first: Int, last: Int) -> Doubt {
  doubt_by_rule(@marks, @has_all_wanted, @width, @gap, first, last)
}

pub spec fn doubt_by_rule(
  marks: [Mark],
  has_all_wanted: Bool,
  width: Int,
  gap: Int,
  first: Int,
  last: Int,
) -> Doubt {
  if every at in first..=last { is_marked(marks, at, :untestable) } { return :untestable }
  if has_all_wanted
      and not is_marked(marks, first - 1, :wanted_answer)
      and not is_marked(marks, last + 1, :wanted_answer) {
    return :unwanted
  }

  if 0 < first and last + 1 < marks.size and last - first < width { return :narrow_enough }
  if is_given_up(marks, gap, first, last) { :given_up } else { :unfinished }
}

spec fn is_given_up(marks: [Mark], gap: Int, first: Int, last: Int) -> Bool {
  is_marked(marks, first, :untestable)
    and is_marked(marks, last, :untestable)
    and untestable_count(marks, first, last) >= 8
    and every start in first..=last - gap { not are_unprobed(marks, start, start + gap) }
}

// Whether the items at from..=to keep the zone at first..=last from being given up.
pub spec fn is_obstacle(
  marks: [Mark],
  gap: Int,
  first: Int,
  last: Int,
  from: Int,
  to: Int,
) -> Bool {
  first <= from <= to <= last
    and ((are_unprobed(marks, from, to) and (from == first or to == last or to == from + gap))
      or (from == first and to == last and untestable_count(marks, first, last) < 8))
}

pub spec fn untestable_count(marks: [Mark], first: Int, last: Int) -> Int {
  if 0 <= first <= last < marks.size {
    marks[first..last + 1].count(mark => mark is :untestable)
  } else {
    0
  }
}

pub spec fn are_unprobed(marks: [Mark], first: Int, last: Int) -> Bool {
  every at in first..=last { is_marked(marks, at, :unprobed) }
}

spec fn is_marked(marks: [Mark], at: Int, mark: Mark) -> Bool {
  0 <= at < marks.size and marks[at] == mark
}
