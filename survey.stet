// Judges a zone by a goal.
import ./coverage { Span }

// Why a zone's items are uncertain. Only an unfinished zone has any that are still to be probed.
pub type Doubt = untestable | unfinished | unwanted | narrow_enough | given_up

// All that a goal needs to know of one item.
pub type Mark = unprobed | untestable | wanted_answer | other_answer

pub fn Mark.is_answer(self) -> Bool { self is :wanted_answer | :other_answer }

// A list's outcomes and a goal, without the answers themselves.
pub data Survey { marks: List<Mark>, has_all_wanted: Bool, width: Size, gap: Size }

// With fewer, some scattered untestable items could pass for a block.
const least_untestable = 8

// Whether no zone can meet the goal for now.
pub fn Survey.has_no_goal(self) -> Bool { not @has_all_wanted and @width == 0 and @gap == 0 }

// Judges the zone at positions first..=last.
pub fn Survey.doubt(self, first: Size, last: Size) -> Doubt {
  require first <= last < @marks.size

  if not @marks[first..last + 1].has(:unprobed) { return :untestable }
  if @is_unwanted(first, last) { return :unwanted }
  if @is_narrow_enough(first, last) { return :narrow_enough }
  if @obstacle(first, last) is none { :given_up } else { :unfinished }
}

fn Survey.is_unwanted(self, first: Size, last: Size) -> Bool {
  @has_all_wanted
    and @marks.get(first - 1) != :wanted_answer
    and @marks.get(last + 1) != :wanted_answer
}

fn Survey.is_narrow_enough(self, first: Size, last: Size) -> Bool {
  first > 0 and last < @marks.size - 1 and last - first + 1 <= @width
}

// Returns none if the zone is to be given up. Otherwise it returns a part of the zone, and the zone
// can't be given up until an item in that part is probed.
pub fn Survey.obstacle(self, first: Size, last: Size) -> Span? {
  require first <= last < @marks.size

  if @marks[first] is :unprobed { return Span { first, last: first } }
  if @marks[last] is :unprobed { return Span { first: last, last } }

  // Any of these would do. The middle one lasts if they're probed in order, from either end.
  starts = @wide_stretches(first, last)
  if starts.get(starts.size / 2) is some(start) { return Span { first: start, last: start + @gap } }
  untestable = @marks[first..last + 1].count(mark => mark is :untestable)
  if untestable < least_untestable { Span { first, last } } else { none }
}

// Returns where each stretch of more unprobed items than the gap starts.
fn Survey.wide_stretches(self, first: Size, last: Size) -> List<Size> {
  require first <= last < @marks.size

  var starts = List<Size>(), start = first
  for at in first..last + 1 {
    if @marks[at] is not :unprobed {
      start = at + 1
    } else if at - start == @gap {
      starts.push(start)
    }
  }

  starts
}
