// Judges a zone by a goal.

// Why a zone's items are uncertain. Only an unfinished zone has any that are still to be probed.
pub type Doubt = untestable | unfinished | unwanted | narrow_enough | given_up

// All that a goal needs to know of one item.
pub type Mark = unprobed | untestable | wanted_answer | other_answer

pub fn Mark.is_answer(self) -> Bool { self is :wanted_answer | :other_answer }

// A list's outcomes and a goal, without the answers themselves.
pub data Survey { marks: List<Mark>, has_all_wanted: Bool, width: Size, gap: Size }

// With fewer, some scattered untestable items could pass for a block.
const least_untestable = 8

// Whether no zone can meet the goal for now.
pub fn Survey.has_no_goal(self) -> Bool { not @has_all_wanted and @width == 0 and @gap == 0 }

// Judges the zone at positions first..=last.
pub fn Survey.doubt(self, first: Size, last: Size) -> Doubt {
  require first <= last < @marks.size

  zone = @marks[first..last + 1]
  if not zone.has(:unprobed) { return :untestable }
  if @is_unwanted(first, last) { return :unwanted }
  if @is_narrow_enough(first, last) { return :narrow_enough }
  if is_given_up(zone, @gap) { :given_up } else { :unfinished }
}

fn Survey.is_unwanted(self, first: Size, last: Size) -> Bool {
  @has_all_wanted
    and @marks.get(first - 1) != :wanted_answer
    and @marks.get(last + 1) != :wanted_answer
}

fn Survey.is_narrow_enough(self, first: Size, last: Size) -> Bool {
  first > 0 and last < @marks.size - 1 and last - first + 1 <= @width
}

fn is_given_up(zone: [Mark], gap: Size) -> Bool {
  zone.first() == :untestable
    and zone.last() == :untestable
    and wide_stretches(zone, gap).is_empty()
    and zone.count(mark => mark is :untestable) >= least_untestable
}

// Returns where each stretch of more than `gap` unprobed items starts.
fn wide_stretches(zone: [Mark], gap: Size) -> List<Size> {
  var starts = List<Size>(), start = 0
  for at, mark in zone {
    if mark is not :unprobed { start = at + 1 } else if at - start == gap { starts.push(start) }
  }

  starts
}
