// Shows that an item's zone is unfinished, without reading that zone.
//
// A suspect may cut just one item off a wide zone, and so may the next. Reading what's left each
// time would take a pass over the list for each suspect. Here, only the smaller side of a cut is
// read.
import ./survey { Mark, Survey, are_unprobed, is_zone, least_untestable, untestable_count }

// The zone at positions start..end.
type Entry {
  start: Size,
  end: Size,
  untestable: Size,

  // The unprobed items at which the search for a stretch that's wider than the gap has paused.
  stretch_start: Size,
  stretch_end: Size,
}

// Each position without an answer is labeled with the index of its zone's entry.
pub type ZoneTable { labels: List<Size>, entries: List<Entry> = [] }

pub fn ZoneTable.new(marks: [Mark]) -> ZoneTable {
  claim result.matches(marks)

  var table = ZoneTable { labels: List.filled(marks.size, Size(0)) }, start = 0
  for at, mark in marks {
    invariant 0 <= start <= at and (start == 0 or marks[start - 1].is_answer())
    invariant every other in 0..start { table.is_right_at(marks, other) }

    if not mark.is_answer() { continue }
    _ = table.add(marks, start, at)
    start = at + 1
  }

  _ = table.add(marks, start, marks.size)
  table
}

// Call this once `marks` shows an outcome at this position, which was unprobed.
pub fn ZoneTable.record(edit self, marks: [Mark], at: Size, before: ProofOnly<List<Mark>>) {
  proved require @matches(before) and at < before.size and before[at] is :unprobed
  proved require marks.size == before.size and marks[at] is not :unprobed
  proved require every other, mark in marks { other == at or mark == before[other] }
  claim @matches(marks)

  label = @labels[at]
  var entry = @entries[label]
  prove entry.untestable
    == untestable_in(marks, entry.start, at) + untestable_in(marks, at + 1, entry.end)
  if entry.stretch_start <= at < entry.stretch_end { entry.stretch_start = at + 1 }
  if not marks[at].is_answer() {
    entry.untestable += 1
  } else if at - entry.start < entry.end - at {
    entry.untestable -= @add(marks, entry.start, at)
    entry.start = at + 1
  } else {
    entry.untestable -= @add(marks, at + 1, entry.end)
    entry.end = at
  }

  entry.stretch_start = entry.stretch_start.clamp(entry.start, entry.end)
  entry.stretch_end = entry.stretch_end.clamp(entry.start, entry.end)
  @entries[label] = entry
}

// Gives the zone at start..end an entry of its own, and returns how many of its items are
// untestable.
fn ZoneTable.add(edit self, marks: [Mark], start: Size, end: Size) -> Size {
  proved require start <= end <= marks.size and @labels.size == marks.size
  proved require start == end or is_zone(marks, start, end - 1)
  claim result == untestable_in(marks, start, end)
  claim @labels.size == marks.size and @entries.size >= old @entries.size
  claim every label, entry in old @entries { @entries[label] == entry }
  claim every at, label in @labels {
    if start <= at < end {
      label >= old @entries.size and @is_right_at(marks, at)
    } else {
      label == (old @labels)[at]
    }
  }

  if start == end { return 0 }
  untestable = marks[start..end].count(mark => mark is :untestable)
  for at in start..end { @labels[at] = @entries.size }
  @entries.push(Entry { start, end, untestable, stretch_start: start, stretch_end: start })
  untestable
}

// Returns true only if this unprobed item's zone is unfinished.
pub fn ZoneTable.shows_unfinished(edit self, survey: Survey, at: Size) -> Bool {
  proved require @matches(survey.marks) and at < survey.marks.size and survey.marks[at] is :unprobed
  claim @matches(survey.marks)
  claim if result { survey.needs(at) }

  edit entry = @entries[@labels[at]]
  (first, last) = (entry.start, entry.end - 1)
  if survey.is_unwanted(first, last) or survey.is_narrow_enough(first, last) { return false }
  survey.marks[first] is :unprobed
    or survey.marks[last] is :unprobed
    or entry.untestable < least_untestable
    or entry.find_wide_stretch(survey.marks, survey.gap)
}

// A stretch only ever gets narrower, so those that were passed needn't be read again.
fn Entry.find_wide_stretch(edit self, marks: [Mark], gap: Size) -> Bool {
  proved require @describes(marks)
  claim @describes(marks) and @start == old @start and @end == old @end
  claim result == (@stretch_end - @stretch_start > gap)

  for at in @stretch_end..@end {
    if @stretch_end - @stretch_start > gap { break }
    @stretch_end = at + 1
    if marks[at] is not :unprobed { @stretch_start = at + 1 }
  }

  @stretch_end - @stretch_start > gap
}

pub spec fn ZoneTable.matches(self, marks: [Mark]) -> Bool {
  opaque
  @labels.size == marks.size and every at in 0..marks.size { @is_right_at(marks, at) }
}

// Unless this position has an answer, its whole zone has one label, whose entry describes it.
spec fn ZoneTable.is_right_at(self, marks: [Mark], at: Int) -> Bool {
  0 <= at < marks.size
    and @labels.size == marks.size
    and if not marks[at].is_answer() {
      @entries.get(@labels[at]) is some(entry)
        and entry.describes(marks)
        and entry.start <= at < entry.end
        and every other in entry.start..entry.end { @labels[other] == @labels[at] }
    }
}

spec fn Entry.describes(self, marks: [Mark]) -> Bool {
  is_zone(marks, @start, @end - 1)
    and @untestable == untestable_in(marks, @start, @end)
    and @start <= @stretch_start <= @stretch_end <= @end
    and are_unprobed(marks, @stretch_start, @stretch_end - 1)
}

spec fn untestable_in(marks: [Mark], start: Int, end: Int) -> Int {
  untestable_count(marks, start, end - 1)
}
