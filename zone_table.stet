// Shows that an item's zone is unfinished, without reading that zone.
//
// A suspect may cut just one item off a wide zone, and so may the next. Focus reads what's left of
// a zone to judge it, which would take a pass over the list for each suspect. Here, only the
// smaller side of a cut is read.
import ./span { Span, span_from }
import ./survey { Mark, Survey, are_unprobed, untestable_in, is_zone, untestable_count }

type Entry {
  zone: Span,
  untestable: Size,

  // The search for a wide stretch has paused before `unread`, in a stretch of unprobed items that
  // began at `stretch_first`. It has none so far if the two are equal.
  stretch_first: Size,
  unread: Size,
}

// Each position without an answer is labeled with the index of its zone's entry.
pub type ZoneTable { labels: List<Size>, entries: List<Entry> = [] }

pub fn ZoneTable.new(marks: [Mark]) -> ZoneTable {
  claim result.matches(marks)

  var table = ZoneTable { labels: List.filled(marks.size, Size(0)) }, first = 0
  for at, mark in marks {
    invariant every other in 0..first { table.is_right_at(marks, other) }

    if not mark.is_answer() { continue }
    if span_from(first, at - 1) is some(zone) { _ = table.add(marks, zone) }
    first = at + 1
  }

  if span_from(first, marks.size - 1) is some(zone) { _ = table.add(marks, zone) }
  table
}

// Call this once `marks` shows an outcome at this position, which was unprobed.
pub fn ZoneTable.record(edit self, marks: [Mark], at: Size, before: ProofOnly<List<Mark>>) {
  proved require @matches(before) and at < before.size and before[at] is :unprobed
  proved require marks.size == before.size and marks[at] is not :unprobed
  proved require every other, mark in marks { other == at or mark == before[other] }
  claim @matches(marks)

  label = @labels[at]
  var entry = @entries[label]
  (first, last) = (entry.zone.first, entry.zone.last)
  prove entry.untestable
    == untestable_count(marks, first, at - 1) + untestable_count(marks, at + 1, last)
  if entry.stretch_first <= at < entry.unread { entry.stretch_first = at + 1 }
  if marks[at].is_answer() {
    (below, above) = (span_from(first, at - 1), span_from(at + 1, last))
    (smaller, larger) = if at - first <= last - at { (below, above) } else { (above, below) }

    // If nothing is left of the zone, no position has its label any more.
    entry.zone = larger else return
    if smaller is some(zone) { entry.untestable -= @add(marks, zone) }
  } else {
    entry.untestable += 1
  }

  entry.stretch_first = entry.stretch_first.clamp(entry.zone.first, entry.zone.last + 1)
  entry.unread = entry.unread.clamp(entry.zone.first, entry.zone.last + 1)
  @entries[label] = entry
}

// Gives the zone an entry of its own, and returns how many of its items are untestable.
fn ZoneTable.add(edit self, marks: [Mark], zone: Span) -> Size {
  proved require is_zone(marks, zone.first, zone.last) and @labels.size == marks.size
  claim result == untestable_count(marks, zone.first, zone.last)
  claim @labels.size == marks.size and @entries.size >= old @entries.size
  claim every label, entry in old @entries { @entries[label] == entry }
  claim every at, label in @labels {
    if zone.holds(at) {
      label >= old @entries.size and @is_right_at(marks, at)
    } else {
      label == (old @labels)[at]
    }
  }

  untestable = untestable_in(marks, zone)
  for at in zone.first..zone.last + 1 { @labels[at] = @entries.size }
  @entries.push(Entry { zone, untestable, stretch_first: zone.first, unread: zone.first })
  untestable
}

// Returns true only if this unprobed item's zone is unfinished.
pub fn ZoneTable.shows_unfinished(edit self, survey: Survey, at: Size) -> Bool {
  proved require @matches(survey.marks) and at < survey.marks.size and survey.marks[at] is :unprobed
  claim @matches(survey.marks)
  claim if result { survey.needs(at) }

  edit entry = @entries[@labels[at]]
  (zone, untestable) = (entry.zone, entry.untestable)
  if survey.is_unwanted(zone) or survey.is_narrow_enough(zone) { return false }
  obstacle = survey.obstacle_by(
    zone,
    () => entry.find_wide_stretch(survey.marks, survey.gap),
    () => untestable,
  )
  obstacle is not none
}

// A stretch only ever gets narrower, so those that were passed needn't be read again.
fn Entry.find_wide_stretch(edit self, marks: [Mark], gap: Size) -> Span? {
  proved require @describes(marks)
  claim @describes(marks) and @zone == old @zone
  claim (result is not none) == (@unread - @stretch_first > gap)

  for at in @unread..@zone.last + 1 {
    if @unread - @stretch_first > gap { break }
    @unread = at + 1
    if marks[at] is not :unprobed { @stretch_first = at + 1 }
  }

  if @unread - @stretch_first > gap {
    Span { first: @stretch_first, last: @unread - 1 }
  } else {
    none
  }
}

pub spec fn ZoneTable.matches(self, marks: [Mark]) -> Bool {
  opaque
  @labels.size == marks.size and every at in 0..marks.size { @is_right_at(marks, at) }
}

// Unless this position has an answer, its whole zone has one label, whose entry describes it.
spec fn ZoneTable.is_right_at(self, marks: [Mark], at: Int) -> Bool {
  0 <= at < marks.size
    and @labels.size == marks.size
    and if not marks[at].is_answer() {
      @entries.get(@labels[at]) is some(entry)
        and entry.describes(marks)
        and entry.zone.holds(at)
        and every other in entry.zone.first..=entry.zone.last { @labels[other] == @labels[at] }
    }
}

spec fn Entry.describes(self, marks: [Mark]) -> Bool {
  is_zone(marks, @zone.first, @zone.last)
    and @untestable == untestable_count(marks, @zone.first, @zone.last)
    and @zone.first <= @stretch_first <= @unread <= @zone.last + 1
    and are_unprobed(marks, @stretch_first, @unread - 1)
}
