// Tells the planner which items the goal lets it skip, as outcomes arrive.
//
// A zone may be most of the list, and take a probe for each of its items. So its verdict is kept
// until an outcome could change it. It's kept at each of the zone's positions, in a byte, so that
// a span finds it at once and no list of zones is needed.
import ./span { Span, span_at }
import ./survey { Mark, Survey, are_unprobed, is_obstacle, is_zone }
import ./zone_table { ZoneTable }

// What was last decided about the zone that an item is in. In a zone that's needed, the watched
// items are those that keep it from being given up.
type Verdict = undecided | skipped | needed | watched

pub type Focus {
  pub readonly survey: Survey,
  verdicts: List<Verdict>,

  // This takes a word for each position, so it's only kept while the suspects need it.
  zones: ZoneTable? = none,
}
  claim @verdicts.size == @survey.marks.size
  claim are_current(@verdicts, @survey)
  claim if @zones is some(zones) { zones.matches(@survey.marks) }

pub fn Focus.new(take survey: Survey) -> Focus {
  claim result.survey == old survey

  Focus { verdicts: List.filled(survey.marks.size, Verdict.undecided), survey }
}

// Whether this span of unprobed items is in a zone that meets the goal.
pub fn Focus.skips(edit self, span: Span) -> Bool {
  proved require are_unprobed(@survey.marks, span.first, span.last)
    and span.last < @survey.marks.size
  claim @survey == old @survey
  claim every at: Int {
    if (old self).is_skipped(at) { @is_skipped(at) }
  }

  claim every at in span.first..=span.last {
    if result { @is_skipped(at) } else { @survey.needs(at) }
  }

  spec zone = zone_around(@survey.marks, span.first)
  prove is_zone(@survey.marks, zone.first, zone.last) and span.last <= zone.last
  if not @survey.can_skip_zones() { return false }
  if @verdicts[span.first] is :undecided { @decide(zone_around(@survey.marks, span.first)) }
  @verdicts[span.first] is :skipped
}

// Whether this unprobed item is in a zone that meets the goal. Asking `skips` would do, but it
// reads the whole zone after each answer, which only suits probes that split their zones about
// evenly.
pub fn Focus.skips_suspect(edit self, at: Size) -> Bool {
  proved require at < @survey.marks.size and @survey.marks[at] is :unprobed
  claim @survey == old @survey and @reopens_only(old self, none)
  claim if result { @is_skipped(at) } else { @survey.needs(at) }

  spec zone = zone_around(@survey.marks, at)
  prove is_zone(@survey.marks, zone.first, zone.last)
  if not @survey.can_skip_zones() { return false }
  if @zones is none { @zones = ZoneTable.new(@survey.marks) }
  if edit @zones is some(zones) and zones.shows_unfinished(@survey, at) { return false }
  @skips(span_at(at))
}

// Whether this position's zone has already been found to meet the goal.
pub fn Focus.has_skipped(self, at: Size) -> Bool { @verdicts.get(at) == :skipped }

fn Focus.decide(edit self, zone: Span) {
  proved require is_zone(@survey.marks, zone.first, zone.last)
  claim @survey == old @survey
  claim every at, verdict in @verdicts {
    if zone.first <= at <= zone.last {
      verdict is not :undecided
    } else {
      verdict == (old @verdicts)[at]
    }
  }

  spec before = @verdicts
  if @survey.doubt(zone) is not :unfinished {
    fill(edit @verdicts, zone, :skipped)
  } else {
    fill(edit @verdicts, zone, :needed)
    if @survey.obstacle(zone) is some(part) { fill(edit @verdicts, part, :watched) }
  }

  prove every first in 0..@verdicts.size {
    every last in first..@verdicts.size {
      if is_zone(@survey.marks, first, last) { is_current(@verdicts, @survey, first, last) }
    }
  } by {
    if last < zone.first or zone.last < first {
      stays_current(before, @survey, @verdicts, @survey, first, last)
    }
  }
}

// Marks the position that was probed, and any others that have the same item. An answer at one of
// those may split a zone that was skipped, and then this returns the items to consider again.
pub fn Focus.mark_item(edit self, probed: Size, repeats: [Size], mark: Mark) -> Span? {
  proved require mark is not :unprobed
    and probed < @survey.marks.size
    and @survey.marks[probed] is :unprobed
  proved require every at in repeats { at < @survey.marks.size and @survey.marks[at] is :unprobed }
  claim @survey.has_same_goal(old @survey)
  claim every at, marked in @survey.marks {
    marked == if at == probed or repeats.has(at) { mark } else { (old @survey.marks)[at] }
  }

  claim @reopens_only(old self, result)

  var reopened = @mark(probed, mark)
  for at in repeats {
    // One span covers all the zones that have been reopened so far.
    invariant @survey.has_same_goal(old @survey) and @reopens_only(old self, reopened)

    zone = @mark(at, mark) else continue
    others = reopened else zone
    reopened = Span { first: min(others.first, zone.first), last: max(others.last, zone.last) }
  }

  reopened
}

fn Focus.mark(edit self, at: Size, mark: Mark) -> Span? {
  proved require mark is not :unprobed and at < @survey.marks.size
  proved require @survey.marks[at] is :unprobed or @survey.marks[at] == mark
  claim @survey.has_same_goal(old @survey)
  claim @survey.marks == (old @survey.marks).with_item_at(at, mark)
  claim @reopens_only(old self, result)

  if @survey.marks[at] is not :unprobed { return none }
  spec before = self
  spec around = zone_around(@survey.marks, at)
  prove is_zone(@survey.marks, around.first, around.last)
  prove is_current(@verdicts, @survey, around.first, around.last)

  verdict = @verdicts[at]
  var reopened: Span? = none
  if verdict is :watched or (mark.is_answer() and verdict is not :undecided) {
    zone = zone_around(@survey.marks, at)
    fill(edit @verdicts, zone, :undecided)
    if verdict is :skipped { reopened = zone }
  }

  @survey.marks[at] = mark
  if edit @zones is some(zones) {
    zones.record(@survey.marks, at, proof_only(before.survey.marks))
  }

  prove every first in 0..@verdicts.size {
    every last in first..@verdicts.size {
      if is_zone(@survey.marks, first, last) { is_current(@verdicts, @survey, first, last) }
    }
  } by {
    if last < around.first or around.last < first {
      stays_current(before.verdicts, before.survey, @verdicts, @survey, first, last)
    } else if @verdicts[at] is :undecided {
      prove around.first <= first and last <= around.last
    } else {
      prove first == around.first and last == around.last
    }
  }

  reopened
}

// Call this once every wanted answer has a run. Any zone that was needed may then be unwanted.
pub fn Focus.drop_unwanted(edit self) {
  claim @survey == Survey { ..old @survey, has_all_wanted: true }
  claim every at: Int { @is_skipped(at) == (old self).is_skipped(at) }

  if @survey.has_all_wanted { return }
  @survey.has_all_wanted = true
  @verdicts = @verdicts.map(verdict => if verdict is :skipped { verdict } else { :undecided })
}

// Drops all that has been worked out about the zones, as if the search were new.
pub fn Focus.forget_zones(edit self) {
  claim @survey == old @survey

  @verdicts = List.filled(@verdicts.size, Verdict.undecided)
  @zones = none
}

fn fill(edit verdicts: List<Verdict>, span: Span, verdict: Verdict) {
  require span.last < verdicts.size
  claim verdicts.size == old verdicts.size
  claim every at, given in verdicts {
    given == if span.first <= at <= span.last { verdict } else { (old verdicts)[at] }
  }

  for at in span.first..span.last + 1 { verdicts[at] = verdict }
}

// Returns the stretch without answers that this position is in.
fn zone_around(marks: [Mark], at: Size) -> Span {
  require at < marks.size
  claim result.first <= at <= result.last < marks.size
  claim if not marks[at].is_answer() { is_zone(marks, result.first, result.last) }

  span_at(at).widened(marks, mark => mark.is_answer())
}

pub spec fn Focus.is_skipped(self, at: Int) -> Bool {
  0 <= at < @verdicts.size and @verdicts[at] is :skipped
}

// Whether every item that was skipped before still is, apart from those in this span.
pub spec fn Focus.reopens_only(self, before: Focus, reopened: Span?) -> Bool {
  (if reopened is some(span) { span.last < @survey.marks.size }) and every at: Int {
    if before.is_skipped(at) {
      @is_skipped(at) or (reopened is some(span) and span.first <= at <= span.last)
    }
  }
}

spec fn are_current(verdicts: [Verdict], survey: Survey) -> Bool {
  every first in 0..verdicts.size {
    every last in first..verdicts.size {
      if is_zone(survey.marks, first, last) { is_current(verdicts, survey, first, last) }
    }
  }
}

// A zone is decided as a whole, or not at all.
spec fn is_current(verdicts: [Verdict], survey: Survey, first: Int, last: Int) -> Bool {
  opaque
  0 <= first <= last < verdicts.size and match verdicts[first] {
    :undecided => every at in first..=last { verdicts[at] is :undecided }
    :skipped => survey.ruling(first, last) is not :unfinished
      and every at in first..=last { verdicts[at] is :skipped }
    :needed | :watched => survey.ruling(first, last) is :unfinished | :untestable
      and (every at in first..=last { verdicts[at] is :needed | :watched })
      and any from in first..=last {
        any to in from..=last { is_watched(verdicts, survey, first, last, from, to) }
      }
  }
}

spec fn is_watched(
  verdicts: [Verdict],
  survey: Survey,
  first: Int,
  last: Int,
  from: Int,
  to: Int,
) -> Bool {
  is_obstacle(survey.marks, survey.gap, first, last, from, to)
    and every at in from..=to { 0 <= at < verdicts.size and verdicts[at] is :watched }
}

// The goal allows whatever is skipped.
pub proof fn skipped_is_not_needed(focus: Focus) {
  claim every at: Int {
    if focus.is_skipped(at) { not focus.survey.needs(at) }
  }
}

// A verdict depends only on its zone, and on the items beside that.
proof fn stays_current(
  verdicts: [Verdict],
  survey: Survey,
  new_verdicts: [Verdict],
  new_survey: Survey,
  first: Int,
  last: Int,
) {
  require new_survey.has_same_goal(survey)
  require verdicts.size == survey.marks.size and new_verdicts.size == verdicts.size
  require is_current(verdicts, survey, first, last)
  require every at in first..=last { new_verdicts[at] == verdicts[at] }
  require every at, mark in survey.marks {
    if first - 1 <= at <= last + 1 { new_survey.marks[at] == mark }
  }

  claim is_current(new_verdicts, new_survey, first, last)
}
