// Tells the planner which items the goal lets it skip, as outcomes arrive.
//
// A zone may be most of the list, and take a probe for each of its items. So its verdict is kept
// until an outcome could change it.
import ./coverage { Span }
import ./survey { Mark, Survey }

// What was last decided about the zone that an item is in. In a zone that's needed, the watched
// items are those that keep it from being given up.
type Verdict = undecided | skipped | needed | watched

pub type Focus { pub readonly survey: Survey, verdicts: List<Verdict> }

pub fn Focus.new(take survey: Survey) -> Focus {
  Focus { verdicts: List.filled(survey.marks.size, Verdict.undecided), survey }
}

// Whether this span of unprobed items is in a zone that meets the goal.
pub fn Focus.skips(edit self, span: Span) -> Bool {
  require span.last < @survey.marks.size

  if @survey.has_no_goal() { return false }
  if @verdicts[span.first] is :undecided { @decide(zone_around(@survey.marks, span.first)) }
  @verdicts[span.first] is :skipped
}

fn Focus.decide(edit self, zone: Span) {
  if @survey.doubt(zone.first, zone.last) is not :unfinished {
    fill(edit @verdicts, zone, :skipped)
    return
  }

  fill(edit @verdicts, zone, :needed)
  if @survey.obstacle(zone.first, zone.last) is some(part) { fill(edit @verdicts, part, :watched) }
}

// Marks the position that was probed, and any others that have the same item. An answer at one of
// those may split a zone that was skipped, and then this returns the items to consider again.
pub fn Focus.mark_item(edit self, probed: Size, repeats: [Size], mark: Mark) -> Span? {
  var reopened = @mark(probed, mark)
  for at in repeats {
    zone = @mark(at, mark) else continue
    others = reopened else zone
    reopened = Span { first: min(others.first, zone.first), last: max(others.last, zone.last) }
  }

  reopened
}

fn Focus.mark(edit self, at: Size, mark: Mark) -> Span? {
  if @survey.marks[at] is not :unprobed { return none }
  verdict = @verdicts[at]
  @survey.marks[at] = mark
  if verdict is :undecided or (mark is :untestable and verdict is not :watched) { return none }

  zone = zone_around(@survey.marks, at)
  fill(edit @verdicts, zone, :undecided)
  if verdict is :skipped { zone } else { none }
}

// Call this once every wanted answer has a run. Any zone that was needed may then be unwanted.
pub fn Focus.drop_unwanted(edit self) {
  if @survey.has_all_wanted { return }
  @survey.has_all_wanted = true
  @verdicts = @verdicts.map(verdict => if verdict is :skipped { verdict } else { :undecided })
}

fn fill(edit verdicts: List<Verdict>, span: Span, verdict: Verdict) {
  require span.last < verdicts.size

  for at in span.first..span.last + 1 { verdicts[at] = verdict }
}

// Returns the stretch without answers that this position is in.
fn zone_around(marks: [Mark], at: Size) -> Span {
  require at < marks.size

  before = marks[..at].find_last_where(mark => mark.is_answer()) else -1
  after = marks[at + 1..].find_where(mark => mark.is_answer()) else (marks.size - at - 1)
  Span { first: before + 1, last: at + after }
}
