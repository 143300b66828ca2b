// Tells the planner which items the goal lets it skip, as outcomes arrive.
import ./coverage { Span }
import ./survey { Mark, Survey }

pub type Focus { pub readonly survey: Survey }

pub fn Focus.new(take survey: Survey) -> Focus { Focus { survey } }

// Whether this span of unprobed items is in a zone that meets the goal.
pub fn Focus.skips(self, span: Span) -> Bool {
  require span.last < @survey.marks.size

  if @survey.has_no_goal() { return false }
  zone = zone_around(@survey.marks, span.first)
  @survey.doubt(zone.first, zone.last) is not :unfinished
}

// Marks the position that was probed, and any others that have the same item. An answer at one of
// those may split a zone that was skipped, and then this returns the items to consider again.
pub fn Focus.mark_item(edit self, probed: Size, repeats: [Size], mark: Mark) -> Span? {
  var reopened = @mark(probed, mark)
  for at in repeats {
    zone = @mark(at, mark) else continue
    others = reopened else zone
    reopened = Span { first: min(others.first, zone.first), last: max(others.last, zone.last) }
  }

  reopened
}

fn Focus.mark(edit self, at: Size, mark: Mark) -> Span? {
  is_reopened = mark.is_answer() and @skips(Span { first: at, last: at })
  @survey.marks[at] = mark
  if is_reopened { zone_around(@survey.marks, at) } else { none }
}

// Call this once every wanted answer has a run.
pub fn Focus.drop_unwanted(edit self) { @survey.has_all_wanted = true }

// Returns the stretch without answers that this position is in.
fn zone_around(marks: [Mark], at: Size) -> Span {
  require at < marks.size

  before = marks[..at].find_last_where(mark => mark.is_answer()) else -1
  after = marks[at + 1..].find_where(mark => mark.is_answer()) else (marks.size - at - 1)
  Span { first: before + 1, last: at + after }
}
