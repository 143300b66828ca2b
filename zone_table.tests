import random

fn is_unfinished(survey: Survey, at: Size) -> Bool {
  var first = at, last = at
  while first > 0 and not survey.marks[first - 1].is_answer() { first -= 1 }
  while last + 1 < survey.marks.size and not survey.marks[last + 1].is_answer() { last += 1 }
  survey.doubt(Span { first, last }) is :unfinished
}

// A zone that the table fails to show is unfinished would only make a search slow, which the tests
// of its probes can't see.
test "the table shows just the zones that are unfinished, as outcomes arrive in any order" (
  seed: u64,
) {
  var rng = random.new(seed), order = List.filled_by(80, at => at)
  rng.shuffle(edit order)
  var survey = Survey {
    marks: List.filled(80, Mark.unprobed),
    has_all_wanted: rng.below(4) == 0,
    width: rng.below(5),
    gap: rng.below(6),
  }

  outcomes = order.map(_ => if rng.below(12) > 0 {
    Mark.untestable
  } else {
    [Mark.wanted_answer, :other_answer][rng.below(2)]
  })

  known = rng.below(40)
  for at in order[..known] { survey.marks[at] = outcomes[at] }

  var table = ZoneTable.new(survey.marks)
  for done in known..80 {
    for at in order[done..] {
      expect table.shows_unfinished(survey, at) == is_unfinished(survey, at)
    }

    at = order[done]
    before = copy survey.marks
    survey.marks[at] = outcomes[at]
    table.record(survey.marks, at, proof_only(before))
  }
}
