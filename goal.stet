// What a caller asks of a search, and which of the answers that they want have turned up.
import ./report { Outcome, gave }
import ./survey { Doubt, Mark, Survey, doubt_by_rule }

// Says when a search has found enough. Each part may be left out.
pub data Goal<Answer> {
  // The answers whose runs matter. If it's empty, they all do.
  wanted: List<Answer> = [],

  // The most items that may be left uncertain between two runs.
  width: Size = 0,

  // The longest stretch of working items that may be missed among untestable ones.
  gap: Size = 0,
}

pub type Wishlist<Answer: Key + Owned> { wanted: Set<Answer>, missing: Set<Answer> }

pub fn Wishlist.new<Answer: Key + Copy + Owned>(
  wanted: [Answer],
  outcomes: [Outcome<Answer>?],
) -> Wishlist<Answer> {
  claim result.is_in_step(wanted, outcomes)

  var wishlist = Wishlist { wanted: Set.of(wanted), missing: Set.of(wanted) }
  for at, outcome in outcomes {
    invariant wishlist.is_in_step(wanted, outcomes[..at])

    if outcome is some(known) { wishlist.cross_off(known) }
  }

  wishlist
}

pub fn Wishlist.cross_off(edit self, outcome: Outcome<Answer>) {
  if outcome is :answer(answer) { _ = @missing.swap_remove(answer) }
}

// If no answer was named, there may always be another to find.
pub fn Wishlist.is_complete(self) -> Bool { not @wanted.is_empty() and @missing.is_empty() }

pub fn Wishlist.mark_of(self, outcome: Outcome<Answer>) -> Mark {
  :answer(answer) = outcome else return :untestable
  if @wanted.has(answer) { :wanted_answer } else { :other_answer }
}

pub fn survey_of<Answer: Key + Copy + Owned>(
  outcomes: [Outcome<Answer>?],
  goal: Goal<Answer>,
) -> Survey {
  claim is_survey_of(result, outcomes, goal)

  wishlist = Wishlist<Answer>.new(goal.wanted, outcomes)
  Survey {
    marks: outcomes.map(outcome => if outcome is some(known) {
      wishlist.mark_of(known)
    } else {
      :unprobed
    }),
    has_all_wanted: wishlist.is_complete(),
    width: goal.width,
    gap: goal.gap,
  }
}

// The claims are written in terms of these definitions, which are never compiled.

// What the goal makes of the zone at positions first..=last.
pub spec fn doubt_of<Answer: Equal>(
  outcomes: [Outcome<Answer>?],
  goal: Goal<Answer>,
  first: Int,
  last: Int,
) -> Doubt {
  doubt_by_rule(
    marks_of(outcomes, goal.wanted),
    has_all(outcomes, goal.wanted),
    goal.width,
    goal.gap,
    first,
    last,
  )
}

pub spec fn is_survey_of<Answer: Equal>(
  survey: Survey,
  outcomes: [Outcome<Answer>?],
  goal: Goal<Answer>,
) -> Bool {
  survey.marks == marks_of(outcomes, goal.wanted)
    and survey.has_all_wanted == has_all(outcomes, goal.wanted)
    and survey.width == goal.width
    and survey.gap == goal.gap
}

pub spec fn marks_of<Answer: Equal>(outcomes: [Outcome<Answer>?], wanted: [Answer]) -> [Mark] {
  outcomes.map(outcome => match outcome {
    none => Mark.unprobed
    some(:untestable) => Mark.untestable
    some(:answer(answer)) => if wanted.has(answer) { Mark.wanted_answer } else { Mark.other_answer }
  })
}

pub spec fn has_all<Answer: Equal>(outcomes: [Outcome<Answer>?], wanted: [Answer]) -> Bool {
  wanted.size > 0 and every answer in wanted { is_found(outcomes, answer) }
}

spec fn is_found<Answer: Equal>(outcomes: [Outcome<Answer>?], answer: Answer) -> Bool {
  any at in 0..outcomes.size { gave(outcomes, at, answer) }
}

pub spec fn Wishlist.is_in_step(self, wanted: [Answer], outcomes: [Outcome<Answer>?]) -> Bool {
  every answer: Answer {
    @wanted.has(answer) == wanted.has(answer)
      and @missing.has(answer) == (wanted.has(answer) and not is_found(outcomes, answer))
  }
}
