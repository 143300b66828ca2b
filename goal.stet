// What a caller asks of a search, and which of the answers that they want have turned up.
import ./report { Outcome, gave }
import ./survey { Doubt, Mark, Survey, doubt_by_rule, is_zone }

// Says when a search has found enough. Each part may be left out.
pub data Goal<Answer> {
  // The answers whose runs matter. If it's empty, they all do.
  wanted: List<Answer> = [],

  // The most items that may be left uncertain between two runs.
  width: Size = 0,

  // The longest stretch of working items that may be missed among untestable ones.
  gap: Size = 0,
}

// The answers that a goal names, and those of them that have no run yet.
pub type Wishlist<Answer: Key + Owned> { wanted: Set<Answer>, missing: Set<Answer> }

pub fn Wishlist.new<Answer: Key + Copy + Owned>(
  wanted: [Answer],
  outcomes: [Outcome<Answer>?],
) -> Wishlist<Answer> {
  claim result.is_up_to_date(wanted, outcomes)

  var wishlist = Wishlist { wanted: Set.of(wanted), missing: Set.of(wanted) }
  for at, outcome in outcomes {
    // An answer is missing until one of the outcomes that were read has it.
    invariant wishlist.is_up_to_date(wanted, outcomes[..at])

    if outcome is some(known) { wishlist.cross_off(known) }
  }

  wishlist
}

pub fn Wishlist.cross_off(edit self, outcome: Outcome<Answer>) {
  if outcome is :answer(answer) { _ = @missing.swap_remove(answer) }
}

// If no answer was named, there may always be another to find.
pub fn Wishlist.is_complete(self) -> Bool { not @wanted.is_empty() and @missing.is_empty() }

pub fn Wishlist.mark_of(self, outcome: Outcome<Answer>) -> Mark {
  :answer(answer) = outcome else return :untestable
  if @wanted.has(answer) { :wanted_answer } else { :other_answer }
}

// The wishlist has to be that of this goal and these outcomes.
pub fn Wishlist.survey(self, outcomes: [Outcome<Answer>?], goal: Goal<Answer>) -> Survey {
  proved require @is_up_to_date(goal.wanted, outcomes)
  claim is_survey_of(result, outcomes, goal) and reflect_outcomes(self, result, outcomes, goal)

  Survey {
    marks: outcomes.map(outcome => if outcome is some(known) {
      @mark_of(known)
    } else {
      :unprobed
    }),
    has_all_wanted: @is_complete(),
    width: goal.width,
    gap: goal.gap,
  }
}

// The claims are written in terms of these definitions, which are never compiled.

// What the goal makes of the zone at positions first..=last.
pub spec fn doubt_of<Answer: Equal>(
  outcomes: [Outcome<Answer>?],
  goal: Goal<Answer>,
  first: Int,
  last: Int,
) -> Doubt {
  doubt_by_rule(
    marks_of(outcomes, goal.wanted),
    has_all(outcomes, goal.wanted),
    goal.width,
    goal.gap,
    first,
    last,
  )
}

// Whether this position is in a zone that's still unfinished.
pub spec fn is_needed<Answer: Equal>(
  outcomes: [Outcome<Answer>?],
  goal: Goal<Answer>,
  at: Int,
) -> Bool {
  opaque
  any first in 0..=at {
    any last in at..outcomes.size {
      is_zone(marks_of(outcomes, goal.wanted), first, last)
        and doubt_of(outcomes, goal, first, last) is :unfinished
    }
  }
}

spec fn is_survey_of<Answer: Equal>(
  survey: Survey,
  outcomes: [Outcome<Answer>?],
  goal: Goal<Answer>,
) -> Bool {
  survey.marks == marks_of(outcomes, goal.wanted)
    and survey.has_all_wanted == has_all(outcomes, goal.wanted)
    and survey.width == goal.width
    and survey.gap == goal.gap
}

pub spec fn marks_of<Answer: Equal>(outcomes: [Outcome<Answer>?], wanted: [Answer]) -> [Mark] {
  outcomes.map(outcome => match outcome {
    none => Mark.unprobed
    some(:untestable) => Mark.untestable
    some(:answer(answer)) => if wanted.has(answer) { Mark.wanted_answer } else { Mark.other_answer }
  })
}

pub spec fn has_all<Answer: Equal>(outcomes: [Outcome<Answer>?], wanted: [Answer]) -> Bool {
  wanted.size > 0 and every answer in wanted { is_found(outcomes, answer) }
}

spec fn is_found<Answer: Equal>(outcomes: [Outcome<Answer>?], answer: Answer) -> Bool {
  any at in 0..outcomes.size { gave(outcomes, at, answer) }
}

pub spec fn reflect_outcomes<Answer: Key + Owned>(
  wishlist: Wishlist<Answer>,
  survey: Survey,
  outcomes: [Outcome<Answer>?],
  goal: Goal<Answer>,
) -> Bool {
  opaque
  wishlist.is_up_to_date(goal.wanted, outcomes) and is_survey_of(survey, outcomes, goal)
}

spec fn Wishlist.is_up_to_date(self, wanted: [Answer], outcomes: [Outcome<Answer>?]) -> Bool {
  every answer: Answer {
    @wanted.has(answer) == wanted.has(answer)
      and @missing.has(answer) == (wanted.has(answer) and not is_found(outcomes, answer))
  }
}

// The survey that a search keeps up says what a report would.
pub proof fn survey_is_right<Answer: Key + Owned>(
  wishlist: Wishlist<Answer>,
  survey: Survey,
  outcomes: [Outcome<Answer>?],
  goal: Goal<Answer>,
) {
  require reflect_outcomes(wishlist, survey, outcomes, goal)
  claim survey.marks.size == outcomes.size
  claim every at, outcome in outcomes {
    if outcome is none { survey.marks[at] is :unprobed }
  }

  claim every at: Int { survey.needs(at) == is_needed(outcomes, goal, at) }
}

pub proof fn complete_if_all_found<Answer: Key + Owned>(
  wishlist: Wishlist<Answer>,
  wanted: [Answer],
  outcomes: [Outcome<Answer>?],
) {
  require wishlist.is_up_to_date(wanted, outcomes)
  claim wishlist.is_complete() == has_all(outcomes, wanted)
}
