// What a caller asks of a search, and which of the answers that they want have turned up.
import ./report { Outcome }
import ./survey { Mark, Survey }

// Says when a search has found enough. Each part may be left out.
pub data Goal<Answer> {
  // The answers whose runs matter. If it's empty, they all do.
  wanted: List<Answer> = [],

  // The most items that may be left uncertain between two runs.
  width: Size = 0,

  // The longest stretch of working items that may be missed among untestable ones.
  gap: Size = 0,
}

pub type Wishlist<Answer: Key + Owned> { wanted: Set<Answer>, missing: Set<Answer> }

pub fn Wishlist.new<Answer: Key + Copy + Owned>(
  wanted: [Answer],
  outcomes: [Outcome<Answer>?],
) -> Wishlist<Answer> {
  var wishlist = Wishlist { wanted: Set.of(wanted), missing: Set.of(wanted) }
  for outcome in outcomes {
    if outcome is some(known) { wishlist.cross_off(known) }
  }

  wishlist
}

pub fn Wishlist.cross_off(edit self, outcome: Outcome<Answer>) {
  if outcome is :answer(answer) { _ = @missing.swap_remove(answer) }
}

// If no answer was named, there may always be another to find.
pub fn Wishlist.is_complete(self) -> Bool { not @wanted.is_empty() and @missing.is_empty() }

pub fn Wishlist.mark_of(self, outcome: Outcome<Answer>) -> Mark {
  :answer(answer) = outcome else return :untestable
  if @wanted.has(answer) { :wanted_answer } else { :other_answer }
}

pub fn survey_of<Answer: Key + Copy + Owned>(
  outcomes: [Outcome<Answer>?],
  goal: Goal<Answer>,
) -> Survey {
  wishlist = Wishlist<Answer>.new(goal.wanted, outcomes)
  Survey {
    marks: outcomes.map(outcome => if outcome is some(known) {
      wishlist.mark_of(known)
    } else {
      :unprobed
    }),
    has_all_wanted: wishlist.is_complete(),
    width: goal.width,
    gap: goal.gap,
  }
}
