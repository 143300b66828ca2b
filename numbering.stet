// Gives each answer a number, which stands for it during a search.
//
// An answer may be large, and its item may be listed many times. So the work that's done at each
// position is done on numbers, and an answer itself is only read for an item or copied for a run.
import ./goal { Goal, doubt_of, has_all, is_needed, marks_of }
import ./indexes { index_below }
import ./repeats { Repeats }
import ./report {
  BrokenPromise, Outcome, Report, Run, boundaries_between, is_faithful, is_uncertain, keeps_promise,
  shows_return, summarize,
}

// An answer's number is its position in the set.
pub type Numbering<Answer: Key + Owned> { answers: Set<Answer> = Set() }

pub fn Numbering.new<Answer: Key + Owned>() -> Numbering<Answer> { Numbering {} }

fn Numbering.number<Answer: Key + Copy + Owned>(edit self, answer: Answer) -> Size {
  claim @extends(old self) and @is_number_of(result, answer)

  if @answers.position(answer) is some(number) { return number }
  @answers.add(answer)
  @answers.size - 1
}

pub fn Numbering.number_goal<Answer: Key + Copy + Owned>(
  edit self,
  goal: Goal<Answer>,
) -> Goal<Size> {
  claim @extends(old self) and @is_goal(result, goal)

  Goal { wanted: goal.wanted.map(answer => @number(answer)), width: goal.width, gap: goal.gap }
}

pub fn Numbering.number_outcome<Answer: Key + Copy + Owned>(
  edit self,
  outcome: Outcome<Answer>,
) -> Outcome<Size> {
  claim @extends(old self) and @is_outcome(result, outcome)

  :answer(answer) = outcome else return :untestable
  :answer(@number(answer))
}

// Returns what's known at each position.
pub fn Numbering.number_known<Answer: Key + Copy + Owned, Item: Key>(
  edit self,
  items: [Item],
  repeats: Repeats,
  known: Map<Item, Outcome<Answer>>,
) -> List<Outcome<Size>?> {
  proved require repeats.are_of(items)
  claim @extends(old self) and @are_outcomes(result, items.map(item => known.get(item)))

  var numbered = List<Outcome<Size>?>()
  numbered.reserve(items.size)
  for at, item in items {
    first = repeats.firsts[index_below(at, repeats.firsts.size)]
    if numbered.get(first) is some(same) {
      numbered.push(same)
    } else if known.get(item) is some(outcome) {
      numbered.push(@number_outcome(outcome))
    } else {
      numbered.push(none)
    }
  }

  numbered
}

// Reports on the numbered outcomes, and gives the runs their answers back.
pub fn Numbering.report<Answer: Key + Copy + Owned>(
  self,
  numbered: [Outcome<Size>?],
  numbered_goal: Goal<Size>,
  outcomes: ProofOnly<List<Outcome<Answer>?>>,
  goal: ProofOnly<Goal<Answer>>,
) -> Report<Answer> {
  proved require @are_outcomes(numbered, outcomes) and @is_goal(numbered_goal, goal)
  claim if fails BrokenPromise(broken) {
    shows_return(outcomes, broken.earlier, broken.between, broken.later)
  }

  claim if succeeds { keeps_promise(outcomes) and is_faithful(result, outcomes) }
  claim if succeeds {
    every zone in result.zones {
      zone.doubt == doubt_of(outcomes, goal, zone.first, zone.last)
    }
  }

  proof numbers_say_the_same(self, numbered, numbered_goal, outcomes, goal)
  prove every number in 0..@answers.size { @answers.position(@answers.key_at(number)) == number }

  // The boundaries are made again from the runs, so these are freed first.
  var found = summarize(numbered, numbered_goal)
  _ = take found.boundaries
  runs = found.runs.map(run => Run<Answer> {
    first: run.first,
    last: run.last,
    answer: @answers.key_at(index_below(run.answer, @answers.size)),
  })

  Report { boundaries: boundaries_between(runs), zones: found.zones, runs }
}

// The claims are written in terms of these definitions, which are never compiled.

// Whether each number that was given before still stands for the same answer.
pub spec fn Numbering.extends(self, before: Numbering<Answer>) -> Bool {
  before.answers.size <= @answers.size and every number in 0..before.answers.size {
    @answers.key_at(number) == before.answers.key_at(number)
  }
}

spec fn Numbering.is_number_of(self, number: Int, answer: Answer) -> Bool {
  0 <= number < @answers.size and @answers.key_at(number) == answer
}

pub spec fn Numbering.is_goal(self, numbered: Goal<Size>, goal: Goal<Answer>) -> Bool {
  opaque
  numbered.width == goal.width
    and numbered.gap == goal.gap
    and numbered.wanted.size == goal.wanted.size
    and every i, number in numbered.wanted { @is_number_of(number, goal.wanted[i]) }
}

pub spec fn Numbering.is_outcome(
  self,
  numbered: Outcome<Size>?,
  outcome: Outcome<Answer>?,
) -> Bool {
  match numbered {
    none => outcome is none
    some(:untestable) => outcome is some(:untestable)
    some(:answer(number)) => outcome is some(:answer(answer)) and @is_number_of(number, answer)
  }
}

pub spec fn Numbering.are_outcomes(
  self,
  numbered: [Outcome<Size>?],
  outcomes: [Outcome<Answer>?],
) -> Bool {
  opaque
  numbered.size == outcomes.size
    and every at, outcome in outcomes { @is_outcome(numbered[at], outcome) }
}

// Two answers are equal just when their numbers are, so the numbers show all that the answers do.
pub proof fn numbers_say_the_same<Answer: Key + Owned>(
  numbering: Numbering<Answer>,
  numbered: [Outcome<Size>?],
  numbered_goal: Goal<Size>,
  outcomes: [Outcome<Answer>?],
  goal: Goal<Answer>,
) {
  require numbering.are_outcomes(numbered, outcomes) and numbering.is_goal(numbered_goal, goal)
  claim numbered.size == outcomes.size
  claim keeps_promise(numbered) == keeps_promise(outcomes)
  claim every at: Int { is_uncertain(numbered, at) == is_uncertain(outcomes, at) }
  claim marks_of(numbered, numbered_goal.wanted) == marks_of(outcomes, goal.wanted)
  claim has_all(numbered, numbered_goal.wanted) == has_all(outcomes, goal.wanted)
  claim every at: Int {
    is_needed(numbered, numbered_goal, at) == is_needed(outcomes, goal, at)
  }
}

// The numbers still stand for the outcomes once both have gained an item's.
pub proof fn numbers_keep_up<Answer: Key + Owned>(
  before: Numbering<Answer>,
  numbered_before: [Outcome<Size>?],
  outcomes_before: [Outcome<Answer>?],
  after: Numbering<Answer>,
  numbered_after: [Outcome<Size>?],
  outcomes_after: [Outcome<Answer>?],
) {
  require before.are_outcomes(numbered_before, outcomes_before) and after.extends(before)
  require numbered_after.size == numbered_before.size
    and outcomes_after.size == outcomes_before.size
  require every at, outcome in outcomes_after {
    (outcome == outcomes_before[at] and numbered_after[at] == numbered_before[at])
      or after.is_outcome(numbered_after[at], outcome)
  }

  claim after.are_outcomes(numbered_after, outcomes_after)
}
