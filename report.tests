// Each character is an item. A letter is its answer, x is untestable, and a dot wasn't probed.
fn report_of(picture: Str) -> Report<Char> { summarize<Char>(picture.char_list().map(outcome_of)) }

fn outcome_of(mark: Char) -> Outcome<Char>? {
  match mark {
    '.' => none
    'x' => :untestable
    else => :answer(mark)
  }
}

test "an empty list has nothing to report" {
  report = report_of("")
  expect report == Report<Char> { runs: [], boundaries: [], zones: [] } and report.is_finished()
}

test "a run covers whatever lies between equal answers" {
  report = report_of("a.xa.a")
  expect report.runs == [Run { first: 0, last: 5, answer: 'a' }] and report.zones.is_empty()
}

test "a boundary is exact only between neighbors that both answered" {
  expect report_of("a.abxc.d").boundaries == [
    Boundary { from: 'a', to: 'b', before: 2, after: 3, is_exact: true },
    Boundary { from: 'b', to: 'c', before: 3, after: 5, is_exact: false },
    Boundary { from: 'c', to: 'd', before: 5, after: 7, is_exact: false },
  ]
}

test "zones lie between runs and at the ends, and say why they're uncertain" {
  report = report_of("xxax.xbc.")
  expect report.zones == [
    Zone { first: 0, last: 1, doubt: :untestable },
    Zone { first: 3, last: 5, doubt: :unfinished },
    Zone { first: 8, last: 8, doubt: :unfinished },
  ]

  expect not report.is_finished()
}

test "a list with no answers is one zone" {
  expect report_of("xxx").zones == [Zone { first: 0, last: 2, doubt: :untestable }]
  expect report_of("xxx").is_finished() and not report_of("x.x").is_finished()
}

test "an answer that returns is reported with the items that show it" {
  expect report_of("ca.b.xa") fails BrokenPromise { earlier: 1, between: 3, later: 6 }
  broken = BrokenPromise { earlier: 1, between: 3, later: 6 }
  expect "{broken}" == "the answer at position 1 returned at 6, after a different one at 3"
}
