// Each character is an item. A letter is its answer, x is untestable, and a dot wasn't probed.
fn report_of(picture: Str, goal: Goal<Char> = Goal {}) -> Report<Char> {
  summarize<Char>(picture.char_list().map(outcome_of), goal)
}

fn outcome_of(mark: Char) -> Outcome<Char>? {
  match mark {
    '.' => none
    'x' => :untestable
    else => :answer(mark)
  }
}

test "an empty list has nothing to report" {
  report = report_of("")
  expect report == Report<Char> { runs: [], boundaries: [], zones: [] } and report.is_finished()
}

test "a run covers whatever lies between equal answers" {
  report = report_of("a.xa.a")
  expect report.runs == [Run { first: 0, last: 5, answer: 'a' }] and report.zones.is_empty()
}

test "a boundary is exact only between neighbors that both answered" {
  expect report_of("a.abxc.d").boundaries == [
    Boundary { from: 'a', to: 'b', before: 2, after: 3, is_exact: true },
    Boundary { from: 'b', to: 'c', before: 3, after: 5, is_exact: false },
    Boundary { from: 'c', to: 'd', before: 5, after: 7, is_exact: false },
  ]
}

test "zones lie between runs and at the ends, and say why they're uncertain" {
  report = report_of("xxax.xbc.")
  expect report.zones == [
    Zone { first: 0, last: 1, doubt: :untestable },
    Zone { first: 3, last: 5, doubt: :unfinished },
    Zone { first: 8, last: 8, doubt: :unfinished },
  ]

  expect not report.is_finished()
}

test "a list with no answers is one zone" {
  expect report_of("xxx").zones == [Zone { first: 0, last: 2, doubt: :untestable }]
  expect report_of("xxx").is_finished() and not report_of("x.x").is_finished()
}

test "an answer that returns is reported with the items that show it" {
  expect report_of("ca.b.xa") fails BrokenPromise { earlier: 1, between: 3, later: 6 }
  broken = BrokenPromise { earlier: 1, between: 3, later: 6 }
  expect "{broken}" == "the answer at position 1 returned at 6, after a different one at 3"
}

fn doubts_of(picture: Str, goal: Goal<Char>) -> List<Doubt> {
  report_of(picture, goal).zones.map(zone => zone.doubt)
}

test "a zone is unwanted if no wanted run is beside it, once they have all been found" {
  expect doubts_of(".a.b.c.", Goal { wanted: ['b'] })
    == [:unwanted, :unfinished, :unfinished, :unwanted]

  expect doubts_of(".a.b.c.", Goal { wanted: ['c', 'c'] })
    == [:unwanted, :unwanted, :unfinished, :unfinished]

  expect not doubts_of(".a.b.c.", Goal { wanted: ['b', 'z'] }).has(:unwanted)
  expect not doubts_of(".a.b.c.", Goal { wanted: [] }).has(:unwanted)
}

test "a zone is narrow enough only between two runs" {
  expect doubts_of(".a.xb...c.", Goal { width: 2 })
    == [:unfinished, :narrow_enough, :unfinished, :unfinished]
}

test "a zone is given up only if all three conditions hold" {
  for (picture, gap, doubt) in [
    ("xxxx..xxxx", 2, Doubt.given_up),
    ("axx.xx..xxxxb", 2, :given_up),
    ("xxxx..xxxx", 1 << 56, :given_up),
    ("xxxx...xxxx", 2, :unfinished),
    ("xxxx..xxx", 2, :unfinished),
    (".xxxxxxxx", 2, :unfinished),
    ("xxxxxxxx.", 2, :unfinished),
    ("xxxx.xxxx", 0, :unfinished),
  ] {
    expect doubts_of(picture, Goal { gap }) == [doubt]
  }
}

test "a zone gets the first doubt that fits, and each of those finishes a report" {
  for (picture, wanted, width, doubt) in [
    ("axxxxxxxxxbc", 'c', 9, Doubt.untestable),
    ("axxxx.xxxxbc", 'c', 9, Doubt.unwanted),
    ("axxxx.xxxxbc", 'b', 9, Doubt.narrow_enough),
    ("axxxx.xxxxbc", 'b', 8, Doubt.given_up),
  ] {
    goal = Goal<Char> { wanted: [wanted], width, gap: 1 }
    expect doubts_of(picture, goal) == [doubt] and report_of(picture, goal).is_finished()
  }
}
