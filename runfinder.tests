import ./tests/helpers/examples { priced_days }
import ./tests/helpers/scene { Scene, numbers }

test "an empty list needs no probes" {
  var scene = Scene(0, [])
  expect scene.search().runs.is_empty() and scene.asked.is_empty()
}

test "a single item is probed once" {
  var scene = Scene(1, [])
  expect scene.search().runs == [Run { first: 0, last: 0, answer: 0 }] and scene.asked == [0]
}

test "ends that agree settle the whole list" {
  var scene = Scene(1000, [])
  expect scene.search().runs == [Run { first: 0, last: 999, answer: 0 }]
  expect scene.asked == [0, 999]
}

test "one change among 257 items takes the ends and eight more probes" {
  for change in 1..257 {
    var scene = Scene(257, [change])
    expect scene.search().boundaries
      == [Boundary { from: 0, to: 1, before: change - 1, after: change, is_exact: true }]

    expect scene.asked.size == 10
  }
}

test "a run of a single item is found" {
  var scene = Scene(1000, [300, 301, 800])
  expect scene.search().runs.map(run => (run.first, run.last))
    == [(0, 299), (300, 300), (301, 799), (800, 999)]
}

test "the search stops as soon as an answer returns, and keeps what it learned" {
  var scene = Scene(101, [10, 60])
  scene.truth[25] = :answer(2)
  expect scene.search() fails BrokenPromise { earlier: 25, between: 50, later: 100 }
  expect scene.asked == [0, 100, 50, 25] and scene.known.size == 4

  expect scene.search() fails BrokenPromise { earlier: 25, between: 50, later: 100 }
  expect scene.asked.size == 4
}

test "an item that's listed twice is probed once" {
  var known = Known<Text, Int>(), asked = List<Text>()
  items: List<Text> = ["ox", "ox", "ox", "yak", "yak"]
  found = find_runs(items, edit known, item => {
    asked.push(item)
    :answer(item.size)
  })

  expect asked == ["ox", "yak"]
  expect found.boundaries == [Boundary { from: 2, to: 3, before: 2, after: 3, is_exact: true }]
}

test "a break that shows at an item's second position stops the search at once" {
  var scene = Scene(100, numbers(1, 10).map(n => n * 10))
  scene.items.insert(70, 25)
  expect scene.search() fails BrokenPromise { earlier: 25, between: 50, later: 70 }
  expect scene.asked == [0, 99, 50, 25]
}

test "an item's two positions are the ends of a run, unless another answer is known between them" {
  var scene = Scene(100, numbers(1, 10).map(n => n * 10))
  scene.items.insert(3, 99)
  expect scene.search().runs.map(run => (run.first, run.last)) == [(0, 2), (3, 100)]
  expect scene.asked == [0, 99, 1, 2]

  scene = Scene { ..scene, known: Map.of_pairs([(49, scene.truth[49])]), asked: [] }
  expect scene.search() fails BrokenPromise { earlier: 3, between: 50, later: 100 }
  expect scene.asked == [0, 99]
}

test "what an item's second position settles isn't probed" {
  var scene = Scene(100, [41])
  scene.items.insert(41, 0)
  expect scene.search().is_finished() and scene.asked.filter(item => item < 41) == [0]
}

test "a budget of nothing only reports what's known" {
  var scene = Scene(10, [5])
  expect scene.search(:probes(0)).zones == [Zone { first: 0, last: 9, doubt: :unfinished }]
  expect scene.asked.is_empty()
}

test "an untestable item uses up a probe" {
  var scene = Scene(10, [])
  scene.make_untestable(0, 10)
  expect not scene.search(:probes(9)).is_finished() and scene.asked.size == 9
}

test "an end that's too dear is left until a budget can afford it" {
  var scene = Scene(100, [])
  scene.costs[0] = 50
  scene.costs[99] = 50
  expect scene.search(:cost(49)).runs == [Run { first: 1, last: 98, answer: 0 }]
  expect scene.asked == [1, 98]

  expect scene.search(:cost(99)).zones == [Zone { first: 99, last: 99, doubt: :unfinished }]
  expect scene.search(:cost(50)).is_finished()
}

test "a budget that can only afford a weekend is spent on one" {
  var scene = priced_days(2004, 10)
  found = scene.search(:cost(15))
  expect scene.asked == [5] and found.runs.is_empty()
  expect found.zones == [Zone { first: 0, last: 3649, doubt: :unfinished }]
}
