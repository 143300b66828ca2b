// Checks lists that have an item more than once.
import runfinder { Boundary, BrokenPromise, Known, find_runs }
import ./helpers/scene { Scene, numbers }
import ./helpers/stretches { Small }

test "an item that's listed twice is probed once" {
  var known = Known<Text, Int>(), asked = List<Text>()
  items: List<Text> = ["ox", "ox", "ox", "yak", "yak"]
  found = find_runs(items, edit known, item => {
    asked.push(item)
    :answer(item.size)
  })

  expect asked == ["ox", "yak"]
  expect found.boundaries == [Boundary { from: 2, to: 3, before: 2, after: 3, is_exact: true }]
}

test "a break that shows at an item's second position stops the search at once" {
  var scene = Scene(100, numbers(1, 10).map(n => n * 10))
  scene.items.insert(70, 25)
  expect scene.search() fails BrokenPromise { earlier: 25, between: 50, later: 70 }
  expect scene.asked == [0, 99, 50, 25]
}

test "an item's two positions are the ends of a run, unless another answer is known between them" {
  var scene = Scene(100, numbers(1, 10).map(n => n * 10))
  scene.items.insert(3, 99)
  expect scene.search().runs.map(run => (run.first, run.last)) == [(0, 2), (3, 100)]
  expect scene.asked == [0, 99, 1, 2]

  scene = Scene { ..scene, known: Map.of_pairs([(49, scene.truth[49])]), asked: [] }
  expect scene.search() fails BrokenPromise { earlier: 3, between: 50, later: 100 }
  expect scene.asked == [0, 99]
}

test "what an item's second position settles isn't probed" {
  var scene = Scene(100, [41])
  scene.items.insert(41, 0)
  expect scene.search().is_finished() and scene.asked.filter(item => item < 41) == [0]
}

test "a list with repeated items is searched to the end" (items: List<Small>, untestable: Small) {
  var known = Known<Int, Int>(), asked = List<Int>()
  report = find_runs(items.map(item => Int(item)), edit known, item => {
    expect not asked.has(item)
    asked.push(item)
    if item == untestable { :untestable } else { :answer(item / 2) }
  }) catch BrokenPromise(broken) {
    expect items[broken.earlier] / 2 == items[broken.later] / 2
    expect items[broken.earlier] / 2 != items[broken.between] / 2
    return
  }

  expect report.is_finished()
}
