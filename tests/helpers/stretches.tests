// Makes lists from a test's parameters, so that one which fails can be shrunk.
import runfinder { Outcome, Report }
import ./scene { Scene }

pub type Small = Int where 0 <= it <= 5

// Some consecutive items that are alike.
pub type Stretch { extra_items: Small, changes_answer: Bool, is_untestable: Bool, cost: Small }

// The right answer is there even if a probe can't get it.
pub data Build { answer: Int, is_untestable: Bool, cost: Size = 1 }

pub fn builds_of(stretches: [Stretch]) -> List<Build> {
  var builds = List<Build>(), answer = 0
  for stretch in stretches {
    if stretch.changes_answer { answer += 1 }
    build = Build {
      answer,
      is_untestable: stretch.is_untestable,
      cost: stretch.cost * stretch.cost,
    }

    builds.grow_by(1 + stretch.extra_items, build)
  }

  builds
}

// Each item is the index of its build.
pub fn scene_of(builds: [Build]) -> Scene {
  truth = builds.map(build => if build.is_untestable {
    Outcome<Int>.untestable
  } else {
    :answer(build.answer)
  })

  Scene { ..Scene.of(truth), costs: builds.map(build => build.cost) }
}

pub fn expect_truthful(report: Report<Int>, builds: [Build], asked: [Int]) {
  for at, build in builds {
    runs = report.runs.filter(run => run.first <= at <= run.last)
    expect runs.size + report.zones.count(zone => zone.first <= at <= zone.last) == 1
    expect runs.all(run => run.answer == build.answer)
  }

  expect report.boundaries.size == max(report.runs.size - 1, 0)
  for boundary in report.boundaries {
    expect asked.has(boundary.before) and builds[boundary.before].answer == boundary.from
    expect asked.has(boundary.after) and builds[boundary.after].answer == boundary.to
    expect boundary.from != boundary.to
    expect boundary.is_exact == (boundary.after == boundary.before + 1)
  }

  for i in 1..report.zones.size { expect report.zones[i - 1].last + 1 < report.zones[i].first }

  for zone in report.zones {
    items = List.filled_by(zone.last - zone.first + 1, i => zone.first + i)
    expect items.all(at => builds[at].is_untestable or not asked.has(at))
    expect (zone.doubt is :untestable) == items.all(at => asked.has(at))
  }
}
