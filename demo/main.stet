// Finds which of 2,000 nightly builds changed how a page is drawn. Building one takes 20 minutes,
// but every 50th is cached, and a few don't compile. There are three hours to spend each night, so
// the answers are saved as JSON in between.
import json { Json }
import runfinder { Known, Outcome, Report, find_runs }

data Saved is Json { known: Known<Int, Text> }

// This stands in for the slow check.
table draw_page(build: Int) -> Outcome<Text> {
  ..=612      => :answer("crisp")
  613..=1388  => :answer("blurry")
  1389..=1392 => :untestable
  else        => :answer("blank")
}

fn minutes_to_check(build: Int) -> Size {
  if build % 50 == 0 { 1 } else { 20 }
}

fn print_report(report: Report<Text>, builds: [Int]) {
  for run in report.runs {
    Console.print("  {builds[run.first]} to {builds[run.last]}: {run.answer}")
  }

  for zone in report.zones {
    Console.print("  {builds[zone.first]} to {builds[zone.last]} are uncertain: {zone.doubt.name}")
  }

  for boundary in report.boundaries {
    if boundary.is_exact {
      Console.print("  Build {builds[boundary.after]} made it {boundary.to}")
    }
  }
}

fn main() {
  builds = List.filled_by(2000, at => at + 1)
  var file = json.encode(Saved { known: Map() }), night = 1
  loop {
    var saved = json.decode<Saved>(file)
    report = find_runs(builds, edit saved.known, draw_page, :cost(180), minutes_to_check)
    file = json.encode(saved)

    Console.print("Night {night}, with {saved.known.size} builds probed so far")
    print_report(report, builds)
    if report.is_finished() { return }
    night += 1
  }
}
