// A generic function is proved only for the types and closures that it's given. This file gives
// find_runs a probe that may answer anything or fail, and a cost that may differ for each item.
import ./runfinder { Budget, Known, Outcome, Report, find_runs }

pub data Build { id: Int, minutes: Size }
pub data Offline {}

pub port Tester {
  try_build(build: Build) -> Outcome<Text> fails Offline
}

pub fn search_builds(
  builds: [Build],
  edit known: Known<Build, Text>,
  budget: Budget,
) -> Report<Text> {
  find_runs(builds, edit known, build => Tester.try_build(build), budget, build => build.minutes)
}
