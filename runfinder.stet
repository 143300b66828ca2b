// Finds the runs of equal answers along a list, while probing few of its items.

pub module

import ./report

pub type Outcome<Answer> = report.Outcome<Answer>
pub type Report<Answer> = report.Report<Answer>
pub type Run<Answer> = report.Run<Answer>
pub type Boundary<Answer> = report.Boundary<Answer>
pub type Zone = report.Zone
pub type Doubt = report.Doubt
pub type BrokenPromise = report.BrokenPromise
