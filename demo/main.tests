import system { FakeLog, FakeStdout }

test "the second night resumes from the first night's saved answers" {
  var stdout = FakeStdout.new()
  code = with Console = edit stdout, Log = FakeLog.new() { main() }
  expect code == 0
  expect stdout.out.utf8_lossy().lines() == [
    "Night 1, with 18 builds probed so far",
    "  1 to 612: crisp",
    "  615 to 1387: blurry",
    "  1393 to 2000: blank",
    "  613 to 614 are uncertain: unfinished",
    "  1388 to 1392 are uncertain: unfinished",
    "Night 2, with 24 builds probed so far",
    "  1 to 612: crisp",
    "  613 to 1388: blurry",
    "  1393 to 2000: blank",
    "  1389 to 1392 are uncertain: untestable",
    "  Build 613 made it blurry",
  ]
}
