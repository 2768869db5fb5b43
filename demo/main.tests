import system { FakeLog, FakeStdout }

test "the demo prints what README.md shows" {
  var stdout = FakeStdout.new()
  code = with Console = edit stdout, Log = FakeLog.new() { main() }
  expect code == 0
  expect stdout.out.utf8_lossy().lines() == [
    "With every reading:",
    "  Mill Creek: 6.6 ± 2.1 mm",
    "  Dry Wash: 12.0 ± 1.4 mm",
    "  gauges used: [0, 1, 2, 3, 4, 5, 6, 8, 9, 10, 11]",
    "  gauge 5 read 0.0 mm, where the others predict 10.7 mm",
    "Without suspects:",
    "  Mill Creek: 10.5 ± 0.3 mm",
    "  Dry Wash: 12.2 ± 0.3 mm",
    "  gauges used: [0, 1, 2, 3, 4, 6, 8, 9, 10, 11]",
    "  gauge 5 read 0.0 mm, where the others predict 10.7 mm",
  ]
}
