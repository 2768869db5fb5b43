import system { FakeLog, FakeStdout }

test "the report's demo prints what README.md shows" {
  var stdout = FakeStdout.new()
  code = with Console = edit stdout, Log = FakeLog.new() { main() }
  expect code == 0
  expect stdout.out.utf8_lossy().lines() == [
    "Mill Creek",
    "  total: at least 38.1 ± 4.1 mm from hour 0, with hours [3] blank",
    "  wettest 2 hours: 30.5 ± 3.3 mm from hour 0",
    "Dry Wash",
    "  total: at least 43.1 ± 2.9 mm from hour 0, with hours [3] blank",
    "  wettest 2 hours: 34.0 ± 2.4 mm from hour 1",
    "Gauge 5 is clogged: it read 0.0 mm, where 41.1 mm was expected",
  ]
}
