import system { FakeLog, FakeStdout }

test "only the service that slows down gets a warning" {
  var stdout = FakeStdout.new()
  code = with Console = edit stdout, Log = FakeLog.new() { main() }
  expect code == 0

  printed = stdout.out.utf8_lossy()
  (search, checkout) = printed.cut_text("checkout")
  expect search.contains("p50 is about 20.0 ms") and not search.contains("warning")
  expect checkout is some(report) and report.contains("p50 is too low")
}
