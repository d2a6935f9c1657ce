import system { FakeLog, FakeStdout }

test "the demo finds its three slow customers, and accuses nobody else" {
  set_time_limit(120s)
  var stdout = FakeStdout.new()
  code = with Console = edit stdout, Log = FakeLog.new() { main() }
  expect code == 0

  (_, after) = stdout.out.utf8_lossy().cut_text("Certainly over 500 ms: 3\n")
  names = (try after).lines().first_items(3).map(line => Text(line.trim().cut(':').0))
  expect names == ["customer-3", "newcomer", "customer-40"]
}
