import system { FakeLog, FakeStdout }

test "the demo finds, widens, stops and runs out" {
  var stdout = FakeStdout.new()
  code = with Console = edit stdout, Log = FakeLog.new() { main() }
  expect code == 0
  expect stdout.out.utf8_lossy()
      .lines()
      .filter(line => line.contains(" in ") and not line.starts_with("With"))
    == [
      "milk in Leeds: 100p, from 2 prices for product milk, town Leeds",
      "yogurt in York: 110p, from 3 prices for category dairy, region North",
      "milk in Bath: no estimate (prices are under review)",
      "milk in Leeds: not enough evidence",
    ]
}
