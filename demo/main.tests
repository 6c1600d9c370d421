import system { FakeLog, FakeStdout }

test "the ring ends up closed, with two faces for each point" {
  var stdout = FakeStdout.new()
  code = with Console = edit stdout, Log = FakeLog.new() { main() }
  expect code == 0
  text = stdout.out.utf8_lossy()
  expect text.lines().count(line => line.starts_with("v ")) == 5000
  expect text.lines().count(line => line.starts_with("f ")) == 10_000
}
