import system { FakeLog, FakeStdout }

test "the demo shows fractions, balanced load and a resize" {
  var stdout = FakeStdout.new()
  code = with Console = edit stdout, Log = FakeLog.new() { main() }
  expect code == 0

  lines = stdout.out.utf8_lossy().lines().map(line => "{line}")
  expect lines.has("client 0: ash 10/16, birch 5/16, cedar 1/16")
  expect lines.has("ash, of weight 2, gets 20/80")
  expect lines.has(`client 1 opens ["elm"] and closes ["ash"]`)
}
