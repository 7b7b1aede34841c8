import system { FakeLog, FakeStdout }

test "the demo recovers the hidden table, and then finds the miscopied example" {
  var stdout = FakeStdout.new()
  code = with Console = edit stdout, Log = FakeLog.new() { main() }
  printed = stdout.out.utf8_lossy()
  expect code == 0
  expect printed.contains("left  &\nleft  + -\nleft  *\nright ^\n")
  expect printed.contains("is ((1 - (2 ^ (3 ^ 4))) + 5)\n")
  expect printed.contains("  10: (a & b) ^ c\n")
}
