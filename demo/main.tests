import system { FakeLog, FakeStdout }

test "the demo draws every expression that isn't banned" {
  var stdout = FakeStdout.new()
  code = with Console = edit stdout, Log = FakeLog.new() { main() }
  expect code == 0

  // An operand is one of 3 + 3 * 3 * 3 = 30, so there are 3 + 2 * 30 * 30 expressions.
  expect stdout.out.ends_with("Drew all 1803 other expressions, which add up to 23/24.\n")
}
