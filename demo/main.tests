import system { FakeLog, FakeStdout }

test "the demo finds five vaults, one of them without a door, and both hot spots" {
  var stdout = FakeStdout.new()
  code = with Console = edit stdout, Log = FakeLog.new() { main() }
  output = stdout.out.utf8_lossy()
  expect code == 0
  expect output.count("0 wrong") == 4 and output.contains("(10, 1) turned_180, 1 wrong")
  expect output.contains("X.$#")
  expect output.ends_with("(0, 0) upright, correlation 1\n(4, 0) turned_180, correlation 1\n")
}
