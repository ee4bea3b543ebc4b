import system { FakeLog, FakeStdout }

test "both motors play the warning, with its gap silent" {
  var stdout = FakeStdout.new()
  code = with Console = edit stdout, Log = FakeLog.new() { main() }
  output = stdout.out.utf8_lossy()
  expect code == 0
  expect output.count("1 × warning: played") == 2
  expect output.count("████████_______████████") == 2
}
