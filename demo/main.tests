import system { FakeLog, FakeStdout }

test "a cold metal has two thirds of an electron, and the effort goes to the cliff" {
  var stdout = FakeStdout.new()
  code = with Console = edit stdout, Log = FakeLog.new() { main() }
  lines = stdout.out.utf8_lossy().lines().map(line => Text(line))
  expect code == 0 and lines[0].starts_with("5000 of 5000 converged")
  expect lines[3].starts_with("0.00001  0.6666666667")
  expect lines[3].find('#') == lines[3].size - 2 - columns / 2
}
