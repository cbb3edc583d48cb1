import system { FakeLog, FakeStdout }

test "the example prints what it says" {
  var stdout = FakeStdout.new()
  code = with Console = edit stdout, Log = FakeLog.new() { main() }
  expect code == 0
  expect stdout.out.utf8_lossy().lines()
    == ["halted after 6012 cycles, interrupted with 2900 bytes left"]
}
