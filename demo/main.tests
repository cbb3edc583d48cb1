import system { FakeLog, FakeStdout }

// The move starts on cycle 6. A byte takes 2 cycles, and an interrupt 8 with its handler.
test "the demo's counts and cycles are those worked out by hand" {
  var stdout = FakeStdout.new()
  code = with Console = edit stdout, Log = FakeLog.new() { main() }
  expect code == 0
  expect stdout.out.utf8_lossy().lines() == [
    "cycle 1800030: can't write the byte at 0x002dbba0, with 148576 bytes left",
    "interrupt 1 came with 1048079 bytes left",
    "interrupt 2 came with 798582 bytes left",
    "interrupt 3 came with 298587 bytes left",
    "cycle 4194339: halted, and the copy is exact",
  ]
}
