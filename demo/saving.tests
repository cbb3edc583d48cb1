import blockcore { OutOfRange }
import system { FakeLog, FakeStdout }

test "the example prints what it says" {
  var stdout = FakeStdout.new()
  code = with Console = edit stdout, Log = FakeLog.new() { main() }
  expect code == 0
  expect stdout.out.utf8_lossy().lines()
    == ["cycle 2000: can't write the byte at 0x00001770, with [9000] waiting"]
}

fn with_region(address: Int, size: Int, access: Int) -> Save {
  Save { ..take_apart(Machine.new([], 16)), regions: [(address, size, access)] }
}

test "a damaged region is refused" {
  save = each(
    with_region(each(-1, 1 << 32), 1, 0),
    with_region(0, each(-1, Int.max_value()), 0),
    with_region(0, 1, each(-1, 3)),
  )

  expect put_together(save) fails DamagedMemory {}
  expect put_together(with_region(15, 2, 0)) fails OutOfRange { .. }
}

fn with_guard(page: Int, guard: Int) -> Save {
  Save { ..take_apart(Machine.new([], 16)), guards: [(page, guard)] }
}

test "a damaged guard is refused" {
  save = each(with_guard(each(-1, 1 << 32), 0), with_guard(0, each(-1, 3)))
  expect put_together(save) fails DamagedMemory {}
  expect put_together(with_guard(16, 0)) fails OutOfRange { .. }
}
