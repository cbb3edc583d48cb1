import system { FakeLog, FakeStdout }

test "the example prints what it says" {
  var stdout = FakeStdout.new()
  code = with Console = edit stdout, Log = FakeLog.new() { main() }
  expect code == 0
  expect stdout.out.utf8_lossy().lines()
    == ["halted after paging in 5 pages, with 20480 bytes cleared"]
}

test "the pager halts on a fault that no page would mend" {
  bad = Instruction.load(:word, :r1, :r0, each(5001, 65_536))
  var machine = Machine.new(assemble([bad]) + assemble(pager), 65_536)
  machine.cpu.fault.handler = 8
  expect machine.run(until: 100) == :halted and machine.cpu.get(:r15) == 0
}
