import blockcore { Instruction, Machine, assemble, move }

// This is README.md's first example. Its move starts on cycle 5.
const program: List<Instruction> = [
  :jump(3),
  :add_constant(:r9, :r3, 0),
  :resume,
  :enable_interrupts,
  :set(:r1, 5000),
  :set(:r2, 1000),
  :set(:r3, 3000),
  move(to: :r1, from: :r2, count: :r3),
  :halt,
]

fn with_four_interrupts() -> Machine {
  var machine = Machine.new(assemble(program), 8192)
  for time in [9000, 205, 3000, 205] { machine.interrupt_at(time) }
  machine
}

test "the waiting times are in order, with those that are repeated or overdue" {
  var machine = with_four_interrupts()
  expect machine.run(until: 100) == :paused and machine.cycles == 101
  expect machine.waiting_times() == [205, 205, 3000, 9000]

  expect machine.run(until: 209) == :paused and machine.cycles == 209
  expect machine.cpu.pc == 8 and not machine.cpu.interrupts_enabled
  expect machine.interrupts_taken == 1 and machine.waiting_times() == [205, 3000, 9000]
}
