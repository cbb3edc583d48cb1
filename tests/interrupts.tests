import blockcore { Instruction, Machine, assemble }

// The handler counts its calls in r14, in 2 cycles. The rest begins at address 24, on cycle 1.
fn with_handler(rest: [Instruction]) -> List<u8> {
  assemble([:jump(3), :add_constant(:r14, :r14, 1), :resume]) + assemble(rest)
}

const two_loads: List<Instruction> = [
  :enable_interrupts,         // Cycle 1, at address 24.
  :load(:byte, :r1, :r0, 0),  // Cycles 2 and 3.
  :load(:byte, :r1, :r0, 0),  // Cycles 4 and 5.
  :halt,
]

test "an interrupt waits until it's enabled and the current step is over" {
  (time, address) = each((0, 32), (2, 32), (3, 40), (4, 40), (5, 48), (6, 48))
  outcome = blockcore.run(with_handler(two_loads), [time], 64, until: 1000)
  expect outcome.stop == :halted and outcome.machine.cpu.resume_pc == address
  expect outcome.machine.cycles == 6 + 4 + 2
}

test "interrupts that pile up are each taken, whatever order they were given in" {
  outcome = blockcore.run(with_handler(two_loads), [9, 3, 3, 0, 3], 64, until: 1000)
  expect outcome.machine.interrupts_taken == 5 and outcome.machine.cpu.get(:r14) == 5
  expect outcome.machine.cycles == 6 + 5 * (4 + 2)
}

test "an interrupt after the halt isn't taken" {
  outcome = blockcore.run(with_handler(two_loads), [7, Int.max_value()], 64, until: 1000)
  expect outcome.stop == :halted and outcome.machine.interrupts_taken == 0
}

test "an interrupt that's due comes before a fault, and a later one stays waiting" {
  program = assemble([
    :jump(3),
    :add_constant(:r9, :r9, 1),
    :resume,
    :enable_interrupts,
    :load(:byte, :r1, :r0, 512),
  ])

  outcome = blockcore.run(program, [2, 9], 512, until: 1000)
  machine = outcome.machine
  expect outcome.stop == :faulted(:protected(:read, 512)) and machine.cycles == 8
  expect machine.cpu.pc == 32 and machine.cpu.get(:r9) == 1
  expect machine.interrupts_taken == 1 and machine.waiting_times() == [9]
}

test "an interrupt is kept while they're disabled" {
  program = with_handler([:enable_interrupts, :disable_interrupts, :jump(0)])
  var machine = blockcore.run(program, [3], 64, until: 100).machine
  expect machine.interrupts_taken == 0 and machine.cycles == 100
  machine.cpu.interrupts_enabled = true
  expect machine.run(until: 200) == :paused and machine.interrupts_taken == 1
}

test "a handler can resume somewhere else" {
  program = assemble([
    :jump(3),
    :swap_resume(:r9),
    :resume,
    :set(:r9, 48),
    :enable_interrupts,
    :jump(0),
    :halt,
  ])

  outcome = blockcore.run(program, [50], 64, until: 1000)
  expect outcome.stop == :halted and outcome.machine.cycles == 56
  expect outcome.machine.cpu.get(:r9) == 40
}
