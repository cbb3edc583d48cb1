import blockcore { assemble, move }

fn main() {
  program = assemble([
    :jump(3),
    :add_constant(:r9, :r3, 0),  // The handler, at address 8, notes how many bytes are left.
    :resume,
    :enable_interrupts,
    :set(:r1, 5000),
    :set(:r2, 1000),
    :set(:r3, 3000),
    move(to: :r1, from: :r2, count: :r3),
    :halt,
  ])

  outcome = blockcore.run(program, interrupt_times: [205], memory_size: 8192, until: 1_000_000)
  machine = outcome.machine

  // Prints "halted after 6012 cycles, interrupted with 2900 bytes left".
  Console.print(
    "{outcome.stop} after {machine.cycles} cycles, interrupted with {machine.cpu.get(:r9)} bytes left"
  )
}
