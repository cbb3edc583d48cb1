// Checks that a long sleep costs no more than a short one.

import blockcore { Cycle, Instruction, Machine, assemble }
import ./timing { check_time }

const sleeps = 1_000_000

// Counts the interrupts in r9, and sleeps between them.
const idling: List<Instruction> = [
  :jump(3),
  :add_constant(:r9, :r9, 1),
  :resume,
  :enable_interrupts,
  :wait,
  :jump(-1),
  :halt,
]

fn check_sleeps(spacing: Cycle) {
  var machine = Machine.new(assemble(idling), 4096)
  for tick in 1..=sleeps { machine.interrupt_at(tick * spacing) }

  check_time("a million sleeps, {spacing.with_commas()} cycles apart", 2s, () => {
    if machine.run() != :asleep or machine.cpu.pc != 40 {
      panic("it didn't end asleep after the wait")
    }
  })

  if machine.cycles != sleeps * spacing + 8 or machine.cpu.get(:r9) != sleeps {
    panic("the counts are wrong")
  }
}

fn main() {
  for spacing in [10, 1_000_000, 1_000_000_000_000] { check_sleeps(spacing) }
}
