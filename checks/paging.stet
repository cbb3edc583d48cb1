// Checks that guards stay quick at the largest sizes. It needs a little over 4 GiB of memory.

import blockcore { Instruction, Machine, assemble, pad, page_size, search }
import ./timing { check_time }

fn run_in_time(edit machine: Machine, what: Str, limit: Duration) {
  check_time(what, limit, () => {
    if machine.run() != :halted { panic("{what} didn't halt") }
  })
}

// Shuts every page but the first, and pads them all. The handler opens each and counts it.
const padding: List<Instruction> = [
  :jump(7),
  :add_constant(:r9, :r3, 0),
  :resume,
  :fault_info(:r10, :r11),
  :add_constant(:r12, :r12, 1),
  :guard(:r11, :r13),
  :retry,
  :on_fault(:r14),
  :guard(:r4, :r5),
  :add_constant(:r4, :r4, 4096),
  :branch(:below, :r4, :r6, -2),
  pad(:r1, :r2, :r3),
  :halt,
]

fn check_padding(size: Int, cycles: Int, faults: u32, limit: Duration) {
  var machine = Machine.new(assemble(padding), size)
  machine.cpu.registers[1..7].copy_from([4096, 7, u32(size - 4096), 4096, 0, u32.wrap(size)])
  machine.cpu.registers[13..15].copy_from([2, 24])

  // A full memory's end wraps to 0, which no address is below.
  if size == 1 << 32 {
    machine.memory.write(80, assemble([:branch(:not_equal, :r4, :r6, -2)]))
  }

  run_in_time(edit machine, "paging in {size >> 30} GiB", limit)
  if machine.cycles != cycles or machine.cpu.get(:r12) != faults { panic("the counts are wrong") }
  if machine.memory.bytes()[4096..].any(byte => byte != 7) { panic("a byte wasn't padded") }
}

// Each search has the largest count, and finds its byte at once. Neither it nor the guard before it
// may take time for the million open pages that lie ahead.
fn check_short_searches() {
  program = assemble([
    :guard(:r3, :r0),
    search(:r1, :r2, :r3),
    :add_constant(:r4, :r4, -1),
    :branch(:not_equal, :r4, :r0, -3),
    :halt,
  ])

  var machine = Machine.new(program, 1 << 32)
  machine.cpu.registers[1..5].copy_from([0, program[0], 0xffff_ffff, 1_000_000])
  run_in_time(edit machine, "a million guards and searches", 3s)
  if machine.memory.first_refused(5, 1 << 56, :read) != u32((1 << 32) - page_size) {
    panic("the last page wasn't refused")
  }
}

fn main() {
  check_padding(1 << 30, cycles: 1_076_621_304, faults: 262_143, limit: 5s)
  check_padding(1 << 32, cycles: 3 + 1_048_575 * (3 + 8 + 4096), faults: 1_048_575, limit: 30s)
  check_short_searches()
}
