import blockcore { Instruction, Machine, assemble, move, pad }

// The task leaves it r10 and up, so it has no registers to put back. Both keep 0 in r0.
// r14 has a bit for each page that's been cleared, and r15 counts them.
const pager: List<Instruction> = [
  :fault_info(:r10, :r11),
  :set(:r12, 4),
  :branch(:not_below, :r10, :r12, 17),  // Give up on a misaligned or illegal instruction,
  :set(:r12, 65_536),
  :branch(:not_below, :r11, :r12, 15),  // on a pointer past the end of the memory,
  :set(:r12, 12),
  :compute(:shift_right, :r10, :r11, :r12),
  :branch(:equal, :r10, :r0, 12),  // on the first page,
  :set(:r13, 1),
  :compute(:shift_left, :r13, :r13, :r10),
  :compute(:bit_and, :r11, :r13, :r14),
  :branch(:not_equal, :r11, :r0, 8),    // or on one that's been cleared already.
  :compute(:bit_or, :r14, :r14, :r13),  // Otherwise mark the page,
  :compute(:shift_left, :r11, :r10, :r12),
  :set(:r12, 4096),
  :guard(:r11, :r12),                      // open it, since anything above 1 is read-write,
  pad(to: :r11, value: :r0, count: :r12),  // clear it,
  :add_constant(:r15, :r15, 1),            // and count it.
  :retry,
  :halt,
]

const task: List<Instruction> = [
  :set(:r1, 16),
  :on_fault(:r1),
  :set(:r1, 61_440),
  :guard(:r1, :r0),  // Shut every page but the first.
  :add_constant(:r1, :r1, -4096),
  :branch(:not_equal, :r1, :r0, -2),
  :set(:r1, 30_000),
  :set(:r2, 8000),
  :set(:r3, 5000),
  move(to: :r1, from: :r2, count: :r3),
  :halt,
]

fn with_pager(instructions: [Instruction]) -> Machine {
  // An interrupt goes to address 8, where it just returns. The pager follows, at 16.
  program =
    assemble([:jump(i32(2 + pager.size)), :resume]) + assemble(pager) + assemble(instructions)
  var machine = Machine.new(program, 65_536)
  machine.memory.bytes()[4096..].fill(0xff)  // What an earlier program left behind.
  machine
}

fn main() {
  var machine = with_pager(task)
  stop = machine.run()

  // Prints "halted after paging in 5 pages, with 20480 bytes cleared".
  cleared = machine.memory.bytes()[4096..].count(byte => byte == 0)
  Console.print(
    "{stop} after paging in {machine.cpu.get(:r15)} pages, with {cleared} bytes cleared"
  )
}
