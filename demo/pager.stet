import blockcore { Instruction, Machine, assemble, move, pad }

// The task leaves it r10 and up, so it has no registers to put back. Both keep 0 in r0.
const pager: List<Instruction> = [
  :fault_info(:r10, :r11),
  :set(:r12, 4),
  :branch(:not_below, :r10, :r12, 10),  // Give up on a misaligned or illegal instruction,
  :set(:r12, 65_536),
  :branch(:not_below, :r11, :r12, 8),  // or on a pointer past the end of the memory.
  :set(:r12, 0xffff_f000),
  :compute(:bit_and, :r11, :r11, :r12),
  :set(:r12, 4096),
  :guard(:r11, :r12),                      // Open the page, since anything above 1 is read-write,
  pad(to: :r11, value: :r0, count: :r12),  // clear it,
  :add_constant(:r15, :r15, 1),            // and count it.
  :retry,
  :halt,
]

const task: List<Instruction> = [
  :set(:r1, 8),
  :on_fault(:r1),
  :set(:r1, 61_440),
  :guard(:r1, :r0),  // Shut every page but the first.
  :add_constant(:r1, :r1, -4096),
  :branch(:not_equal, :r1, :r0, -2),
  :set(:r1, 30_000),
  :set(:r2, 8000),
  :set(:r3, 5000),
  move(to: :r1, from: :r2, count: :r3),
  :halt,
]

fn with_pager(instructions: [Instruction]) -> Machine {
  program = assemble([:jump(i32(1 + pager.size))]) + assemble(pager) + assemble(instructions)
  var machine = Machine.new(program, 65_536)
  machine.memory.bytes()[4096..].fill(0xff)  // What an earlier program left behind.
  machine
}

fn main() {
  var machine = with_pager(task)
  stop = machine.run()

  // Prints "halted after paging in 5 pages, with 20480 bytes cleared".
  cleared = machine.memory.bytes()[4096..].count(byte => byte == 0)
  Console.print(
    "{stop} after paging in {machine.cpu.get(:r15)} pages, with {cleared} bytes cleared"
  )
}
