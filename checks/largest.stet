// Runs each block instruction over a memory of the full 4 GiB. That's the only size at which a
// pointer can wrap around and go on, and a count of 2^32 - 1 can be used up.

import blockcore { Instruction, Machine, assemble, compare, move, pad, search, translate }

const memory_size = 1 << 32

// The program, its handler and a table are in the middle, so blocks start on one side of them,
// wrap around, and end on the other.
const code: u32 = 0x8000_0000
const table_start: u32 = code + 16
const above: u32 = table_start + 256
const below: u32 = code - 1
const block_size: u32 = 0xffff_ffff - 271

fn check(holds: Bool, what: Str) {
  if not holds { panic("wrong: {what}") }
}

// Runs one instruction to its end, and checks r1 to r3 and the cycles that it took.
fn run(
  edit machine: Machine,
  instruction: Instruction,
  before: [u32; 3],
  after: [u32; 3],
  cycles: Int,
) {
  machine.memory.write(code, assemble([instruction, :halt]))
  machine.cpu.registers[1..4].copy_from(before)
  machine.cpu.pc = code
  start = machine.cycles
  check(machine.run() == :halted, "how {instruction} stopped")
  check(machine.cpu.registers[1..4] == after, "the registers after {instruction}")
  check(machine.cycles - start == cycles, "the cycles of {instruction}")
}

// Whether the block repeats a pattern, going up from its first byte.
fn repeats(machine: Machine, pattern: [u8]) -> Bool {
  bytes = machine.memory.bytes()
  (first, second) = (bytes[above..], bytes[..code])
  period = pattern.size
  first.starts_with(pattern)
    and first[period..] == first[..first.size - period]
    and second[..period] == first[first.size - period..]
    and second[period..] == second[..second.size - period]
}

fn main() {
  var machine = Machine.new([], memory_size)
  machine.memory.write(table_start, List.filled_by(256, i => u8.wrap(i + 1)))
  size = Int(block_size)

  run(
    edit machine,
    pad(:r1, :r2, :r3, :backward),
    [below, 'a', block_size],
    [above - 1, 'a', 0],
    size + 1,
  )
  check(repeats(machine, "a"), "what was padded")

  machine.memory.write(above, "abc")
  run(
    edit machine,
    move(:r1, :r2, :r3),
    [above + 3, above, block_size - 3],
    [code, code - 3, 0],
    2 * (size - 3) + 1,
  )
  check(repeats(machine, "abc"), "what was moved")

  run(
    edit machine,
    translate(:r1, :r2, :r3),
    [above, table_start, block_size],
    [code, table_start, 0],
    3 * size + 1,
  )
  check(repeats(machine, "bcd"), "what was translated")

  machine.memory.write(above, "!")
  run(
    edit machine,
    search(:r1, :r2, :r3, :backward),
    [below, '!', block_size],
    [above, '!', 1],
    size,
  )

  machine.memory.write(above, "b")
  machine.memory.write(below, "!")
  run(
    edit machine,
    compare(:r1, :r2, :r3),
    [above + 3, above, block_size],
    [below, below - 3, 4],
    2 * (size - 3),
  )

  // The rest is run by a restored machine, which takes over the memory without copying it.
  machine = Machine.restore(machine.cpu, take machine.memory, (1 << 62) - 1, 0, [])

  // The largest count, with an interrupt after every million bytes. The handler only resumes.
  machine.memory.write(8, assemble([:resume]))
  machine.cpu.interrupts_enabled = true
  for i in 1..=4000 { machine.interrupt_at(machine.cycles + 2_000_000 * i) }
  run(
    edit machine,
    compare(:r1, :r2, :r3),
    [5, 5, 0xffff_ffff],
    [4, 4, 0],
    2 * 0xffff_ffff + 1 + 4000 * 5,
  )
  check(machine.interrupts_taken == 4000, "the number of interrupts")
}
