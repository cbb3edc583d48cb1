// Follows one instruction as it moves a megabyte, through three interrupts and a fault.

import blockcore { Instruction, Machine, assemble, compare, move }

const megabyte = 1 << 20
const log = 0x1000
const source = 0x10_0000
const destination = 0x20_0000

const program: List<Instruction> = [
  :jump(4),

  // The handler writes down how many bytes the move has left, at the address in r10.
  :store(:word, :r3, :r10, 0),
  :add_constant(:r10, :r10, 4),
  :resume,

  :set(:r10, log),
  :enable_interrupts,
  :set(:r1, destination),
  :set(:r2, source),
  :set(:r3, megabyte),
  move(to: :r1, from: :r2, count: :r3),

  // The count ends at 0 only if the copy is the same as the source.
  :set(:r1, destination),
  :set(:r2, source),
  :set(:r3, megabyte),
  compare(left: :r1, right: :r2, count: :r3),
  :halt,
]

fn main() {
  var machine = Machine.new(assemble(program), memory_size: 3 * megabyte)
  machine.memory.write(source, List.filled_by(megabyte, i => u8(i % 251)))
  machine.memory.protect(destination + 900_000, 4096, :read_only)
  for time in [1000, 500_001, 1_500_000] { machine.interrupt_at(time) }

  while machine.run() is :faulted(fault) {
    Console.print("cycle {machine.cycles}: {fault}, with {machine.cpu.get(:r3)} bytes left")
    :protected(_, address) = fault else fail fault
    machine.memory.protect(address, 4096, :read_write)
  }

  for i in 0..machine.interrupts_taken {
    left = machine.memory.bytes().load_le32(log + 4 * i)
    Console.print("interrupt {i + 1} came with {left} bytes left")
  }

  verdict = if machine.cpu.get(:r3) == 0 { "exact" } else { "wrong" }
  Console.print("cycle {machine.cycles}: halted, and the copy is {verdict}")
}
