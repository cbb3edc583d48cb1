// A check that's one byte short only shows when that very byte is protected, which random programs
// seldom arrange. So these protect one byte at each edge of what an instruction uses.

import blockcore { Access, Direction, Instruction, Machine, Operation, Width, assemble }
import ./pair { Pair }
import ./setup { block_on_r1_to_r3 }

const memory_size = 16_384

test "translate faults on the last entry of its table" {
  var machine = Machine.new(assemble([blockcore.translate(:r1, :r2, :r3), :halt]), memory_size)
  machine.cpu.registers[1..4].copy_from([5000, 9000, 1])
  machine.memory.write(5000, [255])
  machine.memory.write(9255, [42])
  machine.memory.protect(9255, 1, :no_access)
  expect machine.run() == :faulted(:protected(:read, 9255)) and machine.cycles == 0
  expect machine.memory.bytes()[5000] == 255 and machine.cpu.registers[1..4] == [5000, 9000, 1]
}

// A program that sets r1 to r3 and runs one instruction, in a memory that's full of one byte.
fn pair_for(instruction: Instruction, registers: [Int; 3], filler: u8) -> Pair {
  var image = assemble([
    :set(:r1, u32(registers[0])),
    :set(:r2, u32(registers[1])),
    :set(:r3, u32(registers[2])),
    instruction,
    :halt,
  ])

  image.grow_to(memory_size, filler)
  Pair.new(image)
}

// Runs the program with the byte at an edge protected or guarded, and then each of its neighbors.
fn try_around(start: Pair, edge: Int) {
  for address in edge - 1..=edge + 1 {
    for access in [Access.no_access, :read_only] {
      var pair = copy start
      pair.protect(address, 1, access)
      expect pair.run(100_000) != :paused

      pair = copy start
      pair.set_guard(address, access)
      expect pair.run(100_000) != :paused
    }
  }
}

// A size of 97 takes one of the blocks just a byte into another page.
test "a block sees a protected byte at either end, and none beyond" {
  (operation, direction, size) = (each(Operation.all), each(Direction.all), each(1, 97, 128, 300))
  block = block_on_r1_to_r3(operation, direction)
  last = if direction == :forward { size - 1 } else { 1 - size }
  for (pointer, operand) in [(4000, 8287), (8287, 4000)] {
    start = pair_for(block, [pointer, operand, size], 7)
    for edge in [pointer, pointer + last, operand, operand + last] { try_around(start, edge) }
  }
}

// The table is inside a page, or has just its last or its first entry in another.
test "translate sees a protected entry at either end of its table, and none beyond" {
  (direction, table_start, byte) = (each(Direction.all), each(9000, 7937, 8191), each(0, 255))
  instruction = blockcore.translate(:r1, :r2, :r3, direction)
  try_around(pair_for(instruction, [5000, table_start, each(1, 300)], u8(byte)), table_start + byte)
}

test "a load, a store and a fetch see each of their own bytes, and none beyond" {
  (width, address) = (each(Width.all), each(4092, 4096, 5000))
  instruction = each(Instruction.load(width, :r2, :r1, 0), :store(width, :r2, :r1, 0))
  start = pair_for(instruction, [address, 0x0102_0304, 0], 7)
  for edge in [address, address + 3, 24, 28, 31] { try_around(start, edge) }
}

// The code is far from both ends of the memory, so that the tight loop is offered the block.
test "a block sees that it has just reached its own instruction" {
  (operation, direction) = (each(Operation.move, :pad, :translate), each(Direction.all))
  block = block_on_r1_to_r3(operation, direction)
  for last in 999..=1008 {
    pointer = if direction == :forward { last - 19 } else { last + 19 }
    var image = copy pair_for(:jump((1000 - 24) / 8), [pointer, 2007, 20], 0xd7).model.bytes
    image[1000..1016].copy_from(assemble([block, :halt]))
    var pair = Pair.new(image)
    expect pair.run(1000) != :paused
  }
}
