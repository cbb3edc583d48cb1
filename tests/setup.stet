// What the worked examples start from. This isn't a .tests file, so that bench/ can import it too.

import blockcore { Block, Direction, Instruction, Machine, MemorySize, Operation, assemble }

pub fn machine_for(program: [Instruction], memory_size: MemorySize = 256) -> Machine {
  Machine.new(assemble(program), memory_size)
}

// Its pointer is r1, its operand r2 and its count r3.
pub fn block_on_r1_to_r3(operation: Operation, direction: Direction) -> Instruction {
  :block(Block { operation, direction, pointer: :r1, operand: :r2, count: :r3 })
}
