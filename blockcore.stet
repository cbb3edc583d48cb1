// An invented 32-bit processor whose block instructions can stop partway, for an interrupt or a
// fault, and continue from their registers. README.md is its manual.

pub module

// No program may crash the emulator, so every index and conversion has to be proved.
must only panic explicitly

import ./access
import ./cpu
import ./definition { Ending, Processor }
import ./fault
import ./instructions
import ./machine
import ./memory
import ./queue
import ./regions

pub type Cpu = cpu.Cpu
pub type Cycle = queue.Cycle
pub type Fault = fault.Fault
pub type FaultState = cpu.FaultState
pub type Machine = machine.Machine
pub type RestoreError = machine.RestoreError
pub type Stop = machine.Stop

pub type Access = access.Access
pub type Memory = memory.Memory
pub type MemorySize = memory.MemorySize
pub type OutOfRange = memory.OutOfRange
pub type Region = regions.Region
pub type Use = access.Use

// How many bytes a guard covers.
pub const page_size = memory.page_size

pub type Block = instructions.Block
pub type Condition = instructions.Condition
pub type Direction = instructions.Direction
pub type Instruction = instructions.Instruction
pub type Operation = instructions.Operation
pub type Operator = instructions.Operator
pub type Register = instructions.Register
pub type Width = instructions.Width

// Returns the bytes of a program, eight for each instruction.
pub fn assemble(program: [Instruction]) -> List<u8> { instructions.assemble(program) }

// These make the block instructions. The three registers of each have to differ.

// Copies bytes from one pointer to the other.
pub fn move(
  to: Register,
  from: Register,
  count: Register,
  direction: Direction = :forward,
) -> Instruction {
  require to != from, to != count, from != count
  claim instructions.encode(result) == block_word(0x40, direction, to, from, count)

  :block(Block { operation: :move, direction, pointer: to, operand: from, count })
}

// Fills bytes with the lowest byte of a value.
pub fn pad(
  to: Register,
  value: Register,
  count: Register,
  direction: Direction = :forward,
) -> Instruction {
  require to != value, to != count, value != count
  claim instructions.encode(result) == block_word(0x42, direction, to, value, count)

  :block(Block { operation: :pad, direction, pointer: to, operand: value, count })
}

// Passes over bytes that are equal. If two differ, it ends with the pointers at them and a count
// that isn't 0.
pub fn compare(
  left: Register,
  right: Register,
  count: Register,
  direction: Direction = :forward,
) -> Instruction {
  require left != right, left != count, right != count
  claim instructions.encode(result) == block_word(0x44, direction, left, right, count)

  :block(Block { operation: :compare, direction, pointer: left, operand: right, count })
}

// Looks for the lowest byte of a value. If it's found, the pointer ends at it and the count
// isn't 0.
pub fn search(
  at: Register,
  value: Register,
  count: Register,
  direction: Direction = :forward,
) -> Instruction {
  require at != value, at != count, value != count
  claim instructions.encode(result) == block_word(0x46, direction, at, value, count)

  :block(Block { operation: :search, direction, pointer: at, operand: value, count })
}

// Replaces each byte with the one at that offset from the start of a table.
pub fn translate(
  at: Register,
  table_start: Register,
  count: Register,
  direction: Direction = :forward,
) -> Instruction {
  require at != table_start, at != count, table_start != count
  claim instructions.encode(result) == block_word(0x48, direction, at, table_start, count)

  :block(Block { operation: :translate, direction, pointer: at, operand: table_start, count })
}

// A block instruction's bytes as README.md gives them, with the first as the lowest of the number.
spec fn block_word(
  even_opcode: Int,
  direction: Direction,
  a: Register,
  b: Register,
  c: Register,
) -> Int {
  opcode = if direction == :forward { even_opcode } else { even_opcode + 1 }
  opcode + 0x100 * Int(a) + 0x1_0000 * Int(b) + 0x100_0000 * Int(c)
}

// Why a run stopped, and the machine as it was then.
pub data Outcome { stop: Stop, machine: Machine }

// Runs a program from address 0, with an interrupt at each of the given times. To protect memory or
// load data first, make a Machine.
pub fn run(
  program: [u8],
  interrupt_times: [Cycle],
  memory_size: MemorySize,
  until: Cycle = queue.last_cycle,
) -> Outcome fails OutOfRange {
  spec loaded = Processor.loaded(program, memory_size)
  claim fails == (program.size > memory_size)
  claim if succeeds {
    Ending { stop: result.stop, processor: result.machine.processor() }
      == Processor { ..loaded, waiting: interrupt_times.sorted() }.run(until)
  }

  var started = Machine.new(program, memory_size)
  for done, time in interrupt_times {
    invariant is_permutation(started.processor().waiting, interrupt_times[..done])

    started.interrupt_at(time)
  }

  prove started.processor().waiting == interrupt_times.sorted()
  stop = started.run(until)
  Outcome { stop, machine: started }
}
