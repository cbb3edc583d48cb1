// The instructions, and how they're written as bytes. Each takes eight:
//
//   1 byte   the opcode
//   3 bytes  three register numbers, each below 16 even if the instruction doesn't use it
//   4 bytes  a constant, lowest byte first

pub const instruction_size = 8

pub type Register =
  | r0
  | r1
  | r2
  | r3
  | r4
  | r5
  | r6
  | r7
  | r8
  | r9
  | r10
  | r11
  | r12
  | r13
  | r14
  | r15

// The order of the cases in these types gives their opcodes.
pub type Operator = add | subtract | bit_and | bit_or | bit_xor | shift_left | shift_right
pub type Condition = equal | not_equal | below | not_below

pub table Width | size: Size {
  byte          | 1
  word          | 4
}

pub type Direction = forward | backward

// A byte takes a cycle for each time that it uses memory.
pub table Operation | cycles_per_byte: Size | operand_advances: Bool {
  move              | 2                     | true
  pad               | 1                     | false
  compare           | 2                     | true
  search            | 1                     | false
  translate         | 3                     | false
}

// A block instruction keeps all of its progress in these registers, so they have to differ.
pub data Block {
  operation: Operation,
  direction: Direction,
  pointer: Register,
  operand: Register,
  count: Register,
} where pointer != operand and pointer != count and operand != count

// How far a jump goes, in instructions. A jump of 0 is to itself.
pub type Distance = i32

// A register that gets a result comes first. The address of a load or a store is its second
// register plus its constant.
pub type Instruction =
  | halt
  | enable_interrupts
  | disable_interrupts
  | resume
  | swap_resume(Register)
  | on_fault(Register)
  | retry
  | fault_info(Register, Register)
  | swap_fault(Register)
  | guard(Register, Register)
  | wait
  | set(Register, u32)
  | add_constant(Register, Register, i32)
  | compute(Operator, Register, Register, Register)
  | load(Width, Register, Register, i32)
  | store(Width, Register, Register, i32)
  | jump(Distance)
  | call(Register, Distance)
  | jump_to(Register)
  | branch(Condition, Register, Register, Distance)
  | block(Block)

// Returns the bytes of a program.
pub fn assemble(program: [Instruction]) -> List<u8> {
  claim result.size == program.size * instruction_size
  claim every i, instruction in program {
    decode(result.load_le64(i * instruction_size)) == instruction
  }

  var bytes = List<u8>()
  for instruction in program { bytes.put_le64(encode(instruction)) }
  bytes
}

// Returns an instruction's eight bytes as one number, whose lowest byte is the opcode.
pub fn encode(instruction: Instruction) -> u64 {
  claim decode(result) == instruction

  match instruction {
    :halt => pack(0x01)
    :enable_interrupts => pack(0x02)
    :disable_interrupts => pack(0x03)
    :resume => pack(0x04)
    :swap_resume(register) => pack(0x05, register)
    :on_fault(handler) => pack(0x06, handler)
    :retry => pack(0x07)
    :fault_info(cause, address) => pack(0x0a, cause, address)
    :swap_fault(register) => pack(0x0b, register)
    :guard(address, access) => pack(0x0c, address, access)
    :wait => pack(0x0d)
    :set(to, value) => pack(0x08, to, constant: i32.wrap(value))
    :add_constant(to, from, amount) => pack(0x09, to, from, constant: amount)
    :compute(operator, to, left, right) => pack(0x10 + Int(operator), to, left, right)
    :load(width, to, base, offset) => pack(0x20 + Int(width), to, base, constant: offset)
    :store(width, from, base, offset) => pack(0x22 + Int(width), from, base, constant: offset)
    :jump(distance) => pack(0x30, constant: distance)
    :call(link, distance) => pack(0x31, link, constant: distance)
    :jump_to(target) => pack(0x32, target)
    :branch(condition, left, right, distance) => {
      pack(0x34 + Int(condition), left, right, constant: distance)
    }
    :block(block) => {
      opcode = 0x40 + 2 * Int(block.operation) + Int(block.direction)
      pack(opcode, block.pointer, block.operand, block.count)
    }
  }
}

fn pack(
  opcode: Int,
  a: Register = :r0,
  b: Register = :r0,
  c: Register = :r0,
  constant: i32 = 0,
) -> u64 {
  require 0 <= opcode <= 0xff

  low = opcode + (Int(a) << 8) + (Int(b) << 16) + (Int(c) << 24)
  u64(low) + (u64(u32.wrap(constant)) << 32)
}

// Returns none if the bytes aren't an instruction. Fields that it doesn't use are ignored.
pub inline fn decode(word: u64) -> Instruction? {
  // The only illegal instructions are those that README.md names.
  spec fields = word.le_bytes()
  claim (result is not none)
    == (fields[1] < 16 and fields[2] < 16 and fields[3] < 16 and match fields[0] {
      0x01..=0x0d | 0x10..=0x16 | 0x20..=0x23 | 0x30..=0x32 | 0x34..=0x37 => true
      0x40..=0x49 => fields[1] != fields[2] and fields[1] != fields[3] and fields[2] != fields[3]
      else => false
    })

  if (word & 0xf0f0_f000) != 0 { return none }
  opcode = Int(word & 0xff)
  a = Register.all[Int((word >> 8) & 15)]
  b = Register.all[Int((word >> 16) & 15)]
  c = Register.all[Int((word >> 24) & 15)]
  constant = i32.wrap(word >> 32)
  match opcode {
    0x01 => :halt
    0x02 => :enable_interrupts
    0x03 => :disable_interrupts
    0x04 => :resume
    0x05 => :swap_resume(a)
    0x06 => :on_fault(a)
    0x07 => :retry
    0x08 => :set(a, u32.wrap(constant))
    0x09 => :add_constant(a, b, constant)
    0x0a => :fault_info(a, b)
    0x0b => :swap_fault(a)
    0x0c => :guard(a, b)
    0x0d => :wait
    0x10..=0x16 => :compute(Operator.all[opcode - 0x10], a, b, c)
    0x20..=0x21 => :load(Width.all[opcode - 0x20], a, b, constant)
    0x22..=0x23 => :store(Width.all[opcode - 0x22], a, b, constant)
    0x30 => :jump(constant)
    0x31 => :call(a, constant)
    0x32 => :jump_to(a)
    0x34..=0x37 => :branch(Condition.all[opcode - 0x34], a, b, constant)
    0x40..=0x49 if a != b and a != c and b != c => {
      operation = Operation.all[(opcode - 0x40) / 2]
      direction = Direction.all[opcode % 2]
      :block(Block { operation, direction, pointer: a, operand: b, count: c })
    }
    else => none
  }
}
