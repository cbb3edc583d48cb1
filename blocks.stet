// Runs block instructions.
//
// By definition, a block instruction handles one byte in each step, and is then fetched again. Here
// it handles a stretch of bytes at once. A stretch ends wherever one of those steps could go
// differently from the one before: at the deadline, at a change of protection, or at a write to the
// instruction itself or its table. So only its first byte can fault, and by then the registers are
// exact.

import ./bulk
import ./cpu { Cpu }
import ./fault { Fault }
import ./instructions { Block, Direction, Register, instruction_size }
import ./memory { Memory, Use }

pub const table_size = 256

pub data Progress { cycles: Size, is_finished: Bool }

// Takes at least one step of the block instruction at pc, and no step that would begin after the
// cycles that are left have passed. A fault changes nothing.
pub fn advance(block: Block, edit cpu: Cpu, edit memory: Memory, cycles_left: Int) -> Progress
    fails Fault {
  require cycles_left > 0
  claim if fails { cpu == old cpu and identical(memory, old memory) }
  claim if succeeds { result.cycles > 0 }
  claim pointers_match_count(block, old cpu, cpu)

  // Nothing is written outside the pointer's region, or in it unless it's writable.
  spec region = (old memory).region_at((old cpu).get(block.pointer))
  claim every address, byte in (old memory).bytes() {
    memory.bytes()[address] == byte
      or (region.access == :read_write and region.start <= address < region.end)
  }

  // Each byte is paid for, and the last of them begins in time.
  spec byte_cycles = block.operation.cycles_per_byte
  claim if succeeds and (old cpu).get(block.count) > 0 {
    result.cycles == (count_used(block, old cpu, cpu) + Int(result.is_finished)) * byte_cycles
      and result.cycles - byte_cycles < cycles_left
  }

  claim if (old cpu).get(block.count) == 0 {
    succeeds and result.cycles == 1 and result.is_finished
  }

  count = cpu.get(block.count)
  if count == 0 { return Progress { cycles: 1, is_finished: true } }

  cost = block.operation.cycles_per_byte
  limit = min(Int(count), cycles_left.ceil_div(cost))
  pointer = Cursor { address: cpu.get(block.pointer), direction: block.direction }
  operand = cpu.get(block.operand)
  other = Cursor { address: operand, direction: block.direction }
  stretch = match block.operation {
    :move => move(edit memory, pointer, other, cpu.pc, limit)
    :pad => pad(edit memory, pointer, u8.wrap(operand), cpu.pc, limit)
    :compare => compare(memory, pointer, other, limit)
    :search => search(memory, pointer, u8.wrap(operand), limit)
    :translate => translate(edit memory, pointer, operand, cpu.pc, limit)
  }

  cpu.set(block.pointer, pointer.after(stretch.passed))
  if block.operation.operand_advances { cpu.set(block.operand, other.after(stretch.passed)) }
  cpu.set(block.count, count - u32(stretch.passed))
  Progress {
    cycles: (stretch.passed + Int(stretch.is_found)) * cost,
    is_finished: stretch.is_found,
  }
}

// How many bytes the pointers passed, and whether a compare or a search then found its byte. That
// one takes its cycles too, but isn't passed.
data Stretch { passed: Size, is_found: Bool = false }

// Each of these handles a stretch of at most `limit` bytes.

fn move(edit memory: Memory, to: Cursor, from: Cursor, pc: u32, limit: Size) -> Stretch
    fails Fault {
  readable = from.reach(memory, :read, limit)
  size = to.writable_reach(memory, pc, readable)
  match to.direction {
    :forward => bulk.move_forward(edit memory.bytes(), to.lowest(size), from.lowest(size), size)
    :backward => bulk.move_backward(edit memory.bytes(), to.lowest(size), from.lowest(size), size)
  }

  Stretch { passed: size }
}

fn pad(edit memory: Memory, to: Cursor, value: u8, pc: u32, limit: Size) -> Stretch fails Fault {
  size = to.writable_reach(memory, pc, limit)
  start = to.lowest(size)
  memory.bytes()[start..start + size].fill(value)
  Stretch { passed: size }
}

fn compare(memory: Memory, left: Cursor, right: Cursor, limit: Size) -> Stretch fails Fault {
  readable = left.reach(memory, :read, limit)
  size = right.reach(memory, :read, readable)
  (left_bytes, right_bytes) = (left.next_bytes(memory, size), right.next_bytes(memory, size))
  passed = match left.direction {
    :forward => left_bytes.common_prefix(right_bytes).size
    :backward => left_bytes.common_suffix(right_bytes).size
  }

  Stretch { passed, is_found: passed < size }
}

fn search(memory: Memory, at: Cursor, value: u8, limit: Size) -> Stretch fails Fault {
  size = at.reach(memory, :read, limit)
  bytes = at.next_bytes(memory, size)
  passed = match at.direction {
    :forward => bytes.find_or_end(value)
    :backward => if bytes.find_last(value) is some(index) { size - 1 - index } else { size }
  }

  Stretch { passed, is_found: passed < size }
}

fn translate(edit memory: Memory, at: Cursor, table_start: u32, pc: u32, limit: Size) -> Stretch
    fails Fault {
  // A step reads its byte, reads that byte's entry and then writes, and faults in that order.
  readable = at.reach(memory, :read, min(limit, at.bytes_until(table_start, table_size)))
  lookup = Lookup.new(memory, table_start)
  first = memory.bytes()[at.address]
  if not lookup.is_readable[first] { fail Fault.protected(:read, table_start +% first) }
  writable = at.writable_reach(memory, pc, readable)

  size = lookup.count_translatable(at.next_bytes(memory, writable), at.direction)
  start = at.lowest(size)
  bulk.translate(edit memory.bytes()[start..start + size], lookup.entries)
  Stretch { passed: size }
}

// A copy of a table. Some entries may be protected, which is only a fault if a byte needs one.
data Lookup { entries: [u8; table_size], is_readable: [Bool; table_size], has_gaps: Bool }

fn Lookup.new(memory: Memory, start: u32) -> Lookup {
  var lookup = Lookup { entries: [0; table_size], is_readable: [true; table_size], has_gaps: false }
  var done = 0
  while done < table_size {
    at = start +% u32(done)
    region = memory.region_at(at)
    size = min(table_size - done, region.end - at)
    if region.access.allows(:read) {
      lookup.entries[done..done + size].copy_from(memory.bytes()[at..Int(at) + size])
    } else {
      lookup.is_readable[done..done + size].fill(false)
      lookup.has_gaps = true
    }

    done += size
  }

  lookup
}

// How many bytes come before the first whose entry can't be read.
fn Lookup.count_translatable(self, bytes: [u8], direction: Direction) -> Size {
  if not @has_gaps { return bytes.size }
  match direction {
    :forward => bytes.find_where(byte => not @is_readable[byte]) else bytes.size
    :backward => bytes.size - 1 - (bytes.find_last_where(byte => not @is_readable[byte]) else -1)
  }
}

// The next byte of a block, and which way the rest lie.
data Cursor { address: u32, direction: Direction }

fn Cursor.after(self, size: Size) -> u32 {
  match @direction {
    :forward => @address +% u32.wrap(size)
    :backward => @address -% u32.wrap(size)
  }
}

// The lowest address among the next bytes.
fn Cursor.lowest(self, size: Size) -> Size {
  proved require @direction == :forward or size <= Int(@address) + 1

  match @direction {
    :forward => @address
    :backward => Int(@address) + 1 - size
  }
}

fn Cursor.next_bytes(self, memory: Memory, size: Size) -> [u8] {
  from memory
  proved require @direction == :forward or size <= Int(@address) + 1
  proved require @lowest(size) + size <= memory.bytes().size

  start = @lowest(size)
  memory.bytes()[start..start + size]
}

// How many of the next bytes, up to a limit, are in the first one's region. They never wrap around.
fn Cursor.reach(self, memory: Memory, use: Use, limit: Size) -> Size fails Fault {
  region = memory.region_at(@address)
  if not region.access.allows(use) { fail Fault.protected(use, @address) }
  match @direction {
    :forward => min(limit, region.end - @address)
    :backward => min(limit, Int(@address) + 1 - region.start)
  }
}

// Like reach, but it also ends with the first byte that overwrites the instruction at pc.
fn Cursor.writable_reach(self, memory: Memory, pc: u32, limit: Size) -> Size fails Fault {
  @reach(memory, :write, min(limit, @bytes_until(pc, instruction_size)))
}

// How many bytes there are up to and including the first that's in a range. Addresses wrap.
fn Cursor.bytes_until(self, start: u32, size: u32) -> Size {
  if @address -% start < size { return 1 }
  match @direction {
    :forward => Int(start -% @address) + 1
    :backward => Int(@address -% (start +% size -% 1)) + 1
  }
}

// The claims on advance are written in terms of these.

spec fn count_used(block: Block, before: Cpu, after: Cpu) -> Int {
  Int(before.get(block.count)) - after.get(block.count)
}

// The pointers moved by just as many bytes as the count went down, and no other register changed.
spec fn pointers_match_count(block: Block, before: Cpu, after: Cpu) -> Bool {
  used = count_used(block, before, after)
  distance = if block.direction == :forward { used } else { -used }
  used >= 0 and every register: Register {
    if register == block.pointer
        or (register == block.operand and block.operation.operand_advances) {
      after.get(register) == (before.get(register) + distance).floor_mod(1 << 32)
    } else {
      register == block.count or after.get(register) == before.get(register)
    }
  }
}
