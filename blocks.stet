// Runs block instructions.
//
// By definition, a block instruction handles one byte in each step, and is then fetched again. Here
// it handles a stretch of bytes at once. A stretch ends wherever one of those steps could go
// differently from the one before: at the deadline, where the protection or the guard may change,
// or at a write to the instruction itself or its table. So only its first byte can fault, and by
// then the registers are exact.

import ./access { Access, Use, is_allowed }
import ./bulk
import ./cpu { Cpu }
import ./definition { State, state_of }
import ./effects { is_compare_end, is_moved, is_padded, is_search_end, is_translated }
import ./fault { Fault }
import ./instructions { Block, Direction, Register, instruction_size }
import ./memory { Memory }
import ./proofs/steps { leads_to }
import ./proofs/stretches { has_entries, is_at, is_block_allowed, misses, stretch_is_steps }

pub const table_size = 256

pub data Progress { cycles: Size, is_finished: Bool }

// Takes at least one step of the block instruction at pc, and no step that would begin after the
// cycles that are left have passed. A fault changes nothing. Only the claims need the time, `now`.
pub fn advance(
  block: Block,
  edit cpu: Cpu,
  edit memory: Memory,
  cycles_left: Int,
  now: ProofOnly<Int>,
) -> Progress fails Fault {
  require cycles_left > 0
  claim if fails { cpu == old cpu and identical(memory, old memory) }
  claim if succeeds { result.cycles > 0 }
  claim pointers_match_count(block, old cpu, cpu)

  // Nothing is written outside the pointer's span, or in it unless it's writable.
  spec span = (old memory).span_at((old cpu).get(block.pointer))
  claim every address, byte in (old memory).bytes() {
    memory.bytes()[address] == byte
      or (span.access == :read_write and span.start <= address < span.end)
  }

  // Each byte is paid for, and the last of them begins in time.
  spec byte_cycles = block.operation.cycles_per_byte
  claim if succeeds and (old cpu).get(block.count) > 0 {
    result.cycles == (count_used(block, old cpu, cpu) + Int(result.is_finished)) * byte_cycles
      and result.cycles - byte_cycles < cycles_left
  }

  claim if (old cpu).get(block.count) == 0 {
    succeeds and result.cycles == 1 and result.is_finished
  }

  // These are the definition's steps, and a fault is the one that its next step has.
  spec start = state_of(old cpu, old memory, now)
  claim cpu == Cpu { ..old cpu, registers: cpu.registers }
  claim if fails fault { start.step_block(block) fails fault }
  claim if succeeds and is_at(start, block) {
    leads_to(start, result.state(cpu, memory, now), now + cycles_left)
  } by {
    stretch_is_steps(start, result.state(cpu, memory, now), block, now + cycles_left)
  }

  count = cpu.get(block.count)
  if count == 0 { return Progress { cycles: 1, is_finished: true } }

  cost = block.operation.cycles_per_byte
  limit = min(Int(count), cycles_left.ceil_div(cost))
  pointer = Cursor { address: cpu.get(block.pointer), direction: block.direction }
  operand = cpu.get(block.operand)
  other = Cursor { address: operand, direction: block.direction }
  stretch = match block.operation {
    :move => move(edit memory, pointer, other, cpu.pc, limit)
    :pad => pad(edit memory, pointer, u8.wrap(operand), cpu.pc, limit)
    :compare => compare(memory, pointer, other, limit)
    :search => search(memory, pointer, u8.wrap(operand), limit)
    :translate => translate(edit memory, pointer, operand, cpu.pc, limit)
  }

  cpu.set(block.pointer, pointer.after(stretch.passed))
  if block.operation.operand_advances { cpu.set(block.operand, other.after(stretch.passed)) }
  cpu.set(block.count, count - u32(stretch.passed))
  Progress {
    cycles: (stretch.passed + Int(stretch.is_found)) * cost,
    is_finished: stretch.is_found,
  }
}

// How many bytes the pointers passed, and whether a compare or a search then found its byte. That
// one takes its cycles too, but isn't passed.
data Stretch { passed: Size, is_found: Bool = false }

// Each of these handles a stretch of at most `limit` bytes.

fn move(edit memory: Memory, to: Cursor, from: Cursor, pc: u32, limit: Size) -> Stretch
    fails Fault {
  proved require limit > 0, to.direction == from.direction
  spec accesses = (old memory).accesses()
  claim memory.accesses() == accesses
  claim if fails fault {
    identical(memory, old memory)
      and fault
        == (fault_at(accesses, from.address, :read) else fault_at(accesses, to.address, :write))
  }

  claim if succeeds {
    0 < result.passed <= limit
      and not result.is_found
      and from.may_use(accesses, result.passed, :read)
      and to.may_write(accesses, result.passed, pc)
      and is_moved(
        (old memory).bytes(),
        memory.bytes(),
        to.address,
        from.address,
        result.passed,
        to.direction,
      )
  }

  readable = from.reach(memory, :read, limit)
  size = to.writable_reach(memory, pc, readable)
  match to.direction {
    :forward => bulk.move_forward(edit memory.bytes(), to.lowest(size), from.lowest(size), size)
    :backward => bulk.move_backward(edit memory.bytes(), to.lowest(size), from.lowest(size), size)
  }

  Stretch { passed: size }
}

fn pad(edit memory: Memory, to: Cursor, value: u8, pc: u32, limit: Size) -> Stretch fails Fault {
  proved require limit > 0
  spec accesses = (old memory).accesses()
  claim memory.accesses() == accesses
  claim if fails fault {
    identical(memory, old memory) and fault == fault_at(accesses, to.address, :write)
  }

  claim if succeeds {
    0 < result.passed <= limit
      and not result.is_found
      and to.may_write(accesses, result.passed, pc)
      and is_padded(
        (old memory).bytes(),
        memory.bytes(),
        to.address,
        result.passed,
        to.direction,
        value,
      )
  }

  size = to.writable_reach(memory, pc, limit)
  start = to.lowest(size)
  memory.bytes()[start..start + size].fill(value)
  Stretch { passed: size }
}

fn compare(memory: Memory, left: Cursor, right: Cursor, limit: Size) -> Stretch fails Fault {
  proved require limit > 0, left.direction == right.direction
  spec accesses = memory.accesses()
  claim if fails fault {
    fault == (fault_at(accesses, left.address, :read) else fault_at(accesses, right.address, :read))
  }

  claim if succeeds {
    0 < result.steps() <= limit
      and left.may_use(accesses, result.steps(), :read)
      and right.may_use(accesses, result.steps(), :read)
      and is_compare_end(
        memory.bytes(),
        left.address,
        right.address,
        result.steps(),
        left.direction,
        result.passed,
      )
  }

  readable = left.reach(memory, :read, limit)
  size = right.reach(memory, :read, readable)
  (left_bytes, right_bytes) = (left.next_bytes(memory, size), right.next_bytes(memory, size))
  passed = match left.direction {
    :forward => left_bytes.common_prefix(right_bytes).size
    :backward => left_bytes.common_suffix(right_bytes).size
  }

  Stretch { passed, is_found: passed < size }
}

fn search(memory: Memory, at: Cursor, value: u8, limit: Size) -> Stretch fails Fault {
  proved require limit > 0
  claim if fails fault { fault == fault_at(memory.accesses(), at.address, :read) }
  claim if succeeds {
    0 < result.steps() <= limit
      and at.may_use(memory.accesses(), result.steps(), :read)
      and is_search_end(
        memory.bytes(),
        at.address,
        result.steps(),
        at.direction,
        value,
        result.passed,
      )
  }

  size = at.reach(memory, :read, limit)
  bytes = at.next_bytes(memory, size)
  passed = match at.direction {
    :forward => bytes.find_or_end(value)
    :backward => if bytes.find_last(value) is some(index) { size - 1 - index } else { size }
  }

  Stretch { passed, is_found: passed < size }
}

fn translate(edit memory: Memory, at: Cursor, table_start: u32, pc: u32, limit: Size) -> Stretch
    fails Fault {
  proved require limit > 0
  spec accesses = (old memory).accesses()
  spec before = (old memory).bytes()
  claim memory.accesses() == accesses
  claim if fails fault {
    identical(memory, old memory)
      and fault
        == (fault_at(accesses, at.address, :read)
          else fault_at(accesses, table_start +% before[at.address], :read)
          else fault_at(accesses, at.address, :write))
  }

  claim if succeeds {
    0 < result.passed <= limit
      and not result.is_found
      and at.may_write(accesses, result.passed, pc)
      and has_entries(before, accesses, at.address, result.passed, at.direction, table_start)
      and is_translated(
        before,
        memory.bytes(),
        at.address,
        result.passed,
        at.direction,
        table_start,
      )
  }

  // A step reads its byte, reads that byte's entry and then writes, and faults in that order.
  readable = at.reach(memory, :read, min(limit, at.bytes_until(table_start, table_size)))
  lookup = Lookup.new(memory, table_start)
  first = memory.bytes()[at.address]
  if not lookup.is_readable[first] { fail Fault.protected(:read, table_start +% first) }
  writable = at.writable_reach(memory, pc, readable)

  size = lookup.count_translatable(at.next_bytes(memory, writable), at.direction)
  start = at.lowest(size)
  bulk.translate(edit memory.bytes()[start..start + size], lookup.entries)
  Stretch { passed: size }
}

// A copy of a table. Some entries may be protected, which is only a fault if a byte needs one.
data Lookup { entries: [u8; table_size], is_readable: [Bool; table_size], has_gaps: Bool }

fn Lookup.new(memory: Memory, start: u32) -> Lookup {
  claim every i in 0..table_size { result.has_entry(memory, start, i) }

  var lookup = Lookup { entries: [0; table_size], is_readable: [true; table_size], has_gaps: false }
  var done = 0
  while done < table_size {
    invariant every i in done..table_size { lookup.is_readable[i] }

    at = start +% u32(done)
    span = memory.span_at(at)
    size = min(table_size - done, span.end - at)
    if span.access.allows(:read) {
      lookup.entries[done..done + size].copy_from(memory.bytes()[at..Int(at) + size])
    } else {
      lookup.is_readable[done..done + size].fill(false)
      lookup.has_gaps = true
    }

    done += size
  }

  lookup
}

spec fn Lookup.has_entry(self, memory: Memory, start: u32, i: Int) -> Bool {
  require 0 <= i < table_size

  address = start +% u32(i)
  @is_readable[i] == is_allowed(memory.accesses(), address, :read)
    and if @is_readable[i] { @entries[i] == memory.bytes()[address] } else { @has_gaps }
}

// How many bytes come before the first whose entry can't be read.
fn Lookup.count_translatable(self, bytes: [u8], direction: Direction) -> Size {
  if not @has_gaps { return bytes.size }
  match direction {
    :forward => bytes.find_where(byte => not @is_readable[byte]) else bytes.size
    :backward => bytes.size - 1 - (bytes.find_last_where(byte => not @is_readable[byte]) else -1)
  }
}

// The next byte of a block, and which way the rest lie.
data Cursor { address: u32, direction: Direction }

fn Cursor.after(self, size: Size) -> u32 {
  match @direction {
    :forward => @address +% u32.wrap(size)
    :backward => @address -% u32.wrap(size)
  }
}

// The lowest address among the next bytes.
fn Cursor.lowest(self, size: Size) -> Size {
  proved require @direction == :forward or size <= Int(@address) + 1

  match @direction {
    :forward => @address
    :backward => Int(@address) + 1 - size
  }
}

fn Cursor.next_bytes(self, memory: Memory, size: Size) -> [u8] {
  from memory
  proved require @direction == :forward or size <= Int(@address) + 1
  proved require @lowest(size) + size <= memory.bytes().size

  start = @lowest(size)
  memory.bytes()[start..start + size]
}

// How many of the next bytes, up to a limit, are in the first one's span. They never wrap around.
fn Cursor.reach(self, memory: Memory, use: Use, limit: Size) -> Size fails Fault {
  claim fails == not is_allowed(memory.accesses(), @address, use)
  claim if fails fault { fault == :protected(use, @address) }
  claim if succeeds {
    min(limit, 1) <= result <= limit and @may_use(memory.accesses(), result, use)
  }

  span = memory.span_at(@address)
  if not span.access.allows(use) { fail Fault.protected(use, @address) }
  match @direction {
    :forward => min(limit, span.end - @address)
    :backward => min(limit, Int(@address) + 1 - span.start)
  }
}

// Like reach, but it also ends with the first byte that overwrites the instruction at pc.
fn Cursor.writable_reach(self, memory: Memory, pc: u32, limit: Size) -> Size fails Fault {
  @reach(memory, :write, min(limit, @bytes_until(pc, instruction_size)))
}

// How many bytes there are up to and including the first that's in a range. Addresses wrap.
fn Cursor.bytes_until(self, start: u32, size: u32) -> Size {
  if @address -% start < size { return 1 }
  match @direction {
    :forward => Int(start -% @address) + 1
    :backward => Int(@address -% (start +% size -% 1)) + 1
  }
}

// The claims above are written in terms of these.

// The state once the caller has added the cycles, and moved pc past an instruction that's finished.
pub spec fn Progress.state(self, cpu: Cpu, memory: Memory, began: Int) -> State {
  state = state_of(cpu, memory, began + @cycles)
  if @is_finished { state.next_instruction(0) } else { state }
}

spec fn Stretch.steps(self) -> Int { @passed + Int(@is_found) }

spec fn fault_at(accesses: [Access], address: u32, use: Use) -> Fault? {
  if is_allowed(accesses, address, use) { none } else { :protected(use, address) }
}

spec fn Cursor.may_use(self, accesses: [Access], size: Int, use: Use) -> Bool {
  is_block_allowed(accesses, @address, size, @direction, use)
}

// Only the last of the bytes may be in the instruction at pc.
spec fn Cursor.may_write(self, accesses: [Access], size: Int, pc: u32) -> Bool {
  @may_use(accesses, size, :write) and misses(@address, size - 1, @direction, pc, 8)
}

spec fn count_used(block: Block, before: Cpu, after: Cpu) -> Int {
  Int(before.get(block.count)) - after.get(block.count)
}

// The pointers moved by just as many bytes as the count went down, and no other register changed.
spec fn pointers_match_count(block: Block, before: Cpu, after: Cpu) -> Bool {
  used = count_used(block, before, after)
  distance = if block.direction == :forward { used } else { -used }
  used >= 0 and every register: Register {
    if register == block.pointer
        or (register == block.operand and block.operation.operand_advances) {
      after.get(register) == (before.get(register) + distance).floor_mod(1 << 32)
    } else {
      register == block.count or after.get(register) == before.get(register)
    }
  }
}
