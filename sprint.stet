// The loop that runs nearly every instruction. It only takes steps that can't go wrong, and stops
// before any other, which Machine.step then takes.

part of machine

// The next step might fault or halt, or needs the care that Machine.step takes.
type Unusual {}

// Only the first 16 are used. The rest let any byte be an index, with no mask or test.
type Registers = [u32; 256]

// Where a sprint has got to, and how many cycles are left before its deadline. The loop only
// counts down, so the deadline itself is just for the claims.
data Runner { pc: MemorySize, cycles_left: Int, deadline: ProofOnly<Cycle> }

// The state that the machine would have if the sprint ended now.
spec fn Runner.state(self, r: Registers, cpu: Cpu, memory: Memory) -> State {
  State { ..state_of(cpu, memory, @deadline - @cycles_left), registers: r[..16], pc: u32.wrap(@pc) }
}

// Takes steps and interrupts that begin before `until`, and may stop before any of them.
simd fn Machine.sprint(edit self, until: Cycle) {
  proved require not @cpu.is_asleep, until <= safe_limit
  claim not @cpu.is_asleep
  claim @cycles == old @cycles or old @cycles < @cycles < until + 4

  // The rest of the run ends as the whole of it would have.
  spec expected = (old self).processor().run(until)
  claim @processor().run(until) == expected

  var registers: Registers = [0; 256]
  registers[..16].copy_from(@cpu.registers)
  known = @waiting.upcoming().size
  var taken: Size = 0

  // No interrupt is due before this cycle.
  var due = if known > 0 { @waiting.upcoming()[0] } else { until }

  // A sprint stops before a `:guard`, so bytes that could be run stay that way in here.
  var code_start: MemorySize = 0, code_end: MemorySize = 0
  while @cycles < until {
    invariant taken <= known and @sprinting(registers, taken).run(until) == expected
    invariant if taken < known {
      due == @waiting.times()[taken]
    } else {
      taken == @waiting.times().size or due <= @waiting.times()[taken]
    }

    decreases until - @cycles

    if @cpu.interrupts_enabled and due <= @cycles {
      if taken == known { break }
      spec interrupted = @sprinting(registers, taken)
      @enter_interrupt_handler()
      taken += 1
      prove @sprinting(registers, taken) == interrupted.interrupt()

      // After the last known time, `due` stays in the past, which ends the sprint.
      if taken < known { due = @waiting.upcoming()[taken] }
    }

    pc = @cpu.pc
    if pc % instruction_size != 0 { break }
    if pc < code_start or pc >= code_end {
      span = @memory.span_at(pc)
      if not span.access.allows(:fetch) { break }
      (code_start, code_end) = (span.start, span.end)
    }

    deadline = if @cpu.interrupts_enabled { min(due, until) } else { until }
    spec before = @sprinting(registers, taken)
    var runner = Runner { pc, cycles_left: deadline - @cycles, deadline: proof_only(deadline) }
    var is_unusual = false
    runner.run(edit registers, edit @cpu, edit @memory, code_start, code_end) catch _ {
      is_unusual = true
    }

    @cpu.pc = u32.wrap(runner.pc)
    @cycles = deadline - runner.cycles_left
    proof steps_are_part_of_run(before, @sprinting(registers, taken).state, deadline, until)
    if is_unusual { break }
  }

  spec end = @sprinting(registers, taken)
  @cpu.registers.copy_from(registers[..16])
  if taken > 0 { @waiting.remove(taken) }
  prove @processor() == end
}

// The processor during a sprint, which has its own registers and leaves the queue until the end.
spec fn Machine.sprinting(self, registers: Registers, taken: Size) -> Processor {
  require taken <= @waiting.times().size

  Processor {
    state: State { ..@state(), registers: registers[..16] },
    waiting: @waiting.times()[taken..],
    interrupts_taken: @interrupts_taken,
  }
}

// Runs until the deadline, or a jump out of the code. It also returns once interrupts are enabled
// or disabled, since the deadline depends on that.
inline fn Runner.run(
  edit self,
  edit r: Registers,
  edit cpu: Cpu,
  edit memory: Memory,
  code_start: MemorySize,
  code_end: MemorySize,
) fails Unusual {
  spec start = (old self).state(old r, old cpu, old memory)
  proved require @pc % instruction_size == 0 and code_start <= @pc < code_end
  proved require are_allowed(memory.accesses(), code_start, code_end, :fetch)

  // However it ends, it has only taken the definition's steps.
  claim leads_to(start, @state(r, cpu, memory), @deadline) and @deadline == old @deadline
  claim cpu.is_asleep == old cpu.is_asleep
  claim if succeeds and old @cycles_left > 0 { @cycles_left < old @cycles_left }

  last = min(code_end, memory.bytes().size) - instruction_size
  while @cycles_left > 0 {
    // Each pass takes one more of the definition's steps, or a stretch of them.
    invariant leads_to(start, @state(r, cpu, memory), @deadline)
    invariant keeps_flags(start, @state(r, cpu, memory))
    invariant @pc % instruction_size == 0 and code_start <= @pc
    invariant @cycles_left < old @cycles_left
      or (@cycles_left == old @cycles_left and @pc < code_end)

    pc = @pc
    if pc > last {
      if pc >= code_end { return }
      fail Unusual {}
    }

    spec now = @state(r, cpu, memory)
    proof {
      fetch_reads_fields(self, r, cpu, memory)
      one_more_step(start, now, @deadline)
    }

    // Each opcode has its own arm, so that it takes just one jump. A register number above 15 makes
    // this no opcode at all.
    match memory.bytes().load_le32(pc) & 0xf0f0_f0ff {
      0x02 | 0x03 => {
        cpu.interrupts_enabled = memory.bytes()[pc] == 0x02
        return @advance(1)
      }
      0x04 => {
        cpu.interrupts_enabled = true
        return @jump_to(cpu.resume_pc)
      }
      0x05 => {
        swap(edit cpu.resume_pc, edit r[@fields(memory).a])
        @advance(1)
      }
      0x08 => {
        f = @fields(memory)
        r[f.a] = f.constant
        @advance(1)
      }
      0x09 => {
        f = @fields(memory)
        r[f.a] = r[f.b] +% f.constant
        @advance(1)
      }
      0x10 => @compute(:add, edit r, memory)
      0x11 => @compute(:subtract, edit r, memory)
      0x12 => @compute(:bit_and, edit r, memory)
      0x13 => @compute(:bit_or, edit r, memory)
      0x14 => @compute(:bit_xor, edit r, memory)
      0x15 => @compute(:shift_left, edit r, memory)
      0x16 => @compute(:shift_right, edit r, memory)
      0x20 => @load(:byte, edit r, memory)
      0x21 => @load(:word, edit r, memory)
      0x22 => @store(:byte, r, edit memory)
      0x23 => @store(:word, r, edit memory)
      0x30 => {
        @jump(memory)
        if @pc < code_start { return }
      }
      0x31 => {
        r[@fields(memory).a] = u32.wrap(pc + instruction_size)
        @jump(memory)
        if @pc < code_start { return }
      }
      0x32 => {
        @jump_to(r[@fields(memory).a])
        if @pc < code_start or @pc % instruction_size != 0 { return }
      }
      0x34 => if @branch(:equal, r, memory) and @pc < code_start { return }
      0x35 => if @branch(:not_equal, r, memory) and @pc < code_start { return }
      0x36 => if @branch(:below, r, memory) and @pc < code_start { return }
      0x37 => if @branch(:not_below, r, memory) and @pc < code_start { return }
      0x40 => @block(:move, :forward, edit r, edit memory)
      0x41 => @block(:move, :backward, edit r, edit memory)
      0x42 => @block(:pad, :forward, edit r, edit memory)
      0x43 => @block(:pad, :backward, edit r, edit memory)
      0x44 => @block(:compare, :forward, edit r, edit memory)
      0x45 => @block(:compare, :backward, edit r, edit memory)
      0x46 => @block(:search, :forward, edit r, edit memory)
      0x47 => @block(:search, :backward, edit r, edit memory)
      0x48 => @block(:translate, :forward, edit r, edit memory)
      0x49 => @block(:translate, :backward, edit r, edit memory)
      else => fail Unusual {}
    }

    // Without the split, this is only found by the prover's longer search.
    prove is_next(now, @state(r, cpu, memory), @deadline) by {
      if now.fetch() returns instruction {
        prove is_next(now, @state(r, cpu, memory), @deadline) by { cases instruction }
      }
    }
  }
}

data Fields { a: u8, b: u8, c: u8, constant: u32 }

spec fn Fields.block(self, operation: Operation, direction: Direction) -> Block {
  require @a != @b, @a != @c, @b != @c, @a < 16, @b < 16, @c < 16

  (pointer, operand, count) = (Register.all[@a], Register.all[@b], Register.all[@c])
  Block { operation, direction, pointer, operand, count }
}

// Each instruction reads just the fields that it uses, which is quicker than unpacking them all.
inline fn Runner.fields(self, memory: Memory) -> Fields {
  require @pc + instruction_size <= memory.bytes().size

  bytes = memory.bytes()
  Fields {
    a: bytes[@pc + 1],
    b: bytes[@pc + 2],
    c: bytes[@pc + 3],
    constant: bytes.load_le32(@pc + 4),
  }
}

inline fn Runner.advance(edit self, cycles: Int) {
  @pc += instruction_size
  @cycles_left -= cycles
}

inline fn Runner.jump_to(edit self, target: u32) {
  @pc = target
  @cycles_left -= 1
}

inline fn Runner.jump(edit self, memory: Memory) {
  @jump_to(jump_target(u32(@pc), i32.wrap(@fields(memory).constant)))
}

// Returns whether it jumped.
inline fn Runner.branch(edit self, condition: Condition, r: Registers, memory: Memory) -> Bool {
  f = @fields(memory)
  if holds(condition, r[f.a], r[f.b]) {
    @jump(memory)
    return true
  }

  @advance(1)
  false
}

inline fn Runner.compute(edit self, operator: Operator, edit r: Registers, memory: Memory) {
  f = @fields(memory)
  r[f.a] = compute(operator, r[f.b], r[f.c])
  @advance(1)
}

inline fn Runner.load(edit self, width: Width, edit r: Registers, memory: Memory) fails Unusual {
  f = @fields(memory)
  address = r[f.b] +% f.constant
  check_aligned(memory, address, width, :read)
  r[f.a] = if width == :byte { memory.bytes()[address] } else { memory.bytes().load_le32(address) }
  @advance(2)
}

inline fn Runner.store(edit self, width: Width, r: Registers, edit memory: Memory) fails Unusual {
  f = @fields(memory)
  address = r[f.b] +% f.constant
  check_aligned(memory, address, width, :write)
  match width {
    :byte => memory.bytes()[address] = u8.wrap(r[f.a])
    :word => memory.bytes().store_le32(address, r[f.a])
  }

  @advance(2)
}

inline fn Runner.block(
  edit self,
  operation: Operation,
  direction: Direction,
  edit r: Registers,
  edit memory: Memory,
) fails Unusual {
  spec fields = (old self).fields(old memory)
  proved require @cycles_left > 0 and @pc + instruction_size <= memory.bytes().size
  proved require fields.a < 16, fields.b < 16, fields.c < 16
  claim if fails {
    self == old self and r == old r and identical(memory, old memory)
  }

  claim if succeeds {
    fields.a != fields.b and fields.a != fields.c and fields.b != fields.c and every cpu: Cpu {
      block = fields.block(operation, direction)
      (before, after) = ((old self).state(old r, cpu, old memory), @state(r, cpu, memory))
      if is_at(before, block) { is_stretch(before, after, block, @deadline) }
    }
  }

  f = @fields(memory)
  if f.a == f.b or f.a == f.c or f.b == f.c { fail Unusual {} }
  (count, cost) = (Int(r[f.c]), operation.cycles_per_byte)

  // A short block gets its own copy of the code, with no loops. A search's count is only a limit,
  // so it's seldom short.
  if operation != :search
      and 0 < count <= rows.short_size
      and @cycles_left > rows.short_size * cost {
    @stretch(operation, direction, f, count, edit r, edit memory)
  } else if count > 0 {
    in_time = u32(min(@cycles_left, page_size * cost) + cost - 1) / u32(cost)
    @stretch(operation, direction, f, min(count, Int(in_time)), edit r, edit memory)
  } else {
    @advance(1)
  }
}

// Handles the next bytes of a block, which are at most a page and all begin before the deadline.
inline fn Runner.stretch(
  edit self,
  operation: Operation,
  direction: Direction,
  f: Fields,
  size: Size,
  edit r: Registers,
  edit memory: Memory,
) fails Unusual {
  proved require 0 < size <= page_size, size <= r[f.c]
  proved require f.a != f.b, f.a != f.c, f.b != f.c, f.a < 16, f.b < 16, f.c < 16
  proved require (size - 1) * operation.cycles_per_byte < @cycles_left
  proved require @pc + instruction_size <= memory.bytes().size
  claim if fails {
    self == old self and r == old r and identical(memory, old memory)
  }

  claim pointers_match_count(operation, direction, f, old r, r)

  // Each byte is paid for, and so is the step that finishes the instruction. All begin in time.
  spec byte_cycles = operation.cycles_per_byte
  claim old @cycles_left - @cycles_left - (Int((old r)[f.c]) - r[f.c]) * byte_cycles
    == if @pc == old @pc { 0 } else if r[f.c] == 0 { 1 } else { byte_cycles }
  claim (Int((old r)[f.c]) - r[f.c] - Int(@pc == old @pc)) * byte_cycles < old @cycles_left

  // These are the definition's steps, whatever the rest of the processor holds.
  spec block = f.block(operation, direction)
  claim every cpu: Cpu {
    (before, after) = ((old self).state(old r, cpu, old memory), @state(r, cpu, memory))
    if succeeds and is_at(before, block) { is_stretch(before, after, block, @deadline) }
  }

  (pointer, operand, count) = (r[f.a], r[f.b], Int(r[f.c]))
  start = rows.lowest(pointer, direction, 0, size)
  use = if operation is :compare | :search { Use.read } else { Use.write }
  check_block(memory, pointer, size, direction, use)
  if use == :write and overlap(start, size, @pc, instruction_size) { fail Unusual {} }
  if operation.operand_advances { check_block(memory, operand, size, direction, :read) }
  if operation == :translate {
    check_block(memory, operand, blocks.table_size, :forward, :read)
    if overlap(start, size, operand, blocks.table_size) { fail Unusual {} }
  }

  var passed: Int = size
  match operation {
    :move => rows.move(edit memory.bytes(), pointer, operand, size, direction)
    :pad => rows.pad(edit memory.bytes(), pointer, size, direction, u8.wrap(operand))
    :translate => rows.translate(edit memory.bytes(), pointer, size, direction, operand)
    :search => passed = rows.search(memory.bytes(), pointer, size, direction, u8.wrap(operand))
    :compare => passed = rows.compare(memory.bytes(), pointer, operand, size, direction)
  }

  if passed < size {
    pass_bytes(operation, direction, f, count, passed, edit r)
    return @advance((passed + 1) * operation.cycles_per_byte)
  }

  pass_bytes(operation, direction, f, count, size, edit r)
  @cycles_left -= size * operation.cycles_per_byte
  if size < count { return }

  // The step that finds a count of 0 is taken here too, if there's time.
  if @cycles_left > 0 { @advance(1) }
}

inline fn pass_bytes(
  operation: Operation,
  direction: Direction,
  f: Fields,
  count: Int,
  size: Int,
  edit r: Registers,
) {
  distance = u32.wrap(if direction == :forward { size } else { -size })
  r[f.a] = r[f.a] +% distance
  if operation.operand_advances { r[f.b] = r[f.b] +% distance }
  r[f.c] = u32(count - size)
}

inline fn overlap(start: Int, size: Size, other_start: Int, other_size: Size) -> Bool {
  start < other_start + other_size and other_start < start + size
}

inline fn check_aligned(memory: Memory, address: u32, width: Width, use: Use) fails Unusual {
  claim if succeeds { refusal(memory.accesses(), address, width.size, use) is none }

  end = Int(address) + width.size
  if address % width.size != 0 or end > memory.bytes().size { fail Unusual {} }
  if memory.page_allows(address, use) { return }
  if not span_allows(memory, address, end, use) { fail Unusual {} }
}

inline fn check_block(memory: Memory, first: u32, size: Size, direction: Direction, use: Use)
    fails Unusual {
  proved require 0 < size <= page_size  // So there's no page between its first and its last.
  claim if succeeds {
    is_block_allowed(memory.accesses(), first, size, direction, use)
  }

  if not rows.has_margin(memory.bytes().size, first, size, direction) { fail Unusual {} }
  start = rows.lowest(first, direction, 0, size)
  if memory.page_allows(start, use) and memory.page_allows(start + size - 1, use) { return }
  if not span_allows(memory, u32(start), start + size, use) { fail Unusual {} }
}

fn span_allows(memory: Memory, start: u32, end: Int, use: Use) -> Bool {
  span = memory.span_at(start)
  span.access.allows(use) and end <= span.end
}

// The pointers moved by just as many bytes as the count went down, and no other register changed.
spec fn pointers_match_count(
  operation: Operation,
  direction: Direction,
  f: Fields,
  before: Registers,
  after: Registers,
) -> Bool {
  used = Int(before[f.c]) - after[f.c]
  distance = if direction == :forward { used } else { -used }
  used >= 0 and every i in 0..256 {
    if i == f.a or (i == f.b and operation.operand_advances) {
      after[i] == (before[i] + distance).floor_mod(1 << 32)
    } else {
      i == f.c or after[i] == before[i]
    }
  }
}

// The opcode and the fields that the loop reads for itself are those that `decode` would find.
proof fn fetch_reads_fields(runner: Runner, r: Registers, cpu: Cpu, memory: Memory) {
  spec word = memory.bytes().load_le64(runner.pc)
  spec f = runner.fields(memory)

  require runner.pc % instruction_size == 0, runner.pc + instruction_size <= memory.bytes().size
  require are_allowed(memory.accesses(), runner.pc, runner.pc + instruction_size, :fetch)

  claim if decode(word) is some(instruction) {
    runner.state(r, cpu, memory).fetch() returns fetched and fetched == instruction
  }

  claim memory.bytes().load_le32(runner.pc) & 0xf0f0_f0ff == (word & 0xff) + (word & 0xf0f0_f000)
  claim word & 0xf0f0_f000 == 0 or word & 0xf0f0_f000 > 0xff
  claim word & 0xff == memory.bytes()[runner.pc] and word >> 32 == f.constant
  claim if word & 0xf0f0_f000 == 0 {
    (word >> 8) & 15 == f.a and (word >> 16) & 15 == f.b and (word >> 24) & 15 == f.c
  }
}
