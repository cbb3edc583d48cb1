// The processor as README.md describes it, one step and one byte at a time. Nothing runs this: the
// emulator is proved to match it. A step calls none of the emulator's code but `decode`, so that a
// slip elsewhere can't be in both.

import ./access { Access, Use, are_allowed, combined, is_allowed, is_first_refused, page_count }
import ./cpu { Cpu, FaultState }
import ./fault { Fault }
import ./instructions { Block, Condition, Direction, Instruction, Operator, Register, decode }
import ./machine { Stop }
import ./memory { Memory, MemorySize }
import ./queue { Cycle }

// Everything that a step can depend on.
pub spec data State {
  registers: List<u32>,
  pc: u32,
  resume_pc: u32,
  interrupts_enabled: Bool,
  fault: FaultState,
  is_asleep: Bool,
  bytes: List<u8>,
  protection: List<Access>,  // One for each byte.
  guards: List<Access>,      // One for each page.
  cycles: Int,
}
  where registers.size == 16
    and protection.size == bytes.size
    and bytes.size <= 1 << 32
    and guards.size == page_count(bytes.size)

// What a program may do with each byte.
pub spec fn State.accesses(self) -> [Access] { combined(@protection, @guards) }

pub spec fn state_of(cpu: Cpu, memory: Memory, cycles: Int) -> State {
  State {
    registers: cpu.registers,
    pc: cpu.pc,
    resume_pc: cpu.resume_pc,
    interrupts_enabled: cpu.interrupts_enabled,
    fault: cpu.fault,
    is_asleep: cpu.is_asleep,
    bytes: memory.bytes(),
    protection: memory.protection(),
    guards: memory.guards(),
    cycles,
  }
}

// A state, and the interrupts that it has taken or has yet to take.
pub spec data Processor {
  state: State,
  waiting: List<Cycle>,  // The earliest is first.
  interrupts_taken: Int,
}

// A program at address 0 of a zeroed memory, with nothing protected or guarded.
pub spec fn Processor.loaded(program: [u8], memory_size: MemorySize) -> Processor {
  require program.size <= memory_size

  state = State {
    registers: [0; 16],
    pc: 0,
    resume_pc: 0,
    interrupts_enabled: false,
    fault: FaultState {
      handler: 0,
      pc: 0,
      cause: 0,
      address: 0,
      interrupts_were_enabled: false,
      is_handling: false,
    },
    is_asleep: false,
    bytes: program + List.filled(memory_size - program.size, u8(0)),
    protection: List.filled(memory_size, Access.read_write),
    guards: List.filled(page_count(memory_size), Access.read_write),
    cycles: 0,
  }

  Processor { state, waiting: [], interrupts_taken: 0 }
}

pub spec data Ending { stop: Stop, processor: Processor }

// Does all that begins before `until`, unless the program halts, has a fault that it can't handle
// or sleeps with nothing to wake it.
pub spec fn Processor.run(self, until: Int) -> Ending {
  opaque

  decreases @work_left(until)

  if @state.cycles >= until { return Ending { stop: :paused, processor: self } }
  next = @transition() catch stop { return Ending { stop, processor: self } }
  next.run(until)
}

// This gets smaller with all that a run does, even waking, which takes no cycles.
pub spec fn Processor.work_left(self, until: Int) -> Int {
  2 * max(until - @state.cycles, 0) + Int(@state.is_asleep)
}

// Sleeps for one cycle, wakes, takes an interrupt or takes a step.
pub spec fn Processor.transition(self) -> Processor fails Stop {
  if @state.is_asleep {
    if @waiting.size == 0 { fail Stop.asleep }
    if @state.cycles < @waiting[0] { return @idle(1) }
    return Processor { ..self, state: State { ..@state, is_asleep: false } }
  }

  if @is_interrupt_due() {
    return if @has_room(4) { @interrupt() } else { @idle(1) }
  }

  if not @has_room(@state.step_cycles()) { return @idle(1) }

  // Entering the fault handler takes longer than the instruction would have.
  state = @state.step_or_handle()
  if @has_room(state.cycles - @state.cycles) { Processor { ..self, state } } else { @idle(1) }
}

// Nothing is begun that would take the count to 2^63.
pub spec fn Processor.has_room(self, cycles: Int) -> Bool { @state.cycles + cycles < 1 << 63 }

// Lets some cycles pass in which nothing happens.
pub spec fn Processor.idle(self, cycles: Int) -> Processor {
  Processor { ..self, state: State { ..@state, cycles: @state.cycles + cycles } }
}

pub spec fn Processor.is_interrupt_due(self) -> Bool {
  @state.interrupts_enabled and @waiting.size > 0 and @waiting[0] <= @state.cycles
}

pub spec fn Processor.interrupt(self) -> Processor {
  require @waiting.size > 0

  Processor {
    state: State {
      ..@state,
      resume_pc: @state.pc,
      pc: 8,
      interrupts_enabled: false,
      cycles: @state.cycles + 4,
    },
    waiting: @waiting[1..],
    interrupts_taken: @interrupts_taken + 1,
  }
}

// Takes a step, or else enters the fault handler.
pub spec fn State.step_or_handle(self) -> State fails Stop {
  @step() catch stop {
    :faulted(fault) = stop else fail stop
    if @goes_to_host(fault) { fail stop }
    @enter_fault_handler(fault)
  }
}

pub spec fn State.goes_to_host(self, fault: Fault) -> Bool {
  if @fault.handler == 0 or @fault.is_handling { return true }
  :protected(use, address) = fault else return false
  address < @bytes.size and is_allowed(@guards, address / 4096, use)
}

pub spec fn State.enter_fault_handler(self, fault: Fault) -> State {
  noted = FaultState {
    handler: @fault.handler,
    pc: @pc,
    cause: match fault {
      :protected(:fetch, _) => 1
      :protected(:read, _) => 2
      :protected(:write, _) => 3
      :misaligned(_) => 4
      :illegal_instruction => 5
    },
    address: match fault {
      :protected(_, address) | :misaligned(address) => address
      :illegal_instruction => @pc
    },
    interrupts_were_enabled: @interrupts_enabled,
    is_handling: true,
  }

  State { ..self, fault: noted, pc: @fault.handler, interrupts_enabled: false, cycles: @cycles + 4 }
}

// Returns the state after one step. A halt or a fault has no such state.
pub spec fn State.step(self) -> State fails Stop {
  opaque

  claim if succeeds {
    @cycles < result.cycles <= @cycles + 3 and result.protection == @protection
  }

  claim never fails :paused
  claim never fails :asleep

  instruction = @fetch() catch fault { fail Stop.faulted(fault) }
  if instruction == :halt { fail Stop.halted }
  @execute(instruction) catch fault { fail Stop.faulted(fault) }
}

// The cycles that the instruction at pc takes for a step, unless it halts or faults.
pub spec fn State.step_cycles(self) -> Int {
  opaque

  claim 1 <= result <= 3
  claim if @step() returns next { next.cycles == @cycles + result }

  instruction = @fetch() catch _ { return 1 }
  match instruction {
    :load(..) | :store(..) => 2
    :block(block) if @get(block.count) > 0 => match block.operation {
      :pad | :search => 1
      :move | :compare => 2
      :translate => 3
    }
    else => 1
  }
}

// Returns the instruction at pc.
pub spec fn State.fetch(self) -> Instruction fails Fault {
  opaque

  decode(@bytes.load_le64(@checked(@pc, 8, :fetch))) else fail Fault.illegal_instruction
}

pub spec fn State.execute(self, instruction: Instruction) -> State fails Fault {
  match instruction {
    :halt => self
    :enable_interrupts => State { ..@next_instruction(1), interrupts_enabled: true }
    :disable_interrupts => State { ..@next_instruction(1), interrupts_enabled: false }
    :resume => State { ..@jump_to(@resume_pc), interrupts_enabled: true }
    :swap_resume(a) => State { ..@set(a, @resume_pc).next_instruction(1), resume_pc: @get(a) }
    :on_fault(a) => State {
      ..@next_instruction(1),
      fault: FaultState { ..@fault, handler: @get(a) },
    }
    :retry => State {
      ..@jump_to(@fault.pc),
      interrupts_enabled: @fault.interrupts_were_enabled,
      fault: FaultState { ..@fault, is_handling: false },
    }
    :fault_info(a, b) => @set(a, @fault.cause).set(b, @fault.address).next_instruction(1)
    :swap_fault(a) => State {
      ..@set(a, @fault.pc).next_instruction(1),
      fault: FaultState { ..@fault, pc: @get(a) },
    }
    :guard(a, b) => @guard(@get(a), @get(b)).next_instruction(1)
    :wait => State { ..@next_instruction(1), is_asleep: true }
    :set(a, k) => @set(a, k).next_instruction(1)
    :add_constant(a, b, k) => @set(a, wrap(@get(b) + k)).next_instruction(1)
    :compute(operator, a, b, c) => @set(a, compute(operator, @get(b), @get(c))).next_instruction(1)
    :load(width, a, b, k) => {
      address = wrap(@get(b) + k)
      @set(a, if width == :byte { @read(address) } else { @read_word(address) }).next_instruction(2)
    }
    :store(:byte, a, b, k) => @write(wrap(@get(b) + k), u8.wrap(@get(a))).next_instruction(2)
    :store(:word, a, b, k) => @write_word(wrap(@get(b) + k), @get(a)).next_instruction(2)
    :jump(k) => @jump(k)
    :call(a, k) => @set(a, wrap(@pc + 8)).jump(k)
    :jump_to(a) => @jump_to(@get(a))
    :branch(condition, a, b, k) => if holds(condition, @get(a), @get(b)) {
      @jump(k)
    } else {
      @next_instruction(1)
    }
    :block(block) => @step_block(block)
  }
}

pub spec fn State.step_block(self, block: Block) -> State fails Fault {
  if @get(block.count) == 0 { return @next_instruction(1) }
  (a, b) = (@get(block.pointer), @get(block.operand))
  match block.operation {
    :move => @write(a, @read(b)).nudge(block.operand, block.direction).pass(block, 2)
    :pad => @write(a, u8.wrap(b)).pass(block, 1)
    :compare => {
      if @read(a) != @read(b) { return @next_instruction(2) }
      @nudge(block.operand, block.direction).pass(block, 2)
    }
    :search => if @read(a) == u8.wrap(b) { @next_instruction(1) } else { @pass(block, 1) }
    :translate => @write(a, @read(wrap(b + @read(a)))).pass(block, 3)
  }
}

// Goes past one byte of a block, and stays at the instruction.
spec fn State.pass(self, block: Block, cost: Int) -> State {
  moved = @nudge(block.pointer, block.direction).nudge(block.count, :backward)
  State { ..moved, cycles: @cycles + cost }
}

spec fn State.nudge(self, register: Register, direction: Direction) -> State {
  @set(register, wrap(@get(register) + if direction == :forward { 1 } else { -1 }))
}

// Goes on to the next instruction.
pub spec fn State.next_instruction(self, cost: Int) -> State {
  State { ..self, pc: wrap(@pc + 8), cycles: @cycles + cost }
}

spec fn State.jump(self, distance: Int) -> State { @jump_to(wrap(@pc + 8 * distance)) }

spec fn State.jump_to(self, pc: u32) -> State { State { ..self, pc, cycles: @cycles + 1 } }

pub spec fn State.get(self, register: Register) -> u32 { @registers[Int(register)] }

pub spec fn State.set(self, register: Register, value: u32) -> State {
  State { ..self, registers: @registers.with_item_at(Int(register), value) }
}

spec fn State.guard(self, address: u32, b: u32) -> State fails Fault {
  if address >= @bytes.size { fail Fault.protected(:write, address) }
  guard = if b == 0 { Access.no_access } else if b == 1 { :read_only } else { :read_write }
  State { ..self, guards: @guards.with_item_at(address / 4096, guard) }
}

spec fn State.read(self, address: u32) -> u8 fails Fault {
  if not is_allowed(@accesses(), address, :read) { fail Fault.protected(:read, address) }
  @bytes[address]
}

spec fn State.write(self, address: u32, byte: u8) -> State fails Fault {
  if not is_allowed(@accesses(), address, :write) { fail Fault.protected(:write, address) }
  State { ..self, bytes: @bytes.with_item_at(address, byte) }
}

spec fn State.read_word(self, address: u32) -> u32 fails Fault {
  @bytes.load_le32(@checked(address, 4, :read))
}

spec fn State.write_word(self, address: u32, word: u32) -> State fails Fault {
  at = @checked(address, 4, :write)
  State { ..self, bytes: @bytes[..at] + word.le_bytes() + @bytes[at + 4..] }
}

// Returns the address of a word or an instruction, if it may be used.
spec fn State.checked(self, address: u32, size: Int, use: Use) -> u32 fails Fault {
  require size == 4 or size == 8

  if refusal(@accesses(), address, size, use) is some(fault) { fail fault }
  address
}

// An access has to be aligned, and then faults at its first refused byte.
pub spec fn refusal(accesses: [Access], address: u32, size: Int, use: Use) -> Fault? {
  opaque

  require size == 1 or size == 4 or size == 8
  claim match result {
    none => address % size == 0
      and are_allowed(accesses, address, address + size, use)
      and address + size <= accesses.size
    some(:misaligned(at)) => address % size != 0 and at == address
    some(:protected(refused, at)) =>
      address % size == 0 and refused == use and is_first_refused(accesses, address, size, use, at)
    some(:illegal_instruction) => false
  }

  if address % size != 0 { return :misaligned(address) }
  for at in address..address + size {
    invariant are_allowed(accesses, address, at, use)

    if not is_allowed(accesses, at, use) { return :protected(use, wrap(at)) }
  }

  none
}

spec fn compute(operator: Operator, b: u32, c: u32) -> u32 {
  match operator {
    :add => wrap(b + c)
    :subtract => wrap(b - c)
    :bit_and => b & c
    :bit_or => b | c
    :bit_xor => b ^ c
    :shift_left => b <<% (c % 32)
    :shift_right => b >> (c % 32)
  }
}

spec fn holds(condition: Condition, a: u32, b: u32) -> Bool {
  match condition {
    :equal => a == b
    :not_equal => a != b
    :below => a < b
    :not_below => not (a < b)
  }
}

pub spec fn wrap(n: Int) -> u32 { u32(n.floor_mod(1 << 32)) }
