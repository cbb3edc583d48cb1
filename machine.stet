// The processor: its state, and a step that can run any instruction. Most are run by the quicker
// loop in sprint.stet.

part last_cycles, sprint

import ./access { Access, Use, are_allowed, is_allowed }
import ./blocks
import ./cpu { Cpu }
import ./definition { Ending, Processor, State, refusal, state_of }
import ./fault { Fault }
import ./instructions {
  Block, Condition, Direction, Distance, Operation, Operator, Register, Width, decode,
  instruction_size,
}
import ./laws { accounts_for_interrupts, keeps_protected_bytes }
import ./memory { Memory, MemorySize, OutOfRange, page_size }
import ./proofs/steps { keeps_flags, leads_to, one_step, steps_are_part_of_run }
import ./proofs/stretches { is_at, is_block_allowed, is_next, is_stretch, one_more_step }
import ./queue { Cycle, Queue, last_cycle }
import ./rows

// The second instruction, so a program that takes interrupts begins by jumping over it.
const interrupt_handler_address = 8

const interrupt_cycles = 4
const fault_cycles = 4

// README.md's limit for a save. It isn't there to stop an overflow: a machine can run past it.
const max_restored_cycles = 1 << 62

// After a halt or a fault, pc is still at that instruction. `asleep` means that no interrupt is
// waiting to wake the processor.
pub type Stop = halted | paused | faulted(Fault) | asleep

// The host may edit the cpu and the memory between runs. A copy of a Machine is a snapshot.
pub type Machine {
  pub cpu: Cpu,
  pub memory: Memory,
  pub readonly cycles: Cycle,
  pub readonly interrupts_taken: Int,
  waiting: Queue,
}
  // So a machine's own count of interrupts is never refused, and never overflows.
  claim 0 <= 4 * @interrupts_taken <= @cycles

// Makes a machine that's about to run a program, which it loads at address 0.
pub fn Machine.new(program: [u8], memory_size: MemorySize) -> Machine fails OutOfRange {
  claim fails == (program.size > memory_size)
  claim if succeeds { result.processor() == Processor.loaded(program, memory_size) }

  var memory = Memory.new(memory_size)
  memory.write(0, program)
  Machine { cpu: Cpu {}, memory, cycles: 0, interrupts_taken: 0, waiting: Queue.new() }
}

// The part of a save that's wrong, and the number that it held.
pub type RestoreError = bad_cycles(Int) | bad_interrupts_taken(Int) | bad_waiting_time(Int)

pub RestoreError is Shown {
  fn text(self) -> Text {
    match self {
      :bad_cycles(count) => "the cycle count {count} isn't from 0 to 2^62"
      :bad_interrupts_taken(count) =>
        "the count of interrupts taken, {count}, isn't from 0 to a quarter of the cycle count"
      :bad_waiting_time(time) => "the waiting time {time} is negative"
    }
  }
}

// Makes a machine that goes on from where another stopped. The waiting times may be in any order.
// The numbers may come from a damaged file, so any Int can be passed.
pub fn Machine.restore(
  cpu: Cpu,
  take memory: Memory,
  cycles: Int,
  interrupts_taken: Int,
  waiting_times: [Int],
) -> Machine fails RestoreError {
  claim never panics
  claim terminates

  // It names the first part that's wrong, and accepts everything else.
  claim if cycles < 0 or cycles > 1 << 62 {
    fails :bad_cycles(count) and count == cycles
  } else if interrupts_taken < 0 or 4 * interrupts_taken > cycles {
    fails :bad_interrupts_taken(count) and count == interrupts_taken
  } else if waiting_times.any(time => time < 0) {
    fails :bad_waiting_time(time) and time < 0 and waiting_times.has(time)
  } else {
    succeeds
  }

  // It takes no cycles and no interrupt, and each time waits as often as it was given.
  claim if succeeds {
    result.state() == state_of(cpu, old memory, cycles)
      and result.interrupts_taken == interrupts_taken
      and is_permutation(result.processor().waiting, waiting_times)
  }

  if cycles < 0 or cycles > max_restored_cycles { fail :bad_cycles(cycles) }
  if interrupts_taken < 0 or interrupts_taken > cycles / interrupt_cycles {
    fail :bad_interrupts_taken(interrupts_taken)
  }

  var times = List<Cycle>()
  for time in waiting_times {
    if time < 0 { fail :bad_waiting_time(time) }
    times.push(time)
  }

  Machine { cpu, memory, cycles, interrupts_taken, waiting: Queue.of(times) }
}

// The machine as definition.stet sees it.
internal spec fn Machine.processor(self) -> Processor {
  Processor { state: @state(), waiting: @waiting.times(), interrupts_taken: @interrupts_taken }
}

spec fn Machine.state(self) -> State { state_of(@cpu, @memory, @cycles) }

// Schedules an interrupt. It's taken before the first step that would begin at that time or later
// with interrupts enabled. Times may come in any order, and one that's repeated interrupts twice.
pub fn Machine.interrupt_at(edit self, time: Cycle) {
  spec before = (old self).processor()
  claim is_permutation(@processor().waiting, before.waiting + [time])
  claim @processor() == Processor { ..before, waiting: @processor().waiting }

  @waiting.add(time)
}

// Returns the time of each interrupt that hasn't been taken, earliest first. One that's overdue
// still has the time that it was given.
pub fn Machine.waiting_times(self) -> List<Cycle> {
  claim result == @processor().waiting and result.is_sorted()

  @waiting.list()
}

// Runs until the program halts, has a fault that it can't handle or sleeps with nothing to wake it,
// or else pauses when `until` cycles have passed since the machine started. A step that began
// before then is finished, but a sleep isn't. Call it again to continue.
pub fn Machine.run(edit self, until: Cycle = last_cycle) -> Stop {
  // It stops as the definition does, with the same registers, memory, cycles and interrupts.
  spec start = (old self).processor()
  spec expected = start.run(until)
  claim Ending { stop: result, processor: @processor() } == expected
  claim terminates
  claim never panics

  // It changes no protection or protected byte, faults on no allowed one, and loses no interrupt.
  claim keeps_protected_bytes(start.state, @state()) by {
    laws.protected_bytes_are_kept(start, until)
  }

  claim if result is :faulted(:protected(use, address)) {
    not is_allowed(@memory.accesses(), address, use)
  } by {
    laws.allowed_bytes_never_fault(start, until)
  }

  claim accounts_for_interrupts(start, @processor()) by { laws.no_interrupt_is_lost(start, until) }

  // It only stops as asleep if no interrupt is waiting, however far off.
  claim if result == :asleep { @cpu.is_asleep and @processor().waiting.size == 0 }

  // It never pauses early, and is at most 3 cycles late, since no step takes more than 4.
  claim result != :paused or @cycles >= until
  claim @cycles == old @cycles or @cycles < until + 4

  while @cycles < until {
    invariant @processor().run(until) == expected
    decreases 2 * (until - @cycles) + Int(@cpu.is_asleep)

    if @cpu.is_asleep {
      wake_time = @waiting.earliest() else return :asleep
      @sleep(wake_time, until)
      continue
    }

    spec before = @processor()
    @sprint(min(until, safe_limit))
    proof {
      laws.pause_is_harmless(before, min(until, safe_limit), until)
      laws.pause_is_harmless(@processor(), min(until, safe_limit), until)
    }

    if @cycles >= until { break }
    if @cycles < safe_limit {
      @interrupt_or_step(until) catch stop { return stop }
    } else {
      @step_if_it_fits(until) catch stop { return stop }
    }
  }

  :paused
}

// Does whatever a sprint stopped before.
fn Machine.interrupt_or_step(edit self, until: Cycle) fails Stop {
  spec start = (old self).processor()
  proved require not @cpu.is_asleep, @cycles < until, @cycles < safe_limit
  claim if fails stop { start.transition() fails stop and @processor() == start }
  claim if succeeds { @processor().run(until) == start.run(until) }
  claim if succeeds { old @cycles < @cycles < until + 4 }

  proof unfold start.run(until)
  var deadline = min(until, safe_limit)
  if @next_interrupt() is some(due) {
    if due <= @cycles {
      @waiting.remove(1)
      return @enter_interrupt_handler()
    }

    deadline = min(due, deadline)
  }

  has_halted = @step(deadline) catch fault {
    if not @can_handle(fault) { fail Stop.faulted(fault) }
    return @enter_fault_handler(fault)
  }

  if has_halted { fail Stop.halted }
  proof steps_are_part_of_run(start, @state(), deadline, until)
}

// When the next interrupt is due. There's none while they're disabled.
fn Machine.next_interrupt(self) -> Cycle? {
  claim @processor().is_interrupt_due() == (result is some(due) and due <= @cycles)

  if @cpu.interrupts_enabled { @waiting.earliest() } else { none }
}

// Sleeps until the earliest waiting time and wakes, unless the run's limit is reached.
fn Machine.sleep(edit self, wake_time: Cycle, until: Cycle) {
  spec start = (old self).processor()
  proved require @cpu.is_asleep, @waiting.times().first() == wake_time, @cycles < until
  claim @processor().run(until) == start.run(until)
  claim old @cycles <= @cycles <= until and @cpu.is_asleep == (@cycles == until)

  end = min(wake_time, until)
  if @cycles < end {
    @cycles = end
    proof {
      laws.sleep_only_passes_time(start, end)
      laws.pause_is_harmless(start, end, until)
    }
  }

  if @cycles < until {
    proof laws.waking_is_immediate(@processor(), until)
    @cpu.is_asleep = false
  }
}

inline fn Machine.enter_interrupt_handler(edit self) {
  proved require @has_room(interrupt_cycles)

  @cpu.resume_pc = @cpu.pc
  @cpu.pc = interrupt_handler_address
  @cpu.interrupts_enabled = false
  @spend(interrupt_cycles)
  @interrupts_taken += 1
}

// A fault that's only due to the host's protection is the host's to mend.
fn Machine.can_handle(self, fault: Fault) -> Bool {
  claim result == not @state().goes_to_host(fault)

  if @cpu.fault.handler == 0 or @cpu.fault.is_handling { return false }
  match fault {
    :protected(use, address) => not @memory.guard_at(address).allows(use)
    :misaligned(_) | :illegal_instruction => true
  }
}

fn Machine.enter_fault_handler(edit self, fault: Fault) {
  proved require @has_room(fault_cycles)
  claim @state() == (old self).state().enter_fault_handler(fault)

  (@cpu.fault.cause, @cpu.fault.address) = match fault {
    :protected(:fetch, address) => (1, address)
    :protected(:read, address) => (2, address)
    :protected(:write, address) => (3, address)
    :misaligned(address) => (4, address)
    :illegal_instruction => (5, @cpu.pc)
  }

  @cpu.fault.pc = @cpu.pc
  @cpu.fault.interrupts_were_enabled = @cpu.interrupts_enabled
  @cpu.fault.is_handling = true
  @cpu.pc = @cpu.fault.handler
  @cpu.interrupts_enabled = false
  @spend(fault_cycles)
}

// Runs the instruction at pc, or those steps of a block that begin before the deadline. Returns
// whether the program halted.
fn Machine.step(edit self, deadline: Cycle) -> Bool fails Fault {
  require @cycles < deadline
  proved require deadline <= safe_limit
    or (deadline == @cycles + 1 and @cycles + @state().step_cycles() <= last_cycle)
  claim @cycles == old @cycles or @cycles < deadline + 4

  // It takes the definition's steps, or else halts or faults as that does and changes nothing.
  spec start = (old self).state()
  claim if fails fault { start.step() fails :faulted(fault) and @state() == start }
  claim if succeeds and result { start.step() fails :halted and @state() == start }
  claim if succeeds and not result {
    leads_to(start, @state(), deadline) and @cycles > old @cycles
  }

  proof {
    unfold start.step()
    unfold start.fetch()
  }

  pc = @cpu.pc
  check_access(@memory, pc, instruction_size, :fetch)
  instruction = decode(@memory.bytes().load_le64(pc)) else fail Fault.illegal_instruction
  prove start.fetch() returns fetched and fetched == instruction
  var next = pc +% instruction_size, cost = 1
  match instruction {
    :halt => return true
    :enable_interrupts => @cpu.interrupts_enabled = true
    :disable_interrupts => @cpu.interrupts_enabled = false
    :resume => {
      next = @cpu.resume_pc
      @cpu.interrupts_enabled = true
    }
    :swap_resume(register) => swap(edit @cpu.resume_pc, edit @cpu.registers[Int(register)])
    :on_fault(handler) => @cpu.fault.handler = @cpu.get(handler)
    :retry => {
      next = @cpu.fault.pc
      @cpu.interrupts_enabled = @cpu.fault.interrupts_were_enabled
      @cpu.fault.is_handling = false
    }
    :fault_info(cause, address) => {
      @cpu.set(cause, @cpu.fault.cause)
      @cpu.set(address, @cpu.fault.address)
    }
    :swap_fault(register) => swap(edit @cpu.fault.pc, edit @cpu.registers[Int(register)])
    :guard(address, access) => guard(edit @memory, @cpu.get(address), @cpu.get(access))
    :wait => @cpu.is_asleep = true
    :set(to, value) => @cpu.set(to, value)
    :add_constant(to, from, amount) => @cpu.set(to, @cpu.get(from) +% u32.wrap(amount))
    :compute(operator, to, left, right) => {
      @cpu.set(to, compute(operator, @cpu.get(left), @cpu.get(right)))
    }
    :load(width, to, base, offset) => {
      @cpu.set(to, load(@memory, width, @cpu.get(base) +% u32.wrap(offset)))
      cost = 2
    }
    :store(width, from, base, offset) => {
      store(edit @memory, width, @cpu.get(base) +% u32.wrap(offset), @cpu.get(from))
      cost = 2
    }
    :jump(distance) => next = jump_target(pc, distance)
    :call(link, distance) => {
      @cpu.set(link, next)
      next = jump_target(pc, distance)
    }
    :jump_to(target) => next = @cpu.get(target)
    :branch(condition, left, right, distance) => {
      if holds(condition, @cpu.get(left), @cpu.get(right)) { next = jump_target(pc, distance) }
    }
    :block(block) => {
      progress =
        blocks.advance(block, edit @cpu, edit @memory, deadline - @cycles, proof_only(@cycles))
      if not progress.is_finished { next = pc }
      cost = progress.cycles
    }
  }

  @cpu.pc = next
  @spend(cost)
  proof if instruction is not :block(_) {
    prove start.execute(instruction) returns end and end == @state() by { cases instruction }
    one_step(start, @state(), deadline)
  }

  false
}

fn Machine.spend(edit self, cycles: Size) {
  proved require @has_room(cycles)

  @cycles += cycles
}

fn jump_target(pc: u32, distance: Distance) -> u32 { pc +% u32.wrap(distance) *% instruction_size }

fn compute(operator: Operator, left: u32, right: u32) -> u32 {
  match operator {
    :add => left +% right
    :subtract => left -% right
    :bit_and => left & right
    :bit_or => left | right
    :bit_xor => left ^ right
    :shift_left => left <<% (right & 31)
    :shift_right => left >> (right & 31)
  }
}

fn holds(condition: Condition, left: u32, right: u32) -> Bool {
  match condition {
    :equal => left == right
    :not_equal => left != right
    :below => left < right
    :not_below => left >= right
  }
}

fn load(memory: Memory, width: Width, address: u32) -> u32 fails Fault {
  check_access(memory, address, width.size, :read)
  match width {
    :byte => memory.bytes()[address]
    :word => memory.bytes().load_le32(address)
  }
}

fn store(edit memory: Memory, width: Width, address: u32, value: u32) fails Fault {
  check_access(memory, address, width.size, :write)
  match width {
    :byte => memory.bytes()[address] = u8.wrap(value)
    :word => memory.bytes().store_le32(address, value)
  }
}

fn guard(edit memory: Memory, address: u32, code: u32) fails Fault {
  access: Access = match code {
    0 => :no_access
    1 => :read_only
    else => :read_write
  }

  memory.set_guard(address, access) catch _ { fail Fault.protected(:write, address) }
}

inline fn check_access(memory: Memory, address: u32, size: Size, use: Use) fails Fault {
  require size.is_power_of_two()
  proved require size == 1 or size == 4 or size == 8
  claim if fails fault { refusal(memory.accesses(), address, size, use) == fault }
  claim if succeeds { refusal(memory.accesses(), address, size, use) is none }

  if (Int(address) & (size - 1)) != 0 { fail Fault.misaligned(address) }
  if Int(address) + size <= memory.bytes().size and memory.page_allows(address, use) { return }
  if memory.first_refused(address, size, use) is some(at) { fail Fault.protected(use, at) }
}
