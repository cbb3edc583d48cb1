// Harms that no run can do. The emulator would share any mistake in definition.stet, so these say
// what a user relies on without going by that file's rules.

import ./access { Access, is_allowed }
import ./definition { Ending, Processor, State }
import ./fault { Fault }
import ./instructions { Block }
import ./queue { is_in_order }

// A run never changes the host's protection, or a byte that this protects against writing.
pub proof fn protected_bytes_are_kept(start: Processor, until: Int) {
  decreases start.work_left(until)
  claim keeps_protected_bytes(start.state, start.run(until).processor.state)

  if start.state.cycles >= until { return }
  if start.state.step_or_handle() returns state { step_obeys_guards(start.state, state) }
  if start.transition() returns next { protected_bytes_are_kept(next, until) }
}

pub spec fn keeps_protected_bytes(before: State, after: State) -> Bool {
  after.protection == before.protection and every at, access in before.protection {
    access == :read_write or after.bytes[at] == before.bytes[at]
  }
}

// A program can open its own guards, so this is about one step. That only changes a byte if both
// the protection and the guard allow it, and only changes a guard if it's a `:guard` of that page.
pub proof fn step_obeys_guards(start: State, next: State) {
  require start.step_or_handle() returns end and end == next
  claim every at, access in start.protection {
    next.bytes[at] == start.bytes[at]
      or (access == :read_write and start.guards[at / 4096] == :read_write)
  }

  claim every page, guard in start.guards {
    next.guards[page] == guard
      or (start.fetch() returns :guard(a, _) and start.get(a) / 4096 == page)
  }
}

// A byte only faults if it's past the end of the memory, or is protected or guarded against that
// very use.
pub proof fn allowed_bytes_never_fault(start: Processor, until: Int) {
  decreases start.work_left(until)
  claim if start.run(until).stop is :faulted(:protected(use, address)) {
    not is_allowed(start.run(until).processor.state.accesses(), address, use)
  }

  if start.state.cycles >= until { return }
  if start.transition() returns next { allowed_bytes_never_fault(next, until) }
}

// Each interrupt is either counted as taken or still waiting, and none is taken before its time.
pub proof fn no_interrupt_is_lost(start: Processor, until: Int) {
  decreases start.work_left(until)
  claim accounts_for_interrupts(start, start.run(until).processor)

  if start.state.cycles >= until { return }
  if start.transition() returns next { no_interrupt_is_lost(next, until) }
}

pub spec fn accounts_for_interrupts(before: Processor, after: Processor) -> Bool {
  taken = after.interrupts_taken - before.interrupts_taken
  0 <= taken <= before.waiting.size
    and after.waiting == before.waiting[taken..]
    and after.state.cycles >= before.state.cycles + 4 * taken
    and every i in 0..taken { before.waiting[i] + 4 <= after.state.cycles }
}

// Stopping at any cycle and going on gives the same ending as not stopping.
pub proof fn pause_is_harmless(start: Processor, pause: Int, until: Int) {
  require pause <= until
  decreases start.work_left(pause)
  claim start.run(pause).processor.run(until) == start.run(until)

  if start.state.cycles >= pause { return }
  if start.transition() returns next { pause_is_harmless(next, pause, until) }
}

// Nothing that a run does depends on a byte that the host doesn't let it read.
pub proof fn hidden_bytes_never_show(a: Processor, b: Processor, until: Int) {
  require look_alike(a, b)
  decreases a.work_left(until)
  claim a.run(until).stop == b.run(until).stop
    and look_alike(a.run(until).processor, b.run(until).processor)

  if a.state.cycles >= until { return }
  step_ignores_hidden_bytes(a.state, b.state, a.state.protection)
  if a.transition() returns next_a and b.transition() returns next_b {
    hidden_bytes_never_show(next_a, next_b, until)
  }
}

// They only differ in bytes to which the host gives no access.
pub spec fn look_alike(a: Processor, b: Processor) -> Bool {
  b == Processor { ..a, state: b.state } and states_look_alike(a.state, b.state, a.state.protection)
}

// They only differ in bytes that have no access in this list.
spec fn states_look_alike(a: State, b: State, accesses: [Access]) -> Bool {
  b.bytes.size == a.bytes.size
    and accesses.size == a.bytes.size
    and b == State { ..a, bytes: b.bytes }
    and every at, access in accesses { access == :no_access or a.bytes[at] == b.bytes[at] }
}

// No step depends on any bytes that the protection or a guard hides as it begins.
proof fn step_ignores_hidden_bytes(a: State, b: State, accesses: [Access]) {
  require states_look_alike(a, b, accesses)
  require every at, access in accesses {
    access != :no_access or a.protection[at] == :no_access or a.guards[at / 4096] == :no_access
  }

  claim a.step_cycles() == b.step_cycles()
  claim if a.step() fails stop { b.step() fails stop }
  claim if a.step() returns next {
    b.step() returns other and states_look_alike(next, other, accesses)
  }

  prove (if a.fetch() fails fault { b.fetch() fails fault })
    and (if a.fetch() returns instruction { b.fetch() returns other and other == instruction })

  if a.fetch() returns instruction {
    prove if a.execute(instruction) fails fault { b.execute(instruction) fails fault }
    prove if a.execute(instruction) returns next {
      b.execute(instruction) returns other and states_look_alike(next, other, accesses)
    }
  }
}

// If a handler puts back the registers, the memory and resume_pc, then once it resumes, a block
// takes the very step that the interrupt held up. So no byte is repeated or skipped.
pub proof fn block_resumes_in_place(start: Processor, handled: State, block: Block) {
  spec entered = start.interrupt().state
  spec resumed = handled.execute(:resume)

  require start.is_interrupt_due(),
    start.state.fetch() returns instruction and instruction == :block(block)
  require handled == State { ..entered, pc: handled.pc, cycles: handled.cycles }

  claim if start.state.step() fails stop { resumed.step() fails stop }
  claim if start.state.step() returns next {
    delay = resumed.cycles - start.state.cycles
    resumed.step() == State { ..next, resume_pc: start.state.pc, cycles: next.cycles + delay }
  }

  // The same bytes are at the same pc, so the same block is fetched.
  unfold resumed.fetch()
}

// If a fault handler puts back the registers and retries, a block takes the very step that it would
// have if the guards and the memory had been as the handler left them. The interrupt flag and
// resume_pc come back too, so that holds inside an interrupt handler.
pub proof fn block_retries_in_place(start: State, fault: Fault, handled: State, block: Block) {
  require start.step() fails :faulted(fault), start.step_or_handle() succeeds
  require handled.bytes.size == start.bytes.size

  spec entered = start.step_or_handle()
  spec opened = State { ..start, guards: handled.guards, bytes: handled.bytes }
  spec retried = handled.execute(:retry)

  require handled == State {
    ..entered,
    guards: handled.guards,
    bytes: handled.bytes,
    pc: handled.pc,
    cycles: handled.cycles,
  }

  require opened.fetch() returns instruction and instruction == :block(block)

  // So the block's next fault can be handled too.
  claim retried.fault.handler == start.fault.handler and not retried.fault.is_handling

  claim if opened.step() fails stop { retried.step() fails stop }
  claim if opened.step() returns next {
    delay = retried.cycles - start.cycles
    retried.step() == State { ..next, fault: retried.fault, cycles: next.cycles + delay }
  }
}

// Until some interrupt's time has come, a sleeping processor changes nothing but its cycle count.
pub proof fn sleep_only_passes_time(start: Processor, until: Int) {
  require start.state.is_asleep, start.state.cycles <= until
  require start.waiting.size > 0, every time in start.waiting { until <= time }
  decreases until - start.state.cycles
  claim start.run(until) == Ending {
    stop: :paused,
    processor: Processor { ..start, state: State { ..start.state, cycles: until } },
  }

  if start.state.cycles < until { sleep_only_passes_time(start.idle(1), until) }
}

// Once any interrupt's time has come, a sleeping processor goes on just as if it were awake. So
// waking takes no cycles, changes nothing else and uses up no interrupt.
pub proof fn waking_is_immediate(start: Processor, until: Int) {
  require start.state.cycles < until, is_in_order(start.waiting)
  require any time in start.waiting { time <= start.state.cycles }
  claim start.run(until)
    == Processor { ..start, state: State { ..start.state, is_asleep: false } }.run(until)
}

// Nothing but a `:wait` puts the processor to sleep.
pub proof fn only_a_wait_sleeps(start: Processor) {
  require not start.state.is_asleep
  claim if start.transition() returns next and next.state.is_asleep {
    start.state.fetch() returns :wait
  }
}
