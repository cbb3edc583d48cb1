// Harms that no run can do. The emulator would share any mistake in definition.stet, so these say
// what a user relies on without going by that file's rules.

import ./definition { Processor, State }
import ./instructions { Block }
import ./memory { is_allowed }

// A run changes no protection, and no byte that's protected against writing.
pub proof fn protected_bytes_are_kept(start: Processor, until: Int) {
  decreases max(until - start.state.cycles, 0)
  claim keeps_protected_bytes(start.state, start.run(until).processor.state)

  if start.state.cycles >= until { return }
  if start.is_interrupt_due() {
    protected_bytes_are_kept(start.interrupt(), until)
  } else {
    if start.state.step() returns state {
      prove keeps_protected_bytes(start.state, state)
      protected_bytes_are_kept(Processor { ..start, state }, until)
    }
  }
}

pub spec fn keeps_protected_bytes(before: State, after: State) -> Bool {
  after.accesses() == before.accesses() and every at, access in before.accesses() {
    access == :read_write or after.bytes[at] == before.bytes[at]
  }
}

// A byte only faults if it's past the end of the memory, or protected against that very use.
pub proof fn allowed_bytes_never_fault(start: Processor, until: Int) {
  decreases max(until - start.state.cycles, 0)
  claim if start.run(until).stop is :faulted(:protected(use, address)) {
    not is_allowed(start.state.accesses(), address, use)
  }

  if start.state.cycles >= until { return }
  if start.is_interrupt_due() {
    allowed_bytes_never_fault(start.interrupt(), until)
  } else {
    if start.state.step() returns state {
      allowed_bytes_never_fault(Processor { ..start, state }, until)
    }
  }
}

// Each interrupt is either counted as taken or still waiting, and none is taken before its time.
pub proof fn no_interrupt_is_lost(start: Processor, until: Int) {
  decreases max(until - start.state.cycles, 0)
  claim accounts_for_interrupts(start, start.run(until).processor)

  if start.state.cycles >= until { return }
  if start.is_interrupt_due() {
    no_interrupt_is_lost(start.interrupt(), until)
  } else {
    if start.state.step() returns state {
      no_interrupt_is_lost(Processor { ..start, state }, until)
    }
  }
}

pub spec fn accounts_for_interrupts(before: Processor, after: Processor) -> Bool {
  taken = after.interrupts_taken - before.interrupts_taken
  0 <= taken <= before.pending.size
    and after.pending == before.pending[taken..]
    and after.state.cycles >= before.state.cycles + 4 * taken
    and every i in 0..taken { before.pending[i] + 4 <= after.state.cycles }
}

// Stopping at any cycle and going on gives the same ending as not stopping.
pub proof fn pause_is_harmless(start: Processor, pause: Int, until: Int) {
  require pause <= until
  decreases max(pause - start.state.cycles, 0)
  claim start.run(pause).processor.run(until) == start.run(until)

  if start.state.cycles >= pause { return }
  if start.is_interrupt_due() {
    pause_is_harmless(start.interrupt(), pause, until)
  } else {
    if start.state.step() returns state {
      pause_is_harmless(Processor { ..start, state }, pause, until)
    }
  }
}

// Nothing that a run does depends on a byte that it may not read.
pub proof fn hidden_bytes_never_show(a: Processor, b: Processor, until: Int) {
  require look_alike(a, b)
  decreases max(until - a.state.cycles, 0)
  claim a.run(until).stop == b.run(until).stop
    and look_alike(a.run(until).processor, b.run(until).processor)

  if a.state.cycles >= until { return }
  if a.is_interrupt_due() {
    hidden_bytes_never_show(a.interrupt(), b.interrupt(), until)
  } else {
    step_ignores_hidden_bytes(a.state, b.state)
    if a.state.step() returns next_a and b.state.step() returns next_b {
      hidden_bytes_never_show(
        Processor { ..a, state: next_a },
        Processor { ..b, state: next_b },
        until,
      )
    }
  }
}

// They only differ in bytes that have no access.
pub spec fn look_alike(a: Processor, b: Processor) -> Bool {
  b == Processor { ..a, state: b.state } and states_look_alike(a.state, b.state)
}

spec fn states_look_alike(a: State, b: State) -> Bool {
  b.bytes.size == a.bytes.size
    and b == State { ..a, bytes: b.bytes }
    and every at, access in a.accesses() { access == :no_access or a.bytes[at] == b.bytes[at] }
}

proof fn step_ignores_hidden_bytes(a: State, b: State) {
  require states_look_alike(a, b)
  claim if a.step() fails stop { b.step() fails stop }
  claim if a.step() returns next { b.step() returns other and states_look_alike(next, other) }

  prove (if a.fetch() fails fault { b.fetch() fails fault })
    and (if a.fetch() returns instruction { b.fetch() returns other and other == instruction })

  if a.fetch() returns instruction {
    prove if a.execute(instruction) fails fault { b.execute(instruction) fails fault }
    prove if a.execute(instruction) returns next {
      b.execute(instruction) returns other and states_look_alike(next, other)
    }
  }
}

// If a handler puts back the registers, the memory and resume_pc, then once it resumes, a block
// takes the very step that the interrupt held up. So no byte is repeated or skipped.
pub proof fn block_resumes_in_place(start: Processor, handled: State, block: Block) {
  spec entered = start.interrupt().state
  spec resumed = handled.execute(:resume)

  require start.is_interrupt_due(),
    start.state.fetch() returns instruction and instruction == :block(block)
  require handled == State { ..entered, pc: handled.pc, cycles: handled.cycles }

  claim if start.state.step() fails stop { resumed.step() fails stop }
  claim if start.state.step() returns next {
    delay = resumed.cycles - start.state.cycles
    resumed.step() == State { ..next, resume_pc: start.state.pc, cycles: next.cycles + delay }
  }

  unfold resumed.fetch()
}
