// What it means for the emulator to take several of the definition's steps at once.

import ../definition { Processor, State }

// The definition gets from one state to the other, in steps that all begin before the deadline.
// Only the last may be a `:wait`, or enable or disable interrupts, which the deadline depends on.
pub spec fn leads_to(start: State, end: State, deadline: Int) -> Bool {
  opaque

  decreases max(deadline - start.cycles, 0)
  claim if start == end { result }
  claim if result {
    end.protection == start.protection
      and (start == end or start.cycles < end.cycles < deadline + 3)
  }

  if start == end { return true }
  if start.cycles >= deadline { return false }
  next = start.step() catch _ { return false }
  next == end or (keeps_flags(start, next) and leads_to(next, end, deadline))
}

pub spec fn keeps_flags(before: State, after: State) -> Bool {
  after.interrupts_enabled == before.interrupts_enabled and after.is_asleep == before.is_asleep
}

pub proof fn one_step(start: State, end: State, deadline: Int) {
  require start.cycles < deadline, start.step() returns next and next == end
  claim leads_to(start, end, deadline)
}

pub proof fn join_steps(start: State, middle: State, end: State, deadline: Int) {
  require leads_to(start, middle, deadline), leads_to(middle, end, deadline)
  require keeps_flags(start, middle)
  decreases max(deadline - start.cycles, 0)
  claim leads_to(start, end, deadline)

  if start != middle and start.step() returns next and next != middle {
    join_steps(next, middle, end, deadline)
  }
}

// Steps that begin before the run's limit and before any interrupt is due are part of that run.
pub proof fn steps_are_part_of_run(start: Processor, end: State, deadline: Int, until: Int) {
  require leads_to(start.state, end, deadline), deadline <= until
  require not start.state.is_asleep, end.cycles < 1 << 63
  require if start.state.interrupts_enabled and start.waiting.size > 0 {
    deadline <= start.waiting[0]
  }

  decreases max(deadline - start.state.cycles, 0)
  claim start.run(until) == Processor { ..start, state: end }.run(until)

  if start.state != end and start.state.step() returns next and next != end {
    steps_are_part_of_run(Processor { ..start, state: next }, end, deadline, until)
  }
}
