// What it means for the emulator to take several of the definition's steps at once.

import ../definition { State }

// The definition gets from one state to the other, in steps that all begin before the deadline.
// Only the last may enable or disable interrupts, since the deadline depends on that.
pub spec fn leads_to(start: State, end: State, deadline: Int) -> Bool {
  opaque

  decreases max(deadline - start.cycles, 0)
  claim if start == end { result }
  claim if result {
    end.accesses == start.accesses and (start == end or start.cycles < end.cycles < deadline + 3)
  }

  if start == end { return true }
  if start.cycles >= deadline { return false }
  next = start.step() catch _ { return false }
  next == end
    or (next.interrupts_enabled == start.interrupts_enabled and leads_to(next, end, deadline))
}

pub proof fn one_step(start: State, end: State, deadline: Int) {
  require start.cycles < deadline, start.step() returns next and next == end
  claim leads_to(start, end, deadline)

  unfold leads_to(start, end, deadline)
}

pub proof fn join_steps(start: State, middle: State, end: State, deadline: Int) {
  require leads_to(start, middle, deadline), leads_to(middle, end, deadline)
  require middle.interrupts_enabled == start.interrupts_enabled
  decreases max(deadline - start.cycles, 0)
  claim leads_to(start, end, deadline)

  unfold leads_to(start, middle, deadline)
  unfold leads_to(start, end, deadline)
  if start != middle and start.step() returns next and next != middle {
    join_steps(next, middle, end, deadline)
  }
}
