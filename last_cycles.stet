// The last few cycles that the count can hold, which a sleep can reach. Nothing is begun that would
// go past the last one.

part of machine

// Nothing takes longer than entering a handler, so whatever begins before this cycle fits.
const safe_limit = last_cycle - max(interrupt_cycles, fault_cycles) + 1

// This takes the place of `interrupt_or_step` once there's no room to enter either handler. A cycle
// passes instead of that, or of a step that's too long.
fn Machine.step_if_it_fits(edit self, until: Cycle) fails Stop {
  spec start = (old self).processor()
  proved require not @cpu.is_asleep, safe_limit <= @cycles < until
  claim if fails stop { start.transition() fails stop and @processor() == start }
  claim if succeeds { @processor().run(until) == start.run(until) }
  claim if succeeds { old @cycles < @cycles < until + 4 }

  is_interrupt_due = @next_interrupt() is some(due) and due <= @cycles
  if is_interrupt_due or not @has_room(@step_cycles()) { return @spend(1) }

  deadline = @cycles + 1  // A block's next step might not fit.
  has_halted = @step(deadline) catch fault {
    if not @can_handle(fault) { fail Stop.faulted(fault) }
    return @spend(1)
  }

  if has_halted { fail Stop.halted }
  proof steps_are_part_of_run(start, @state(), deadline, until)
}

fn Machine.has_room(self, cycles: Size) -> Bool { @cycles <= last_cycle - cycles }

// The cycles that the instruction at pc takes for a step, unless it halts or faults.
fn Machine.step_cycles(self) -> Size {
  claim result == @state().step_cycles()

  check_access(@memory, @cpu.pc, instruction_size, :fetch) catch _ { return 1 }
  match decode(@memory.bytes().load_le64(@cpu.pc)) {
    some(:load(..) | :store(..)) => 2
    some(:block(block)) if @cpu.get(block.count) > 0 => block.operation.cycles_per_byte
    else => 1
  }
}
