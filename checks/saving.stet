// Checks that a million waiting interrupts are read and restored quickly, and all in order.

import blockcore { Machine, assemble }
import random
import ./timing { check_time }

const count = 1_000_000

fn schedule_and_restore() {
  in_order = List.filled_by(count, i => i)
  var shuffled = copy in_order, rng = random.new(1)
  rng.shuffle(edit shuffled)

  var machine = Machine.new(assemble([:enable_interrupts, :resume]), 16)
  for time in shuffled { machine.interrupt_at(time) }
  if machine.waiting_times() != in_order { panic("the scheduled times are wrong") }

  var restored = Machine.restore(machine.cpu, machine.memory, 0, 0, shuffled)
  if restored.waiting_times() != in_order { panic("the restored times are wrong") }

  // After the first cycle, each interrupt takes 5 with its handler.
  _ = restored.run(until: 1 + 5 * (count - 1))
  if restored.waiting_times() != [count - 1] { panic("the wrong interrupts were taken") }
}

fn main() {
  check_time("a million waiting interrupts", 3s, schedule_and_restore)
}
