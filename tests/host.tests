// The host that runs random programs. Each test says how its own differs.

import random { Rng }
import ./pair { Pair }

// What the host does about a fault that opening some bytes wouldn't mend.
pub type OtherFaults = give_up | skip_instruction

// Runs a program until it halts, or for at most this many runs, and wakes it whenever it's asleep.
// `before_run` returns the cycle to pause at, and `open` is given each byte in the memory that a
// run faults on.
pub fn run_as_host<E>(
  edit pair: Pair,
  edit rng: Rng,
  runs: Int,
  other_faults: OtherFaults,
  before_run: fn(edit Pair, edit Rng) -> Int fails E,
  open: fn(edit Pair, edit Rng, Int) fails E,
  after_run: fn(edit Pair, edit Rng) fails E,
) {
  for _ in 0..runs {
    until = before_run(edit pair, edit rng)
    match pair.run(until) {
      :paused => {}
      :asleep => pair.interrupt_soon(edit rng)
      :faulted(:protected(_, address)) if address < pair.memory_size() =>
        open(edit pair, edit rng, address)
      :faulted(_) if other_faults == :skip_instruction => pair.skip_instruction()
      :faulted(_) | :halted => return
    }

    after_run(edit pair, edit rng)
  }
}
