// Checks that setting and asking about protection stay quick at the largest sizes.

import blockcore { Memory }

const memory_size = 1 << 32

data TooSlow { what: Text, time: Duration }

// Only in a full memory can the addresses wrap around without meeting a refused byte.
fn check_long_questions() {
  var memory = Memory.new(memory_size)
  for i in 0..50 { memory.protect(u32(i << 20), 1, :read_only) }

  start = Clock.monotonic()
  if memory.first_refused(5, 1 << 56, :read) is not none { panic("a readable byte was refused") }
  time = Clock.monotonic() - start
  if time > 1s { fail TooSlow { what: "first_refused", time } }
}

fn main() { check_long_questions() }
