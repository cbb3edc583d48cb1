// Checks that setting and asking about protection stay quick at the largest sizes.

import blockcore { Memory, OutOfRange }

const memory_size = 1 << 32

data TooSlow { what: Text, time: Duration }

fn check_time(what: Str, limit: Duration, work: fn() fails OutOfRange) {
  start = Clock.monotonic()
  work()
  time = Clock.monotonic() - start
  if time > limit { fail TooSlow { what, time } }
}

// Only in a full memory can the addresses wrap around without meeting a refused byte.
fn check_long_questions() {
  var memory = Memory.new(memory_size)
  for i in 0..50 { memory.protect(u32(i << 20), 1, :read_only) }

  check_time("first_refused", 1s, () => {
    if memory.first_refused(5, 1 << 56, :read) is not none { panic("a readable byte was refused") }
  })
}

// Fences off every other page from the top down, as for stacks, and then every other byte.
fn check_fences() {
  var memory = Memory.new(memory_size)
  check_time("fencing pages", 3s, () => {
    for i in reverse 0..1 << 19 { memory.protect(u32(8192 * i), 4096, :no_access) }
  })

  memory = Memory.new(1 << 18)
  check_time("fencing bytes", 3s, () => {
    for i in 0..1 << 17 { memory.protect(u32(2 * i), 1, :read_only) }
  })
}

fn main() {
  check_long_questions()
  check_fences()
}
