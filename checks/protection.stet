// Checks that setting and asking about protection stay quick at the largest sizes.

import blockcore { Access, Memory, Region }
import random
import ./timing { check_time, time_of }

const memory_size = 1 << 32

// Only in a full memory can the addresses wrap around without meeting a refused byte.
fn check_long_questions() {
  var memory = Memory.new(memory_size)
  for i in 0..50 { memory.protect(u32(i << 20), 1, :read_only) }

  check_time("first_refused", 1s, () => {
    if memory.first_refused(5, 1 << 56, :read) is not none { panic("a readable byte was refused") }
  })
}

// Fences off every other page from the top down, as for stacks, and then every other byte.
fn check_fences() {
  var memory = Memory.new(memory_size)
  check_time("fencing pages", 3s, () => {
    for i in reverse 0..1 << 19 { memory.protect(u32(8192 * i), 4096, :no_access) }
  })

  memory = Memory.new(1 << 18)
  check_time("fencing bytes", 3s, () => {
    for i in 0..1 << 17 { memory.protect(u32(2 * i), 1, :read_only) }
  })

  // Here a page has all three accesses, and its closed bytes come after all of its other ranges.
  memory.protect(0, 1 << 18, :no_access)
  check_time("opening bytes", 3s, () => {
    for i in 0..1 << 17 {
      memory.protect(u32(i), 1, if i % 2 == 0 { :read_only } else { :read_write })
    }
  })
}

type Order = upward | downward | shuffled

// A memory with one access is cut into pieces of one size, and every other piece gets another.
data Layout { background: Access, access: Access, piece_size: Size, order: Order }

fn pieces_in(order: Order, count: Size) -> List<Int> {
  var pieces = List.filled_by(count, i => 2 * i), rng = random.new(1)
  match order {
    :upward => {}
    :downward => pieces.reverse()
    :shuffled => rng.shuffle(edit pieces)
  }

  pieces
}

// Protects the pieces, and then looks each one up and gives it its old access again.
fn Layout.make_and_undo(self, pieces: [Int]) {
  size = 2 * pieces.size * @piece_size
  var memory = Memory.new(size)
  memory.protect(0, size, @background)
  for piece in pieces {
    memory.protect(u32(piece * @piece_size), @piece_size, @access)
  }

  for piece in pieces {
    start = piece * @piece_size
    check_region(memory, Region { start, end: start + @piece_size, access: @access })
    memory.protect(u32(start), @piece_size, @background)
  }

  check_region(memory, Region { start: 0, end: size, access: @background })
}

fn check_region(memory: Memory, expected: Region) {
  if memory.region_at(u32(expected.start)) != expected { panic("a region is wrong") }
}

// The same number of calls are made on many small memories, and then on one large one. Comparing
// them leaves out this computer's speed, and the limit allows for its caches and its other work.
fn check_growth() {
  (few, many) = (1 << 6, 1 << 19)
  small = Layout { background: :read_write, access: :read_only, piece_size: 1, order: :shuffled }
  limit = time_of(() => {
    for _ in 0..many / few { small.make_and_undo(pieces_in(small.order, few)) }
  }) * 50

  for order in Order.all {
    pieces = pieces_in(order, many)
    for piece_size in [1, 100, 4096] {
      for i, background in Access.all {
        layout = Layout { background, access: Access.all[(i + 1) % 3], piece_size, order }
        check_time("{layout}", limit, () => layout.make_and_undo(pieces))
      }
    }
  }
}

fn main() {
  check_long_questions()
  check_fences()
  check_growth()
}
