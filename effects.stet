// What some steps of a block instruction do to the bytes, said all at once. Only proofs use these.
//
// A block is given by its first byte, which is its highest if it goes backward.

import ./instructions { Direction }

// The address that comes n bytes into a block.
pub spec fn nth_address(first: Int, direction: Direction, n: Int) -> Int {
  if direction == :forward { first + n } else { first - n }
}

// Whether an address is one of a block's.
pub spec fn is_in_block(first: Int, size: Int, direction: Direction, address: Int) -> Bool {
  if direction == :forward {
    first <= address < first + size
  } else {
    first - size < address <= first
  }
}

pub spec fn is_padded(
  before: [u8],
  after: [u8],
  first: Int,
  size: Int,
  direction: Direction,
  value: u8,
) -> Bool {
  after.size == before.size and every at in 0..before.size {
    after[at] == if is_in_block(first, size, direction, at) { value } else { before[at] }
  }
}

// Each byte gets what its source holds when its turn comes, which is a new value if the move has
// already written there.
pub spec fn is_moved(
  before: [u8],
  after: [u8],
  to: Int,
  from: Int,
  size: Int,
  direction: Direction,
) -> Bool {
  after.size == before.size and every at in 0..before.size {
    source = at + from - to
    is_behind = if direction == :forward { from < to } else { to < from }
    if not is_in_block(to, size, direction, at) {
      after[at] == before[at]
    } else if is_behind and is_in_block(to, size, direction, source) {
      0 <= source < before.size and after[at] == after[source]
    } else {
      0 <= source < before.size and after[at] == before[source]
    }
  }
}

// Each byte gets the entry that the table had for it beforehand. A table's addresses wrap.
pub spec fn is_translated(
  before: [u8],
  after: [u8],
  first: Int,
  size: Int,
  direction: Direction,
  table_start: u32,
) -> Bool {
  after.size == before.size and every at in 0..before.size {
    if is_in_block(first, size, direction, at) {
      before.get(table_start +% before[at]) == after[at]
    } else {
      after[at] == before[at]
    }
  }
}

// A search passes this many bytes that aren't the value, and then finds it or runs out.
pub spec fn is_search_end(
  bytes: [u8],
  first: Int,
  size: Int,
  direction: Direction,
  value: u8,
  passed: Int,
) -> Bool {
  0 <= passed <= size
    and (every at in 0..bytes.size {
      if is_in_block(first, passed, direction, at) { bytes[at] != value }
    })
    and (passed == size or bytes.get(nth_address(first, direction, passed)) == value)
}

// A compare passes this many pairs that are equal, and then finds one that isn't or runs out.
pub spec fn is_compare_end(
  bytes: [u8],
  left: Int,
  right: Int,
  size: Int,
  direction: Direction,
  passed: Int,
) -> Bool {
  0 <= passed <= size
    and (every at in 0..bytes.size {
      if is_in_block(left, passed, direction, at) { bytes.get(at + right - left) == bytes[at] }
    })
    and (passed == size
      or bytes.get(nth_address(left, direction, passed))
        != bytes.get(nth_address(right, direction, passed)))
}
