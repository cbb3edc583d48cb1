// Why a row of repeats gives the bytes of an overlapping move, and a mask the nearest match.

part of rows

// Which byte of a pattern comes n bytes into its repeats.
spec fn place_in(gap: Int, n: Int) -> Int {
  opaque

  require gap > 0
  claim 0 <= result < gap

  n.floor_mod(gap)
}

proof fn whole_repeats_keep_place(gap: Int, whole: Int, n: Int) {
  require gap > 0, place_in(gap, whole) == 0
  claim place_in(gap, whole + n) == place_in(gap, n)
}

proof fn division_step(gap: Int, shift: Int, n: u8) {
  require 0 < gap < row_size, 0 <= shift < 7, n < min(gap << (shift + 1), 128)

  spec rest = min(n, n -% u8(min(gap << shift, 128)))
  claim rest < min(gap << shift, 128) and place_in(gap, rest) == place_in(gap, n)

  whole_repeats_keep_place(gap, gap << shift, n - (gap << shift))
}

proof fn repeats_are_a_move(
  before: [u8],
  after: [u8],
  to: u32,
  from: u32,
  size: Size,
  direction: Direction,
  gap: Size,
  pattern: Row,
) {
  spec start = lowest(to, direction, 0, size)
  spec source = lowest(from, direction, 0, gap)
  spec phase = if direction == :forward { 0 } else { gap - size % gap }

  require 0 < gap < row_size, gap < size, to == nth_address(from, direction, gap)
  require has_margin(before.size, to, size, direction),
    has_margin(before.size, from, size, direction)
  require after.size == before.size
  require every i in source..source + gap { before[i] == pattern[i - source] }
  require every i in start..start + size { after[i] == pattern[place_in(gap, i - start + phase)] }
  require every i in 0..before.size { start <= i < start + size or after[i] == before[i] }

  claim is_moved(before, after, to, from, size, direction)

  // Bytes that are a gap apart have the same place in the pattern.
  end = start + size
  prove every i in start + gap..end { after[i] == after[i - gap] }
}

// For each byte, whether it differs from the one that's some distance away.
spec fn differences(bytes: [u8], distance: Int) -> List<Bool> {
  opaque

  claim result.size == bytes.size
  claim every at in 0..bytes.size {
    if 0 <= at + distance < bytes.size { result[at] == (bytes[at] != bytes[at + distance]) }
  }

  range_list(0, bytes.size).map(at => bytes.get(at) != bytes.get(at + distance))
}

spec fn is_mask_of(is_wanted: [Bool], at: Int, mask: u64) -> Bool {
  0 <= at <= is_wanted.size - row_size
    and every k in 0..row_size { has_bit(mask, k) == is_wanted[at + k] }
}

// None of a block's bytes is wanted.
spec fn is_clear(is_wanted: [Bool], first: Int, size: Int, direction: Direction) -> Bool {
  every at in 0..is_wanted.size {
    if is_in_block(first, size, direction, at) { not is_wanted[at] }
  }
}

proof fn row_is_scanned(
  is_wanted: [Bool],
  first: u32,
  done: Size,
  direction: Direction,
  mask: u64,
) {
  spec start = lowest(first, direction, done, row_size)
  spec passed = done + count_before(mask, direction)

  require is_clear(is_wanted, first, done, direction), is_mask_of(is_wanted, start, mask)

  claim is_clear(is_wanted, first, passed, direction)
  claim if mask == 0 {
    passed == done + row_size
  } else {
    is_wanted[nth_address(first, direction, passed)]
  }
}
