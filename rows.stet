// Vector code for blocks of up to a page, where a call or a mispredicted branch costs as much as
// the work. It handles rows of 64 bytes. A row that's only partly in the block is still loaded
// whole, so each block needs a margin, but only the block's own bytes count or change.
//
// A block is given by its first byte, which is its highest if it goes backward. Everything here is
// inline, so that each instruction gets a copy for its own direction.

part proofs/rows

import masks
import ./effects {
  is_compare_end, is_in_block, is_moved, is_padded, is_search_end, is_translated, nth_address,
}
import ./instructions { Direction }

const row_size = 64

// Blocks up to this size take no loop.
pub const short_size = 2 * row_size

// How far ahead a block asks for the bytes that it's about to need.
const lookahead = 4096

type Row = [u8; row_size]

// Whether a block is far enough from the ends of a slice with this total size.
pub inline fn has_margin(total: Size, first: u32, size: Size, direction: Direction) -> Bool {
  match direction {
    :forward => Int(first) + size + short_size <= total
    :backward => Int(first) + 1 - size >= short_size and Int(first) + 1 + short_size <= total
  }
}

// The lowest address of some bytes that begin at an offset into a block.
pub inline fn lowest(first: u32, direction: Direction, offset: Size, size: Size) -> Int {
  if direction == :forward { Int(first) + offset } else { Int(first) + 1 - offset - size }
}

pub inline fn pad(edit bytes: [u8], first: u32, size: Size, direction: Direction, value: u8) {
  require has_margin(bytes.size, first, size, direction)
  claim is_padded(old bytes, bytes, first, size, direction, value)

  row = [value; row_size]
  spec before = bytes
  spec var done = 0
  rest = visit_leading_rows(first, size, direction, (at, part) => {
    // Each visit begins where the last one ended, and all before it is padded.
    invariant done >= 0
      and at == lowest(first, direction, done, part)
      and is_padded(before, bytes, first, done, direction, value)

    spec done += part
    bytes.prefetch(ahead(at, direction))
    store(edit bytes, at, row, part)
  })

  store_short(edit bytes, lowest(first, direction, size - rest, rest), row, row, rest)
}

pub inline fn move(edit bytes: [u8], to: u32, from: u32, size: Size, direction: Direction) {
  require has_margin(bytes.size, to, size, direction)
  require has_margin(bytes.size, from, size, direction)
  claim is_moved(old bytes, bytes, to, from, size, direction)

  // Two rows can be loaded at once, unless a byte is read again that soon after it's written.
  distance = Int(from) - to
  gap = if direction == :forward { -distance } else { distance }
  if 0 < gap < short_size and gap < size {
    if gap < row_size { return repeat(edit bytes, to, from, size, direction, gap) }
    return move_row_by_row(edit bytes, to, distance, size, direction)
  }

  spec before = bytes
  spec var done = 0
  rest = visit_leading_rows(to, size, direction, (at, part) => {
    invariant done >= 0 and at == lowest(to, direction, done, part)
    invariant is_moved(before, bytes, to, from, done, direction)

    spec done += part
    bytes.prefetch(ahead(at, direction))
    bytes.prefetch(ahead(at + distance, direction))
    store(edit bytes, at, load(bytes, at + distance), part)
  })

  last = lowest(to, direction, size - rest, rest)
  low = load(bytes, last + distance)
  high = load(bytes, last + distance + row_size)
  store_short(edit bytes, last, low, high, rest)
}

inline fn move_row_by_row(
  edit bytes: [u8],
  to: u32,
  distance: Int,
  size: Size,
  direction: Direction,
) {
  proved require if direction == :forward { distance <= -row_size } else { distance >= row_size }
  proved require has_margin(bytes.size, to, size, direction)
  proved require u32.of(to + distance) is some(from)
    and has_margin(bytes.size, from, size, direction)
  claim is_moved(old bytes, bytes, to, to + distance, size, direction)

  var done: Size = 0
  while done < size {
    part = min(size - done, row_size)
    at = lowest(to, direction, done, part)
    store(edit bytes, at, load(bytes, at + distance), part)
    done += part
  }
}

// A move that catches up with its own output repeats the bytes in the gap between its pointers. So
// this makes a row of those repeats, and stores it from the block's lowest byte up.
inline fn repeat(edit bytes: [u8], to: u32, from: u32, size: Size, direction: Direction, gap: Int) {
  proved require 0 < gap < row_size, gap < size, to == nth_address(from, direction, gap)
  proved require has_margin(bytes.size, to, size, direction)
  proved require has_margin(bytes.size, from, size, direction)
  claim is_moved(old bytes, bytes, to, from, size, direction)

  pattern = load(bytes, lowest(from, direction, 0, gap))
  phase = if direction == :forward { 0 } else { gap - size % gap }
  places = remainders(phase, gap)
  var row = [u8(0); row_size]
  for k in 0..row_size { row[k] = pattern[Int(places[k] & 63)] }

  var at = lowest(to, direction, 0, size)
  spec start = at
  (end, stride) = (at + size, row_size - row_size % gap)

  while end - at > row_size {
    // A stride is a whole number of repeats, so the same row fits each time.
    invariant start <= at <= end and place_in(gap, at - start) == 0
    invariant every i in start..at { bytes[i] == pattern[place_in(gap, i - start + phase)] }

    bytes.prefetch(ahead(at, direction))
    store(edit bytes, at, row, row_size)
    prove every i in at..at + row_size {
      bytes[i] == pattern[place_in(gap, i - start + phase)]
    } by {
      whole_repeats_keep_place(gap, at - start, i - at + phase)
    }

    at += stride
  }

  store(edit bytes, at, row, end - at)
  prove every i in at..end { bytes[i] == pattern[place_in(gap, i - start + phase)] } by {
    whole_repeats_keep_place(gap, at - start, i - at + phase)
  }

  proof repeats_are_a_move(old bytes, bytes, to, from, size, direction, gap, pattern)
}

// Returns (k + phase) % gap for each k. Vectors can't divide, so this is long division. Where a
// multiple is too large, the difference wraps around and isn't the smaller.
inline fn remainders(phase: Int, gap: Int) -> Row {
  proved require 0 < gap < row_size, 0 <= phase <= gap
  claim every k in 0..row_size { result[k] == place_in(gap, k + phase) }

  var places = [u8(0); row_size]
  for k in 0..row_size { places[k] = u8(k) + u8(phase) }
  for shift in reverse 0..7 {
    invariant every k in 0..row_size {
      places[k] < min(gap << shift, 128) and place_in(gap, places[k]) == place_in(gap, k + phase)
    }

    multiple = u8(min(gap << shift, 128))
    spec before = places
    for k in 0..row_size { places[k] = min(places[k], places[k] -% multiple) }
    prove every k in 0..row_size {
      places[k] < min(gap << shift, 128) and place_in(gap, places[k]) == place_in(gap, before[k])
    } by {
      division_step(gap, shift, before[k])
    }
  }

  places
}

// The table is read once, so it mustn't overlap the block.
pub inline fn translate(
  edit bytes: [u8],
  first: u32,
  size: Size,
  direction: Direction,
  table_start: u32,
) {
  require has_margin(bytes.size, first, size, direction), table_start + 256 <= bytes.size
  require bytes.size <= 1 << 32
  claim is_translated(old bytes, bytes, first, size, direction, table_start)

  // A shuffle can read a table of 128 bytes.
  var lower = [u8(0); 128], upper = [u8(0); 128]
  for k in 0..128 { lower[k] = bytes[Int(table_start) + k] }
  for k in 0..128 { upper[k] = bytes[Int(table_start) + 128 + k] }
  spec before = bytes
  spec var done = 0
  rest = visit_leading_rows(first, size, direction, (at, part) => {
    invariant done >= 0 and at == lowest(first, direction, done, part)
    invariant is_translated(before, bytes, first, done, direction, table_start)

    spec done += part
    bytes.prefetch(ahead(at, direction))
    store(edit bytes, at, translated(load(bytes, at), lower, upper), part)
  })

  last = lowest(first, direction, size - rest, rest)
  low = translated(load(bytes, last), lower, upper)
  high = translated(load(bytes, last + row_size), lower, upper)
  store_short(edit bytes, last, low, high, rest)
}

inline fn translated(row: Row, lower: [u8; 128], upper: [u8; 128]) -> Row {
  claim every k in 0..row_size {
    result[k] == if row[k] < 128 { lower[row[k]] } else { upper[row[k] - 128] }
  }

  var entries = [u8(0); row_size]
  for k in 0..row_size {
    entries[k] = if row[k] < 128 { lower[Int(row[k] & 127)] } else { upper[Int(row[k] & 127)] }
  }

  entries
}

// These two return how many bytes come before the one that they find, or else at least `size`.

pub inline fn search(bytes: [u8], first: u32, size: Size, direction: Direction, value: u8) -> Int {
  require has_margin(bytes.size, first, size, direction)
  claim is_search_end(bytes, first, size, direction, value, min(result, size))

  find(first, size, direction, proof_only(bytes.map(byte => byte == value)), at => {
    bytes.prefetch(ahead(at, direction))
    row = load(bytes, at)
    masks.bitmask_x64(k => row[k] == value)
  })
}

pub inline fn compare(bytes: [u8], left: u32, right: u32, size: Size, direction: Direction) -> Int {
  require has_margin(bytes.size, left, size, direction)
  require has_margin(bytes.size, right, size, direction)
  claim is_compare_end(bytes, left, right, size, direction, min(result, size))

  distance = Int(right) - left
  find(left, size, direction, proof_only(differences(bytes, distance)), at => {
    bytes.prefetch(ahead(at, direction))
    bytes.prefetch(ahead(at + distance, direction))
    compare_row(bytes, at, distance)
  })
}

inline fn compare_row(bytes: [u8], at: Int, distance: Int) -> u64 {
  require 0 <= at <= bytes.size - row_size, 0 <= at + distance <= bytes.size - row_size
  claim is_mask_of(differences(bytes, distance), at, result)

  (row, other) = (load(bytes, at), load(bytes, at + distance))
  masks.bitmask_x64(k => row[k] != other[k])
}

// `matches` returns a bit for each byte of the row at an address, which says whether it's wanted.
inline fn find(
  first: u32,
  size: Size,
  direction: Direction,
  is_wanted: ProofOnly<List<Bool>>,
  matches: fn(Int) -> u64,
) -> Int {
  spec start = if direction == :forward { Int(first) } else { first + 1 - size - short_size }
  proved require has_margin(is_wanted.size, first, size, direction)
  proved require every at in start..=start + size + row_size {
    is_mask_of(is_wanted, at, matches(at))
  }

  claim result >= 0 and is_clear(is_wanted, first, min(result, size), direction)
  claim result >= size or is_wanted[nth_address(first, direction, result)]

  var done = 0
  var near = matches(lowest(first, direction, 0, row_size))
  var far = matches(lowest(first, direction, row_size, row_size))
  if (near | far) == 0 and size > short_size {
    proof row_is_scanned(is_wanted, first, 0, direction, near)
    proof row_is_scanned(is_wanted, first, row_size, direction, far)
    done = row_size + head_size(first, direction)  // This goes back a little, to align the rest.
    loop {
      invariant 0 <= done < size and is_clear(is_wanted, first, done, direction)

      near = matches(lowest(first, direction, done, row_size))
      far = matches(lowest(first, direction, done + row_size, row_size))
      if (near | far) != 0 { break }
      proof row_is_scanned(is_wanted, first, done, direction, near)
      proof row_is_scanned(is_wanted, first, done + row_size, direction, far)
      done += short_size
      if done >= size { return size }
    }
  }

  // The far row only counts if the near one was passed. A branch on that would often be
  // mispredicted.
  prove is_clear(is_wanted, first, done, direction)
  proof row_is_scanned(is_wanted, first, done, direction, near)
  proof if near == 0 {
    row_is_scanned(is_wanted, first, done + row_size, direction, far)
  }

  in_near = count_before(near, direction)
  done + in_near + in_near / row_size * count_before(far, direction)
}

inline fn count_before(mask: u64, direction: Direction) -> Int {
  claim 0 <= result <= row_size and (result == row_size) == (mask == 0)
  claim if direction == :forward {
    (result == row_size or has_bit(mask, result))
      and every k in 0..64 { k >= result or not has_bit(mask, k) }
  } else {
    (result == row_size or has_bit(mask, 63 - result))
      and every k in 0..64 { k <= 63 - result or not has_bit(mask, k) }
  }

  if direction == :forward { mask.trailing_zeros() } else { mask.leading_zeros() }
}

// Visits a block in order, until at most short_size of its bytes are left, and returns how many.
// Each visit gets an address and a size, and all but the first are of whole, aligned rows.
inline fn visit_leading_rows(
  first: u32,
  size: Size,
  direction: Direction,
  visit: fn(Int, Int),
) -> Int {
  if size <= short_size { return size }
  var done = head_size(first, direction)
  visit(lowest(first, direction, 0, done), done)
  while size - done > short_size {
    visit(lowest(first, direction, done, row_size), row_size)
    visit(lowest(first, direction, done + row_size, row_size), row_size)
    done += short_size
  }

  size - done
}

// How many of a block's bytes are in the same aligned row as its first.
inline fn head_size(first: u32, direction: Direction) -> Int {
  below = Int(first) % row_size
  if direction == :forward { row_size - below } else { below + 1 }
}

inline fn ahead(at: Int, direction: Direction) -> Int {
  if direction == :forward { at + lookahead } else { at - lookahead }
}

inline fn load(bytes: [u8], at: Int) -> Row {
  require 0 <= at <= bytes.size - row_size
  claim every k in 0..row_size { result[k] == bytes[at + k] }

  var row = [u8(0); row_size]
  for k in 0..row_size { row[k] = bytes[at + k] }
  row
}

// With AVX-512, this is one masked store.
inline fn store(edit bytes: [u8], at: Int, row: Row, size: Int) {
  bytes[at..at + size].copy_from(row[..size])
}

inline fn store_short(edit bytes: [u8], at: Int, low: Row, high: Row, size: Int) {
  in_low = min(size, row_size)
  store(edit bytes, at, low, in_low)
  store(edit bytes, at + row_size, high, size - in_low)
}
