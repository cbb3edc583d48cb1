// Vector code for blocks of up to a page, where a call or a mispredicted branch costs as much as
// the work. It handles rows of 64 bytes. A row that's only partly in the block is still loaded
// whole, so each block needs a margin around it, but only the block's own bytes count or change.
//
// A block is given by its first byte, which is its highest if it goes backward.

import masks
import ./instructions { Direction }

const row_size = 64

// Blocks up to this size take no loop and no branch.
pub const short_size = 2 * row_size

pub const margin = 2 * row_size

// How far ahead a long block asks for the bytes that it's about to need.
const lookahead = 4096

type Row = [u8; row_size]

inline fn load(bytes: [u8], at: Int) -> Row {
  var row = [u8(0); row_size]
  for k in 0..row_size { row[k] = bytes[at + k] }
  row
}

inline fn store(edit bytes: [u8], at: Int, row: Row, size: Int) {
  bytes[at..at + size].copy_from(row[..size])
}

// The lowest address of some bytes that begin an offset into a block.
pub inline fn lowest(first: Int, direction: Direction, offset: Int, size: Int) -> Int {
  if direction == :forward { first + offset } else { first + 1 - offset - size }
}

inline fn ahead(at: Int, direction: Direction) -> Int {
  if direction == :forward { at + lookahead } else { at - lookahead }
}

// How many of a block's bytes are in the same cache line as its first.
inline fn head_size(first: Int, direction: Direction) -> Int {
  if direction == :forward { row_size - (first & 63) } else { (first & 63) + 1 }
}

// Visits a block in order, until at most short_size of its bytes are left, and returns how many.
inline fn visit_leading_rows(
  first: Int,
  size: Int,
  direction: Direction,
  visit: fn(Int, Int),
) -> Int {
  if size <= short_size { return size }
  var done = head_size(first, direction)
  visit(lowest(first, direction, 0, done), done)
  while size - done > short_size {
    visit(lowest(first, direction, done, row_size), row_size)
    visit(lowest(first, direction, done + row_size, row_size), row_size)
    done += short_size
  }

  size - done
}

pub inline fn pad(edit bytes: [u8], first: Int, size: Int, direction: Direction, value: u8) {
  row = [value; row_size]
  rest = visit_leading_rows(first, size, direction, (at, part) => {
    bytes.prefetch(ahead(at, direction))
    store(edit bytes, at, row, part)
  })

  store_short(edit bytes, lowest(first, direction, size - rest, rest), row, row, rest)
}

inline fn store_short(edit bytes: [u8], at: Int, low: Row, high: Row, size: Int) {
  in_low = min(size, row_size)
  store(edit bytes, at, low, in_low)
  store(edit bytes, at + row_size, high, size - in_low)
}

pub inline fn move(edit bytes: [u8], to: Int, from: Int, size: Int, direction: Direction) {
  gap = if direction == :forward { to - from } else { from - to }
  if 0 < gap < short_size and gap < size {
    if gap >= row_size {
      var done = 0
      while done < size {
        part = min(size - done, row_size)
        store(
          edit bytes,
          lowest(to, direction, done, part),
          load(bytes, lowest(from, direction, done, part)),
          part,
        )
        done += part
      }
    } else {
      repeat(edit bytes, to, from, size, direction, gap)
    }

    return
  }

  distance = from - to
  rest = visit_leading_rows(to, size, direction, (at, part) => {
    bytes.prefetch(ahead(at, direction))
    bytes.prefetch(ahead(at + distance, direction))
    store(edit bytes, at, load(bytes, at + distance), part)
  })

  last = lowest(to, direction, size - rest, rest)
  store_short(
    edit bytes,
    last,
    load(bytes, last + distance),
    load(bytes, last + distance + row_size),
    rest,
  )
}

inline fn repeat(edit bytes: [u8], to: Int, from: Int, size: Int, direction: Direction, gap: Int) {
  pattern = load(bytes, lowest(from, direction, 0, gap))
  skew = if direction == :forward { 0 } else { gap - Int(u32(size) % u32(gap)) }
  var places = [u8(0); row_size], row = [u8(0); row_size]
  for k in 0..row_size { places[k] = u8(k) +% u8.wrap(skew) }
  for shift in reverse 0..7 {
    multiple = u8(min(gap << shift, 128))
    for k in 0..row_size { places[k] = min(places[k], places[k] -% multiple) }
  }

  for k in 0..row_size { row[k] = pattern[Int(places[k] & 63)] }
  stride = row_size - Int(u32(row_size) % u32(gap))
  var at = lowest(to, direction, 0, size)
  end = at + size
  while end - at > row_size {
    bytes.prefetch(ahead(at, direction))
    store(edit bytes, at, row, row_size)
    at += stride
  }

  store(edit bytes, at, row, end - at)
}

pub inline fn translate(
  edit bytes: [u8],
  first: Int,
  size: Int,
  direction: Direction,
  table_start: Int,
) {
  var low = [u8(0); 128], high = [u8(0); 128]
  for k in 0..128 { low[k] = bytes[table_start + k] }
  for k in 0..128 { high[k] = bytes[table_start + 128 + k] }
  rest = visit_leading_rows(first, size, direction, (at, part) => {
    bytes.prefetch(ahead(at, direction))
    store(edit bytes, at, translated(load(bytes, at), low, high), part)
  })

  last = lowest(first, direction, size - rest, rest)
  store_short(
    edit bytes,
    last,
    translated(load(bytes, last), low, high),
    translated(load(bytes, last + row_size), low, high),
    rest,
  )
}

inline fn translated(row: Row, low: [u8; 128], high: [u8; 128]) -> Row {
  var entries = [u8(0); row_size]
  for k in 0..row_size {
    entries[k] = if row[k] < 128 { low[Int(row[k] & 127)] } else { high[Int(row[k] & 127)] }
  }

  entries
}

inline fn count_before(mask: u64, direction: Direction) -> Int {
  if direction == :forward { mask.trailing_zeros() } else { mask.leading_zeros() }
}

// Returns at least size if nothing is found.
inline fn find(first: Int, size: Int, direction: Direction, matches: fn(Int) -> u64) -> Int {
  var done = 0
  var near = matches(lowest(first, direction, 0, row_size))
  var far = matches(lowest(first, direction, row_size, row_size))
  if (near | far) == 0 and size > short_size {
    done = row_size + head_size(first, direction)
    loop {
      near = matches(lowest(first, direction, done, row_size))
      far = matches(lowest(first, direction, done + row_size, row_size))
      if (near | far) != 0 { break }
      done += short_size
      if done >= size { return size }
    }
  }

  in_near = count_before(near, direction)
  done + in_near + (in_near >> 6) * count_before(far, direction)
}

pub inline fn search(bytes: [u8], first: Int, size: Int, direction: Direction, value: u8) -> Int {
  find(first, size, direction, at => {
    bytes.prefetch(ahead(at, direction))
    row = load(bytes, at)
    masks.bitmask_x64(k => row[k] == value)
  })
}

pub inline fn compare(bytes: [u8], left: Int, right: Int, size: Int, direction: Direction) -> Int {
  distance = right - left
  find(left, size, direction, at => {
    bytes.prefetch(ahead(at, direction))
    bytes.prefetch(ahead(at + distance, direction))
    (row, other) = (load(bytes, at), load(bytes, at + distance))
    masks.bitmask_x64(k => row[k] != other[k])
  })
}
