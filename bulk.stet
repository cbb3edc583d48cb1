// Slice operations that give the same results as handling one byte at a time. A block is always
// given by its lowest address, whichever way it's handled.

import ./effects { is_moved }
import ./plain

// Copies from the lowest byte up.
pub fn move_forward(edit bytes: [u8], to: Size, from: Size, size: Size) {
  require to + size <= bytes.size, from + size <= bytes.size
  claim same as plain.move_forward
  claim is_moved(old bytes, bytes, to, from, size, :forward)

  if from < to < from + size {
    repeat_forward(edit bytes, to, from, size)
  } else {
    bytes.copy_items(from, to, size)
  }

  prove every i in 0..size + 1 {
    plain.move_forward.after(i).bytes.size == bytes.size and every at in 0..bytes.size {
      plain.move_forward.after(i).bytes[at] == if at < to + i { bytes[at] } else { (old bytes)[at] }
    }
  }
}

// A destination that starts inside the source is read again after it's written, so it's filled with
// repeats of the bytes between the two. Each copy doubles the repeats that the next one can read.
fn repeat_forward(edit bytes: [u8], to: Size, from: Size, size: Size) {
  require from < to, to + size <= bytes.size
  claim never panics
  claim terminates
  claim every at in to..to + size { bytes[at] == bytes[at - (to - from)] }
  claim every at in 0..bytes.size { to <= at < to + size or bytes[at] == (old bytes)[at] }

  var done = 0
  while done < size {
    invariant 0 <= done <= size

    // What's done is a whole number of repeats, so the next copy starts in phase.
    invariant done == size or every at in from..to { bytes[at + done] == bytes[at] }

    part = min(to + done - from, size - done)
    bytes.copy_items(from, to + done, part)
    done += part
  }
}

// Copies from the highest byte down.
pub fn move_backward(edit bytes: [u8], to: Size, from: Size, size: Size) {
  require to + size <= bytes.size, from + size <= bytes.size
  claim same as plain.move_backward
  claim is_moved(old bytes, bytes, to + size - 1, from + size - 1, size, :backward)

  if to < from < to + size {
    repeat_backward(edit bytes, to, from, size)
  } else {
    bytes.copy_items(from, to, size)
  }

  prove every i in 0..size + 1 {
    plain.move_backward.after(i).bytes.size == bytes.size and every at in 0..bytes.size {
      plain.move_backward.after(i).bytes[at]
        == if at >= to + size - i { bytes[at] } else { (old bytes)[at] }
    }
  }
}

// The mirror image of repeat_forward.
fn repeat_backward(edit bytes: [u8], to: Size, from: Size, size: Size) {
  require to < from, from + size <= bytes.size
  claim never panics
  claim terminates
  claim every at in to..to + size { bytes[at] == bytes[at + (from - to)] }
  claim every at in 0..bytes.size { to <= at < to + size or bytes[at] == (old bytes)[at] }

  var left = size
  while left > 0 {
    invariant left <= size
    invariant every at in to + left..to + size { bytes[at] == bytes[at + (from - to)] }

    // What's done is a whole number of repeats, so the next copy starts in phase.
    invariant left == 0
      or every at in to + size..from + size { bytes[at - (size - left)] == bytes[at] }

    part = min(from + size - (to + left), left)
    bytes.copy_items(from + size - part, to + left - part, part)
    left -= part
  }
}

// Replaces each byte with its entry in a table.
pub fn translate(edit bytes: [u8], entries: [u8; 256]) {
  claim every i in 0..bytes.size { bytes[i] == entries[(old bytes)[i]] }

  in_rows = bytes.size - bytes.size % 64
  if in_rows > 0 { translate_rows(edit bytes[..in_rows], entries) }
  for at in in_rows..bytes.size { bytes[at] = entries[bytes[at]] }
}

// A shuffle can only read a table of 64 bytes, so this looks in all four quarters and keeps one.
simd fn translate_rows(edit bytes: [u8], entries: [u8; 256]) {
  require bytes.size % 64 == 0
  claim every i in 0..bytes.size { bytes[i] == entries[(old bytes)[i]] }

  var quarters = [[u8(0); 64]; 4]
  for quarter in 0..4 {
    invariant every q in 0..quarter {
      every k in 0..64 { quarters[q][k] == entries[64 * q + k] }
    }

    for k in 0..64 { quarters[quarter][k] = entries[64 * quarter + k] }
  }

  var at: Size = 0
  while at + 64 <= bytes.size {
    invariant at % 64 == 0 and is_translated_below(at, old bytes, bytes, entries)

    var row = [u8(0); 64], translated = [u8(0); 64]
    for k in 0..64 { row[k] = bytes[at + k] }
    for quarter in 0..4 {
      invariant every k in 0..64 { row[k] >> 6 >= quarter or translated[k] == entries[row[k]] }

      for k in 0..64 {
        entry = quarters[quarter][Int(row[k] & 63)]
        translated[k] = if row[k] >> 6 == u8(quarter) { entry } else { translated[k] }
      }
    }

    for k in 0..64 { bytes[at + k] = translated[k] }
    at += 64
  }
}

spec fn is_translated_below(end: Int, before: [u8], after: [u8], entries: [u8; 256]) -> Bool {
  after.size == before.size and every i, byte in before {
    after[i] == if i < end { entries[byte] } else { byte }
  }
}
