// Slice operations that give the same results as handling one byte at a time. A block is always
// given by its lowest address, whichever way it's handled.

// Copies from the lowest byte up. A destination that starts inside the source is read again after
// it's written, so it's filled with repeats of the bytes between the two.
pub fn move_forward(edit bytes: [u8], to: Size, from: Size, size: Size) {
  require to + size <= bytes.size, from + size <= bytes.size

  if to <= from or to >= from + size { return bytes.copy_items(from, to, size) }

  // Each copy doubles the repeats that the next one can read.
  var done = 0
  while done < size {
    part = min(to + done - from, size - done)
    bytes.copy_items(from, to + done, part)
    done += part
  }
}

// Copies from the highest byte down, and is the mirror image of move_forward.
pub fn move_backward(edit bytes: [u8], to: Size, from: Size, size: Size) {
  require to + size <= bytes.size, from + size <= bytes.size

  if from <= to or from >= to + size { return bytes.copy_items(from, to, size) }

  var left = size
  while left > 0 {
    part = min(from + size - (to + left), left)
    bytes.copy_items(from + size - part, to + left - part, part)
    left -= part
  }
}

// Replaces each byte with its entry in a table.
pub fn translate(edit bytes: [u8], entries: [u8; 256]) {
  in_rows = bytes.size - bytes.size % 64
  if in_rows > 0 { translate_rows(edit bytes[..in_rows], entries) }
  for edit byte in bytes[in_rows..] { byte = entries[byte] }
}

// A shuffle can only read a table of 64 bytes, so this looks in all four quarters and keeps one.
simd fn translate_rows(edit bytes: [u8], entries: [u8; 256]) {
  require bytes.size % 64 == 0

  var quarters = [[u8(0); 64]; 4]
  for quarter in 0..4 {
    for k in 0..64 { quarters[quarter][k] = entries[64 * quarter + k] }
  }

  var at: Size = 0
  while at + 64 <= bytes.size {
    var row = [u8(0); 64], translated = [u8(0); 64]
    for k in 0..64 { row[k] = bytes[at + k] }
    for quarter in 0..4 {
      for k in 0..64 {
        entry = quarters[quarter][Int(row[k] & 63)]
        translated[k] = if row[k] >> 6 == u8(quarter) { entry } else { translated[k] }
      }
    }

    for k in 0..64 { bytes[at + k] = translated[k] }
    at += 64
  }
}
