// The byte-by-byte order that defines a move. Nothing runs these: bulk.stet is proved to match
// them.

pub fn move_forward(edit bytes: [u8], to: Size, from: Size, size: Size) {
  require to + size <= bytes.size, from + size <= bytes.size

  for i in 0..size { bytes[to + i] = bytes[from + i] }
}

pub fn move_backward(edit bytes: [u8], to: Size, from: Size, size: Size) {
  require to + size <= bytes.size, from + size <= bytes.size

  for i in reverse 0..size { bytes[to + i] = bytes[from + i] }
}
