test "a move is a copy of one byte at a time, at every overlap" {
  original = List.filled_by(24, i => u8(i))
  for size in 0..=24 {
    for to in 0..=24 - size {
      for from in 0..=24 - size {
        var bytes = copy original, expected = copy original
        move_forward(edit bytes, to, from, size)
        for i in 0..size { expected[to + i] = expected[from + i] }
        expect bytes == expected

        (bytes, expected) = (copy original, copy original)
        move_backward(edit bytes, to, from, size)
        for i in reverse 0..size { expected[to + i] = expected[from + i] }
        expect bytes == expected
      }
    }
  }
}

test "translate uses the right entry for every byte, in a row or after the last one" {
  var entries = [u8(0); 256]
  for i, edit entry in entries { entry = u8.wrap(37 * i + 11) }
  for size in 0..400 {
    original = List.filled_by(size, i => u8.wrap(5 * i + size))
    var bytes = copy original
    translate(edit bytes, entries)
    expect bytes == original.map(byte => entries[byte])
  }
}
