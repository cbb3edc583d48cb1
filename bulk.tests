test "a move is a copy of one byte at a time, at every overlap" {
  original = List.filled_by(24, i => u8(i))
  for size in 0..=24 {
    for to in 0..=24 - size {
      for from in 0..=24 - size {
        var bytes = copy original, expected = copy original
        move_forward(edit bytes, to, from, size)
        for i in 0..size { expected[to + i] = expected[from + i] }
        expect bytes == expected

        (bytes, expected) = (copy original, copy original)
        move_backward(edit bytes, to, from, size)
        for i in reverse 0..size { expected[to + i] = expected[from + i] }
        expect bytes == expected
      }
    }
  }
}
