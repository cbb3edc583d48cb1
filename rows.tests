// Each operation is compared with a loop over single bytes.

const sizes: List<Int> = [1, 2, 63, 64, 65, 127, 128, 129, 191, 192, 193, 256, 257, 330]

// These are at the start, middle and end of an aligned row.
const firsts: List<u32> = [640, 641, 670, 703]

fn varied_bytes() -> List<u8> { List.filled_by(1600, i => u8.wrap(37 * i + i / 256)) }

fn nth(first: Int, direction: Direction, n: Int) -> Int {
  if direction == :forward { first + n } else { first - n }
}

test "a move is a copy of one byte at a time, at every overlap" {
  (direction, to, original) = (each(Direction.all), each(firsts), varied_bytes())
  for size in sizes {
    for from in to - 135..=to + 135 {
      var bytes = copy original, expected = copy original
      move(edit bytes, to, from, size, direction)
      for n in 0..size {
        expected[nth(to, direction, n)] = expected[nth(from, direction, n)]
      }

      expect bytes == expected
    }
  }
}

test "pad and translate change all of their block, and nothing else" {
  (direction, first, original) = (each(Direction.all), each(firsts), varied_bytes())
  for size in 1..=330 {
    var bytes = copy original, expected = copy original
    translate(edit bytes, first, size, direction, 1344)
    for n in 0..size {
      at = nth(first, direction, n)
      expected[at] = original[1344 + Int(original[at])]
    }

    expect bytes == expected

    pad(edit bytes, first, size, direction, '.')
    for n in 0..size { expected[nth(first, direction, n)] = '.' }
    expect bytes == expected
  }
}

test "search and compare find the nearest byte in their block, and none outside it" {
  (direction, first) = (each(Direction.all), each(firsts))
  for place in 0..340 {
    var bytes = List.filled(2200, u8(7))
    for n in [-1, place, place + 1, place + 70] { bytes[nth(first, direction, n)] = 9 }
    for size in sizes {
      expect min(search(bytes, first, size, direction, 9), size) == min(place, size)
      expect min(compare(bytes, first, 1650, size, direction), size) == min(place, size)
    }
  }
}
