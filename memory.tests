import random

test "the host writes through protection, but not past the end" {
  var memory = Memory.new(4)
  memory.protect(0, 4, :no_access)
  memory.write(1, "abc")
  expect memory.write(2, "xyz") fails OutOfRange { address: 2, size: 3, memory_size: 4 }
  expect memory.protect(0xffff_ffff, 2, :read_only) fails OutOfRange { .. }
  expect memory.bytes() == [0, 'a', 'b', 'c']
}

test "nothing past the end of the memory can be used" {
  size = each(0, 16)
  memory = Memory.new(size)
  beyond = Region { start: size, end: address_count, access: :no_access }
  expect memory.region_at(each(u32(size), 0xffff_ffff)) == beyond
}

test "the first refused byte is found across regions" {
  var memory = Memory.new(16)
  memory.protect(4, 2, :read_only)
  memory.protect(9, 1, :no_access)
  expect memory.first_refused(0, 9, each(:read, :fetch)) is none
  expect memory.first_refused(0, 10, each(:read, :fetch)) == 9
  expect memory.first_refused(0, 10, :write) == 4
  expect memory.first_refused(10, 7, :write) == 16
  expect memory.first_refused(9, 0, :write) is none
}

type Place = u32 where it <= 12

test "regions are the longest runs of one access" (changes: List<(Place, Place, Access)>) {
  var memory = Memory.new(12), model = [Access.read_write; 12]
  for (a, b, access) in changes {
    (start, end) = (min(a, b), max(a, b))
    memory.protect(start, end - start, access)
    model[start..end].fill(access)
    for address, expected in model {
      region = memory.region_at(u32(address))
      expect region.access == expected and region.start <= address < region.end
      expect model[region.start..region.end].all(other => other == expected)
      expect model.get(region.start - 1) != expected and model.get(region.end) != expected
    }
  }
}

test "one range can replace thousands of others" {
  var memory = Memory.new(5000)
  for address in 0..5000 by 2 { memory.protect(u32(address), 1, :read_only) }
  memory.protect(101, 4000, :read_only)
  expect memory.region_at(99) == Region { start: 99, end: 100, access: :read_write }
  expect memory.region_at(2000) == Region { start: 100, end: 4101, access: :read_only }
  expect memory.region_at(4101) == Region { start: 4101, end: 4102, access: :read_write }
}

// Most of the places are at the edge of a page, or a byte or two from it.
test "pages and regions follow any changes of protection" (seed: u64) {
  var rng = random.new(seed)
  size = [5, 5, 5, 2100][rng.below(4)] * page_size + [0, 1, 100][rng.below(3)]
  var places = List.filled_by(12, _ => {
    edge = (size / page_size - rng.below(6)) * page_size
    (edge + [0, rng.below(5) - 2, rng.below(page_size)][rng.below(3)]).clamp(0, size)
  })

  places.extend([0, size])
  places.sort()
  places.dedup()

  // The model has an access for the bytes between each place and the next.
  var memory = Memory.new(size), model = List.filled(places.size - 1, Access.read_write)
  for _ in 0..10 {
    (a, b) = (rng.below(places.size), rng.below(places.size))
    (first, last, access) = (min(a, b), max(a, b), Access.all[rng.below(3)])
    memory.protect(u32(places[first]), places[last] - places[first], access)
    model[first..last].fill(access)
    for i, expected in model {
      start = places[(model[..i].find_last_where(other => other != expected) else -1) + 1]
      end = places[i + (model[i..].find_where(other => other != expected) else (model.size - i))]
      for address in [places[i], places[i + 1] - 1] {
        expect memory.region_at(u32(address)) == Region { start, end, access: expected }
        page = address - address % page_size
        for use in Use.all {
          var allows = true
          for k, other in model {
            is_in_page = places[k] < page + page_size and places[k + 1] > page
            if is_in_page and not other.allows(use) { allows = false }
          }

          expect memory.page_allows(address, use) == allows
        }
      }
    }
  }
}

test "a short last page has a guard, and nothing past the end does" {
  var memory = Memory.new(page_size + 10)
  past = each(u32(page_size + 10), 2 * page_size, 0xffff_ffff)
  expect memory.set_guard(past, :read_only) fails OutOfRange { size: 1, .. }
  expect memory.guard_at(past) == :no_access and memory.guard_at(page_size) == :read_write

  memory.set_guard(page_size + 9, :read_only)
  expect memory.guard_at(page_size) == :read_only and memory.guard_at(page_size - 1) == :read_write
  expect memory.first_refused(0, 9000, :write) == page_size
  expect memory.first_refused(0, 9000, :read) == page_size + 10
}

test "the host writes through a guard" {
  var memory = Memory.new(2)
  memory.set_guard(0, :no_access)
  memory.write(0, "ab")
  expect memory.bytes() == ['a', 'b'] and memory.guard_at(0) == :no_access
}

test "guards and protection leave each other alone, and a program needs both" (seed: u64) {
  var rng = random.new(seed)
  size = 4 * page_size + [0, 1, 100][rng.below(3)]

  // The model has a protection for the bytes between each place and the next, which are in one
  // page.
  var places = List.filled_by(5, page => page * page_size) + List.filled_by(5, _ => rng.below(size))
  places.push(size)
  places.sort()
  places.dedup()
  var memory = Memory.new(size), guards = [Access.read_write; 5]
  var protection = List.filled(places.size - 1, Access.read_write), unguarded = Memory.new(size)
  for _ in 0..10 {
    (first, access) = (rng.below(protection.size), Access.all[rng.below(3)])
    start = places[first]
    if rng.below(2) == 0 {
      memory.set_guard(u32(start), access)
      guards[start / page_size] = access
    } else {
      last = first + rng.below(places.size - first)
      memory.protect(u32(start), places[last] - start, access)
      unguarded.protect(u32(start), places[last] - start, access)
      protection[first..last].fill(access)
    }

    use = Use.all[rng.below(3)]
    is_open = List.filled_by(protection.size, i => {
      protection[i].allows(use) and guards[places[i] / page_size].allows(use)
    })

    for i in 0..protection.size {
      refused = places[i + (is_open[i..].find(false) else (is_open.size - i))]
      for address in [u32(places[i]), u32(places[i + 1] - 1)] {
        expect memory.guard_at(address) == guards[address / page_size]
        expect memory.region_at(address) == unguarded.region_at(address)
        expected = max(refused, address)
        expect memory.first_refused(address, size + 1, use) == u32(expected)
        expect memory.first_refused(address, expected - address, use) is none
      }

      if places[i] % page_size == 0 {
        expect memory.page_allows(places[i], use) == (refused >= min(places[i] + page_size, size))
      }
    }
  }
}

expect "{OutOfRange { address: 2, size: 3, memory_size: 4 }}"
  == "3 bytes at address 2 don't fit in a memory of 4"
