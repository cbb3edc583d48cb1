import random

test "the host writes through protection, but not past the end" {
  var memory = Memory.new(4)
  memory.protect(0, 4, :no_access)
  memory.write(1, "abc")
  expect memory.write(2, "xyz") fails OutOfRange { address: 2, size: 3, memory_size: 4 }
  expect memory.protect(0xffff_ffff, 2, :read_only) fails OutOfRange { .. }
  expect memory.bytes() == [0, 'a', 'b', 'c']
}

test "nothing past the end of the memory can be used" {
  size = each(0, 16)
  memory = Memory.new(size)
  beyond = Region { start: size, end: address_count, access: :no_access }
  expect memory.region_at(each(u32(size), 0xffff_ffff)) == beyond
}

test "the first refused byte is found across regions" {
  var memory = Memory.new(16)
  memory.protect(4, 2, :read_only)
  memory.protect(9, 1, :no_access)
  expect memory.first_refused(0, 9, each(:read, :fetch)) is none
  expect memory.first_refused(0, 10, each(:read, :fetch)) == 9
  expect memory.first_refused(0, 10, :write) == 4
  expect memory.first_refused(10, 7, :write) == 16
  expect memory.first_refused(9, 0, :write) is none
}

type Place = u32 where it <= 12

test "regions are the longest runs of one access" (changes: List<(Place, Place, Access)>) {
  var memory = Memory.new(12), model = [Access.read_write; 12]
  for (a, b, access) in changes {
    (start, end) = (min(a, b), max(a, b))
    memory.protect(start, end - start, access)
    model[start..end].fill(access)
    for address, expected in model {
      region = memory.region_at(u32(address))
      expect region.access == expected and region.start <= address < region.end
      expect model[region.start..region.end].all(other => other == expected)
      expect model.get(region.start - 1) != expected and model.get(region.end) != expected
    }
  }
}

test "one range can replace thousands of others" {
  var memory = Memory.new(5000)
  for address in 0..5000 by 2 { memory.protect(u32(address), 1, :read_only) }
  memory.protect(101, 4000, :read_only)
  expect memory.region_at(99) == Region { start: 99, end: 100, access: :read_write }
  expect memory.region_at(2000) == Region { start: 100, end: 4101, access: :read_only }
  expect memory.region_at(4101) == Region { start: 4101, end: 4102, access: :read_write }
}

// Most of the places are at the edge of a page, or a byte or two from it.
test "pages and regions follow any changes of protection" (seed: u64) {
  var rng = random.new(seed)
  size = [5, 5, 5, 2100][rng.below(4)] * page_size + [0, 1, 100][rng.below(3)]
  var places = List.filled_by(12, _ => {
    edge = (size / page_size - rng.below(6)) * page_size
    (edge + [0, rng.below(5) - 2, rng.below(page_size)][rng.below(3)]).clamp(0, size)
  })

  places.extend([0, size])
  places.sort()
  places.dedup()

  // The model has an access for the bytes between each place and the next.
  var memory = Memory.new(size), model = List.filled(places.size - 1, Access.read_write)
  for _ in 0..10 {
    (a, b) = (rng.below(places.size), rng.below(places.size))
    (first, last, access) = (min(a, b), max(a, b), Access.all[rng.below(3)])
    memory.protect(u32(places[first]), places[last] - places[first], access)
    model[first..last].fill(access)
    for i, expected in model {
      start = places[(model[..i].find_last_where(other => other != expected) else -1) + 1]
      end = places[i + (model[i..].find_where(other => other != expected) else (model.size - i))]
      for address in [places[i], places[i + 1] - 1] {
        expect memory.region_at(u32(address)) == Region { start, end, access: expected }
        page = address - address % page_size
        for use in Use.all {
          var allows = true
          for k, other in model {
            is_in_page = places[k] < page + page_size and places[k + 1] > page
            if is_in_page and not other.allows(use) { allows = false }
          }

          expect memory.page_allows(address, use) == allows
        }
      }
    }
  }
}

expect "{OutOfRange { address: 2, size: 3, memory_size: 4 }}"
  == "3 bytes at address 2 don't fit in a memory of 4"
