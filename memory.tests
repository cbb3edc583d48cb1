test "the host writes through protection, but not past the end" {
  var memory = Memory.new(4)
  memory.protect(0, 4, :no_access)
  memory.write(1, "abc")
  expect memory.write(2, "xyz") fails OutOfRange { address: 2, size: 3, memory_size: 4 }
  expect memory.protect(0xffff_ffff, 2, :read_only) fails OutOfRange { .. }
  expect memory.bytes() == [0, 'a', 'b', 'c']
}

test "nothing past the end of the memory can be used" {
  size = each(0, 16)
  memory = Memory.new(size)
  beyond = Region { start: size, end: address_count, access: :no_access }
  expect memory.region_at(each(u32(size), 0xffff_ffff)) == beyond
}

test "the first refused byte is found across regions" {
  var memory = Memory.new(16)
  memory.protect(4, 2, :read_only)
  memory.protect(9, 1, :no_access)
  expect memory.first_refused(0, 9, each(:read, :fetch)) is none
  expect memory.first_refused(0, 10, each(:read, :fetch)) == 9
  expect memory.first_refused(0, 10, :write) == 4
  expect memory.first_refused(10, 7, :write) == 16
  expect memory.first_refused(9, 0, :write) is none
}

type Place = u32 where it <= 12

test "regions are the longest runs of one access" (changes: List<(Place, Place, Access)>) {
  var memory = Memory.new(12), model = [Access.read_write; 12]
  for (a, b, access) in changes {
    (start, end) = (min(a, b), max(a, b))
    memory.protect(start, end - start, access)
    model[start..end].fill(access)
    for address, expected in model {
      region = memory.region_at(u32(address))
      expect region.access == expected and region.start <= address < region.end
      expect model[region.start..region.end].all(other => other == expected)
      expect model.get(region.start - 1) != expected and model.get(region.end) != expected
    }
  }
}

expect "{OutOfRange { address: 2, size: 3, memory_size: 4 }}"
  == "3 bytes at address 2 don't fit in a memory of 4"
