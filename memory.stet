// The processor's memory: its bytes, and what a program may do with each of them.
//
// The host gives each byte a protection, and a program or the host gives each page a guard. A
// byte's access is the lesser of the two. A region is a longest range of one protection, and a span
// is any range of one access.

import ./access {
  Access, Use, are_allowed, combined, is_allowed, is_changed_to, is_first_refused, page_count,
}
import ./regions { Region, Regions, is_region }

pub const address_count = 1 << 32
pub const page_size = 1 << 12

pub type MemorySize = Int where 0 <= it <= address_count

// The addresses from start up to but not including end, which all have the same access.
internal data Span { start: MemorySize, end: MemorySize, access: Access }

// The host named some bytes that the memory doesn't have.
pub data OutOfRange { address: u32, size: Size, memory_size: MemorySize }

pub OutOfRange is Shown {
  fn text(self) -> Text {
    "{@size} bytes at address {@address} don't fit in a memory of {@memory_size}"
  }
}

pub type Memory {
  contents: List<u8>,
  regions: Regions,  // The host's protection.

  // These end with the last that was ever set, so most runs have none.
  page_guards: List<Access>,

  // The least access of any byte in each page, which saves looking at the regions and the guards.
  page_accesses: List<Access>,
}
  where contents.size == regions.size
    and page_accesses.size == contents.size / page_size + 1
    and page_guards.size <= (contents.size + page_size - 1) / page_size
  claim every page, access in @page_accesses {
    is_least_access(@regions.protection, page, @page_guards.get(page) else :read_write, access)
  }

// The protection of each byte, as the calls of `protect` have left it.
pub spec fn Memory.protection(self) -> [Access] { @regions.protection }

// The guard of each page.
pub spec fn Memory.guards(self) -> [Access] {
  @page_guards + List.filled(page_count(@contents.size) - @page_guards.size, Access.read_write)
}

// What a program may do with each byte.
pub spec fn Memory.accesses(self) -> [Access] { combined(@protection(), @guards()) }

// Makes a memory of zeros, all of which may be read and written.
pub fn Memory.new(size: MemorySize) -> Memory {
  claim result.bytes().size == size and every byte in result.bytes() { byte == 0 }
  claim every access in result.protection() { access == :read_write }
  claim every guard in result.guards() { guard == :read_write }

  Memory {
    contents: List.filled(size, u8(0)),
    regions: Regions.new(size),
    page_guards: [],
    page_accesses: List.filled(size / page_size + 1, Access.read_write),
  }
}

// All of the bytes, for the host to read or edit. Protection only applies to the program.
pub fn Memory.bytes(self) -> edit [u8] { @contents[..] }

// Copies data in for the host, whatever the protection.
pub fn Memory.write(edit self, address: u32, data: [u8]) fails OutOfRange {
  spec before = (old self).bytes()
  claim fails == (address + data.size > before.size)
  claim @bytes()
    == if fails { before } else { before[..address] + data + before[address + data.size..] }
  claim @protection() == (old self).protection() and @guards() == (old self).guards()

  end = @end_of(address, data.size)
  @contents[address..end].copy_from(data)
}

// Sets the protection of some bytes, which can start and end anywhere.
pub fn Memory.protect(edit self, address: u32, size: Size, access: Access) fails OutOfRange {
  claim fails == (address + size > @bytes().size)
  claim if fails { identical(self, old self) }
  claim if succeeds {
    is_changed_to((old self).protection(), @protection(), address, address + size, access)
  }

  claim @bytes() == (old self).bytes() and @guards() == (old self).guards()

  end = @end_of(address, size)
  if size == 0 { return }
  (first, last) = (Int(address) / page_size, (end - 1) / page_size)
  (first_guard, last_guard) = (@guard_at(address), @guard_at(u32(end - 1)))
  @regions.set(address, end, access)

  stay_readable = access != :no_access
    and @page_accesses[first] != :no_access
    and @page_accesses[last] != :no_access
  @page_accesses[first..last].fill(access)
  for page in first..min(last, @page_guards.size) {
    @page_accesses[page] = access.limited_to(@page_guards[page])
  }

  @page_accesses[first] = least_access(@regions, first, first_guard, stay_readable)
  if last > first {
    @page_accesses[last] = least_access(@regions, last, last_guard, stay_readable)
  }
}

// Returns the host's region that an address is in, whatever the guards. What's past the end of the
// memory is one region.
pub fn Memory.region_at(self, address: u32) -> Region {
  claim result.start <= address < result.end
  claim result.access == :no_access or result.end <= @contents.size
  claim is_region(@protection(), result)

  @regions.at(address)
}

// Sets the guard of the page that an address is in.
pub fn Memory.set_guard(edit self, address: u32, guard: Access) fails OutOfRange {
  claim fails == (address >= @bytes().size)
  claim if fails { identical(self, old self) }
  claim if succeeds {
    @guards() == (old self).guards().with_item_at(address / 4096, guard)
  }

  claim @bytes() == (old self).bytes() and @protection() == (old self).protection()

  _ = @end_of(address, 1)
  page = Int(address) / page_size
  @page_guards.grow_to(page + 1, :read_write)
  @page_guards[page] = guard
  @page_accesses[page] = least_access(@regions, page, guard, @page_accesses[page] != :no_access)
}

// Returns the guard of the page that an address is in. There's no access past the memory's end.
pub fn Memory.guard_at(self, address: u32) -> Access {
  claim result == if address < @bytes().size { @guards()[address / 4096] } else { :no_access }

  if address >= @contents.size { return :no_access }
  @page_guards.get(address / page_size) else :read_write
}

// Whether a program can use every byte of the page that an address is in. If not, it may still be
// able to use that address.
internal inline fn Memory.page_allows(self, address: Int, use: Use) -> Bool {
  require 0 <= address < @contents.size
  spec start = address / page_size * page_size
  claim result == are_allowed(@accesses(), start, min(start + page_size, @contents.size), use)

  @page_accesses[address / page_size].allows(use)
}

// Returns a span that an address is in. It's the host's region, cut down to one page where there
// are guards, so that it takes no search of those.
internal inline fn Memory.span_at(self, address: u32) -> Span {
  claim result.start <= address < result.end
  claim result.access == :no_access or result.end <= @contents.size
  claim every at in result.start..min(result.end, @contents.size) {
    @accesses()[at] == result.access
  }

  region = @regions.at(address)
  page = Int(address) / page_size
  guard = @page_guards.get(page) else {
    start = max(region.start, @page_guards.size * page_size)
    return Span { start, end: region.end, access: region.access }
  }

  Span {
    start: max(region.start, page * page_size),
    end: min(region.end, (page + 1) * page_size),
    access: region.access.limited_to(guard),
  }
}

// Returns the first of some bytes that a program can't use, if there is one. Addresses wrap.
pub fn Memory.first_refused(self, address: u32, size: Size, use: Use) -> u32? {
  claim if address + size <= address_count {
    is_first_refused(@accesses(), address, size, use, result)
  }

  // Even where they wrap, it finds a refused byte if there's one, and none is nearer.
  claim if result is some(at) {
    at -% address < size and not is_allowed(@accesses(), at, use)
  }

  claim every at: u32 {
    distance = at -% address
    if distance < size and not is_allowed(@accesses(), at, use) {
      result is some(first) and first -% address <= distance
    }
  }

  before_wrap = min(size, address_count - Int(address))
  after_wrap = min(size, address_count) - before_wrap
  @first_refused_without_wrap(address, before_wrap, use)
    else @first_refused_without_wrap(0, after_wrap, use)
}

// This goes a page at a time as far as there are guards, and from there by the regions alone.
fn Memory.first_refused_without_wrap(self, address: u32, size: Size, use: Use) -> u32? {
  proved require address + size <= address_count
  claim is_first_refused(@accesses(), address, size, use, result)

  end = Int(address) + size
  guarded_end = min(end, min(@page_guards.size * page_size, @contents.size))
  var at: Int = address
  while at < guarded_end {
    page = at / page_size
    next = min((page + 1) * page_size, guarded_end)
    if not @page_allows(at, use) {
      if not @page_guards[page].allows(use) { return u32(at) }
      if @regions.first_refused(u32(at), next - at, use) is some(found) { return found }
    }

    at = next
  }

  if at == end { none } else { @regions.first_refused(u32(at), end - at, use) }
}

fn Memory.end_of(self, address: u32, size: Size) -> MemorySize fails OutOfRange {
  end = Int(address) + size
  if end > @contents.size {
    fail OutOfRange { address, size, memory_size: @contents.size }
  }

  end
}

// Knowing that a page can be read saves going through all of its regions.
fn least_access(regions: Regions, page: Size, guard: Access, is_known_readable: Bool) -> Access {
  require page * page_size < regions.size
  proved require not is_known_readable
    or are_allowed(
      regions.protection,
      page * page_size,
      min((page + 1) * page_size, regions.size),
      :read,
    )
  claim is_least_access(regions.protection, page, guard, result)

  if guard == :no_access { return :no_access }
  start = u32(page * page_size)
  size = min(page_size, regions.size - start)
  if regions.first_refused(start, size, :write) is none { return guard }
  if is_known_readable { return :read_only }
  if regions.first_refused(start, size, :read) is none { :read_only } else { :no_access }
}

// An access allows a use just if the guard and every byte of the page do.
spec fn is_least_access(protection: [Access], page: Int, guard: Access, access: Access) -> Bool {
  (start, end) = (page * page_size, min((page + 1) * page_size, protection.size))
  (access == :read_write) == (guard == :read_write and are_allowed(protection, start, end, :write))
    and (access != :no_access)
      == (guard != :no_access and are_allowed(protection, start, end, :read))
}
