// The processor's memory: its bytes, and what a program may do with each of them. That's whatever
// both the host's protection of the byte and the guard of its page allow.

import sorted { Entry, SortedMap }

pub const address_count = 1 << 32

pub type MemorySize = Int where 0 <= it <= address_count

// What a program may do with a byte. It can run any byte that it can read.
pub type Access = no_access | read_only | read_write

pub type Use = fetch | read | write

pub inline fn Access.allows(self, use: Use) -> Bool {
  if use == :write { self == :read_write } else { self != :no_access }
}

fn Access.limited_to(self, other: Access) -> Access {
  if Int(other) < Int(self) { other } else { self }
}

// The addresses from start up to but not including end, which all have the same access.
pub data Region { start: MemorySize, end: MemorySize, access: Access }

// The host named some bytes that the memory doesn't have.
pub data OutOfRange { address: u32, size: Size, memory_size: MemorySize }

pub OutOfRange is Shown {
  fn text(self) -> Text {
    "{@size} bytes at address {@address} don't fit in a memory of {@memory_size}"
  }
}

pub const page_size = 1 << 12

pub type Memory {
  contents: List<u8>,
  regions: Regions,           // The host's protection.
  page_guards: List<Access>,  // These end with the last that was ever set, so most runs have none.
  pages: List<Access>,        // These are only there to save looking at the regions and the guards.
}
  where contents.size == regions.size
    and pages.size == contents.size / page_size + 1
    and page_guards.size <= (contents.size + page_size - 1) / page_size
  claim every page, access in @pages {
    is_least_access(@regions.accesses, page, @page_guards.get(page) else :read_write, access)
  }

// An access allows a use just if the guard and every byte of the page do.
spec fn is_least_access(accesses: [Access], page: Int, guard: Access, access: Access) -> Bool {
  (start, end) = (page * page_size, min((page + 1) * page_size, accesses.size))
  (access == :read_write) == (guard == :read_write and are_allowed(accesses, start, end, :write))
    and (access != :no_access) == (guard != :no_access and are_allowed(accesses, start, end, :read))
}

// The access of every byte, kept as the longest runs of one access.
type Regions {
  size: MemorySize,
  by_end: SortedMap<Int, Region>,
  accesses: ProofOnly<List<Access>>,  // What the regions stand for, a byte at a time.
}
  claim @by_end.is_valid() and @accesses.size == @size
  claim every entry in @by_end.entries() { is_region_entry(@accesses, entry) }
  // No region is missing.
  claim @size == 0 or @by_end.has(@size)
  claim every entry in @by_end.entries() {
    entry.value.start == 0 or @by_end.has(entry.value.start)
  }

spec fn is_region_entry(accesses: [Access], entry: Entry<Int, Region>) -> Bool {
  region = entry.value
  entry.key == region.end
    and region.start < region.end
    and is_longest_run(accesses, region.start, region.end, region.access)
}

// These bytes all have one access, and those on either side have another.
spec fn is_longest_run(accesses: [Access], start: Int, end: Int, access: Access) -> Bool {
  0 <= start <= end <= accesses.size
    and (every address in start..end { accesses[address] == access })
    and (start == 0 or (start < end and accesses[start - 1] != access))
    and (end == accesses.size or accesses[end] != access)
}

// Makes a memory of zeros, all of which may be read and written.
pub fn Memory.new(size: MemorySize) -> Memory {
  claim result.bytes().size == size and every byte in result.bytes() { byte == 0 }
  claim every access in result.protection() { access == :read_write }
  claim every guard in result.guards() { guard == :read_write }

  var by_end = SortedMap<Int, Region>.new()
  if size > 0 {
    _ = by_end.put(size, Region { start: 0, end: size, access: :read_write })
  }

  Memory {
    contents: List.filled(size, u8(0)),
    regions: Regions { size, by_end, accesses: proof_only(List.filled(size, Access.read_write)) },
    page_guards: [],
    pages: List.filled(size / page_size + 1, Access.read_write),
  }
}

// The access of each byte, as the calls of `protect` have left it.
pub spec fn Memory.protection(self) -> [Access] { @regions.accesses }

// The guard of each page.
pub spec fn Memory.guards(self) -> [Access] {
  @page_guards + List.filled(page_count(@contents.size) - @page_guards.size, Access.read_write)
}

// A short last page counts too.
pub spec fn page_count(size: Int) -> Int { (size + 4095) / 4096 }

// What a program may do with each byte.
pub spec fn Memory.accesses(self) -> [Access] { combined(@protection(), @guards()) }

// Each byte has the lesser of its own access and its page's guard.
pub spec fn combined(protection: [Access], guards: [Access]) -> [Access] {
  opaque

  require guards.size == page_count(protection.size)
  claim result.size == protection.size
  claim every at in 0..protection.size { result[at] == lesser(protection[at], guards[at / 4096]) }

  range_list(0, protection.size).map(at => lesser(protection[at], guards[at / 4096]))
}

spec fn lesser(a: Access, b: Access) -> Access {
  if a == :no_access or b == :read_write { a } else { b }
}

// Whether a program may use the byte at an address.
pub spec fn is_allowed(accesses: [Access], address: Int, use: Use) -> Bool {
  0 <= address < accesses.size and match accesses[address] {
    :no_access => false
    :read_only => use != :write
    :read_write => true
  }
}

pub spec fn are_allowed(accesses: [Access], start: Int, end: Int, use: Use) -> Bool {
  every address in start..end { is_allowed(accesses, address, use) }
}

// The bytes from start up to end have been given an access, and the others have kept theirs.
spec fn is_changed_to(
  before: [Access],
  after: [Access],
  start: Int,
  end: Int,
  access: Access,
) -> Bool {
  after.size == before.size and every address in 0..before.size {
    after[address] == if start <= address < end { access } else { before[address] }
  }
}

// All of the bytes, for the host to read or edit. Protection only applies to the program.
pub fn Memory.bytes(self) -> edit [u8] { @contents[..] }

// Copies data in for the host, whatever the protection.
pub fn Memory.write(edit self, address: u32, data: [u8]) fails OutOfRange {
  spec before = (old self).bytes()
  claim fails == (address + data.size > before.size)
  claim @bytes()
    == if fails { before } else { before[..address] + data + before[address + data.size..] }
  claim @protection() == (old self).protection() and @guards() == (old self).guards()

  end = @end_of(address, data.size)
  @contents[address..end].copy_from(data)
}

// Sets the access of some bytes, which can start and end anywhere.
pub fn Memory.protect(edit self, address: u32, size: Size, access: Access) fails OutOfRange {
  claim fails == (address + size > @bytes().size)
  claim if fails { identical(self, old self) }
  claim if succeeds {
    is_changed_to((old self).protection(), @protection(), address, address + size, access)
  }

  claim @bytes() == (old self).bytes() and @guards() == (old self).guards()

  end = @end_of(address, size)
  if size == 0 { return }
  (first, last) = (Int(address) / page_size, (end - 1) / page_size)
  (first_guard, last_guard) = (@guard_at(address), @guard_at(u32(end - 1)))
  @regions.set(address, end, access)

  stay_readable =
    access != :no_access and @pages[first] != :no_access and @pages[last] != :no_access
  @pages[first..last].fill(access)
  for page in first..min(last, @page_guards.size) {
    @pages[page] = access.limited_to(@page_guards[page])
  }

  @pages[first] = @regions.least_access(first, first_guard, stay_readable)
  if last > first {
    @pages[last] = @regions.least_access(last, last_guard, stay_readable)
  }
}

// Returns the guard of the page that an address is in. There's no access past the memory's end.
pub fn Memory.guard_at(self, address: u32) -> Access {
  claim result == if address < @bytes().size { @guards()[address / 4096] } else { :no_access }

  if address >= @contents.size { return :no_access }
  @page_guards.get(address / page_size) else :read_write
}

// Sets the guard of the page that an address is in.
pub fn Memory.set_guard(edit self, address: u32, guard: Access) fails OutOfRange {
  claim fails == (address >= @bytes().size)
  claim if fails { identical(self, old self) }
  claim if succeeds {
    @guards() == (old self).guards().with_item_at(address / 4096, guard)
  }

  claim @bytes() == (old self).bytes() and @protection() == (old self).protection()

  _ = @end_of(address, 1)
  page = Int(address) / page_size
  @page_guards.grow_to(page + 1, :read_write)
  @page_guards[page] = guard
  @pages[page] = @regions.least_access(page, guard, @pages[page] != :no_access)
}

fn Regions.set(edit self, address: u32, end: MemorySize, access: Access) {
  require address < end <= @size
  claim is_changed_to(old @accesses, @accesses, address, end, access)
  claim never panics

  proof no_more_regions_than_bytes(self)  // So the map's count of them can't overflow.

  // The new region joins those on either side that have its access, and cuts the others short.
  below = @at(u32(max(Int(address) - 1, 0)))
  above = @at(u32(min(end, @size - 1)))
  region = Region {
    start: if below.access == access { below.start } else { address },
    end: if above.access == access { above.end } else { end },
    access,
  }

  // Each other region is clear of the new one, is replaced or cut short, or has another access.
  prove every entry in @by_end.entries() {
    other = entry.value
    other.end < region.start
      or region.end < other.start
      or region.start < other.end <= region.end
      or (other.end == region.start and other.access != access)
      or (other.start == region.end and other.access != access)
      or (other == above and region.end < above.end)
  }

  prove below.start == 0 or @by_end.has(below.start)
  prove below.start <= region.start and region.end <= above.end
  remove_between(edit @by_end, region.start, region.end)

  // What's left are the old regions that don't end inside the new one.
  prove every entry in @by_end.entries() {
    (old @by_end).entries().has(entry) and not (region.start < entry.key < region.end)
  }

  _ = @by_end.put(region.end, region)

  // Only the new region, and one that it cuts short above, can lack the region before it.
  prove every entry in @by_end.entries() {
    other = entry.value
    other == region
      or (other == above and region.end < above.end)
      or other.start == 0
      or @by_end.has(other.start)
  }

  if below.start < region.start {
    _ = @by_end.put(region.start, Region { ..below, end: region.start })
  }

  if region.end < above.end {
    _ = @by_end.put(above.end, Region { ..above, start: region.end })
  }

  // Each region still has one that ends where it starts.
  prove region.start == 0 or @by_end.has(region.start)
  prove every key: Int {
    if (old @by_end).has(key) { region.start < key < region.end or @by_end.has(key) }
  }

  @accesses =
    proof_only(@accesses[..address] + List.filled(end - address, access) + @accesses[end..])

  // The regions that were put in are all longest runs.
  prove is_longest_run(@accesses, region.start, region.end, access)
  prove if below.start < region.start {
    is_longest_run(@accesses, below.start, region.start, below.access)
  }

  prove if region.end < above.end {
    is_longest_run(@accesses, region.end, above.end, above.access)
  }
}

proof fn no_more_regions_than_bytes(regions: Regions) {
  claim regions.by_end.size <= regions.size

  pigeonhole_in_range(regions.by_end.entries(), entry => entry.key, 1, regions.size + 1)
}

// Removes the keys above low and below high. The map's own `remove_range` would visit all of its
// blocks.
fn remove_between(edit by_end: SortedMap<Int, Region>, low: Int, high: Int) {
  proved require by_end.is_valid()
  claim by_end.is_valid() and by_end.size <= (old by_end).size
  claim every key: Int {
    by_end.value_of(key) == if low < key < high { none } else { (old by_end).value_of(key) }
  }

  while by_end.iter().greater_than(low).next()?.key is some(next) and next < high {
    invariant by_end.is_valid() and by_end.size <= (old by_end).size
    invariant every key: Int {
      by_end.value_of(key) == (old by_end).value_of(key) or low < key < high
    }

    decreases by_end.size

    _ = by_end.remove(next)
  }
}

// Knowing that a page can be read saves going through all of its regions.
fn Regions.least_access(self, page: Size, guard: Access, is_known_readable: Bool) -> Access {
  require page * page_size < @size
  proved require not is_known_readable
    or are_allowed(@accesses, page * page_size, min((page + 1) * page_size, @size), :read)
  claim is_least_access(@accesses, page, guard, result)

  if guard == :no_access { return :no_access }
  start = u32(page * page_size)
  size = min(page_size, @size - start)
  if @first_refused(start, size, :write) is none { return guard }
  if is_known_readable { return :read_only }
  if @first_refused(start, size, :read) is none { :read_only } else { :no_access }
}

// Whether a program can use every byte of the page that an address is in. If not, it may still be
// able to use that address.
internal inline fn Memory.page_allows(self, address: Int, use: Use) -> Bool {
  require 0 <= address < @contents.size
  spec start = address / page_size * page_size
  claim result == are_allowed(@accesses(), start, min(start + page_size, @contents.size), use)

  @pages[address / page_size].allows(use)
}

// Returns the host's region that an address is in, whatever the guards. What's past the end of the
// memory is one region.
pub fn Memory.region_at(self, address: u32) -> Region {
  claim result.start <= address < result.end
  claim result.access == :no_access or result.end <= @contents.size
  claim is_region(@protection(), result)

  @regions.at(address)
}

// Returns some bytes around an address that all give a program the same access. That's the host's
// region, cut down to one page where there are guards, so that it takes no search of those.
internal inline fn Memory.span_at(self, address: u32) -> Region {
  claim result.start <= address < result.end
  claim result.access == :no_access or result.end <= @contents.size
  claim every at in result.start..min(result.end, @contents.size) {
    @accesses()[at] == result.access
  }

  region = @regions.at(address)
  page = Int(address) / page_size
  guard = @page_guards.get(page)
    else return Region { ..region, start: max(region.start, @page_guards.size * page_size) }

  Region {
    start: max(region.start, page * page_size),
    end: min(region.end, (page + 1) * page_size),
    access: region.access.limited_to(guard),
  }
}

// A region is a longest run of one access, or all that's past the end of the memory.
spec fn is_region(accesses: [Access], region: Region) -> Bool {
  is_longest_run(accesses, region.start, region.end, region.access)
    or (region.start == accesses.size
      and region.end == address_count
      and region.access == :no_access)
}

fn Regions.at(self, address: u32) -> Region {
  claim result.start <= address < result.end and is_region(@accesses, result)
  claim never panics

  if address >= @size {
    return Region { start: @size, end: address_count, access: :no_access }
  }

  entry = @onward(address).next() else panic("every byte is in a region")
  entry.value
}

// The region that an address is in, and all that follow it in the memory.
inline fn Regions.onward(self, address: u32) -> sorted.Iter<Int, Region> {
  claim leaves_no_gap(result.remaining(), address, @size)

  spec all = @by_end.entries()
  spec skipped = sorted.count_up_to(all, address)
  proof @by_end.is_ascending_when_valid()
  prove every i, entry in all {
    entry.value.start == if i == 0 { 0 } else { all[i - 1].key }
  }

  prove @size == if all.is_empty() { 0 } else { all[all.size - 1].key }
  proof sorted.ranges_split_at_key(all, sorted.WrappedKey { key: Int(address) })
  prove sorted.entries_above(all, address) == all[skipped..]
    and sorted.entries_up_to(all, address) == all[..skipped]
  prove every i, entry in all { (i < skipped) == (entry.key <= address) }
  @by_end.iter().greater_than(address)
}

// The first region holds the address, each begins where the last ended, and they reach the end.
spec fn leaves_no_gap(entries: [Entry<Int, Region>], address: Int, end: Int) -> Bool {
  if entries.is_empty() { return address >= end }
  entries[0].value.start <= address < entries[0].key
    and (every i in 1..entries.size { entries[i].value.start == entries[i - 1].key })
    and entries[entries.size - 1].key == end
}

// Returns the first of some bytes that a program can't use, if there is one. Addresses wrap.
pub fn Memory.first_refused(self, address: u32, size: Size, use: Use) -> u32? {
  claim if address + size <= address_count {
    is_first_refused(@accesses(), address, size, use, result)
  }

  // Even where they wrap, it finds a refused byte if there's one, and none is nearer.
  claim if result is some(at) {
    at -% address < size and not is_allowed(@accesses(), at, use)
  }

  claim every at: u32 {
    distance = at -% address
    if distance < size and not is_allowed(@accesses(), at, use) {
      result is some(first) and first -% address <= distance
    }
  }

  before_wrap = min(size, address_count - Int(address))
  after_wrap = min(size, address_count) - before_wrap
  @find_refused(address, before_wrap, use) else @find_refused(0, after_wrap, use)
}

// This goes a page at a time as far as there are guards, and from there by the regions alone.
fn Memory.find_refused(self, address: u32, size: Size, use: Use) -> u32? {
  proved require address + size <= address_count
  claim is_first_refused(@accesses(), address, size, use, result)

  end = Int(address) + size
  guarded_end = min(end, min(@page_guards.size * page_size, @contents.size))
  var at: Int = address
  while at < guarded_end {
    page = at / page_size
    next = min((page + 1) * page_size, guarded_end)
    if not @page_allows(at, use) {
      if not @page_guards[page].allows(use) { return u32(at) }
      if @regions.first_refused(u32(at), next - at, use) is some(found) { return found }
    }

    at = next
  }

  if at == end { none } else { @regions.first_refused(u32(at), end - at, use) }
}

// What's found is refused and all before it is allowed. If nothing is found, all is allowed.
pub spec fn is_first_refused(
  accesses: [Access],
  start: Int,
  size: Int,
  use: Use,
  found: u32?,
) -> Bool {
  if found is some(at) {
    start <= at < start + size
      and are_allowed(accesses, start, at, use)
      and not is_allowed(accesses, at, use)
  } else {
    are_allowed(accesses, start, start + size, use)
  }
}

fn Regions.first_refused(self, address: u32, size: Size, use: Use) -> u32? {
  proved require address + size <= address_count  // So no byte is looked at twice.
  claim is_first_refused(@accesses, address, size, use, result)

  if size == 0 { return none }
  spec var checked: Int = address
  for entry in @onward(address) {
    invariant address <= checked < address + size and are_allowed(@accesses, address, checked, use)
    invariant checked <= max(@size, address) and leaves_no_gap(_rest.remaining(), checked, @size)
    invariant every later in _rest.remaining() { is_region_entry(@accesses, later) }

    region = entry.value
    if not region.access.allows(use) { return u32(max(region.start, address)) }
    if region.end >= address + size { return none }
    spec checked = region.end
  }

  u32(max(@size, address))  // The rest are past the end of the memory.
}

fn Memory.end_of(self, address: u32, size: Size) -> MemorySize fails OutOfRange {
  end = Int(address) + size
  if end > @contents.size {
    fail OutOfRange { address, size, memory_size: @contents.size }
  }

  end
}
