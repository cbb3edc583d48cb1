// The processor's memory: its bytes, and what a program may do with each of them.

pub const address_count = 1 << 32

pub type MemorySize = Int where 0 <= it <= address_count

// What a program may do with a byte. It can run any byte that it can read.
pub type Access = no_access | read_only | read_write

pub type Use = fetch | read | write

pub inline fn Access.allows(self, use: Use) -> Bool {
  if use == :write { self == :read_write } else { self != :no_access }
}

// The addresses from start up to but not including end, which all have the same access.
pub data Region { start: MemorySize, end: MemorySize, access: Access }

// The host named some bytes that the memory doesn't have.
pub data OutOfRange { address: u32, size: Size, memory_size: MemorySize }

pub OutOfRange is Shown {
  fn text(self) -> Text {
    "{@size} bytes at address {@address} don't fit in a memory of {@memory_size}"
  }
}

// An access that holds from this address up to the next boundary, or the end of the memory.
type Boundary { address: u32, access: Access }

pub const page_size = 1 << 12

// A change of protection renumbers every later zone, so a larger memory has larger zones and not
// more of them. There are at most 2^zone_count_bits.
const zone_count_bits = 11

pub type Memory {
  contents: List<u8>,
  regions: Regions,
  pages: List<Access>,  // These are only there to save searching the regions.
} where contents.size == regions.size and pages.size == contents.size / page_size + 1
  claim every page, access in @pages { is_least_access(@regions.accesses, page, access) }

// An access allows a use just if every byte of the page does.
spec fn is_least_access(accesses: [Access], page: Int, access: Access) -> Bool {
  (start, end) = (page * page_size, min((page + 1) * page_size, accesses.size))
  (access == :read_write) == are_allowed(accesses, start, end, :write)
    and (access != :no_access) == are_allowed(accesses, start, end, :read)
}

// The access of every byte, kept as the places where it changes. The boundaries are in order, and
// the first is at 0. The zones are worked out from them, and are only there to save searching them.
type Regions {
  size: MemorySize,
  boundaries: List<Boundary>,
  zones: List<Int>,  // For each zone and one more, how many boundaries come before it.
  zone_bits: ZoneBits,
  accesses: ProofOnly<List<Access>>,  // What the boundaries stand for, a byte at a time.
}
  claim @boundaries.size > 0 and @boundaries[0].address == 0
  claim every boundary in @boundaries { boundary.address <= @size }
  claim @zones.size == (@size >> @zone_bits) + 2
  claim every zone, count in @zones { is_zone_count(@boundaries, @zone_bits, zone, count) }
  claim every i in 0..@boundaries.size {
    every k in 0..i { @boundaries[k].address < @boundaries[i].address }
  }
  claim @accesses.size == @size
  claim every i, boundary in @boundaries {
    is_longest_run(
      @accesses,
      boundary.address,
      end_of_region(@boundaries, i, @size),
      boundary.access,
    )
  }

spec fn is_zone_count(boundaries: [Boundary], zone_bits: ZoneBits, zone: Int, count: Int) -> Bool {
  0 <= count <= boundaries.size and every i, boundary in boundaries {
    (i < count) == (Int(boundary.address) >> zone_bits < zone)
  }
}

spec fn end_of_region(boundaries: [Boundary], i: Int, size: Int) -> Int {
  if 0 <= i + 1 < boundaries.size { boundaries[i + 1].address } else { size }
}

// These bytes all have one access, and those on either side have another.
spec fn is_longest_run(accesses: [Access], start: Int, end: Int, access: Access) -> Bool {
  0 <= start <= end <= accesses.size
    and (every address in start..end { accesses[address] == access })
    and (start == 0 or (start < end and accesses[start - 1] != access))
    and (end == accesses.size or accesses[end] != access)
}

// A zone has 2^zone_bits bytes, and is at least a page.
type ZoneBits = Int where 12 <= it <= 32

// Makes a memory of zeros, all of which may be read and written.
pub fn Memory.new(size: MemorySize) -> Memory {
  claim result.bytes().size == size and every byte in result.bytes() { byte == 0 }
  claim every access in result.accesses() { access == :read_write }

  zone_bits = max(u64(size).bit_width() - zone_count_bits, 12)
  Memory {
    contents: List.filled(size, u8(0)),
    regions: Regions {
      size,
      boundaries: [Boundary { address: 0, access: :read_write }],
      zones: List.filled_by((size >> zone_bits) + 2, zone => min(zone, 1)),
      zone_bits,
      accesses: proof_only(List.filled(size, Access.read_write)),
    },
    pages: List.filled(size / page_size + 1, Access.read_write),
  }
}

// The access of each byte, as the calls of `protect` have left it.
pub spec fn Memory.accesses(self) -> [Access] { @regions.accesses }

// Whether a program may use the byte at an address.
pub spec fn is_allowed(accesses: [Access], address: Int, use: Use) -> Bool {
  0 <= address < accesses.size and match accesses[address] {
    :no_access => false
    :read_only => use != :write
    :read_write => true
  }
}

pub spec fn are_allowed(accesses: [Access], start: Int, end: Int, use: Use) -> Bool {
  every address in start..end { is_allowed(accesses, address, use) }
}

// The bytes from start up to end have been given an access, and the others have kept theirs.
spec fn is_changed_to(
  before: [Access],
  after: [Access],
  start: Int,
  end: Int,
  access: Access,
) -> Bool {
  after.size == before.size and every address in 0..before.size {
    after[address] == if start <= address < end { access } else { before[address] }
  }
}

// All of the bytes, for the host to read or edit. Protection only applies to the program.
pub fn Memory.bytes(self) -> edit [u8] { @contents[..] }

// Copies data in for the host, whatever the protection.
pub fn Memory.write(edit self, address: u32, data: [u8]) fails OutOfRange {
  spec before = (old self).bytes()
  claim fails == (address + data.size > before.size)
  claim @bytes()
    == if fails { before } else { before[..address] + data + before[address + data.size..] }
  claim @accesses() == (old self).accesses()

  end = @end_of(address, data.size)
  @contents[address..end].copy_from(data)
}

// Sets the access of some bytes, which can start and end anywhere.
pub fn Memory.protect(edit self, address: u32, size: Size, access: Access) fails OutOfRange {
  claim fails == (address + size > @bytes().size)
  claim if fails { identical(self, old self) }
  claim if succeeds {
    is_changed_to((old self).accesses(), @accesses(), address, address + size, access)
  }

  claim @bytes() == (old self).bytes()

  end = @end_of(address, size)
  if size == 0 { return }
  @regions.set(address, end, access)

  (first, last) = (Int(address) / page_size, (end - 1) / page_size)
  @pages[first..last].fill(access)
  @pages[first] = @regions.least_access(first)
  @pages[last] = @regions.least_access(last)
}

fn Regions.set(edit self, address: u32, end: MemorySize, access: Access) {
  require address < end <= @size
  claim is_changed_to(old @accesses, @accesses, address, end, access)

  joins_previous = address > 0 and @at(address - 1).access == access
  following = if end < @size { @at(u32(end)).access } else { access }

  old_count = @boundaries.size
  first = @boundaries.partition_point(boundary => boundary.address < address)
  covered = @boundaries[first..].partition_point(boundary => boundary.address <= end)
  @boundaries.remove_range(first, first + covered)
  if following != access {
    @boundaries.insert(first, Boundary { address: u32(end), access: following })
  }

  if not joins_previous { @boundaries.insert(first, Boundary { address, access }) }

  (inside, after) = ((Int(address) >> @zone_bits) + 1, (end >> @zone_bits) + 1)
  added = @boundaries.size - old_count
  prove after <= @zones.size
  prove every zone in 0..inside { @zones[zone] <= first }
  prove every zone in after..@zones.size { first + covered <= @zones[zone] <= old_count }
  prove every zone in 0..inside { is_zone_count(@boundaries, @zone_bits, zone, @zones[zone]) }
  prove every zone in inside..after {
    is_zone_count(@boundaries, @zone_bits, zone, first + Int(not joins_previous))
  }

  prove every zone in after..@zones.size {
    is_zone_count(@boundaries, @zone_bits, zone, @zones[zone] + added)
  }

  @zones[inside..after].fill(first + Int(not joins_previous))
  for zone in after..@zones.size { @zones[zone] += added }
  @accesses =
    proof_only(@accesses[..address] + List.filled(end - address, access) + @accesses[end..])
}

fn Regions.least_access(self, page: Size) -> Access {
  require page * page_size < @size
  claim is_least_access(@accesses, page, result)

  start = u32(page * page_size)
  size = min(page_size, @size - start)
  if @first_refused(start, size, :write) is none { return :read_write }
  if @first_refused(start, size, :read) is none { :read_only } else { :no_access }
}

// Whether a program can use every byte of the page that an address is in. If not, it may still be
// able to use that address.
internal inline fn Memory.page_allows(self, address: Int, use: Use) -> Bool {
  require 0 <= address < @contents.size
  spec start = address / page_size * page_size
  claim result == are_allowed(@accesses(), start, min(start + page_size, @contents.size), use)

  @pages[address / page_size].allows(use)
}

// Returns the region that an address is in. What's past the end of the memory is one region.
pub fn Memory.region_at(self, address: u32) -> Region {
  claim result.start <= address < result.end
  claim result.access == :no_access or result.end <= @contents.size
  claim is_region(@accesses(), result)

  @regions.at(address)
}

// A region is a longest run of one access, or all that's past the end of the memory.
spec fn is_region(accesses: [Access], region: Region) -> Bool {
  is_longest_run(accesses, region.start, region.end, region.access)
    or (region.start == accesses.size
      and region.end == address_count
      and region.access == :no_access)
}

fn Regions.at(self, address: u32) -> Region {
  claim result.start <= address < result.end and is_region(@accesses, result)

  if address >= @size {
    return Region { start: @size, end: address_count, access: :no_access }
  }

  zone = Int(address) >> @zone_bits
  (first, last) = (@zones[zone], @zones[zone + 1])
  next = first + @boundaries[first..last].partition_point(boundary => boundary.address <= address)
  boundary = @boundaries[next - 1]
  end = if next < @boundaries.size { Int(@boundaries[next].address) } else { @size }
  Region { start: boundary.address, end, access: boundary.access }
}

// Returns the first of some bytes that a program can't use, if there is one. Addresses wrap.
pub fn Memory.first_refused(self, address: u32, size: Size, use: Use) -> u32? {
  claim if address + size <= address_count {
    is_first_refused(@accesses(), address, size, use, result)
  }

  // Even where they wrap, it finds a refused byte if there's one, and none is nearer.
  claim if result is some(at) {
    at -% address < size and not is_allowed(@accesses(), at, use)
  }

  claim every at: u32 {
    distance = at -% address
    if distance < size and not is_allowed(@accesses(), at, use) {
      result is some(first) and first -% address <= distance
    }
  }

  before_wrap = min(size, address_count - Int(address))
  after_wrap = min(size, address_count) - before_wrap
  @regions.first_refused(address, before_wrap, use) else @regions.first_refused(0, after_wrap, use)
}

// What's found is refused and all before it is allowed. If nothing is found, all is allowed.
pub spec fn is_first_refused(
  accesses: [Access],
  start: Int,
  size: Int,
  use: Use,
  found: u32?,
) -> Bool {
  if found is some(at) {
    start <= at < start + size
      and are_allowed(accesses, start, at, use)
      and not is_allowed(accesses, at, use)
  } else {
    are_allowed(accesses, start, start + size, use)
  }
}

fn Regions.first_refused(self, address: u32, size: Size, use: Use) -> u32? {
  proved require address + size <= address_count  // So no byte is looked at twice.
  claim is_first_refused(@accesses, address, size, use, result)

  var done = 0
  while done < size {
    at = u32(address + done)
    region = @at(at)
    if not region.access.allows(use) { return at }
    done += region.end - at
  }

  none
}

fn Memory.end_of(self, address: u32, size: Size) -> MemorySize fails OutOfRange {
  end = Int(address) + size
  if end > @contents.size {
    fail OutOfRange { address, size, memory_size: @contents.size }
  }

  end
}
