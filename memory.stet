// The processor's memory: its bytes, and what a program may do with each of them.

pub const address_count = 1 << 32

pub type MemorySize = Int where 0 <= it <= address_count

// What a program may do with a byte. It can run any byte that it can read.
pub type Access = no_access | read_only | read_write

pub type Use = fetch | read | write

pub inline fn Access.allows(self, use: Use) -> Bool {
  if use == :write { self == :read_write } else { self != :no_access }
}

// The addresses from start up to but not including end, which all have the same access.
pub data Region { start: MemorySize, end: MemorySize, access: Access }

// The host named some bytes that the memory doesn't have.
pub data OutOfRange { address: u32, size: Size, memory_size: MemorySize }

pub OutOfRange is Shown {
  fn text(self) -> Text {
    "{@size} bytes at address {@address} don't fit in a memory of {@memory_size}"
  }
}

// An access that holds from this address up to the next boundary, or the end of the memory.
type Boundary { address: u32, access: Access }

pub const page_size = 1 << 12

// A change of protection renumbers every later zone, so a larger memory has larger zones and not
// more of them. There are at most 2^zone_count_bits.
const zone_count_bits = 11

// The boundaries are in order, the first is at 0, and each one changes the access. The pages and
// zones are worked out from them, and are only there to save searching them.
pub type Memory {
  contents: List<u8>,
  boundaries: List<Boundary>,
  pages: List<Access>,  // For each page, the least access that any of its bytes has.
  zones: List<Int>,     // For each zone and one more, how many boundaries come before it.
  zone_bits: ZoneBits,
} where contents.size <= address_count and pages.size == contents.size / page_size + 1
  claim @boundaries.size > 0 and @boundaries[0].address == 0
  claim every boundary in @boundaries { boundary.address <= @contents.size }
  claim @zones.size == (@contents.size >> @zone_bits) + 2
  claim every zone, count in @zones {
    0 <= count <= @boundaries.size and every i, boundary in @boundaries {
      (i < count) == (Int(boundary.address) >> @zone_bits < zone)
    }
  }
  claim every i in 0..@boundaries.size {
    every k in 0..i { @boundaries[k].address < @boundaries[i].address }
  }

// A zone has 2^zone_bits bytes, and is at least a page.
type ZoneBits = Int where 12 <= it <= 32

// Makes a memory of zeros, all of which may be read and written.
pub fn Memory.new(size: MemorySize) -> Memory {
  zone_bits = max(u64(size).bit_width() - zone_count_bits, 12)
  Memory {
    contents: List.filled(size, u8(0)),
    boundaries: [Boundary { address: 0, access: :read_write }],
    pages: List.filled(size / page_size + 1, Access.read_write),
    zones: List.filled_by((size >> zone_bits) + 2, zone => min(zone, 1)),
    zone_bits,
  }
}

// All of the bytes, for the host to read or edit. Protection only applies to the program.
pub fn Memory.bytes(self) -> edit [u8] { @contents[..] }

// Copies data in for the host, whatever the protection.
pub fn Memory.write(edit self, address: u32, data: [u8]) fails OutOfRange {
  end = @end_of(address, data.size)
  @contents[address..end].copy_from(data)
}

// Sets the access of some bytes, which can start and end anywhere.
pub fn Memory.protect(edit self, address: u32, size: Size, access: Access) fails OutOfRange {
  end = @end_of(address, size)
  if size == 0 { return }
  joins_previous = address > 0 and @region_at(address - 1).access == access
  following = if end < @contents.size { @region_at(u32(end)).access } else { access }

  old_count = @boundaries.size
  first = @boundaries.partition_point(boundary => boundary.address < address)
  covered = @boundaries[first..].partition_point(boundary => boundary.address <= end)
  @boundaries.remove_range(first, first + covered)
  if following != access {
    @boundaries.insert(first, Boundary { address: u32(end), access: following })
  }

  if not joins_previous { @boundaries.insert(first, Boundary { address, access }) }

  (inside, after) = ((Int(address) >> @zone_bits) + 1, (end >> @zone_bits) + 1)
  added = @boundaries.size - old_count
  prove after <= @zones.size
  @zones[inside..after].fill(first + Int(not joins_previous))
  for zone in after..@zones.size { @zones[zone] += added }
  @refresh_pages(address, end, access)
}

// Brings the pages up to date, once a range has been given one access.
fn Memory.refresh_pages(edit self, start: MemorySize, end: MemorySize, access: Access) {
  require start < end <= @contents.size

  (first, last) = (start / page_size, (end - 1) / page_size)
  @pages[first..last].fill(access)
  for page in [first, last] { @pages[page] = @least_access(u32(page * page_size)) }
}

fn Memory.least_access(self, page_start: u32) -> Access {
  require page_start < @contents.size

  size = min(page_size, @contents.size - page_start)
  if @first_refused(page_start, size, :write) is none { return :read_write }
  if @first_refused(page_start, size, :read) is none { :read_only } else { :no_access }
}

// Whether a program can use every byte of the page that an address is in. If not, it may still be
// able to use that address.
internal inline fn Memory.page_allows(self, address: Int, use: Use) -> Bool {
  require 0 <= address < @contents.size

  @pages[address / page_size].allows(use)
}

// Returns the region that an address is in. What's past the end of the memory is one region.
pub fn Memory.region_at(self, address: u32) -> Region {
  claim result.start <= address < result.end
  claim result.access == :no_access or result.end <= @contents.size

  if address >= @contents.size {
    return Region { start: @contents.size, end: address_count, access: :no_access }
  }

  zone = Int(address) >> @zone_bits
  (first, last) = (@zones[zone], @zones[zone + 1])
  next = first + @boundaries[first..last].partition_point(boundary => boundary.address <= address)
  boundary = @boundaries[next - 1]
  end = if next < @boundaries.size { Int(@boundaries[next].address) } else { @contents.size }
  Region { start: boundary.address, end, access: boundary.access }
}

// Returns the first of some bytes that a program can't use, if there is one. Addresses wrap.
pub fn Memory.first_refused(self, address: u32, size: Size, use: Use) -> u32? {
  var done = 0
  while done < size {
    at = address +% u32.wrap(done)
    region = @region_at(at)
    if not region.access.allows(use) { return at }
    done += region.end - at
  }

  none
}

fn Memory.end_of(self, address: u32, size: Size) -> MemorySize fails OutOfRange {
  end = Int(address) + size
  if end > @contents.size {
    fail OutOfRange { address, size, memory_size: @contents.size }
  }

  end
}
