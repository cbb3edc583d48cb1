// The host's protection of every byte, kept as regions. A region is a longest range of bytes that
// have one protection. Nothing here knows of pages or guards.

import sorted { Entry, SortedMap }
import ./access { Access, Use, are_allowed, is_changed_to, is_first_refused }
import ./memory { MemorySize, address_count }

// The addresses from start up to but not including end, which all have the same protection.
pub data Region { start: MemorySize, end: MemorySize, access: Access }

pub type Regions {
  pub readonly size: MemorySize,
  by_end: SortedMap<Int, Region>,
  // What the regions stand for, a byte at a time.
  pub readonly protection: ProofOnly<List<Access>>,
}
  claim @by_end.is_valid() and @protection.size == @size
  claim every entry in @by_end.entries() { is_region_entry(@protection, entry) }
  // No region is missing.
  claim @size == 0 or @by_end.has(@size)
  claim every entry in @by_end.entries() {
    entry.value.start == 0 or @by_end.has(entry.value.start)
  }

// Every byte may be read and written.
pub fn Regions.new(size: MemorySize) -> Regions {
  claim result.size == size and every access in result.protection { access == :read_write }

  var by_end = SortedMap<Int, Region>.new()
  if size > 0 {
    _ = by_end.put(size, Region { start: 0, end: size, access: :read_write })
  }

  Regions { size, by_end, protection: proof_only(List.filled(size, Access.read_write)) }
}

// Returns the region that an address is in. What's past the end of the memory is one region.
pub fn Regions.at(self, address: u32) -> Region {
  claim result.start <= address < result.end and is_region(@protection, result)
  claim never panics

  if address >= @size {
    return Region { start: @size, end: address_count, access: :no_access }
  }

  entry = @onward(address).next() else panic("every byte is in a region")
  entry.value
}

// Returns the first of some bytes that the protection refuses, if there is one.
pub fn Regions.first_refused(self, address: u32, size: Size, use: Use) -> u32? {
  proved require address + size <= address_count  // So no byte is looked at twice.
  claim is_first_refused(@protection, address, size, use, result)

  if size == 0 { return none }
  spec var checked: Int = address
  for entry in @onward(address) {
    invariant address <= checked < address + size
      and are_allowed(@protection, address, checked, use)
    invariant checked <= max(@size, address) and leaves_no_gap(_rest.remaining(), checked, @size)
    invariant every later in _rest.remaining() { is_region_entry(@protection, later) }

    region = entry.value
    if not region.access.allows(use) { return u32(max(region.start, address)) }
    if region.end >= address + size { return none }
    spec checked = region.end
  }

  u32(max(@size, address))  // The rest are past the end of the memory.
}

// The region that an address is in, and all that follow it in the memory.
inline fn Regions.onward(self, address: u32) -> sorted.Iter<Int, Region> {
  claim leaves_no_gap(result.remaining(), address, @size)

  spec all = @by_end.entries()
  spec skipped = sorted.count_up_to(all, address)
  proof @by_end.is_ascending_when_valid()
  prove every i, entry in all {
    entry.value.start == if i == 0 { 0 } else { all[i - 1].key }
  }

  prove @size == if all.is_empty() { 0 } else { all[all.size - 1].key }
  proof sorted.ranges_split_at_key(all, sorted.WrappedKey { key: Int(address) })
  prove sorted.entries_above(all, address) == all[skipped..]
    and sorted.entries_up_to(all, address) == all[..skipped]
  prove every i, entry in all { (i < skipped) == (entry.key <= address) }
  @by_end.iter().greater_than(address)
}

// Gives the bytes from an address up to `end` a new protection.
pub fn Regions.set(edit self, address: u32, end: MemorySize, access: Access) {
  require address < end <= @size
  claim is_changed_to(old @protection, @protection, address, end, access)
  claim never panics

  proof no_more_regions_than_bytes(self)  // So the map's count of them can't overflow.

  // The new region joins those on either side that have its protection, and cuts the others short.
  below = @at(u32(max(Int(address) - 1, 0)))
  above = @at(u32(min(end, @size - 1)))
  region = Region {
    start: if below.access == access { below.start } else { address },
    end: if above.access == access { above.end } else { end },
    access,
  }

  // Each other region is clear of the new one, is replaced or cut short, or has another protection.
  prove every entry in @by_end.entries() {
    other = entry.value
    other.end < region.start
      or region.end < other.start
      or region.start < other.end <= region.end
      or (other.end == region.start and other.access != access)
      or (other.start == region.end and other.access != access)
      or (other == above and region.end < above.end)
  }

  prove below.start == 0 or @by_end.has(below.start)
  prove below.start <= region.start and region.end <= above.end
  remove_between(edit @by_end, region.start, region.end)

  // What's left are the old regions that don't end inside the new one.
  prove every entry in @by_end.entries() {
    (old @by_end).entries().has(entry) and not (region.start < entry.key < region.end)
  }

  _ = @by_end.put(region.end, region)

  // Only the new region, and one that it cuts short above, can lack the region before it.
  prove every entry in @by_end.entries() {
    other = entry.value
    other == region
      or (other == above and region.end < above.end)
      or other.start == 0
      or @by_end.has(other.start)
  }

  if below.start < region.start {
    _ = @by_end.put(region.start, Region { ..below, end: region.start })
  }

  if region.end < above.end {
    _ = @by_end.put(above.end, Region { ..above, start: region.end })
  }

  // Each region still has one that ends where it starts.
  prove region.start == 0 or @by_end.has(region.start)
  prove every key: Int {
    if (old @by_end).has(key) { region.start < key < region.end or @by_end.has(key) }
  }

  @protection =
    proof_only(@protection[..address] + List.filled(end - address, access) + @protection[end..])

  // The regions that were put in are all longest runs.
  prove is_longest_run(@protection, region.start, region.end, access)
  prove if below.start < region.start {
    is_longest_run(@protection, below.start, region.start, below.access)
  }

  prove if region.end < above.end {
    is_longest_run(@protection, region.end, above.end, above.access)
  }
}

// Removes the keys above low and below high. The map's own `remove_range` would visit all of its
// blocks.
fn remove_between(edit by_end: SortedMap<Int, Region>, low: Int, high: Int) {
  proved require by_end.is_valid()
  claim by_end.is_valid() and by_end.size <= (old by_end).size
  claim every key: Int {
    by_end.value_of(key) == if low < key < high { none } else { (old by_end).value_of(key) }
  }

  while by_end.iter().greater_than(low).next()?.key is some(next) and next < high {
    invariant by_end.is_valid() and by_end.size <= (old by_end).size
    invariant every key: Int {
      by_end.value_of(key) == (old by_end).value_of(key) or low < key < high
    }

    decreases by_end.size

    _ = by_end.remove(next)
  }
}

// The claims above are written in terms of these.

// A region is a longest run of one protection, or all that's past the end of the memory.
pub spec fn is_region(protection: [Access], region: Region) -> Bool {
  is_longest_run(protection, region.start, region.end, region.access)
    or (region.start == protection.size
      and region.end == address_count
      and region.access == :no_access)
}

spec fn is_region_entry(protection: [Access], entry: Entry<Int, Region>) -> Bool {
  region = entry.value
  entry.key == region.end
    and region.start < region.end
    and is_longest_run(protection, region.start, region.end, region.access)
}

// These bytes all have one protection, and those on either side have another.
spec fn is_longest_run(protection: [Access], start: Int, end: Int, access: Access) -> Bool {
  0 <= start <= end <= protection.size
    and (every address in start..end { protection[address] == access })
    and (start == 0 or (start < end and protection[start - 1] != access))
    and (end == protection.size or protection[end] != access)
}

// The first region holds the address, each begins where the last ended, and they reach the end.
spec fn leaves_no_gap(entries: [Entry<Int, Region>], address: Int, end: Int) -> Bool {
  if entries.is_empty() { return address >= end }
  entries[0].value.start <= address < entries[0].key
    and (every i in 1..entries.size { entries[i].value.start == entries[i - 1].key })
    and entries[entries.size - 1].key == end
}

proof fn no_more_regions_than_bytes(regions: Regions) {
  claim regions.by_end.size <= regions.size

  pigeonhole_in_range(regions.by_end.entries(), entry => entry.key, 1, regions.size + 1)
}
