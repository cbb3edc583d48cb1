// What a program may do with a byte, and the terms in which claims say so of many bytes.

// What a program may do with a byte. It can run any byte that it can read.
pub type Access = no_access | read_only | read_write

pub type Use = fetch | read | write

pub inline fn Access.allows(self, use: Use) -> Bool {
  if use == :write { self == :read_write } else { self != :no_access }
}

internal fn Access.limited_to(self, other: Access) -> Access {
  if Int(other) < Int(self) { other } else { self }
}

// Whether a program may use the byte at an address.
pub spec fn is_allowed(accesses: [Access], address: Int, use: Use) -> Bool {
  0 <= address < accesses.size and match accesses[address] {
    :no_access => false
    :read_only => use != :write
    :read_write => true
  }
}

pub spec fn are_allowed(accesses: [Access], start: Int, end: Int, use: Use) -> Bool {
  every address in start..end { is_allowed(accesses, address, use) }
}

// The bytes from start up to end have been given an access, and the others have kept theirs.
pub spec fn is_changed_to(
  before: [Access],
  after: [Access],
  start: Int,
  end: Int,
  access: Access,
) -> Bool {
  after.size == before.size and every address in 0..before.size {
    after[address] == if start <= address < end { access } else { before[address] }
  }
}

// What's found is refused and all before it is allowed. If nothing is found, all is allowed.
pub spec fn is_first_refused(
  accesses: [Access],
  start: Int,
  size: Int,
  use: Use,
  found: u32?,
) -> Bool {
  if found is some(at) {
    start <= at < start + size
      and are_allowed(accesses, start, at, use)
      and not is_allowed(accesses, at, use)
  } else {
    are_allowed(accesses, start, start + size, use)
  }
}

// A short last page counts too.
pub spec fn page_count(size: Int) -> Int { (size + 4095) / 4096 }

// Each byte has the lesser of its own access and its page's guard.
pub spec fn combined(protection: [Access], guards: [Access]) -> [Access] {
  opaque

  require guards.size == page_count(protection.size)
  claim result.size == protection.size
  claim every at in 0..protection.size { result[at] == lesser(protection[at], guards[at / 4096]) }

  range_list(0, protection.size).map(at => lesser(protection[at], guards[at / 4096]))
}

spec fn lesser(a: Access, b: Access) -> Access {
  if a == :no_access or b == :read_write { a } else { b }
}
