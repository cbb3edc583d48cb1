must only panic explicitly

import blockcore { Access, Cpu, FaultState, Machine, Memory, MemorySize, assemble, move, page_size }

// Plain numbers and bytes, to write in any format.
pub data Save {
  registers: [u32; 16],
  pc: u32,
  resume_pc: u32,
  interrupts_enabled: Bool,
  fault: FaultState,  // Four numbers and two flags.
  is_asleep: Bool,
  bytes: List<u8>,
  regions: List<(Int, Int, Int)>,  // Each has an address, a size and an access.
  guards: List<(Int, Int)>,        // Each has a page's address and an access.
  cycles: Int,
  interrupts_taken: Int,
  waiting_times: List<Int>,
}

pub data DamagedMemory {}

pub fn take_apart(machine: Machine) -> Save {
  // The address is an Int, since the last region may end at 2^32.
  var regions = List<(Int, Int, Int)>(), address = 0
  while address < machine.memory.bytes().size {
    region = machine.memory.region_at(u32(address))
    regions.push((address, region.end - address, Int(region.access)))
    address = region.end
  }

  var guards = List<(Int, Int)>()
  for page in 0..machine.memory.bytes().size by page_size {
    guards.push((page, Int(machine.memory.guard_at(u32(page)))))
  }

  Save {
    registers: machine.cpu.registers,
    pc: machine.cpu.pc,
    resume_pc: machine.cpu.resume_pc,
    interrupts_enabled: machine.cpu.interrupts_enabled,
    fault: machine.cpu.fault,
    is_asleep: machine.cpu.is_asleep,
    bytes: machine.memory.bytes(),
    regions,
    guards,
    cycles: machine.cycles,
    interrupts_taken: machine.interrupts_taken,
    waiting_times: machine.waiting_times(),
  }
}

// A save may be damaged. Whatever its lists left out would come back open, so both have to cover
// the whole memory, once and in order.
pub fn put_together(save: Save) -> Machine {
  claim never panics

  // It makes up no byte's protection, and no page's guard.
  claim if succeeds {
    every at, access in result.memory.protection() { save.gives_byte(at, access) }
  }

  claim if succeeds {
    every page, guard in result.memory.guards() { save.gives_page(page, guard) }
  }

  memory_size = MemorySize.of(save.bytes.size) else fail DamagedMemory {}
  var memory = Memory.new(memory_size), end = 0
  memory.write(0, save.bytes)
  for (address, size, access) in save.regions {
    invariant every at in 0..end { save.gives_byte(at, memory.protection()[at]) }

    if address != end or size < 1 or size > memory_size - end { fail DamagedMemory {} }
    memory.protect(u32(address), size, Access.all.get(access) else fail DamagedMemory {})
    end += size
  }

  if end != memory_size { fail DamagedMemory {} }
  if save.guards.size != memory_size.ceil_div(page_size) { fail DamagedMemory {} }
  for page, (address, guard) in save.guards {
    invariant every done in 0..page { save.gives_page(done, memory.guards()[done]) }

    if address != page * page_size { fail DamagedMemory {} }
    memory.set_guard(u32(address), Access.all.get(guard) else fail DamagedMemory {})
  }

  Save { registers, pc, resume_pc, interrupts_enabled, fault, is_asleep, .. } = save
  cpu = Cpu { registers, pc, resume_pc, interrupts_enabled, fault, is_asleep }
  Machine.restore(cpu, memory, save.cycles, save.interrupts_taken, save.waiting_times)
}

spec fn Save.gives_byte(self, at: Int, access: Access) -> Bool {
  @regions.any(((address, size, code)) => address <= at < address + size and code == Int(access))
}

spec fn Save.gives_page(self, page: Int, guard: Access) -> Bool {
  @guards.any(((address, code)) => address == page * page_size and code == Int(guard))
}

fn main() {
  var machine = Machine.new(assemble([move(to: :r1, from: :r2, count: :r3), :halt]), 8192)
  machine.cpu.registers[1..4].copy_from([5000, 1000, 3000])
  machine.memory.protect(6000, 100, :read_only)
  machine.interrupt_at(9000)
  _ = machine.run(until: 500)  // This pauses 250 bytes into the move.

  var restored = put_together(take_apart(machine))
  :faulted(fault) = restored.run() else panic("the protection was lost")

  // Prints "cycle 2000: can't write the byte at 0x00001770, with [9000] waiting".
  Console.print("cycle {restored.cycles}: {fault}, with {restored.waiting_times()} waiting")
}
