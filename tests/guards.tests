// The instructions for guards and faults, outside a fault handler.

import blockcore { Access, FaultState, Region, pad }
import ./setup { machine_for }

// Two whole pages, and a short one.
const memory_size = 9000

test "a guard is no access for 0, read-only for 1, and otherwise read-write" {
  (code, guard) = each(
    (u32(0), Access.no_access),
    (1, :read_only),
    (each(2, 3, 256, 257, 0xffff_ffff), :read_write),
  )

  var machine =
    machine_for([:set(:r1, 8999), :set(:r2, code), :guard(:r1, :r2), :halt], memory_size)
  machine.memory.set_guard(8192, each(Access.all))
  expect machine.run() == :halted and machine.cycles == 3
  expect machine.memory.guard_at(8192) == guard and machine.memory.guard_at(8191) == :read_write
}

test "a guard past the end faults as a write, even just after a short last page" {
  address = each(u32(9000), 12_288, 0xffff_ffff)
  var machine = machine_for([:set(:r1, address), :guard(:r1, :r0)], memory_size)
  expect machine.run() == :faulted(:protected(:write, address)) and machine.cycles == 1
  expect machine.memory.guard_at(8999) == :read_write
}

test "a guard applies from the next fetch on" {
  var machine = machine_for([:set(:r1, 1), :guard(:r0, :r0), :set(:r1, 2), :halt], memory_size)
  expect machine.run() == :faulted(:protected(:fetch, 16)) and machine.cpu.get(:r1) == 1
}

test "opening a page doesn't get a program past the host's protection" {
  var machine = machine_for([:guard(:r1, :r0), :guard(:r1, :r2), pad(:r1, :r2, :r3)], memory_size)
  machine.cpu.registers[1..4].copy_from([4096, 2, 100])
  (start, size) = each((u32(4096), 4096), (4100, 1))
  machine.memory.protect(start, size, :read_only)
  expect machine.run() == :faulted(:protected(:write, start)) and machine.cpu.pc == 16
  expect machine.memory.region_at(start) == Region { start, end: start + size, access: :read_only }
}

test "fault_info gives the address last, if its registers are the same" {
  var machine = machine_for([:fault_info(:r1, :r2), :fault_info(:r3, :r3), :halt], memory_size)
  machine.cpu.fault = FaultState { cause: 77, address: 500 }
  expect machine.run() == :halted and machine.cycles == 2
  expect machine.cpu.registers[1..4] == [77, 500, 500]
}

test "retry jumps and sets the interrupt flag, even if no fault is being handled" {
  var machine = machine_for(
    [:set(:r1, 40), :swap_fault(:r1), :on_fault(:r1), :retry, :halt, :halt],
    memory_size,
  )
  saved = each(false, true)
  machine.cpu.interrupts_enabled = not saved
  machine.cpu.fault = FaultState {
    pc: 800,
    interrupts_were_enabled: saved,
    is_handling: each(false, true),
  }

  expect machine.run() == :halted and machine.cycles == 4
  expect machine.cpu.pc == 40 and machine.cpu.interrupts_enabled == saved
  expect machine.cpu.fault == FaultState { handler: 800, pc: 40, interrupts_were_enabled: saved }
}
