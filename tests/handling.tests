// A program that guards a page, and opens it when a move gets there.

import blockcore { FaultState, Instruction, Machine, Region, Register, assemble, move }
import ../demo/saving { put_together, take_apart }

const program: List<Instruction> = [
  :jump(7),
  :add_constant(:r9, :r3, 0),  // The interrupt handler, at 8.
  :resume,
  :fault_info(:r10, :r11),  // The fault handler, at 24.
  :add_constant(:r12, :r12, 1),
  :guard(:r11, :r13),
  :retry,
  :on_fault(:r14),
  :guard(:r4, :r5),
  :enable_interrupts,
  move(to: :r1, from: :r2, count: :r3),  // At 80.
  :halt,
]

const source: List<u8> = List.filled_by(1000, offset => u8(offset % 251))

fn machine_with(changes: [(Register, u32)]) -> Machine {
  var machine = Machine.new(assemble(program), 16_384)
  machine.memory.write(5000, source)
  machine.cpu.registers[1..6].copy_from([8000, 5000, 1000, 9000, 1])
  machine.cpu.registers[13..15].copy_from([2, 24])
  for (register, value) in changes { machine.cpu.set(register, value) }
  machine
}

fn expect_copied(edit machine: Machine, cycles: Int, taken: Int) {
  expect machine.run() == :halted and machine.cycles == cycles and machine.interrupts_taken == taken
  expect machine.memory.bytes()[8000..9000] == source
  expect machine.cpu.get(:r12) == 1 and machine.cpu.interrupts_enabled
}

test "a handler opens the page, and the move goes on" {
  var machine = machine_with([])
  expect_copied(edit machine, cycles: 2013, taken: 0)
  expect machine.cpu.registers[10..12] == [3, 8192]

  machine = machine_with([(:r1, 8999), (:r2, 5999), (:r4, 5000)])
  machine.memory.write(80, assemble([move(:r1, :r2, :r3, :backward)]))
  expect_copied(edit machine, cycles: 2013, taken: 0)
  expect machine.cpu.registers[10..12] == [3, 8191]
}

test "with no handler, a guard's fault goes to the host" {
  var machine = machine_with([(:r14, 0)])
  expect machine.run() == :faulted(:protected(:write, 8192)) and machine.cycles == 388
  expect machine.cpu.pc == 80 and machine.cpu.get(:r3) == 808 and machine.cpu.fault == FaultState {}
}

test "an interrupt that's due comes before the fault handler" {
  var machine = machine_with([])
  machine.interrupt_at(388)
  expect machine.run(until: 389) == :paused and machine.cycles == 392 and machine.cpu.pc == 8
  expect machine.interrupts_taken == 1 and not machine.cpu.fault.is_handling
  expect_copied(edit machine, cycles: 2019, taken: 1)
  expect machine.cpu.get(:r9) == 808
}

test "an interrupt that's a cycle later waits for the fault handler" {
  var machine = machine_with([])
  machine.interrupt_at(389)
  expect machine.run(until: 389) == :paused and machine.cycles == 392 and machine.cpu.pc == 24
  expect machine.interrupts_taken == 0 and machine.waiting_times() == [389]
  expect_copied(edit machine, cycles: 2019, taken: 1)
  expect machine.cpu.get(:r9) == 808
}

test "a machine is paused and restored as it enters the handler" {
  var original = machine_with([])
  expect original.run(until: 388) == :paused and original.cycles == 388 and original.cpu.pc == 80
  expect original.run(until: 389) == :paused

  var machine = each(original, put_together(take_apart(original)))
  expect machine.cycles == 392 and machine.cpu.pc == 24
  expect machine.cpu.resume_pc == 0 and not machine.cpu.interrupts_enabled
  expect machine.cpu.fault == FaultState {
    handler: 24,
    pc: 80,
    cause: 3,
    address: 8192,
    interrupts_were_enabled: true,
    is_handling: true,
  }

  expect machine.memory.region_at(8192) == Region { start: 0, end: 16_384, access: :read_write }
  expect machine.memory.guard_at(8192) == :read_only
  expect machine.memory.first_refused(8000, 1000, :write) == 8192
  expect_copied(edit machine, cycles: 2013, taken: 0)
  expect machine.cpu.registers[10..12] == [3, 8192]
}

test "a byte that both refuse goes to the handler, and then to the host" {
  var machine = machine_with([])
  machine.memory.protect(8192, 10, :read_only)
  expect machine.run() == :faulted(:protected(:write, 8192)) and machine.cycles == 396
  expect machine.cpu.get(:r3) == 808 and machine.cpu.get(:r12) == 1
  machine.memory.protect(8192, 10, :read_write)
  expect_copied(edit machine, cycles: 2013, taken: 0)
}

test "a byte that only the host refuses goes to the host" {
  var machine = machine_with([(:r5, 7)])
  machine.memory.protect(8192, 10, :read_only)
  expect machine.run() == :faulted(:protected(:write, 8192)) and machine.cycles == 388
  expect machine.cpu.get(:r12) == 0
}

test "a read that the host refuses goes to the host, even in a read-only page" {
  var machine = machine_with([(:r4, 5000)])
  machine.memory.protect(5000, 1, :no_access)
  expect machine.run() == :faulted(:protected(:read, 5000)) and machine.cycles == 4
}

test "a handler learns each cause, and can go on somewhere else" {
  (bytes, cycles, cause, address, fault_pc) = each(
    (assemble([:load(:byte, :r6, :r0, 16_384)]), 12, 2, 16_384, 80),
    (assemble([:load(:word, :r6, :r0, 9001)]), 12, 4, 9001, 80),
    (List.filled(8, u8(0)), 12, 5, 80, 80),
    (assemble([:guard(:r7, :r0)]), 12, 3, 20_000, 80),
    (assemble([:jump_to(:r7)]), 13, 1, 20_000, 20_000),
  )

  var machine = machine_with([(:r13, 88), (:r7, 20_000)])
  machine.memory.write(40, assemble([:swap_fault(:r13)]))
  machine.memory.write(80, bytes)
  expect machine.run() == :halted and machine.cpu.pc == 88 and machine.cycles == cycles
  expect machine.cpu.get(:r10) == cause and machine.cpu.get(:r11) == address
  expect machine.cpu.get(:r13) == fault_pc
}

test "a program that shuts its handler's page faults to the host" {
  var machine = machine_with([(:r4, 0), (:r5, 0)])
  expect machine.run() == :faulted(:protected(:fetch, 24)) and machine.cycles == 7
  expect machine.cpu.pc == 24
    and machine.cpu.fault is FaultState { pc: 72, cause: 1, address: 72, .. }
}

test "a misaligned handler faults to the host" {
  var machine = machine_with([(:r14, 28)])
  expect machine.run() == :faulted(:misaligned(28)) and machine.cycles == 392
  expect machine.cpu.fault.cause == 3
}

test "a handler that mends nothing runs until the limit" {
  var machine = machine_with([(:r13, 1)])
  expect machine.run(until: 1000) == :paused and machine.cycles == 1000 and machine.cpu.pc == 24
  expect machine.cpu.get(:r3) == 808 and machine.cpu.get(:r12) == 76
}

test "a fault inside an interrupt handler goes back there, with interrupts still disabled" {
  var machine = machine_with([])
  machine.memory.write(8, assemble([:store(:byte, :r13, :r4, 0)]))
  for _ in 0..2 { machine.interrupt_at(100) }
  expect machine.run(until: 112) == :paused and machine.cycles == 112
  expect machine.cpu.pc == 8 and machine.cpu.resume_pc == 80 and not machine.cpu.interrupts_enabled
  expect machine.interrupts_taken == 1 and machine.cpu.get(:r11) == 9000
  expect_copied(edit machine, cycles: 2027, taken: 2)
  expect machine.memory.bytes()[9000] == 2
}

test "handling lasts through an interrupt that the fault handler lets in" {
  var machine = machine_with([])
  machine.memory.write(8, assemble([:store(:byte, :r13, :r4, 0)]))
  machine.memory.write(32, assemble([:enable_interrupts]))
  machine.interrupt_at(389)
  expect machine.run() == :faulted(:protected(:write, 9000)) and machine.cycles == 398
  expect machine.cpu.resume_pc == 40
  expect machine.cpu.fault is FaultState { pc: 80, address: 8192, is_handling: true, .. }
}

test "a fault handler that keeps resume_pc can let interrupts in, inside an interrupt handler" {
  keeping = assemble([
    :jump(10),
    :load(:byte, :r5, :r4, 0),  // The interrupt handler, at 8.
    :add_constant(:r9, :r9, 1),
    :resume,
    :swap_resume(:r6),  // The fault handler, at 32.
    :guard(:r4, :r4),
    :enable_interrupts,
    :disable_interrupts,
    :swap_resume(:r6),
    :retry,
    :enable_interrupts,  // The task.
    :wait,
    :halt,
  ])

  var machine = Machine.new(keeping, 8192)
  machine.cpu.set(:r4, 4096)
  machine.memory.set_guard(4096, :no_access)
  machine.cpu.fault.handler = 32
  for _ in 0..2 { machine.interrupt_at(5) }
  expect machine.run(until: 1000) == :halted and machine.cycles == 31 and machine.cpu.get(:r9) == 2
}
