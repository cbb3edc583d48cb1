import blockcore {
  Cpu, Fault, FaultState, Instruction, Machine, Memory, RestoreError, assemble, move,
}
import ../demo/saving { Save, put_together, take_apart }

// This is README.md's first example. Its move starts on cycle 5.
const program: List<Instruction> = [
  :jump(3),
  :add_constant(:r9, :r3, 0),
  :resume,
  :enable_interrupts,
  :set(:r1, 5000),
  :set(:r2, 1000),
  :set(:r3, 3000),
  move(to: :r1, from: :r2, count: :r3),
  :halt,
]

fn with_four_interrupts() -> Machine {
  var machine = Machine.new(assemble(program), 8192)
  for time in [9000, 205, 3000, 205] { machine.interrupt_at(time) }
  machine
}

test "the waiting times are in order, with those that are repeated or overdue" {
  var machine = with_four_interrupts()
  expect machine.run(until: 100) == :paused and machine.cycles == 101
  expect machine.waiting_times() == [205, 205, 3000, 9000]

  expect machine.run(until: 209) == :paused and machine.cycles == 209
  expect machine.cpu.pc == 8 and not machine.cpu.interrupts_enabled
  expect machine.interrupts_taken == 1 and machine.waiting_times() == [205, 3000, 9000]
}

fn restored(machine: Machine) -> Machine {
  save = take_apart(machine)
  result = put_together(save)
  expect take_apart(result) == save
  result
}

fn expect_halted_at_end(edit machine: Machine) {
  expect machine.run() == :halted and machine.cycles == 6024
  expect machine.interrupts_taken == 3 and machine.cpu.get(:r9) == 1508
  expect machine.waiting_times() == [9000]
}

test "a machine is restored inside a handler, inside a block and at a halt" {
  var original = with_four_interrupts()
  _ = original.run(until: 100)
  _ = original.run(until: 209)
  var machine = put_together(Save { ..take_apart(original), waiting_times: [9000, 205, 3000] })
  expect take_apart(machine) == take_apart(original)

  expect machine.run(until: 1000) == :paused and machine.cycles == 1001
  expect machine.interrupts_taken == 2 and machine.cpu.get(:r9) == 2900
  expect machine.cpu.registers[1..4] == [5492, 1492, 2508]

  machine = restored(machine)
  expect_halted_at_end(edit machine)
  machine = restored(machine)
  expect_halted_at_end(edit machine)
}

test "a machine is restored before its first run" {
  var machine = restored(with_four_interrupts())
  expect_halted_at_end(edit machine)
}

fn expect_write_fault(edit machine: Machine) {
  expect machine.run() == :faulted(:protected(:write, 6000)) and machine.cycles == 2017
  expect machine.cpu.get(:r3) == 2000 and machine.waiting_times() == [3000, 9000]
}

test "a machine is restored at a fault, with protection of its own" {
  var original = with_four_interrupts()
  original.memory.protect(6000, 100, :read_only)
  expect_write_fault(edit original)

  var machine = restored(original)
  expect_write_fault(edit machine)
  machine.memory.protect(6000, 100, :read_write)
  expect_halted_at_end(edit machine)
  expect_write_fault(edit original)
}

fn restore_new(cycles: Int, interrupts_taken: Int, times: [Int]) -> Machine {
  new = Machine.new(assemble(program), 8192)
  Machine.restore(new.cpu, new.memory, cycles, interrupts_taken, times)
}

test "a machine can start at the highest cycle count" {
  start = 1 << 62
  var machine = restore_new(start, 7, [start + 205, 3])
  expect machine.run() == :halted and machine.cycles == start + 6018
  expect machine.interrupts_taken == 9 and machine.cpu.get(:r9) == 2903
  expect machine.waiting_times().is_empty()
}

test "a cycle count that's out of range is refused before any other part" {
  cycles = each(-1, (1 << 62) + 1, Int.min_value(), Int.max_value())
  expect restore_new(cycles, each(0, -1), [each(0, -1)]) fails :bad_cycles(n) and n == cycles
}

test "a count of interrupts that the cycles don't allow is refused before a time" {
  expect restore_new(11, 2, []).interrupts_taken == 2
  expect restore_new(1 << 62, 1 << 60, []).interrupts_taken == 1 << 60

  taken = each(-1, 3, 1 << 62, Int.min_value(), Int.max_value())
  expect restore_new(11, taken, [each(0, -1)]) fails :bad_interrupts_taken(n) and n == taken
}

test "a waiting time is refused only if it's negative" {
  expect restore_new(0, 0, [5, -1]) fails :bad_waiting_time(-1)
  expect restore_new(0, 0, [-1, Int.min_value()]) fails :bad_waiting_time(-1)

  var machine = restore_new(0, 0, [0, Int.max_value()])
  expect machine.waiting_times() == [0, Int.max_value()]
  expect machine.run() == :halted and machine.waiting_times() == [Int.max_value()]
}

test "a pc that will fault is accepted" {
  (pc, fault) = each((u32(3), Fault.misaligned(3)), (8192, :protected(:fetch, 8192)))
  var machine = Machine.restore(Cpu { pc }, Memory.new(8192), 50, 1, [7])
  expect machine.run() == :faulted(fault) and machine.cycles == 50
}

test "a machine that's restored without a fault state or guards has no handler and no guards" {
  cpu = Cpu { registers: [1; 16], pc: 4096, resume_pc: 0, interrupts_enabled: true }
  var machine = Machine.restore(cpu, Memory.new(8192), 50, 1, [])
  expect machine.run() == :faulted(:illegal_instruction) and machine.cpu.fault == FaultState {}
  expect machine.memory.first_refused(0, 8192, :write) is none
}

expect "{RestoreError.bad_cycles(-1)}" == "the cycle count -1 isn't from 0 to 2^62"
expect "{RestoreError.bad_waiting_time(-1)}" == "the waiting time -1 is negative"

expect "{RestoreError.bad_interrupts_taken(3)}"
  == "the count of interrupts taken, 3, isn't from 0 to a quarter of the cycle count"
