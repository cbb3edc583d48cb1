import blockcore { Cpu, Cycle, Instruction, Machine, Stop, assemble, pad }
import ../demo/saving { Save, put_together, take_apart }
import ./pair { Pair }

// Its sleep begins on cycle 3.
const program: List<Instruction> = [
  :jump(3),
  :add_constant(:r9, :r9, 1),  // 8, the interrupt handler
  :resume,
  :enable_interrupts,          // 24
  :wait,                       // 32
  :add_constant(:r8, :r9, 0),  // 40
  :halt,
]

fn sleeper(times: [Cycle]) -> Machine {
  var machine = Machine.new(assemble(program), 4096)
  for time in times { machine.interrupt_at(time) }
  machine
}

test "an interrupt wakes the program, and resumes after the wait" {
  var machine = sleeper([1000])
  expect machine.run() == :halted and machine.cycles == 1007 and machine.interrupts_taken == 1
  expect machine.cpu.resume_pc == 40 and machine.cpu.get(:r8) == 1
}

test "the earliest time wakes it, and one that's repeated interrupts twice" {
  var machine = sleeper([5000, 1000, 1000])
  expect machine.run() == :halted and machine.cycles == 1013 and machine.interrupts_taken == 2
  expect machine.cpu.get(:r8) == 2 and machine.waiting_times() == [5000]
}

test "a sleep may last one cycle, or none" {
  (time, end) = each((4, 11), (3, 10))
  var machine = sleeper([time])
  expect machine.run() == :halted and machine.cycles == end
}

test "an interrupt that's due before the wait comes first" {
  var machine = sleeper([2])
  expect machine.run() == :asleep and machine.cycles == 9
  expect machine.cpu.pc == 40 and machine.cpu.resume_pc == 32
  expect machine.cpu.get(:r9) == 1 and machine.cpu.get(:r8) == 0
}

test "with interrupts disabled, one wakes the program and stays waiting" {
  (time, end) = each((1000, 1001), (0, 4))
  var machine = sleeper([time])
  machine.memory.write(24, assemble([:disable_interrupts]))
  if each(false, true) { machine.memory.write(40, assemble([:wait])) }
  expect machine.run() == :halted and machine.cycles == end
  expect machine.interrupts_taken == 0 and machine.waiting_times() == [time]
}

test "with no interrupt, it's asleep until the host schedules one" {
  var machine = sleeper([])
  for until in [Int.max_value(), Int.max_value(), 100] {
    expect machine.run(until) == :asleep and machine.cycles == 3 and machine.cpu.pc == 40
  }

  (time, end) = each((500, 507), (0, 10))
  machine.interrupt_at(time)
  expect machine.run() == :halted and machine.cycles == end and machine.cpu.get(:r8) == 1
}

test "the count stands still with nothing scheduled, and catches up with the host's own clock" {
  var machine = Machine.new(assemble(program[..5]) + assemble([:jump(-1)]), 4096)
  for until in [1000, 2000, 3000] { expect machine.run(until) == :asleep and machine.cycles == 3 }

  machine.interrupt_at(3000)
  expect machine.run(until: 4000) == :asleep and machine.cycles == 3008
  expect machine.cpu.get(:r9) == 1
}

test "nothing is fetched during a sleep" {
  var machine = sleeper([1000])
  machine.memory.protect(40, 1, :no_access)
  expect machine.run() == :faulted(:protected(:fetch, 40))
  expect machine.cycles == 1006 and machine.interrupts_taken == 1
}

test "a wait ignores its fields, unless one is above 15" {
  var machine = sleeper([1000])
  machine.memory.write(32, [0x0d, 0x0f, 0x0f, 0x0f, 0xff, 0xff, 0xff, 0xff])
  expect machine.run() == :halted and machine.cycles == 1007 and machine.interrupts_taken == 1
  expect machine.cpu.resume_pc == 40 and machine.cpu.get(:r8) == 1

  machine = sleeper([1000])
  machine.memory.write(32, [0x0d, 0x10, 0, 0, 0, 0, 0, 0])
  expect machine.run() == :faulted(:illegal_instruction) and machine.cycles == 2
}

test "a fault handler can wait" {
  var machine = sleeper([1000])
  machine.memory.write(24, [0; 8])
  machine.cpu.fault.handler = 32
  expect machine.run() == :halted and machine.cycles == 1001
  expect machine.interrupts_taken == 0 and machine.waiting_times() == [1000]
  expect machine.cpu.fault.cause == 5 and machine.cpu.fault.pc == 24
  expect machine.cpu.fault.is_handling
}

test "an interrupt handler can wait" {
  var machine = sleeper([100, 1000])
  machine.memory.write(8, assemble([:wait, :halt]))
  expect machine.run() == :halted and machine.cycles == 1000 and machine.cpu.resume_pc == 40
  expect machine.interrupts_taken == 1 and machine.waiting_times() == [1000]
}

test "a sleep pauses at the limit, having changed only the cycle count" {
  var machine = sleeper([each(1000, Int.max_value())])
  expect machine.run(until: 3) == :paused and machine.cpu.is_asleep
  before = take_apart(machine)
  for until in [4, 500, 999, 1000] {
    expect machine.run(until) == :paused and take_apart(machine) == Save { ..before, cycles: until }
  }
}

test "a run that has reached its limit pauses, even with nothing to wake it" {
  var machine = sleeper([])
  expect machine.run(until: 3) == :paused
  expect machine.run(until: 4) == :asleep
  expect machine.run(until: 3) == :paused and machine.cycles == 3
}

test "pausing or restoring around a sleep changes nothing" {
  var whole = sleeper([])
  if each(false, true) { whole.interrupt_at(each(0, 3, 10)) }
  if each(false, true) { whole.memory.write(24, assemble([:disable_interrupts])) }
  var machine = copy whole
  _ = machine.run(until: each(0..18))
  if each(false, true) { machine = put_together(take_apart(machine)) }
  expect machine.run() == whole.run() and take_apart(machine) == take_apart(whole)
}

test "an earlier interrupt that's scheduled during a sleep cuts it short" {
  var machine = sleeper([1000])
  expect machine.run(until: 500) == :paused
  (time, end) = each((600, 607), (100, 507))
  machine.interrupt_at(time)
  expect machine.run() == :halted and machine.cycles == end and machine.waiting_times() == [1000]
}

test "the only edit that wakes the processor is of its flag" {
  var machine = sleeper([])
  expect machine.run() == :asleep
  machine.memory.write(32, assemble([:halt]))
  machine.cpu.pc = 48
  expect machine.run() == :asleep
  machine.cpu.is_asleep = false
  expect machine.run() == :halted and machine.cycles == 3
}

test "the host can put the processor to sleep inside a block" {
  var machine = Machine.new(assemble([pad(:r1, :r2, :r3), :halt]), 512)
  machine.cpu.registers[1..4].copy_from([100, 7, 10])
  var padded = copy machine.memory.bytes()
  padded[100..110].fill(7)
  expect machine.run(until: 4) == :paused and machine.cpu.get(:r3) == 6

  machine.cpu.is_asleep = true
  expect machine.run() == :asleep and machine.cycles == 4 and machine.cpu.get(:r3) == 6

  machine.interrupt_at(50)
  expect machine.run() == :halted and machine.cycles == 57 and machine.memory.bytes() == padded
  expect machine.interrupts_taken == 0 and machine.waiting_times() == [50]
}

const last_cycle = Int.max_value()

test "a program that wakes near the last cycle runs as usual while its cycles fit" {
  (instruction, cost) = each((Instruction.enable_interrupts, 7), (:disable_interrupts, 1))
  time = each((1 << 62) + 1, last_cycle - 100, last_cycle - cost - 1)
  var machine = sleeper([time])
  machine.memory.write(24, assemble([instruction]))
  expect machine.run() == :halted and machine.cycles == time + cost
}

test "an interrupt whose cycles don't fit stays waiting, and the run pauses" {
  time = last_cycle - each(0..4)
  var machine = sleeper([time])
  for _ in 0..2 {
    expect machine.run() == :paused and machine.cycles == last_cycle and machine.cpu.pc == 40
    expect machine.interrupts_taken == 0 and machine.waiting_times() == [time]
  }
}

test "an interrupt can end on the last cycle" {
  var machine = sleeper([last_cycle - 4])
  expect machine.run() == :paused and machine.cycles == last_cycle
  expect machine.cpu.pc == 8 and machine.interrupts_taken == 1
}

test "the fault handler is only entered if its cycles fit" {
  (time, stop, end, pc, cause, is_handling) = each<(Int, Stop, Int, u32, u32, Bool)>(
    (last_cycle - 5, :halted, last_cycle - 1, 16, 5, true),
    (last_cycle - 4, :paused, last_cycle, 16, 5, true),
    (last_cycle - 3, :paused, last_cycle, 8, 0, false),
  )

  var machine = Machine.new(assemble([:wait]) + List.filled(8, u8(0)) + assemble([:halt]), 512)
  machine.cpu.fault.handler = 16
  machine.interrupt_at(time)
  expect machine.run() == stop and machine.cycles == end and machine.cpu.pc == pc
  expect machine.cpu.fault.cause == cause and machine.cpu.fault.is_handling == is_handling
}

test "the largest time doesn't mean never, and a machine at the last cycle only ever pauses" {
  var machine = sleeper([last_cycle])
  expect machine.run() == :paused and machine.cycles == last_cycle

  machine.interrupt_at(0)
  machine.cpu.is_asleep = each(false, true)
  machine.cpu.interrupts_enabled = each(false, true)
  machine.cpu.pc = each(40, 48, 56)  // An addition, a halt and an illegal instruction.
  before = take_apart(machine)
  expect machine.run() == :paused and take_apart(machine) == before
}

test "every opcode runs up to the last cycle as it does on the model" {
  (left, has_fault_handler, pauses) = (each(1..8), each(false, true), each(false, true))
  (pointer, count) = each((u32(200), u32(0)), (200, 5), (9000, 5))
  var cpu = Cpu {}
  cpu.registers[1..4].copy_from([pointer, 400, count])
  if has_fault_handler { cpu.fault.handler = 16 }
  for opcode in 0..=0x4a {
    var image = assemble([:wait]) + [u8(opcode), 1, 2, 3, 4, 0, 0, 0]
    image.grow_to(1024, 1)
    var pair = Pair.new(image)
    pair.set_cpu(cpu)
    pair.interrupt_at(last_cycle - left)
    expect pair.run(1) == :paused
    pair.skip_model_sleep(until: last_cycle - 10)
    if pauses {
      for before_end in reverse 1..8 { _ = pair.run(last_cycle - before_end) }
    }

    _ = pair.run(last_cycle)
  }
}
