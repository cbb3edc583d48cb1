import blockcore { Condition, Fault, Instruction, Machine, Operator, assemble }
import ./setup { machine_for }

fn computed(operator: Operator, left: u32, right: u32) -> u32 {
  var machine =
    machine_for([:set(:r1, left), :set(:r2, right), :compute(operator, :r3, :r1, :r2), :halt])

  expect machine.run() == :halted
  machine.cpu.get(:r3)
}

test computed {
  :add, 0xffff_ffff, 3          => 2
  :subtract, 1, 2               => 0xffff_ffff
  :bit_and, 12, 10              => 8
  :bit_or, 12, 10               => 14
  :bit_xor, 12, 10              => 6
  :shift_left, 0x8000_0001, 33  => 2
  :shift_right, 0x8000_0000, 31 => 1
}

fn branches(condition: Condition, left: u32, right: u32) -> Bool {
  var machine =
    machine_for([:set(:r1, left), :set(:r2, right), :branch(condition, :r1, :r2, 2), :halt, :halt])

  expect machine.run() == :halted
  machine.cpu.pc == 32
}

test branches {
  :equal, 1, 1           => true
  :not_equal, 1, 1       => false
  :below, 1, 0xffff_ffff => true
  :below, 1, 1           => false
  :not_below, 1, 1       => true
}

test "a loop calls a subroutine, and each instruction takes a cycle" {
  var machine = machine_for([
    :set(:r1, 10),
    :call(:r15, 3),
    :branch(:not_equal, :r1, :r0, -1),
    :halt,
    :compute(:add, :r2, :r2, :r1),
    :add_constant(:r1, :r1, -1),
    :jump_to(:r15),
  ])

  expect machine.run() == :halted
  expect machine.cpu.get(:r2) == 55 and machine.cycles == 51

  // It stays halted.
  expect machine.run() == :halted and machine.cycles == 51 and machine.cpu.pc == 24
}

test "words are stored lowest byte first, in two cycles" {
  var machine = machine_for([
    :set(:r1, 0x6463_6261),
    :store(:word, :r1, :r0, 100),
    :store(:byte, :r1, :r0, 103),
    :load(:byte, :r2, :r0, 101),
    :load(:word, :r3, :r0, 100),
    :halt,
  ])

  expect machine.run() == :halted and machine.cycles == 9
  expect machine.memory.bytes()[100..104] == "abca"
  expect machine.cpu.get(:r2) == 'b' and machine.cpu.get(:r3) == 0x6163_6261
}

test "a fault changes nothing, even if part of a word could be stored" {
  (instruction, fault) = each(
    (Instruction.store(:word, :r1, :r0, 100), Fault.protected(:write, 102)),
    (:store(:word, :r1, :r0, 98), :misaligned(98)),
    (:load(:byte, :r1, :r0, -1), :protected(:read, 0xffff_ffff)),
  )

  var machine = machine_for([:set(:r1, 7), instruction])
  machine.memory.protect(102, 1, :read_only)
  expect machine.run(until: 1) == :paused
  before = machine
  expect machine.run() == :faulted(fault)
  expect machine.cpu == before.cpu and machine.cycles == 1
  expect machine.memory.bytes() == before.memory.bytes()
}

test "a word that's both misaligned and protected faults as misaligned" {
  var machine = machine_for([:load(:word, :r1, :r0, 102)], memory_size: 512)
  machine.memory.protect(100, 8, :no_access)
  expect machine.run() == :faulted(:misaligned(102)) and machine.cycles == 0
}

test "only whole, aligned, readable instructions are run" {
  (target, fault) = each(
    (u32(4), Fault.misaligned(4)),
    (64, :illegal_instruction),
    (128, :protected(:fetch, 135)),
    (256, :protected(:fetch, 256)),
  )

  var machine = machine_for([:set(:r1, target), :jump_to(:r1)])
  machine.memory.protect(135, 1, :no_access)
  expect machine.run() == :faulted(fault) and machine.cpu.pc == target
}

test "no kind of jump gets into protected code, before it or after it" {
  (target, distance) = each((u32(16), i32(-6)), (112, 6))
  jump = each(
    Instruction.jump(distance),
    :call(:r2, distance),
    :jump_to(:r1),
    :resume,
    :branch(:equal, :r0, :r0, distance),
    :branch(:not_equal, :r0, :r1, distance),
    :branch(:below, :r0, :r1, distance),
    :branch(:not_below, :r0, :r0, distance),
  )

  var machine = machine_for(List.filled(16, Instruction.set(:r3, 1)))
  machine.memory.write(64, assemble([jump]))
  machine.memory.protect(target, 8, :no_access)
  machine.cpu.set(:r1, target)
  (machine.cpu.pc, machine.cpu.resume_pc) = (64, target)
  expect machine.run(until: 100) == :faulted(:protected(:fetch, target)) and machine.cycles == 1
}

test "an endless loop pauses at the limit" {
  var machine = machine_for([:jump(0)])
  expect machine.run(until: 1000) == :paused and machine.cycles == 1000
  expect machine.run(until: 10) == :paused and machine.cycles == 1000
}

test "a program has to fit in its memory" {
  expect Machine.new(assemble([:halt]), 7) fails blockcore.OutOfRange { .. }
}

expect "{Fault.protected(:write, 255)}" == "can't write the byte at 0x000000ff"
expect "{Fault.misaligned(6)}" == "the address 0x00000006 isn't aligned"
expect "{Fault.illegal_instruction}" == "illegal instruction"
