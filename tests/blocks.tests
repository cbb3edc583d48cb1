// Block instructions on small examples, whose results were worked out by hand.

import blockcore { Instruction, Machine, assemble, compare, move, pad, search, translate }

// A machine that's about to run an instruction at address 0 and then halt, with text at 100, and r1
// to r3 set.
fn about_to_run(instruction: Instruction, text: Str, registers: [u32; 3]) -> Machine {
  var machine = Machine.new(assemble([instruction, :halt]), 512)
  machine.memory.write(100, text)
  machine.cpu.registers[1..4].copy_from(registers)
  machine
}

fn text_of(machine: Machine) -> Text { machine.memory.bytes()[100..108].utf8_lossy() }

fn registers_of(machine: Machine) -> [u32] { machine.cpu.registers[1..4] }

test "an overlapping move repeats bytes in one direction, and shifts them in the other" {
  (direction, before, text, after) = each(
    (blockcore.Direction.forward, [u32(103), 100, 5], "abcabcab", [u32(108), 105, 0]),
    (:forward, [100, 103, 5], "defghfgh", [105, 108, 0]),
    (:backward, [107, 104, 5], "abcabcde", [102, 99, 0]),
    (:backward, [104, 107, 5], "ghfghfgh", [99, 102, 0]),
  )

  var machine = about_to_run(move(:r1, :r2, :r3, direction), "abcdefgh", before)
  expect machine.run() == :halted and machine.cycles == 5 * 2 + 1
  expect text_of(machine) == text and registers_of(machine) == after
}

test "pad uses the lowest byte of its value" {
  var machine = about_to_run(pad(:r1, :r2, :r3, :backward), "abcdefgh", [105, 0x12e, 3])
  expect machine.run() == :halted and machine.cycles == 3 + 1
  expect text_of(machine) == "abc...gh" and registers_of(machine) == [102, 0x12e, 0]
}

test "a count of zero uses no memory" {
  var machine = about_to_run(move(:r1, :r2, :r3), "", [9999, 9999, 0])
  expect machine.run() == :halted and machine.cycles == 1
}

test "a block that names one register twice is illegal, even with a count of zero" {
  var machine = Machine.new([0x40, 1, 1, 3, 0, 0, 0, 0], 512)
  expect machine.run() == :faulted(:illegal_instruction) and machine.cycles == 0
}

test "a fault leaves the first byte that wasn't moved, and the move can go on from there" {
  var machine = about_to_run(move(:r1, :r2, :r3), "abcd....", [104, 100, 4])
  machine.memory.protect(106, 1, :read_only)
  expect machine.run() == :faulted(:protected(:write, 106)) and machine.cycles == 4
  expect text_of(machine) == "abcdab.." and registers_of(machine) == [106, 102, 2]

  // If both bytes are protected, the read is the one that's reported.
  machine.memory.protect(102, 1, :no_access)
  expect machine.run() == :faulted(:protected(:read, 102))

  machine.memory.protect(100, 8, :read_write)
  expect machine.run() == :halted and machine.cycles == 9 and text_of(machine) == "abcdabcd"
}

test "a pointer that goes back past address 0 wraps around, and faults there" {
  var machine = about_to_run(move(:r1, :r2, :r3, :backward), "", [200, 2, 0xffff_ffff])
  expect machine.run() == :faulted(:protected(:read, 0xffff_ffff))
  expect registers_of(machine) == [197, 0xffff_ffff, 0xffff_fffc]
}

test "an instruction that overwrites itself is fetched again" {
  // Its opcode becomes that of halt.
  var machine = about_to_run(pad(:r1, :r2, :r3), "", [0, 0x01, 50])
  expect machine.run() == :halted and machine.cpu.pc == 0
  expect registers_of(machine) == [1, 0x01, 49]
}

test "compare ends at the first bytes that differ, or with a count of 0" {
  (direction, text, before, after, cycles) = each(
    (blockcore.Direction.forward, "abcdabXd", [u32(100), 104, 4], [u32(102), 106, 2], 6),
    (:backward, "abcdabXd", [103, 107, 4], [102, 106, 3], 4),
    (:forward, "abcdabcX", [100, 104, 4], [103, 107, 1], 8),
    (:forward, "abcdabcd", [100, 104, 4], [104, 108, 0], 9),
  )

  var machine = about_to_run(compare(:r1, :r2, :r3, direction), text, before)
  expect machine.run() == :halted and machine.cycles == cycles and registers_of(machine) == after
}

test "compare reads its left byte before its right one, and goes on once both are open" {
  var machine = about_to_run(compare(:r1, :r2, :r3), "", [200, 100, 4])
  hidden = [u32(202), 102]
  for address in hidden { machine.memory.protect(address, 1, :no_access) }
  for address in hidden {
    expect machine.run() == :faulted(:protected(:read, address)) and machine.cycles == 4
    expect registers_of(machine) == [202, 102, 2]
    machine.memory.protect(address, 1, :read_write)
  }

  expect machine.run() == :halted and machine.cycles == 9
}

test "search ends at the nearest match, or with a count of 0" {
  (direction, before, after, cycles) = each(
    (blockcore.Direction.forward, [u32(100), 'c', 8], [u32(102), 'c', 6], 3),
    (:backward, [107, 'c', 8], [106, 'c', 7], 2),
    (:forward, [100, 'c', 2], [102, 'c', 0], 3),
  )

  var machine = about_to_run(search(:r1, :r2, :r3, direction), "abcdabcd", before)
  expect machine.run() == :halted and machine.cycles == cycles and registers_of(machine) == after
}

test "a protected byte only faults if the search gets that far" {
  (value, stop, pointer) =
    each((u32('c'), blockcore.Stop.halted, u32(102)), ('d', :faulted(:protected(:read, 103)), 103))

  var machine = about_to_run(search(:r1, :r2, :r3), "abcd", [100, value, 0xffff_ffff])
  machine.memory.protect(103, 1, :no_access)
  expect machine.run() == stop and machine.cpu.get(:r1) == pointer
}

test "translate only needs the entries that its bytes use" {
  // The entries for a, b and c are the last three bytes of the memory.
  table_start = 509 - u32('a')
  (direction, start, text, pointer, count) = each(
    (blockcore.Direction.forward, u32(100), "ZXYXZdab", u32(105), u32(3)),
    (:backward, 107, "cabacdXY", 105, 6),
  )

  var machine =
    about_to_run(translate(:r1, :r2, :r3, direction), "cabacdab", [start, table_start, 8])
  machine.memory.write(509, "XYZ")
  expect machine.run() == :faulted(:protected(:read, 512)) and machine.cycles == 3 * (8 - count)
  expect text_of(machine) == text and registers_of(machine) == [pointer, table_start, count]
}

test "translate faults on reading an entry before it faults on writing its byte" {
  var machine = about_to_run(translate(:r1, :r2, :r3), "", [100, 200, 1])
  machine.memory.write(100, [5])
  machine.memory.write(205, [9])
  machine.memory.protect(100, 1, :read_only)
  machine.memory.protect(205, 1, :no_access)
  expect machine.run() == :faulted(:protected(:read, 205)) and machine.cycles == 0

  machine.memory.protect(205, 1, :read_write)
  expect machine.run() == :faulted(:protected(:write, 100)) and machine.cycles == 0

  machine.memory.protect(100, 1, :read_write)
  expect machine.run() == :halted and machine.cycles == 4 and machine.memory.bytes()[100] == 9
}

test "translate sees the changes that it makes to its own table" {
  // The entry for a is at 100, so the first b turns it into c before the a is looked up.
  var machine = about_to_run(translate(:r1, :r2, :r3), "bcda....", [100, 100 - 'a', 4])
  expect machine.run() == :halted and machine.cycles == 4 * 3 + 1
  expect text_of(machine) == "cdac...."
}
