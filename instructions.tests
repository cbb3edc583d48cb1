test "each instruction has the bytes that the manual gives" {
  (instruction, bytes) = each(
    (Instruction.halt, [u8(0x01), 0, 0, 0, 0, 0, 0, 0]),
    (:enable_interrupts, [0x02, 0, 0, 0, 0, 0, 0, 0]),
    (:disable_interrupts, [0x03, 0, 0, 0, 0, 0, 0, 0]),
    (:resume, [0x04, 0, 0, 0, 0, 0, 0, 0]),
    (:swap_resume(:r7), [0x05, 7, 0, 0, 0, 0, 0, 0]),
    (:on_fault(:r7), [0x06, 7, 0, 0, 0, 0, 0, 0]),
    (:retry, [0x07, 0, 0, 0, 0, 0, 0, 0]),
    (:fault_info(:r1, :r2), [0x0a, 1, 2, 0, 0, 0, 0, 0]),
    (:swap_fault(:r7), [0x0b, 7, 0, 0, 0, 0, 0, 0]),
    (:guard(:r1, :r2), [0x0c, 1, 2, 0, 0, 0, 0, 0]),
    (:wait, [0x0d, 0, 0, 0, 0, 0, 0, 0]),
    (:set(:r15, 0x8765_4321), [0x08, 15, 0, 0, 0x21, 0x43, 0x65, 0x87]),
    (:add_constant(:r1, :r2, -2), [0x09, 1, 2, 0, 0xfe, 0xff, 0xff, 0xff]),
    (:compute(:add, :r1, :r2, :r3), [0x10, 1, 2, 3, 0, 0, 0, 0]),
    (:compute(:shift_right, :r1, :r2, :r3), [0x16, 1, 2, 3, 0, 0, 0, 0]),
    (:load(:byte, :r1, :r2, 3), [0x20, 1, 2, 0, 3, 0, 0, 0]),
    (:store(:word, :r1, :r2, 4), [0x23, 1, 2, 0, 4, 0, 0, 0]),
    (:jump(2), [0x30, 0, 0, 0, 2, 0, 0, 0]),
    (:call(:r9, 2), [0x31, 9, 0, 0, 2, 0, 0, 0]),
    (:jump_to(:r9), [0x32, 9, 0, 0, 0, 0, 0, 0]),
    (:branch(:below, :r1, :r2, 5), [0x36, 1, 2, 0, 5, 0, 0, 0]),
  )

  expect assemble([instruction]) == bytes
}

test "an instruction reads back as it was written" (instruction: Instruction) {
  expect decode(encode(instruction)) == instruction
}

test "zeros, unknown opcodes and registers above 15 aren't instructions" {
  expect decode(each(0, 0x17, 0xff, 0x1001, 0x10_0001, 0x8000_0001)) is none
}

expect decode(0xffff_ffff_0f0f_0f01) == :halt

test "a block instruction can't name a register twice" {
  expect decode(0x0302_0140) is some(:block(_))
  expect decode(each(0x0301_0140, 0x0102_0140, 0x0202_0140)) is none
}
