// These don't use the model. They compare a run that's disturbed with one that isn't, or look for
// the harm itself.

import blockcore { Direction, Instruction, Machine, Operation, assemble, move, pad }
import ./setup { block_on_r1_to_r3 }

const block_size = 40

// The handler saves r1 to r3, runs a block instruction of its own in them, and puts them back.
const interrupt_handler: List<Instruction> = [
  :store(:word, :r1, :r0, 200),
  :store(:word, :r2, :r0, 204),
  :store(:word, :r3, :r0, 208),
  :set(:r1, 212),
  :set(:r2, 0),
  :set(:r3, 4),
  pad(:r1, :r2, :r3),
  :load(:word, :r1, :r0, 200),
  :load(:word, :r2, :r0, 204),
  :load(:word, :r3, :r0, 208),
  :resume,
]

// Taking the interrupt, three stores, three sets, the pad, three loads and the resume.
const interrupt_cycles = 4 + 6 + 3 + 5 + 6 + 1

const data_start = 256

// The pointers overlap, and the data repeats, so that every operation goes all the way.
fn with_overlapping_block(operation: Operation, direction: Direction, gap: Int) -> Machine {
  block = block_on_r1_to_r3(operation, direction)
  program = assemble([:halt]) + assemble(interrupt_handler) + assemble([block, :halt])
  var machine = Machine.new(program, 700)
  period = if operation == :compare { 3 } else { 23 }
  machine.memory.write(data_start, List.filled_by(400, i => u8(i % period)))
  machine.cpu.registers[1..4].copy_from([350, u32(350 + gap), block_size])
  machine.cpu.pc = u32(8 + 8 * interrupt_handler.size)
  machine.cpu.interrupts_enabled = true
  machine
}

fn expect_same_work(a: Machine, b: Machine) {
  expect a.cpu.registers == b.cpu.registers and a.cpu.pc == b.cpu.pc
  expect a.memory.bytes()[data_start..] == b.memory.bytes()[data_start..]
}

test "interrupts at any cycles change nothing but the time, and that by just their own cost" {
  start = with_overlapping_block(each(Operation.all), each(Direction.all), each(-3, 3))
  var quiet = copy start
  expect quiet.run() == :halted and quiet.cpu.get(:r3) == 0
  for time in 0..=quiet.cycles {
    var once = copy start
    once.interrupt_at(time)
    expect once.run() == :halted and once.cycles == quiet.cycles + interrupt_cycles
    expect_same_work(once, quiet)
  }

  // Each of these comes one cycle after the handler has returned from the last.
  var stormy = copy start
  for i in 0..200 { stormy.interrupt_at(i * (interrupt_cycles + 1)) }
  expect stormy.run() == :halted and stormy.interrupts_taken > block_size / 3
  expect stormy.cycles == quiet.cycles + stormy.interrupts_taken * interrupt_cycles
  expect_same_work(stormy, quiet)
}

test "pausing at every cycle changes nothing" {
  var whole = with_overlapping_block(each(Operation.all), each(Direction.all), each(-3, 3))
  whole.interrupt_at(17)
  var paused = copy whole
  expect whole.run() == :halted
  while paused.run(until: paused.cycles + 1) == :paused {}
  expect paused.cpu == whole.cpu and paused.cycles == whole.cycles
  expect paused.memory.bytes() == whole.memory.bytes()
}

test "faulting on every byte changes nothing, and each fault has an exact count" {
  direction = each(Direction.all)
  var whole = with_overlapping_block(each(Operation.all), direction, each(-3, 3))
  var paged = copy whole
  expect whole.run() == :halted
  paged.memory.protect(data_start, 400, :no_access)
  var faults = 0
  while paged.run() is :faulted(:protected(_, address)) {
    done = (Int(paged.cpu.get(:r1)) - 350) * if direction == :forward { 1 } else { -1 }
    expect done + paged.cpu.get(:r3) == block_size
    paged.memory.protect(address, 1, :read_write)
    faults += 1
  }

  expect faults >= block_size and paged.cycles == whole.cycles
  expect_same_work(paged, whole)
}

test "no block changes a read-only byte, or depends on one that it can't read" {
  start = with_overlapping_block(each(Operation.all), each(Direction.all), each(-3, 3))
  for address in u32(305)..395 {
    var read_only = copy start
    read_only.memory.protect(address, 1, :read_only)
    _ = read_only.run()
    expect read_only.memory.bytes()[address] == start.memory.bytes()[address]

    var hidden = copy start
    hidden.memory.protect(address, 1, :no_access)
    var other = copy hidden
    other.memory.write(address, [0xee])
    expect hidden.run() == other.run() and hidden.cycles == other.cycles
    other.memory.write(address, [start.memory.bytes()[address]])
    expect_same_work(hidden, other)
  }
}

test "a handler can switch between two tasks that are in the same instruction" {
  // The other task's registers wait in r11 to r13, and its pc in r14.
  var program: List<Instruction> = [:halt, :swap_resume(:r14)]
  for (mine, theirs) in [
    (blockcore.Register.r1, blockcore.Register.r11),
    (:r2, :r12),
    (:r3, :r13),
  ] {
    program.extend([
      :add_constant(:r15, mine, 0),
      :add_constant(mine, theirs, 0),
      :add_constant(theirs, :r15, 0),
    ])
  }

  task = u32(8 * (program.size + 1))
  program.extend([:resume, move(:r1, :r2, :r3), :jump(0)])
  var machine = Machine.new(assemble(program), 512)
  machine.memory.write(200, "ab")
  machine.memory.write(300, "xyz")
  machine.cpu.registers[1..4].copy_from([202, 200, 38])
  machine.cpu.registers[11..15].copy_from([303, 300, 36, task])
  machine.cpu.pc = task
  machine.cpu.interrupts_enabled = true
  for i in 1..=40 { machine.interrupt_at(22 * i) }
  expect machine.run(until: 1000) == :paused
  expect machine.memory.bytes()[200..240] == "ab".repeat(20).bytes
  expect machine.memory.bytes()[300..339] == "xyz".repeat(13).bytes
}

// It borrows two of the block's registers. A cause of 2 or 3 is also the code for read-write.
const pager: List<Instruction> = [
  :store(:word, :r1, :r0, 200),
  :store(:word, :r3, :r0, 204),
  :fault_info(:r3, :r1),
  :guard(:r1, :r3),
  :load(:word, :r1, :r0, 200),
  :load(:word, :r3, :r0, 204),
  :retry,
]

// Entering the handler, two stores, the fault's info, the guard, two loads and the retry.
const pager_cycles = 4 + 4 + 1 + 1 + 4 + 1

test "paging changes nothing but the time, in or out of an interrupt handler" {
  (operation, direction) = (each(Operation.all), each(Direction.all))
  block = block_on_r1_to_r3(operation, direction)
  var open = Machine.new(assemble([:halt, block, :resume, block, :halt]) + assemble(pager), 16_384)
  period = if operation == :compare { 3 } else { 23 }
  open.memory.write(4096, List.filled_by(8192, i => u8(i % period)))

  // The block crosses from one page to the next, halfway through.
  pointer = if direction == :forward { 8192 - 50 } else { 8192 + 50 }
  open.cpu.registers[1..4].copy_from([u32(pointer), u32(pointer + each(-3, 3)), 100])
  open.cpu.fault.handler = 40
  open.cpu.interrupts_enabled = true
  times = each(0, 2)
  open.cpu.pc = if times == 0 { 24 } else { 32 }
  for _ in 0..times { open.interrupt_at(0) }

  var paged = copy open
  for page in [u32(4096), 8192] { paged.memory.set_guard(page, :no_access) }
  expect open.run() == :halted and open.cpu.get(:r3) == 0
  expect paged.run() == :halted and paged.cycles == open.cycles + 2 * pager_cycles
  expect paged.interrupts_taken == times
  expect_same_work(paged, open)
}
