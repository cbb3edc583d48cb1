// A tight loop that left every step to the general one would keep all of its claims, and only be
// slow. So these check that it does the usual work itself.

import ./instructions { Instruction, assemble }
import ./tests/setup { block_on_r1_to_r3 }

// Sprints once, and expects to get as far as the halt.
fn expect_one_sprint(instruction: Instruction) {
  program = assemble([:jump(2), :resume, :enable_interrupts, instruction, :halt])
  var machine = Machine.new(program, 8 * page_size)
  machine.cpu.registers[1..5].copy_from([10_000, 20_001, each(0, 16, 5000), 32])

  // A sprint ends once it has taken the last time that it knows, so one has to be left.
  for time in [3, 8, 1_000_000] { machine.interrupt_at(time) }

  // This makes the first pointer's page one that's only partly writable.
  if machine.cpu.get(:r3) == 16 { machine.memory.protect(9000, each(0, 1), :no_access) }

  // A guard on a page that isn't used changes nothing.
  if each(false, true) { machine.memory.set_guard(7 * page_size, :no_access) }
  machine.sprint(100_000)
  expect machine.cpu.pc == 32 and machine.interrupts_taken == 2
}

test "the tight loop runs blocks and takes interrupts by itself" {
  expect_one_sprint(block_on_r1_to_r3(each(Operation.all), each(Direction.all)))
}

test "the tight loop runs ordinary instructions by itself" {
  expect_one_sprint(
    each(
      Instruction.set(:r5, 1),
      :add_constant(:r5, :r1, 1),
      :swap_resume(:r5),
      :compute(each(Operator.all), :r5, :r1, :r2),
      :load(each(Width.all), :r5, :r1, 0),
      :store(each(Width.all), :r5, :r1, 0),
      :call(:r5, 1),
      :jump_to(:r4),
      :branch(each(Condition.all), :r1, :r2, 1),
    )
  )
}
