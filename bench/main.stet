// Times each block instruction on a megabyte, and the cases where bulk operations help least.

import blockcore { Direction, Instruction, Machine, Operation, assemble, move, translate }
import ../tests/setup { block_on_r1_to_r3 }

const megabyte = 1 << 20
const low = 1 << 12
const high = low + megabyte + (1 << 12)

// Returns the best time of several runs, each after `prepare`.
fn best_time(take machine: Machine, prepare: fn(edit Machine)) -> Duration {
  var best = 1h
  for _ in 0..30 {
    machine.cpu.pc = 0
    prepare(edit machine)
    start = Clock.monotonic()
    if machine.run() != :halted { panic("a benchmark didn't run to its end") }
    best = min(best, Clock.monotonic() - start)
  }

  best
}

// The handler does nothing.
fn interruptible_machine(body: [Instruction]) -> Machine {
  program = assemble([:jump(2), :resume, :enable_interrupts]) + assemble(body) + assemble([:halt])
  var machine = Machine.new(program, high + 2 * megabyte) catch _ { panic("it's too large") }

  // Pages that were never written would all be one page of zeros, which is too quick to read.
  machine.memory.bytes()[low..].fill(7)
  machine
}

// The data is all sevens, so a compare or a search for 1 goes all the way.
fn time_block(
  operation: Operation,
  direction: Direction,
  pointer: Int,
  operand: Int,
  interrupts: Int = 0,
) -> Duration {
  end = if direction == :forward { 0 } else { megabyte - 1 }
  machine = interruptible_machine([
    :set(:r1, u32(pointer + end)),
    :set(:r2, u32(if operation.operand_advances { operand + end } else { operand })),
    :set(:r3, megabyte),
    block_on_r1_to_r3(operation, direction),
  ])

  best_time(machine, (edit ready) => {
    spacing = megabyte * operation.cycles_per_byte / max(interrupts, 1)
    for i in 0..interrupts { ready.interrupt_at(ready.cycles + i * spacing) }
  })
}

// With fences, each page has one protected byte.
fn time_loop(body: [Instruction], passes: u32, has_fences: Bool = false) -> Duration {
  var machine = looping_machine(body, passes)
  if has_fences {
    for address in low + 4000..high + megabyte by 4096 {
      machine.memory.protect(u32(address), 1, :no_access)
    }
  }

  best_time(machine, (edit _) => {})
}

// Repeats some instructions, and two more that count the passes.
fn looping_machine(body: [Instruction], passes: u32) -> Machine {
  var program: List<Instruction> = [:set(:r9, passes)]
  program.extend(body)
  program.extend([:add_constant(:r9, :r9, -1), :branch(:not_equal, :r9, :r0, i32(-1 - body.size))])
  interruptible_machine(program)
}

fn time_single_steps(body: [Instruction], steps: Int) -> Duration {
  var machine = looping_machine(body, u32(steps))
  start = Clock.monotonic()
  for _ in 0..steps { _ = machine.run(machine.cycles + 1) }
  Clock.monotonic() - start
}

fn time_tiny_machines(count: Int) -> Duration {
  program = assemble([:set(:r1, 100), :set(:r3, 16), move(:r1, :r2, :r3), :halt])
  start = Clock.monotonic()
  for i in 0..count {
    if blockcore.run(program, [i], 128).stop != :halted { panic("a tiny machine didn't halt") }
  }

  Clock.monotonic() - start
}

fn report(name: Str, time: Duration) {
  Console.print("{name.pad_end(44)}{time.micros().with_commas().pad_start(8)} us")
}

fn main() {
  for direction in Direction.all {
    for operation in Operation.all {
      operand = if operation == :search { 1 } else { high }
      report("{operation.name} {direction.name}", time_block(operation, direction, low, operand))
    }

    for gap in [1, 3, 1000] {
      (to, from) = if direction == :forward { (low + gap, low) } else { (low, low + gap) }
      report("move {direction.name}, repeating {gap}", time_block(:move, direction, to, from))
    }
  }

  report("move, with 10,000 interrupts", time_block(:move, :forward, low, high, 10_000))
  report("translate, with 10,000 interrupts", time_block(:translate, :forward, low, high, 10_000))
  report(
    "translate, with a table that's cut short",
    time_block(:translate, :forward, low, high + 2 * megabyte - 16),
  )

  sixteen_bytes = [:set(:r1, low), :set(:r2, high), :set(:r3, 16), move(:r1, :r2, :r3)]
  report("65,536 moves of 16 bytes", time_loop(sixteen_bytes, megabyte / 16))
  report(
    "the same, in partly protected pages",
    time_loop(sixteen_bytes, megabyte / 16, has_fences: true),
  )
  report("100,000 steps of those, a run for each", time_single_steps(sixteen_bytes, 100_000))

  short_translate = [:set(:r1, low), :set(:r2, high), :set(:r3, 16), translate(:r1, :r2, :r3)]
  report("65,536 translations of 16 bytes", time_loop(short_translate, megabyte / 16))

  one_byte: List<Instruction> = [:load(:byte, :r1, :r9, high), :store(:byte, :r1, :r9, low)]
  report("a copy loop of ordinary instructions", time_loop(one_byte, megabyte))
  report("10,000 machines of 128 bytes", time_tiny_machines(10_000))
}
