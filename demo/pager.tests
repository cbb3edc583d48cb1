import blockcore { Cycle }
import system { FakeLog, FakeStdout }

test "the example prints what it says" {
  var stdout = FakeStdout.new()
  code = with Console = edit stdout, Log = FakeLog.new() { main() }
  expect code == 0
  expect stdout.out.utf8_lossy().lines()
    == ["halted after paging in 5 pages, with 20480 bytes cleared"]
}

test "the pager halts on a fault that no page would mend" {
  bad = Instruction.load(:word, :r1, :r0, each(5001, 65_536))
  var machine = Machine.new(assemble([bad]) + assemble(pager), 65_536)
  machine.cpu.fault.handler = 8
  expect machine.run(until: 100) == :halted and machine.cpu.get(:r15) == 0
}

// The start of the task, which names the pager as its fault handler and shuts the other pages.
const setup: List<Instruction> = task[..6]

const enable: List<Instruction> = [:enable_interrupts]

// Writes 5000 sevens from address 30,000.
const filling: List<Instruction> =
  setup + [:set(:r1, 30_000), :set(:r2, 7), :set(:r3, 5000), pad(to: :r1, value: :r2, count: :r3)]

// Runs a task until it halts, or the pager does.
fn halted(instructions: [Instruction], times: [Cycle]) -> Machine {
  var machine = with_pager(instructions)
  for time in times { machine.interrupt_at(time) }
  expect machine.run(until: 100_000) == :halted
  machine
}

fn count_of(machine: Machine, value: u8) -> Int {
  machine.memory.bytes()[4096..].count(byte => byte == value)
}

fn expect_filled(machine: Machine) {
  expect count_of(machine, 7) == 5000 and count_of(machine, 0) == 3192
  expect machine.cpu.get(:r15) == 2
}

test "an interrupt before the first fault just returns to the task" {
  machine = halted(enable + task, [10])
  expect machine.interrupts_taken == 1 and not machine.cpu.fault.is_handling
  expect machine.cpu.get(:r15) == 5 and count_of(machine, 0) == 20_480
}

test "interrupts leave a page that's being filled alone" {
  times: List<Cycle> = each([6000], List.filled_by(100, i => Cycle(100 * (i + 1))))
  machine = halted(enable + filling + [:halt], times)
  expect_filled(machine)
  expect machine.interrupts_taken == times.size and not machine.cpu.fault.is_handling
}

test "the pager gives up on a store to a filled page that was made read-only" {
  store: List<Instruction> = [
    :set(:r1, 30_000),
    :set(:r2, 1),
    :guard(:r1, :r2),
    :store(:byte, :r0, :r1, 0),
    :halt,
  ]
  machine = halted(filling + store, [])
  expect_filled(machine)
  expect machine.cpu.fault.is_handling and machine.memory.guard_at(30_000) == :read_only
}

test "the pager gives up on a load from a filled page that was shut" {
  load: List<Instruction> = [:set(:r1, 30_000), :guard(:r1, :r0), :load(:byte, :r2, :r1, 0), :halt]
  machine = halted(filling + load, [])
  expect_filled(machine)
  expect machine.cpu.fault.is_handling and machine.memory.guard_at(30_000) == :no_access
}

test "the pager gives up on a fault in the first page" {
  store: List<Instruction> = [:set(:r2, 1), :guard(:r0, :r2), :store(:byte, :r2, :r0, 4000), :halt]
  machine = halted(setup + store, [])
  expect machine.cpu.fault.is_handling and machine.memory.guard_at(0) == :read_only
  expect machine.cpu.get(:r15) == 0
  expect machine.memory.bytes() == with_pager(setup + store).memory.bytes()
}
