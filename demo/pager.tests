import blockcore { Access, Cycle, Use }
import random { Rng }
import system { FakeLog, FakeStdout }

test "the example prints what it says" {
  var stdout = FakeStdout.new()
  code = with Console = edit stdout, Log = FakeLog.new() { main() }
  expect code == 0
  expect stdout.out.utf8_lossy().lines()
    == ["halted after paging in 5 pages, with 20480 bytes cleared"]
}

test "the pager halts on a fault that no page would mend" {
  bad = Instruction.load(:word, :r1, :r0, each(5001, 65_536))
  var machine = Machine.new(assemble([bad]) + assemble(pager), 65_536)
  machine.cpu.fault.handler = 8
  expect machine.run(until: 100) == :halted and machine.cpu.get(:r15) == 0
}

// The start of the task, which names the pager as its fault handler and shuts the other pages.
const setup: List<Instruction> = task[..6]

const enable: List<Instruction> = [:enable_interrupts]

// Writes 5000 sevens from address 30,000.
const filling: List<Instruction> =
  setup + [:set(:r1, 30_000), :set(:r2, 7), :set(:r3, 5000), pad(to: :r1, value: :r2, count: :r3)]

// Runs a task until it halts, or the pager does.
fn halted(instructions: [Instruction], times: [Cycle]) -> Machine {
  var machine = with_pager(instructions)
  for time in times { machine.interrupt_at(time) }
  expect machine.run(until: 100_000) == :halted
  machine
}

fn count_of(machine: Machine, value: u8) -> Int {
  machine.memory.bytes()[4096..].count(byte => byte == value)
}

fn expect_filled(machine: Machine) {
  expect count_of(machine, 7) == 5000 and count_of(machine, 0) == 3192
  expect machine.cpu.get(:r15) == 2
}

test "an interrupt before the first fault just returns to the task" {
  machine = halted(enable + task, [10])
  expect machine.interrupts_taken == 1 and not machine.cpu.fault.is_handling
  expect machine.cpu.get(:r15) == 5 and count_of(machine, 0) == 20_480
}

test "interrupts leave a page that's being filled alone" {
  times: List<Cycle> = each([6000], List.filled_by(100, i => Cycle(100 * (i + 1))))
  machine = halted(enable + filling + [:halt], times)
  expect_filled(machine)
  expect machine.interrupts_taken == times.size and not machine.cpu.fault.is_handling
}

test "the pager gives up on a store to a filled page that was made read-only" {
  store: List<Instruction> = [
    :set(:r1, 30_000),
    :set(:r2, 1),
    :guard(:r1, :r2),
    :store(:byte, :r0, :r1, 0),
    :halt,
  ]
  machine = halted(filling + store, [])
  expect_filled(machine)
  expect machine.cpu.fault.is_handling and machine.memory.guard_at(30_000) == :read_only
}

test "the pager gives up on a load from a filled page that was shut" {
  load: List<Instruction> = [:set(:r1, 30_000), :guard(:r1, :r0), :load(:byte, :r2, :r1, 0), :halt]
  machine = halted(filling + load, [])
  expect_filled(machine)
  expect machine.cpu.fault.is_handling and machine.memory.guard_at(30_000) == :no_access
}

test "the pager gives up on a fault in the first page" {
  store: List<Instruction> = [:set(:r2, 1), :guard(:r0, :r2), :store(:byte, :r2, :r0, 4000), :halt]
  machine = halted(setup + store, [])
  expect machine.cpu.fault.is_handling and machine.memory.guard_at(0) == :read_only
  expect machine.cpu.get(:r15) == 0
  expect machine.memory.bytes() == with_pager(setup + store).memory.bytes()
}

test "the pager clears a page that the task jumps to, and gives up on its zeros as illegal" {
  jump: List<Instruction> = [:set(:r1, 8192), :jump_to(:r1)]
  machine = halted(setup + jump, [])
  expect machine.cpu.fault.is_handling and machine.cpu.get(:r15) == 1
  expect count_of(machine, 0) == 4096 and machine.memory.guard_at(8192) == :read_write
  expect machine.cpu.fault.cause == 5 and machine.cpu.fault.address == 8192
}

test "shutting the first page shuts the pager out, so the run faults with nothing cleared" {
  instructions = setup + [:guard(:r0, :r0), :halt]
  var machine = with_pager(instructions)
  expect machine.run(until: 1000) == :faulted(:protected(:fetch, 16))
  expect machine.memory.bytes() == with_pager(instructions).memory.bytes()
}

// What a task may do. A fill writes `fill_size` sevens, so it can cross into the next page.
type Action = load(Int) | store(Int) | fill(Int) | guard(Int, Access) | enable | disable

const fill_size = 200

fn Action.instructions(self) -> List<Instruction> {
  match self {
    :load(address) => [:load(:byte, :r2, :r0, i32(address))]
    :store(address) => [:set(:r2, 9), :store(:byte, :r2, :r0, i32(address))]
    :fill(address) => [
      :set(:r1, u32(address)),
      :set(:r2, 7),
      :set(:r3, fill_size),
      pad(:r1, :r2, :r3),
    ]
    :guard(address, access) => [
      :set(:r1, u32(address)),
      :set(:r2, u32(Int(access))),
      :guard(:r1, :r2),
    ]
    :enable => [:enable_interrupts]
    :disable => [:disable_interrupts]
  }
}

// The memory as a task should find it. Interrupts have no part in this.
data Model { bytes: List<u8>, guards: List<Access>, cleared: Set<Int> = Set() }

data GaveUp {}

fn Model.touch(edit self, address: Int, use: Use) {
  if address >= @bytes.size { fail GaveUp {} }
  page = address / 4096
  if @guards[page].allows(use) { return }
  if page == 0 or @cleared.has(page) { fail GaveUp {} }
  @bytes[4096 * page..4096 * (page + 1)].fill(0)
  @guards[page] = :read_write
  @cleared.add(page)
}

fn Model.write(edit self, address: Int, value: u8) {
  @touch(address, :write)
  @bytes[address] = value
}

fn Model.run(edit self, actions: [Action]) {
  for action in actions {
    match action {
      :load(address) => @touch(address, :read)
      :store(address) => @write(address, 9)
      :fill(start) => for address in start..start + fill_size { @write(address, 7) }
      :guard(address, access) => {
        if address >= @bytes.size { fail GaveUp {} }
        @guards[address / 4096] = access
      }
      :enable | :disable => {}
    }
  }
}

// As the pager assumes, the task doesn't write over the program, or shut the page that it's in.
fn random_action(pages: [Int], edit rng: Rng) -> Action {
  page = pages[rng.below(pages.size)]
  address = 4096 * page + [if page == 0 { 2048 } else { 0 }, 3000, 4000, 4095][rng.below(4)]
  match rng.below(9) {
    0 | 1 => :load(address)
    2 | 3 => :store(address)
    4 | 5 => :fill(address)
    6 => :guard(address, Access.all[if page == 0 { 1 + rng.below(2) } else { rng.below(3) }])
    7 => :enable
    else => :disable
  }
}

test "any task finds a page cleared on its first fault and never again, whenever interrupts come" {
  var rng = random.new(each(0..1000))

  // With only a few pages, a task often comes back to one. Page 16 is past the memory's end.
  pages = List.filled_by(1 + rng.below(12), _ => rng.below(17))
  actions = List.filled_by(rng.below(30), _ => random_action(pages, edit rng))
  times = List.filled_by(rng.below(20), _ => Cycle(rng.below([100, 5000, 50_000][rng.below(3)])))
  start = if rng.below(2) == 0 { enable + setup } else { setup }
  instructions = start + actions.flat_map(action => action.instructions()) + [:halt]

  var model = Model {
    bytes: with_pager(instructions).memory.bytes(),
    guards: [Access.read_write] + List.filled(15, Access.no_access),
  }

  var gave_up = false
  model.run(actions) catch _ { gave_up = true }

  machine = halted(instructions, times)
  expect machine.cpu.fault.is_handling == gave_up
  expect machine.cpu.get(:r15) == model.cleared.size
  expect machine.memory.bytes() == model.bytes
  for page, guard in model.guards { expect machine.memory.guard_at(u32(4096 * page)) == guard }
}
