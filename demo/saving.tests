import random { Rng }
import system { FakeLog, FakeStdout }

test "the example prints what it says" {
  var stdout = FakeStdout.new()
  code = with Console = edit stdout, Log = FakeLog.new() { main() }
  expect code == 0
  expect stdout.out.utf8_lossy().lines()
    == ["cycle 2000: can't write the byte at 0x00001770, with [9000] waiting"]
}

fn with_regions(regions: [(Int, Int, Int)]) -> Save {
  Save { ..take_apart(Machine.new([], 16)), regions }
}

// No list here is too short for the memory, since that would get it refused whatever its damage.
test "a damaged region is refused" {
  expect put_together(with_regions([(0, 1, 0), (1, 15, 0)])) succeeds

  for address in [-1, 1 << 32] {
    expect put_together(with_regions([(address, 16, 0)])) fails DamagedMemory {}
    expect put_together(with_regions([(address, 1, 0), (1, 15, 0)])) fails DamagedMemory {}
  }

  for access in [-1, 3] {
    expect put_together(with_regions([(0, 16, access)])) fails DamagedMemory {}
    expect put_together(with_regions([(0, 1, access), (1, 15, 0)])) fails DamagedMemory {}
  }

  // These sizes are negative, far too large and one byte too large.
  expect put_together(with_regions([(0, -1, 0), (0, 16, 0)])) fails DamagedMemory {}
  expect put_together(with_regions([(0, 8, 0), (8, -1, 0), (7, 9, 0)])) fails DamagedMemory {}
  expect put_together(with_regions([(0, Int.max_value(), 0)])) fails DamagedMemory {}
  expect put_together(with_regions([(0, 15, 0), (15, 2, 0)])) fails DamagedMemory {}
}

fn with_guard(page: Int, guard: Int) -> Save {
  Save { ..take_apart(Machine.new([], 16)), guards: [(page, guard)] }
}

test "a damaged guard is refused" {
  save = each(with_guard(each(-1, 1 << 32), 0), with_guard(0, each(-1, 3)))
  expect put_together(save) fails DamagedMemory {}
  expect put_together(with_guard(16, 0)) fails DamagedMemory {}
}

test "a save is refused for its first negative time, unless its memory is damaged too" {
  save = Save { ..take_apart(Machine.new([], 16)), waiting_times: [7, -5, -1, -9] }
  expect put_together(save) fails :bad_waiting_time(-5)
  expect put_together(Save { ..save, guards: [] }) fails DamagedMemory {}
}

// The save that `main` makes.
fn example_save() -> Save {
  var machine = Machine.new(assemble([move(to: :r1, from: :r2, count: :r3), :halt]), 8192)
  machine.cpu.registers[1..4].copy_from([5000, 1000, 3000])
  machine.memory.protect(6000, 100, :read_only)
  machine.interrupt_at(9000)
  _ = machine.run(until: 500)
  take_apart(machine)
}

test "a whole save keeps its protection" {
  save = example_save()
  expect save.regions == [(0, 6000, 2), (6000, 100, 1), (6100, 2092, 2)]
  expect save.guards == [(0, 2), (4096, 2)]

  var machine = put_together(save)
  expect machine.run() == :faulted(:protected(:write, 6000)) and machine.cycles == 2000
}

test "a save is refused unless its regions are whole" {
  save = example_save()
  [first, second, last] = save.regions else panic("the example has three regions")
  regions: List<(Int, Int, Int)> = each(
    [first],
    [],
    [first, last],
    [first, second, second, last],
    [first, last, second],
    [first, (6000, 0, 2), second, last],
    [first, second, (6100, 2093, 2)],
  )

  expect put_together(Save { ..save, regions }) fails DamagedMemory {}
}

test "a save is refused if its bytes are cut short" {
  var save = example_save()
  save.bytes.truncate(8000)
  expect put_together(save) fails DamagedMemory {}
}

test "a save is refused unless its guards are whole" {
  pages: List<Int> = each([0], [], [0, 0], [0, 0, 4096], [0, 4097], [0, 4096, 8192])
  save = Save { ..example_save(), guards: pages.map(page => (page, 2)) }
  expect put_together(save) fails DamagedMemory {}
}

test "the save of a memory that's empty or ends near a page's edge is accepted" {
  save = take_apart(Machine.new([], each(0, 1, 4096, 4097)))
  expect take_apart(put_together(save)) == save
}

// A damaged file may have lost, repeated or moved any entries.
fn jumble<T: Copy + Owned>(edit entries: List<T>, edit rng: Rng) {
  if entries.is_empty() { return }
  (a, b) = (rng.below(entries.size), rng.below(entries.size))
  match rng.below(4) {
    0 => entries.truncate(a)
    1 => _ = entries.remove(a)
    2 => entries.insert(b, entries[a])
    else => entries.swap(a, b)
  }
}

fn garbled(number: Int, edit rng: Rng) -> Int {
  if rng.below(8) > 0 { return number }
  choices = [number - 1, number + 1, number + (1 << 32), 0, Int.min_value(), Int.max_value()]
  choices[rng.below(choices.size)]
}

// The entries name every byte and every page, once and in order.
fn is_whole(save: Save) -> Bool {
  var named = List<Int>()
  for (address, size, access) in save.regions {
    if not (0 <= address <= 9000 and 1 <= size <= 9000 and 0 <= access <= 2) { return false }
    for at in address..address + size { named.push(at) }
  }

  addresses = List.filled_by(save.bytes.size, at => at)
  named == addresses
    and save.guards.map(((address, _)) => address) == addresses.filter(at => at % 4096 == 0)
    and save.guards.all(((_, guard)) => 0 <= guard <= 2)
}

test "a save with random damage is accepted just if both lists are still whole" {
  var rng = random.new(each(0..2000))
  size = [1, 2, 5, 4096, 4097, 9000][rng.below(6)]
  var machine = Machine.new([], size)
  for _ in 0..rng.below(4) {
    address = rng.below(size)
    machine.memory.protect(u32(address), 1 + rng.below(size - address), Access.all[rng.below(3)])
    machine.memory.set_guard(u32(address), Access.all[rng.below(3)])
  }

  var save = take_apart(machine)
  match rng.below(4) {
    0 => jumble(edit save.regions, edit rng)
    1 => jumble(edit save.guards, edit rng)
    2 => for edit entry in save.regions {
      entry = (garbled(entry.0, edit rng), garbled(entry.1, edit rng), garbled(entry.2, edit rng))
    }
    else => for edit entry in save.guards {
      entry = (garbled(entry.0, edit rng), garbled(entry.1, edit rng))
    }
  }

  if is_whole(save) {
    expect put_together(save) succeeds
  } else {
    expect put_together(save) fails DamagedMemory {}
  }
}

test "regions that meet may have the same access" {
  save = with_regions([(0, 5, 1), (5, 11, 1)])
  expect take_apart(put_together(save)) == with_regions([(0, 16, 1)])
}

test "an empty memory has no entries" {
  save = take_apart(Machine.new([], 0))
  expect put_together(Save { ..save, regions: [(0, each(0, 1), 2)] }) fails DamagedMemory {}
  expect put_together(Save { ..save, guards: [(0, 2)] }) fails DamagedMemory {}
}
