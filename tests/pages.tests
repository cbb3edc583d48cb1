// Random programs in a memory of several pages. Most of the emulator's shortcuts depend on where a
// page or a row of 64 bytes ends, which the small programs in random_programs.tests seldom reach.

import blockcore { Access, Direction, Instruction, Operation, Width, assemble }
import random { Rng }
import ./host { run_as_host }
import ./pair { Pair }
import ./setup { block_on_r1_to_r3 }

const page = 4096
const page_count = 4

// An address that's usually near the edge of a page, and may be just outside the memory.
fn random_address(edit rng: Rng) -> Int {
  spread = [2, 70, 300, page / 2][rng.below(4)]
  rng.below(page_count + 1) * page + rng.below(2 * spread) - spread
}

fn add_block(edit code: List<Instruction>, edit rng: Rng) {
  (operation, direction) = (Operation.all[rng.below(5)], Direction.all[rng.below(2)])
  pointer = random_address(edit rng)
  operand = match rng.below(5) {
    0 => pointer + rng.below(19) - 9
    1 => pointer + rng.below(700) - 350
    else => random_address(edit rng)
  }

  code.extend([
    :set(:r1, u32.wrap(pointer)),
    :set(:r2, u32.wrap(operand)),
    :set(:r3, u32(rng.below([70, 140, 600, 600, 9000][rng.below(5)]))),
    block_on_r1_to_r3(operation, direction),
    :compute(:add, :r4, :r4, :r3),
  ])
}

fn add_load_or_store(edit code: List<Instruction>, edit rng: Rng) {
  width = Width.all[rng.below(2)]
  address = i32(random_address(edit rng) / width.size * width.size)
  code.push(
    if rng.below(2) == 0 {
      :load(width, :r4, :r0, address)
    } else {
      :store(width, :r4, :r0, address)
    }
  )
}

// Mostly a guard, and sometimes an instruction that upsets the handling of faults.
fn add_guard_or_upset(edit code: List<Instruction>, edit rng: Rng) {
  address = random_address(edit rng)
  if rng.below(8) > 0 {
    // The handlers are in the first page, which is seldom shut so that they can run.
    lowest = if address < page and rng.below(10) > 0 { 1 } else { 0 }
    code.extend([
      :set(:r6, u32.wrap(address)),
      :set(:r7, u32(lowest + rng.below(3))),
      :guard(:r6, :r7),
    ])
    return
  }

  match rng.below(4) {
    0 => code.push(:load(:word, :r4, :r0, i32(address)))
    1 => code.extend([:set(:r6, u32([0, 24, 24, 28][rng.below(4)])), :on_fault(:r6)])
    2 => code.extend([:call(:r6, 2), :jump(3), :swap_fault(:r6), :retry])
    else => code.push(if rng.below(2) == 0 { :enable_interrupts } else { :disable_interrupts })
  }
}

// It opens the page, or skips an instruction that's misaligned, illegal or past the end.
fn fault_handler(memory_size: Int, allows_interrupts: Bool) -> List<Instruction> {
  [
    if allows_interrupts { :enable_interrupts } else { :disable_interrupts },
    :fault_info(:r10, :r11),
    :set(:r12, u32(memory_size)),
    :branch(:not_below, :r11, :r12, 5),
    :set(:r12, 4),
    :branch(:not_below, :r10, :r12, 3),
    :guard(:r11, :r12),
    :retry,
    :swap_fault(:r12),
    :add_constant(:r12, :r12, 8),
    :swap_fault(:r12),
    :retry,
  ]
}

fn random_pair(edit rng: Rng, uses_guards: Bool) -> Pair {
  size = page_count * page + [0, 0, 1, 100][rng.below(4)]

  // Data that's mostly one value lets a compare or a search go a long way.
  spacing = [1, 1, 100, 3000][rng.below(4)]
  var image = List.filled(size, u8(7))
  for _ in 0..size / spacing { image[rng.below(size)] = u8(rng.below(256)) }

  var code: List<Instruction> = [:enable_interrupts]
  if uses_guards { code.extend([:set(:r6, 24), :on_fault(:r6)]) }
  for _ in 0..24 {
    if uses_guards { add_guard_or_upset(edit code, edit rng) }
    if rng.below(4) == 0 {
      add_load_or_store(edit code, edit rng)
    } else {
      add_block(edit code, edit rng)
    }
  }

  code.push(:halt)

  // The code may cross into the next page.
  start = [128, 480][rng.below(2)]
  image[..24].copy_from(assemble([:jump(i32(start)), :compute(:add, :r5, :r5, :r3), :resume]))
  image[8 * start..8 * (start + code.size)].copy_from(assemble(code))
  if uses_guards {
    handler = assemble(fault_handler(size, allows_interrupts: rng.below(2) == 0))
    image[24..24 + handler.size].copy_from(handler)
  }

  var pair = Pair.new(image)
  for _ in 0..rng.below(4) {
    address = random_address(edit rng).clamp(0, size)
    pair.protect(
      address,
      min([1, 50, page][rng.below(3)], size - address),
      Access.all[rng.below(2)],
    )
  }

  pair
}

test "random programs run across pages as they do on the model" (seed: u64) {
  disturbances = each(0, 1)
  var source = random.new(seed), start = random_pair(edit source, uses_guards: false)
  run_as_host(
    edit start,
    edit source,
    runs: 40,
    other_faults: :skip_instruction,
    before_run: (edit pair, edit rng) => {
      slice = rng.below([200, 3000, 20_000][rng.below(3)])
      for _ in 0..rng.below(3) {
        pair.interrupt_at(pair.machine.cycles + rng.below(2 * slice + 1))
      }

      pair.machine.cycles + slice
    },
    open: (edit pair, edit rng, address) => {
      pair.protect(
        address,
        min([30, page][rng.below(2)], pair.memory_size() - address),
        :read_write,
      )
    },
    after_run: (edit pair, edit rng) => {
      for _ in 0..disturbances { pair.disturb(edit rng) }
    },
  )
}

test "random programs guard pages and handle faults as they do on the model" (seed: u64) {
  var source = random.new(seed), start = random_pair(edit source, uses_guards: true)
  run_as_host(
    edit start,
    edit source,
    runs: 40,
    other_faults: :skip_instruction,
    before_run: (edit pair, edit rng) => {
      // Handling takes only a few cycles, so half of the pauses and interrupts are aimed at it.
      slice = rng.below([200, 3000][rng.below(2)])
      until = if rng.below(2) == 0 {
        pair.next_handling(slice) + rng.below(12)
      } else {
        pair.model.cycles + slice
      }

      for _ in 0..rng.below(3) { pair.interrupt_at(max(until - rng.below(16), 0)) }
      until
    },
    open: (edit pair, edit _, address) => {
      pair.protect(address, min(page, pair.memory_size() - address), :read_write)
      pair.set_guard(address, :read_write)
    },
    after_run: (edit pair, edit rng) => match rng.below(6) {
      0 | 1 => pair.save_and_restore(edit rng)
      2 => pair.set_guard(rng.below(pair.memory_size()), Access.all[rng.below(3)])
      3 => pair.disturb(edit rng)
      else => {}
    },
  )
}
