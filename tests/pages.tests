// Random programs in a memory of several pages. Most of the emulator's shortcuts depend on where a
// page or a row of 64 bytes ends, which the small programs in random_programs.tests seldom reach.

import blockcore { Access, Block, Direction, Instruction, Operation, Width, assemble }
import random { Rng }
import ./pair { Pair }

const page = 4096
const page_count = 4

// An address that's usually near the edge of a page, and may be just outside the memory.
fn random_address(edit rng: Rng) -> Int {
  spread = [2, 70, 300, page / 2][rng.below(4)]
  rng.below(page_count + 1) * page + rng.below(2 * spread) - spread
}

fn add_block(edit code: List<Instruction>, edit rng: Rng) {
  (operation, direction) = (Operation.all[rng.below(5)], Direction.all[rng.below(2)])
  pointer = random_address(edit rng)
  operand = match rng.below(5) {
    0 => pointer + rng.below(19) - 9
    1 => pointer + rng.below(700) - 350
    else => random_address(edit rng)
  }

  code.extend([
    :set(:r1, u32.wrap(pointer)),
    :set(:r2, u32.wrap(operand)),
    :set(:r3, u32(rng.below([70, 140, 600, 600, 9000][rng.below(5)]))),
    :block(Block { operation, direction, pointer: :r1, operand: :r2, count: :r3 }),
    :compute(:add, :r4, :r4, :r3),
  ])
}

fn add_load_or_store(edit code: List<Instruction>, edit rng: Rng) {
  width = Width.all[rng.below(2)]
  address = i32(random_address(edit rng) / width.size * width.size)
  code.push(
    if rng.below(2) == 0 {
      :load(width, :r4, :r0, address)
    } else {
      :store(width, :r4, :r0, address)
    }
  )
}

fn random_pair(edit rng: Rng) -> Pair {
  size = page_count * page + [0, 0, 1, 100][rng.below(4)]

  // Data that's mostly one value lets a compare or a search go a long way.
  spacing = [1, 1, 100, 3000][rng.below(4)]
  var image = List.filled(size, u8(7))
  for _ in 0..size / spacing { image[rng.below(size)] = u8(rng.below(256)) }

  var code: List<Instruction> = [:enable_interrupts]
  for _ in 0..24 {
    if rng.below(4) == 0 {
      add_load_or_store(edit code, edit rng)
    } else {
      add_block(edit code, edit rng)
    }
  }

  code.push(:halt)

  // The code may cross into the next page.
  start = [128, 480][rng.below(2)]
  image[..24].copy_from(assemble([:jump(i32(start)), :compute(:add, :r5, :r5, :r3), :resume]))
  image[8 * start..8 * (start + code.size)].copy_from(assemble(code))

  var pair = Pair.new(image)
  for _ in 0..rng.below(4) {
    address = random_address(edit rng).clamp(0, size)
    pair.protect(
      address,
      min([1, 50, page][rng.below(3)], size - address),
      Access.all[rng.below(2)],
    )
  }

  pair
}

test "random programs run across pages as they do on the model" (seed: u64) {
  var rng = random.new(seed)
  disturbances = each(0, 1)
  var pair = random_pair(edit rng)
  size = pair.model.bytes.size
  for _ in 0..40 {
    slice = rng.below([200, 3000, 20_000][rng.below(3)])
    for _ in 0..rng.below(3) {
      pair.interrupt_at(pair.machine.cycles + rng.below(2 * slice + 1))
    }

    match pair.run(pair.machine.cycles + slice) {
      :paused => {}
      :faulted(:protected(_, address)) if address < size => {
        pair.protect(address, min([30, page][rng.below(2)], size - Int(address)), :read_write)
      }
      :faulted(_) => pair.skip_instruction()
      :halted => return
    }

    for _ in 0..disturbances { pair.disturb(edit rng) }
  }
}
