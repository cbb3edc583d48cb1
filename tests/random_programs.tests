import blockcore { Access, Cpu, Cycle }
import random { Rng }
import ./host { run_as_host }
import ./pair { Pair }

const memory_size = 1024

const ordinary_opcodes: List<u8> = [
  0x02, 0x03, 0x04, 0x05, 0x08, 0x09, 0x10, 0x11, 0x12, 0x13, 0x14, 0x15, 0x16,
  0x20, 0x21, 0x22, 0x23, 0x30, 0x31, 0x32, 0x34, 0x35, 0x36, 0x37,
]

fn add(edit image: List<u8>, opcode: Int, a: Int = 0, b: Int = 0, c: Int = 0, constant: Int = 0) {
  image.extend([u8(opcode), u8(a), u8(b), u8(c)])
  image.put_le32(u32.wrap(constant))
}

fn add_ordinary(edit image: List<u8>, edit rng: Rng) {
  opcode = ordinary_opcodes[rng.below(ordinary_opcodes.size)]
  constant = if opcode >= 0x30 { rng.below(8) - 2 } else { rng.below(memory_size + 16) - 8 }
  add(edit image, opcode, rng.below(4), rng.below(4), rng.below(4), constant)
}

// It waits with interrupts either enabled or disabled.
fn add_wait(edit image: List<u8>, edit rng: Rng) {
  add(edit image, 0x02 + rng.below(2))
  add(edit image, 0x0d, rng.below(16), rng.below(16), rng.below(16), rng.below(1 << 32))
}

// The pointers are often close together, and sometimes reach the code or an end of the memory.
fn add_block(edit image: List<u8>, edit rng: Rng) {
  pointer = rng.below(memory_size + 8) - 4
  operand = match rng.below(5) {
    0 | 1 => pointer + rng.below(19) - 9
    2 => -rng.below(256)  // As a table, this wraps around to address 0.
    else => rng.below(memory_size)
  }

  count = if rng.below(20) == 0 { -1 } else { rng.below([4, 40, 400][rng.below(3)]) }
  var registers = [1, 2, 3, 4]
  rng.shuffle(edit registers)
  for i, value in [pointer, operand, count] { add(edit image, 0x08, registers[i], constant: value) }
  add(edit image, 0x40 + rng.below(10), registers[0], registers[1], registers[2])
}

// A handler, a program that enables interrupts, and then data.
fn random_image(edit rng: Rng, sleeps: Bool) -> List<u8> {
  var image = List<u8>()
  add(edit image, 0x30, constant: 3)
  add(edit image, if sleeps and rng.below(4) == 0 { 0x0d } else { 0x09 }, 15, 15, constant: 1)
  add(edit image, 0x04)
  add(edit image, 0x02)
  block_percent = [0, 80, 100, 100][rng.below(4)]
  for _ in 0..6 {
    if sleeps { add_wait(edit image, edit rng) }
    if rng.below(100) < block_percent {
      add_block(edit image, edit rng)
    } else {
      for _ in 0..2 { add_ordinary(edit image, edit rng) }
    }
  }

  add(edit image, 0x01)

  // Data that's mostly one value lets a compare or a search go a long way.
  spacing = [1, 10, 200][rng.below(3)]
  while image.size < memory_size {
    image.push(if rng.below(spacing) == 0 { u8(rng.below(256)) } else { 7 })
  }

  image
}

// Pauses at random times, and unprotects each byte that a run faults on, as a pager would. After
// each run, the host also makes this many changes of its own. It may also restore the machine from
// a save before each run.
fn run_to_end(edit start: Pair, edit source: Rng, disturbances: Int, restores: Bool) {
  run_as_host(
    edit start,
    edit source,
    runs: 12,
    other_faults: :give_up,
    before_run: (edit pair, edit rng) => {
      if restores { pair.save_and_restore(edit rng) }
      pair.machine.cycles + rng.below(600)
    },
    open: (edit pair, edit rng, address) => {
      pair.protect(address, min(1 + rng.below(40), memory_size - address), :read_write)
    },
    after_run: (edit pair, edit rng) => {
      for _ in 0..disturbances { pair.disturb(edit rng) }
    },
  )
}

test "random programs run as they do on the model" (seed: u64) {
  var rng = random.new(seed)
  (disturbances, restores, sleeps) = (each(0, 2), each(false, true), each(false, true))
  for _ in 0..20 {
    var pair = Pair.new(random_image(edit rng, sleeps))
    for _ in 0..rng.below(5) {
      start = rng.below(memory_size)
      pair.protect(start, min(rng.below(60), memory_size - start), Access.all[rng.below(3)])
    }

    horizon = 1 + rng.below(1500)
    for _ in 0..rng.below(12) { pair.interrupt_at(rng.below(horizon)) }
    run_to_end(edit pair, edit rng, disturbances, restores)
  }
}

test "any bytes run as they do on the model" (image: List<u8>, times: List<u8>) {
  var pair = Pair.new(image)
  for time in times { pair.interrupt_at(time) }
  _ = pair.run(500)
}

// The counts are often near the top, where a run's own sums would be likeliest to overflow.
test "a save with any numbers that are accepted runs as it does on the model" (
  seed: u64,
  cpu: Cpu,
  times: List<Cycle>,
) {
  var rng = random.new(seed), pair = Pair.new(random_image(edit rng, sleeps: each(false, true)))
  cycles = each(0, 1000, (1 << 62) - 100, 1 << 62)
  taken = [0, cycles / 4][rng.below(2)]
  waiting = times.map(time => Int(time)) + List.filled_by(8, _ => cycles + rng.below(600))
  start = Cpu { ..cpu, pc: [0, cpu.pc][rng.below(2)] }
  pair.restore(start, cycles, taken, waiting)
  run_to_end(edit pair, edit rng, disturbances: 1, restores: false)
}

test "every opcode means what it does on the model" {
  for opcode in 0..256 {
    var image = List<u8>()
    for (register, value) in [(1, 72), (2, 80), (3, 5)] {
      add(edit image, 0x08, register, constant: value)
    }

    add(edit image, opcode, 1, 2, 3, 4)
    while image.size < 400 { image.push(u8(image.size % 251)) }
    var pair = Pair.new(image)
    _ = pair.run(100)
  }
}
