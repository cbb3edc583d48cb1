// A whole emulator's run: a guest works through text records and some long blocks, under a timer,
// while its host runs it in slices and mends its faults. It prints the final state, so that two
// builds can be compared. Its argument is the number of passes over the records.

import blockcore {
  Direction, Instruction, Machine, assemble, compare, move, pad, search, translate,
}
import random { Rng }

const page = 1 << 12
const megabyte = 1 << 20

const record_count = 200_000
const batch_size = 1000
const slice_cycles = 100_000

// The memory's layout. The code is at address 0.
const variables = page
const table_start = 2 * page
const jobs = 3 * page
const records = megabyte
const fields = 20 * megabyte
const archive = 46 * megabyte
const archive_copy = 50 * megabyte
const archive_size = 4 * megabyte
const scratch = 54 * megabyte
const unused = 62 * megabyte

const handler: List<Instruction> = [
  :store(:word, :r1, :r0, variables),
  :store(:word, :r2, :r0, variables + 4),
  :store(:word, :r3, :r0, variables + 8),
  :load(:word, :r1, :r0, variables + 12),
  :add_constant(:r1, :r1, 1),
  :compute(:add, :r2, :r1, :r3),
  :compute(:bit_xor, :r3, :r2, :r8),
  :store(:word, :r3, :r0, variables + 12),
  :load(:word, :r1, :r0, variables),
  :load(:word, :r2, :r0, variables + 4),
  :load(:word, :r3, :r0, variables + 8),
  :resume,
]

// r4 is the record, r5 its field and r6 the field before. A field is a multiple of 32 bytes.
const handle_record: List<Instruction> = [
  :add_constant(:r1, :r4, 0),
  :set(:r2, '\n'),
  :set(:r3, 2048),
  search(:r1, :r2, :r3),
  :compute(:subtract, :r7, :r1, :r4),
  :add_constant(:r1, :r5, 0),
  :add_constant(:r3, :r7, 0),
  move(:r1, :r4, :r3),
  :add_constant(:r4, :r4, 1),
  :add_constant(:r10, :r7, 32),
  :compute(:bit_and, :r10, :r10, :r13),
  :compute(:subtract, :r3, :r10, :r7),
  :set(:r2, ' '),
  pad(:r1, :r2, :r3),
  :add_constant(:r1, :r5, 0),
  :set(:r2, table_start),
  :add_constant(:r3, :r10, 0),
  translate(:r5, :r2, :r3),
  :add_constant(:r2, :r6, 0),
  :add_constant(:r6, :r1, 0),
  compare(:r1, :r2, :r10),
  :branch(:equal, :r10, :r0, 5),
  :load(:byte, :r1, :r1, 0),
  :load(:word, :r2, :r0, variables + 16),
  :compute(:add, :r2, :r2, :r1),
  :store(:word, :r2, :r0, variables + 16),
  :jump_to(:r15),
]

// Runs each block instruction on registers that it loads from the job at r11.
fn handle_job(direction: Direction) -> List<Instruction> {
  var code = List<Instruction>()
  for block in [
    move(:r1, :r2, :r3, direction),
    translate(:r1, :r2, :r3, direction),
    search(:r1, :r2, :r3, direction),
    compare(:r1, :r2, :r3, direction),
    pad(:r1, :r2, :r3, direction),
  ] {
    code.extend([:load(:word, :r1, :r11, 0), :load(:word, :r2, :r11, 4)])
    code.extend([:load(:word, :r3, :r11, 8), :add_constant(:r11, :r11, 12), block])
  }

  code.push(:jump_to(:r15))
  code
}

// r12 counts the passes that are left, r9 the pairs of batches, and r8 a batch's records.
fn guest(passes: u32) -> List<u8> {
  var code: List<Instruction> = [:halt]
  code.extend(handler)
  record_routine = code.size
  code.extend(handle_record)
  var job_routines = List<Int>()
  for direction in Direction.all {
    job_routines.push(code.size)
    code.extend(handle_job(direction))
  }

  code[0] = :jump(i32(code.size))
  code.extend([:set(:r12, passes), :set(:r13, 0xffff_ffe0), :set(:r6, fields), :enable_interrupts])
  next_pass = code.size
  code.extend([:set(:r4, records), :set(:r5, fields), :set(:r11, jobs)])
  code.push(:set(:r9, record_count / batch_size / 2))
  next_pair = code.size
  for job_routine in job_routines {
    code.push(:set(:r8, batch_size))
    code.push(:call(:r15, i32(record_routine - code.size)))
    code.extend([:add_constant(:r8, :r8, -1), :branch(:not_equal, :r8, :r0, -2)])
    code.push(:call(:r15, i32(job_routine - code.size)))
  }

  code.push(:add_constant(:r9, :r9, -1))
  code.push(:branch(:not_equal, :r9, :r0, i32(next_pair - code.size)))
  code.push(:add_constant(:r12, :r12, -1))
  code.push(:branch(:not_equal, :r12, :r0, i32(next_pass - code.size)))
  code.push(:halt)
  assemble(code)
}

// Mostly ASCII, with some bytes above it, and no newline.
fn fill_with_text(edit bytes: [u8], edit rng: Rng) {
  for edit byte in bytes {
    n = rng.below(2048)
    byte = u8(if n < 128 { 128 + n } else { 32 + n % 95 })
  }
}

// A quarter of the records begin as the one before does. Returns where they end.
fn write_records(edit bytes: [u8], edit rng: Rng) -> Int {
  var at = records, previous_size = 0
  for _ in 0..record_count {
    size = match rng.below(100) {
      0 => 500 + rng.below(1501)
      1..=9 => 100 + rng.below(400)
      else => 8 + rng.below(92)
    }

    fill_with_text(edit bytes[at..at + size], edit rng)
    if rng.below(4) == 0 {
      bytes.copy_items(at - previous_size - 1, at, rng.below(min(size, previous_size) + 1))
    }

    bytes[at + size] = '\n'
    (at, previous_size) = (at + size + 1, size)
  }

  at
}

// Jobs go forward and backward by turns. Half of the moves overlap, on one side or the other.
fn job_list(edit rng: Rng) -> List<u8> {
  var list = List<u8>()
  for job in 0..record_count / batch_size {
    size = (64 << 10) + rng.below(megabyte - (64 << 10) + 1)
    first = if job % 2 == 0 { 0 } else { size - 1 }
    offset = rng.below(archive_size - size) + first
    target = scratch + megabyte + rng.below(2 * megabyte) + first
    gap = (1 + rng.below(1 << (1 + rng.below(15)))) * [1, -1][rng.below(2)]
    source = if job % 4 < 2 { archive + offset } else { target + gap }
    padding = scratch + 5 * megabyte + rng.below(2 * megabyte) + first
    for (pointer, operand) in [
      (target, source),
      (target, table_start),
      (target, Int('\n')),
      (archive + offset, archive_copy + offset),
      (padding, job),
    ] {
      for value in [pointer, operand, size] { list.put_le32(u32(value)) }
    }
  }

  list
}

// Returns where the records end.
fn load_data(edit machine: Machine, edit rng: Rng) -> Int {
  edit memory = machine.memory
  var entries = List.filled_by(256, i => u8(i))
  rng.shuffle(edit entries[32..])
  memory.write(table_start, entries)
  memory.write(jobs, job_list(edit rng))
  records_end = write_records(edit memory.bytes(), edit rng)
  fill_with_text(edit memory.bytes()[archive..archive + archive_size], edit rng)
  for to in [archive_copy, scratch] { memory.bytes().copy_items(archive, to, archive_size) }

  memory.protect(0, page, :read_only)
  memory.protect(table_start, 256, :read_only)

  // These are in odd pages, and the host only closes and opens even ones, so they last.
  for i in 0..330 {
    address = records + (12 * i + 1) * page + rng.below(page / 2)
    memory.protect(u32(address), 1 + rng.below(page / 2), :read_only)
  }

  for _ in 0..50 {
    memory.protect(u32(archive + rng.below(7 * megabyte)), 1 + rng.below(4 * page), :read_only)
  }

  for i in 0..120 { memory.protect(u32(unused + 4 * page * i), page, :no_access) }
  records_end
}

fn checksum(bytes: [u8]) -> u64 {
  var sum = u64(0)
  for at in 0..bytes.size by 8 {
    sum = (sum.rotate_left(5) ^ bytes.load_le64(at)) *% 0x100_0000_01b3
  }

  sum
}

fn main() {
  passes = if Env.args().first() is some(arg) {
    arg.to_int() else panic("not a number")
  } else {
    40
  }

  var rng = random.new(1)
  var machine = Machine.new(guest(u32(passes)), 64 * megabyte)
  record_pages = (load_data(edit machine, edit rng) - records) / page

  // One page of the records is always closed, about a batch ahead of the guest.
  var closed = 10, next_tick = 0, faults = 0
  machine.memory.protect(u32(records + closed * page), page, :no_access)
  start = Clock.monotonic()
  loop {
    until = machine.cycles + slice_cycles
    while next_tick < until {
      machine.interrupt_at(next_tick)
      next_tick += 1872 + rng.below(256)
    }

    var stop = machine.run(until)
    while stop is :faulted(fault) {
      :protected(:read, address) = fault else fail fault
      machine.memory.protect(address - address % page, page, :read_write)
      closed = (closed + record_pages * batch_size / record_count) % record_pages
      closed += closed % 2
      machine.memory.protect(u32(records + closed * page), page, :no_access)
      faults += 1
      stop = machine.run(until)
    }

    if stop == :halted { break }
  }

  Log.line("{(Clock.monotonic() - start).ms()} ms")
  Console.print("{machine.cycles} cycles, {machine.interrupts_taken} interrupts, {faults} faults")
  Console.print("{machine.cpu}")
  Console.print("memory {checksum(machine.memory.bytes())}")
}
