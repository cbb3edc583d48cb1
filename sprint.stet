// The loop that runs nearly every instruction. It only takes steps that can't go wrong, and stops
// before any other, which Machine.step then takes.

part of machine

// Takes steps and interrupts that begin before `until`, for as long as they're simple.
simd fn Machine.sprint(edit self, until: Cycle) {
  // Only the host can change protection, so a region that could be run stays that way in here.
  code = @memory.region_at(@cpu.pc)
  if not code.access.allows(:fetch) { return }
  while @cycles < until {
    if @next_interrupt() <= @cycles { @take_interrupt() }
    if not @sprint_to(min(@next_interrupt(), until), code.start, code.end) { return }
  }
}

// Returns true at the deadline, or once interrupts are enabled or disabled, since the deadline
// depends on that. Returns false before a step that isn't simple.
inline fn Machine.sprint_to(
  edit self,
  deadline: Cycle,
  code_start: MemorySize,
  code_end: MemorySize,
) -> Bool {
  var pc = Int(@cpu.pc), left = deadline - @cycles, is_simple = true
  if pc < code_start or pc % instruction_size != 0 { return false }
  last = min(code_end, @memory.bytes().size) - instruction_size
  while left > 0 {
    if pc > last {
      is_simple = false
      break
    }

    word = Int(@memory.bytes().load_le32(pc))
    constant = @memory.bytes().load_le32(pc + 4)
    (a, b, c) = ((word >> 8) & 15, (word >> 16) & 15, (word >> 24) & 15)
    edit r = @cpu.registers

    // A register number above 15 makes this no opcode at all.
    match word & 0xf0f0_f0ff {
      0x02 | 0x03 => {
        @cpu.interrupts_enabled = (word & 1) == 0
        pc += instruction_size
        left -= 1
        break
      }
      0x04 => {
        @cpu.interrupts_enabled = true
        pc = @cpu.resume_pc
        left -= 1
        break
      }
      0x05 => swap(edit @cpu.resume_pc, edit r[a])
      0x08 => r[a] = constant
      0x09 => r[a] = r[b] +% constant
      0x10 => r[a] = compute(:add, r[b], r[c])
      0x11 => r[a] = compute(:subtract, r[b], r[c])
      0x12 => r[a] = compute(:bit_and, r[b], r[c])
      0x13 => r[a] = compute(:bit_or, r[b], r[c])
      0x14 => r[a] = compute(:bit_xor, r[b], r[c])
      0x15 => r[a] = compute(:shift_left, r[b], r[c])
      0x16 => r[a] = compute(:shift_right, r[b], r[c])
      0x20 => {
        address = r[b] +% constant
        if not is_usable(@memory, address, 1, :read) {
          is_simple = false
          break
        }

        r[a] = @memory.bytes()[address]
        left -= 1
      }
      0x21 => {
        address = r[b] +% constant
        if not is_usable(@memory, address, 4, :read) {
          is_simple = false
          break
        }

        r[a] = @memory.bytes().load_le32(address)
        left -= 1
      }
      0x22 => {
        address = r[b] +% constant
        if not is_usable(@memory, address, 1, :write) {
          is_simple = false
          break
        }

        @memory.bytes()[address] = u8.wrap(r[a])
        left -= 1
      }
      0x23 => {
        address = r[b] +% constant
        if not is_usable(@memory, address, 4, :write) {
          is_simple = false
          break
        }

        @memory.bytes().store_le32(address, r[a])
        left -= 1
      }
      0x30 => {
        (pc, left) = (jump_target(u32.wrap(pc), i32.wrap(constant)), left - 1)
        if pc < code_start { break } else { continue }
      }
      0x31 => {
        r[a] = u32.wrap(pc + instruction_size)
        (pc, left) = (jump_target(u32.wrap(pc), i32.wrap(constant)), left - 1)
        if pc < code_start { break } else { continue }
      }
      0x32 => {
        (pc, left) = (r[a], left - 1)
        if pc < code_start or pc % instruction_size != 0 { break } else { continue }
      }
      0x34 => if holds(:equal, r[a], r[b]) {
        (pc, left) = (jump_target(u32.wrap(pc), i32.wrap(constant)), left - 1)
        if pc < code_start { break } else { continue }
      }
      0x35 => if holds(:not_equal, r[a], r[b]) {
        (pc, left) = (jump_target(u32.wrap(pc), i32.wrap(constant)), left - 1)
        if pc < code_start { break } else { continue }
      }
      0x36 => if holds(:below, r[a], r[b]) {
        (pc, left) = (jump_target(u32.wrap(pc), i32.wrap(constant)), left - 1)
        if pc < code_start { break } else { continue }
      }
      0x37 => if holds(:not_below, r[a], r[b]) {
        (pc, left) = (jump_target(u32.wrap(pc), i32.wrap(constant)), left - 1)
        if pc < code_start { break } else { continue }
      }
      0x40 => {
        if quick_block(:move, :forward, a, b, c, edit r, edit @memory, edit pc, edit left) {
          continue
        }

        is_simple = false
        break
      }
      0x41 => {
        if quick_block(:move, :backward, a, b, c, edit r, edit @memory, edit pc, edit left) {
          continue
        }

        is_simple = false
        break
      }
      0x42 => {
        if quick_block(:pad, :forward, a, b, c, edit r, edit @memory, edit pc, edit left) {
          continue
        }

        is_simple = false
        break
      }
      0x43 => {
        if quick_block(:pad, :backward, a, b, c, edit r, edit @memory, edit pc, edit left) {
          continue
        }

        is_simple = false
        break
      }
      0x44 => {
        if quick_block(:compare, :forward, a, b, c, edit r, edit @memory, edit pc, edit left) {
          continue
        }

        is_simple = false
        break
      }
      0x45 => {
        if quick_block(:compare, :backward, a, b, c, edit r, edit @memory, edit pc, edit left) {
          continue
        }

        is_simple = false
        break
      }
      0x46 => {
        if quick_block(:search, :forward, a, b, c, edit r, edit @memory, edit pc, edit left) {
          continue
        }

        is_simple = false
        break
      }
      0x47 => {
        if quick_block(:search, :backward, a, b, c, edit r, edit @memory, edit pc, edit left) {
          continue
        }

        is_simple = false
        break
      }
      0x48 => {
        if quick_block(:translate, :forward, a, b, c, edit r, edit @memory, edit pc, edit left) {
          continue
        }

        is_simple = false
        break
      }
      0x49 => {
        if quick_block(:translate, :backward, a, b, c, edit r, edit @memory, edit pc, edit left) {
          continue
        }

        is_simple = false
        break
      }
      else => {
        is_simple = false
        break
      }
    }

    pc += instruction_size
    left -= 1
  }

  @cpu.pc = u32.wrap(pc)
  @cycles = deadline - left
  is_simple
}

inline fn is_usable(memory: Memory, address: u32, size: Size, use: Use) -> Bool {
  if address % size != 0 { return false }
  if memory.page_allows(address, use) { return true }
  hint.cold_path()
  region = memory.region_at(address)
  region.access.allows(use) and Int(address) + size <= region.end
}

inline fn reach(memory: Memory, first: u32, size: Int, direction: Direction, use: Use) -> Bool {
  start = rows.lowest(first, direction, 0, size)
  end = start + size
  if (direction == :backward and start < rows.margin) or end + rows.margin > memory.bytes().size {
    return false
  }

  memory.page_allows(u32(start), use) and memory.page_allows(u32(end - 1), use)
}

inline fn quick_block(
  operation: Operation,
  direction: Direction,
  a: Int,
  b: Int,
  c: Int,
  edit r: [u32; 16],
  edit memory: Memory,
  edit pc: Int,
  edit left: Int,
) -> Bool {
  if a == b or a == c or b == c { return false }
  (pointer, operand, count) = (r[a], r[b], Int(r[c]))
  cost = operation.cycles_per_byte
  if count > 0 {
    var size = count
    if count > page_size or count * cost > left {
      size = min(count, Int(u32(min(left, page_size * cost) + cost - 1) / u32(cost)))
    }

    use = if operation is :compare | :search { Use.read } else { Use.write }
    if not reach(memory, pointer, size, direction, use) { return false }
    if operation.operand_advances and not reach(memory, operand, size, direction, :read) {
      return false
    }

    if operation == :translate {
      if not reach(memory, operand, 256, :forward, :read) { return false }
      start = rows.lowest(pointer, direction, 0, size)
      if start < Int(operand) + 256 and operand < start + size { return false }
    }

    lowest = rows.lowest(pointer, direction, 0, size)
    if use == :write and lowest < pc + 8 and pc < lowest + size { return false }
    var passed = size
    match operation {
      :move => rows.move(edit memory.bytes(), pointer, operand, size, direction)
      :pad => rows.pad(edit memory.bytes(), pointer, size, direction, u8.wrap(operand))
      :translate => rows.translate(edit memory.bytes(), pointer, size, direction, operand)
      :search => passed = rows.search(memory.bytes(), pointer, size, direction, u8.wrap(operand))
      :compare => passed = rows.compare(memory.bytes(), pointer, operand, size, direction)
    }

    if passed < size {
      pass(operation, direction, a, b, c, edit r, pointer, operand, count, passed)
      left -= (passed + 1) * cost
      pc += instruction_size
      return true
    }

    pass(operation, direction, a, b, c, edit r, pointer, operand, count, size)
    left -= size * cost
    if size < count or left <= 0 { return true }
  }

  left -= 1
  pc += instruction_size
  true
}

inline fn pass(
  operation: Operation,
  direction: Direction,
  a: Int,
  b: Int,
  c: Int,
  edit r: [u32; 16],
  pointer: u32,
  operand: u32,
  count: Int,
  size: Int,
) {
  distance = u32.wrap(if direction == :forward { size } else { -size })
  r[a] = pointer +% distance
  if operation.operand_advances { r[b] = operand +% distance }
  r[c] = u32(count - size)
}
