// The processor as README.md describes it, one step and one byte at a time. It's slow on purpose,
// and calls none of the package's code, so that a slip can't be in both.

import blockcore { Access, Fault, FaultState, Stop, Use }

pub data Model {
  bytes: List<u8>,
  access: List<Access>,  // One for each byte.
  guards: List<Access>,  // One for each page.
  waiting: List<Int> = [],
  registers: [u32; 16] = [0; 16],
  pc: u32 = 0,
  resume_pc: u32 = 0,
  interrupts_enabled: Bool = false,
  fault: FaultState = FaultState {},
  is_asleep: Bool = false,
  interrupts_taken: Int = 0,
  cycles: Int = 0,
}

pub fn Model.run(edit self, until: Int) -> Stop {
  while @cycles < until {
    if @is_asleep {
      if @waiting.is_empty() { return :asleep }
      if @waiting.any(time => time <= @cycles) { @is_asleep = false } else { @cycles += 1 }
      continue
    }

    if @interrupts_enabled
        and @waiting.find_min_by(time => time) is some(index)
        and @waiting[index] <= @cycles {
      if @stalls(4) { continue }
      _ = @waiting.remove(index)
      (@resume_pc, @pc, @interrupts_enabled) = (@pc, 8, false)
      @interrupts_taken += 1
      @cycles += 4
      continue
    }

    has_halted = @step() catch fault {
      if not @enter_fault_handler(fault) { return :faulted(fault) }
      continue
    }

    if has_halted { return :halted }
  }

  :paused
}

// A cycle passes in place of anything that's too long for the count to hold.
fn Model.stalls(edit self, cost: Int) -> Bool {
  if @cycles.checked_add(cost) is not none { return false }
  @cycles += 1
  true
}

// Returns false if the fault stops the run instead.
fn Model.enter_fault_handler(edit self, fault: Fault) -> Bool {
  if @fault.handler == 0 or @fault.is_handling { return false }
  if fault is :protected(use, at) and at < @bytes.size and not refuses(@guards[at / 4096], use) {
    return false
  }

  if @stalls(4) { return true }
  match fault {
    :protected(use, at) => {
      @fault.cause = if use == :fetch { 1 } else if use == :read { 2 } else { 3 }
      @fault.address = at
    }
    :misaligned(at) => (@fault.cause, @fault.address) = (4, at)
    :illegal_instruction => (@fault.cause, @fault.address) = (5, @pc)
  }

  (@fault.pc, @pc) = (@pc, @fault.handler)
  (@fault.interrupts_were_enabled, @interrupts_enabled) = (@interrupts_enabled, false)
  @fault.is_handling = true
  @cycles += 4
  true
}

fn Model.step(edit self) -> Bool fails Fault {
  word = @get(@pc, 8, :fetch)
  opcode = word % 256
  (a, b, c) = (Int(word / 0x100 % 256), Int(word / 0x1_0000 % 256), Int(word / 0x100_0000 % 256))
  constant = u32(word / 0x1_0000_0000)
  if a > 15 or b > 15 or c > 15 { fail Fault.illegal_instruction }

  if 0x20 <= opcode <= 0x23 and @stalls(2) { return false }
  (x, y, z) = (@registers[a], @registers[b], @registers[c])
  target = @pc +% constant *% 8
  var next = @pc +% 8
  match opcode {
    0x01 => return true
    0x02 => @interrupts_enabled = true
    0x03 => @interrupts_enabled = false
    0x04 => (next, @interrupts_enabled) = (@resume_pc, true)
    0x05 => (@registers[a], @resume_pc) = (@resume_pc, x)
    0x06 => @fault.handler = x
    0x07 => {
      (next, @interrupts_enabled) = (@fault.pc, @fault.interrupts_were_enabled)
      @fault.is_handling = false
    }
    0x08 => @registers[a] = constant
    0x09 => @registers[a] = y +% constant
    0x0a => {
      @registers[a] = @fault.cause
      @registers[b] = @fault.address
    }
    0x0b => (@registers[a], @fault.pc) = (@fault.pc, x)
    0x0c => {
      if x >= @bytes.size { fail Fault.protected(:write, x) }
      @guards[x / 4096] = [Access.no_access, :read_only].get(y) else :read_write
    }
    0x0d => @is_asleep = true
    0x10 => @registers[a] = y +% z
    0x11 => @registers[a] = y -% z
    0x12 => @registers[a] = y & z
    0x13 => @registers[a] = y | z
    0x14 => @registers[a] = y ^ z
    0x15 => @registers[a] = y *% u32(2.pow(z % 32))
    0x16 => @registers[a] = y / u32(2.pow(z % 32))
    0x20 => @registers[a] = u32(@get(y +% constant, 1, :read))
    0x21 => @registers[a] = u32(@get(y +% constant, 4, :read))
    0x22 => @put(y +% constant, 1, x)
    0x23 => @put(y +% constant, 4, x)
    0x30 => next = target
    0x31 => (@registers[a], next) = (next, target)
    0x32 => next = x
    0x34 => if x == y { next = target }
    0x35 => if x != y { next = target }
    0x36 => if x < y { next = target }
    0x37 => if x >= y { next = target }
    0x40..=0x49 => {
      @step_block(opcode, a, b, c)
      return false
    }
    else => fail Fault.illegal_instruction
  }

  @pc = next
  @cycles += if 0x20 <= opcode <= 0x23 { 2 } else { 1 }
  false
}

fn Model.step_block(edit self, opcode: u64, a: Int, b: Int, c: Int) fails Fault {
  if a == b or b == c or a == c { fail Fault.illegal_instruction }
  if @registers[c] == 0 {
    @pc = @pc +% 8
    @cycles += 1
    return
  }

  if @stalls([2, 1, 2, 1, 3][(opcode - 0x40) / 2]) { return }
  (x, y) = (@registers[a], @registers[b])
  stride: u32 = if opcode % 2 == 0 { 1 } else { 0xffff_ffff }
  match opcode {
    0x40 | 0x41 => {
      @put(x, 1, u32(@get(y, 1, :read)))
      @registers[b] = y +% stride
      @cycles += 2
    }
    0x42 | 0x43 => {
      @put(x, 1, y)
      @cycles += 1
    }
    0x44 | 0x45 => {
      left = @get(x, 1, :read)
      right = @get(y, 1, :read)
      @cycles += 2
      if left != right {
        @pc = @pc +% 8
        return
      }

      @registers[b] = y +% stride
    }
    0x46 | 0x47 => {
      byte = @get(x, 1, :read)
      @cycles += 1
      if byte == y % 256 {
        @pc = @pc +% 8
        return
      }
    }
    else => {
      byte = @get(x, 1, :read)
      @put(x, 1, u32(@get(y +% u32(byte), 1, :read)))
      @cycles += 3
    }
  }

  @registers[a] = x +% stride
  @registers[c] -= 1
}

fn Model.get(self, address: u32, size: Int, use: Use) -> u64 fails Fault {
  @check(address, size, use)
  var value = u64(0)
  for i in reverse 0..size { value = value * 256 + @bytes[Int(address) + i] }
  value
}

fn Model.put(edit self, address: u32, size: Int, value: u32) fails Fault {
  @check(address, size, :write)
  for i in 0..size { @bytes[Int(address) + i] = u8(value >> (8 * i) & 0xff) }
}

fn Model.check(self, address: u32, size: Int, use: Use) fails Fault {
  if Int(address) % size != 0 { fail Fault.misaligned(address) }
  for at in Int(address)..Int(address) + size {
    if at >= @bytes.size or refuses(@access[at], use) or refuses(@guards[at / 4096], use) {
      fail Fault.protected(use, u32(at))
    }
  }
}

fn refuses(access: Access, use: Use) -> Bool {
  access == :no_access or (access == :read_only and use == :write)
}
