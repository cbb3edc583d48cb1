import ./instructions { Register }

// Everything that the processor remembers from one step to the next, even inside a block.
pub data Cpu {
  registers: [u32; 16] = [0; 16],
  pc: u32 = 0,
  resume_pc: u32 = 0,  // Where the latest interrupt came.
  interrupts_enabled: Bool = false,
  fault: FaultState = FaultState {},
  is_asleep: Bool = false,  // If so, pc is already past the `:wait`.
}

// The program's own fault handler, and what was noted when it was last entered.
pub data FaultState {
  handler: u32 = 0,  // 0 means that there's none.
  pc: u32 = 0,
  cause: u32 = 0,
  address: u32 = 0,
  interrupts_were_enabled: Bool = false,
  is_handling: Bool = false,
}

pub fn Cpu.get(self, register: Register) -> u32 { @registers[Int(register)] }

pub fn Cpu.set(edit self, register: Register, value: u32) { @registers[Int(register)] = value }
