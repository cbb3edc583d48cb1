import ./instructions { Register }

// Everything that the processor remembers from one step to the next, even inside a block.
pub data Cpu {
  registers: [u32; 16] = [0; 16],
  pc: u32 = 0,
  resume_pc: u32 = 0,  // Where the latest interrupt came.
  interrupts_enabled: Bool = false,
}

pub fn Cpu.get(self, register: Register) -> u32 { @registers[Int(register)] }

pub fn Cpu.set(edit self, register: Register, value: u32) { @registers[Int(register)] = value }
