// Keeps a Machine and the model side by side, and expects them to agree whenever they stop.

import blockcore { Access, Machine, Stop }
import ./model { Model }

pub data Pair { machine: Machine, model: Model }

// The image is all of the memory.
pub fn Pair.new(image: [u8]) -> Pair {
  Pair {
    machine: Machine.new(image, image.size),
    model: Model { bytes: copy image, access: List.filled(image.size, Access.read_write) },
  }
}

pub fn Pair.protect(edit self, address: Int, size: Int, access: Access) {
  @machine.memory.protect(u32(address), size, access)
  @model.access[address..address + size].fill(access)
}

pub fn Pair.interrupt_at(edit self, time: Int) {
  @machine.interrupt_at(time)
  @model.pending.push(time)
}

pub fn Pair.skip_instruction(edit self) {
  @machine.cpu.pc = @machine.cpu.pc +% 8
  @model.pc = @model.pc +% 8
}

pub fn Pair.run(edit self, until: Int) -> Stop {
  stop = @machine.run(until)
  expect stop == @model.run(until)
  expect @machine.cpu.registers == @model.registers
  expect @machine.cpu.pc == @model.pc and @machine.cpu.resume_pc == @model.resume_pc
  expect @machine.cpu.interrupts_enabled == @model.interrupts_enabled
  expect @machine.interrupts_taken == @model.interrupts_taken
  expect @machine.cycles == @model.cycles
  expect @machine.memory.bytes() == @model.bytes
  stop
}
