// Keeps a Machine and the model side by side, and expects them to agree whenever they stop.

import blockcore { Access, Cpu, Machine, Stop }
import random { Rng }
import ../demo/saving { put_together, take_apart }
import ./model { Model }

// Only the methods here can change either, so a test can't change one and forget the other.
pub type Pair { pub readonly machine: Machine, pub readonly model: Model }

// The image is all of the memory.
pub fn Pair.new(image: [u8]) -> Pair {
  Pair {
    machine: Machine.new(image, image.size),
    model: Model {
      bytes: copy image,
      access: List.filled(image.size, Access.read_write),
      guards: List.filled(image.size.ceil_div(4096), Access.read_write),
    },
  }
}

pub fn Pair.memory_size(self) -> Int { @model.bytes.size }

pub fn Pair.protect(edit self, address: Int, size: Int, access: Access) {
  @machine.memory.protect(u32(address), size, access)
  @model.access[address..address + size].fill(access)
}

pub fn Pair.set_guard(edit self, address: Int, guard: Access) {
  @machine.memory.set_guard(u32(address), guard)
  @model.guards[address / 4096] = guard
}

pub fn Pair.interrupt_at(edit self, time: Int) {
  @machine.interrupt_at(time)
  @model.waiting.push(time)
}

// Schedules an interrupt for a time that's near, and may have passed.
pub fn Pair.interrupt_soon(edit self, edit rng: Rng) {
  @interrupt_at(max(@model.cycles + rng.below(400) - 50, 0))
}

pub fn Pair.set_cpu(edit self, cpu: Cpu) {
  @machine.cpu = cpu
  Cpu { registers, pc, resume_pc, interrupts_enabled, fault, is_asleep } = cpu
  @model = Model { ..@model, registers, pc, resume_pc, interrupts_enabled, fault, is_asleep }
}

pub fn Pair.skip_instruction(edit self) {
  @set_cpu(Cpu { ..@machine.cpu, pc: @machine.cpu.pc +% 8 })
}

// Starts both from these parts of a save, with the memory that they have.
pub fn Pair.restore(edit self, cpu: Cpu, cycles: Int, interrupts_taken: Int, waiting: [Int]) {
  @set_cpu(cpu)
  @machine = Machine.restore(cpu, @machine.memory, cycles, interrupts_taken, waiting)
  @model = Model { ..@model, cycles, interrupts_taken, waiting }
}

// The model sleeps a cycle at a time, so this spares it the start of a long sleep. The machine
// still sleeps through all of it, and catches up in the next run.
pub fn Pair.skip_model_sleep(edit self, until: Int) {
  expect @model.is_asleep and @model.waiting.all(time => until <= time)
  @model.cycles = until
}

// Replaces the machine with one that's built from its numbers and bytes. The model just goes on.
pub fn Pair.save_and_restore(edit self, edit rng: Rng) {
  var save = take_apart(@machine)
  rng.shuffle(edit save.waiting_times)
  @machine = put_together(save)
}

// Does one of the things that a host may do between runs. It aims at the bytes that the program is
// about to use, where anything that the machine remembered from its last run would be out of date.
pub fn Pair.disturb(edit self, edit rng: Rng) {
  register = 1 + rng.below(4)
  target = if rng.below(6) == 0 { @model.pc } else { @model.registers[register] }
  spread = [1, 8, 300][rng.below(3)]
  address = (Int(target) + rng.below(2 * spread) - spread).clamp(0, @model.bytes.size)
  room = @model.bytes.size - address
  match rng.below(8) {
    0 => {
      data = List.filled_by(min(1 + rng.below(4), room), _ => u8(rng.below(256)))
      @machine.memory.write(u32(address), data)
      @model.bytes[address..address + data.size].copy_from(data)
    }
    1 => {
      var cpu = copy @machine.cpu
      cpu.registers[register] +%= u32.wrap(rng.below(9) - 4)
      @set_cpu(cpu)
    }
    2 => @set_cpu(Cpu { ..@machine.cpu, interrupts_enabled: not @machine.cpu.interrupts_enabled })
    3 => @interrupt_at(rng.below(@model.cycles + 10))
    else => @protect(address, min([1, 1, 50, 5000][rng.below(4)], room), Access.all[rng.below(3)])
  }
}

// Looks ahead by up to some cycles, for a time at which a fault is being handled.
pub fn Pair.next_handling(self, limit: Int) -> Int {
  var ahead = copy @machine
  while ahead.cycles < @machine.cycles + limit and not ahead.cpu.fault.is_handling {
    if ahead.run(ahead.cycles + 8) != :paused { break }
  }

  ahead.cycles
}

pub fn Pair.run(edit self, until: Int) -> Stop {
  stop = @machine.run(until)
  expect stop == @model.run(until)
  expect @machine.cpu.registers == @model.registers
  expect @machine.cpu.pc == @model.pc and @machine.cpu.resume_pc == @model.resume_pc
  expect @machine.cpu.interrupts_enabled == @model.interrupts_enabled
  expect @machine.cpu.fault == @model.fault
  expect @machine.cpu.is_asleep == @model.is_asleep
  expect @machine.interrupts_taken == @model.interrupts_taken
  expect @machine.waiting_times() == @model.waiting.sorted()
  expect @machine.cycles == @model.cycles
  expect @machine.memory.bytes() == @model.bytes
  for page, guard in @model.guards { expect @machine.memory.guard_at(u32(4096 * page)) == guard }
  stop
}
