// An invented 32-bit processor whose block instructions can stop partway, for an interrupt or a
// fault, and continue from their registers. README.md is its manual.

pub module

import ./fault
import ./instructions
import ./machine
import ./memory

pub type Cpu = machine.Cpu
pub type Cycle = machine.Cycle
pub type Fault = fault.Fault
pub type Machine = machine.Machine
pub type Stop = machine.Stop

pub type Access = memory.Access
pub type Memory = memory.Memory
pub type MemorySize = memory.MemorySize
pub type OutOfRange = memory.OutOfRange
pub type Region = memory.Region
pub type Use = memory.Use

pub type Condition = instructions.Condition
pub type Instruction = instructions.Instruction
pub type Operator = instructions.Operator
pub type Register = instructions.Register
pub type Width = instructions.Width

// Returns the bytes of a program, eight for each instruction.
pub fn assemble(program: [Instruction]) -> List<u8> { instructions.assemble(program) }
