// An invented 32-bit processor whose block instructions can stop partway, for an interrupt or a
// fault, and continue from their registers. README.md is its manual.

pub module

import ./memory

pub type Access = memory.Access
pub type Memory = memory.Memory
pub type MemorySize = memory.MemorySize
pub type OutOfRange = memory.OutOfRange
pub type Region = memory.Region
pub type Use = memory.Use
