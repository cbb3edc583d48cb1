// Why an instruction couldn't go on.

import ./access { Use }

pub type Fault =
  | protected(Use, u32)  // The byte at this address is protected, or past the end of the memory.
  | misaligned(u32)      // This address of a word or an instruction isn't a multiple of its size.
  | illegal_instruction

pub Fault is Shown {
  fn text(self) -> Text {
    match self {
      :protected(use, address) => "can't {use.name} the byte at 0x{address.hex(8)}"
      :misaligned(address) => "the address 0x{address.hex(8)} isn't aligned"
      :illegal_instruction => "illegal instruction"
    }
  }
}
