# Notes

## Open questions about the spec
- **Should a machine that has run past cycle 2^62 be restorable?** Restoring is meant to work wherever a machine stopped, but also to refuse a cycle count above 2^62. The refusal wins. So a machine that's restored at or near that limit runs on past it, and a save that's made after that is refused.

## Rules that must always hold
1. Overlapping blocks give exactly what handling one byte at a time would, in either direction.
2. An interrupted instruction resumes without repeating or skipping a byte, from nothing but its registers.
3. A fault leaves the pointers at the first byte that couldn't be handled, with the remaining count exact.
4. A program never reads or changes memory that's protected against that.
5. Cycles are exact: an interrupt is taken at the same byte and cycle as it would be without bulk operations, and none is lost.
6. Pausing a run and continuing it changes nothing.
7. No program bytes can crash the emulator, or keep it running past its cycle limit.
8. A machine that's restored from another's parts goes on exactly as that one would, with the same stops, registers, memory, cycles and interrupts.
9. Saving and restoring never loses, repeats or moves a waiting interrupt.
10. No numbers in a damaged save can crash the restoring, and all that's promised of a run holds for a restored machine too.

## Other rules
- An interrupt that's due on the cycle of a halt or a fault is taken first. Later ones stay in the queue.
- An interrupt that's scheduled for a time that has passed is due at once.
- A program can run any bytes that it can read, so there's no separate right to execute.
- A word that's both misaligned and protected faults as misaligned. An illegal instruction is illegal even if its count is 0.
- A call of `write` or `protect` that goes past the end of the memory fails, and changes nothing.
- If several waiting times are negative, the refusal gives the first in the host's list.
