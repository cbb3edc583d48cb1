# Notes

## Open questions about the spec
SPEC.md leaves the processor to be invented. These choices are the ones that the owner might want otherwise.
- **What if a block instruction overwrites itself?** It's fetched again for every byte, as the Z80's LDIR is, so the new bytes take effect at once. Otherwise its result would depend on when interrupts came.
- **Who handles a fault?** The program that imports the package, and not the emulated one. The run stops, and can be continued.
- **Is "scan" a sixth instruction?** It's taken to be the same as "search".
- **Does "exact state" include the interrupts that are still waiting?** A Machine keeps them, and so does a copy of it. But the host can't list or cancel them, or set the cycle count, so it can't save a machine to a file and restore it.

## Rules that must always hold
1. Overlapping blocks give exactly what handling one byte at a time would, in either direction.
2. An interrupted instruction resumes without repeating or skipping a byte, from nothing but its registers.
3. A fault leaves the pointers at the first byte that couldn't be handled, with the remaining count exact.
4. A program never reads or changes memory that's protected against that.
5. Cycles are exact: an interrupt is taken at the same byte and cycle as it would be without bulk operations, and none is lost.
6. Pausing a run and continuing it changes nothing.
7. No program bytes can crash the emulator, or keep it running past its cycle limit.

## Other rules
- An interrupt that's due on the cycle of a halt or a fault is taken first. Later ones stay in the queue.
- An interrupt that's scheduled for a time that has passed is due at once.
- A program can run any bytes that it can read, so there's no separate right to execute.
- A word that's both misaligned and protected faults as misaligned. An illegal instruction is illegal even if its count is 0.
- A call of `write` or `protect` that goes past the end of the memory fails, and changes nothing.
