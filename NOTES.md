# Notes

## Open questions about the spec
None.

## Rules that must always hold
1. Overlapping blocks give exactly what handling one byte at a time would, in either direction.
2. A block goes on from nothing but its registers, without repeating or skipping a byte. That holds after an interrupt, and after a fault handler opens the page, puts back the registers and retries, even inside an interrupt handler.
3. A fault leaves the pointers at the first byte that couldn't be handled, with the remaining count exact.
4. A program never reads or changes a byte that the host's protection or its page's guard refuses, and nothing that it does changes the host's protection.
5. Cycles are exact: an interrupt is taken at the same byte and cycle as it would be without bulk operations.
6. No interrupt is lost, repeated or moved by running, handling faults, sleeping, waking, saving or restoring.
7. Pausing a run, or restoring a machine from another's parts, changes nothing, even while a fault is being handled. It goes on with the same stops, registers, memory, guards, fault handling, sleep, cycles and interrupts.
8. No program bytes can crash the emulator, or keep it running past its cycle limit. What doesn't fit below cycle 2^63 is never begun, and the run pauses at its limit.
9. No numbers in a damaged save can crash the restoring, and a cycle count above 2^62 is refused. All that's promised of a run holds for a restored machine too.
10. A sleeping program runs nothing until an interrupt's time has come, and then wakes at once. Sleeping and waking change no register, byte or guard.
11. The example pager never clears its first page, or any page twice, whenever interrupts come.
12. The example saver never makes up a byte's protection or a page's guard, and no damaged save crashes it.

## Other rules
- An interrupt that's due on the cycle of a halt is taken first. Later ones stay waiting.
- An interrupt that's scheduled for a time that has passed is due at once.
- A program can run any bytes that it can read, so there's no separate right to execute.
- A word that's both misaligned and protected faults as misaligned. An illegal instruction is illegal even if its count is 0.
- An address past the memory's end has no page, even just after a short last one.
- Whether a guard refuses a fault's byte goes by that fault's use. So a read that the host refuses stops the run, even in a page whose guard is read-only.
- `:guard` uses no byte of its page, so it works whatever that page's guard and protection are.
- The host may put any 32-bit number in the cause, and `:fault_info` gives it as it is. `:retry` leaves the cause, the fault address, the fault pc and the saved flag as they are.
- A run that has reached its limit gives `:paused` and not `:asleep`, as it does before a halt. If it pauses on the very cycle of waking, the processor wakes as the next run begins.
- The host can wake the processor, or put it to sleep, by editing `cpu.is_asleep`. No other edit wakes it, even of pc or of the `:wait` itself.
- A `:wait` loop spins if an interrupt is due and interrupts are disabled, since that wakes each sleep at once.
- If several waiting times are negative, the refusal gives the first in the host's list.
- The example saver accepts regions that meet and have the same access. If a save's memory and its counts or times are both damaged, the refusal is for its memory.
