# Reviews

## 2027-01-08, at f95759e
**No bug was found.**

### What was tried
All of it went through optimized builds of callers that import the package.
- 101,000 random programs were compared with a new byte-by-byte model in Python, with and without AVX-512, and the whole state matched after every run. They mixed overlapping blocks, sleeps in and out of both kinds of handler, guards, and tied and overdue interrupts, under a host that paused, protected, edited pc and `is_asleep`, and saved and restored. A third began near cycle 2^31, 2^32, 2^56, 2^62 or 2^63.
- README.md's way of not sleeping through a tick missed none, for every three times below 60. Its three examples print what it says.
- A million interrupts for a sleeping program took at most 0.13 s, whether they were in order, reversed, shuffled or tied. Scheduling them one at a time, ahead of a million others, took 0.7 s.
- Each block instruction took at most 5 ms for 16 MiB, even after a restore, among a million ranges of protection, or with half of its table protected.
- Memories of 0, 7, 8 and 9 bytes, a `:wait` in the last eight bytes of 4 GiB, an overlapping move of 4 GiB into a guard, and the extreme numbers of a damaged save all gave the right answers.

### For the owner to decide
README.md or NOTES.md gives each of these rules, so none is counted as a bug. Each could hurt a user. "The idle loop" is `:jump(3)`, `:add_constant(:r9, :r9, 1)`, `:resume`, `:enable_interrupts`, `:wait`, `:jump(-1)`.

1. **An older saver silently wakes a sleeping program.** `Cpu.is_asleep` has a default, so code that rebuilds a `Cpu` from the five older fields still builds. In the idle loop, replace the last jump with `:add_constant(:r8, :r9, 0)` and `:halt`, schedule 1000, and pause at 500. Restored without the flag, it halts at cycle 501 with r8 0. The original halts at 1007 with r8 1. Should the field be required?
2. **An interrupt at `Int.max_value()`, meant as "never", uses up the machine.** With just that one waiting, `run()` of the idle loop gives `:paused` at cycle 2^63 - 1. Later runs give `:paused` and do nothing, even with a new interrupt, so a host that loops while it's paused never ends. This is the open question in NOTES.md. Should running out of cycles have a stop of its own?
3. **A sound save can be refused as damaged.** With an interrupt at 2^62 - 7, the idle loop stops as `:asleep` at cycle 2^62 + 1. It goes on running properly, and saving gives no warning, but restoring fails with `:bad_cycles`. Before `:wait`, a new machine couldn't get there in practice. Should rule 8's limit stay?
4. **A `:wait` loop with interrupts disabled spins once one is due,** as the ticket's rules require. `:wait`, `:jump(-1)` with an interrupt at 10 took 0.8 s for 100 million cycles, and a plain `:jump(0)` took 0.2 s.
