# Reviews

## 2027-01-08, at f95759e
**No bug was found.**

### What was tried
All of it went through optimized builds of callers that import the package.
- 101,000 random programs were compared with a new byte-by-byte model in Python, with and without AVX-512, and the whole state matched after every run. They mixed overlapping blocks, sleeps in and out of both kinds of handler, guards, and tied and overdue interrupts, under a host that paused, protected, edited pc and `is_asleep`, and saved and restored. A third began near cycle 2^31, 2^32, 2^56, 2^62 or 2^63.
- README.md's way of not sleeping through a tick missed none, for every three times below 60. Its three examples print what it says.
- A million interrupts for a sleeping program took at most 0.13 s, whether they were in order, reversed, shuffled or tied. Scheduling them one at a time, ahead of a million others, took 0.7 s.
- Each block instruction took at most 5 ms for 16 MiB, even after a restore, among a million ranges of protection, or with half of its table protected.
- Memories of 0, 7, 8 and 9 bytes, a `:wait` in the last eight bytes of 4 GiB, an overlapping move of 4 GiB into a guard, and the extreme numbers of a damaged save all gave the right answers.

### For the owner to decide
README.md or NOTES.md gives each of these rules, so none is counted as a bug. Each could hurt a user. "The idle loop" is `:jump(3)`, `:add_constant(:r9, :r9, 1)`, `:resume`, `:enable_interrupts`, `:wait`, `:jump(-1)`.

1. **An older saver silently wakes a sleeping program.** `Cpu.is_asleep` has a default, so code that rebuilds a `Cpu` from the five older fields still builds. In the idle loop, replace the last jump with `:add_constant(:r8, :r9, 0)` and `:halt`, schedule 1000, and pause at 500. Restored without the flag, it halts at cycle 501 with r8 0. The original halts at 1007 with r8 1. Should the field be required?
2. **An interrupt at `Int.max_value()`, meant as "never", uses up the machine.** With just that one waiting, `run()` of the idle loop gives `:paused` at cycle 2^63 - 1. Later runs give `:paused` and do nothing, even with a new interrupt, so a host that loops while it's paused never ends. This is the open question in NOTES.md. Should running out of cycles have a stop of its own?
3. **A sound save can be refused as damaged.** With an interrupt at 2^62 - 7, the idle loop stops as `:asleep` at cycle 2^62 + 1. It goes on running properly, and saving gives no warning, but restoring fails with `:bad_cycles`. Before `:wait`, a new machine couldn't get there in practice. Should rule 8's limit stay?
4. **A `:wait` loop with interrupts disabled spins once one is due,** as the ticket's rules require. `:wait`, `:jump(-1)` with an interrupt at 10 took 0.8 s for 100 million cycles, and a plain `:jump(0)` took 0.2 s.

## 2027-01-08, a second review, at b3fb32f
**No bug was found.**

### What was tried
- 948,220 single blocks were compared with new byte loops, for all five instructions in both directions. They covered every gap up to 260 bytes, counts at the edges of a row and a page, both ends of the memory, overlapping tables, a protected byte and a pause. All matched in a plain build, with `--no-avx512`, `--min` and `--dev`, in WebAssembly, and in a release of a new project that got the package by `stet add`. A seventeenth of them ran in JavaScript and a hundredth under valgrind, with no error. Sleeps past cycle 2^53 were exact in each. A build for ARM succeeded, but wasn't run.
- A thousand tasks each edited and ran their own copy of one paused machine. They matched restored machines that ran one at a time, and the original didn't change.
- A block of 64 MiB took at most 10 ms, even with 20,000 interrupts, or with guards or a million ranges on its way. A translate whose table was cut into 256 ranges took up to 0.2 s. A block with a count of 2^32 - 1 that ends after five bytes took under a microsecond, even in 1 GiB.
- Memory use stayed flat over 50 million ticks that were scheduled one at a time, and over 10 million ranges that were protected and opened again. With 100,000 interrupts waiting, 3 million more were scheduled between runs in at most 1.4 s, in each of five orders.
- README.md's pager and saver were used as someone who copied them might, which gave the first two cases below.

### For the owner to decide
None of these breaks a rule, and both examples do what README.md says with the input that it gives them. Each could hurt a user.

1. **The example pager can wipe live data when it's given another task.** It's at address 8, which is also where interrupts go, and README.md doesn't warn of that. Put `:enable_interrupts` before its task, and schedule 10. The tick runs the pager, which clears its own code, and the run faults as illegal at cycle 108. It also takes a write to a page whose guard is `:read_only` for a first use. With page 1 full of sevens and guarded that way, one `:store` to 5000 loses all 4096 of them, and the run halts as usual. Should the example say what it assumes?
2. **The example saver silently drops protection if its list of regions is cut short.** In demo/saving.stet, call `truncate(1)` on the save's `regions`. `put_together` accepts it, and the move writes over the read-only bytes and halts at cycle 6001. The original faults at address 6000, at cycle 2000. The example only promises not to panic on a damaged save. Should it also refuse regions that don't cover the memory?
3. **A fault handler that enables interrupts can lose the interrupted task.** Take `:jump(7)`, `:load(:byte, :r5, :r4, 0)`, `:add_constant(:r9, :r9, 1)`, `:resume`, `:guard(:r4, :r4)`, `:enable_interrupts`, `:retry`, `:enable_interrupts`, `:wait`, `:halt`, in 8192 bytes. The host puts 4096 in r4, guards that page as `:no_access`, and makes 32 the fault handler. With one interrupt at 5, it halts at cycle 20. With two at 5, the second overwrites `resume_pc`, and the program loops in its handlers until the run's limit. That follows from the rules. Should README.md say that such a handler has to save `resume_pc` first?
4. **The clock stands still for a host that runs in frames.** With nothing scheduled, the first review's idle loop stays at cycle 3 through `run(1000)`, `run(2000)` and `run(3000)`, as the ticket requires. So a host that stamps a key press with `machine.cycles` loses the idle time. Should README.md tell such a host to keep its own clock?
5. **`:guard` is slow on a page that the host has cut into many ranges.** A loop that shuts and opens one page took 0.08 s for 3 million cycles. With every other byte of that page read-only, it took 4.3 s. Should "Speed" give that cost?
