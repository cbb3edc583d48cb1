# blockcore
blockcore is a Stet package that emulates an invented 32-bit processor. It's for a job that emulators often get wrong: one instruction that works through a megabyte, and has to stop halfway.

The processor's block instructions move, pad, compare, search and translate bytes in either direction. One can stop partway, for an interrupt or at protected memory, and continue from three ordinary registers. A program can also guard its pages, handle its own faults and sleep until its next interrupt.

You give the package a program's bytes and the times of its interrupts, and it returns the final state and the cycle count. It does the work with bulk slice operations, and its results are proved to be those of handling one byte at a time. See [What's proved](#whats-proved) and [What's only tested](#whats-only-tested).

## Running a program
In your own project, add the package with `stet add PATH/TO/THIS/FOLDER local/blockcore`. Then put this in src/main.stet, and run it with `stet run src/main.stet`. It moves 3000 bytes with one instruction, which is interrupted at cycle 205. It's also demo/first.stet.

```stet
import local/blockcore { assemble, move }

fn main() {
  program = assemble([
    :jump(3),
    :add_constant(:r9, :r3, 0),  // The handler, at address 8, notes how many bytes are left.
    :resume,
    :enable_interrupts,
    :set(:r1, 5000),
    :set(:r2, 1000),
    :set(:r3, 3000),
    move(to: :r1, from: :r2, count: :r3),
    :halt,
  ])

  outcome = blockcore.run(program, interrupt_times: [205], memory_size: 8192, until: 1_000_000)
  machine = outcome.machine

  // Prints "halted after 6012 cycles, interrupted with 2900 bytes left".
  Console.print(
    "{outcome.stop} after {machine.cycles} cycles, interrupted with {machine.cpu.get(:r9)} bytes left"
  )
}
```

## Controlling a machine
To load data, protect memory or run a little at a time, make a `Machine`. This page uses these words:
- The **host** is your code, and the **program** is what the emulated processor runs.
- The host gives each byte a **protection**, which is `:no_access`, `:read_only` or `:read_write`. A **region** is a longest range of bytes that have one protection.
- Each page of 4096 bytes also has a **guard**, with the same three values, which the program can set too. The program may use a byte only if both its protection and its guard allow that.
- A **fault** is a step that can't be taken, such as a write to a read-only byte.
- The **interrupt handler** is the program's code at address 8, where each interrupt goes. A program may also name a **fault handler**, to deal with faults that would otherwise stop the run.

| Call | What it does |
|-|-|
| `Machine.new(program, memory_size)` | Loads a program at address 0 of a zeroed memory of up to 4 GiB. |
| `Machine.restore(cpu, memory, cycles, interrupts_taken, waiting_times)` | Makes a machine that goes on from where another stopped. |
| `interrupt_at(time)` | Schedules an interrupt, in cycles since the machine started. |
| `waiting_times()` | Lists the times of the interrupts that haven't been taken, earliest first, with any that are repeated or overdue. |
| `run(until)` | Returns `:halted`, `:faulted(fault)` for a fault that the program can't handle, `:asleep` if it sleeps with no interrupt waiting, or `:paused` once that cycle is reached. Call it again to go on. Without `until`, a program that loops forever never returns. |
| `cpu`, `cycles`, `interrupts_taken` | Hold the state. You can edit `cpu` between runs, and a copy of a Machine is a snapshot. |
| `cpu.fault` | Holds the fault `handler`'s address, `is_handling`, and what was noted on entering that handler: the fault `pc`, the `cause`, the fault `address` and the saved flag `interrupts_were_enabled`. |
| `cpu.is_asleep` | Says whether the processor has run a `:wait` and has yet to wake. |
| `memory.protect(address, size, access)` | Makes any range of bytes `:no_access`, `:read_only` or `:read_write`. That's the host's protection, which no program can change. |
| `memory.region_at(address)` | Returns the `start`, `end` and `access` of the region that an address is in, whatever the guards. |
| `memory.set_guard(address, access)`, `memory.guard_at(address)` | Set or read the guard of the page that an address is in. Past the memory's end, setting fails and reading gives `:no_access`. |
| `memory.first_refused(address, size, use)` | Returns the first of some bytes that the protection or a guard refuses, if there is one. |
| `memory.write(address, data)`, `memory.bytes()` | Write, read or edit memory, whatever its protection and guards. |

demo/main.stet uses a machine to follow a megabyte through three interrupts and a fault. Build it with `stet build demo/main.stet -o tmp/demo`.

## The processor
It has registers r0 to r15, `pc`, `resume_pc`, a flag that enables interrupts, another that says it's asleep, and the six parts of `cpu.fault`. All start at 0, so interrupts start disabled. Arithmetic and addresses wrap at 2^32, comparisons are unsigned, and words are stored lowest byte first.

An instruction is 8 bytes: an opcode, register numbers a, b and c, and a 32-bit constant k. It's illegal if the opcode is unknown or any of a, b and c is above 15. Otherwise unused fields are ignored. A jump's k is signed, and counts instructions from the jump itself.

| Opcode (hex) | Instruction | What it does | Cycles |
|-|-|-|-|
| 01 | `:halt` | Stops, with pc still here | 0 |
| 02, 03 | `:enable_interrupts`, `:disable_interrupts` | Sets or clears the flag | 1 |
| 04 | `:resume` | Jumps to `resume_pc`, and enables interrupts | 1 |
| 05 | `:swap_resume(a)` | Swaps a with `resume_pc`, to switch tasks | 1 |
| 06 | `:on_fault(a)` | Makes the address in a the fault handler. 0 means none | 1 |
| 07 | `:retry` | Jumps to the fault pc, sets the interrupt flag to the saved one, and ends handling | 1 |
| 08 | `:set(a, k)` | a = k | 1 |
| 09 | `:add_constant(a, b, k)` | a = b + k | 1 |
| 0A | `:fault_info(a, b)` | Puts the cause in a, and then the fault address in b | 1 |
| 0B | `:swap_fault(a)` | Swaps a with the fault pc | 1 |
| 0C | `:guard(a, b)` | Guards the page that holds the address in a, from the next fetch on. In b, 0 is no access, 1 read-only, and anything else read-write. An address past the memory's end faults as a write there | 1 |
| 0D | `:wait` | Goes on to the next instruction, and then sleeps until an interrupt's time has come | 1 |
| 10 to 16 | `:compute(operator, a, b, c)` | a = b `:add`, `:subtract`, `:bit_and`, `:bit_or`, `:bit_xor`, `:shift_left` or `:shift_right` c. A shift uses c's lowest 5 bits | 1 |
| 20, 21 | `:load(width, a, b, k)` | Reads a from the `:byte` or `:word` at b + k | 2 |
| 22, 23 | `:store(width, a, b, k)` | Writes a there | 2 |
| 30 | `:jump(k)` | Jumps | 1 |
| 31 | `:call(a, k)` | Puts the next address in a, and jumps | 1 |
| 32 | `:jump_to(a)` | Jumps to the address in a | 1 |
| 34 to 37 | `:branch(condition, a, b, k)` | Jumps if a is `:equal`, `:not_equal`, `:below` or `:not_below` b | 1 |

### Block instructions
In each, a is a pointer and c is a count, and the three registers have to differ. The even opcode goes `:forward`, and the odd one `:backward`, which you pass as a fourth argument. A pointer always holds the address of the next byte to handle, so going backward it starts at the block's last byte.

| Opcode (hex) | Instruction | What one step does, in order | Cycles |
|-|-|-|-|
| 40, 41 | `move(a, b, c)` | Reads the byte at b, and writes it at a | 2 |
| 42, 43 | `pad(a, b, c)` | Writes b's lowest byte at a | 1 |
| 44, 45 | `compare(a, b, c)` | Reads the bytes at a and b, and finishes if they differ | 2 |
| 46, 47 | `search(a, b, c)` | Reads the byte at a, and finishes if it's b's lowest byte | 1 |
| 48, 49 | `translate(a, b, c)` | Reads the byte x at a, reads the one at b + x, and writes that at a | 3 |

If c is 0, the step takes 1 cycle, uses no memory and finishes. A step that finishes goes on to the next instruction and changes no register, so c isn't 0 exactly when a compare or a search found its byte. Any other step moves a by one (and b too, in a move or a compare), takes 1 from c and leaves pc alone. The instruction is then fetched again. That order defines every overlap, whether it's with the source, the table or the instruction itself.

### Interrupts and faults
Before each step, if interrupts are enabled and one's time has come, the processor saves pc in `resume_pc`, disables interrupts and jumps to address 8, which takes 4 cycles. Interrupts that can't be taken yet wait in a queue, and are never merged. An interrupt handler has to put back any registers that it uses.

A step that faults changes nothing and takes no cycles, so you can mend the cause and run again. The fault is `:illegal_instruction`, `:misaligned(address)` for a word or an instruction that isn't at a multiple of its size, or `:protected(use, address)` with the first byte that couldn't be fetched, read or written. Addresses past the end of the memory are protected.

### Sleeping
After a `:wait` the processor fetches nothing, and the cycle count goes on to the earliest waiting time, unless it has reached that already. Waking takes no cycles. If interrupts are enabled, the interrupt is then taken as usual, so `:resume` returns to the instruction after the `:wait`. If they're disabled, it still wakes the processor, but stays waiting, and the program goes on. It works the same in either kind of handler.

An interrupt that's due before the `:wait` begins comes first, as with any instruction, and the `:wait` then sleeps until the next one. So to be sure of not sleeping through a tick, disable interrupts, look for work, `:wait` if there's none, and then enable them.

If no interrupt is waiting, the run returns `:asleep` with no more cycles counted. Running again gives the same, until you schedule one. A sleep that reaches `until` pauses at just that cycle, and the next run goes on with it, so a save has to keep `cpu.is_asleep`.

**The cycle count stands still in a sleep with nothing scheduled,** whatever `until` is. So a host that runs in frames should stamp an event, such as a key press, with its own clock and not with `machine.cycles`, or the idle time is lost.

A sleep can take the cycle count as far as its largest value, 2^63 - 1. An instruction, an interrupt or an entry to the fault handler whose cycles would go past that is never begun. The count just goes on to `until`, or without one to that last cycle, and the run pauses.

**There's no interrupt time that means "never",** not even `Int.max_value()`, since a sleep goes straight there. For "never", schedule nothing. A machine at the last cycle only ever pauses, whatever you schedule, so a host that loops while it's `:paused` would never end.

### Guards and fault handlers
Each 4096-byte page, including a short last one, has a guard, which starts as `:read_write`. A program may use a byte only if both the guard and the host's protection allow it. Setting either leaves the other alone.

A fault stops the run if there's no fault handler, if one is already being handled, or if the byte that it names is in the memory and only the host's protection refuses it. Any other fault enters the handler, in one step of 4 cycles. That saves pc as the fault pc, saves the interrupt flag, disables interrupts, notes the cause and the fault address, begins handling, and jumps. The causes are 1 fetch, 2 read, 3 write, 4 misaligned and 5 illegal. The address is the one that the host would be told, or pc for an illegal instruction.

The registers, the memory and `resume_pc` stay as they were, so an interrupt handler can fault too. An interrupt that's due still comes first. Handling lasts until `:retry`, even if the handler enables interrupts. Every instruction works in or out of a handler.

**A fault handler that enables interrupts has to keep `resume_pc`,** since if the fault came in an interrupt handler, the next interrupt would overwrite the only way back to the task. Before enabling them, `:swap_resume` it into a register that the interrupt handler leaves alone, and before `:retry`, disable them and then swap it back.

## Saving and restoring
A machine has five parts: its cpu with the fault state and `is_asleep`, its memory with the protection and the guards, its cycle count, its count of interrupts taken, and its waiting times. You can read them wherever it stopped, and `Machine.restore` puts them together again, with the times in any order. That takes no cycles and no interrupt. Interrupt times and `until` still count from the original machine's start. A `Cpu` that's made without `fault` has no handler, one without `is_asleep` is awake, and a new `Memory` has every page open.

The file's format is up to you. [A saver](#a-saver), below, shows how to take a machine apart and put it together.

A save may be damaged, so `Machine.restore` takes any numbers, and fails with a `RestoreError` for the first of these that applies. It accepts everything else, even a pc that will fault.

| Error | When |
|-|-|
| `:bad_cycles(count)` | The cycle count is negative or above 2^62. A machine can run or sleep past 2^62, but can't be restored from there. |
| `:bad_interrupts_taken(count)` | The count of interrupts taken is negative, or four times it is more than the cycle count. |
| `:bad_waiting_time(time)` | A waiting time is negative. |

## What's proved
These promises matter most, and they hold for every program:
- **A run gives exactly the registers, memory and cycles of handling one byte at a time,** however its blocks overlap and whenever its interrupts come.
- **A fault leaves a block's pointers at the first byte that couldn't be handled,** with the remaining count exact.
- **A program can't get past the host's protection,** to change a byte or to learn its value.
- **No interrupt is lost, and pausing a run changes nothing.**
- **No program can make a run panic,** or take it more than 3 cycles past its limit.

The rest of this section says just what's proved, and on what terms.

definition.stet gives the processor above one step and one byte at a time. **Every run ends just as that definition's does,** with the same halt, pause, fault or sleep, and the same registers, fault state, memory, guards, cycles and interrupts taken and waiting. That's for any program, protection, guards, interrupt times and limit, whatever the host did between runs, in both the tight loop and the general step. So:
- A move gives the bytes of the byte-by-byte order, in either direction and at every overlap. A translate gives each byte its entry, and a compare or a search ends at the nearest byte that it's looking for. That includes a block that overwrites its own table or instruction.
- A fault names the first byte that's refused, and leaves the pointers, the count and the memory as the steps before it did. It enters the handler or stops the run as is said above.
- An interrupt is taken before the first step that would begin at or after its time with interrupts enabled, in whatever order the times were given.
- The instruction that runs is the one that its bytes decode to, and each that `assemble` writes decodes to itself. The illegal ones are just those that are named above.

The emulator would share a mistake in the definition, so these are proved too, mostly in laws.stet:
- A run never changes the host's protection, or a byte whose protection isn't `:read_write`. Nothing that it does depends on the value of a byte whose protection is `:no_access`.
- No step changes a byte whose guard isn't `:read_write` at the time, or depends on one whose guard is `:no_access`. Only a `:guard` of a page changes its guard.
- A `:protected` fault that stops a run never names a byte that's allowed for that use.
- Every interrupt is either counted as taken or still waiting, and none is taken early, however many faults are handled.
- Pausing a run at any cycle, even in a fault handler or a sleep, and continuing it changes nothing.
- A block's pointers move by just as many bytes as its count goes down, and no other register changes.

Of a handler that ends with the registers, `resume_pc` and the fault state as it found them, and with interrupts still disabled:
- After `:resume`, a block takes the very step that the interrupt held up, if the memory and the guards are as they were too.
- After `:retry`, a block tries the step that faulted again, with the memory and the guards as the handler left them. That holds inside an interrupt handler too.

Of sleeping:
- While the processor sleeps until a waiting interrupt's time, nothing changes but its cycle count.
- Once an interrupt's time has come, the processor goes on just as if it were awake. So waking takes no cycles, changes no register, byte or guard, and uses up no interrupt.
- If a run returns `:asleep`, the processor is asleep and no interrupt is waiting.
- No step but a `:wait` puts the processor to sleep.

Of saving and restoring:
- `waiting_times` gives each interrupt that's waiting, as often as it's waiting, earliest first.
- `Machine.restore` never panics, whatever the numbers. It refuses just what's in the table of errors, and names the first part that's wrong. Otherwise the machine has just the parts that were given, so no waiting interrupt is lost, repeated or moved. All that's proved of a run holds for it too.
- Up to cycle 2^62, any machine's parts are accepted, with the times in any order. The restored machine then runs just as the original does.
- A memory that's built from another's `bytes`, `region_at` and `guard_at`, by `write`, `protect` and `set_guard`, has the same bytes, protection and guards.
- No save can make the example saver's `put_together` panic. If it accepts one, each byte's protection and each page's guard is one that an entry of that save gives it.

And around a run:
- `move`, `pad`, `compare`, `search` and `translate` give the opcodes and fields in the table above.
- `protect` gives just its own bytes their protection, `set_guard` gives just its own page its guard, and `write` changes just its own bytes. Each fails only if it goes past the end, and then changes nothing. The regions always match the calls of `protect`, whatever the guards.
- `memory.first_refused` finds the nearest byte that the protection or a guard refuses, even where the addresses wrap.
- A run always ends, though without `until` that may take 2^63 cycles. It never pauses early, and never takes the cycle count more than 3 past its limit.
- No program can make a run panic, index out of range or overflow, even at the last cycle. A caller that passes an argument outside its type, or one register twice to `move` and the like, gets a panic.

The proofs are about calls that return, so they say nothing of one that panics in that way or runs out of memory. They take Stet's compiler and standard library to be right.

## What's only tested
- That the definition, and the opcodes and fields that `decode` gives it, are what this page says. That includes what `:wait` itself does, and that a sleep with no interrupt waiting stops the run at once. Worked examples check the emulator, and so does a separate model that reads the bytes for itself (tests/model.tests). Random programs are compared with that, under a host that interrupts, pauses, adds and removes protection, and edits the memory and the registers. So are programs that sleep, programs that guard pages and handle their faults, and instructions with a protected or guarded byte at each edge of what they use.
- That a whole block's result survives a handler that saves registers in memory, one that switches tasks, or a pager.
- That the example pager never clears the first page, or any page twice, whenever interrupts come. Random tasks are compared with a model of what they should find (demo/pager.tests).
- That the example saver carries every part through plain numbers and back. Random programs are also restored that way before each run, and compared with the model.
- That it refuses as damaged memory just the saves that [A saver](#a-saver) describes. Saves with random damage are checked against a plain version of that rule (demo/saving.tests).
- That the tight loop does the usual work itself (machine.tests). Nothing is proved about speed.

The largest sizes are tested in optimized builds:
- checks/largest.stet runs each block instruction around a full 4 GiB memory.
- checks/protection.stet checks that `protect` stays quick with a million ranges.
- checks/paging.stet pages in 1 GiB and 4 GiB.
- checks/saving.stet reads and restores a million waiting interrupts.
- checks/sleeping.stet times a million sleeps.
- test/records.sh checks the final state of bench/records.stet, with and without AVX-512.

## Speed
Nearly everything runs in one tight loop (sprint.stet), which handles blocks in rows of 64 bytes (rows.stet). It leaves the awkward steps to a general one (machine.stet, blocks.stet and bulk.stet): those that might fault, the five instructions for guards and faults, `:wait`, and blocks that reach an end of the memory, their own table or their own instruction.

These times are from one core of a shared Xeon with AVX-512, and vary by half from run to run. bench/records.stet is a whole emulator's load, with 8 million text records, 40,000 long blocks, 25 million interrupts and 8,000 faults. It takes 2 s, or about 5 s without AVX-512. The rest are from bench/main.stet, for 1 MiB.

| Work | Time |
|-|-|
| Any block instruction, in either direction, overlapping or not | 10 to 60 µs |
| Translate without AVX-512 | about 280 µs |
| Translate with part of its table protected | about 380 µs |
| A move that's interrupted 10,000 times | 0.14 ms |
| Moves of 16 bytes each | 0.7 ms, or three times that if their 4 KiB pages have protected bytes |
| A copy loop of ordinary instructions | 5 ms |

A call of `run` costs 20 to 30 ns. A sleep of any length costs 25 to 50 ns, with the interrupt that ends it (checks/sleeping.stet). Protecting a page or less takes about a microsecond, even among a million ranges and in any order. Besides the memory and the waiting interrupts, a machine keeps one byte for each 4 KiB page, another for each up to the last that's been guarded, and about 32 to 64 bytes for each range of one protection. A program pages in 1 GiB, with 262,143 faults, in under a second (checks/paging.stet). `first_refused` looks at each page up to the last that's been guarded, which takes about 2 ms for 4 GiB.

`:guard` is slow on a page that the host's protection cuts into many ranges, since opening it may look at each. A loop that shuts and opens one page took 0.09 s for 3 million cycles, and 5.3 s with every other byte of that page read-only.

## Two longer examples

### A pager
This one, which is also demo/pager.stet, clears each page when it's first used. The move faults five times, and goes on each time from where it was. An interrupt just returns to the task.

It clears a page once at most, and never the first. On a fault in the first page, or in one that it has already cleared, it gives up and halts, as it does for a bad pointer, and leaves that page's data and guard alone. `cpu.fault.is_handling` is then true, which tells its halt from the task's own.

```stet
import local/blockcore { Instruction, Machine, assemble, move, pad }

// The task leaves it r10 and up, so it has no registers to put back. Both keep 0 in r0.
// r14 has a bit for each page that's been cleared, and r15 counts them.
const pager: List<Instruction> = [
  :fault_info(:r10, :r11),
  :set(:r12, 4),
  :branch(:not_below, :r10, :r12, 17),  // Give up on a misaligned or illegal instruction,
  :set(:r12, 65_536),
  :branch(:not_below, :r11, :r12, 15),  // on a pointer past the end of the memory,
  :set(:r12, 12),
  :compute(:shift_right, :r10, :r11, :r12),
  :branch(:equal, :r10, :r0, 12),  // on the first page,
  :set(:r13, 1),
  :compute(:shift_left, :r13, :r13, :r10),
  :compute(:bit_and, :r11, :r13, :r14),
  :branch(:not_equal, :r11, :r0, 8),    // or on one that's been cleared already.
  :compute(:bit_or, :r14, :r14, :r13),  // Otherwise mark the page,
  :compute(:shift_left, :r11, :r10, :r12),
  :set(:r12, 4096),
  :guard(:r11, :r12),                      // open it, since anything above 1 is read-write,
  pad(to: :r11, value: :r0, count: :r12),  // clear it,
  :add_constant(:r15, :r15, 1),            // and count it.
  :retry,
  :halt,
]

const task: List<Instruction> = [
  :set(:r1, 16),
  :on_fault(:r1),
  :set(:r1, 61_440),
  :guard(:r1, :r0),  // Shut every page but the first.
  :add_constant(:r1, :r1, -4096),
  :branch(:not_equal, :r1, :r0, -2),
  :set(:r1, 30_000),
  :set(:r2, 8000),
  :set(:r3, 5000),
  move(to: :r1, from: :r2, count: :r3),
  :halt,
]

fn with_pager(instructions: [Instruction]) -> Machine {
  // An interrupt goes to address 8, where it just returns. The pager follows, at 16.
  program =
    assemble([:jump(i32(2 + pager.size)), :resume]) + assemble(pager) + assemble(instructions)
  var machine = Machine.new(program, 65_536)
  machine.memory.bytes()[4096..].fill(0xff)  // What an earlier program left behind.
  machine
}

fn main() {
  var machine = with_pager(task)
  stop = machine.run()

  // Prints "halted after paging in 5 pages, with 20480 bytes cleared".
  cleared = machine.memory.bytes()[4096..].count(byte => byte == 0)
  Console.print(
    "{stop} after paging in {machine.cpu.get(:r15)} pages, with {cleared} bytes cleared"
  )
}
```

Apart from the first page and those that it has cleared, it can't know what pages hold, so **it takes them as unused, even if the host loaded or guarded them,** or the task filled them while they were open. The first fault in one wipes it. It also assumes that:
- The memory has 65,536 bytes, and the host protects none of them. If you change that size, keep to whole pages, and to the 32 that r14 has bits for.
- The whole program fits in the first page, and the task never shuts that page. The pager couldn't be fetched then, so the run would stop with that fault.
- r0, r14 and r15 start at 0, and the task changes neither r0 nor r10 and up. A fault may change any of r10 to r15.
- The task makes address 16 its fault handler before it uses a shut page, and never writes over the pager or the `:resume` at address 8, or jumps to them.

### A saver
This one, which is also demo/saving.stet, turns a machine into plain numbers and bytes, and back.

```stet
must only panic explicitly

import local/blockcore { Access, Cpu, FaultState, Machine, Memory, MemorySize, assemble, move, page_size }

// Plain numbers and bytes, to write in any format.
pub data Save {
  registers: [u32; 16],
  pc: u32,
  resume_pc: u32,
  interrupts_enabled: Bool,
  fault: FaultState,  // Four numbers and two flags.
  is_asleep: Bool,
  bytes: List<u8>,
  regions: List<(Int, Int, Int)>,  // Each has an address, a size and an access.
  guards: List<(Int, Int)>,        // Each has a page's address and an access.
  cycles: Int,
  interrupts_taken: Int,
  waiting_times: List<Int>,
}

pub data DamagedMemory {}

pub fn take_apart(machine: Machine) -> Save {
  // The address is an Int, since the last region may end at 2^32.
  var regions = List<(Int, Int, Int)>(), address = 0
  while address < machine.memory.bytes().size {
    region = machine.memory.region_at(u32(address))
    regions.push((address, region.end - address, Int(region.access)))
    address = region.end
  }

  var guards = List<(Int, Int)>()
  for page in 0..machine.memory.bytes().size by page_size {
    guards.push((page, Int(machine.memory.guard_at(u32(page)))))
  }

  Save {
    registers: machine.cpu.registers,
    pc: machine.cpu.pc,
    resume_pc: machine.cpu.resume_pc,
    interrupts_enabled: machine.cpu.interrupts_enabled,
    fault: machine.cpu.fault,
    is_asleep: machine.cpu.is_asleep,
    bytes: machine.memory.bytes(),
    regions,
    guards,
    cycles: machine.cycles,
    interrupts_taken: machine.interrupts_taken,
    waiting_times: machine.waiting_times(),
  }
}

// A save may be damaged. Whatever its lists left out would come back open, so both have to cover
// the whole memory, once and in order.
pub fn put_together(save: Save) -> Machine {
  claim never panics

  // It makes up no byte's protection, and no page's guard.
  claim if succeeds {
    every at, access in result.memory.protection() { save.gives_byte(at, access) }
  }

  claim if succeeds {
    every page, guard in result.memory.guards() { save.gives_page(page, guard) }
  }

  memory_size = MemorySize.of(save.bytes.size) else fail DamagedMemory {}
  var memory = Memory.new(memory_size), end = 0
  memory.write(0, save.bytes)
  for (address, size, access) in save.regions {
    invariant every at in 0..end { save.gives_byte(at, memory.protection()[at]) }

    if address != end or size < 1 or size > memory_size - end { fail DamagedMemory {} }
    memory.protect(u32(address), size, Access.all.get(access) else fail DamagedMemory {})
    end += size
  }

  if end != memory_size { fail DamagedMemory {} }
  if save.guards.size != memory_size.ceil_div(page_size) { fail DamagedMemory {} }
  for page, (address, guard) in save.guards {
    invariant every done in 0..page { save.gives_page(done, memory.guards()[done]) }

    if address != page * page_size { fail DamagedMemory {} }
    memory.set_guard(u32(address), Access.all.get(guard) else fail DamagedMemory {})
  }

  Save { registers, pc, resume_pc, interrupts_enabled, fault, is_asleep, .. } = save
  cpu = Cpu { registers, pc, resume_pc, interrupts_enabled, fault, is_asleep }
  Machine.restore(cpu, memory, save.cycles, save.interrupts_taken, save.waiting_times)
}

spec fn Save.gives_byte(self, at: Int, access: Access) -> Bool {
  @regions.any(((address, size, code)) => address <= at < address + size and code == Int(access))
}

spec fn Save.gives_page(self, page: Int, guard: Access) -> Bool {
  @guards.any(((address, code)) => address == page * page_size and code == Int(guard))
}

fn main() {
  var machine = Machine.new(assemble([move(to: :r1, from: :r2, count: :r3), :halt]), 8192)
  machine.cpu.registers[1..4].copy_from([5000, 1000, 3000])
  machine.memory.protect(6000, 100, :read_only)
  machine.interrupt_at(9000)
  _ = machine.run(until: 500)  // This pauses 250 bytes into the move.

  var restored = put_together(take_apart(machine))
  :faulted(fault) = restored.run() else panic("the protection was lost")

  // Prints "cycle 2000: can't write the byte at 0x00001770, with [9000] waiting".
  Console.print("cycle {restored.cycles}: {fault}, with {restored.waiting_times()} waiting")
}
```

The example refuses a save as `DamagedMemory` unless both of its lists are whole. The regions have to begin at 0, each hold at least one byte and begin where the last ended, and end just at the memory's end. The guards have to give each page's first address once, in order. An entry past the memory's end, or with an unknown access, gets the same refusal. **Damage that leaves a well-formed save, such as a changed byte or a missing waiting time, isn't noticed.** To catch that, give your file a checksum.

## The files
To check a change, run `stet prove --thorough`, and then `stet test --thorough --scripts`.

These files are the emulator:
- blockcore.stet has all that an importer can use.
- machine.stet has the run loop and the general step. Its parts are sprint.stet, the tight loop, and last_cycles.stet, for when the cycle count is about to run out.
- blocks.stet and bulk.stet run blocks for the general step, and rows.stet runs them for the tight loop.
- memory.stet keeps the bytes and the guards, regions.stet keeps the host's protection, and access.stet says what each access allows.
- instructions.stet encodes and decodes instructions, and queue.stet keeps the waiting interrupts. cpu.stet and fault.stet declare the processor's state and its faults.

These are only for the proofs, and no run uses them:
- definition.stet defines the processor, one step and one byte at a time. The emulator is proved to match it.
- laws.stet proves that the definition itself does no harm, such as losing an interrupt.
- proved.stet has claims about several calls of the real emulator, such as pausing a run and then continuing it.
- effects.stet says what many steps of a block do to the bytes, all at once. The code for blocks is proved to do that.
- plain.stet has a move as two plain loops, which bulk.stet is proved to match.
- proofs/ has the reasoning that links the emulator to the definition, and makes no promise of its own. `stet prove` saves its longer searches in proofs/found/.

The rest are tests and examples:
- A .tests file beside a module tests just that module. tests/ tests the package as an importer sees it, by worked examples and random programs.
- checks/ has programs that fail if the largest sizes give a wrong answer or take too long. To run one, give its name, as in `checks/run.sh paging`.
- bench/ has benchmarks, which only report.
- demo/ has the examples.
- test/ has the scripts that `stet test --scripts` runs. They run the checks, compare a benchmark's final state with a known one, and compare this page's examples with demo/.
