import ../tests/pair { Pair }

test "the guest's routine for a record runs as it does on the model" (seed: u64) {
  var rng = random.new(seed)
  var code: List<Instruction> = [:jump(i32(1 + handler.size + handle_record.size))]
  code.extend(handler)
  code.extend(handle_record)
  code.extend([:set(:r4, 3 * page), :set(:r5, 6 * page), :set(:r6, 6 * page)])
  code.extend([:set(:r13, 0xffff_ffe0), :enable_interrupts])
  code.extend([:call(:r15, i32(1 + handler.size - code.size)), :jump(-1)])

  var image = assemble(code)
  image.grow_to(10 * page, 0)
  fill_with_text(edit image[table_start..6 * page], edit rng)
  for _ in 0..150 { image[3 * page + rng.below(3 * page)] = '\n' }

  var pair = Pair.new(image), faults = 0
  pair.protect(4 * page, page, :no_access)
  for i in 0..30 { pair.interrupt_at(2000 * i + rng.below(256)) }
  for slice in 1..=6 {
    while pair.run(10_000 * slice) != :paused {
      pair.protect(4 * page, page, :read_write)
      faults += 1
      expect faults == 1
    }
  }

  expect faults == 1 and pair.machine.interrupts_taken == 30
}
