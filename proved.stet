// Claims that compare two runs of the real emulator. Nothing calls these.

import ./laws { hidden_bytes_never_show, look_alike, pause_is_harmless }
import ./machine { Machine }
import ./queue { Cycle }

// Pausing a run and continuing it changes nothing.
pub fn pause_changes_nothing(start: Machine, pause: Cycle, until: Cycle) -> ProofOnly<Bool> {
  require pause <= until
  claim result

  var whole = copy start, paused = copy start
  _ = paused.run(pause)
  (expected, stop) = (whole.run(until), paused.run(until))
  proof pause_is_harmless(start.processor(), pause, until)
  proof_only(stop == expected and paused.processor() == whole.processor())
}

// Two machines that only differ in bytes with no access stop alike, and still only differ there.
pub fn no_run_reads_a_hidden_byte(edit a: Machine, edit b: Machine, until: Cycle) -> Bool {
  claim if look_alike((old a).processor(), (old b).processor()) {
    result and look_alike(a.processor(), b.processor())
  } by {
    hidden_bytes_never_show((old a).processor(), (old b).processor(), until)
  }

  a.run(until) == b.run(until)
}
