// The laws about whole runs of the incubator.

part of proved

// Whatever hangs and when, the incubator is after every tick just as one that never takes the short
// path, and resets on the same ticks.
pub fn short_path_changes_nothing(faults: [Fault?]) -> Bool {
  claim result

  var usual = Incubator(), full = Incubator()
  for fault in faults {
    invariant usual.is_like(full)

    if not incubator.tick_both(edit usual, edit full, fault) { return false }
  }

  true
}
