// The laws that the supervisor does no harm to healthy firmware, and costs it little.

part of proved

// Whenever it's polled, the supervisor never feeds too early, and so never resets the chip itself.
pub fn poll_is_harmless(edit supervisor: Supervisor, edit chip: Chip) {
  claim chip.is_running == old chip.is_running and chip.cause == old chip.cause

  take_step(edit supervisor, edit chip, :poll)
}

// Tasks that keep to time never cause a reset. If the supervisor is polled before each tick and the
// chip resets, then some task is still awaited, and any such task has been silent for longer than
// the window. This follows any one task that has no deadline, and returns the length of its
// silence. That includes the time that the boot took, but not the time for which it rested.
pub fn timely_tasks_cause_no_reset(
  edit supervisor: Supervisor,
  edit chip: Chip,
  steps: [Step],
  followed: Task,
) -> Int {
  require chip.is_running

  spec is_untimed = not (old supervisor.roster.timed).has(followed)

  // A window that closes at 0 resets the chip at the first tick, however it's fed.
  spec is_hopeless = old chip.window.closes == 0

  claim if not chip.is_running and not is_hopeless { not supervisor.waiting.is_empty() }
  claim if not chip.is_running and is_untimed and supervisor.waiting.has(followed) {
    result > chip.window.closes
  }

  var silence = Int(chip.elapsed)
  for step in steps {
    invariant chip.is_running and silence >= 0
    invariant if is_untimed and supervisor.waiting.has(followed) { silence >= chip.elapsed }

    prove if supervisor.waiting.has(followed) { supervisor.on_duty().has(followed) }
    if step == :check_in(followed) or not supervisor.on_duty().has(followed) { silence = 0 }
    if step == :tick {
      take_step(edit supervisor, edit chip, :poll)
      silence += 1
    }

    take_step(edit supervisor, edit chip, step)
    if not chip.is_running { break }
  }

  silence
}

// The cost of a store is the board's, so these are claimed on the simulated one.
pub fn steps_are_cheap(edit supervisor: Supervisor, edit chip: Chip, step: Step) {
  claim never allocates
  claim terminates

  take_step(edit supervisor, edit chip, step)
}
