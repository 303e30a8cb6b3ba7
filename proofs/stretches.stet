// Follows the healthy stretches through a run, for the laws about safe mode.

part of proved

// Takes steps until they run out or the chip resets, starting from a boot. Returns how many ticks
// had passed at the last feed, by its own count.
fn run_counting_fed_ticks(edit supervisor: Supervisor, edit chip: Chip, steps: [Step]) -> Int {
  proved require chip.is_running and chip.elapsed == 0 and is_saved(supervisor, chip)
  proved require supervisor.healthy_ticks == 0 and supervisor.awaits_unheard()

  spec at_boot = old supervisor.strikes
  spec may_wait =
    not (old supervisor.roster.timed).is_empty() or steps.any(step => step is :resume(_))

  claim is_saved(supervisor, chip) and supervisor.policy == old supervisor.policy
  claim supervisor.failures == old supervisor.failures and supervisor.blame == old supervisor.blame
  claim chip.window == old chip.window and supervisor.roster.timed == old supervisor.roster.timed
  claim chip.cause == if chip.is_running { old chip.cause } else { :too_late }
  claim is_on_schedule(supervisor, at_boot, result, chip.window, may_wait)

  var ticks = 0
  for step in steps {
    invariant is_on_schedule(supervisor, at_boot, ticks - chip.elapsed, chip.window, may_wait)
    invariant may_wait or supervisor.awaits_unheard()

    take_step(edit supervisor, edit chip, step)
    if not chip.is_running { break }
    if step == :tick { ticks += 1 }
  }

  ticks - chip.elapsed
}

// A stretch ends at a feed, so it may run over by up to one window. It may run over by more if it
// has to wait for a task with a deadline, or one that was resumed.
spec fn is_on_schedule(
  supervisor: Supervisor,
  at_boot: Strikes,
  fed: Int,
  window: Window,
  may_wait: Bool,
) -> Bool {
  stretch = Int(supervisor.policy.healthy_stretch)
  limit = supervisor.policy.strike_limit
  healthy = Int(supervisor.healthy_ticks)
  is_unfinished = may_wait or healthy < max(stretch, 1)
  if supervisor.strikes == 0 {
    at_boot == 0 or fed >= if at_boot >= limit and limit > 1 { 2 * stretch } else { stretch }
  } else if supervisor.strikes == at_boot {
    is_unfinished and healthy == if may_wait { min(fed, stretch) } else { fed }
  } else {
    at_boot >= limit
      and supervisor.strikes == limit - 1
      and is_unfinished
      and stretch <= fed - healthy
      and (may_wait or fed - healthy < max(stretch, 1) + window.closes)
  }
}
