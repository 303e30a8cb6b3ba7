// The laws about forgiving failures, leaving safe mode and probation.

part of proved

// Takes steps until they run out or the chip resets, starting from a boot. Returns how many ticks
// had passed at the last feed, by its own count.
fn run_timed(edit supervisor: Supervisor, edit chip: Chip, steps: [Step]) -> Int {
  proved require chip.is_running and chip.elapsed == 0 and is_saved(supervisor, chip)
  proved require supervisor.healthy_ticks == 0 and supervisor.awaits_unheard()

  spec at_boot = old supervisor.strikes
  spec may_wait =
    not (old supervisor.roster.timed).is_empty() or steps.any(step => step is :resume(_))

  claim is_saved(supervisor, chip) and supervisor.policy == old supervisor.policy
  claim supervisor.failures == old supervisor.failures and supervisor.blame == old supervisor.blame
  claim chip.window == old chip.window and supervisor.roster.timed == old supervisor.roster.timed
  claim chip.cause == if chip.is_running { old chip.cause } else { :too_late }
  claim is_on_schedule(supervisor, at_boot, result, chip.window, may_wait)

  var ticks = 0
  for step in steps {
    invariant chip.is_running and chip.cause == old chip.cause and is_saved(supervisor, chip)
    invariant is_on_schedule(supervisor, at_boot, ticks - chip.elapsed, chip.window, may_wait)
    invariant may_wait or supervisor.awaits_unheard()

    take_step(edit supervisor, edit chip, step)
    if not chip.is_running { break }
    if step == :tick { ticks += 1 }
  }

  ticks - chip.elapsed
}

// A stretch ends at a feed, so it may run over by up to one window. It may run over by more if it
// has to wait for a task with a deadline, or one that was resumed.
spec fn is_on_schedule(
  supervisor: Supervisor,
  at_boot: Strikes,
  fed: Int,
  window: Window,
  may_wait: Bool,
) -> Bool {
  stretch = Int(supervisor.policy.healthy_stretch)
  limit = supervisor.policy.strike_limit
  healthy = Int(supervisor.healthy_ticks)
  is_unfinished = may_wait or healthy < max(stretch, 1)
  if supervisor.strikes == 0 {
    at_boot == 0 or fed >= if at_boot >= limit and limit > 1 { 2 * stretch } else { stretch }
  } else if supervisor.strikes == at_boot {
    is_unfinished and healthy == if may_wait { min(fed, stretch) } else { fed }
  } else {
    at_boot >= limit
      and supervisor.strikes == limit - 1
      and is_unfinished
      and stretch <= fed - healthy
      and (may_wait or fed - healthy < max(stretch, 1) + window.closes)
  }
}

// After any boot, nothing is forgiven until the timer has been fed for a whole healthy stretch.
// If no task has a deadline or is resumed, that ends safe mode, or else clears the strikes. After
// safe mode, a second stretch clears them.
pub fn healthy_running_forgives(
  edit chip: Chip,
  roster: Roster,
  policy: Policy,
  steps: [Step],
) -> Bool {
  require not roster.essential.is_empty(), policy.healthy_stretch > 0

  claim succeeds and result

  var supervisor = boot(edit chip, roster, policy)
  (mode, strikes, failures) = (supervisor.mode(), supervisor.strikes, supervisor.failures)
  fed = run_timed(edit supervisor, edit chip, steps)
  stretch = Int(policy.healthy_stretch)
  if supervisor.failures != failures { return false }
  if fed < stretch {
    return supervisor.mode() == mode and supervisor.strikes == strikes
  }

  if not roster.timed.is_empty() or steps.any(step => step is :resume(_)) { return true }
  is_cleared = mode == :normal or fed >= 2 * stretch + chip.window.closes
  supervisor.mode() == :normal
    and supervisor.active() == roster.everyone.difference(supervisor.paused)
    and (supervisor.strikes == 0 or not is_cleared)
}

// After a boot in safe mode, one failure before two healthy stretches have passed brings it back.
pub fn one_failure_ends_probation(
  edit chip: Chip,
  roster: Roster,
  policy: Policy,
  steps: [Step],
) -> Bool {
  require not roster.essential.is_empty()

  claim succeeds and result

  var supervisor = boot(edit chip, roster, policy)
  if supervisor.mode() != :safe { return true }
  fed = run_timed(edit supervisor, edit chip, steps)
  if chip.is_running or fed >= 2 * Int(policy.healthy_stretch) { return true }

  boot(edit chip, roster, policy).mode() == :safe
}

// A power cut is no failure. It doesn't end safe mode, or bring back what has been forgiven.
pub fn power_cut_changes_nothing(
  edit chip: Chip,
  roster: Roster,
  policy: Policy,
  steps: [Step],
) -> Bool {
  require not roster.essential.is_empty()

  claim succeeds and result

  var first = boot(edit chip, roster, policy)
  run(edit first, edit chip, steps)
  if not chip.is_running { return true }

  chip.cut_power()
  second = boot(edit chip, roster, policy)
  second.failures == first.failures
    and second.strikes == first.strikes
    and second.mode() == first.mode()
    and second.blame == first.blame
    and not second.found_damage
}

// However long its deadline, nothing is forgiven while a task on duty has never checked in, even
// if it was paused for a time.
pub fn silent_task_is_never_forgiven(
  edit chip: Chip,
  roster: Roster,
  policy: Policy,
  steps: [Step],
  silent: Task,
) -> Bool {
  require not roster.essential.is_empty(), not steps.has(:check_in(silent))

  claim succeeds and result

  var first = boot(edit chip, roster, policy)
  if not first.active().has(silent) { return true }
  for step in steps {
    invariant first.unheard.has(silent)

    (is_on_duty, strikes) = (first.active().has(silent) or first.running.has(silent), first.strikes)
    take_step(edit first, edit chip, step)
    if is_on_duty and first.strikes != strikes { return false }
  }

  true
}
