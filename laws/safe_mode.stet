// The laws about forgiving failures, leaving safe mode and probation.

part of proved

// After any boot, nothing is forgiven until the timer has been fed for a whole healthy stretch.
// If no task has a deadline or is resumed, that ends safe mode, or else clears the strikes. After
// safe mode, a second stretch clears them.
pub fn healthy_running_forgives(
  edit chip: Chip,
  roster: Roster,
  policy: Policy,
  steps: [Step],
) -> Bool {
  require not roster.essential.is_empty(), policy.healthy_stretch > 0

  claim succeeds and result

  var supervisor = boot(edit chip, roster, policy)
  (mode, strikes, failures) = (supervisor.mode(), supervisor.strikes, supervisor.failures)
  fed = run_counting_fed_ticks(edit supervisor, edit chip, steps)
  stretch = Int(policy.healthy_stretch)
  if supervisor.failures != failures { return false }
  if fed < stretch {
    return supervisor.mode() == mode and supervisor.strikes == strikes
  }

  if not roster.timed.is_empty() or steps.any(step => step is :resume(_)) { return true }
  is_cleared = mode == :normal or fed >= 2 * stretch + chip.window.closes
  supervisor.mode() == :normal
    and supervisor.active() == roster.everyone.difference(supervisor.paused)
    and (supervisor.strikes == 0 or not is_cleared)
}

// After a boot in safe mode, one failure before two healthy stretches have passed brings it back.
pub fn one_failure_ends_probation(
  edit chip: Chip,
  roster: Roster,
  policy: Policy,
  steps: [Step],
) -> Bool {
  require not roster.essential.is_empty()

  claim succeeds and result

  var supervisor = boot(edit chip, roster, policy)
  if supervisor.mode() != :safe { return true }
  fed = run_counting_fed_ticks(edit supervisor, edit chip, steps)
  if chip.is_running or fed >= 2 * Int(policy.healthy_stretch) { return true }

  boot(edit chip, roster, policy).mode() == :safe
}

// However long its deadline, nothing is forgiven while a task on duty has never checked in, even
// if it was paused for a time.
pub fn silent_task_is_never_forgiven(
  edit chip: Chip,
  roster: Roster,
  policy: Policy,
  steps: [Step],
  silent: Task,
) -> Bool {
  require not roster.essential.is_empty(), not steps.has(:check_in(silent))

  claim succeeds and result

  var first = boot(edit chip, roster, policy)
  if not first.active().has(silent) { return true }
  for step in steps {
    invariant first.unheard.has(silent)

    (is_on_duty, strikes) = (first.active().has(silent) or first.running.has(silent), first.strikes)
    take_step(edit first, edit chip, step)
    if is_on_duty and first.strikes != strikes { return false }
  }

  true
}
