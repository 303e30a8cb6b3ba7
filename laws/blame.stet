// The laws about whom a boot blames, and what it counts.

part of proved

// Boots a chip with anything in its memory, and runs any firmware until the watchdog resets it. The
// next boot names exactly the tasks that were awaited or at work, and adds one failure and one
// strike, even if earlier tries were cut short. A boot after that changes none of it.
pub fn reset_is_counted_once(
  edit chip: Chip,
  roster: Roster,
  policy: Policy,
  steps: [Step],
  cuts: [Size],
) -> Bool {
  require not roster.essential.is_empty()

  claim succeeds and result

  var first = boot(edit chip, roster, policy)
  run(edit first, edit chip, steps)
  if chip.is_running { return true }

  _ = try_boots(edit chip, roster, policy, cuts)
  second = boot(edit chip, roster, policy)
  chip.cut_power()
  third = boot(edit chip, roster, policy)

  second.blame.missing == first.waiting.union(first.running)
    and second.failures == min(first.failures + 1, record.max_failures)
    and (second.mode() == :safe) == (first.strikes + 1 >= policy.strike_limit)
    and second.strikes == min(first.strikes + 1, policy.strike_limit)
    and not second.found_damage
    and third.blame == second.blame
    and third.failures == second.failures
    and third.strikes == second.strikes
}

// A task that begins some work and never checks in is named, whatever happened before and since.
pub fn hung_task_is_named(
  edit chip: Chip,
  roster: Roster,
  policy: Policy,
  earlier: [Step],
  hung: Task,
  later: [Step],
  cuts: [Size],
) -> Bool {
  require not roster.essential.is_empty(), not later.has(:check_in(hung))

  claim succeeds and result

  var first = boot(edit chip, roster, policy)
  run(edit first, edit chip, earlier)
  if not chip.is_running or not first.active().has(hung) { return true }

  take_step(edit first, edit chip, :begin(hung))
  run(edit first, edit chip, later)
  if chip.is_running { return true }

  prove first.running.has(hung) and first.saved_record().suspects.missing.has(hung)
  _ = try_boots(edit chip, roster, policy, cuts)
  blame = boot(edit chip, roster, policy).blame
  blame.missing.has(hung) and blame.running.has(hung)
}

// A new chip has nothing to report.
pub fn first_boot_is_clean(window: Window, roster: Roster, policy: Policy) -> Bool {
  require not roster.essential.is_empty()

  claim succeeds and result

  var chip = Chip(window)
  supervisor = boot(edit chip, roster, policy)
  not supervisor.found_damage
    and supervisor.mode() == :normal
    and supervisor.failures == 0
    and supervisor.strikes == 0
    and supervisor.blame == Blame {}
}
