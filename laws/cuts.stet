// The laws about power cuts, and about watchdog resets in the middle of a boot.

part of proved

// A power cut is no failure. It doesn't end safe mode, or bring back what has been forgiven.
pub fn power_cut_changes_nothing(
  edit chip: Chip,
  roster: Roster,
  policy: Policy,
  steps: [Step],
) -> Bool {
  require not roster.essential.is_empty()

  claim succeeds and result

  var first = boot(edit chip, roster, policy)
  run(edit first, edit chip, steps)
  if not chip.is_running { return true }

  chip.cut_power()
  second = boot(edit chip, roster, policy)
  second.failures == first.failures
    and second.strikes == first.strikes
    and second.mode() == first.mode()
    and second.blame == first.blame
    and not second.found_damage
}

// Whatever is in the memory, and however many boots are cut short at whichever writes, the next one
// reports what the first would have. So a failure is counted once, its blame is kept, and a damaged
// record stays condemned. The damage is reported until some boot has made all of its writes.
pub fn cuts_change_no_boot(edit chip: Chip, roster: Roster, policy: Policy, cuts: [Size]) -> Bool {
  require not roster.essential.is_empty()

  claim succeeds and result

  var spare = copy chip
  uncut = boot(edit spare, roster, policy)
  has_finished = try_boots(edit chip, roster, policy, cuts)
  last = boot(edit chip, roster, policy)
  last.blame == uncut.blame
    and last.failures == uncut.failures
    and last.strikes == uncut.strikes
    and last.found_damage == (uncut.found_damage and not has_finished)
}

// A boot that ends before its last write, by a watchdog reset or else by a power cut.
pub data Stop { writes: Size, is_reset: Bool } where writes < record.boot_writes

fn resets_in(stops: [Stop]) -> Int { stops.count(stop => stop.is_reset) }

// However many of the boots after a failure are stopped, by the watchdog or by the power, the one
// that finishes has that failure's blame. It has counted it, and no more resets than there were.
pub fn resets_in_boots_lose_no_failure(
  edit chip: Chip,
  roster: Roster,
  policy: Policy,
  steps: [Step],
  stops: [Stop],
) -> Bool {
  require not roster.essential.is_empty()

  claim succeeds and result

  var first = boot(edit chip, roster, policy)
  run(edit first, edit chip, steps)
  if chip.is_running { return true }

  spec before = next_outcome(chip, roster, policy)
  for at, stop in stops {
    invariant suspects_in(chip) == before.blame
    invariant loses_nothing(
      before,
      next_outcome(chip, roster, policy),
      resets_in(stops[..at]),
      policy,
    )

    stop_boot(edit chip, roster, policy, stop)
  }

  last = boot(edit chip, roster, policy)
  extra = last.failures - min(first.failures + 1, record.max_failures)
  last.blame == Blame { missing: first.waiting.union(first.running), running: first.running }
    and 0 <= extra <= resets_in(stops)
    and last.strikes >= min(first.strikes + 1, policy.strike_limit)
    and not last.found_damage
}
