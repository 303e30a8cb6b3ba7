// The laws about power cuts and watchdog resets in the middle of a boot.

part of proved

// A chip whose power is cut just before some write.
type FailingChip { chip: Chip, writes_left: Size }

fn FailingChip.spend_write(edit self) {
  if @writes_left == 0 { @chip.cut_power() } else { @writes_left -= 1 }
}

FailingChip is Board {
  fn feed_window(self) -> Window { @chip.window }
  fn elapsed_ticks(self) -> Ticks { @chip.elapsed }
  fn reset_cause(self) -> ResetCause { @chip.cause }
  fn load(self, address: Address) -> u64 { @chip.memory[address] }

  fn feed(edit self) {
    with Board = edit @chip { Board.feed() }
  }

  fn clear_reset_cause(edit self) {
    @spend_write()
    with Board = edit @chip { Board.clear_reset_cause() }
  }

  fn store(edit self, address: Address, word: u64) {
    @spend_write()
    with Board = edit @chip { Board.store(address, word) }
  }
}

// Starts a boot whose power lasts for this many writes. Returns true if that was all of them.
fn try_boot(edit chip: Chip, roster: Roster, policy: Policy, writes: Size) -> Bool {
  spec before = next_outcome(old chip, roster, policy)

  claim fails == roster.essential.is_empty()
  claim if succeeds { result == (writes >= record.boot_writes) }
  claim if succeeds { is_kept(before, next_outcome(chip, roster, policy), result) }
  claim if succeeds and not result and suspects_in(old chip) is some(suspects) {
    suspects_in(chip) == suspects
  }

  chip.restart()
  var failing = FailingChip { chip, writes_left: writes }
  with Board = edit failing { _ = Supervisor.boot(roster, policy) }
  chip = failing.chip
  chip.is_running
}

// Starts a boot for each number of writes. Returns true if any of them finished.
fn try_boots(edit chip: Chip, roster: Roster, policy: Policy, cuts: [Size]) -> Bool {
  require not roster.essential.is_empty()

  spec before = next_outcome(old chip, roster, policy)

  claim succeeds and is_kept(before, next_outcome(chip, roster, policy), result)
  claim if succeeds { result == cuts.any(writes => writes >= record.boot_writes) }

  var has_finished = false
  for writes in cuts {
    // Each try leaves the next boot with the same things to report.
    invariant is_kept(before, next_outcome(chip, roster, policy), has_finished)

    if try_boot(edit chip, roster, policy, writes) { has_finished = true }
  }

  has_finished
}

spec fn is_kept(before: Outcome, later: Outcome, has_finished: Bool) -> Bool {
  later.blame == before.blame
    and later.history == before.history
    and later.found_damage == (before.found_damage and not has_finished)
}

// Whatever is in the memory, and however many boots are cut short at whichever writes, the next one
// reports what the first would have. So a failure is counted once, its blame is kept, and a damaged
// record stays condemned. The damage is reported until some boot has made all of its writes.
pub fn cuts_change_no_boot(edit chip: Chip, roster: Roster, policy: Policy, cuts: [Size]) -> Bool {
  require not roster.essential.is_empty()

  claim succeeds and result

  var spare = copy chip
  uncut = boot(edit spare, roster, policy)
  has_finished = try_boots(edit chip, roster, policy, cuts)
  last = boot(edit chip, roster, policy)
  last.blame == uncut.blame
    and last.failures == uncut.failures
    and last.strikes == uncut.strikes
    and last.found_damage == (uncut.found_damage and not has_finished)
}

spec fn suspects_in(chip: Chip) -> Blame? {
  if record.decode(chip.memory) is :intact(saved) { saved.suspects } else { none }
}

// A boot that ends before its last write, by a watchdog reset or else by a power cut.
pub data Stop { writes: Size, is_reset: Bool } where writes < record.boot_writes

fn resets_in(stops: [Stop]) -> Int { stops.count(stop => stop.is_reset) }

// The chip is left as it would be if the boot had hung after those writes.
fn stop_boot(edit chip: Chip, roster: Roster, policy: Policy, stop: Stop) {
  require not roster.essential.is_empty()

  spec before = next_outcome(old chip, roster, policy)

  claim succeeds
  claim if suspects_in(old chip) == before.blame {
    suspects_in(chip) == before.blame
      and loses_nothing(before, next_outcome(chip, roster, policy), Int(stop.is_reset), policy)
  }

  _ = try_boot(edit chip, roster, policy, stop.writes)
  if stop.is_reset { time_out(edit chip) }
}

spec fn loses_nothing(before: Outcome, later: Outcome, resets: Int, policy: Policy) -> Bool {
  later.blame == before.blame
    and 0 <= later.history.failures - before.history.failures <= resets
    and later.history.strikes >= min(before.history.strikes, policy.strike_limit)
}

fn time_out(edit chip: Chip) {
  claim chip.cause == :too_late and chip.memory == old chip.memory

  chip.restart()
  while chip.is_running { chip.tick() }
}

// However many of the boots after a failure are stopped, by the watchdog or by the power, the one
// that finishes has that failure's blame. It has counted it, and no more resets than there were.
pub fn resets_in_boots_lose_no_failure(
  edit chip: Chip,
  roster: Roster,
  policy: Policy,
  steps: [Step],
  stops: [Stop],
) -> Bool {
  require not roster.essential.is_empty()

  claim succeeds and result

  var first = boot(edit chip, roster, policy)
  run(edit first, edit chip, steps)
  if chip.is_running { return true }

  spec before = next_outcome(chip, roster, policy)
  for at, stop in stops {
    invariant suspects_in(chip) == before.blame
    invariant loses_nothing(
      before,
      next_outcome(chip, roster, policy),
      resets_in(stops[..at]),
      policy,
    )

    stop_boot(edit chip, roster, policy, stop)
  }

  last = boot(edit chip, roster, policy)
  extra = last.failures - min(first.failures + 1, record.max_failures)
  last.blame == Blame { missing: first.waiting.union(first.running), running: first.running }
    and 0 <= extra <= resets_in(stops)
    and last.strikes >= min(first.strikes + 1, policy.strike_limit)
    and not last.found_damage
}
