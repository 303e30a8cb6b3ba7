// Boots the simulated chip for the laws, and cuts boots short.

part of proved

fn boot(edit chip: Chip, roster: Roster, policy: Policy) -> Supervisor {
  claim fails == roster.essential.is_empty()
  claim if succeeds {
    chip.is_running and chip.cause == :power_on and is_saved(result, chip)
  }

  claim if succeeds { result.paused.is_empty() and result.awaits_unheard() }
  claim if succeeds {
    identical(result.roster, roster)
      and result.policy == policy
      and reports(result, next_outcome(old chip, roster, policy))
  }

  chip.restart()
  with Board = edit chip { Supervisor.boot(roster, policy) }
}

// What a boot would make of this chip. This is only a step in the proofs, and no law mentions it.
spec fn next_outcome(chip: Chip, roster: Roster, policy: Policy) -> Outcome {
  recovery.recover(record.decode(chip.memory), chip.cause, roster.everyone, policy)
}

spec fn reports(supervisor: Supervisor, outcome: Outcome) -> Bool {
  supervisor.found_damage == outcome.found_damage
    and supervisor.blame == outcome.blame
    and supervisor.failures == outcome.history.failures
    and supervisor.strikes == outcome.history.strikes
}

// A chip whose power is cut just before some write.
type FailingChip { chip: Chip, writes_left: Size }

fn FailingChip.spend_write(edit self) {
  if @writes_left == 0 { @chip.cut_power() } else { @writes_left -= 1 }
}

FailingChip is Board {
  fn feed_window(self) -> Window { @chip.window }
  fn elapsed_ticks(self) -> Ticks { @chip.elapsed }
  fn reset_cause(self) -> ResetCause { @chip.cause }
  fn load(self, address: Address) -> u64 { @chip.memory[address] }

  fn feed(edit self) {
    with Board = edit @chip { Board.feed() }
  }

  fn clear_reset_cause(edit self) {
    @spend_write()
    with Board = edit @chip { Board.clear_reset_cause() }
  }

  fn store(edit self, address: Address, word: u64) {
    @spend_write()
    with Board = edit @chip { Board.store(address, word) }
  }
}

// Starts a boot whose power lasts for this many writes. Returns true if that was all of them.
fn try_boot(edit chip: Chip, roster: Roster, policy: Policy, writes: Size) -> Bool {
  spec before = next_outcome(old chip, roster, policy)

  claim fails == roster.essential.is_empty()
  claim if succeeds { result == (writes >= record.boot_writes) }
  claim if succeeds { is_kept(before, next_outcome(chip, roster, policy), result) }
  claim if succeeds and not result and suspects_in(old chip) is some(suspects) {
    suspects_in(chip) == suspects
  }

  chip.restart()
  var failing = FailingChip { chip, writes_left: writes }
  with Board = edit failing { _ = Supervisor.boot(roster, policy) }
  chip = failing.chip
  chip.is_running
}

// Starts a boot for each number of writes. Returns true if any of them finished.
fn try_boots(edit chip: Chip, roster: Roster, policy: Policy, cuts: [Size]) -> Bool {
  require not roster.essential.is_empty()

  spec before = next_outcome(old chip, roster, policy)

  claim succeeds and is_kept(before, next_outcome(chip, roster, policy), result)
  claim if succeeds { result == cuts.any(writes => writes >= record.boot_writes) }

  var has_finished = false
  for writes in cuts {
    // Each try leaves the next boot with the same things to report.
    invariant is_kept(before, next_outcome(chip, roster, policy), has_finished)

    if try_boot(edit chip, roster, policy, writes) { has_finished = true }
  }

  has_finished
}

spec fn is_kept(before: Outcome, later: Outcome, has_finished: Bool) -> Bool {
  later.blame == before.blame
    and later.history == before.history
    and later.found_damage == (before.found_damage and not has_finished)
}

spec fn suspects_in(chip: Chip) -> Blame? {
  if record.decode(chip.memory) is :intact(saved) { saved.suspects } else { none }
}

// The chip is left as it would be if the boot had hung after those writes.
fn stop_boot(edit chip: Chip, roster: Roster, policy: Policy, stop: Stop) {
  require not roster.essential.is_empty()

  spec before = next_outcome(old chip, roster, policy)

  claim succeeds
  claim if suspects_in(old chip) == before.blame {
    suspects_in(chip) == before.blame
      and loses_nothing(before, next_outcome(chip, roster, policy), Int(stop.is_reset), policy)
  }

  _ = try_boot(edit chip, roster, policy, stop.writes)
  if stop.is_reset { time_out(edit chip) }
}

spec fn loses_nothing(before: Outcome, later: Outcome, resets: Int, policy: Policy) -> Bool {
  later.blame == before.blame
    and 0 <= later.history.failures - before.history.failures <= resets
    and later.history.strikes >= min(before.history.strikes, policy.strike_limit)
}

fn time_out(edit chip: Chip) {
  claim chip.cause == :too_late and chip.memory == old chip.memory

  chip.restart()
  while chip.is_running { chip.tick() }
}
