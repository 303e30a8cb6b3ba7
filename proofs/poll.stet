// What a poll does on the simulated chip, so that the laws' proofs needn't look inside it.

part of proved

fn poll(edit supervisor: Supervisor, edit chip: Chip) {
  claim chip.is_running == old chip.is_running and chip.cause == old chip.cause
  claim if old chip.is_running and is_saved(old supervisor, old chip) { is_saved(supervisor, chip) }
  claim if old chip.is_running { is_polled(old supervisor, old chip, supervisor, chip) }
  claim supervisor.running == old supervisor.running and supervisor.paused == old supervisor.paused
  claim if (old supervisor).awaits_unheard() { supervisor.awaits_unheard() }
  claim every task: Task {
    if (old supervisor).active().has(task) { supervisor.active().has(task) }
  }

  claim every task: Task {
    if (old supervisor.unheard).has(task) { supervisor.unheard.has(task) }
  }

  claim if not (old supervisor.unheard).intersection((old supervisor).on_duty()).is_empty() {
    supervisor.strikes == old supervisor.strikes
  }

  // Only a task with a deadline can be found late.
  spec timed = supervisor.roster.timed
  spec late = supervisor.deadlines.late(supervisor.on_duty().intersection(timed), chip.elapsed)
  prove supervisor.waiting.union(late).difference(timed) == supervisor.waiting.difference(timed)

  spec was_saved = chip.is_running and is_saved(supervisor, chip)
  prove if was_saved { chip.memory[0] == supervisor.sealed_suspects }
  with Board = edit chip { supervisor.poll() }

  // The record is taken a word at a time: the blame, the suspects and the history.
  prove chip.memory[1] == old chip.memory[1]
  prove if was_saved { chip.memory[0] == supervisor.sealed_suspects }
  prove if supervisor.strikes == old supervisor.strikes { chip.memory[2] == old chip.memory[2] }
  spec history = supervisor.saved_record().history
  prove if supervisor.strikes != old supervisor.strikes and was_saved {
    chip.memory[2] == seal(2, history.pack())
  }

  prove if supervisor.strikes == old supervisor.strikes {
    history == (old supervisor).saved_record().history
  }

  prove if was_saved { chip.memory[2] == seal(2, history.pack()) }

  proof subset_has((old supervisor).active(), supervisor.active())
  proof subset_has(old supervisor.unheard, supervisor.unheard)
}

proof fn subset_has(fewer: TaskSet, more: TaskSet) {
  require fewer.bits & ~more.bits == 0

  claim every task: Task {
    if fewer.has(task) { more.has(task) }
  }
}

// A poll either feeds the timer, or has a reason not to.
spec fn is_polled(before: Supervisor, chip_before: Chip, after: Supervisor, chip: Chip) -> Bool {
  has_fed = chip.elapsed == 0
    and before.waiting.is_empty()
    and after.waiting == after.on_duty().difference(after.roster.timed)
    and has_advanced_stretch(before, after, chip_before.elapsed)
  has_waited = chip.elapsed == chip_before.elapsed
    and (chip.elapsed < max(chip.window.opens, 1) or not after.waiting.is_empty())
    and after.waiting.difference(after.roster.timed)
      == before.waiting.difference(after.roster.timed)
    and after.strikes == before.strikes
    and after.healthy_ticks == before.healthy_ticks
  has_fed or has_waited
}

// Whether a feed has added these ticks to the healthy stretch, and ended it if it should.
spec fn has_advanced_stretch(before: Supervisor, after: Supervisor, ticks: Ticks) -> Bool {
  total = Int(before.healthy_ticks) + Int(ticks)
  stretch = Int(before.policy.healthy_stretch)
  if before.strikes == 0 {
    after.strikes == 0
  } else if total < stretch or not before.unheard.intersection(before.on_duty()).is_empty() {
    after.strikes == before.strikes and Int(after.healthy_ticks) == min(total, stretch)
  } else {
    after.strikes == recovery.forgive(before.strikes, before.policy) and after.healthy_ticks == 0
  }
}
