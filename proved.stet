// Laws about whole runs of the real supervisor on the simulated chip. This file is only here for
// its proofs, and the package's users can't import it.

part proofs/cuts, proofs/hatch, proofs/late, proofs/pauses, proofs/poll, proofs/safe_mode

import ./board { Address, Board, ResetCause, Ticks, Window, retained_words }
import ./chip { Chip }
import ./support/fine_chip { FineChip, Micros, micros_per_tick }
import ./heat
import ./incubator { Fault, Incubator }
import ./record { Blame }
import ./recovery { Outcome }
import ./roster { Roster, Task, TaskSet }
import ./seal { seal }
import ./watchdog { Policy, Strikes, Supervisor }

// Firmware is any sequence of these.
pub type Step = begin(Task) | check_in(Task) | pause(Task) | resume(Task) | poll | tick

fn take_step(edit supervisor: Supervisor, edit chip: Chip, step: Step) {
  // Only its own pause stops a task from beginning, and only its own check-in ends its work.
  claim every task: Task {
    if (old supervisor).active().has(task) and step != :pause(task) {
      supervisor.active().has(task)
    }
  }

  claim every task: Task {
    if (old supervisor.running).has(task) and step != :check_in(task) {
      supervisor.running.has(task)
    }
  }

  claim if step is :begin(task) and (old supervisor).active().has(task) {
    supervisor.running.has(task)
  }

  // A pause lasts until the task is resumed, and no work begins meanwhile.
  claim if step is :pause(task) and not supervisor.roster.essential.has(task) {
    supervisor.paused.has(task) and supervisor.running == old supervisor.running
  }

  claim every task: Task {
    if is_at_rest(old supervisor, task) and step != :resume(task) { is_at_rest(supervisor, task) }
  }

  // The record is up to date after every step.
  claim if old chip.is_running and is_saved(old supervisor, old chip) { is_saved(supervisor, chip) }

  // Only a poll can feed the timer, await a task or forgive a failure, and only a tick can reset.
  claim if step is not :poll | :tick { chip.elapsed == old chip.elapsed }
  claim if step != :tick {
    chip.is_running == old chip.is_running and chip.cause == old chip.cause
  }

  claim if step != :poll {
    supervisor.strikes == old supervisor.strikes
      and supervisor.healthy_ticks == old supervisor.healthy_ticks
  }

  claim if step != :poll {
    every task: Task {
      if supervisor.waiting.has(task) {
        (old supervisor.waiting).has(task) and step != :check_in(task)
      }
    }
  }

  claim if step == :poll and old chip.is_running {
    is_polled(old supervisor, old chip, supervisor, chip)
  }

  claim if step == :tick and old chip.is_running {
    chip.is_running == (old chip.elapsed < chip.window.closes)
      and Int(chip.elapsed) == Int(old chip.elapsed) + Int(chip.is_running)
      and chip.cause == if chip.is_running { old chip.cause } else { :too_late }
  }

  claim if (old supervisor).awaits_unheard() and step is not :resume(_) {
    supervisor.awaits_unheard()
  }

  claim every task: Task {
    if (old supervisor.unheard).has(task) and step != :check_in(task) {
      supervisor.unheard.has(task)
    }
  }

  claim if not (old supervisor.unheard).intersection((old supervisor).on_duty()).is_empty() {
    supervisor.strikes == old supervisor.strikes
  }

  match step {
    :begin(task) => with Board = edit chip { _ = supervisor.begin(task) }
    :check_in(task) => with Board = edit chip { supervisor.check_in(task) }
    :pause(task) => with Board = edit chip { _ = supervisor.pause(task) }
    :resume(task) => with Board = edit chip { supervisor.resume(task) }
    :poll => poll(edit supervisor, edit chip)
    :tick => chip.tick()
  }
}

// The cost of a store is the board's, so these are claimed on the simulated one.
pub fn steps_are_cheap(edit supervisor: Supervisor, edit chip: Chip, step: Step) {
  claim never allocates
  claim terminates

  take_step(edit supervisor, edit chip, step)
}

// Whenever it's polled, the supervisor never feeds too early, and so never resets the chip itself.
pub fn poll_is_harmless(edit supervisor: Supervisor, edit chip: Chip) {
  claim chip.is_running == old chip.is_running and chip.cause == old chip.cause

  take_step(edit supervisor, edit chip, :poll)
}

// Tasks that keep to time never cause a reset. If the supervisor is polled before each tick and the
// chip resets, then some task is still awaited, and any such task has been silent for longer than
// the window. This follows any one task that has no deadline, and returns the length of its
// silence. That includes the time that the boot took, but not the time for which it rested.
pub fn run_polled(
  edit supervisor: Supervisor,
  edit chip: Chip,
  steps: [Step],
  watched: Task,
) -> Int {
  require chip.is_running

  spec is_untimed = not (old supervisor.roster.timed).has(watched)

  // A window that closes at 0 resets the chip at the first tick, however it's fed.
  spec is_hopeless = old chip.window.closes == 0

  claim if not chip.is_running and not is_hopeless { not supervisor.waiting.is_empty() }
  claim if not chip.is_running and is_untimed and supervisor.waiting.has(watched) {
    result > chip.window.closes
  }

  var silence = Int(chip.elapsed)
  for step in steps {
    invariant chip.is_running and silence >= 0
    invariant if is_untimed and supervisor.waiting.has(watched) { silence >= chip.elapsed }

    prove if supervisor.waiting.has(watched) { supervisor.on_duty().has(watched) }
    if step == :check_in(watched) or not supervisor.on_duty().has(watched) { silence = 0 }
    if step == :tick {
      take_step(edit supervisor, edit chip, :poll)
      silence += 1
    }

    take_step(edit supervisor, edit chip, step)
    if not chip.is_running { break }
  }

  silence
}

// No task's silence goes unnoticed, whatever the others do. Its last check-in may earn one more
// feed, so if it has no deadline, the reset comes within two windows. Once it's at work, no pausing
// or resuming puts that off.
pub fn run_without(edit supervisor: Supervisor, edit chip: Chip, steps: [Step], silent: Task) {
  require supervisor.running.has(silent)
    or (supervisor.active().has(silent) and not steps.has(:pause(silent)))
  require not supervisor.roster.timed.has(silent), not steps.has(:check_in(silent))

  claim if steps.count(step => step == :tick) > 2 * Int(chip.window.closes) { not chip.is_running }

  for at, step in steps {
    invariant supervisor.running.has(silent)
      or (supervisor.active().has(silent) and not steps.has(:pause(silent)))
    invariant if chip.is_running {
      steps[..at].count(done => done == :tick)
        <= Int(chip.elapsed)
          + if supervisor.waiting.has(silent) { Int(chip.window.closes) } else { 0 }
    }

    take_step(edit supervisor, edit chip, step)
  }
}

fn boot(edit chip: Chip, roster: Roster, policy: Policy) -> Supervisor {
  claim fails == roster.essential.is_empty()
  claim if succeeds {
    chip.is_running and chip.cause == :power_on and is_saved(result, chip)
  }

  claim if succeeds { result.paused.is_empty() and result.awaits_unheard() }
  claim if succeeds {
    identical(result.roster, roster)
      and result.policy == policy
      and reports(result, next_outcome(old chip, roster, policy))
  }

  chip.restart()
  with Board = edit chip { Supervisor.boot(roster, policy) }
}

// What a boot would make of this chip. This is only a step in the proofs, and no law mentions it.
spec fn next_outcome(chip: Chip, roster: Roster, policy: Policy) -> Outcome {
  recovery.recover(record.decode(chip.memory), chip.cause, roster.everyone, policy)
}

spec fn reports(supervisor: Supervisor, outcome: Outcome) -> Bool {
  supervisor.found_damage == outcome.found_damage
    and supervisor.blame == outcome.blame
    and supervisor.failures == outcome.history.failures
    and supervisor.strikes == outcome.history.strikes
}

spec fn is_saved(supervisor: Supervisor, chip: Chip) -> Bool { supervisor.is_saved_in(chip.memory) }

// Takes steps until they run out or the chip resets.
fn run(edit supervisor: Supervisor, edit chip: Chip, steps: [Step]) {
  proved require chip.is_running and is_saved(supervisor, chip)

  claim is_saved(supervisor, chip) and supervisor.failures == old supervisor.failures
  claim chip.cause == if chip.is_running { old chip.cause } else { :too_late }
  claim every task: Task {
    if (old supervisor.running).has(task) and not steps.has(:check_in(task)) {
      supervisor.running.has(task)
    }
  }

  claim every task: Task {
    if is_at_rest(old supervisor, task) and not steps.has(:resume(task)) {
      is_at_rest(supervisor, task)
    }
  }

  for step in steps {
    invariant chip.is_running and chip.cause == old chip.cause and is_saved(supervisor, chip)

    take_step(edit supervisor, edit chip, step)
    if not chip.is_running { return }
  }
}

// Boots a chip with anything in its memory, and runs any firmware until the watchdog resets it. The
// next boot names exactly the tasks that were awaited or at work, and adds one failure and one
// strike, even if earlier tries were cut short. A boot after that changes none of it.
pub fn reset_is_counted_once(
  edit chip: Chip,
  roster: Roster,
  policy: Policy,
  steps: [Step],
  cuts: [Size],
) -> Bool {
  require not roster.essential.is_empty()

  claim succeeds and result

  var first = boot(edit chip, roster, policy)
  run(edit first, edit chip, steps)
  if chip.is_running { return true }

  _ = try_boots(edit chip, roster, policy, cuts)
  second = boot(edit chip, roster, policy)
  chip.cut_power()
  third = boot(edit chip, roster, policy)

  second.blame.missing == first.waiting.union(first.running)
    and second.failures == min(first.failures + 1, record.max_failures)
    and (second.mode() == :safe) == (first.strikes + 1 >= policy.strike_limit)
    and second.strikes == min(first.strikes + 1, policy.strike_limit)
    and not second.found_damage
    and third.blame == second.blame
    and third.failures == second.failures
    and third.strikes == second.strikes
}

// A task that begins some work and never checks in is named, whatever happened before and since.
pub fn hung_task_is_named(
  edit chip: Chip,
  roster: Roster,
  policy: Policy,
  earlier: [Step],
  hung: Task,
  later: [Step],
  cuts: [Size],
) -> Bool {
  require not roster.essential.is_empty(), not later.has(:check_in(hung))

  claim succeeds and result

  var first = boot(edit chip, roster, policy)
  run(edit first, edit chip, earlier)
  if not chip.is_running or not first.active().has(hung) { return true }

  take_step(edit first, edit chip, :begin(hung))
  run(edit first, edit chip, later)
  if chip.is_running { return true }

  prove first.running.has(hung) and first.saved_record().suspects.missing.has(hung)
  _ = try_boots(edit chip, roster, policy, cuts)
  blame = boot(edit chip, roster, policy).blame
  blame.missing.has(hung) and blame.running.has(hung)
}

// Unless the memory is a record that could have been saved, or is new, nothing in it is used but
// the mark of a boot that was cut. The boot says so and comes up in safe mode.
pub fn damage_is_not_trusted(edit chip: Chip, roster: Roster, policy: Policy) -> Bool {
  require not roster.essential.is_empty()

  claim succeeds and result

  has_failed = chip.cause != :power_on or record.has_mark(chip.memory, :damage_and_failure)
  is_new = chip.memory == [0, 0, 0] or record.has_mark(chip.memory, :first_boot)
  if record.decode(chip.memory) is :intact(_) or (is_new and not has_failed) { return true }

  has_started_again(boot(edit chip, roster, policy), has_failed)
}

// Runs any firmware until a reset or a power cut, and then flips any bits of any words. Unless that
// wipes the whole memory or gets a changed word past its checksum, the next boot finds it and uses
// none of the record.
pub fn failed_checksum_is_not_trusted(
  edit chip: Chip,
  roster: Roster,
  policy: Policy,
  steps: [Step],
  flips: [u64; retained_words],
) -> Bool {
  require not roster.essential.is_empty(), flips != [0, 0, 0]

  claim succeeds and result

  var first = boot(edit chip, roster, policy)
  run(edit first, edit chip, steps)
  has_failed = not chip.is_running

  spec saved = chip.memory
  if fools_checksum(edit chip, 0, flips[0])
      or fools_checksum(edit chip, 1, flips[1])
      or fools_checksum(edit chip, 2, flips[2])
      or chip.memory == [0, 0, 0] {
    return true
  }

  proof record.failed_checksum_is_reported(saved, first.saved_record(), chip.memory)
  has_started_again(boot(edit chip, roster, policy), has_failed)
}

// Damages a word. Returns true if it has changed, and still passes its checksum.
fn fools_checksum(edit chip: Chip, address: Address, flips: u64) -> Bool {
  chip.damage(address, flips)
  word = chip.memory[address]
  flips != 0 and word == seal(address, u32.wrap(word))
}

// Runs any firmware until a reset or a power cut, and then damages any one byte of the record. The
// next boot finds that and uses none of the record, even if earlier tries were cut short.
pub fn damaged_byte_is_not_trusted(
  edit chip: Chip,
  roster: Roster,
  policy: Policy,
  steps: [Step],
  damage: ByteDamage,
  cuts: [Size],
) -> Bool {
  require not roster.essential.is_empty()

  claim succeeds and result

  var first = boot(edit chip, roster, policy)
  run(edit first, edit chip, steps)
  has_failed = not chip.is_running

  spec saved = chip.memory
  chip.damage(damage.address, u64(damage.flips) << (8 * damage.at))
  proof record.damaged_byte_is_reported(
    saved,
    first.saved_record(),
    chip.memory,
    damage.address,
    damage.at,
  )

  // A boot that finishes reports the damage itself, and is covered by the cuts before it.
  if try_boots(edit chip, roster, policy, cuts) { return true }
  has_started_again(boot(edit chip, roster, policy), has_failed)
}

pub data ByteDamage { address: Address, at: Int, flips: u8 } where 0 <= at < 8 and flips != 0

fn has_started_again(supervisor: Supervisor, has_failed: Bool) -> Bool {
  everyone = supervisor.roster.everyone
  supervisor.found_damage
    and supervisor.mode() == :safe
    and supervisor.failures == Int(has_failed)
    and supervisor.blame == if has_failed { Blame { missing: everyone } } else { Blame {} }
}

// A new chip has nothing to report.
pub fn first_boot_is_clean(window: Window, roster: Roster, policy: Policy) -> Bool {
  require not roster.essential.is_empty()

  claim succeeds and result

  var chip = Chip(window)
  supervisor = boot(edit chip, roster, policy)
  not supervisor.found_damage
    and supervisor.mode() == :normal
    and supervisor.failures == 0
    and supervisor.strikes == 0
    and supervisor.blame == Blame {}
}
