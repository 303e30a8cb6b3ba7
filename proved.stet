// Laws about whole runs of the real supervisor on the simulated chip. This file is only here for
// its proofs, and the package's users can't import it.

import cost
import ./board { Board }
import ./chip { Chip }
import ./roster { Task }
import ./watchdog { Supervisor }

// Firmware is any sequence of these.
pub type Step = begin(Task) | check_in(Task) | poll | tick

// The cost of a store is the board's, so these are claimed on the simulated one.
pub fn take_step(edit supervisor: Supervisor, edit chip: Chip, step: Step) {
  claim never allocates
  claim cost.steps() <= 40

  match step {
    :begin(task) => with Board = edit chip { _ = supervisor.begin(task) }
    :check_in(task) => with Board = edit chip { supervisor.check_in(task) }
    :poll => with Board = edit chip { supervisor.poll() }
    :tick => chip.tick()
  }
}

// Whenever it's polled, the supervisor never feeds too early, and so never resets the chip itself.
pub fn poll_is_harmless(edit supervisor: Supervisor, edit chip: Chip) {
  claim chip.is_running == old chip.is_running and chip.cause == old chip.cause

  take_step(edit supervisor, edit chip, :poll)
}

// Tasks that keep to time never cause a reset. If the supervisor is polled before each tick and the
// chip resets, then some task is still awaited, and any such task has been silent for longer than
// the window. This follows one task, which may be any, and returns the length of its silence.
pub fn run_polled(
  edit supervisor: Supervisor,
  edit chip: Chip,
  steps: [Step],
  watched: Task,
) -> Int {
  require chip.is_running, chip.elapsed == 0

  claim if not chip.is_running { not supervisor.waiting.is_empty() }
  claim if not chip.is_running and supervisor.waiting.has(watched) { result > chip.window.closes }

  var silence = 0
  for step in steps {
    invariant chip.is_running and silence >= 0
    invariant if supervisor.waiting.has(watched) { silence >= chip.elapsed }

    if step == :check_in(watched) { silence = 0 }
    if step == :tick {
      take_step(edit supervisor, edit chip, :poll)
      silence += 1
    }

    take_step(edit supervisor, edit chip, step)
    if not chip.is_running { break }
  }

  silence
}

// No task's silence goes unnoticed, whatever the others do. Its last check-in may earn one more
// feed, so the reset comes within two windows.
pub fn run_without(edit supervisor: Supervisor, edit chip: Chip, steps: [Step], silent: Task) {
  require supervisor.active().has(silent)
  require not steps.has(:check_in(silent))

  claim if steps.count(step => step == :tick) > 2 * Int(chip.window.closes) { not chip.is_running }

  for at, step in steps {
    invariant supervisor.active().has(silent)
    invariant chip.window == old chip.window
    invariant if chip.is_running {
      steps[..at].count(done => done == :tick)
        <= Int(chip.elapsed)
          + if supervisor.waiting.has(silent) { Int(chip.window.closes) } else { 0 }
    }

    take_step(edit supervisor, edit chip, step)
  }
}
