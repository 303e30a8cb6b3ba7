// Runs firmware on the simulated chip a step at a time, for the laws.

part of proved

// Firmware is any sequence of these.
pub type Step = begin(Task) | check_in(Task) | pause(Task) | resume(Task) | poll | tick

fn take_step(edit supervisor: Supervisor, edit chip: Chip, step: Step) {
  // Only its own pause stops a task from beginning, and only its own check-in ends its work.
  claim every task: Task {
    if (old supervisor).active().has(task) and step != :pause(task) {
      supervisor.active().has(task)
    }
  }

  claim every task: Task {
    if (old supervisor.running).has(task) and step != :check_in(task) {
      supervisor.running.has(task)
    }
  }

  claim if step is :begin(task) and (old supervisor).active().has(task) {
    supervisor.running.has(task)
  }

  // A pause lasts until the task is resumed, and no work begins meanwhile.
  claim if step is :pause(task) and not supervisor.roster.essential.has(task) {
    supervisor.paused.has(task) and supervisor.running == old supervisor.running
  }

  claim every task: Task {
    if is_at_rest(old supervisor, task) and step != :resume(task) { is_at_rest(supervisor, task) }
  }

  // The record is up to date after every step.
  claim if old chip.is_running and is_saved(old supervisor, old chip) { is_saved(supervisor, chip) }

  // Only a poll can feed the timer, await a task or forgive a failure, and only a tick can reset.
  claim if step is not :poll | :tick { chip.elapsed == old chip.elapsed }
  claim if step != :tick {
    chip.is_running == old chip.is_running and chip.cause == old chip.cause
  }

  claim if step != :poll {
    supervisor.strikes == old supervisor.strikes
      and supervisor.healthy_ticks == old supervisor.healthy_ticks
  }

  claim if step != :poll {
    every task: Task {
      if supervisor.waiting.has(task) {
        (old supervisor.waiting).has(task) and step != :check_in(task)
      }
    }
  }

  claim if step == :poll and old chip.is_running {
    is_polled(old supervisor, old chip, supervisor, chip)
  }

  claim if step == :tick and old chip.is_running {
    chip.is_running == (old chip.elapsed < chip.window.closes)
      and Int(chip.elapsed) == Int(old chip.elapsed) + Int(chip.is_running)
      and chip.cause == if chip.is_running { old chip.cause } else { :too_late }
  }

  claim if (old supervisor).awaits_unheard() and step is not :resume(_) {
    supervisor.awaits_unheard()
  }

  claim every task: Task {
    if (old supervisor.unheard).has(task) and step != :check_in(task) {
      supervisor.unheard.has(task)
    }
  }

  claim if not (old supervisor.unheard).intersection((old supervisor).on_duty()).is_empty() {
    supervisor.strikes == old supervisor.strikes
  }

  match step {
    :begin(task) => with Board = edit chip { _ = supervisor.begin(task) }
    :check_in(task) => with Board = edit chip { supervisor.check_in(task) }
    :pause(task) => with Board = edit chip { _ = supervisor.pause(task) }
    :resume(task) => with Board = edit chip { supervisor.resume(task) }
    :poll => poll(edit supervisor, edit chip)
    :tick => chip.tick()
  }
}

spec fn is_at_rest(supervisor: Supervisor, task: Task) -> Bool {
  supervisor.paused.has(task) and not supervisor.running.has(task)
}

spec fn is_saved(supervisor: Supervisor, chip: Chip) -> Bool { supervisor.is_saved_in(chip.memory) }

// Takes steps until they run out or the chip resets.
fn run(edit supervisor: Supervisor, edit chip: Chip, steps: [Step]) {
  proved require chip.is_running and is_saved(supervisor, chip)

  claim is_saved(supervisor, chip) and supervisor.failures == old supervisor.failures
  claim chip.cause == if chip.is_running { old chip.cause } else { :too_late }
  claim every task: Task {
    if (old supervisor.running).has(task) and not steps.has(:check_in(task)) {
      supervisor.running.has(task)
    }
  }

  claim every task: Task {
    if is_at_rest(old supervisor, task) and not steps.has(:resume(task)) {
      is_at_rest(supervisor, task)
    }
  }

  for step in steps {
    invariant chip.is_running and chip.cause == old chip.cause and is_saved(supervisor, chip)

    take_step(edit supervisor, edit chip, step)
    if not chip.is_running { return }
  }
}
