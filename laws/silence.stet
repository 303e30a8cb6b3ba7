// The laws that a task which stays silent brings a reset.

part of proved

// No task's silence goes unnoticed, whatever the others do. Its last check-in may earn one more
// feed, so if it has no deadline, the reset comes within two windows. Once it's at work, no pausing
// or resuming puts that off.
pub fn silent_task_brings_reset(
  edit supervisor: Supervisor,
  edit chip: Chip,
  steps: [Step],
  silent: Task,
) {
  require supervisor.running.has(silent)
    or (supervisor.active().has(silent) and not steps.has(:pause(silent)))
  require not supervisor.roster.timed.has(silent), not steps.has(:check_in(silent))

  claim if steps.count(step => step == :tick) > 2 * Int(chip.window.closes) { not chip.is_running }

  for at, step in steps {
    invariant supervisor.running.has(silent)
      or (supervisor.active().has(silent) and not steps.has(:pause(silent)))
    invariant if chip.is_running {
      steps[..at].count(done => done == :tick)
        <= Int(chip.elapsed)
          + if supervisor.waiting.has(silent) { Int(chip.window.closes) } else { 0 }
    }

    take_step(edit supervisor, edit chip, step)
  }
}

// The laws below are about tasks with deadlines, however often the supervisor is polled. They're in
// true time, on a board whose timer can't show part of a tick. Each returns how many microseconds
// the machine lasted.

// Firmware takes a step, and then any part of a tick passes, or none of it.
pub data FineStep { step: Step, wait: Micros } where step != :tick

// A task with a deadline that begins some work and never checks in brings a reset within twice its
// work limit and one window, however it's paused, resumed or begun again.
pub fn jammed_task_brings_reset(
  edit supervisor: Supervisor,
  edit board: FineChip,
  jammed: Task,
  steps: [FineStep],
) -> Int {
  require board.chip.is_running and supervisor.roster.timed.has(jammed)
  require supervisor.active().has(jammed) and not supervisor.running.has(jammed)
  require not steps.any(next => next.step == :check_in(jammed))

  claim result < longest_run(supervisor.roster.limits[jammed.index].work, board.chip.window)

  with Board = edit board { _ = supervisor.begin(jammed) }
  run_silent(edit supervisor, edit board, steps, jammed, is_at_work: true)
}

// One that checks in, and then never again, brings a reset within twice its deadline and one
// window, unless it's paused.
pub fn dead_task_brings_reset(
  edit supervisor: Supervisor,
  edit board: FineChip,
  dead: Task,
  steps: [FineStep],
) -> Int {
  require board.chip.is_running and supervisor.roster.timed.has(dead)
  require supervisor.active().has(dead)
  require not steps.any(next => next.step == :check_in(dead) or next.step == :pause(dead))

  claim result < longest_run(supervisor.roster.limits[dead.index].deadline, board.chip.window)

  with Board = edit board { supervisor.check_in(dead) }
  run_silent(edit supervisor, edit board, steps, dead, is_at_work: false)
}

// So does one that never checks in at all, counting from the boot.
pub fn task_dead_from_boot_brings_reset(
  edit board: FineChip,
  roster: Roster,
  policy: Policy,
  dead: Task,
  steps: [FineStep],
) -> Int {
  require not roster.essential.is_empty(), board.chip.is_running and roster.timed.has(dead)
  require not steps.any(next => next.step == :check_in(dead) or next.step == :pause(dead))

  claim succeeds and result < longest_run(roster.limits[dead.index].deadline, board.chip.window)

  var supervisor = with Board = edit board { Supervisor.boot(roster, policy) }
  if not supervisor.active().has(dead) { return 0 }
  run_silent(edit supervisor, edit board, steps, dead, is_at_work: false)
}

spec fn longest_run(limit: Int, window: Window) -> Int {
  (2 * limit + window.closes + 2) * micros_per_tick
}
