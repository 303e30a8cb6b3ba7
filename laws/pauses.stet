// The law about a task that's paused.

part of proved

// Runs any firmware, pauses any optional task that isn't at work, and runs any firmware that
// doesn't resume it. The task starts no work and no feed waits for it, in either mode and whatever
// its deadline. If the machine resets, the next boot doesn't name it, and has nothing paused.
pub fn paused_task_rests(
  edit chip: Chip,
  roster: Roster,
  policy: Policy,
  earlier: [Step],
  task: Task,
  later: [Step],
) -> Bool {
  require not roster.essential.is_empty(), not roster.essential.has(task)
  require not later.has(:resume(task))

  claim succeeds and result

  var first = boot(edit chip, roster, policy)
  run(edit first, edit chip, earlier)
  if not chip.is_running or first.running.has(task) { return true }

  take_step(edit first, edit chip, :pause(task))
  run(edit first, edit chip, later)
  proof watchdog.resting_task_is_not_awaited(first, task)
  if first.running.has(task) or first.waiting.has(task) { return false }
  if chip.is_running { return true }

  second = boot(edit chip, roster, policy)
  not second.blame.missing.has(task) and second.paused.is_empty()
}
