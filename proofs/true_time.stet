// Follows a silent task on a board that keeps time in microseconds, for the laws about silence.

part of proved

// Takes steps until they run out or the board resets. Returns the time up to the end of the last
// step that the machine survived.
fn run_silent(
  edit supervisor: Supervisor,
  edit board: FineChip,
  steps: [FineStep],
  silent: Task,
  is_at_work: Bool,
) -> Int {
  proved require board.chip.is_running and can_be_late(supervisor, silent, is_at_work)
  proved require not steps.any(next => may_excuse(next.step, silent, is_at_work))

  spec start = Int(old board.chip.elapsed)
  spec limit = max(due_of(old supervisor, silent, is_at_work) - start, 0)

  claim result < longest_run(limit, board.chip.window)
  claim board.chip.window == old board.chip.window
  claim supervisor.roster.limits == old supervisor.roster.limits

  // `ticks` counts a whole tick for the part that each feed loses.
  var micros = 0
  spec var ticks = 0
  for next in steps {
    invariant board.chip.is_running and can_be_late(supervisor, silent, is_at_work)
    invariant micros <= ticks * micros_per_tick + board.part
    invariant bounds_true_ticks(
      ticks,
      board.chip.elapsed,
      due_of(supervisor, silent, is_at_work),
      start,
      limit,
    )

    spec before = board.chip.elapsed
    if next.step == :poll {
      poll_finely(edit supervisor, edit board, silent)
    } else {
      call_finely(edit supervisor, edit board, next.step, silent, is_at_work)
    }

    spec after = board.chip.elapsed
    spec ticks += Int(after != before)
    board.pass(next.wait)
    if not board.chip.is_running { break }
    spec ticks += Int(board.chip.elapsed) - after
    micros += next.wait
  }

  micros
}

// Until the first feed, the timer shows all of the ticks. From then on, it has shown at least half.
spec fn bounds_true_ticks(ticks: Int, elapsed: Int, due: Int, start: Int, limit: Int) -> Bool {
  (elapsed >= start and due <= start + limit and ticks <= elapsed - start)
    or ticks <= 2 * (limit - due) + 1 + elapsed
}

spec fn can_be_late(supervisor: Supervisor, task: Task, is_at_work: Bool) -> Bool {
  supervisor.roster.timed.has(task)
    and if is_at_work { supervisor.running.has(task) } else { supervisor.active().has(task) }
}

spec fn may_excuse(step: Step, task: Task, is_at_work: Bool) -> Bool {
  step == :check_in(task) or (step == :pause(task) and not is_at_work)
}

// The last reading at which the task's work, or else the task, can be in time.
spec fn due_of(supervisor: Supervisor, task: Task, is_at_work: Bool) -> Int {
  if is_at_work {
    supervisor.deadlines.work_end(task)
  } else {
    supervisor.deadlines.due[task.index]
  }
}

// A feed brings the task's due time nearer by the timer's reading, and loses no more time than
// that.
fn poll_finely(edit supervisor: Supervisor, edit board: FineChip, task: Task) {
  proved require board.chip.is_running and supervisor.roster.timed.has(task)
  proved require supervisor.on_duty().has(task)

  spec elapsed = old board.chip.elapsed
  spec due = (old supervisor.deadlines.due)[task.index]

  claim board.chip.is_running
  claim (board.chip.elapsed == elapsed and board.part == old board.part)
    or (elapsed > 0 and board.chip.elapsed == 0 and board.part == 0)
  claim supervisor.deadlines.due[task.index]
    == if board.chip.elapsed == elapsed { due } else { due - elapsed }
  claim supervisor.deadlines.gap_to_work_end == old supervisor.deadlines.gap_to_work_end
  claim supervisor.running == old supervisor.running
  claim if (old supervisor).active().has(task) { supervisor.active().has(task) }

  prove supervisor.on_duty().intersection(supervisor.roster.timed).bits & (u16(1) << task.index)
    != 0
  with Board = edit board { supervisor.poll() }
  prove if board.chip.elapsed == elapsed { supervisor.deadlines.due[task.index] == due }
  prove if board.chip.elapsed != elapsed { supervisor.deadlines.due[task.index] == due - elapsed }
  proof subset_has((old supervisor).active(), supervisor.active())
}

// No other call gives the task more time.
fn call_finely(
  edit supervisor: Supervisor,
  edit board: FineChip,
  step: Step,
  silent: Task,
  is_at_work: Bool,
) {
  proved require board.chip.is_running and can_be_late(supervisor, silent, is_at_work)
  proved require not may_excuse(step, silent, is_at_work)

  claim board.chip.is_running and can_be_late(supervisor, silent, is_at_work)
  claim board.chip.elapsed == old board.chip.elapsed and board.part == old board.part
  claim due_of(supervisor, silent, is_at_work) <= due_of(old supervisor, silent, is_at_work)

  with Board = edit board {
    match step {
      :begin(task) => _ = supervisor.begin(task)
      :check_in(task) => supervisor.check_in(task)
      :pause(task) => _ = supervisor.pause(task)
      :resume(task) => supervisor.resume(task)
      :poll | :tick => {}
    }
  }
}
