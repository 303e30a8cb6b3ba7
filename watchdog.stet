// A supervisor that feeds a windowed watchdog only when every task has checked in.
//
// A *round* runs from one feed to the next. Each task that's on duty has to check in at least once
// in every round, unless it has a deadline. Then it holds up the feed only while it's late.
//
// - A task is *active* if it may begin new work: the mode allows it, and it isn't paused.
// - It's *at work* from its `begin` to its `check_in`. The set of those is called `running`.
// - It's *on duty* if it's active or at work. Otherwise it *rests*, and needn't check in.

pub module

must not panic

part proofs/supervisor

import hint
import ./board { Board, ResetCause, Ticks, retained_words }
import ./deadlines { Deadlines }
import ./record { History, Record }
import ./recovery
import ./roster { Roster, Task, TaskSet }
import ./seal { seal }

pub type FailureCount = record.FailureCount
pub type Strikes = record.Strikes
pub type Mode = recovery.Mode
pub type Policy = recovery.Policy

pub type Blame = record.Blame

pub unique type Supervisor {
  pub readonly roster: Roster,
  pub readonly policy: Policy,
  // Why the machine last started.
  pub readonly cause: ResetCause,
  // Whether this boot threw a damaged record away, and started the counts again.
  pub readonly found_damage: Bool,
  // Who caused the latest watchdog reset, even if there have been power cuts since.
  pub readonly blame: Blame,
  // How many watchdog resets there have been.
  pub readonly failures: FailureCount,
  // How many of those haven't been forgiven.
  pub readonly strikes: Strikes,
  // Progress toward the healthy stretch that forgives them. It stops at the stretch's length.
  internal readonly healthy_ticks: Ticks = 0,
  // This mode's tasks, paused or not, that haven't checked in since the stretch began.
  internal readonly unheard: TaskSet,
  // The tasks whose check-ins are missing. One with no deadline is here until it checks in during
  // this round. One with a deadline is here from a poll that finds it late until it checks in or is
  // paused.
  pub readonly waiting: TaskSet,
  // The tasks that have begun some work, and haven't checked in since.
  pub readonly running: TaskSet = TaskSet {},
  // The tasks that firmware has paused since the boot, and not resumed.
  pub readonly paused: TaskSet = TaskSet {},
  internal readonly deadlines: Deadlines,
  // The record's word of suspects, as it was last stored. A hang may stop the supervisor too, so
  // every call stores it, and doesn't wait until the deadline to note who's missing.
  internal readonly sealed_suspects: u64,
  // The last three are only kept for speed, and come from `cached`. The first is `active()`.
  cached_active: TaskSet,
  // The active tasks that have no deadline, and aren't unheard. One test of this keeps them clear
  // of every rarer case.
  internal readonly routine: TaskSet,
  // The sealed suspects at the start of a round in which no task is at work.
  sealed_new_round: u64,
}
  claim not @roster.essential.is_empty()
  // An essential task is never paused.
  claim @paused.bits & @roster.essential.bits == 0

  // It never waits for a task that it doesn't let begin, except to finish work that's under way.
  claim @waiting.bits & ~@on_duty().bits == 0

  // Safe mode leaves no optional task at work, or holding up the healthy stretch.
  claim (@running.bits | @unheard.bits) & ~tasks_in(@mode(), @roster).bits == 0

  // What's kept for speed is never out of date.
  claim @cached_active == tasks_in(@mode(), @roster).difference(@paused)
  claim @routine == untimed(@cached_active, @roster).difference(@unheard)
  claim @sealed_new_round == seal_suspects_of(untimed(@cached_active, @roster), TaskSet {})
  claim @sealed_suspects == seal_suspects_of(@waiting, @running)

// With no essential task, safe mode would feed the timer while nothing held the temperature.
pub data NoEssentialTask {}

NoEssentialTask is Shown {
  fn text(self) -> Text { "the roster has no essential task" }
}

// Call this once each time that the machine starts. It reads the record, and if the watchdog reset
// the machine, it counts the failure and settles the blame. Register every task first, since
// the other calls panic on one that came later.
pub fn Supervisor.boot(take roster: Roster, policy: Policy = Policy {}) -> Supervisor
    fails NoEssentialTask uses Board {
  claim fails == (old roster).essential.is_empty()
  claim if succeeds {
    result.waiting == untimed(result.active(), result.roster) and result.running.is_empty()
  }

  claim if succeeds { result.paused.is_empty() and result.awaits_unheard() }

  claim Board.feed never called

  if roster.essential.is_empty() { fail NoEssentialTask {} }
  cause = Board.reset_cause()
  found = record.load()
  outcome = recovery.recover(found, cause, roster.everyone, policy)
  mode = recovery.mode_after(outcome.history.strikes, policy)
  unheard = tasks_in(mode, roster)
  (active, routine, sealed_suspects) = cached(roster, mode, TaskSet {}, unheard)
  waiting = untimed(active, roster)
  deadlines = Deadlines(roster)
  supervisor = Supervisor {
    roster,
    policy,
    cause,
    found_damage: outcome.found_damage,
    blame: outcome.blame,
    failures: outcome.history.failures,
    strikes: outcome.history.strikes,
    unheard,
    waiting,
    deadlines,
    sealed_suspects,
    cached_active: active,
    routine,
    sealed_new_round: sealed_suspects,
  }

  if outcome.mark is some(mark) {
    record.start_over(sealed_suspects, outcome.blame, outcome.history, mark)
  } else {
    record.update(sealed_suspects, outcome.blame, outcome.history, cause)
  }

  supervisor
}

pub fn Supervisor.mode(self) -> Mode {
  claim (result == :safe) == (@strikes >= @policy.strike_limit)

  recovery.mode_after(@strikes, @policy)
}

// The tasks that may begin new work: those that the current mode allows, and that aren't paused.
pub fn Supervisor.active(self) -> TaskSet { @cached_active }

// The tasks that have to check in. One that was paused while at work may yet hang, so it rests only
// once it has finished.
internal fn Supervisor.on_duty(self) -> TaskSet { @active().union(@running) }

// Call this before each piece of a task's work, and `check_in` after it. A task that hangs in
// between is then named even if it had already checked in during this round. It returns false if
// the task must skip its work, because it's paused, or optional in safe mode. That may end at the
// next poll, so a task that's refused has to try again in time to check in within one window, or
// its deadline. A task that was paused at work may begin again until it checks in, since that's the
// same piece of work, and it gets no more time for it.
pub inline fn Supervisor.begin(edit self, task: Task) -> Bool uses Board {
  // The first test implies the second. It's there to be shared with the one below.
  require @routine.has(task) or @roster.everyone.has(task)

  claim Board.feed never called
  claim @waiting == old @waiting
  claim if (old self).awaits_unheard() { @awaits_unheard() }
  claim result
    == if @paused.has(task) {
      (old @running).has(task)
    } else if @mode() == :safe {
      @roster.essential.has(task)
    } else {
      @roster.everyone.has(task)
    }

  // No other task is taken to be at work, and so blamed for a reset.
  claim every other: Task {
    @running.has(other) == ((result and other == task) or (old @running).has(other))
  }

  // A task that's turned away owes no check-in, so it can stop without causing a reset.
  claim result or not (@running.has(task) or @waiting.has(task))

  prove if @routine.has(task) { @active().has(task) and not @roster.timed.has(task) }
  if not @routine.has(task) {
    hint.cold_path()
    if not @on_duty().has(task) { return false }
    if @roster.timed.has(task) {
      @deadlines.begin(@roster, task, Board.elapsed_ticks(), @running.has(task))
    }
  }

  proof task_on_duty_may_be_at_work(self, task)
  proof flips_are_right(@waiting, @running, task)

  // Most often the task isn't a suspect. If it is, it's taken out of the word before it's put in.
  if @sealed_suspects & u64(task.bit()) != 0 {
    @sealed_suspects ^= if @running.has(task) { task.flips } else { task.missing_flips() }
  }

  @sealed_suspects ^= task.flips
  @running.add(task)
  record.save_sealed_suspects(@sealed_suspects)
  true
}

pub inline fn Supervisor.check_in(edit self, task: Task) uses Board {
  require @routine.has(task) or @roster.everyone.has(task)

  claim Board.feed never called
  claim every other: Task {
    @waiting.has(other) == (other != task and (old @waiting).has(other))
  }

  claim every other: Task {
    @running.has(other) == (other != task and (old @running).has(other))
  }

  claim if (old self).awaits_unheard() { @awaits_unheard() }
  claim if (old @routine).has(task) {
    @unheard == old @unheard and @routine == old @routine and identical(@deadlines, old @deadlines)
  }

  // In normal mode, no task checks in that the supervisor wouldn't miss, unless it's paused.
  claim @active().has(task) or @mode() == :safe or @paused.has(task)

  if not @routine.has(task) {
    hint.cold_path()
    if @roster.timed.has(task) { @deadlines.restart(@roster, task, Board.elapsed_ticks()) }

    // A resting task's check-in shows nothing about its health.
    if @unheard.has(task) and @on_duty().has(task) {
      hint.cold_path()
      @unheard.remove(task)
      @routine = untimed(@cached_active, @roster).difference(@unheard)
    }
  }

  proof flips_are_right(@waiting, @running, task)

  prove (@running.bits & task.bit() == task.bit()) == @running.has(task)

  // Written this way, the test is one that the compiler can drop after a `begin`.
  if @running.bits & task.bit() == task.bit() {
    @sealed_suspects ^= task.flips
  } else if @waiting.has(task) {
    @sealed_suspects ^= task.missing_flips()
  }

  @waiting.remove(task)
  @running.remove(task)
  record.save_sealed_suspects(@sealed_suspects)
}

// Rests an optional task for as long as firmware likes, or until the next boot. Returns true if the
// task is now paused, which an essential one never is. Work that it has already begun may go on,
// and still has to end in a check-in, or a hang would go unnoticed.
pub fn Supervisor.pause(edit self, task: Task) -> Bool uses Board {
  require @roster.everyone.has(task)

  claim Board.feed never called
  claim if (old self).awaits_unheard() { @awaits_unheard() }
  claim result == not @roster.essential.has(task)
  claim every other: Task {
    @paused.has(other) == ((result and other == task) or (old @paused).has(other))
  }

  claim if not result or (old @paused).has(task) {
    identical(self, old self) and Board.store never called
  }

  // No other task is let off, and nor is work that's under way.
  claim @running == old @running
  claim every other: Task {
    if other != task { @waiting.has(other) == (old @waiting).has(other) }
  }

  if @roster.essential.has(task) { return false }
  if @paused.has(task) { return true }

  // If a task with a deadline has run over its work limit, the next poll finds it late again.
  var waiting = copy @waiting
  if @roster.timed.has(task) or not @running.has(task) { waiting.remove(task) }
  @set_waiting(waiting)
  @deadlines.pause(task)

  proof optional_task_may_be_paused(self, task)
  mode = @mode()
  @paused.add(task)
  (@cached_active, @routine, @sealed_new_round) = cached(@roster, mode, @paused, @unheard)
  true
}

// Ends a task's pause. It may begin at once, unless safe mode rests it. Its deadline counts from
// now, and if it has none, it's awaited from the next feed on.
pub fn Supervisor.resume(edit self, task: Task) uses Board {
  require @roster.everyone.has(task)

  claim Board.feed never called
  claim every other: Task {
    @paused.has(other) == (other != task and (old @paused).has(other))
  }

  claim if not (old @paused).has(task) { identical(self, old self) }
  claim @waiting == old @waiting and @running == old @running

  if not @paused.has(task) { return }
  mode = @mode()
  @paused.remove(task)
  (@cached_active, @routine, @sealed_new_round) = cached(@roster, mode, @paused, @unheard)

  // Work that's under way gets no more time, or pausing and resuming could hide a hang for ever.
  if not @running.has(task) { @deadlines.restart(@roster, task, Board.elapsed_ticks()) }
}

// Feeds the timer if its window is open, it reads at least 1, and no check-in is missing. Call it
// at least once in every tick, after the tasks.
pub inline fn Supervisor.poll(edit self) uses Board {
  claim before Board.feed() {
    last Board.feed_window() returned window
      and last Board.elapsed_ticks() returned elapsed
      and window.opens <= elapsed <= window.closes
  }

  claim before Board.feed() {
    every task: Task { not (old @waiting).has(task) }
  }

  // No task on duty is past its deadline or its work limit.
  claim before Board.feed() {
    last Board.elapsed_ticks() returned elapsed and every task: Task {
      if timed((old self).on_duty(), old @roster).has(task) {
        elapsed <= (old @deadlines).due[task.index]
      }
    }
  }

  // A check-in counts toward one feed only.
  claim if Board.feed called { @waiting == untimed(@on_duty(), @roster) }
  claim (old @waiting).bits & ~@waiting.bits == 0
  claim Board.feed.calls.size <= 1
  claim untimed(@waiting, @roster)
    == untimed(if Board.feed called { @on_duty() } else { old @waiting }, @roster)

  claim @running == old @running and @paused == old @paused
  claim if (old self).awaits_unheard() { @awaits_unheard() }

  // A poll may end safe mode, but never rests a task.
  claim (old self).active().bits & ~@active().bits == 0
  claim (old @unheard).bits & ~@unheard.bits == 0

  // Nothing is forgiven until every task on duty has checked in.
  claim if not (old @unheard).intersection((old self).on_duty()).is_empty() {
    @strikes == old @strikes
  }

  has_deadlines = not @roster.timed.is_empty()
  if not has_deadlines and not @waiting.is_empty() { return }
  elapsed = Board.elapsed_ticks()

  // Any poll may be the last before a reset, so even one that can't feed notes who's late.
  if has_deadlines {
    hint.cold_path()
    @await_late(elapsed)
  }

  if not @waiting.is_empty() or not Board.feed_window().has(elapsed) { return }

  // A feed may lose the part of a tick that has passed. If it counted no whole one, a loop that's
  // faster than a tick could stop time altogether.
  if elapsed == 0 { return }

  Board.feed()
  if has_deadlines {
    @deadlines.feed(@roster, timed(@on_duty(), @roster), elapsed)
  }

  prove @unheard.intersection(@on_duty()) == (old @unheard).intersection((old self).on_duty())
  if @strikes > 0 { @count_healthy(elapsed) }
  prove @strikes == old @strikes or (old @unheard).intersection((old self).on_duty()).bits == 0
  @waiting = untimed(@on_duty(), @roster)
  @sealed_suspects = if @running.is_empty() {
    @sealed_new_round
  } else {
    hint.cold_path()
    seal_suspects_of(@waiting, @running)
  }

  prove @sealed_suspects == seal_suspects_of(@waiting, @running)
  prove @waiting.bits & ~@on_duty().bits == 0
  prove untimed(@waiting, @roster) == @waiting
  record.save_sealed_suspects(@sealed_suspects)
}

inline fn Supervisor.await_late(edit self, elapsed: Ticks) {
  claim untimed(@waiting, @roster) == untimed(old @waiting, @roster)

  waiting = @waiting.union(@deadlines.late(timed(@on_duty(), @roster), elapsed))
  if waiting != @waiting { @set_waiting(waiting) }
}

// Changes who's awaited, and brings the record up to date.
inline fn Supervisor.set_waiting(edit self, waiting: TaskSet) {
  proved require waiting.bits & ~@on_duty().bits == 0

  @waiting = waiting
  @sealed_suspects = seal_suspects_of(@waiting, @running)
  record.save_sealed_suspects(@sealed_suspects)
}

inline fn Supervisor.count_healthy(edit self, ticks: Ticks) {
  claim (old self).active().bits & ~@active().bits == 0
  claim (old @unheard).bits & ~@unheard.bits == 0
  claim @strikes == old @strikes or (old @unheard).intersection((old self).on_duty()).bits == 0

  total = Int(@healthy_ticks) + Int(ticks)
  if total < @policy.healthy_stretch or not @unheard.intersection(@on_duty()).is_empty() {
    @healthy_ticks = u32(min(total, Int(@policy.healthy_stretch)))
    return
  }

  @healthy_ticks = 0
  @strikes = recovery.forgive(@strikes, @policy)
  @unheard = @roster.everyone
  mode = recovery.mode_after(@strikes, @policy)
  (@cached_active, @routine, @sealed_new_round) = cached(@roster, mode, @paused, @unheard)
  record.save_history(History { failures: @failures, strikes: @strikes })
}

// The supervisor's cached fields, which follow from the mode and from who's paused or unheard.
inline fn cached(
  roster: Roster,
  mode: Mode,
  paused: TaskSet,
  unheard: TaskSet,
) -> (TaskSet, TaskSet, u64) {
  active = tasks_in(mode, roster).difference(paused)
  awaited = untimed(active, roster)
  (active, awaited.difference(unheard), seal_suspects_of(awaited, TaskSet {}))
}

// The tasks that a mode allows, paused or not.
fn tasks_in(mode: Mode, roster: Roster) -> TaskSet {
  match mode {
    :normal => roster.everyone
    :safe => roster.essential
  }
}

// Those of the tasks that have deadlines, and those that have to check in during every round
// instead.
fn timed(tasks: TaskSet, roster: Roster) -> TaskSet { tasks.intersection(roster.timed) }
fn untimed(tasks: TaskSet, roster: Roster) -> TaskSet { tasks.difference(roster.timed) }

fn seal_suspects_of(waiting: TaskSet, running: TaskSet) -> u64 {
  record.seal_suspects(Blame { missing: waiting.union(running), running })
}
