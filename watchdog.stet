// A supervisor that feeds a windowed watchdog only when every task has checked in.
//
// A *round* runs from one feed to the next. Each task has to check in at least once in every round.

pub module

must not panic

import ./board { Board, ResetCause }
import ./record { History }
import ./recovery
import ./roster { Roster, Task, TaskSet }

pub type FailureCount = record.FailureCount

pub type Blame = record.Blame

pub unique type Supervisor {
  pub readonly roster: Roster,
  // Why the machine last started.
  pub readonly cause: ResetCause,
  // Whether this boot threw a damaged record away, and started the counts again.
  pub readonly found_damage: Bool,
  // Who caused the latest watchdog reset, even if there have been power cuts since.
  pub readonly blame: Blame,
  // How many watchdog resets there have been.
  pub readonly failures: FailureCount,
  // The tasks that haven't checked in during this round.
  pub readonly waiting: TaskSet,
  // The tasks that have begun some work, and haven't checked in since.
  pub readonly running: TaskSet = TaskSet {},
}

// With no essential task, safe mode would feed the timer while nothing held the temperature.
pub data NoEssentialTask {}

NoEssentialTask is Shown {
  fn text(self) -> Text { "the roster has no essential task" }
}

// Call this once each time that the machine starts. It reads the record, and if the watchdog reset
// the machine, it counts the failure and settles the blame.
pub fn Supervisor.boot(take roster: Roster) -> Supervisor fails NoEssentialTask uses Board {
  claim fails == (old roster).essential.is_empty()
  claim if succeeds { result.waiting == result.roster.everyone }

  if roster.essential.is_empty() { fail NoEssentialTask {} }
  cause = Board.reset_cause()
  found = record.load()
  outcome = recovery.recover(found, cause, roster.everyone)
  waiting = roster.everyone
  supervisor = Supervisor {
    roster,
    cause,
    found_damage: outcome.found_damage,
    blame: outcome.blame,
    failures: outcome.history.failures,
    waiting,
  }

  // The power may be cut between any two of these. Until the cause is cleared, the old suspects
  // stay in place, and the next boot would blame them again without counting them again.
  record.save_history(History { ..outcome.history, is_counted: cause != :power_on })
  record.save_blame(outcome.blame)
  Board.clear_reset_cause()
  record.save_history(outcome.history)
  supervisor.save_suspects()
  supervisor
}

// Call this before each piece of a task's work, and `check_in` after it. A task that hangs in
// between is then named even if it had already checked in during this round.
pub fn Supervisor.begin(edit self, task: Task) uses Board {
  @running.add(task)
  @save_suspects()
}

pub fn Supervisor.check_in(edit self, task: Task) uses Board {
  claim every other: Task {
    @waiting.has(other) == (other != task and (old @waiting).has(other))
  }

  @waiting.remove(task)
  @running.remove(task)
  @save_suspects()
}

// Feeds the timer if its window is open and every task has checked in. Call it on every tick, after
// that tick's tasks.
pub fn Supervisor.poll(edit self) uses Board {
  claim before Board.feed() {
    last Board.feed_window() returned window
      and last Board.elapsed_ticks() returned elapsed
      and window.opens <= elapsed <= window.closes
  }

  claim before Board.feed() {
    every task: Task { not (old @waiting).has(task) }
  }

  // A check-in counts toward one feed only.
  claim Board.feed.calls.size <= 1
  claim @waiting == if Board.feed called { @roster.everyone } else { old @waiting }

  if not @waiting.is_empty() { return }
  elapsed = Board.elapsed_ticks()
  if not Board.feed_window().has(elapsed) { return }

  Board.feed()
  @waiting = @roster.everyone
  @save_suspects()
}

// A hang may stop the supervisor too, so it can't wait until the deadline to note who's missing.
fn Supervisor.save_suspects(self) {
  record.save_suspects(Blame { missing: @waiting.union(@running), running: @running })
}
