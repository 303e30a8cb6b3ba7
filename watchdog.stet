// A supervisor that feeds a windowed watchdog only when every task has checked in.
//
// A *round* runs from one feed to the next. Each task has to check in at least once in every round.

pub module

must not panic

import ./board { Board }
import ./roster { Roster, Task, TaskSet }

pub unique type Supervisor {
  pub readonly roster: Roster,
  // The tasks that haven't checked in during this round.
  pub readonly waiting: TaskSet,
}

// With no essential task, safe mode would feed the timer while nothing held the temperature.
pub data NoEssentialTask {}

NoEssentialTask is Shown {
  fn text(self) -> Text { "the roster has no essential task" }
}

// Call this once each time that the machine starts.
pub fn Supervisor.boot(take roster: Roster) -> Supervisor fails NoEssentialTask {
  claim fails == (old roster).essential.is_empty()
  claim if succeeds { result.waiting == result.roster.everyone }

  if roster.essential.is_empty() { fail NoEssentialTask {} }
  waiting = roster.everyone
  Supervisor { roster, waiting }
}

pub fn Supervisor.check_in(edit self, task: Task) {
  claim every other: Task {
    @waiting.has(other) == (other != task and (old @waiting).has(other))
  }

  @waiting.remove(task)
}

// Feeds the timer if its window is open and every task has checked in. Call it on every tick, after
// that tick's tasks.
pub fn Supervisor.poll(edit self) uses Board {
  claim before Board.feed() {
    last Board.feed_window() returned window
      and last Board.elapsed_ticks() returned elapsed
      and window.opens <= elapsed <= window.closes
  }

  claim before Board.feed() {
    every task: Task { not (old @waiting).has(task) }
  }

  // A check-in counts toward one feed only.
  claim Board.feed.calls.size <= 1
  claim @waiting == if Board.feed called { @roster.everyone } else { old @waiting }

  if not @waiting.is_empty() { return }
  elapsed = Board.elapsed_ticks()
  if not Board.feed_window().has(elapsed) { return }

  Board.feed()
  @waiting = @roster.everyone
}
