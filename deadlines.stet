// When each task that has a deadline becomes late.
//
// The only clock is the watchdog's timer, which starts again at each feed. So these times count
// from the last feed too, and each feed brings them nearer. Nothing grows with the time that the
// machine has run, so nothing can wrap.
//
// A task at work has two limits: its deadline, and the end of its work limit. It's *due* at the
// earlier one. A pause lifts the deadline, and then it's due at the end of its work limit, so that
// time is needed too. It's kept as a gap from the due time, since a feed then has only one time to
// move for each task. If a task that's due at 100 begins at 90 with a work limit of 25, the gap
// is 15.

must not panic

import hint
import ./board { Ticks }
import ./roster { Roster, Task, TaskSet, max_tasks }

const max_ticks = Int(Ticks.max_value())

// At most a reading of the timer plus a work limit.
type Gap = Int where 0 <= it <= 2 * max_ticks

// There's room for a deadline plus a Gap.
const max_due = 3 * max_ticks

type Due = Int where 0 <= it <= max_due

pub type Deadlines {
  // For each task, the last reading of the timer at which it's in time.
  pub readonly due: [Due; max_tasks],
  // From then to the end of its work limit. It's 0 if the task isn't at work.
  pub readonly gap_to_work_end: [Gap; max_tasks] = [0; max_tasks],
}
  claim every index in 0..max_tasks { @due[index] + @gap_to_work_end[index] <= max_due }

// The last reading of the timer at which a task that's at work is within its work limit.
pub fn Deadlines.work_end(self, task: Task) -> Due {
  @due[task.index] + @gap_to_work_end[task.index]
}

// The timer starts with the machine, so the time that the boot took counts.
pub fn Deadlines.new(roster: Roster) -> Deadlines {
  claim every index in 0..max_tasks { result.due[index] == roster.limits[index].deadline }

  hint.no_inline()
  var due: [Due; max_tasks] = [0; max_tasks]
  for index in 0..max_tasks { due[index] = Int(roster.limits[index].deadline) }
  Deadlines { due }
}

// This never puts the time off, so beginning again doesn't restart the work limit.
pub inline fn Deadlines.begin(
  edit self,
  roster: Roster,
  task: Task,
  elapsed: Ticks,
  is_at_work: Bool,
) {
  work_end = Int(elapsed) + Int(roster.limits[task.index].work)
  @due[task.index] = min(@due[task.index], work_end)
  if not is_at_work { @gap_to_work_end[task.index] = work_end - @due[task.index] }
}

// Lifts the deadline. A paused task is held only to the limit on work that's under way.
pub fn Deadlines.pause(edit self, task: Task) {
  @due[task.index] = @work_end(task)
  @gap_to_work_end[task.index] = 0
}

// The task has checked in, or has been resumed with no work under way.
pub fn Deadlines.restart(edit self, roster: Roster, task: Task, elapsed: Ticks) {
  @due[task.index] = Int(elapsed) + Int(roster.limits[task.index].deadline)
  @gap_to_work_end[task.index] = 0
}

// Which of these tasks are late.
pub fn Deadlines.late(self, tasks: TaskSet, elapsed: Ticks) -> TaskSet {
  claim result.bits & ~tasks.bits == 0
  claim every task: Task {
    result.has(task) == (tasks.has(task) and elapsed > @due[task.index])
  }

  hint.no_inline()
  var overdue = TaskSet {}
  for index in 0..max_tasks {
    invariant every task: Task {
      overdue.has(task) == (task.index < index and elapsed > @due[task.index])
    }

    if elapsed > @due[index] { overdue.add(Task.at(index)) }
  }

  overdue.intersection(tasks)
}

// The timer has been fed at this reading. These tasks' times come nearer, and the others start
// afresh, since this may be the feed that ends their rest.
pub fn Deadlines.feed(edit self, roster: Roster, tasks: TaskSet, elapsed: Ticks) {
  proved require @late(tasks, elapsed).is_empty()

  claim every task: Task {
    @due[task.index]
      == if tasks.has(task) {
        (old @due)[task.index] - elapsed
      } else {
        Int(roster.limits[task.index].deadline)
      }
  }

  hint.no_inline()
  for index in 0..max_tasks {
    @due[index] = if tasks.has(Task.at(index)) {
      @due[index] - elapsed
    } else {
      Int(roster.limits[index].deadline)
    }
  }
}
