// When each task that has a deadline becomes late.
//
// The only clock is the watchdog's timer, which starts again at each feed. So these times count
// from the last feed too, and each feed brings them nearer. Nothing grows with the time that the
// machine has run, so nothing can wrap.

must not panic

import hint
import ./board { Ticks }
import ./roster { Roster, Task, TaskSet, max_tasks }

// At most a reading of the timer plus a work limit.
type Spare = Int where 0 <= it <= 2 * 0xffff_ffff

// There's room for a deadline plus a Spare.
const max_due = 3 * 0xffff_ffff

type Due = Int where 0 <= it <= max_due

pub type Deadlines {
  // For each task, the last reading of the timer at which it's in time.
  pub readonly due: [Due; max_tasks],
  // How much later than that its work limit runs out, if it's at work. No feed changes the gap.
  pub readonly spare: [Spare; max_tasks] = [0; max_tasks],
}
  claim every index in 0..max_tasks { @due[index] + @spare[index] <= max_due }

// The timer starts with the machine, so the time that the boot took counts.
pub fn Deadlines.new(roster: Roster) -> Deadlines {
  claim every index in 0..max_tasks { result.due[index] == roster.limits[index].deadline }

  hint.no_inline()
  var due: [Due; max_tasks] = [0; max_tasks]
  for index in 0..max_tasks { due[index] = Int(roster.limits[index].deadline) }
  Deadlines { due }
}

// This never puts the time off, so beginning again doesn't restart the work limit.
pub inline fn Deadlines.begin(
  edit self,
  roster: Roster,
  task: Task,
  elapsed: Ticks,
  is_at_work: Bool,
) {
  work_due = Int(elapsed) + Int(roster.limits[task.index].work)
  @due[task.index] = min(@due[task.index], work_due)
  if not is_at_work { @spare[task.index] = work_due - @due[task.index] }
}

// A paused task is held only to the limit on work that's under way.
pub fn Deadlines.pause(edit self, task: Task) {
  @due[task.index] += @spare[task.index]
  @spare[task.index] = 0
}

// The task has checked in, or has been resumed with no work under way.
pub fn Deadlines.restart(edit self, roster: Roster, task: Task, elapsed: Ticks) {
  @due[task.index] = Int(elapsed) + Int(roster.limits[task.index].deadline)
  @spare[task.index] = 0
}

// Which of these tasks are late.
pub fn Deadlines.late(self, watched: TaskSet, elapsed: Ticks) -> TaskSet {
  claim result.bits & ~watched.bits == 0
  claim every index in 0..max_tasks {
    has(result, index) == (has(watched, index) and elapsed > @due[index])
  }

  hint.no_inline()
  var bits = u16(0)
  for index in 0..max_tasks {
    if elapsed > @due[index] { bits |= u16(1) << index }
  }

  TaskSet { bits: bits & watched.bits }
}

// The timer has been fed at this reading. Tasks that weren't watched start afresh, since this may
// be the feed that ends their rest.
pub fn Deadlines.feed(edit self, roster: Roster, watched: TaskSet, elapsed: Ticks) {
  proved require @late(watched, elapsed).is_empty()

  claim every index in 0..max_tasks {
    @due[index]
      == if has(watched, index) {
        (old @due)[index] - elapsed
      } else {
        Int(roster.limits[index].deadline)
      }
  }

  hint.no_inline()
  for index in 0..max_tasks {
    @due[index] = if has(watched, index) {
      @due[index] - elapsed
    } else {
      Int(roster.limits[index].deadline)
    }
  }
}

fn has(tasks: TaskSet, index: Int) -> Bool {
  require 0 <= index < max_tasks

  tasks.bits & (u16(1) << index) != 0
}
