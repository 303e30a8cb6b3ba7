// The tasks that a supervisor watches, and sets of them.

pub module

must not panic

import ./board { Ticks }
import ./seal { flips_of }

// The retained record has one bit for each task, in a field of this width.
pub const max_tasks = 16

// Use a Task only with the roster that it came from.
pub type Task {
  pub readonly index: Int,
  // The bits that flip in the record's word of suspects, when this task becomes both missing and
  // running or stops being both. The low 16 are the task's bit in a TaskSet.
  internal readonly flips: u64,
} where 0 <= index < max_tasks
  claim @flips == flips_of(@index) ^ flips_of(max_tasks + @index)
  claim u16.wrap(@flips) == u16(1) << @index

pub Task is Equal

internal fn Task.at(index: Int) -> Task {
  require 0 <= index < max_tasks

  Task { index, flips: flips_of(index) ^ flips_of(max_tasks + index) }
}

// The bits that flip when it only becomes missing, or stops being so.
internal fn Task.missing_flips(self) -> u64 { flips_of(@index) }

internal fn Task.bit(self) -> u16 { u16.wrap(@flips) }

// Bit n stands for the task whose index is n.
pub data TaskSet { bits: u16 = 0 }

pub fn TaskSet.has(self, task: Task) -> Bool { @bits & task.bit() != 0 }

pub fn TaskSet.is_empty(self) -> Bool {
  claim result == every task: Task { not @has(task) }

  // A set that isn't empty has the task at its lowest bit.
  prove if @bits != 0 { @has(Task.at(@bits.trailing_zeros())) }
  @bits == 0
}

pub fn TaskSet.union(self, other: TaskSet) -> TaskSet {
  claim every task: Task { result.has(task) == (@has(task) or other.has(task)) }

  TaskSet { bits: @bits | other.bits }
}

internal fn TaskSet.intersection(self, other: TaskSet) -> TaskSet {
  claim every task: Task { result.has(task) == (@has(task) and other.has(task)) }

  TaskSet { bits: @bits & other.bits }
}

internal fn TaskSet.difference(self, other: TaskSet) -> TaskSet {
  claim every task: Task { result.has(task) == (@has(task) and not other.has(task)) }

  TaskSet { bits: @bits & ~other.bits }
}

pub fn TaskSet.add(edit self, task: Task) {
  claim every other: Task { @has(other) == (other == task or (old self).has(other)) }

  @bits |= task.bit()
}

pub fn TaskSet.remove(edit self, task: Task) {
  claim every other: Task { @has(other) == (other != task and (old self).has(other)) }

  @bits &= ~task.bit()
}

// Only essential tasks run in safe mode.
pub type Role = essential | optional

pub type RosterError = too_many_tasks | duplicate_name

RosterError is Shown {
  fn text(self) -> Text {
    match self {
      :too_many_tasks => "a roster holds at most {max_tasks} tasks"
      :duplicate_name => "two tasks have the same name"
    }
  }
}

// This is apart from RosterError, so that firmware with no deadlines has no cases to add.
pub type DeadlineError = bad_deadline | bad_work_limit

DeadlineError is Shown {
  fn text(self) -> Text {
    match self {
      :bad_deadline => "a deadline is from 1 to {Ticks.max_value()} ticks"
      :bad_work_limit => "a work limit is from 1 tick up to the deadline"
    }
  }
}

// A task with no work limit has its deadline as one. That matters only if it's paused at work,
// since otherwise its deadline began to count before its work did.
internal data Limits { deadline: Ticks = 1, work: Ticks = 1 } where 1 <= work <= deadline

// The record knows a task only by its position, so register the same tasks in the same order at
// every boot, whatever the mode.
pub type Roster {
  names: List<Text> = [],
  pub readonly everyone: TaskSet = TaskSet {},
  pub readonly essential: TaskSet = TaskSet {},
  // The tasks that have deadlines. Only their limits mean anything.
  pub readonly timed: TaskSet = TaskSet {},
  internal readonly limits: [Limits; max_tasks] = [Limits {}; max_tasks],
} where names.size <= max_tasks
  claim @essential.bits & ~@everyone.bits == 0
  claim @timed.bits & ~@everyone.bits == 0
  claim Int(@everyone.bits) == (1 << @names.size) - 1

pub fn Roster.new() -> Roster { Roster {} }

pub fn Roster.register(edit self, name: Str, role: Role) -> Task fails RosterError {
  claim fails == (old @names.size == max_tasks or (old @names).any(taken => taken == name))
  claim if fails { identical(self, old self) }

  // The task is new, so no other can check in for it. It has the name and the role that it was
  // given.
  claim if succeeds { @everyone.has(result) and not (old @everyone).has(result) }
  claim if succeeds { @essential.has(result) == (role == :essential) }
  claim if succeeds {
    result.index == old @names.size and @names == old @names + [name]
  }

  // The other tasks stay as they were.
  claim if succeeds {
    every other: Task {
      if other != result {
        @everyone.has(other) == (old @everyone).has(other)
          and @essential.has(other) == (old @essential).has(other)
      }
    }
  }

  // It has no deadline.
  claim @timed == old @timed and @limits == old @limits
  claim if succeeds { not @timed.has(result) }

  if @names.size == max_tasks { fail :too_many_tasks }
  if @names.any(taken => taken == name) { fail :duplicate_name }

  task = Task.at(@names.size)
  @names.push(name)
  @everyone.add(task)
  if role == :essential { @essential.add(task) }
  task
}

// Registers a task that needn't check in between every two feeds. The deadline is the most ticks
// allowed between its check-ins, and the work limit is the most from `begin` to `check_in`.
//
// A hang between two pieces of work goes unnoticed for the whole deadline, whatever the work limit.
// So with the bundled heat model and window, give a thermostat at most 3,000 ticks, or it can cook
// the eggs.
pub fn Roster.register_with_deadline(
  edit self,
  name: Str,
  role: Role,
  deadline: Int,
  work_limit: Int? = none,
) -> Task fails RosterError | DeadlineError {
  work = work_limit else deadline
  if not 1 <= deadline <= Ticks.max_value() { fail DeadlineError.bad_deadline }
  if not 1 <= work <= deadline { fail DeadlineError.bad_work_limit }

  task = @register(name, role)
  @timed.add(task)
  @limits[task.index] = Limits { deadline: u32(deadline), work: u32(work) }
  task
}

// Returns the tasks' names, in the order that they were registered.
pub fn Roster.names_of(self, tasks: TaskSet) -> List<Text> {
  spec indexes = range_list(0, @names.size).filter(index => (tasks.bits >> index) & 1 == 1)

  claim result == indexes.map(index => @names[index])

  var found = List<Text>()
  for index, name in @names {
    invariant found == range_list(0, index)
      .filter(done => (tasks.bits >> done) & 1 == 1)
      .map(done => @names[done])

    prove tasks.has(Task.at(index)) == ((tasks.bits >> index) & 1 == 1)
    if tasks.has(Task.at(index)) { found.push(name) }
  }

  found
}
