// The terms and lemmas for proofs about the supervisor's state.

part of watchdog

// Whether a feed will show that every task that's on duty and has no deadline has checked in during
// this stretch. Only `resume` can make it false.
internal spec fn Supervisor.awaits_unheard(self) -> Bool {
  every task: Task {
    if @unheard.has(task) and @on_duty().has(task) { @waiting.has(task) or @roster.timed.has(task) }
  }
}

// Whether the record in this memory is up to date.
internal spec fn Supervisor.is_saved_in(self, memory: [u64; retained_words]) -> Bool {
  record.holds(memory, @saved_record())
}

internal spec fn Supervisor.saved_record(self) -> Record {
  Record {
    suspects: Blame { missing: @waiting.union(@running), running: @running },
    blame: @blame,
    history: History { failures: @failures, strikes: @strikes },
  }
}

internal proof fn resting_task_is_not_awaited(supervisor: Supervisor, task: Task) {
  require supervisor.paused.has(task), not supervisor.running.has(task)

  claim not supervisor.waiting.has(task)
}

// Adding it to `running` keeps the supervisor's claims about that set.
proof fn task_on_duty_may_be_at_work(supervisor: Supervisor, task: Task) {
  require supervisor.on_duty().has(task)

  spec running = supervisor.running.bits | task.bit()
  spec tasks = tasks_in(supervisor.mode(), supervisor.roster)

  claim supervisor.waiting.bits & ~(supervisor.active().bits | running) == 0
  claim (running | supervisor.unheard.bits) & ~tasks.bits == 0
}

// Flipping a task's bits gives the word that sealing the new sets would.
proof fn flips_are_right(waiting: TaskSet, running: TaskSet, task: Task) {
  spec word = seal_suspects_of(waiting, running)
  spec cleared = seal_suspects_of(without(waiting, task), without(running, task))

  claim (word & u64(task.bit()) != 0) == (waiting.has(task) or running.has(task))
  claim cleared
    == if running.has(task) {
      word ^ task.flips
    } else if waiting.has(task) {
      word ^ task.missing_flips()
    } else {
      word
    }

  claim seal_suspects_of(waiting, TaskSet { bits: running.bits | task.bit() })
    == cleared ^ task.flips
}

spec fn without(tasks: TaskSet, task: Task) -> TaskSet {
  TaskSet { bits: tasks.bits & ~task.bit() }
}
