// The terms and lemmas for proofs about the supervisor's state.

part of watchdog

// Whether a feed will show that every task that's on duty and has no deadline has checked in during
// this stretch. Only `resume` can make it false.
internal spec fn Supervisor.awaits_unheard(self) -> Bool {
  every task: Task {
    if @unheard.has(task) and @on_duty().has(task) { @waiting.has(task) or @roster.timed.has(task) }
  }
}

// Whether the record in this memory is up to date.
internal spec fn Supervisor.is_saved_in(self, memory: [u64; retained_words]) -> Bool {
  record.holds(memory, @saved_record())
}

internal spec fn Supervisor.saved_record(self) -> Record {
  Record {
    suspects: Blame { missing: @waiting.union(@running), running: @running },
    blame: @blame,
    history: History { failures: @failures, strikes: @strikes },
  }
}

internal proof fn resting_task_is_not_awaited(supervisor: Supervisor, task: Task) {
  require supervisor.paused.has(task), not supervisor.running.has(task)

  claim not supervisor.waiting.has(task)
}

// The record is up to date after a poll that has made these changes to its three words.
internal proof fn poll_keeps_record(
  before: Supervisor,
  memory_before: [u64; retained_words],
  after: Supervisor,
  memory: [u64; retained_words],
) {
  spec forgiven = History {
    failures: before.failures,
    strikes: recovery.forgive(before.strikes, before.policy),
  }

  require before.is_saved_in(memory_before)
  require after.blame == before.blame and after.failures == before.failures
  require memory[0] == after.sealed_suspects, memory[1] == memory_before[1]
  require if after.strikes == before.strikes { memory[2] == memory_before[2] }
  require if after.strikes != before.strikes {
    after.strikes == forgiven.strikes and memory[2] == seal(2, forgiven.pack())
  }

  claim after.is_saved_in(memory)
}

// Adding it to `running` keeps the supervisor's claims about that set.
proof fn task_on_duty_may_be_at_work(supervisor: Supervisor, task: Task) {
  require supervisor.on_duty().has(task)

  spec running = supervisor.running.bits | task.bit()
  spec tasks = tasks_in(supervisor.mode(), supervisor.roster)

  claim supervisor.waiting.bits & ~(supervisor.active().bits | running) == 0
  claim (running | supervisor.unheard.bits) & ~tasks.bits == 0
}

// Adding it to `paused` keeps the supervisor's claims about that set.
proof fn optional_task_may_be_paused(supervisor: Supervisor, task: Task) {
  require not supervisor.roster.essential.has(task)
  require supervisor.running.has(task) or not supervisor.waiting.has(task)

  spec paused = supervisor.paused.bits | task.bit()
  spec active = tasks_in(supervisor.mode(), supervisor.roster).bits & ~paused

  claim paused & supervisor.roster.essential.bits == 0
  claim supervisor.waiting.bits & ~(active | supervisor.running.bits) == 0

  // Only this task stops being active, and it's either at work or not awaited.
  prove active == supervisor.active().bits & ~task.bit()
  prove supervisor.waiting.bits & task.bit() & ~supervisor.running.bits == 0
}

// Flipping a task's bits gives the word that sealing the new sets would.
proof fn flips_are_right(waiting: TaskSet, running: TaskSet, task: Task) {
  spec word = seal_suspects_of(waiting, running)
  spec cleared = seal_suspects_of(without(waiting, task), without(running, task))

  claim (word & u64(task.bit()) != 0) == (waiting.has(task) or running.has(task))
  claim cleared
    == if running.has(task) {
      word ^ task.flips
    } else if waiting.has(task) {
      word ^ task.missing_flips()
    } else {
      word
    }

  claim seal_suspects_of(waiting, TaskSet { bits: running.bits | task.bit() })
    == cleared ^ task.flips
}

spec fn without(tasks: TaskSet, task: Task) -> TaskSet {
  TaskSet { bits: tasks.bits & ~task.bit() }
}
