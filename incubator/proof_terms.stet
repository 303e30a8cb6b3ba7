// The terms for claims about an incubator in which nothing hangs.

part of incubator

// Whether the fault is in a job that runs in the current mode.
internal fn Incubator.is_exposed_to(self, fault: Fault?) -> Bool {
  claim result
    == (fault == :stall(:thermostat)
      or fault == :freeze(:thermostat)
      or (fault is not none and @supervisor.mode() == :normal))

  cause = fault else return false
  match cause {
    :stall(job) | :freeze(job) => @supervisor.active().has(task_of(job))
  }
}

// No job has hung, and the round will be complete within one cycle of the jobs.
internal spec fn Incubator.is_healthy(self) -> Bool {
  @supervisor.running.is_empty()
    and @chip.elapsed <= if @supervisor.waiting.is_empty() { window.opens } else { cycle }
    and @is_in_time(:thermostat)
    and @is_in_time(:turner)
    and @is_in_time(:display)
}

spec fn Incubator.is_in_time(self, job: Job) -> Bool {
  not @supervisor.waiting.has(task_of(job)) or @chip.elapsed + gap_to(job, @now) <= cycle
}

spec fn gap_to(job: Job, now: Int) -> Int { job.period - 1 - now % job.period }

// A job that was due has checked in, and any other is awaited as before.
spec fn Incubator.has_had_turn(self, job: Job, before: Incubator) -> Bool {
  @supervisor.waiting.has(task_of(job))
    == (before.supervisor.waiting.has(task_of(job)) and @now % job.period != 0)
}

// Whether the thermostat has had its turn if it was due, and the heater has acted for one tick.
internal spec fn Incubator.has_regulated(self, before: Incubator) -> Bool {
  @now == before.now + 1
    and @volatile.is_heater_on
      == heater_after(@now, before.temperature, before.volatile.is_heater_on)
    and @temperature == heat.after_tick(before.temperature, @volatile.is_heater_on)
}

spec fn heater_after(now: Int, temperature: Temperature, was_on: Bool) -> Bool {
  if now % Job.thermostat.period == 0 { heat.should_heat(temperature, was_on) } else { was_on }
}

proof fn only_jobs_are_awaited(supervisor: Supervisor) {
  require supervisor.roster.everyone == staff.roster.everyone

  spec waiting = supervisor.waiting

  claim waiting.is_empty()
    or waiting.has(task_of(:thermostat))
    or waiting.has(task_of(:turner))
    or waiting.has(task_of(:display))
}
