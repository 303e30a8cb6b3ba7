// The terms that the incubator's claims use.

part of incubator

// The default policy's. It's written out, so that the claims would notice if that changed.
const strike_limit = 3

// The supervisor has just the three jobs, none of which has a deadline or is paused.
spec fn watches_the_jobs(supervisor: Supervisor) -> Bool {
  supervisor.roster.essential.has(task_of(:thermostat))
    and supervisor.roster.everyone == staff.roster.everyone
    and supervisor.roster.essential == staff.roster.essential
    and supervisor.roster.timed.is_empty()
    and supervisor.paused.is_empty()
    and supervisor.awaits_unheard()
    and supervisor.policy == Policy {}
}

// The heater has been on for at most two windows since the thermostat last looked.
spec fn hottest_by(elapsed: Ticks, supervisor: Supervisor) -> Int {
  last_round = if supervisor.waiting.has(task_of(:thermostat)) { Int(window.closes) } else { 0 }
  heat.rest_from + heat.heater_gain * (Int(elapsed) + last_round)
}

// Each reset is counted once, and the third failure that hasn't been forgiven brings safe mode.
spec fn counts_each_reset(before: Supervisor, after: Supervisor, has_reset: Bool) -> Bool {
  after.failures == min(before.failures + Int(has_reset), record.max_failures)
    and (not has_reset or after.strikes == min(before.strikes + 1, strike_limit))
    and (not has_reset or (after.mode() == :safe) == (before.strikes + 1 >= strike_limit))
}

spec fn Incubator.may_run(self, job: Job) -> Bool {
  @now % job.period == 0
    and not @volatile.is_frozen
    and not @volatile.is_stalled[Int(job)]
    and @supervisor.active().has(task_of(job))
}

// It runs, and doesn't hang.
spec fn Incubator.may_finish(self, job: Job, fault: Fault?) -> Bool {
  @may_run(job) and fault != :freeze(job) and fault != :stall(job)
}

// No job has hung, and this one is no longer awaited in this round.
spec fn Incubator.has_checked_in(self, job: Job) -> Bool {
  @supervisor.running.is_empty() and not @supervisor.waiting.has(task_of(job))
}

spec fn Incubator.has_same_supervision(self, before: Incubator) -> Bool {
  identical(@supervisor, before.supervisor) and identical(@chip, before.chip)
}

// No time has passed, and nothing has been counted or forgiven.
spec fn Incubator.has_kept_counts(self, before: Incubator) -> Bool {
  @supervisor.failures == before.supervisor.failures
    and @supervisor.strikes == before.supervisor.strikes
    and @chip.elapsed == before.chip.elapsed
    and @supervisor.active() == before.supervisor.active()
}

// A job changes only its own part of the incubator, and only when it's due and allowed to run.
spec fn Incubator.has_done_only(self, job: Job, fault: Fault?, before: Incubator) -> Bool {
  works = before.may_finish(job, fault)
  was_on = before.volatile.is_heater_on
  is_on = if works and job == :thermostat { heat.should_heat(@temperature, was_on) } else { was_on }
  displayed = if works and job == :display { @temperature } else { before.displayed }
  has_left_tray = @turns == before.turns and @turned_in_hour == before.turned_in_hour
  has_no_new_hang = @volatile.is_frozen == before.volatile.is_frozen
    and @volatile.is_stalled == before.volatile.is_stalled

  @volatile.is_heater_on == is_on
    and @displayed == displayed
    and (has_left_tray or (before.may_run(job) and job == :turner))
    and (has_no_new_hang or fault is not none)
}

// If no job has hung, this one has checked in if it ran, and the others are awaited as before.
spec fn Incubator.has_checked_in_unless_hung(
  self,
  job: Job,
  fault: Fault?,
  before: Incubator,
) -> Bool {
  ran = before.may_run(job)
  if before.supervisor.running.is_empty() and (before.may_finish(job, fault) or not ran) {
    @supervisor.running.is_empty() and every other: Job {
      @supervisor.waiting.has(task_of(other))
        == (before.supervisor.waiting.has(task_of(other)) and not (ran and other == job))
    }
  } else {
    true
  }
}

// Whether the fault is in a job that runs in the current mode.
internal fn Incubator.is_exposed_to(self, fault: Fault?) -> Bool {
  claim result
    == (fault == :stall(:thermostat)
      or fault == :freeze(:thermostat)
      or (fault is not none and @supervisor.mode() == :normal))

  cause = fault else return false
  match cause {
    :stall(job) | :freeze(job) => @supervisor.active().has(task_of(job))
  }
}

// No job has hung, and the round will be complete within one cycle of the jobs.
internal spec fn Incubator.is_healthy(self) -> Bool {
  @supervisor.running.is_empty()
    and @chip.elapsed <= if @supervisor.waiting.is_empty() { window.opens } else { cycle }
    and @is_in_time(:thermostat)
    and @is_in_time(:turner)
    and @is_in_time(:display)
}

spec fn Incubator.is_in_time(self, job: Job) -> Bool {
  not @supervisor.waiting.has(task_of(job)) or @chip.elapsed + gap_to(job, @now) <= cycle
}

spec fn gap_to(job: Job, now: Int) -> Int { job.period - 1 - now % job.period }

// A job that was due has checked in, and any other is awaited as before.
spec fn Incubator.has_had_turn(self, job: Job, before: Incubator) -> Bool {
  @supervisor.waiting.has(task_of(job))
    == (before.supervisor.waiting.has(task_of(job)) and @now % job.period != 0)
}

// Whether the thermostat has had its turn if it was due, and the heater has acted for one tick.
internal spec fn Incubator.has_regulated(self, before: Incubator) -> Bool {
  @now == before.now + 1
    and @volatile.is_heater_on
      == heater_after(@now, before.temperature, before.volatile.is_heater_on)
    and @temperature == heat.after_tick(before.temperature, @volatile.is_heater_on)
}

spec fn heater_after(now: Int, temperature: Temperature, was_on: Bool) -> Bool {
  if now % Job.thermostat.period == 0 { heat.should_heat(temperature, was_on) } else { was_on }
}

proof fn only_jobs_are_awaited(supervisor: Supervisor) {
  require supervisor.roster.everyone == staff.roster.everyone

  spec waiting = supervisor.waiting

  claim waiting.is_empty()
    or waiting.has(task_of(:thermostat))
    or waiting.has(task_of(:turner))
    or waiting.has(task_of(:display))
}
