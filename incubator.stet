// A simulated incubator whose firmware runs under the supervisor, and can be made to hang.
//
// On each tick, the jobs that are due run, the supervisor is polled, and time passes: see
// `full_tick`. In incubator/ are a short path for ticks with nothing to do, and the terms that the
// claims here use.

pub module

must only panic explicitly

part incubator/proof_terms, incubator/short_path, incubator/short_path_proof

import ./board { Board, Ticks, Window }
import ./chip { Chip }
import ./heat { Temperature, Trend }
import ./record
import ./roster { Role, Roster, Task }
import ./watchdog { Policy, Supervisor }

pub const second = 20
pub const hour = 3600 * second
pub const day = 24 * hour

pub const window: Window = Window { opens: 1 * second, closes: 3 * second }

pub table Job | role: Role | period: Int {
  thermostat  | :essential | 10
  turner      | :optional  | 40
  display     | :optional  | 5
}

const job_count = 3

// Jobs only run at the start of a slot, and their schedule repeats in each cycle. Both are in
// ticks.
const slot = 5
const cycle = 40

expect Job.all.size == job_count
expect Job.all.all(job => job.period % slot == 0 and cycle % job.period == 0)

// While a fault lasts, its job hangs whenever it runs, and stays hung until a reset. A stall stops
// only that job. A freeze stops the other jobs and the supervisor too.
pub type Fault = stall(Job) | freeze(Job)

// What the firmware holds in ordinary memory, and so loses at a reset.
type Volatile {
  is_heater_on: Bool = false,
  is_frozen: Bool = false,
  is_stalled: [Bool; job_count] = [false; job_count],
}

pub type Incubator {
  pub readonly chip: Chip,
  pub readonly supervisor: Supervisor,
  volatile: Volatile = Volatile {},
  // The ticks since it was first switched on.
  pub readonly now: Int = 0,
  pub readonly temperature: Temperature = heat.room,
  pub readonly displayed: Temperature = heat.room,
  pub readonly turns: Int = 0,
  // The hour of the last turn. It's read from the tray, so it survives a reset.
  turned_in_hour: Int = 0,
  quiet: Quiet = Quiet {},
} where now >= 0
  claim @chip.is_running and @chip.window == window and @chip.cause == :power_on
  claim watches_the_jobs(@supervisor) and @supervisor.is_saved_in(@chip.memory)

  // A job that has hung is still at work.
  claim if @volatile.is_frozen { not @supervisor.running.is_empty() }
  claim every job: Job {
    if @volatile.is_stalled[Int(job)] { @supervisor.running.has(task_of(job)) }
  }

  claim if @chip.elapsed < @quiet.until {
    @quiet.trend == heat.trend_at(@temperature, @volatile.is_heater_on)
      and @quiet.is_sound(@now, @chip.elapsed, @supervisor, @temperature, @volatile.is_heater_on)
  }

  // No hang cooks the eggs, because the heater is never on for long without the thermostat looking.
  claim @temperature <= 37_800_000
  claim if @volatile.is_heater_on { @temperature <= hottest_by(@chip.elapsed, @supervisor) }

// Returns a new incubator at room temperature, which has just booted.
pub fn Incubator.new() -> Incubator {
  claim result.is_healthy()

  var chip = Chip(window)
  supervisor = boot(edit chip)
  Incubator { chip, supervisor }
}

pub fn Incubator.is_heater_on(self) -> Bool { @volatile.is_heater_on }

// Lets one tick pass. Returns true if the watchdog reset the machine, which has then booted again.
pub inline fn Incubator.tick(edit self, fault: Fault? = none) -> Bool {
  claim counts_each_reset(old @supervisor, @supervisor, result)

  // Safe mode neither turns the eggs nor updates the display.
  claim if (old @supervisor).mode() == :safe {
    @turns == old @turns and @displayed == old @displayed
  }

  // A boot starts out healthy. It stays so, in either mode, until a fault reaches a job that runs.
  claim if result { @is_healthy() }
  claim if (old self).is_healthy() and not (old self).is_exposed_to(fault) {
    not result and @is_healthy() and @has_regulated(old self)
  }

  if @chip.elapsed >= @quiet.until or fault is not none { return @full_tick(fault) }
  @quiet_tick()
  false
}

fn Incubator.full_tick(edit self, fault: Fault?) -> Bool {
  claim counts_each_reset(old @supervisor, @supervisor, result)
  claim if (old @supervisor).mode() == :safe {
    @turns == old @turns and @displayed == old @displayed
  }

  claim if result { @is_healthy() }
  spec is_spared = (old self).is_healthy() and not (old self).is_exposed_to(fault)

  claim if is_spared { not result and @has_regulated(old self) }
  claim if is_spared { @is_healthy() }
  claim if fault is none and (old self).is_idle() { not result and @has_idled(old self) }

  // All of the old plan goes, so nothing below can depend on it.
  @quiet = Quiet {}
  @now += 1
  @run_jobs(fault)
  proof only_jobs_are_awaited(@supervisor)
  @poll()
  if @pass_time() { return true }

  // A job that's still at work has hung.
  if fault is none and @supervisor.running.is_empty() { @quiet = @quiet_ahead() }
  false
}

inline fn Incubator.run_jobs(edit self, fault: Fault?) {
  proved require @quiet.until == 0

  claim @chip.elapsed == old @chip.elapsed

  spec is_spared = (old @supervisor.running).is_empty() and not (old self).is_exposed_to(fault)

  claim if is_spared { @supervisor.running.is_empty() }
  claim if is_spared { @has_had_turn(:thermostat, old self) }
  claim if is_spared { @has_had_turn(:turner, old self) }
  claim if is_spared { @has_had_turn(:display, old self) }
  claim if is_spared {
    @volatile.is_heater_on == heater_after(@now, @temperature, old @volatile.is_heater_on)
  }

  if @now % slot != 0 { return }

  @run_if_due(:thermostat, fault)
  @run_if_due(:turner, fault)
  @run_if_due(:display, fault)
}

inline fn Incubator.run_if_due(edit self, job: Job, fault: Fault?) {
  proved require @quiet.until == 0

  claim @has_kept_counts(old self)
  claim @has_done_only(job, fault, old self)
  claim @has_checked_in_unless_hung(job, fault, old self)

  // A second check-in in one round changes nothing.
  spec is_repeat = fault is none and (old self).has_checked_in(job)

  claim if is_repeat or not (old self).may_run(job) { @has_same_supervision(old self) }

  if @now % job.period != 0 or @volatile.is_frozen or @volatile.is_stalled[Int(job)] { return }
  task = task_of(job)
  prove @supervisor.roster.everyone.has(task) and not @supervisor.roster.timed.has(task)
  may_run = with Board = edit @chip { @supervisor.begin(task) }
  if not may_run { return }
  prove @supervisor.waiting.has(task) or @supervisor.routine.has(task)

  if fault == :freeze(job) {
    @volatile.is_frozen = true
    return
  }

  if fault == :stall(job) {
    @volatile.is_stalled[Int(job)] = true
    return
  }

  match job {
    :thermostat => @volatile.is_heater_on = heat.should_heat(@temperature, @volatile.is_heater_on)
    :turner => if @now / hour != @turned_in_hour {
      @turned_in_hour = @now / hour
      @turns += 1
    }
    :display => @displayed = @temperature
  }

  with Board = edit @chip { @supervisor.check_in(task) }
  prove if is_repeat {
    @supervisor.waiting == old @supervisor.waiting
      and @supervisor.running == old @supervisor.running
  }

  prove if is_repeat { identical(@supervisor, old @supervisor) }
}

inline fn Incubator.poll(edit self) {
  proved require @quiet.until == 0

  claim @supervisor.failures == old @supervisor.failures
  claim @chip.elapsed == 0
    or (@chip.elapsed == old @chip.elapsed and @supervisor.strikes == old @supervisor.strikes)
  claim if not (old @supervisor.waiting).is_empty() or old @chip.elapsed < window.opens {
    @has_same_supervision(old self)
  }

  claim @supervisor.running == old @supervisor.running
  claim if (old @supervisor.waiting).is_empty()
      and old @chip.elapsed >= window.opens
      and not @volatile.is_frozen {
    @chip.elapsed == 0
  }

  if @volatile.is_frozen { return }
  with Board = edit @chip { @supervisor.poll() }

  // The record is still up to date, since a poll stores the suspects whenever they change, and the
  // history whenever it forgives. It never touches the blame.
  prove @supervisor.is_saved_in(@chip.memory) by {
    watchdog.poll_keeps_record(old @supervisor, old @chip.memory, @supervisor, @chip.memory)
  }
}

// Returns true if the watchdog reset the machine, which has then booted again.
inline fn Incubator.pass_time(edit self) -> Bool {
  proved require @quiet.until == 0

  claim result == (old @chip.elapsed == window.closes)
  claim counts_each_reset(old @supervisor, @supervisor, result)
  claim @temperature == heat.after_tick(old @temperature, old @volatile.is_heater_on)
  claim if result { @is_healthy() }
  claim if not result {
    identical(@supervisor, old @supervisor)
      and @volatile == old @volatile
      and @chip.memory == old @chip.memory
      and @chip.elapsed == old @chip.elapsed + 1
  }

  @temperature = heat.after_tick(@temperature, @volatile.is_heater_on)
  @chip.tick()
  if @chip.is_running { return false }

  @volatile = Volatile {}
  @supervisor = boot(edit @chip)
  true
}

fn boot(edit chip: Chip) -> Supervisor {
  claim result.is_saved_in(chip.memory) and chip.cause == :power_on
  claim chip.is_running and chip.elapsed == 0 and chip.window == old chip.window
  claim watches_the_jobs(result) and result.running.is_empty() and result.waiting == result.active()
  claim if record.decode(old chip.memory) is :intact(saved)
      and not saved.history.is_counted
      and old chip.cause == :too_late {
    result.failures == min(saved.history.failures + 1, record.max_failures)
      and result.strikes == min(saved.history.strikes + 1, strike_limit)
  }

  chip.restart()
  with Board = edit chip {
    Supervisor.boot(staff.roster) catch _ { panic("the thermostat is essential") }
  }
}

// The jobs are registered when the program is built, so their tasks are constants.
data Staff { roster: Roster, tasks: [Task; job_count] }

const staff = register_all()

fn task_of(job: Job) -> Task { staff.tasks[Int(job)] }

fn register_all() -> Staff {
  var roster = Roster()
  tasks = [
    register(edit roster, :thermostat),
    register(edit roster, :turner),
    register(edit roster, :display),
  ]
  Staff { roster, tasks }
}

fn register(edit roster: Roster, job: Job) -> Task {
  roster.register(job.name, job.role) catch _ {
    panic("the jobs are few, and have different names")
  }
}
