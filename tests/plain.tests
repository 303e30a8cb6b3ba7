// The supervisor and the incubator as they were before they were tuned. They work everything out
// afresh at each call, and tuned.tests compares the real ones with them.

import crc
import ../board { Address, Board, Ticks }
import ../chip { Chip }
import ../heat { heat_below, heater_gain, rest_from, room }
import ../incubator { Fault, Job, hour, window }
import ../record { Blame, History }
import ../recovery { Policy }
import ../roster { Roster, Task, TaskSet }

fn save(address: Address, payload: Int) {
  checksum = crc.crc32c(u32(address + 1), u32(payload).le_bytes())
  Board.store(address, (u64(checksum) << 32) | u64(payload))
}

fn save_blame(address: Address, blame: Blame) {
  save(address, (Int(blame.running.bits) << 16) + blame.missing.bits)
}

fn save_history(history: History) {
  save(2, (Int(history.is_counted) << 31) + (history.strikes << 27) + history.failures)
}

pub data PlainSupervisor {
  roster: Roster,
  policy: Policy,
  found_damage: Bool,
  blame: Blame,
  history: History,
  healthy_ticks: Int = 0,
  waiting: TaskSet = TaskSet {},
  running: TaskSet = TaskSet {},
}

pub fn PlainSupervisor.boot(roster: Roster, policy: Policy = Policy {}) -> PlainSupervisor {
  cause = Board.reset_cause()
  outcome = recovery.recover(record.load(), cause, roster.everyone, policy)
  var supervisor = PlainSupervisor {
    roster,
    policy,
    found_damage: outcome.found_damage,
    blame: outcome.blame,
    history: outcome.history,
  }

  supervisor.waiting = supervisor.active()

  save_history(History { ..outcome.history, is_counted: cause != :power_on })
  save_blame(1, outcome.blame)
  Board.clear_reset_cause()
  save_history(outcome.history)
  supervisor.save_suspects()
  supervisor
}

pub fn PlainSupervisor.active(self) -> TaskSet {
  if @history.strikes >= @policy.strike_limit { @roster.essential } else { @roster.everyone }
}

pub fn PlainSupervisor.begin(edit self, task: Task) -> Bool {
  if not @active().has(task) { return false }
  @running.add(task)
  @save_suspects()
  true
}

pub fn PlainSupervisor.check_in(edit self, task: Task) {
  @waiting.remove(task)
  @running.remove(task)
  @save_suspects()
}

pub fn PlainSupervisor.poll(edit self) {
  if not @waiting.is_empty() { return }
  elapsed = Board.elapsed_ticks()
  if not Board.feed_window().has(elapsed) { return }

  Board.feed()
  if @history.strikes > 0 { @count_healthy(elapsed) }
  @waiting = @active()
  @save_suspects()
}

fn PlainSupervisor.count_healthy(edit self, ticks: Ticks) {
  @healthy_ticks += ticks
  if @healthy_ticks < @policy.healthy_stretch { return }
  @healthy_ticks = 0
  @history.strikes = recovery.forgive(@history.strikes, @policy)
  save_history(@history)
}

fn PlainSupervisor.save_suspects(self) {
  save_blame(0, Blame { missing: @waiting.union(@running), running: @running })
}

pub fn plain_after_tick(temperature: Int, is_heater_on: Bool) -> Int {
  gain = if is_heater_on { heater_gain } else { 0 }
  temperature + gain - (temperature - room) / 24_000
}

pub data PlainIncubator {
  chip: Chip,
  supervisor: PlainSupervisor,
  tasks: List<Task>,
  is_heater_on: Bool = false,
  is_frozen: Bool = false,
  is_stalled: [Bool; 3] = [false; 3],
  now: Int = 0,
  temperature: Int = room,
  displayed: Int = room,
  turns: Int = 0,
  turned_in_hour: Int = 0,
}

pub fn PlainIncubator.new() -> PlainIncubator {
  var roster = Roster(), chip = Chip(window), tasks = List<Task>()
  for job in Job.all { tasks.push(roster.register(job.name, job.role)) }
  supervisor = with Board = edit chip { PlainSupervisor.boot(roster) }
  PlainIncubator { chip, supervisor, tasks }
}

pub fn PlainIncubator.tick(edit self, fault: Fault?) -> Bool {
  @now += 1
  for job in Job.all { @run_if_due(job, fault) }
  if not @is_frozen {
    with Board = edit @chip { @supervisor.poll() }
  }

  @temperature = plain_after_tick(@temperature, @is_heater_on)
  @chip.tick()
  if @chip.is_running { return false }

  @is_heater_on = false
  @is_frozen = false
  @is_stalled = [false; 3]
  @chip.restart()
  @supervisor = with Board = edit @chip { PlainSupervisor.boot(@supervisor.roster) }
  true
}

fn PlainIncubator.run_if_due(edit self, job: Job, fault: Fault?) {
  if @now % job.period != 0 or @is_frozen or @is_stalled[Int(job)] { return }
  task = @tasks[Int(job)]
  may_run = with Board = edit @chip { @supervisor.begin(task) }
  if not may_run { return }

  if fault == :freeze(job) {
    @is_frozen = true
    return
  }

  if fault == :stall(job) {
    @is_stalled[Int(job)] = true
    return
  }

  match job {
    :thermostat => @is_heater_on = @temperature < if @is_heater_on { rest_from } else { heat_below }
    :turner => if @now / hour != @turned_in_hour {
      @turned_in_hour = @now / hour
      @turns += 1
    }
    :display => @displayed = @temperature
  }

  with Board = edit @chip { @supervisor.check_in(task) }
}
