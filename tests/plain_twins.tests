// Plain twins of the supervisor and the incubator, for package_matches_plain_twins.tests. They work
// everything out afresh at each call. They read, recover and write the record by their own code, so
// that a slip in the package's isn't made here too.

import crc
import ../board { Address, Board, Ticks }
import ../chip { Chip }
import ../heat { heat_below, heater_gain, rest_from, room }
import ../incubator { Fault, Job, hour, window }
import ../record { Blame, History, Record }
import ../recovery { Policy }
import ../roster { Roster, Task, TaskSet }

fn word_for(address: Address, payload: Int) -> u64 {
  checksum = crc.crc32c(u32(address + 1), u32(payload).le_bytes())
  (u64(checksum) << 32) | u64(payload)
}

const damage_mark = word_for(2, 0xf800_0000)
const failure_mark = word_for(2, 0xf000_0000)
const first_boot_mark = word_for(2, 0xe800_0000)

fn save_blame(address: Address, blame: Blame) {
  Board.store(address, word_for(address, (Int(blame.running.bits) << 16) + blame.missing.bits))
}

fn save_history(history: History) {
  payload = (Int(history.is_counted) << 31) + (history.strikes << 27) + history.failures
  Board.store(2, word_for(2, payload))
}

fn load(address: Address) -> Int? {
  word = Board.load(address)
  payload = Int(word % (1 << 32))
  if word == word_for(address, payload) { payload } else { none }
}

fn load_blame(address: Address) -> Blame? {
  payload = try load(address)
  Blame {
    missing: TaskSet { bits: u16(payload % 65_536) },
    running: TaskSet { bits: u16(payload / 65_536) },
  }
}

fn load_record() -> Record? {
  payload = try load(2)
  if payload >= 1 << 31 and payload % (1 << 27) == 0 { return none }
  history = History {
    failures: payload % (1 << 27),
    strikes: payload / (1 << 27) % 16,
    is_counted: payload >= 1 << 31,
  }

  Record { suspects: try load_blame(0), blame: try load_blame(1), history }
}

pub data PlainSupervisor {
  roster: Roster,
  policy: Policy,
  found_damage: Bool = false,
  blame: Blame = Blame {},
  history: History = History {},
  healthy_ticks: Int = 0,
  waiting: TaskSet = TaskSet {},
  running: TaskSet = TaskSet {},
  paused: TaskSet = TaskSet {},
  // The tasks that have checked in during this healthy stretch.
  heard: TaskSet = TaskSet {},
  // These times are ticks since the machine started.
  last_feed: Int = 0,
  silent_since: [Int; 16] = [0; 16],
  began: [Int; 16] = [0; 16],
}

pub fn PlainSupervisor.boot(roster: Roster, policy: Policy = Policy {}) -> PlainSupervisor {
  has_failed = Board.reset_cause() != :power_on
  var supervisor = PlainSupervisor { roster, policy }
  if load_record() is some(record) {
    supervisor.carry_on(record, has_failed)
  } else {
    supervisor.start_again(has_failed)
  }

  supervisor
}

fn PlainSupervisor.carry_on(edit self, record: Record, has_failed: Bool) {
  @blame = if has_failed { record.suspects } else { record.blame }
  @history = History { failures: record.history.failures, strikes: record.history.strikes }
  if has_failed and not record.history.is_counted {
    if @history.failures < 134_217_727 { @history.failures += 1 }
    @history.strikes = min(@history.strikes + 1, @policy.strike_limit)
  }

  @start_round()
  save_history(History { ..@history, is_counted: has_failed })
  save_blame(1, @blame)
  Board.clear_reset_cause()
  save_history(@history)
  @save_suspects()
}

fn PlainSupervisor.start_again(edit self, is_watchdog_reset: Bool) {
  has_failed = is_watchdog_reset or Board.load(2) == failure_mark
  is_new = Board.load(2) == first_boot_mark or [0, 1, 2].all(address => Board.load(address) == 0)
  @found_damage = has_failed or not is_new
  if @found_damage { @history.strikes = @policy.strike_limit }
  if has_failed {
    @history.failures = 1
    @blame.missing = @roster.everyone
  }

  @start_round()
  Board.store(
    2,
    if has_failed { failure_mark } else if is_new { first_boot_mark } else { damage_mark },
  )
  save_blame(1, @blame)
  Board.clear_reset_cause()
  @save_suspects()
  save_history(@history)
}

fn PlainSupervisor.is_safe(self) -> Bool { @history.strikes >= @policy.strike_limit }

pub fn PlainSupervisor.active(self) -> TaskSet {
  in_mode = if @is_safe() { @roster.essential } else { @roster.everyone }
  TaskSet { bits: in_mode.bits & ~@paused.bits }
}

fn PlainSupervisor.on_duty(self) -> TaskSet { TaskSet { bits: @active().bits | @running.bits } }

fn PlainSupervisor.start_round(edit self) { @waiting.bits = @on_duty().bits & ~@roster.timed.bits }
fn PlainSupervisor.now(self) -> Int { @last_feed + Board.elapsed_ticks() }

fn PlainSupervisor.is_late(self, index: Int) -> Bool {
  limits = @roster.limits[index]
  has(@roster.timed, index)
    and ((has(@active(), index) and @now() - @silent_since[index] > limits.deadline)
      or (has(@running, index) and @now() - @began[index] > limits.work))
}

fn has(tasks: TaskSet, index: Int) -> Bool { (tasks.bits >> index) % 2 == 1 }
fn bit_of(task: Task) -> u16 { u16(1) << task.index }

pub fn PlainSupervisor.begin(edit self, task: Task) -> Bool {
  if not has(@active(), task.index) and not has(@running, task.index) { return false }
  if not has(@running, task.index) { @began[task.index] = @now() }
  @running.bits |= bit_of(task)
  @save_suspects()
  true
}

pub fn PlainSupervisor.check_in(edit self, task: Task) {
  @heard.bits |= bit_of(task) & @on_duty().bits
  @waiting.bits &= ~bit_of(task)
  @running.bits &= ~bit_of(task)
  @silent_since[task.index] = @now()
  @save_suspects()
}

pub fn PlainSupervisor.pause(edit self, task: Task) -> Bool {
  if not has(@roster.essential, task.index) and not has(@paused, task.index) {
    @paused.bits |= bit_of(task)
    if has(@roster.timed, task.index) or not has(@running, task.index) {
      @waiting.bits &= ~bit_of(task)
    }

    @save_suspects()
  }

  has(@paused, task.index)
}

pub fn PlainSupervisor.resume(edit self, task: Task) {
  if has(@paused, task.index) { @silent_since[task.index] = @now() }
  @paused.bits &= ~bit_of(task)
}

pub fn PlainSupervisor.poll(edit self) {
  before = @waiting
  for index in 0..16 {
    if @is_late(index) { @waiting.bits |= u16(1) << index }
  }

  if @waiting != before { @save_suspects() }
  elapsed = Board.elapsed_ticks()
  allowed = Board.feed_window()
  opens = if allowed.opens == 0 { 1 } else { allowed.opens }
  if @waiting.bits != 0 or elapsed < opens or elapsed > allowed.closes { return }

  Board.feed()
  @last_feed += elapsed
  if @history.strikes > 0 { @count_healthy(elapsed) }
  @start_round()
  @save_suspects()
}

fn PlainSupervisor.count_healthy(edit self, ticks: Ticks) {
  @healthy_ticks += ticks
  if @healthy_ticks < @policy.healthy_stretch or @on_duty().bits & ~@heard.bits != 0 { return }
  for index in 0..16 {
    if not has(@active(), index) { @silent_since[index] = @last_feed }
  }

  @heard = TaskSet {}
  @healthy_ticks = 0
  @history.strikes = if @is_safe() { @policy.strike_limit - 1 } else { 0 }
  save_history(@history)
}

fn PlainSupervisor.save_suspects(self) {
  missing = TaskSet { bits: @waiting.bits | @running.bits }
  save_blame(0, Blame { missing, running: @running })
}

pub fn plain_after_tick(temperature: Int, is_heater_on: Bool) -> Int {
  gain = if is_heater_on { heater_gain } else { 0 }
  temperature + gain - (temperature - room) / 24_000
}

pub data PlainIncubator {
  chip: Chip,
  supervisor: PlainSupervisor,
  tasks: List<Task>,
  is_heater_on: Bool = false,
  is_frozen: Bool = false,
  is_stalled: [Bool; 3] = [false; 3],
  now: Int = 0,
  temperature: Int = room,
  displayed: Int = room,
  turns: Int = 0,
  turned_in_hour: Int = 0,
}

pub fn PlainIncubator.new() -> PlainIncubator {
  var roster = Roster(), chip = Chip(window), tasks = List<Task>()
  for job in Job.all { tasks.push(roster.register(job.name, job.role)) }
  supervisor = with Board = edit chip { PlainSupervisor.boot(roster) }
  PlainIncubator { chip, supervisor, tasks }
}

pub fn PlainIncubator.tick(edit self, fault: Fault?) -> Bool {
  @now += 1
  for job in Job.all { @run_if_due(job, fault) }
  if not @is_frozen {
    with Board = edit @chip { @supervisor.poll() }
  }

  @temperature = plain_after_tick(@temperature, @is_heater_on)
  @chip.tick()
  if @chip.is_running { return false }

  @is_heater_on = false
  @is_frozen = false
  @is_stalled = [false; 3]
  @chip.restart()
  @supervisor = with Board = edit @chip { PlainSupervisor.boot(@supervisor.roster) }
  true
}

fn PlainIncubator.run_if_due(edit self, job: Job, fault: Fault?) {
  if @now % job.period != 0 or @is_frozen or @is_stalled[Int(job)] { return }
  task = @tasks[Int(job)]
  may_run = with Board = edit @chip { @supervisor.begin(task) }
  if not may_run { return }

  if fault == :freeze(job) {
    @is_frozen = true
    return
  }

  if fault == :stall(job) {
    @is_stalled[Int(job)] = true
    return
  }

  match job {
    :thermostat => @is_heater_on = @temperature < if @is_heater_on { rest_from } else { heat_below }
    :turner => if @now / hour != @turned_in_hour {
      @turned_in_hour = @now / hour
      @turns += 1
    }
    :display => @displayed = @temperature
  }

  with Board = edit @chip { @supervisor.check_in(task) }
}
