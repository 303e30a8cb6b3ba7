// Compares the supervisor and the chip with a plain model, which is written from SPEC.md and
// README.md and uses no bits, checksums or retained memory.

import ../board { Board, Window }
import ../chip { Chip }
import ../roster { Roster, Task }
import ../watchdog { Policy, Supervisor }

const opens = 2
const closes = 4
const strike_limit = 2
const healthy_stretch = 6

type Job = heat | turn | show

type Model {
  elapsed: Int = 0,
  checked_in: Set<Job> = Set(),
  at_work: Set<Job> = Set(),
  is_damaged: Bool = false,
  is_safe: Bool = false,
  failures: Int = 0,
  strikes: Int = 0,
  healthy: Int = 0,
  missing: List<Text> = [],
}

fn Model.runs(self, job: Job) -> Bool { job == :heat or not @is_safe }
fn Model.awaits(self, job: Job) -> Bool { @runs(job) and not @checked_in.has(job) }

fn Model.poll(edit self) {
  if @elapsed < opens or Job.all.any(job => @awaits(job)) { return }
  @healthy += @elapsed
  @elapsed = 0
  @checked_in = Set()
  if @healthy >= healthy_stretch {
    @strikes = if @is_safe { strike_limit - 1 } else { 0 }
    @is_safe = false
    @healthy = 0
  }
}

fn Model.reboot(edit self, by_watchdog: Bool) {
  if @is_damaged { self = Model { is_damaged: true, strikes: strike_limit } }
  if by_watchdog {
    suspects = Job.all.filter(job => @is_damaged or @awaits(job) or @at_work.has(job))
    @missing = suspects.map(job => copy job.name)
    @failures += 1
    @strikes += 1
  }

  is_safe = @strikes >= strike_limit
  self = Model { is_safe, failures: @failures, strikes: @strikes, missing: @missing }
}

type Machine { chip: Chip, supervisor: Supervisor, tasks: List<Task> }

fn Machine.boot(take chip: Chip) -> Machine {
  var roster = Roster(), tasks = List<Task>()
  for job in Job.all {
    tasks.push(roster.register(job.name, if job == :heat { :essential } else { :optional }))
  }

  chip.restart()
  policy = Policy { strike_limit, healthy_stretch }
  supervisor = with Board = edit chip { Supervisor.boot(roster, policy) }
  Machine { chip, supervisor, tasks }
}

type Move = begin(Job) | check_in(Job) | poll | tick | cut_power | damage_and_cut_power

fn make(move: Move, edit machine: Machine, edit model: Model) {
  match move {
    :begin(job) => {
      may_run = with Board = edit machine.chip { machine.supervisor.begin(machine.tasks[Int(job)]) }
      expect may_run == model.runs(job)
      if model.runs(job) { model.at_work.add(job) }
    }
    :check_in(job) => {
      with Board = edit machine.chip { machine.supervisor.check_in(machine.tasks[Int(job)]) }
      model.checked_in.add(job)
      _ = model.at_work.swap_remove(job)
    }
    :poll => {
      with Board = edit machine.chip { machine.supervisor.poll() }
      model.poll()
    }
    :tick => {
      machine.chip.tick()
      model.elapsed += 1
    }
    :cut_power => machine.chip.cut_power()
    :damage_and_cut_power => {
      machine.chip.damage(1, 1 << 40)
      machine.chip.cut_power()
      model.is_damaged = true
    }
  }

  has_timed_out = model.elapsed > closes
  is_down = has_timed_out or move is :cut_power | :damage_and_cut_power
  expect machine.chip.is_running == not is_down
  if is_down {
    machine = Machine.boot(machine.chip)
    expect machine.supervisor.found_damage == model.is_damaged
    model.reboot(has_timed_out)
  }

  expect Int(machine.chip.elapsed) == model.elapsed
  expect machine.supervisor.failures == model.failures
  expect (machine.supervisor.mode() == :safe) == model.is_safe
  expect machine.supervisor.roster.names_of(machine.supervisor.blame.missing) == model.missing
}

// Single moves seldom add up to a feed or a reset, so a step may also be a run of ticks in which
// all the jobs check in, or all but one.
type Step = one(Move) | ticks(Run)
data Run { length: Int, silent: Job? } where 1 <= length <= 12

test "the supervisor agrees with a plain model" (steps: List<Step>) {
  var machine = Machine.boot(Chip(Window { opens, closes })), model = Model {}
  for step in steps {
    match step {
      :one(move) => make(move, edit machine, edit model)
      :ticks(run) => for _ in 0..run.length {
        make(:tick, edit machine, edit model)
        for job in Job.all {
          if run.silent != job { make(:check_in(job), edit machine, edit model) }
        }

        make(:poll, edit machine, edit model)
      }
    }
  }
}
