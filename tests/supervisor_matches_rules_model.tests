// Compares the supervisor and the chip with a model of the rules in SPEC.md, NOTES.md and
// README.md. The model uses no bits, checksums or retained memory, and shares nothing with
// plain_twins.tests.

import ../board { Board, Window }
import ../chip { Chip }
import ../roster { Role, Roster, Task }
import ../watchdog { Policy, Supervisor }

const opens = 2
const closes = 4
const strike_limit = 2
const healthy_stretch = 6

type Job = heat | turn | show

type Span = Int where 1 <= it <= 14

data Timing { deadline: Span, work_limit: Span? } where (work_limit else deadline) <= deadline

type Timings = [Timing?; 3]

type Model {
  timings: Timings,
  elapsed: Int = 0,
  // These times are ticks since the machine started.
  now: Int = 0,
  silent_since: [Int; 3] = [0; 3],
  at_work_since: [Int?; 3] = [none; 3],
  // Who has checked in during this round, and during this healthy stretch.
  checked_in: Set<Job> = Set(),
  heard: Set<Job> = Set(),
  found_late: Set<Job> = Set(),
  paused: Set<Job> = Set(),
  // Who has been resumed from a rest during this round, and so needn't check in before it ends.
  excused: Set<Job> = Set(),
  is_damaged: Bool = false,
  is_safe: Bool = false,
  failures: Int = 0,
  strikes: Int = 0,
  healthy: Int = 0,
  missing: List<Text> = [],
}

fn Model.may_begin(self, job: Job) -> Bool { job == :heat or not (@is_safe or @paused.has(job)) }
fn Model.is_on_duty(self, job: Job) -> Bool { @may_begin(job) or @is_at_work(job) }
fn Model.is_at_work(self, job: Job) -> Bool { @at_work_since[Int(job)] is not none }

fn Model.is_late(self, job: Job) -> Bool {
  timing = @timings[Int(job)] else return false
  if not @is_on_duty(job) { return false }
  (not @paused.has(job) and @now - @silent_since[Int(job)] > timing.deadline)
    or (@at_work_since[Int(job)] is some(began)
      and @now - began > (timing.work_limit else timing.deadline))
}

fn Model.awaits(self, job: Job) -> Bool {
  if @timings[Int(job)] is not none { return @found_late.has(job) }
  @is_on_duty(job) and not @checked_in.has(job) and not @excused.has(job)
}

fn Model.begin(edit self, job: Job) {
  if @may_begin(job) and not @is_at_work(job) { @at_work_since[Int(job)] = @now }
}

fn Model.check_in(edit self, job: Job) {
  if not @is_on_duty(job) { return }
  @checked_in.add(job)
  @heard.add(job)
  _ = @found_late.swap_remove(job)
  @silent_since[Int(job)] = @now
  @at_work_since[Int(job)] = none
}

fn Model.pause(edit self, job: Job) {
  if job == :heat or @paused.has(job) { return }
  @paused.add(job)
  _ = @found_late.swap_remove(job)
}

fn Model.resume(edit self, job: Job) {
  if not @paused.has(job) { return }
  if not @is_on_duty(job) { @excused.add(job) }
  _ = @paused.swap_remove(job)
  @silent_since[Int(job)] = @now
}

fn Model.poll(edit self) {
  @found_late = Set.of(Job.all.filter(job => @is_late(job)))
  if @elapsed < opens or Job.all.any(job => @awaits(job)) { return }
  @healthy += @elapsed
  @elapsed = 0
  @checked_in = Set()
  @excused = Set()
  if @healthy >= healthy_stretch and Job.all.all(job => @heard.has(job) or not @is_on_duty(job)) {
    for job in Job.all {
      if not @is_on_duty(job) { @silent_since[Int(job)] = @now }
    }

    @heard = Set()
    @strikes = if @is_safe { strike_limit - 1 } else { 0 }
    @is_safe = false
    @healthy = 0
  }
}

fn Model.reboot(edit self, by_watchdog: Bool) {
  if @is_damaged {
    self = Model { timings: @timings, is_damaged: true, strikes: strike_limit }
  }

  if by_watchdog {
    suspects = Job.all.filter(job => @is_damaged or @awaits(job) or @is_at_work(job))
    @missing = suspects.map(job => copy job.name)
    @failures += 1
    @strikes += 1
  }

  is_safe = @strikes >= strike_limit
  self = Model {
    timings: @timings,
    is_safe,
    failures: @failures,
    strikes: @strikes,
    missing: @missing,
  }
}

type Machine { chip: Chip, supervisor: Supervisor, tasks: List<Task> }

fn Machine.boot(take chip: Chip, timings: Timings) -> Machine {
  var roster = Roster(), tasks = List<Task>()
  for job in Job.all {
    role: Role = if job == :heat { :essential } else { :optional }
    tasks.push(
      if timings[Int(job)] is some(timing) {
        roster.register_with_deadline(job.name, role, timing.deadline, timing.work_limit)
      } else {
        roster.register(job.name, role)
      }
    )
  }

  chip.restart()
  policy = Policy { strike_limit, healthy_stretch }
  supervisor = with Board = edit chip { Supervisor.boot(roster, policy) }
  Machine { chip, supervisor, tasks }
}

type Move =
  | begin(Job)
  | check_in(Job)
  | pause(Job)
  | resume(Job)
  | poll
  | tick
  | cut_power
  | damage_and_cut_power

fn make(move: Move, edit machine: Machine, edit model: Model) {
  match move {
    :begin(job) => {
      may_run = with Board = edit machine.chip { machine.supervisor.begin(machine.tasks[Int(job)]) }
      expect may_run == (model.may_begin(job) or model.is_at_work(job))
      model.begin(job)
    }
    :check_in(job) => {
      with Board = edit machine.chip { machine.supervisor.check_in(machine.tasks[Int(job)]) }
      model.check_in(job)
    }
    :pause(job) => {
      is_paused = with Board = edit machine.chip {
        machine.supervisor.pause(machine.tasks[Int(job)])
      }

      model.pause(job)
      expect is_paused == model.paused.has(job)
    }
    :resume(job) => {
      with Board = edit machine.chip { machine.supervisor.resume(machine.tasks[Int(job)]) }
      model.resume(job)
    }
    :poll => {
      with Board = edit machine.chip { machine.supervisor.poll() }
      model.poll()
    }
    :tick => {
      machine.chip.tick()
      model.elapsed += 1
      model.now += 1
    }
    :cut_power => machine.chip.cut_power()
    :damage_and_cut_power => {
      machine.chip.damage(1, 1 << 40)
      machine.chip.cut_power()
      model.is_damaged = true
    }
  }

  has_timed_out = model.elapsed > closes
  is_down = has_timed_out or move is :cut_power | :damage_and_cut_power
  expect machine.chip.is_running == not is_down
  if is_down {
    machine = Machine.boot(machine.chip, model.timings)
    expect machine.supervisor.found_damage == model.is_damaged
    model.reboot(has_timed_out)
  }

  expect Int(machine.chip.elapsed) == model.elapsed
  expect machine.supervisor.failures == model.failures
  expect machine.supervisor.strikes == min(model.strikes, strike_limit)
  expect (machine.supervisor.mode() == :safe) == model.is_safe
  expect machine.supervisor.roster.names_of(machine.supervisor.blame.missing) == model.missing
  for job in Job.all {
    expect machine.supervisor.paused.has(machine.tasks[Int(job)]) == model.paused.has(job)
  }
}

// Single moves seldom add up to a feed or a reset, so a step may also be a run of ticks in which
// all the jobs check in, or all but one. That one may be paused for the run, at work or not.
type Step = one(Move) | ticks(Run) | paused_for(Run) | paused_at_work(Run)
data Run { length: Int, silent: Job? } where 1 <= length <= 12

test "the supervisor agrees with a plain model" (steps: List<Step>) { compare([none; 3], steps) }

test "it agrees when any of the tasks have deadlines" (timings: Timings, steps: List<Step>) {
  compare(timings, steps)
}

fn compare(timings: Timings, steps: [Step]) {
  var machine = Machine.boot(Chip(Window { opens, closes }), timings), model = Model { timings }
  for step in steps {
    match step {
      :one(move) => make(move, edit machine, edit model)
      :ticks(run) => make_run(run, edit machine, edit model)
      :paused_for(run) | :paused_at_work(run) => {
        job = run.silent else Job.turn
        if step is :paused_at_work(_) { make(:begin(job), edit machine, edit model) }
        make(:pause(job), edit machine, edit model)
        make_run(run, edit machine, edit model)
        make(:resume(job), edit machine, edit model)
      }
    }
  }
}

fn make_run(run: Run, edit machine: Machine, edit model: Model) {
  for _ in 0..run.length {
    make(:tick, edit machine, edit model)
    for job in Job.all {
      if run.silent != job { make(:check_in(job), edit machine, edit model) }
    }

    make(:poll, edit machine, edit model)
  }
}
