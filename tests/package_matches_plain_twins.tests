// Compares the real supervisor and incubator with those in plain_twins.tests, after every call.

import ./plain_twins { PlainIncubator, PlainSupervisor }
import ./tap { Tap }
import ../board { Address, Board, Window }
import ../chip { Chip }
import ../incubator { Fault, Incubator, Job, hour, second }
import ../record { Record }
import ../roster { Role, Roster, Task }
import ../watchdog { Policy, Supervisor }

fn expect_same_chips(chip: Chip, plain: Chip) {
  expect chip.memory == plain.memory and chip.elapsed == plain.elapsed
  expect chip.is_running == plain.is_running and chip.cause == plain.cause
}

fn expect_same_supervisors(supervisor: Supervisor, plain: PlainSupervisor) {
  expect supervisor.waiting == plain.waiting and supervisor.running == plain.running
  expect supervisor.active() == plain.active() and supervisor.blame == plain.blame
  expect supervisor.paused == plain.paused
  expect supervisor.failures == plain.history.failures
  expect supervisor.strikes == plain.history.strikes
  expect supervisor.found_damage == plain.found_damage
}

type Twins { chip: Chip, supervisor: Supervisor, plain_chip: Chip, plain: PlainSupervisor }

fn Twins.boot(take chip: Chip, roster: Roster, policy: Policy, take tap: Tap = Tap {}) -> Twins {
  chip.restart()
  var plain_chip = copy chip, plain_tap = copy tap
  supervisor = with Board = edit chip, Board = edit tap { Supervisor.boot(roster, policy) }
  plain = with Board = edit plain_chip, Board = edit plain_tap {
    PlainSupervisor.boot(roster, policy)
  }

  expect tap.writes == plain_tap.writes
  expect_same_supervisors(supervisor, plain)
  Twins { chip, supervisor, plain_chip, plain }
}

type Call = begin(Task) | check_in(Task) | pause(Task) | resume(Task) | poll

fn Twins.call(edit self, call: Call) {
  var tap = Tap {}, plain_tap = Tap {}, answer = false
  with Board = edit @chip, Board = edit tap {
    match call {
      :begin(task) => answer = @supervisor.begin(task)
      :check_in(task) => @supervisor.check_in(task)
      :pause(task) => answer = @supervisor.pause(task)
      :resume(task) => @supervisor.resume(task)
      :poll => @supervisor.poll()
    }
  }

  with Board = edit @plain_chip, Board = edit plain_tap {
    match call {
      :begin(task) => expect @plain.begin(task) == answer
      :check_in(task) => @plain.check_in(task)
      :pause(task) => expect @plain.pause(task) == answer
      :resume(task) => @plain.resume(task)
      :poll => @plain.poll()
    }
  }

  expect tap.writes == plain_tap.writes
  expect_same_chips(@chip, @plain_chip)
  expect_same_supervisors(@supervisor, @plain)
}

fn Twins.tick(edit self) {
  @chip.tick()
  @plain_chip.tick()
}

// The first task is essential, and so is each other one whose bit is set. Those that `timings`
// reaches may have deadlines.
fn roster_of(size: Int, essential: u16, timings: [Timing?] = []) -> (Roster, List<Task>) {
  var roster = Roster(), tasks = List<Task>()
  for number in 0..size {
    is_essential = number == 0 or (essential >> number) & 1 == 1
    role: Role = if is_essential { :essential } else { :optional }
    tasks.push(
      if number < timings.size and timings[number] is some(timing) {
        work = timing.work + 1
        roster.register_with_deadline("{number}", role, work + 3 * timing.slack, work)
      } else {
        roster.register("{number}", role)
      }
    )
  }

  (roster, tasks)
}

type Index = Int where 0 <= it < 16
type Few = Int where 0 <= it <= 8

data Timing { work: Few, slack: Few }

// In a round, the tasks take turns, apart from one that may sit it out.
type Step =
  | begin(Index)
  | check_in(Index)
  | work(Index)
  | pause(Index)
  | resume(Index)
  | poll
  | ticks(Few)
  | rounds(Few, Index?)
  | damage(Address, u64)
  | reboot
  | cut_boot(Few)

data Setup { last_task: Index, essential: u16, opens: Few, width: Few, limit: Few, stretch: Few }

test "the supervisor makes the same writes as the plain one" (setup: Setup, steps: List<Step>) {
  compare(setup, [], steps)
}

test "it does so with deadlines too" (setup: Setup, timings: [Timing?; 16], steps: List<Step>) {
  compare(setup, timings, steps)
}

// The calls may overlap, repeat, or come after a reset.
fn compare(setup: Setup, timings: [Timing?], steps: [Step]) {
  (roster, tasks) = roster_of(setup.last_task + 1, setup.essential, timings)
  window = Window { opens: u32(setup.opens), closes: u32(setup.opens + setup.width) }
  policy = Policy { strike_limit: setup.limit / 3 + 1, healthy_stretch: u32(setup.stretch) }
  var twins = Twins.boot(Chip(window), roster, policy)
  for step in steps {
    match step {
      :begin(index) => twins.call(:begin(tasks[index % tasks.size]))
      :check_in(index) => twins.call(:check_in(tasks[index % tasks.size]))
      :work(index) => twins.work(tasks[index % tasks.size])
      :pause(index) => twins.call(:pause(tasks[index % tasks.size]))
      :resume(index) => twins.call(:resume(tasks[index % tasks.size]))
      :poll => twins.call(:poll)
      :ticks(count) => for _ in 0..count { twins.tick() }
      :rounds(count, absent) => for _ in 0..count {
        for index in 0..=setup.last_task {
          if absent != index { twins.work(tasks[index]) }
        }

        twins.call(:poll)
        twins.tick()
      }
      :damage(address, flips) => {
        twins.chip.damage(address, flips)
        twins.plain_chip.damage(address, flips)
      }
      :reboot => twins = Twins.boot(twins.chip, roster, policy)
      :cut_boot(writes) => {
        twins = Twins.boot(twins.chip, roster, policy, Tap.cut_after(writes))
        twins = Twins.boot(twins.chip, roster, policy)
      }
    }
  }
}

// Short runs never leave large counts, or more strikes than the policy allows, as older firmware
// may.
test "a boot makes the same of any record as the plain one" (saved: Record, limit: Few) {
  var chip = Chip(Window { opens: 1, closes: 1 })
  with Board = edit chip {
    record.save_sealed_suspects(record.seal_suspects(saved.suspects))
    record.save_blame(saved.blame)
    record.save_history(saved.history)
  }

  // The second tick resets the chip.
  for _ in 0..each(0, 2) { chip.tick() }
  for address in 0..each(0..=3) { chip.damage(address, chip.memory[address]) }
  _ = Twins.boot(chip, roster_of(3, 0).0, Policy { strike_limit: limit + 1 })
}

fn Twins.work(edit self, task: Task) {
  @call(:begin(task))
  @call(:check_in(task))
}

test "any two tasks may overlap, across a feed too" {
  (roster, tasks) = roster_of(16, 0)
  var twins = Twins.boot(Chip(Window { opens: 0, closes: 1 }), roster, Policy {})
  first = tasks[each(0..16)]
  other = tasks[each(0..16)]
  for task in tasks { twins.work(task) }
  twins.tick()
  calls: List<Call> = [:begin(first), :begin(other), :poll, :check_in(first), :begin(first)]
  for call in calls + [:check_in(other), :check_in(first)] { twins.call(call) }
}

fn run_both(edit incubator: Incubator, edit plain: PlainIncubator, ticks: Int, fault: Fault?) {
  for _ in 0..ticks {
    expect incubator.tick(fault) == plain.tick(fault)
    expect incubator.now == plain.now and incubator.turns == plain.turns
    expect incubator.temperature == plain.temperature and incubator.displayed == plain.displayed
    expect incubator.is_heater_on() == plain.is_heater_on
    expect_same_chips(incubator.chip, plain.chip)
    expect_same_supervisors(incubator.supervisor, plain.supervisor)
  }
}

test "the incubator agrees with the plain one, whatever hangs" (spells: [(u8, Fault?)]) {
  var incubator = Incubator(), plain = PlainIncubator()
  for (ticks, fault) in spells { run_both(edit incubator, edit plain, ticks, fault) }
}

// By then it's up to temperature, so the thermostat is switching the heater on and off.
test "a warm incubator agrees with the plain one too" (wait: u8, spells: [(u8, Fault?)]) {
  var incubator = Incubator(), plain = PlainIncubator()
  for _ in 0..hour / 5 { _ = (incubator.tick(), plain.tick(none)) }
  expect incubator.temperature > 37_300_000
  run_both(edit incubator, edit plain, 3 * Int(wait), none)
  for (ticks, fault) in spells { run_both(edit incubator, edit plain, ticks, fault) }
}

test "the incubator agrees with the plain one through safe mode and out of it" {
  var incubator = Incubator(), plain = PlainIncubator()
  job = each(Job.all)
  run_both(edit incubator, edit plain, hour / 4, none)
  run_both(edit incubator, edit plain, 30 * second, each(:stall(job), :freeze(job)))
  expect incubator.supervisor.mode() == :safe
  run_both(edit incubator, edit plain, hour + 30 * second, none)
  expect incubator.supervisor.mode() == :normal
}
