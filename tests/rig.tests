// The firmware that the tests drive. On each pass of its main loop, the tasks act, the supervisor
// is polled, and then time passes. A pass takes one tick, unless a test asks for less.

import ./tap { Tap }
import ../board { Board, Ticks, Window }
import ../chip { Chip }
import ../roster { Role, Roster, Task }
import ../support/fine_chip { FineChip, Micros, micros_per_tick }
import ../watchdog { Policy, Supervisor }

// What a task does on one tick.
pub type Act = nothing | begin | check_in | both

pub fn idle(_now: Int) -> Act { :nothing }
pub fn busy(_now: Int) -> Act { :both }

pub fn only_at(now: Int, tick: Int, act: Act) -> Act {
  if now == tick { act } else { :nothing }
}

// How a task is registered.
pub data Entry {
  name: Text,
  role: Role = :optional,
  deadline: Int? = none,
  work_limit: Int? = none,
}

pub data Rig {
  board: FineChip,
  supervisor: Supervisor,
  // In the order that they were registered.
  tasks: List<Task>,
  // The first and the last of them, which is all that most tests have.
  thermostat: Task,
  task: Task,
  // These count from the latest start. The last feed is in ticks.
  micros: Int = 0,
  last_feed: Int = 0,
  // How often a task has asked to begin, and been turned away.
  refusals: Int = 0,
}

// Starts the chip, and boots firmware with these tasks.
pub fn Rig.on(take chip: Chip, entries: [Entry], policy: Policy = Policy {}) -> Rig {
  var roster = Roster(), tasks = List<Task>()
  for entry in entries {
    tasks.push(
      if entry.deadline is some(ticks) {
        roster.register_with_deadline(entry.name, entry.role, ticks, entry.work_limit)
      } else {
        roster.register(entry.name, entry.role)
      }
    )
  }

  chip.restart()
  supervisor = with Board = edit chip { Supervisor.boot(roster, policy) }
  Rig {
    board: FineChip { chip },
    supervisor,
    tasks,
    thermostat: tasks[0],
    task: tasks[tasks.size - 1],
  }
}

// The usual firmware has a thermostat with no deadline, and one other task. That's a turner if it
// has a deadline, and otherwise a display.
pub fn Rig.new(
  deadline: Int?,
  work_limit: Int? = none,
  role: Role = :optional,
  window: Window = Window { opens: 20, closes: 60 },
) -> Rig {
  name = if deadline is none { "display" } else { "turner" }
  thermostat = Entry { name: "thermostat", role: :essential }
  Rig.on(Chip(window), [thermostat, Entry { name, role, deadline, work_limit }])
}

// The thermostat is the only task.
pub fn Rig.alone(window: Window, deadline: Int? = none, work_limit: Int? = none) -> Rig {
  Rig.on(Chip(window), [Entry { name: "thermostat", role: :essential, deadline, work_limit }])
}

// The true time of the reset, just after the pass in which it came. That was on a whole tick of the
// timer.
pub fn Rig.reset_micros(self) -> Int {
  expect not @is_running()
  @micros - @board.part
}

pub fn Rig.now(self) -> Int { @micros / micros_per_tick }
pub fn Rig.is_running(self) -> Bool { @board.chip.is_running }

pub fn Rig.begin(edit self, task: Task) -> Bool {
  may_begin = with Board = edit @board { @supervisor.begin(task) }
  if not may_begin { @refusals += 1 }
  may_begin
}

pub fn Rig.act(edit self, task: Task, act: Act) {
  if act is :begin | :both and not @begin(task) { return }
  if act is :check_in | :both {
    with Board = edit @board { @supervisor.check_in(task) }
  }
}

// One pass of the main loop. The acts are the tasks', in order, and any task that has none is idle.
pub fn Rig.pass(edit self, acts: [Act], wait: Micros = micros_per_tick) {
  for index, act in acts { @act(@tasks[index], act) }
  elapsed = @board.chip.elapsed
  with Board = edit @board { @supervisor.poll() }
  if @board.chip.elapsed < elapsed { @last_feed = @now() }
  @wait(wait)
}

// Lets time pass while nothing runs, not even the supervisor.
pub fn Rig.wait(edit self, micros: Micros = micros_per_tick) {
  @board.pass(micros)
  @micros += micros
}

// Nothing more runs until the reset.
pub fn Rig.freeze(edit self) {
  while @is_running() { @wait() }
}

// The task begins some work that never ends, and takes the whole machine with it.
pub fn Rig.freeze_in(edit self, task: Task) {
  expect @begin(task)
  @freeze()
}

// Runs up to and including this tick's poll, or until a reset.
pub fn Rig.run(edit self, until: Int, thermostat: fn(Int) -> Act, task: fn(Int) -> Act) {
  while @is_running() and @now() <= until { @pass([thermostat(@now()), task(@now())]) }
}

// Runs until a reset, and boots again. Returns the ticks of the last feed and of the reset.
pub fn Rig.run_out(edit self, thermostat: fn(Int) -> Act, task: fn(Int) -> Act) -> (Int, Int) {
  @run(1_000_000, thermostat, task)
  expect not @is_running()
  ticks = (@last_feed, @now())
  @reboot()
  ticks
}

// Starts the machine again, after a reset or else as if the power had been cut. Nothing has booted.
pub fn Rig.restart(edit self) {
  @board.chip.restart()
  @board.part = 0
  @micros = 0
  @last_feed = 0
}

pub fn Rig.boot(edit self) {
  @supervisor = with Board = edit @board { Supervisor.boot(@supervisor.roster, @supervisor.policy) }
}

pub fn Rig.reboot(edit self) {
  @restart()
  @boot()
}

// Starts a boot, of whose writes only some arrive before the power is cut.
pub fn Rig.cut_boot(edit self, take tap: Tap) {
  @restart()
  with Board = edit @board, Board = edit tap {
    _ = Supervisor.boot(@supervisor.roster, @supervisor.policy)
  }
}

pub fn Rig.fail_times(edit self, times: Int) {
  for _ in 0..times {
    @freeze_in(@thermostat)
    @reboot()
  }
}

pub fn Rig.missing(self) -> List<Text> { @supervisor.roster.names_of(@supervisor.blame.missing) }
pub fn Rig.running(self) -> List<Text> { @supervisor.roster.names_of(@supervisor.blame.running) }

// Begins on each hour, and checks in this many ticks later.
pub fn hourly(now: Int, work: Int) -> Act {
  if now < 72_000 {
    :nothing
  } else if now % 72_000 == 0 {
    :begin
  } else {
    only_at(now % 72_000, work, :check_in)
  }
}

// Time passes in large steps on this board, so that a test can reach 2^32 ticks and more.
pub data FastBoard { elapsed: Ticks = 0, feeds: Int = 0 }

pub FastBoard is Board {
  forward reset_cause, clear_reset_cause, load, store

  fn feed_window(self) -> Window { Window { opens: 1, closes: Ticks.max_value() } }
  fn elapsed_ticks(self) -> Ticks { @elapsed }

  fn feed(edit self) {
    @elapsed = 0
    @feeds += 1
  }
}
