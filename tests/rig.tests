// Two-task firmware at the incubator's timings, for the tests in this folder.

import ../board { Board, Ticks, Window }
import ../chip { Chip }
import ../roster { Role, Roster, Task }
import ../watchdog { Supervisor }

// What a task does on one tick.
pub type Act = nothing | begin | check_in | both

pub fn idle(_now: Int) -> Act { :nothing }
pub fn busy(_now: Int) -> Act { :both }

pub fn only_at(now: Int, tick: Int, act: Act) -> Act {
  if now == tick { act } else { :nothing }
}

// Firmware with a thermostat that has no deadline, and one other task. That's a turner if it has a
// deadline, and otherwise a display.
pub data Rig {
  chip: Chip,
  supervisor: Supervisor,
  thermostat: Task,
  task: Task,
  // These count from the latest start.
  now: Int = 0,
  last_feed: Int = 0,
}

pub fn Rig.new(deadline: Int?, work_limit: Int? = none, role: Role = :optional) -> Rig {
  var chip = Chip(Window { opens: 20, closes: 60 }), roster = Roster()
  thermostat = roster.register("thermostat", :essential)
  task = if deadline is some(ticks) {
    roster.register_with_deadline("turner", role, ticks, work_limit)
  } else {
    roster.register("display", role)
  }

  supervisor = with Board = edit chip { Supervisor.boot(roster) }
  Rig { chip, supervisor, thermostat, task }
}

pub fn Rig.act(edit self, task: Task, act: Act) {
  with Board = edit @chip {
    if act is :begin | :both and not @supervisor.begin(task) { return }
    if act is :check_in | :both { @supervisor.check_in(task) }
  }
}

// Runs up to and including this tick's poll, or until a reset.
pub fn Rig.run(edit self, until: Int, thermostat: fn(Int) -> Act, task: fn(Int) -> Act) {
  while @chip.is_running and @now <= until {
    @act(@thermostat, thermostat(@now))
    @act(@task, task(@now))
    with Board = edit @chip { @supervisor.poll() }
    if @chip.elapsed == 0 { @last_feed = @now }
    @chip.tick()
    @now += 1
  }
}

// Runs until a reset, and boots again. Returns the ticks of the last feed and of the reset.
pub fn Rig.run_out(edit self, thermostat: fn(Int) -> Act, task: fn(Int) -> Act) -> (Int, Int) {
  @run(1_000_000, thermostat, task)
  expect not @chip.is_running
  ticks = (@last_feed, @now)
  @reboot()
  ticks
}

pub fn Rig.reboot(edit self) {
  @chip.restart()
  @supervisor = with Board = edit @chip { Supervisor.boot(@supervisor.roster) }
  @now = 0
  @last_feed = 0
}

pub fn Rig.fail_times(edit self, times: Int) {
  for _ in 0..times { _ = @run_out(idle, idle) }
}

pub fn Rig.missing(self) -> List<Text> { @supervisor.roster.names_of(@supervisor.blame.missing) }
pub fn Rig.running(self) -> List<Text> { @supervisor.roster.names_of(@supervisor.blame.running) }

// Begins on each hour, and checks in this many ticks later.
pub fn hourly(now: Int, work: Int) -> Act {
  if now < 72_000 {
    :nothing
  } else if now % 72_000 == 0 {
    :begin
  } else {
    only_at(now % 72_000, work, :check_in)
  }
}

// Time passes in large steps on this board, so that a test can reach 2^32 ticks and more.
pub data FastBoard { elapsed: Ticks = 0, feeds: Int = 0 }

pub FastBoard is Board {
  forward reset_cause, clear_reset_cause, load, store

  fn feed_window(self) -> Window { Window { opens: 1, closes: Ticks.max_value() } }
  fn elapsed_ticks(self) -> Ticks { @elapsed }

  fn feed(edit self) {
    @elapsed = 0
    @feeds += 1
  }
}
