// Firmware whose main loop is faster than a tick, on a board that keeps time in microseconds. Times
// here are true time since the start, in microseconds.

import ./rig { Act, busy, idle, only_at }
import ../board { Board, Window }
import ../chip { Chip }
import ../support/fine_chip { FineChip, Micros, micros_per_tick }
import ../roster { Roster, Task }
import ../watchdog { Policy, Supervisor }

const ms = 1000
const tick = micros_per_tick
const day = 1_728_000 * tick

const open_window = Window { opens: 0, closes: 60 }

// It has one task that the test drives, and perhaps a thermostat that checks in on every pass.
type Firmware {
  board: FineChip,
  supervisor: Supervisor,
  thermostat: Task?,
  task: Task,
  now: Int = 0,
}

fn Firmware.with_turner(window: Window) -> Firmware {
  var roster = Roster(), board = FineChip { chip: Chip(window) }
  thermostat = roster.register("thermostat", :essential)
  task = roster.register_with_deadline("turner", :optional, 78_000, work_limit: 600)
  supervisor = with Board = edit board { Supervisor.boot(roster) }
  Firmware { board, supervisor, thermostat, task }
}

// The thermostat is the only task, and the test drives it.
fn Firmware.alone(window: Window, deadline: Int? = none, work_limit: Int? = none) -> Firmware {
  var roster = Roster(), board = FineChip { chip: Chip(window) }
  task = if deadline is some(ticks) {
    roster.register_with_deadline("thermostat", :essential, ticks, work_limit)
  } else {
    roster.register("thermostat", :essential)
  }

  supervisor = with Board = edit board { Supervisor.boot(roster) }
  Firmware { board, supervisor, thermostat: none, task }
}

fn Firmware.boot_in_safe_mode(edit self, policy: Policy = Policy {}) {
  @board.chip.damage(0, 1)
  @supervisor = with Board = edit @board { Supervisor.boot(@supervisor.roster, policy) }
  expect @supervisor.mode() == :safe
}

// One pass of the main loop, and then the wait for the next.
fn Firmware.pass(edit self, act: Act, wait: Micros) {
  with Board = edit @board {
    if @thermostat is some(task) and @supervisor.begin(task) { @supervisor.check_in(task) }
    if act is :begin | :both { expect @supervisor.begin(@task) }
    if act is :check_in | :both { @supervisor.check_in(@task) }
    @supervisor.poll()
  }

  @board.pass(wait)
  @now += wait
}

// The time of the reset, if there has been one. It came on a whole tick of the timer.
fn Firmware.reset_at(self) -> Int? {
  if @board.chip.is_running { none } else { @now - @board.part }
}

// Returns the time of the reset, which has to come within a tenth of a day.
fn Firmware.run_out(edit self, wait: Micros, task: fn(Int) -> Act) -> Int {
  while @board.chip.is_running and @now < day / 10 { @pass(task(@now), wait) }
  expect not @board.chip.is_running
  @reset_at() else panic("the machine has reset")
}

fn jams(now: Int) -> Act { only_at(now, 0, :begin) }

// Returns the time of the poll that ends safe mode.
fn safe_mode_ends(wait: Micros) -> Int {
  var firmware = Firmware.alone(open_window)
  firmware.boot_in_safe_mode()
  while firmware.supervisor.mode() == :safe and firmware.now < day / 10 {
    firmware.pass(:both, wait)
  }

  expect firmware.supervisor.mode() == :normal
  firmware.now - wait
}

test "a stalled thermostat brings a reset, though the loop is faster than a tick" {
  var firmware = Firmware.alone(open_window, 100, work_limit: 20)
  expect 20 * tick < firmware.run_out(each(10, 30, 49) * ms, jams) <= 101 * tick
}

test "a jammed turner brings a reset, though the loop is faster than a tick" {
  var firmware = Firmware.with_turner(open_window)
  expect 600 * tick < firmware.run_out(each(10, 30, 49) * ms, jams) <= 1261 * tick
}

test "a dead turner brings a reset, though the loop is faster than a tick" {
  var firmware = Firmware.with_turner(open_window)
  expect 78_000 * tick < firmware.run_out(each(10, 30, 49) * ms, idle) <= 156_061 * tick
}

// test/fast_day.stet shows that the same loops cause no reset in a whole healthy day.
test "safe mode ends, though the loop is faster than a tick" {
  expect 72_000 * tick <= safe_mode_ends(each(10, 30, 49) * ms) <= 144_000 * tick
}

test "a loop of exactly one tick loses no time" {
  var stalled = Firmware.alone(open_window, 100, work_limit: 20)
  var jammed = Firmware.with_turner(open_window), dead = Firmware.with_turner(open_window)
  expect stalled.run_out(tick, jams) == 81 * tick
  expect jammed.run_out(tick, jams) == 661 * tick
  expect dead.run_out(tick, idle) == 78_061 * tick
  expect safe_mode_ends(tick) == 72_000 * tick
}

test "a window that opens later is fed as soon as it opens" {
  var firmware = Firmware.with_turner(Window { opens: 20, closes: 60 })
  expect firmware.run_out(49 * ms, idle) / tick == 80_323
}

type Few = Int where 0 <= it <= 6
type Span = Int where 1 <= it <= 20
type Millis = Int where 0 <= it <= 50

data AnyWindow { opens: Few, closes: Span } where opens <= closes

fn AnyWindow.window(self) -> Window { Window { opens: u32(@opens), closes: u32(@closes) } }

// The fewest ticks that a feed may count, for each part of one that it loses.
fn AnyWindow.shortest_round(self) -> Int { max(@opens, 1) }

// A main loop whose passes take these times in turn. Some may take none at all.
data Pace { waits: [Millis; 3] } where waits.sum() > 0

fn Pace.wait(self, pass: Int) -> Micros { @waits[pass % 3] * ms }

test "on any window and at any pace, a silent task is never late early, and brings a reset in time" (
  any: AnyWindow,
  pace: Pace,
  limit: Span,
  healthy_passes: u8,
  is_jammed: Bool,
) {
  var firmware = Firmware.alone(any.window(), if is_jammed { 1000 } else { limit }, limit)
  for pass in 0..Int(healthy_passes) { firmware.pass(:both, pace.wait(pass)) }

  in_time = firmware.now + limit * tick
  latest = in_time + (limit / any.shortest_round() + any.closes + 2) * tick
  var pass = 0
  while firmware.board.chip.is_running and firmware.now < latest {
    now = firmware.now
    firmware.pass(only_at(pass, 0, if is_jammed { :begin } else { :both }), pace.wait(pass))
    expect now > in_time or firmware.supervisor.waiting.is_empty()
    pass += 1
  }

  expect firmware.reset_at() is some(reset) and in_time < reset <= latest
}

test "on any window and at any pace, a healthy machine leaves safe mode, and never too soon" (
  any: AnyWindow,
  pace: Pace,
  stretch: Span,
  deadline: Span?,
) {
  var firmware = Firmware.alone(any.window(), deadline), pass = 0
  firmware.boot_in_safe_mode(Policy { healthy_stretch: u32(stretch) })
  rounds = stretch.ceil_div(any.shortest_round())
  while firmware.supervisor.mode() == :safe {
    now = firmware.now
    expect now < rounds * (any.shortest_round() + 1) * tick
    firmware.pass(:both, pace.wait(pass))
    expect firmware.board.chip.is_running
    expect now >= stretch * tick or firmware.supervisor.mode() == :safe
    pass += 1
  }
}

test "a window that closes at 0 is never fed, so the first tick resets the machine" {
  var firmware = Firmware.alone(Window { opens: 0, closes: 0 }, each(none, 100))
  expect firmware.run_out(each(10, 49, 50) * ms, busy) == tick
}

// The chip inside is such a board, since its own feed leaves the part of a tick alone.
test "a board whose ticks run on through a feed loses no time" {
  wait = each(10, 30, 49, 50) * ms
  var firmware = Firmware.with_turner(open_window), passes = 0
  edit board = firmware.board
  with Board = edit board.chip { expect firmware.supervisor.begin(firmware.task) }
  while board.chip.is_running {
    with Board = edit board.chip {
      if firmware.thermostat is some(task) { firmware.supervisor.check_in(task) }
      firmware.supervisor.poll()
    }

    board.pass(wait)
    passes += 1
  }

  expect passes * wait - board.part == 661 * tick
}
