// Firmware whose main loop is faster than a tick, on a board that keeps time in microseconds. Times
// here are true time since the start, in microseconds.

import ./rig { Act, Rig, busy, idle, only_at }
import ../board { Board, Window }
import ../support/fine_chip { Micros, micros_per_tick }
import ../watchdog { Policy, Supervisor }

const ms = 1000
const tick = micros_per_tick
const day = 1_728_000 * tick

const open_window = Window { opens: 0, closes: 60 }

fn Rig.with_turner(window: Window) -> Rig { Rig(78_000, work_limit: 600, window: window) }

fn Rig.boot_in_safe_mode(edit self, policy: Policy = Policy {}) {
  @board.chip.damage(0, 1)
  @supervisor = with Board = edit @board { Supervisor.boot(@supervisor.roster, policy) }
  expect @supervisor.mode() == :safe
}

// One pass, in which the last task does this. A thermostat beside it checks in.
fn Rig.drive(edit self, act: Act, wait: Micros) {
  if @task == @thermostat { @pass([act], wait) } else { @pass([:both, act], wait) }
  expect @refusals == 0
}

// Returns the time of the reset, which has to come within a tenth of a day.
fn Rig.drive_to_reset(edit self, wait: Micros, task: fn(Int) -> Act) -> Int {
  while @is_running() and @micros < day / 10 { @drive(task(@micros), wait) }
  @reset_micros()
}

fn jams(now: Int) -> Act { only_at(now, 0, :begin) }

// Returns the time of the poll that ends safe mode.
fn safe_mode_ends(wait: Micros) -> Int {
  var rig = Rig.alone(open_window)
  rig.boot_in_safe_mode()
  while rig.supervisor.mode() == :safe and rig.micros < day / 10 { rig.drive(:both, wait) }

  expect rig.supervisor.mode() == :normal
  rig.micros - wait
}

test "a stalled thermostat brings a reset, though the loop is faster than a tick" {
  var rig = Rig.alone(open_window, 100, work_limit: 20)
  expect 20 * tick < rig.drive_to_reset(each(10, 30, 49) * ms, jams) <= 101 * tick
}

test "a jammed turner brings a reset, though the loop is faster than a tick" {
  var rig = Rig.with_turner(open_window)
  expect 600 * tick < rig.drive_to_reset(each(10, 30, 49) * ms, jams) <= 1261 * tick
}

test "a dead turner brings a reset, though the loop is faster than a tick" {
  var rig = Rig.with_turner(open_window)
  expect 78_000 * tick < rig.drive_to_reset(each(10, 30, 49) * ms, idle) <= 156_061 * tick
}

// test/fast_day.stet shows that the same loops cause no reset in a whole healthy day.
test "safe mode ends, though the loop is faster than a tick" {
  expect 72_000 * tick <= safe_mode_ends(each(10, 30, 49) * ms) <= 144_000 * tick
}

test "a loop of exactly one tick loses no time" {
  var stalled = Rig.alone(open_window, 100, work_limit: 20)
  var jammed = Rig.with_turner(open_window), dead = Rig.with_turner(open_window)
  expect stalled.drive_to_reset(tick, jams) == 81 * tick
  expect jammed.drive_to_reset(tick, jams) == 661 * tick
  expect dead.drive_to_reset(tick, idle) == 78_061 * tick
  expect safe_mode_ends(tick) == 72_000 * tick
}

test "a window that opens later is fed as soon as it opens" {
  var rig = Rig.with_turner(Window { opens: 20, closes: 60 })
  expect rig.drive_to_reset(49 * ms, idle) / tick == 80_323
}

type Few = Int where 0 <= it <= 6
type Span = Int where 1 <= it <= 20
type Millis = Int where 0 <= it <= 50

data AnyWindow { opens: Few, closes: Span } where opens <= closes

fn AnyWindow.window(self) -> Window { Window { opens: u32(@opens), closes: u32(@closes) } }

// The fewest ticks that a feed may count, for each part of one that it loses.
fn AnyWindow.shortest_round(self) -> Int { max(@opens, 1) }

// A main loop whose passes take these times in turn. Some may take none at all.
data Pace { waits: [Millis; 3] } where waits.sum() > 0

fn Pace.wait(self, pass: Int) -> Micros { @waits[pass % 3] * ms }

test "on any window and at any pace, a silent task is never late early, and brings a reset in time" (
  any: AnyWindow,
  pace: Pace,
  limit: Span,
  healthy_passes: u8,
  is_jammed: Bool,
) {
  var rig = Rig.alone(any.window(), if is_jammed { 1000 } else { limit }, limit)
  for pass in 0..Int(healthy_passes) { rig.drive(:both, pace.wait(pass)) }

  in_time = rig.micros + limit * tick
  latest = in_time + (limit / any.shortest_round() + any.closes + 2) * tick
  var pass = 0
  while rig.is_running() and rig.micros < latest {
    now = rig.micros
    rig.drive(only_at(pass, 0, if is_jammed { :begin } else { :both }), pace.wait(pass))
    expect now > in_time or rig.supervisor.waiting.is_empty()
    pass += 1
  }

  expect in_time < rig.reset_micros() <= latest
}

test "on any window and at any pace, a healthy machine leaves safe mode, and never too soon" (
  any: AnyWindow,
  pace: Pace,
  stretch: Span,
  deadline: Span?,
) {
  var rig = Rig.alone(any.window(), deadline), pass = 0
  rig.boot_in_safe_mode(Policy { healthy_stretch: u32(stretch) })
  rounds = stretch.ceil_div(any.shortest_round())
  while rig.supervisor.mode() == :safe {
    now = rig.micros
    expect now < rounds * (any.shortest_round() + 1) * tick
    rig.drive(:both, pace.wait(pass))
    expect rig.is_running()
    expect now >= stretch * tick or rig.supervisor.mode() == :safe
    pass += 1
  }
}

test "a window that closes at 0 is never fed, so the first tick resets the machine" {
  var rig = Rig.alone(Window { opens: 0, closes: 0 }, each(none, 100))
  expect rig.drive_to_reset(each(10, 49, 50) * ms, busy) == tick
}

// The chip inside is such a board, since its own feed leaves the part of a tick alone.
test "a board whose ticks run on through a feed loses no time" {
  wait = each(10, 30, 49, 50) * ms
  var rig = Rig.with_turner(open_window)
  with Board = edit rig.board.chip { expect rig.supervisor.begin(rig.task) }
  while rig.is_running() {
    with Board = edit rig.board.chip {
      rig.supervisor.check_in(rig.thermostat)
      rig.supervisor.poll()
    }

    rig.wait(wait)
  }

  expect rig.reset_micros() == 661 * tick
}
