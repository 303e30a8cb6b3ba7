// Pausing and resuming, at the incubator's timings.

import ./rig { Act, FastBoard, Rig, busy, idle, only_at }
import ../board { Board }
import ../roster { Task }

fn Rig.pause(edit self, task: Task) -> Bool {
  with Board = edit @board { @supervisor.pause(task) }
}

// Runs up to this tick, which starts with the pause.
fn Rig.pause_at(edit self, tick: Int, task: fn(Int) -> Act) {
  @run(tick - 1, busy, task)
  expect @now() == tick and @pause(@task)
}

fn Rig.resume_at(edit self, tick: Int, task: fn(Int) -> Act) {
  @run(tick - 1, busy, task)
  expect @now() == tick
  with Board = edit @board { @supervisor.resume(@task) }
}

fn Rig.paused(self) -> List<Text> { @supervisor.roster.names_of(@supervisor.paused) }

test "a paused task can't begin, and needn't check in" {
  var rig = Rig(each(none, 100))
  rig.pause_at(10, idle)
  expect not rig.begin(rig.task)
  rig.run(10_000, busy, idle)
  expect rig.is_running() and rig.last_feed == 10_000
}

test "an essential task is refused, and a boot starts with nothing paused" {
  var rig = Rig(100)
  rig.pause_at(10, idle)
  expect not rig.pause(rig.thermostat) and rig.paused() == ["turner"]
  expect rig.run_out(now => if now <= 50 { :both } else { :nothing }, idle).1 == 121
  expect rig.missing() == ["thermostat"]
  expect rig.paused() == [] and rig.begin(rig.task)
}

test "a paused task doesn't hold up forgiving" {
  var rig = Rig(each(100_000, none))
  rig.fail_times(1)
  rig.pause_at(0, idle)
  rig.run(71_999, busy, idle)
  expect rig.supervisor.strikes == 1
  rig.run(72_000, busy, idle)
  expect rig.supervisor.strikes == 0
}

test "a task that's paused in safe mode stays paused when that ends" {
  var rig = Rig(each(100, none))
  rig.fail_times(3)
  rig.pause_at(10, idle)
  rig.run(71_999, busy, idle)
  expect rig.supervisor.mode() == :safe
  rig.run(72_000, busy, idle)
  expect rig.supervisor.mode() == :normal and not rig.begin(rig.task)
  rig.run(143_999, busy, idle)
  expect rig.supervisor.strikes == 2
  rig.run(144_000, busy, idle)
  expect rig.supervisor.strikes == 0 and rig.is_running()
}

test "pausing a task that's holding up the feed frees it at once" {
  var rig = Rig(each(none, 10))
  rig.pause_at(60, idle)
  expect rig.last_feed == 0
  rig.run(60, busy, idle)
  expect rig.last_feed == 60
}

test "a paused task isn't named, even if the firmware freezes straight after the pause" {
  var rig = Rig(each(none, 10))
  rig.pause_at(30, idle)
  rig.freeze()
  rig.reboot()
  expect rig.supervisor.failures == 1 and rig.missing() == []
}

test "a damaged record names a task that was paused" {
  var rig = Rig(100)
  rig.pause_at(0, idle)
  rig.run(100, idle, idle)
  rig.board.chip.damage(0, 1)
  rig.reboot()
  expect rig.supervisor.found_damage and rig.missing() == ["thermostat", "turner"]
}

test "a motor that jams just before the pause still brings a reset, and is named" {
  var rig = Rig(78_000, work_limit: 600)
  rig.pause_at(72_100, now => only_at(now, 72_000, :begin))
  expect rig.run_out(busy, idle) == (72_600, 72_661)
  expect rig.missing() == ["turner"] and rig.running() == ["turner"]
}

test "a task with no deadline that hangs before its pause brings a reset, even if it had checked in" {
  (began, ticks) = each((101, (100, 161)), (105, (120, 181)))
  var rig = Rig(none)
  rig.pause_at(110, now => if now < began { :both } else { :begin })
  expect rig.run_out(busy, idle) == ticks
  expect rig.missing() == ["display"] and rig.running() == ["display"]
}

test "a task that's paused at work rests once it has checked in" {
  var rig = Rig(each(none, 100))
  rig.pause_at(10, now => only_at(now, 5, :begin))
  expect rig.begin(rig.task)
  rig.run(10_000, busy, now => only_at(now, 60, :check_in))
  expect rig.is_running() and rig.last_feed == 10_000 and not rig.begin(rig.task)
}

// Asks to begin on each of these ticks, and checks in on the last if it was allowed to.
fn asks_throughout(now: Int, first: Int, last: Int) -> Act {
  if first <= now < last { :begin } else { only_at(now, last, :both) }
}

test "a turner that's paused in the middle of a turn may finish it, and is then refused" {
  var rig = Rig(78_000, work_limit: 600)
  rig.pause_at(72_100, now => asks_throughout(now, 72_000, 72_400))
  for tick in 72_100..=72_400 {
    expect rig.begin(rig.task)
    rig.run(tick, busy, now => only_at(now, 72_400, :check_in))
  }

  expect not rig.begin(rig.task) and rig.paused() == ["turner"]
  rig.run(1_728_000, busy, idle)
  expect rig.is_running()
}

test "beginning again while paused gives a jammed turner no more time, and nor does resuming" {
  var rig = Rig(78_000, work_limit: 600)
  rig.pause_at(72_100, now => asks_throughout(now, 72_000, 1_000_000))
  if each(false, true) { rig.resume_at(72_500, _ => :begin) }
  expect rig.run_out(busy, _ => :begin) == (72_600, 72_661)
  expect rig.missing() == ["turner"] and rig.running() == ["turner"]
}

test "a task with no deadline may finish its work too, and the feed waits for it" {
  var rig = Rig(none), feeds = List<Int>()
  rig.pause_at(110, now => if now < 100 { :both } else { :begin })
  feeds.push(rig.last_feed)
  for tick in 110..=150 {
    expect rig.begin(rig.task) == (tick <= 130)
    rig.run(tick, busy, now => asks_throughout(now, 100, 130))
    feeds.push_unique(rig.last_feed)
  }

  expect feeds == [100, 130, 150]
  rig.run(1000, busy, idle)
  expect rig.is_running()
}

test "a task that always hangs brings safe mode, though it's paused before its limit is up" {
  var rig = Rig(100_000)
  for _ in 0..3 {
    rig.pause_at(1, now => only_at(now, 0, :begin))
    expect rig.run_out(busy, idle).1 == 100_061
  }

  expect rig.supervisor.mode() == :safe
}

test "the deadline counts from the resume, and repeated calls change nothing" {
  var rig = Rig(100)
  for tick in [50, 60] { rig.pause_at(tick, idle) }
  for tick in [1010, 1050] { rig.resume_at(tick, idle) }
  expect rig.paused() == []
  expect rig.run_out(busy, idle) == (1100, 1161) and rig.missing() == ["turner"]
}

test "a resumed task has exactly its deadline" {
  (resumed, last_feed) = each((1019, 1100), (1020, 1120))
  var rig = Rig(100)
  rig.pause_at(50, idle)
  rig.resume_at(resumed, idle)
  expect rig.run_out(busy, idle) == (last_feed, last_feed + 61)
}

test "a resumed task with no deadline is awaited from the next feed on" {
  var rig = Rig(none)
  rig.pause_at(110, busy)
  rig.resume_at(1010, idle)
  expect rig.run_out(busy, idle) == (1020, 1081) and rig.missing() == ["display"]
}

test "a resumed task may begin at once" {
  var rig = Rig(each(none, 100))
  rig.pause_at(10, idle)
  rig.resume_at(each(10, 1010), idle)
  expect rig.begin(rig.task)
}

test "a task that's resumed in safe mode rests until that ends" {
  var rig = Rig(100)
  rig.fail_times(3)
  rig.pause_at(10, idle)
  rig.resume_at(500, idle)
  rig.run(500, busy, idle)
  expect rig.paused() == [] and not rig.begin(rig.task)
  expect rig.run_out(busy, now => only_at(now, 72_001, :begin)) == (72_100, 72_161)
  expect rig.missing() == ["turner"] and rig.running() == ["turner"]
}

test "pausing and resuming over and over can't hide a hang" {
  var rig = Rig(each(none, 10))
  expect rig.begin(rig.task)
  for tick in 0..=60 {
    rig.pause_at(tick, idle)
    rig.resume_at(tick, idle)
  }

  expect rig.run_out(busy, idle) == (0, 61) and rig.running().size == 1
}

test "work that's paused has its whole work limit, though the deadline passes meanwhile" {
  var rig = Rig(1000, work_limit: 600)
  rig.pause_at(950, now => if now >= 900 { :begin } else { :nothing })
  if each(false, true) { rig.resume_at(960, idle) }
  finishes = each(1560, 1561)
  rig.run(2000, busy, now => only_at(now, finishes, :check_in))
  expect rig.is_running() == (finishes == 1560)
}

test "with no work limit, work that's paused has one deadline from its beginning" {
  var rig = Rig(100)
  rig.pause_at(90, now => only_at(now, 80, :begin))
  expect rig.run_out(busy, idle) == (180, 241) and rig.running() == ["turner"]
}

test "a pause ends the lateness of a task that began late, but not of one that ran over" {
  (began, ticks) = each((110, (130, 191)), (80, (100, 161)))
  var rig = Rig(100, work_limit: 25)
  rig.pause_at(130, now => only_at(now, began, :begin))
  expect rig.run_out(busy, idle) == ticks
}

test "nothing is forgiven until a resumed task has checked in" {
  var rig = Rig(each(none, 100))
  rig.fail_times(1)
  rig.pause_at(0, idle)
  rig.resume_at(71_990, idle)
  (check_in, forgiven) = each((71_995, 72_000), (72_010, 72_020))
  rig.run(forgiven - 1, busy, now => only_at(now, check_in, :both))
  expect rig.supervisor.strikes == 1
  rig.run(forgiven, busy, idle)
  expect rig.supervisor.strikes == 0
}

test "a dead task that's resumed as each healthy hour ends still brings safe mode" {
  var rig = Rig(each(none, 100))
  for _ in 0..3 {
    rig.pause_at(0, idle)
    rig.resume_at(72_000, idle)
    _ = rig.run_out(busy, idle)
  }

  expect rig.supervisor.mode() == :safe
}

test "a check-in before the pause counts toward forgiving, and one while resting doesn't" {
  var rig = Rig(each(none, 100))
  rig.fail_times(1)
  check_in = each(9, 10)
  rig.pause_at(10, now => only_at(now, check_in, :check_in))
  rig.resume_at(71_990, now => only_at(now, check_in, :check_in))
  rig.run(72_000, busy, idle)
  expect rig.supervisor.strikes == Int(check_in == 10)
}

test "a pause may last many times 2^32 ticks, and the longest deadline is exact after it" {
  var rig = Rig(4_294_967_295), board = FastBoard {}
  overrun = u32(each(0, 1))
  expect rig.pause(rig.task)
  for round in 1..=11 {
    if round == 10 {
      board.elapsed = 4_000_000_000
      with Board = edit rig.board, Board = edit board { rig.supervisor.resume(rig.task) }
    }

    board.elapsed = if round <= 10 { 4_294_967_295 } else { 4_000_000_000 + overrun }
    with Board = edit rig.board, Board = edit board {
      rig.supervisor.check_in(rig.thermostat)
      rig.supervisor.poll()
    }
  }

  expect board.feeds == 11 - overrun
}

type Span = Int where 1 <= it <= 30
type Watch = each_round | by_deadline | by_work_limit
type Switch = pause | resume

// The task idles for a while after each check-in. Then it asks to begin on every tick, and its work
// only gets on when it's allowed to. It has no time to spare.
test "a task that keeps to time and does as it's told never causes a reset, however it's paused" (
  watch: Watch,
  gap: Span,
  work: Span,
  spells: [(u8, Switch)],
) {
  var rig = match watch {
    :each_round => Rig(none)
    :by_deadline => Rig(gap + work)
    :by_work_limit => Rig(gap + work, work_limit: work)
  }

  var next_start = gap, done = 0
  for (ticks, switch) in spells {
    is_paused = switch == :pause
    if is_paused { rig.pause_at(rig.now(), idle) } else { rig.resume_at(rig.now(), idle) }
    for _ in 0..Int(ticks) {
      if rig.now() >= next_start and rig.begin(rig.task) {
        expect done > 0 or not is_paused
        if done == work {
          rig.act(rig.task, :check_in)
          next_start = rig.now() + gap
        }

        done = (done + 1) % (work + 1)
      }

      rig.run(rig.now(), busy, idle)
      expect rig.is_running()
      expect watch == :each_round or not rig.supervisor.waiting.has(rig.task)
    }
  }
}
