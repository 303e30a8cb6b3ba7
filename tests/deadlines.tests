// Tasks with deadlines, at the incubator's timings.

import ./rig { Act, FastBoard, Rig, busy, hourly, idle, only_at }
import ../board { Board }

test "a silent task stops the feeds just after its deadline, and is named" {
  (deadline, ticks) = each((100, (100, 161)), (99, (80, 141)))
  var rig = Rig(deadline)
  expect rig.run_out(busy, idle) == ticks
  expect rig.supervisor.failures == 1 and rig.missing() == ["turner"] and rig.running() == []
}

test "a late task that checks in before the reset is no longer late" {
  var rig = Rig(100)
  rig.run(130, busy, now => only_at(now, 130, :check_in))
  expect rig.last_feed == 130
  expect rig.run_out(busy, idle) == (230, 291) and rig.supervisor.failures == 1
}

test "a task that's in time is named only if it's at work" {
  act: Act = each(:nothing, :begin)
  var rig = Rig(1000)
  (_, reset) =
    rig.run_out(now => if now <= 50 { :both } else { :nothing }, now => only_at(now, 100, act))

  expect reset == 121
  expect rig.missing() == if act == :begin { ["thermostat", "turner"] } else { ["thermostat"] }
  expect rig.running() == if act == :begin { ["turner"] } else { [] }
}

test "a late task is named even if another had already stopped the feeds" {
  deadline = each(59, 60)
  var rig = Rig(deadline)
  expect rig.run_out(idle, idle) == (0, 61)
  expect rig.missing() == if deadline == 59 { ["thermostat", "turner"] } else { ["thermostat"] }
}

test "the blame goes by the last poll, and by any check-in since" {
  var rig = Rig(10)
  last_poll = each(10, 11)
  act: Act = each(:nothing, :check_in)
  rig.run(last_poll, busy, idle)
  rig.act(rig.task, act)
  rig.freeze()
  rig.reboot()
  expect rig.missing() == if last_poll == 11 and act == :nothing { ["turner"] } else { [] }
}

test "the time that a boot takes counts toward a deadline" {
  var rig = Rig(99)
  for _ in 0..30 { rig.wait() }
  rig.boot()
  expect rig.run_out(busy, idle) == (90, 151)
}

test "a rested task has its whole deadline from the end of safe mode" {
  var rig = Rig(90), finishes = -1
  rig.fail_times(3)
  for now in 0..=150_000 {
    expect (rig.supervisor.mode() == :safe) == (now <= 72_000)
    expect (rig.supervisor.strikes == 0) == (now > 144_000)
    if now % 60 == 0 and rig.begin(rig.task) { finishes = now + 30 }

    rig.run(now, busy, _ => only_at(now, finishes, :check_in))
  }

  expect rig.is_running()
}

test "a check-in while resting doesn't move the deadline that safe mode's end gives" {
  var rig = Rig(99)
  rig.fail_times(3)
  tick = each(0, 71_990, 72_000)
  expect rig.run_out(busy, now => only_at(now, tick, :check_in)) == (72_080, 72_141)
}

test "an essential task's deadline runs on through the end of safe mode" {
  var rig = Rig(100, role: :essential)
  rig.fail_times(3)
  ticks = rig.run_out(busy, now => if now <= 71_950 { :both } else { :nothing })
  expect ticks == (72_040, 72_101) and rig.missing() == ["turner"]
}

test "a damaged record can't clear a task that has a deadline" {
  var rig = Rig(1000)
  rig.run(100, idle, idle)
  rig.board.chip.damage(0, 1)
  rig.reboot()
  expect rig.supervisor.found_damage and rig.missing() == ["thermostat", "turner"]
}

// test/turners.stet runs all three weeks of it.
test "an hourly turner with a slow motor causes no reset" {
  var rig = Rig(78_000, work_limit: 600)
  rig.run(300_000, busy, now => hourly(now, 400))
  expect rig.is_running() and rig.last_feed == 300_000
}

test "beginning again doesn't restart the work limit" {
  var rig = Rig(78_000, work_limit: 600)
  expect rig.run_out(busy, now => if now >= 1000 { :begin } else { :nothing }) == (1600, 1661)
  expect rig.missing() == ["turner"] and rig.running() == ["turner"]
}

test "exactly the work limit is in time, and one tick more isn't" {
  (limit, last_feed) = each((600, 72_600), (599, 72_580))
  var rig = Rig(78_000, limit)
  expect rig.run_out(busy, now => only_at(now, 72_000, :begin)) == (last_feed, last_feed + 61)
}

test "work that runs over its limit is no failure if it ends before the reset" {
  work = each(660, 661)
  var rig = Rig(78_000, work_limit: 600)
  rig.run(100_000, busy, now => hourly(now, work))
  expect rig.is_running() == (work == 660)
}

test "beginning doesn't put off the deadline" {
  work_limit: Int? = each(none, 50, 100)
  var rig = Rig(100, work_limit)
  expect rig.run_out(busy, now => only_at(now, 90, :begin)) == (100, 161)
}

test "work that safe mode refuses doesn't start the work limit" {
  var rig = Rig(1000, work_limit: 10)
  rig.fail_times(3)
  expect rig.run_out(busy, now => if now <= 72_000 { :begin } else { :nothing }) == (73_000, 73_061)
  expect rig.running() == []
}

test "a dead turner brings safe mode, though its deadline is over an hour" {
  var rig = Rig(78_000)
  for failures in 1..=3 {
    expect rig.run_out(busy, idle).1 == 78_061 and rig.supervisor.failures == failures
    expect (rig.supervisor.mode() == :safe) == (failures == 3)
  }

  rig.run(71_999, busy, idle)
  expect rig.supervisor.mode() == :safe
  rig.run(72_000, busy, idle)
  expect rig.supervisor.mode() == :normal
  expect rig.run_out(busy, idle).1 == 150_061
  expect rig.supervisor.failures == 4 and rig.supervisor.mode() == :safe
}

test "a failure is forgiven at the first feed after every task has checked in" {
  var rig = Rig(100_000)
  rig.fail_times(1)
  rig.run(80_019, busy, now => only_at(now, 80_010, :check_in))
  expect rig.supervisor.strikes == 1
  rig.run(80_020, busy, idle)
  expect rig.supervisor.strikes == 0
}

test "the next stretch begins at the feed that ends one, and needs check-ins of its own" {
  var rig = Rig(200_000, role: :essential)
  rig.fail_times(3)
  rig.run(80_019, busy, idle)
  expect rig.supervisor.mode() == :safe
  rig.run(80_020, busy, busy)
  expect rig.supervisor.mode() == :normal

  (check_in, forgiven) = each((80_021, 152_020), (160_001, 160_020))
  rig.run(forgiven - 1, busy, now => only_at(now, check_in, :check_in))
  expect rig.supervisor.strikes == 2
  rig.run(forgiven, busy, idle)
  expect rig.supervisor.strikes == 0
}

test "a check-in while resting doesn't count toward ending probation" {
  var rig = Rig(100_000)
  rig.fail_times(3)
  _ = rig.run_out(busy, now => only_at(now, 72_000, :check_in))
  expect rig.supervisor.mode() == :safe
}

test "the longest deadline stays exact, and holds up forgiving, over many times 2^32 ticks" {
  var rig = Rig(4_294_967_295, work_limit: 4_294_967_295), board = FastBoard {}
  rig.fail_times(1)
  third = u32(4_294_967_295 / 3)
  overrun = u32(each(0, 1))
  for round in 1..=30 {
    board.elapsed = third + if round == 30 { overrun } else { 0 }
    with Board = edit rig.board, Board = edit board {
      if round % 3 == 0 and round < 30 { rig.supervisor.check_in(rig.task) }
      expect rig.supervisor.begin(rig.task)
      rig.supervisor.check_in(rig.thermostat)
      rig.supervisor.poll()
    }

    expect rig.supervisor.strikes == Int(round < 3)
  }

  expect board.feeds == 30 - overrun
}
