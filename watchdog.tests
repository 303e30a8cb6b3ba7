import ./board { Address, Window }
import ./chip { Chip }

const window = Window { opens: 3, closes: 6 }

// Firmware with three tasks, on a simulated chip.
type Rig { chip: Chip, supervisor: Supervisor, heat: Task, turn: Task, show: Task }

fn Rig.new(take chip: Chip = Chip(window)) -> Rig {
  chip.restart()
  var roster = Roster()
  heat = roster.register("heat", :essential)
  turn = roster.register("turn", :optional)
  show = roster.register("show", :optional)
  supervisor = with Board = edit chip { Supervisor.boot(roster) }
  Rig { chip, supervisor, heat, turn, show }
}

fn Rig.all(self) -> List<Task> { [@heat, @turn, @show] }

// Lets ticks pass. In each one these tasks check in, and then the supervisor is polled.
fn Rig.run(edit self, ticks: Int, tasks: [Task]) {
  for _ in 0..ticks {
    @chip.tick()
    with Board = edit @chip {
      for task in tasks { @supervisor.check_in(task) }
      @supervisor.poll()
    }
  }
}

// Starts a task's work, which never ends. Nothing else runs, not even the supervisor.
fn Rig.freeze_in(edit self, task: Task) {
  with Board = edit @chip { @supervisor.begin(task) }
  while @chip.is_running { @chip.tick() }
}

fn Rig.reboot(edit self) { self = Rig(@chip) }

fn Rig.missing(self) -> List<Text> { @supervisor.roster.names_of(@supervisor.blame.missing) }
fn Rig.running(self) -> List<Text> { @supervisor.roster.names_of(@supervisor.blame.running) }

test "a roster with no essential task is refused" with Board = Chip(window) {
  var roster = Roster()
  _ = roster.register("show", :optional)
  expect Supervisor.boot(roster) fails NoEssentialTask {}
}

test "early check-ins wait for the window to open" {
  var rig = Rig()
  rig.run(1, rig.all())
  rig.run(1, [])
  expect rig.chip.elapsed == 2
  rig.run(1, [])
  expect rig.chip.is_running and rig.chip.elapsed == 0
}

test "a check-in on the window's last tick is in time" {
  var rig = Rig()
  rig.run(5, [rig.heat, rig.show])
  expect rig.chip.elapsed == 5
  rig.run(1, [rig.turn])
  expect rig.chip.is_running and rig.chip.elapsed == 0
}

test "busy tasks can't cover for a silent one, even if it checked in last round" {
  var rig = Rig()
  rig.run(3, rig.all())
  rig.run(6, [rig.heat, rig.show])
  expect rig.chip.is_running
  rig.run(1, rig.all())
  expect not rig.chip.is_running and rig.chip.cause == :too_late
}

test "the first boot has nothing to report" {
  rig = Rig()
  expect rig.supervisor.cause == :power_on and rig.supervisor.failures == 0
  expect not rig.supervisor.found_damage and rig.supervisor.blame == Blame {}
}

test "the next boot names a silent task, and a power cut neither counts it again nor forgets it" {
  var rig = Rig()
  rig.run(7, [rig.heat, rig.show])
  rig.reboot()
  expect rig.supervisor.cause == :too_late and rig.supervisor.failures == 1
  expect rig.missing() == ["turn"] and rig.running() == []

  rig.chip.cut_power()
  rig.reboot()
  expect rig.supervisor.cause == :power_on and rig.supervisor.failures == 1
  expect rig.missing() == ["turn"]
}

test "a task that checks in and then freezes the machine is named with those that it starved" {
  var rig = Rig()
  rig.run(1, [rig.heat, rig.show])
  rig.freeze_in(rig.heat)
  rig.reboot()
  expect rig.missing() == ["heat", "turn"] and rig.running() == ["heat"]
}

test "a stray early feed counts as a failure" {
  var rig = Rig()
  with Board = edit rig.chip { Board.feed() }
  rig.reboot()
  expect rig.supervisor.cause == :too_early and rig.supervisor.failures == 1
}

test "a damaged record can't clear a task, or give the count" {
  var rig = Rig()
  for _ in 0..2 {
    rig.reboot()
    rig.run(7, [rig.heat, rig.show])
  }

  rig.chip.damage(each(0..3), u64(1) << each(0..64))
  rig.reboot()
  expect rig.supervisor.found_damage and rig.supervisor.failures == 1
  expect rig.missing() == ["heat", "turn", "show"]

  rig.reboot()
  expect not rig.supervisor.found_damage and rig.supervisor.failures == 1
}

test "memory that's blank after a watchdog reset isn't taken for a first boot" {
  var rig = Rig()
  rig.freeze_in(rig.turn)
  for address in 0..3 { rig.chip.damage(address, rig.chip.memory[address]) }
  rig.reboot()
  expect rig.supervisor.found_damage and rig.supervisor.failures == 1
}

test "a full counter stays full" {
  var rig = Rig()
  with Board = edit rig.chip { record.save_history(History { failures: 134_217_727 }) }
  rig.freeze_in(rig.turn)
  rig.reboot()
  expect rig.supervisor.failures == 134_217_727 and not rig.supervisor.found_damage
}

// Passes on a few writes, and loses the rest.
type FailingPower { writes_left: Int }

FailingPower is Board {
  forward feed_window, elapsed_ticks, feed, reset_cause, load

  fn clear_reset_cause(edit self) {
    if @writes_left > 0 { Board.clear_reset_cause() }
    @writes_left -= 1
  }

  fn store(edit self, address: Address, word: u64) {
    if @writes_left > 0 { Board.store(address, word) }
    @writes_left -= 1
  }
}

test "a failure is counted once, wherever the power is cut in the two boots after it" {
  var rig = Rig()
  rig.run(7, [rig.heat, rig.show])
  for writes_left in [each(0..=5), each(0..=5)] {
    rig.chip.restart()
    with Board = edit rig.chip, Board = FailingPower { writes_left } {
      _ = Supervisor.boot(rig.supervisor.roster)
    }

    rig.chip.cut_power()
  }

  rig.reboot()
  expect rig.supervisor.failures == 1 and not rig.supervisor.found_damage
  expect rig.missing() == ["turn"]

  rig.freeze_in(rig.show)
  rig.reboot()
  expect rig.supervisor.failures == 2
}
