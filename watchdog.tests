import ./board { Window }
import ./chip { Chip }
import ./tests/tap { Tap }

const window = Window { opens: 3, closes: 6 }
const policy = Policy { strike_limit: 3, healthy_stretch: 30 }

// Firmware with three tasks, on a simulated chip.
type Rig { chip: Chip, supervisor: Supervisor, heat: Task, turn: Task, show: Task }

fn Rig.new(take chip: Chip = Chip(window)) -> Rig {
  chip.restart()
  var roster = Roster()
  heat = roster.register("heat", :essential)
  turn = roster.register("turn", :optional)
  show = roster.register("show", :optional)
  supervisor = with Board = edit chip { Supervisor.boot(roster, policy) }
  Rig { chip, supervisor, heat, turn, show }
}

fn Rig.all(self) -> List<Task> { [@heat, @turn, @show] }

// Lets ticks pass. In each one these tasks check in, and then the supervisor is polled.
fn Rig.run(edit self, ticks: Int, tasks: [Task]) {
  for _ in 0..ticks {
    @chip.tick()
    with Board = edit @chip {
      for task in tasks { @supervisor.check_in(task) }
      @supervisor.poll()
    }
  }
}

// Starts a task's work, which never ends. Nothing else runs, not even the supervisor.
fn Rig.freeze_in(edit self, task: Task) {
  with Board = edit @chip { expect @supervisor.begin(task) }
  while @chip.is_running { @chip.tick() }
}

fn Rig.reboot(edit self) { self = Rig(@chip) }

fn Rig.fail_times(edit self, times: Int) {
  for _ in 0..times {
    @freeze_in(@heat)
    @reboot()
  }
}

fn Rig.missing(self) -> List<Text> { @supervisor.roster.names_of(@supervisor.blame.missing) }
fn Rig.running(self) -> List<Text> { @supervisor.roster.names_of(@supervisor.blame.running) }

test "a roster with no essential task is refused" with Board = Chip(window) {
  var roster = Roster()
  _ = roster.register("show", :optional)
  expect Supervisor.boot(roster) fails NoEssentialTask {}
}

test "early check-ins wait for the window to open" {
  var rig = Rig()
  rig.run(1, rig.all())
  rig.run(1, [])
  expect rig.chip.elapsed == 2
  rig.run(1, [])
  expect rig.chip.is_running and rig.chip.elapsed == 0
}

test "a check-in on the window's last tick is in time" {
  var rig = Rig()
  rig.run(5, [rig.heat, rig.show])
  expect rig.chip.elapsed == 5
  rig.run(1, [rig.turn])
  expect rig.chip.is_running and rig.chip.elapsed == 0
}

test "busy tasks can't cover for a silent one, even if it checked in last round" {
  var rig = Rig()
  rig.run(3, rig.all())
  rig.run(6, [rig.heat, rig.show])
  expect rig.chip.is_running
  rig.run(1, rig.all())
  expect not rig.chip.is_running and rig.chip.cause == :too_late
}

test "the first boot has nothing to report" {
  rig = Rig()
  expect rig.supervisor.cause == :power_on and rig.supervisor.failures == 0
  expect not rig.supervisor.found_damage and rig.supervisor.blame == Blame {}
}

test "the next boot names a silent task, and a power cut neither counts it again nor forgets it" {
  var rig = Rig()
  rig.run(7, [rig.heat, rig.show])
  rig.reboot()
  expect rig.supervisor.cause == :too_late and rig.supervisor.failures == 1
  expect rig.missing() == ["turn"] and rig.running() == []

  rig.chip.cut_power()
  rig.reboot()
  expect rig.supervisor.cause == :power_on and rig.supervisor.failures == 1
  expect rig.missing() == ["turn"]
}

test "a task that checks in and then freezes the machine is named with those that it starved" {
  var rig = Rig()
  rig.run(1, [rig.heat, rig.show])
  rig.freeze_in(rig.heat)
  rig.reboot()
  expect rig.missing() == ["heat", "turn"] and rig.running() == ["heat"]
}

test "a stray early feed counts as a failure" {
  var rig = Rig()
  with Board = edit rig.chip { Board.feed() }
  rig.reboot()
  expect rig.supervisor.cause == :too_early and rig.supervisor.failures == 1
}

test "a damaged record can't clear a task, or give the count" {
  var rig = Rig()
  for _ in 0..2 {
    rig.reboot()
    rig.run(7, [rig.heat, rig.show])
  }

  rig.chip.damage(each(0..3), u64(1) << each(0..64))
  rig.reboot()
  expect rig.supervisor.found_damage and rig.supervisor.failures == 1
  expect rig.missing() == ["heat", "turn", "show"]

  rig.reboot()
  expect not rig.supervisor.found_damage and rig.supervisor.failures == 1
}

test "memory that's blank after a watchdog reset isn't taken for a first boot" {
  var rig = Rig()
  rig.freeze_in(rig.turn)
  for address in 0..3 { rig.chip.damage(address, rig.chip.memory[address]) }
  rig.reboot()
  expect rig.supervisor.found_damage and rig.supervisor.failures == 1
}

test "a full counter stays full" {
  var rig = Rig()
  with Board = edit rig.chip { record.save_history(History { failures: 134_217_727 }) }
  rig.freeze_in(rig.turn)
  rig.reboot()
  expect rig.supervisor.failures == 134_217_727 and not rig.supervisor.found_damage
}

// Starts a boot, and cuts the power after this many of its five writes.
fn Rig.cut_boot(edit self, writes_left: Int) {
  @chip.restart()
  with Board = edit @chip, Board = Tap.cut_after(writes_left) {
    _ = Supervisor.boot(@supervisor.roster, policy)
  }

  @chip.cut_power()
}

test "a failure is counted once, wherever the power is cut in the two boots after it" {
  var rig = Rig()
  rig.run(7, [rig.heat, rig.show])
  rig.cut_boot(each(0..=5))
  rig.cut_boot(each(0..=5))
  rig.reboot()
  expect rig.supervisor.failures == 1 and not rig.supervisor.found_damage
  expect rig.missing() == ["turn"]

  rig.freeze_in(rig.show)
  rig.reboot()
  expect rig.supervisor.failures == 2
}

test "a boot that the watchdog stops keeps the blame, and is a failure only at its last write" {
  var rig = Rig()
  rig.freeze_in(rig.turn)
  writes = each(0..5)
  rig.cut_boot(writes)
  rig.chip.restart()
  while rig.chip.is_running { rig.chip.tick() }

  rig.reboot()
  expect rig.running() == ["turn"] and not rig.supervisor.found_damage
  expect rig.supervisor.failures == if writes == 4 { 2 } else { 1 }
}

test "power cuts in the boots that find damage lose neither the damage nor the failure" {
  var rig = Rig()
  rig.fail_times(1)
  rig.run(7, [rig.heat, rig.show])
  rig.chip.damage(each(0..3), 1)
  cuts = [each(0..=5), each(0..=5)]
  for writes_left in cuts { rig.cut_boot(writes_left) }

  rig.reboot()
  expect rig.supervisor.failures == 1 and rig.missing() == ["heat", "turn", "show"]
  expect rig.supervisor.mode() == :safe
  expect rig.supervisor.found_damage == not cuts.has(5)
}

test "a power cut in the boot that finds damage revives none of the record, and adds no failure" {
  var rig = Rig()
  rig.fail_times(2)
  rig.chip.damage(each(0..3), 1)
  rig.cut_boot(each(0..5))
  rig.reboot()
  expect rig.supervisor.found_damage and rig.supervisor.mode() == :safe
  expect rig.supervisor.failures == 0 and rig.supervisor.blame == Blame {}
}

test "a power cut in the very first boot isn't taken for damage" {
  var rig = Rig()
  rig.chip = Chip(window)
  rig.cut_boot(each(0..=5))
  rig.cut_boot(each(0..=5))
  rig.reboot()
  expect not rig.supervisor.found_damage and rig.supervisor.mode() == :normal
  expect rig.supervisor.failures == 0 and rig.supervisor.blame == Blame {}
}

test "the third failure in a row brings safe mode, and a power cut doesn't end it" {
  var rig = Rig()
  rig.fail_times(2)
  expect rig.supervisor.mode() == :normal
  rig.fail_times(1)
  expect rig.supervisor.mode() == :safe
  rig.chip.cut_power()
  rig.reboot()
  expect rig.supervisor.mode() == :safe
}

test "safe mode runs only the essential task, and still watches it" {
  var rig = Rig()
  rig.fail_times(3)
  with Board = edit rig.chip { expect not rig.supervisor.begin(rig.turn) }
  rig.run(12, [rig.heat])
  expect rig.chip.is_running

  rig.run(7, [])
  rig.reboot()
  expect rig.missing() == ["heat"] and rig.supervisor.failures == 4
  expect rig.supervisor.mode() == :safe
}

test "a healthy stretch forgives earlier failures, and a shorter one doesn't" {
  var rig = Rig()
  rig.fail_times(2)
  ticks = each(29, 30)
  rig.run(ticks, rig.all())
  rig.fail_times(2)
  expect rig.supervisor.failures == 4
  expect rig.supervisor.mode() == if ticks == 30 { :normal } else { :safe }
}

test "a healthy stretch ends safe mode on probation, however many failures led to it" {
  var rig = Rig()
  rig.fail_times(each(3, 20))
  rig.run(29, [rig.heat])
  expect rig.supervisor.mode() == :safe
  rig.run(1, [rig.heat])
  expect rig.supervisor.mode() == :normal

  rig.run(7, [rig.heat, rig.show])
  rig.reboot()
  expect rig.missing() == ["turn"] and rig.supervisor.mode() == :safe
}

test "a rested task has one window from the end of safe mode to finish its first work" {
  var rig = Rig()
  rig.fail_times(3)
  rig.run(30, [rig.heat])
  expect rig.supervisor.mode() == :normal and rig.chip.elapsed == 0

  rig.run(3, [rig.heat, rig.show])
  with Board = edit rig.chip { expect rig.supervisor.begin(rig.turn) }
  work = each(3, 4)
  rig.run(work - 1, [rig.heat, rig.show])
  rig.run(1, rig.all())
  expect rig.chip.is_running == (work == 3)
}

test "the time that a boot takes is part of the first round" {
  var rig = Rig()
  for _ in 0..4 { rig.chip.tick() }
  rig.supervisor = with Board = edit rig.chip { Supervisor.boot(rig.supervisor.roster, policy) }
  wait = each(2, 3)
  rig.run(wait - 1, [])
  rig.run(1, rig.all())
  expect rig.chip.is_running == (wait == 2)
}

test "a second healthy stretch ends the probation" {
  var rig = Rig()
  rig.fail_times(3)
  rig.run(60, rig.all())
  rig.fail_times(2)
  expect rig.supervisor.mode() == :normal
}

test "a damaged record brings safe mode, even after a plain power cut" {
  var rig = Rig()
  rig.chip.cut_power()
  rig.chip.damage(each(0..3), 1)
  rig.reboot()
  expect rig.supervisor.found_damage and rig.supervisor.mode() == :safe
  expect rig.supervisor.failures == 0 and rig.missing() == []
}

test "counts with every bit flipped are found to be damage, whatever they were" {
  var rig = Rig()
  rig.fail_times(each(0..4))
  rig.run(60, rig.all())
  rig.chip.cut_power()
  rig.chip.damage(2, u64.max_value())
  rig.reboot()
  expect rig.supervisor.found_damage and rig.supervisor.mode() == :safe
  expect rig.supervisor.failures == 0 and rig.missing() == []
}
