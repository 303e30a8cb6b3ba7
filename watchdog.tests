import ./board { Window }
import ./chip { Chip }
import ./record { boot_writes }
import ./tests/rig { Act, Entry, Rig }
import ./tests/tap { Tap }

const window = Window { opens: 3, closes: 6 }

type Job = heat | turn | show

// Firmware with these three jobs and short timings. Only the first is essential.
fn new_rig() -> Rig {
  entries = Job.all.map(job => {
    Entry { name: job.name, role: if job == :heat { :essential } else { :optional } }
  })

  Rig.on(Chip(window), entries, Policy { strike_limit: 3, healthy_stretch: 30 })
}

// These jobs check in on each tick up to and including this one, even if there has been a reset.
fn Rig.check_in_until(edit self, tick: Int, jobs: [Job]) {
  acts: List<Act> = Job.all.map(job => if jobs.has(job) { :check_in } else { :nothing })
  while @now() <= tick { @pass(acts) }
}

fn Rig.task_of(self, job: Job) -> Task { @tasks[Int(job)] }

test "a roster with no essential task is refused, and nothing is written"
    with Board = Chip(window) {
  var roster = Roster()
  for number in 0..each(1, 16) { _ = roster.register("task {number}", :optional) }
  expect Supervisor.boot(roster) fails NoEssentialTask {}
  expect NoEssentialTask {}.text() == "the roster has no essential task"
  expect Board.memory == [0, 0, 0]
}

test "early check-ins wait for the window to open" {
  var rig = new_rig()
  rig.check_in_until(1, Job.all)
  rig.check_in_until(2, [])
  expect rig.last_feed == 0
  rig.check_in_until(3, [])
  expect rig.is_running() and rig.last_feed == 3
}

test "a check-in on the window's last tick is in time" {
  var rig = new_rig()
  rig.check_in_until(5, [:heat, :show])
  expect rig.last_feed == 0
  rig.check_in_until(6, [:turn])
  expect rig.is_running() and rig.last_feed == 6
}

test "busy tasks can't cover for a silent one, even if it checked in last round" {
  var rig = new_rig()
  rig.check_in_until(3, Job.all)
  rig.check_in_until(8, [:heat, :show])
  expect rig.is_running()
  rig.check_in_until(9, [:heat, :show])
  rig.check_in_until(10, Job.all)
  expect not rig.is_running() and rig.board.chip.cause == :too_late
}

test "the first boot has nothing to report" {
  rig = new_rig()
  expect rig.supervisor.cause == :power_on and rig.supervisor.failures == 0
  expect not rig.supervisor.found_damage and rig.supervisor.blame == Blame {}
}

test "the next boot names a silent task, and a power cut neither counts it again nor forgets it" {
  var rig = new_rig()
  rig.check_in_until(7, [:heat, :show])
  rig.reboot()
  expect rig.supervisor.cause == :too_late and rig.supervisor.failures == 1
  expect rig.missing() == ["turn"] and rig.running() == []

  rig.board.chip.cut_power()
  rig.reboot()
  expect rig.supervisor.cause == :power_on and rig.supervisor.failures == 1
  expect rig.missing() == ["turn"]
}

test "a task that checks in and then freezes the machine is named with those that it starved" {
  var rig = new_rig()
  rig.check_in_until(1, [:heat, :show])
  rig.freeze_in(rig.task_of(:heat))
  rig.reboot()
  expect rig.missing() == ["heat", "turn"] and rig.running() == ["heat"]
}

test "a stray early feed counts as a failure" {
  var rig = new_rig()
  with Board = edit rig.board { Board.feed() }
  rig.reboot()
  expect rig.supervisor.cause == :too_early and rig.supervisor.failures == 1
}

test "a damaged record can't clear a task, or give the count" {
  var rig = new_rig()
  for _ in 0..2 {
    rig.reboot()
    rig.check_in_until(7, [:heat, :show])
  }

  rig.board.chip.damage(each(0..3), u64(1) << each(0..64))
  rig.reboot()
  expect rig.supervisor.found_damage and rig.supervisor.failures == 1
  expect rig.missing() == ["heat", "turn", "show"]

  rig.reboot()
  expect not rig.supervisor.found_damage and rig.supervisor.failures == 1
}

test "memory that's blank after a watchdog reset isn't taken for a first boot" {
  var rig = new_rig()
  rig.freeze_in(rig.task_of(:turn))
  for address in 0..3 {
    rig.board.chip.damage(address, rig.board.chip.memory[address])
  }

  rig.reboot()
  expect rig.supervisor.found_damage and rig.supervisor.failures == 1
}

test "a full counter stays full" {
  var rig = new_rig()
  with Board = edit rig.board { record.save_history(History { failures: 134_217_727 }) }
  rig.freeze_in(rig.task_of(:turn))
  rig.reboot()
  expect rig.supervisor.failures == 134_217_727 and not rig.supervisor.found_damage
}

test "a failure is counted once, wherever the power is cut in the two boots after it" {
  var rig = new_rig()
  rig.check_in_until(7, [:heat, :show])
  rig.cut_boot(Tap.cut_after(each(0..=boot_writes)))
  rig.cut_boot(Tap.cut_after(each(0..=boot_writes)))
  rig.reboot()
  expect rig.supervisor.failures == 1 and not rig.supervisor.found_damage
  expect rig.missing() == ["turn"]

  rig.freeze_in(rig.task_of(:show))
  rig.reboot()
  expect rig.supervisor.failures == 2
}

test "a boot that the watchdog stops keeps the blame, and is a failure only at its last write" {
  var rig = new_rig()
  rig.freeze_in(rig.task_of(:turn))
  writes = each(0..boot_writes)
  rig.cut_boot(Tap.cut_after(writes))
  rig.restart()
  rig.freeze()

  rig.reboot()
  expect rig.running() == ["turn"] and not rig.supervisor.found_damage
  expect rig.supervisor.failures == if writes == boot_writes - 1 { 2 } else { 1 }
}

test "power cuts in the boots that find damage lose neither the damage nor the failure" {
  var rig = new_rig()
  rig.fail_times(1)
  rig.check_in_until(7, [:heat, :show])
  rig.board.chip.damage(each(0..3), 1)
  cuts = [each(0..=boot_writes), each(0..=boot_writes)]
  for writes in cuts { rig.cut_boot(Tap.cut_after(writes)) }

  rig.reboot()
  expect rig.supervisor.failures == 1 and rig.missing() == ["heat", "turn", "show"]
  expect rig.supervisor.mode() == :safe
  expect rig.supervisor.found_damage == not cuts.has(boot_writes)
}

test "a power cut in the boot that finds damage revives none of the record, and adds no failure" {
  var rig = new_rig()
  rig.fail_times(2)
  rig.board.chip.damage(each(0..3), 1)
  rig.cut_boot(Tap.cut_after(each(0..boot_writes)))
  rig.reboot()
  expect rig.supervisor.found_damage and rig.supervisor.mode() == :safe
  expect rig.supervisor.failures == 0 and rig.supervisor.blame == Blame {}
}

test "a power cut in the very first boot isn't taken for damage" {
  var rig = new_rig()
  rig.board.chip = Chip(window)
  rig.cut_boot(Tap.cut_after(each(0..=boot_writes)))
  rig.cut_boot(Tap.cut_after(each(0..=boot_writes)))
  rig.reboot()
  expect not rig.supervisor.found_damage and rig.supervisor.mode() == :normal
  expect rig.supervisor.failures == 0 and rig.supervisor.blame == Blame {}
}

test "the third failure in a row brings safe mode, and a power cut doesn't end it" {
  var rig = new_rig()
  rig.fail_times(2)
  expect rig.supervisor.mode() == :normal
  rig.fail_times(1)
  expect rig.supervisor.mode() == :safe
  rig.board.chip.cut_power()
  rig.reboot()
  expect rig.supervisor.mode() == :safe
}

test "safe mode runs only the essential task, and still watches it" {
  var rig = new_rig()
  rig.fail_times(3)
  expect not rig.begin(rig.task_of(:turn))
  rig.check_in_until(12, [:heat])
  expect rig.is_running()

  rig.check_in_until(19, [])
  rig.reboot()
  expect rig.missing() == ["heat"] and rig.supervisor.failures == 4
  expect rig.supervisor.mode() == :safe
}

test "a healthy stretch forgives earlier failures, and a shorter one doesn't" {
  var rig = new_rig()
  rig.fail_times(2)
  ticks = each(29, 30)
  rig.check_in_until(ticks, Job.all)
  rig.fail_times(2)
  expect rig.supervisor.failures == 4
  expect rig.supervisor.mode() == if ticks == 30 { :normal } else { :safe }
}

test "a healthy stretch ends safe mode on probation, however many failures led to it" {
  var rig = new_rig()
  rig.fail_times(each(3, 20))
  rig.check_in_until(29, [:heat])
  expect rig.supervisor.mode() == :safe
  rig.check_in_until(30, [:heat])
  expect rig.supervisor.mode() == :normal

  rig.check_in_until(37, [:heat, :show])
  rig.reboot()
  expect rig.missing() == ["turn"] and rig.supervisor.mode() == :safe
}

test "a rested task has one window from the end of safe mode to finish its first work" {
  var rig = new_rig()
  rig.fail_times(3)
  rig.check_in_until(30, [:heat])
  expect rig.supervisor.mode() == :normal and rig.last_feed == 30

  rig.check_in_until(32, [:heat, :show])
  expect rig.begin(rig.task_of(:turn))
  finishes = each(36, 37)
  rig.check_in_until(finishes - 1, [:heat, :show])
  rig.check_in_until(finishes, Job.all)
  expect rig.is_running() == (finishes == 36)
}

test "the time that a boot takes is part of the first round" {
  var rig = new_rig()
  for _ in 0..4 { rig.wait() }
  rig.boot()
  first = each(6, 7)
  rig.check_in_until(first - 1, [])
  rig.check_in_until(first, Job.all)
  expect rig.is_running() == (first == 6)
}

test "a second healthy stretch ends the probation" {
  var rig = new_rig()
  rig.fail_times(3)
  rig.check_in_until(60, Job.all)
  rig.fail_times(2)
  expect rig.supervisor.mode() == :normal
}

test "a damaged record brings safe mode, even after a plain power cut" {
  var rig = new_rig()
  rig.board.chip.cut_power()
  rig.board.chip.damage(each(0..3), 1)
  rig.reboot()
  expect rig.supervisor.found_damage and rig.supervisor.mode() == :safe
  expect rig.supervisor.failures == 0 and rig.missing() == []
}

test "counts with every bit flipped are found to be damage, whatever they were" {
  var rig = new_rig()
  rig.fail_times(each(0..4))
  rig.check_in_until(60, Job.all)
  rig.board.chip.cut_power()
  rig.board.chip.damage(2, u64.max_value())
  rig.reboot()
  expect rig.supervisor.found_damage and rig.supervisor.mode() == :safe
  expect rig.supervisor.failures == 0 and rig.missing() == []
}
