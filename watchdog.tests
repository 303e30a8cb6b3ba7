import ./board { Window }
import ./chip { Chip }

const window = Window { opens: 3, closes: 6 }

// Firmware with three tasks, on a simulated chip.
type Rig { chip: Chip, supervisor: Supervisor, heat: Task, turn: Task, show: Task }

fn Rig.new(take chip: Chip = Chip(window)) -> Rig {
  var roster = Roster()
  heat = roster.register("heat", :essential)
  turn = roster.register("turn", :optional)
  show = roster.register("show", :optional)
  supervisor = Supervisor.boot(roster)
  Rig { chip, supervisor, heat, turn, show }
}

fn Rig.all(self) -> List<Task> { [@heat, @turn, @show] }

// Lets ticks pass. In each one these tasks check in, and then the supervisor is polled.
fn Rig.run(edit self, ticks: Int, tasks: [Task]) {
  for _ in 0..ticks {
    @chip.tick()
    with Board = edit @chip {
      for task in tasks { @supervisor.check_in(task) }
      @supervisor.poll()
    }
  }
}

test "a roster with no essential task is refused" {
  var roster = Roster()
  _ = roster.register("show", :optional)
  expect Supervisor.boot(roster) fails NoEssentialTask {}
}

test "early check-ins wait for the window to open" {
  var rig = Rig()
  rig.run(1, rig.all())
  rig.run(1, [])
  expect rig.chip.elapsed == 2
  rig.run(1, [])
  expect rig.chip.is_running and rig.chip.elapsed == 0
}

test "a check-in on the window's last tick is in time" {
  var rig = Rig()
  rig.run(5, [rig.heat, rig.show])
  expect rig.chip.elapsed == 5
  rig.run(1, [rig.turn])
  expect rig.chip.is_running and rig.chip.elapsed == 0
}

test "busy tasks can't cover for a silent one, even if it checked in last round" {
  var rig = Rig()
  rig.run(3, rig.all())
  rig.run(6, [rig.heat, rig.show])
  expect rig.chip.is_running
  rig.run(1, rig.all())
  expect not rig.chip.is_running and rig.chip.cause == :too_late
}
