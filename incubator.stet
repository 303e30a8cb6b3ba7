// A simulated incubator whose firmware runs under the supervisor, and can be made to hang.

pub module

must only panic explicitly

import ./board { Board, Window }
import ./chip { Chip }
import ./heat { Temperature }
import ./roster { Role, Roster, Task }
import ./watchdog { Supervisor }

pub const second = 20
pub const hour = 3600 * second
pub const day = 24 * hour

pub const window: Window = Window { opens: 1 * second, closes: 3 * second }

pub table Job | role: Role | period: Int {
  thermostat  | :essential | 10
  turner      | :optional  | 40
  display     | :optional  | 5
}

// While a fault lasts, its job hangs whenever it runs, and stays hung until a reset. A stall stops
// only that job. A freeze stops the other jobs and the supervisor too.
pub type Fault = stall(Job) | freeze(Job)

// What the firmware holds in ordinary memory, and so loses at a reset.
type Volatile {
  is_heater_on: Bool = false,
  is_frozen: Bool = false,
  is_stalled: [Bool; 3] = [false; 3],
}

pub type Incubator {
  pub readonly chip: Chip,
  pub readonly supervisor: Supervisor,
  volatile: Volatile = Volatile {},
  // The ticks since it was first switched on.
  pub readonly now: Int = 0,
  pub readonly temperature: Temperature = heat.room,
  pub readonly displayed: Temperature = heat.room,
  pub readonly turns: Int = 0,
  // The hour of the last turn. It's read from the tray, so it survives a reset.
  turned_in_hour: Int = 0,
}
  claim @chip.is_running and @chip.window == window
  claim @supervisor.roster.essential.has(task_of(:thermostat))

  // No hang cooks the eggs.
  claim @temperature <= 37_800_000

  // That's because the heater has been on for at most two windows since the thermostat last looked.
  claim if @volatile.is_heater_on {
    @temperature
      <= heat.rest_from + heat.heater_gain * (
        Int(@chip.elapsed)
          + if @supervisor.waiting.has(task_of(:thermostat)) { Int(window.closes) } else { 0 }
      )
  }

// Returns a new incubator at room temperature, which has just booted.
pub fn Incubator.new() -> Incubator {
  var chip = Chip(window)
  supervisor = boot(edit chip)
  Incubator { chip, supervisor }
}

// The jobs are registered when the program is built, so their tasks are constants.
data Staff { roster: Roster, tasks: [Task; 3] }

const staff = register_all()

fn task_of(job: Job) -> Task { staff.tasks[Int(job)] }

fn register_all() -> Staff {
  var roster = Roster()
  tasks = [
    register(edit roster, :thermostat),
    register(edit roster, :turner),
    register(edit roster, :display),
  ]
  Staff { roster, tasks }
}

fn register(edit roster: Roster, job: Job) -> Task {
  roster.register(job.name, job.role) catch _ {
    panic("the jobs are few, and have different names")
  }
}

fn boot(edit chip: Chip) -> Supervisor {
  chip.restart()
  with Board = edit chip {
    Supervisor.boot(staff.roster) catch _ { panic("the thermostat is essential") }
  }
}

pub fn Incubator.is_heater_on(self) -> Bool { @volatile.is_heater_on }

// Lets one tick pass. Returns true if the watchdog reset the machine, which has then booted again.
pub fn Incubator.tick(edit self, fault: Fault? = none) -> Bool {
  @now += 1
  @run_if_due(:thermostat, fault)
  @run_if_due(:turner, fault)
  @run_if_due(:display, fault)
  if not @volatile.is_frozen {
    with Board = edit @chip { @supervisor.poll() }
  }

  @temperature = heat.after_tick(@temperature, @volatile.is_heater_on)
  @chip.tick()
  if @chip.is_running { return false }

  @volatile = Volatile {}
  @supervisor = boot(edit @chip)
  true
}

inline fn Incubator.run_if_due(edit self, job: Job, fault: Fault?) {
  if @now % job.period != 0 or @volatile.is_frozen or @volatile.is_stalled[Int(job)] { return }
  task = task_of(job)
  may_run = with Board = edit @chip { @supervisor.begin(task) }
  if not may_run { return }

  if fault == :freeze(job) {
    @volatile.is_frozen = true
    return
  }

  if fault == :stall(job) {
    @volatile.is_stalled[Int(job)] = true
    return
  }

  match job {
    :thermostat => @volatile.is_heater_on = heat.should_heat(@temperature, @volatile.is_heater_on)
    :turner => if @now / hour != @turned_in_hour {
      @turned_in_hour = @now / hour
      @turns += 1
    }
    :display => @displayed = @temperature
  }

  with Board = edit @chip { @supervisor.check_in(task) }
}
