// Runs whole three-week hatches with tasks that have deadlines, which are too long for a test.

import ../board { Board, Window }
import ../chip { Chip }
import ../incubator { day, hour, window }
import ../roster { Roster, Task }
import ../watchdog { Supervisor }

// The turners begin on each hour and take 400 ticks. Returns true if there was no reset.
fn survives(turner_count: Int, thermostat_deadline: Int?) -> Bool {
  var chip = Chip(window), roster = Roster(), turners = List<Task>()
  thermostat = if thermostat_deadline is some(deadline) {
    roster.register_with_deadline("thermostat", :essential, deadline)
  } else {
    roster.register("thermostat", :essential)
  }

  for number in 0..turner_count {
    turners.push(roster.register_with_deadline("turner {number}", :optional, 78_000, 600))
  }

  var supervisor = with Board = edit chip { Supervisor.boot(roster) }
  start = Clock.monotonic()
  for now in 0..21 * day {
    with Board = edit chip {
      if supervisor.begin(thermostat) { supervisor.check_in(thermostat) }
      if now >= hour and now % hour == 0 {
        for turner in turners { _ = supervisor.begin(turner) }
      }

      if now >= hour and now % hour == 400 {
        for turner in turners { supervisor.check_in(turner) }
      }

      supervisor.poll()
    }

    chip.tick()
  }

  Console.print("{turner_count + 1} tasks in {Clock.monotonic() - start}")
  chip.is_running
}

// The first has one turner. In the second, all sixteen tasks have deadlines.
fn main() -> u8 {
  if survives(1, none) and survives(15, 1) { 0 } else { 1 }
}
