// Runs whole three-week hatches whose turners have deadlines, which are too long for a test.

import ../board { Board }
import ../chip { Chip }
import ../incubator { day, hour, window }
import ../roster { Roster, Task }
import ../watchdog { Supervisor }

// The turners try to begin on each hour, and take 400 ticks. Returns true if there was no reset,
// and they were allowed every turn before any pause and none after it.
fn hatches(turner_count: Int, thermostat_deadline: Int? = none, pause_at: Int? = none) -> Bool {
  var chip = Chip(window), roster = Roster(), turners = List<Task>(), turning = List<Task>()
  thermostat = if thermostat_deadline is some(deadline) {
    roster.register_with_deadline("thermostat", :essential, deadline)
  } else {
    roster.register("thermostat", :essential)
  }

  for number in 0..turner_count {
    turners.push(roster.register_with_deadline("turner {number}", :optional, 78_000, 600))
  }

  var supervisor = with Board = edit chip { Supervisor.boot(roster) }
  start = Clock.monotonic()
  for now in 0..21 * day {
    with Board = edit chip {
      if pause_at == now {
        for turner in turners {
          if not supervisor.pause(turner) { return false }
        }
      }

      if supervisor.begin(thermostat) { supervisor.check_in(thermostat) }
      if now >= hour and now % hour == 0 {
        for turner in turners {
          if supervisor.begin(turner) { turning.push(turner) }
        }

        is_paused = pause_at is some(tick) and now >= tick
        if turning.size != (if is_paused { 0 } else { turner_count }) { return false }
      }

      if now % hour == 400 {
        for turner in turning { supervisor.check_in(turner) }
        turning.clear()
      }

      supervisor.poll()
    }

    chip.tick()
  }

  Console.print("{turner_count + 1} tasks in {Clock.monotonic() - start}")
  chip.is_running
}

// Fifteen turners fill the roster. Eggs aren't turned after day 18.
fn main() -> u8 {
  turns_throughout = hatches(1) and hatches(15, thermostat_deadline: 1)
  rests_at_the_end = hatches(1, pause_at: 18 * day) and hatches(15, pause_at: 18 * day)
  if turns_throughout and rests_at_the_end { 0 } else { 1 }
}
