// Runs whole three-week hatches whose turners are paused after day 18, which are too long for a
// test.

import ../board { Board }
import ../chip { Chip }
import ../incubator { day, hour, window }
import ../roster { Roster, Task }
import ../watchdog { Supervisor }

// The turners try to begin on each hour, and take 400 ticks. Returns true if there was no reset,
// and they were allowed every turn before the pause and none after it.
fn rests(turner_count: Int) -> Bool {
  var chip = Chip(window), roster = Roster(), turners = List<Task>(), turning = List<Task>()
  thermostat = roster.register("thermostat", :essential)
  for number in 0..turner_count {
    turners.push(roster.register_with_deadline("turner {number}", :optional, 78_000, 600))
  }

  var supervisor = with Board = edit chip { Supervisor.boot(roster) }
  start = Clock.monotonic()
  for now in 0..21 * day {
    with Board = edit chip {
      if now == 18 * day {
        for turner in turners {
          if not supervisor.pause(turner) { return false }
        }
      }

      if supervisor.begin(thermostat) { supervisor.check_in(thermostat) }
      if now >= hour and now % hour == 0 {
        for turner in turners {
          if supervisor.begin(turner) { turning.push(turner) }
        }

        if turning.size != (if now < 18 * day { turner_count } else { 0 }) { return false }
      }

      if now % hour == 400 {
        for turner in turning { supervisor.check_in(turner) }
        turning.clear()
      }

      supervisor.poll()
    }

    chip.tick()
  }

  Console.print("{turner_count + 1} tasks in {Clock.monotonic() - start}")
  chip.is_running
}

// The first has one turner. The second pauses as many tasks as a roster can.
fn main() -> u8 {
  if rests(1) and rests(15) { 0 } else { 1 }
}
