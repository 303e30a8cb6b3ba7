// Runs whole days with a main loop that's faster than a tick, which are too long for a test.

import ../board { Board, Window }
import ../chip { Chip }
import ../support/fine_chip { FineChip, Micros, micros_per_tick }
import ../incubator { day, hour }
import ../roster { Roster }
import ../watchdog { Supervisor }

// The turner begins on each hour of true time, and takes 400 ticks. Returns true if there was no
// reset.
fn survives(wait: Micros) -> Bool {
  var board = FineChip { chip: Chip(Window { opens: 0, closes: 60 }) }, roster = Roster()
  thermostat = roster.register("thermostat", :essential)
  turner = roster.register_with_deadline("turner", :optional, 78_000, 600)
  var supervisor = with Board = edit board { Supervisor.boot(roster) }

  var micros = 0, turns = 0, is_turning = false
  while micros < day * micros_per_tick {
    now = micros / micros_per_tick
    with Board = edit board {
      if supervisor.begin(thermostat) { supervisor.check_in(thermostat) }
      if not is_turning and now >= (turns + 1) * hour { is_turning = supervisor.begin(turner) }
      if is_turning and now % hour >= 400 {
        supervisor.check_in(turner)
        is_turning = false
        turns += 1
      }

      supervisor.poll()
    }

    board.pass(wait)
    micros += wait
  }

  Console.print("{turns} turns with a loop of {wait / 1000} ms")
  board.chip.is_running and turns == 23
}

fn main() -> u8 {
  if survives(10_000) and survives(30_000) and survives(49_000) { 0 } else { 1 }
}
