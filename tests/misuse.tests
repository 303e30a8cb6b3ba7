// A firmware author's mistakes that have to be noticed at once.

import sim
import tasks { StopReport }
import ../board { Board, Window }
import ../chip { Chip }
import ../roster { Roster }
import ../watchdog { Supervisor }

type Call = begin | check_in | pause | resume

fn call_for_heat(call: Call, is_late: Bool) {
  var chip = Chip(Window { opens: 3, closes: 6 }), roster = Roster()
  _ = roster.register("alarm", :essential)
  without_heat = copy roster
  heat = roster.register("heat", :essential)
  with Board = edit chip {
    var supervisor = Supervisor.boot(if is_late { without_heat } else { roster })
    match call {
      :begin => _ = supervisor.begin(heat)
      :check_in => supervisor.check_in(heat)
      :pause => _ = supervisor.pause(heat)
      :resume => supervisor.resume(heat)
    }
  }
}

fn call_late(call: Call) { tasks.isolated(() => call_for_heat(call, is_late: true)) }

test "a task that wasn't yet registered at the boot is refused with a panic, and not ignored" {
  call = each(Call.all)
  call_for_heat(call, is_late: false)

  sim.allow_panics(1)
  expect call_late(call) fails StopReport { reason: :panic, .. }
}
