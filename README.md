# watchdog
A supervisor for firmware that mustn't hang, such as an egg incubator's. It feeds a windowed watchdog only when every task has checked in, remembers who caused the last reset, and falls back to safe mode after repeated failures. A simulated chip and incubator come with it.

## Using it
Add it with `stet add PATH eggs/watchdog`. In this program the turner hangs, and the next boot names it.

```stet
import eggs/watchdog { Supervisor }
import eggs/watchdog/board { Board, Window }
import eggs/watchdog/chip { Chip }
import eggs/watchdog/roster { Roster }

fn main() {
  var chip = Chip(Window { opens: 20, closes: 60 }), roster = Roster()
  thermostat = roster.register("thermostat", :essential)
  turner = roster.register("turner", :optional)
  var supervisor = with Board = edit chip { Supervisor.boot(roster) }

  while chip.is_running {
    with Board = edit chip {
      if supervisor.begin(thermostat) { supervisor.check_in(thermostat) }  // Work goes in between.
      _ = supervisor.begin(turner)  // This one never finishes.
      supervisor.poll()
    }

    chip.tick()
  }

  chip.restart()
  supervisor = with Board = edit chip { Supervisor.boot(roster) }
  missing = roster.names_of(supervisor.blame.missing).join(", ")
  Console.print("failure {supervisor.failures}: {missing}")  // failure 1: turner
}
```

| Call | What it does |
|-|-|
| `roster.register(name, role)` | Adds one of up to 16 tasks. At least one has to be `:essential`. Register the same tasks in the same order at every boot. |
| `Supervisor.boot(roster, policy)` | Reads the record. Call it once at each start, and then read `cause`, `blame`, `failures`, `found_damage` and `mode()`. The policy is optional. |
| `begin(task)` | Marks the task as at work, or returns false if safe mode rests it. |
| `check_in(task)` | Says that the task has finished a piece of work. |
| `poll()` | Feeds the timer if it may. Call it on every tick, after the tasks. |

A task *keeps to time* if it checks in at least once in every `closes` ticks. Put all of its work between `begin` and `check_in`, since a hang elsewhere can't be pinned on a task that has already checked in. The record is brought up to date at each call, so it's right even if the hang stops the supervisor too.

For your own hardware, provide the `Board` port in board.stet. It needs a timer, a reset flag and 24 bytes of battery-backed memory.

## Safe mode
Only essential tasks run in safe mode, and only they have to check in. It begins after three failures with no healthy hour between them, or when a boot finds a damaged record. A healthy hour ends it, with no reboot, but a single failure in the next hour brings it back. `Policy` sets both numbers.

## The incubator
incubator.stet runs a thermostat, an egg turner and a display under the supervisor, and any of them can be made to hang. A tick is 50 ms, and the window is open from 1 s to 3 s. The thermostat holds 37.4 to 37.6 °C in a room at 22 °C. A reset turns the heater off. If it stayed on, the eggs would reach a lethal 40.5 °C in under three minutes.

    stet build demo/main.stet -o tmp/hatch && tmp/hatch

That prints the log of a three-week hatch with three faults. Its 36 million ticks take about 0.2 s.

## Speed
    stet build bench/main.stet -o tmp/bench && tmp/bench chip 3 && tmp/bench incubator 20

That runs three-week hatches with a hang each day and one long fault. Sixteen tasks on the simulated chip take about 0.9 s a hatch, for 337 million pairs of `begin` and `check_in`. The incubator takes about 0.15 s. Either program peaks at about 0.5 MB.

A check-in works out no checksum. A CRC is linear, so it flips the task's own bits in the word that was last stored, and stores that. The incubator takes a short path on ticks when its jobs would change nothing but the display.

## What's proved
For any board:
- The supervisor feeds only when the timer's last reading was inside the window, and every task that runs in this mode has checked in since the last feed.
- In safe mode, `begin` lets only essential tasks run.
- A record reads back as it was stored, and one with a single damaged byte is never accepted.
- The word of suspects that the supervisor keeps up to date by flipping bits is always the one that working out its checksum would give.
- The supervisor's own code never panics.

On the simulated chip, for any window and any order of calls (proved.stet):
- If it's polled on every tick, tasks that keep to time never cause a reset.
- If a task that should be running stops checking in, the machine resets within `2 * closes + 1` ticks.
- A task that begins and never checks in is named at the boot after that reset. That boot adds exactly one failure (unless the counter is full), and is in safe mode if the recent failures have reached the limit. Booting a second time changes none of this. This assumes that the record isn't damaged meanwhile.
- If memory that isn't new fails its checksums, none of it is used, and the boot is in safe mode.
- `begin`, `check_in` and `poll` always return, and allocate nothing.

In the simulated incubator, no pattern of stalls and freezes takes the eggs above 37.8 °C.

## What's only tested
- Wider damage is found: every flip of up to four bits in a word, stuck or swapped words, and random noise. Noise has one chance in 2^32 of passing a word's CRC-32C.
- A failure is still counted once if the power is cut partway through a boot.
- Forgiving failures and leaving safe mode, which are compared with a plain model, as is the rest of the supervisor.
- The checksum is the standard CRC-32C.
- The supervisor makes the same writes as a plain version that works everything out at each call, and the incubator, with its short path, has the same state as a plain one after every tick (tests/tuned.tests).
- Constant time. A check-in is a few bit operations and one store, however many tasks there are. Only the whole hatch is timed.
- Registering tasks, and looking up their names.
- The incubator stays warm enough and turns its eggs, over whole hatches too.
