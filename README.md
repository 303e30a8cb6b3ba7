# watchdog
If an egg incubator's firmware hangs with the heater on, the eggs are lost. This package is a *supervisor* for firmware like that.

A watchdog is a hardware timer that resets the machine unless it's *fed* inside a *window* of time, neither too early nor too late. You register your firmware's tasks with the supervisor, and it feeds the timer only while all of them keep checking in. If one hangs, the machine resets. That's a *failure*, and the next boot tells you which tasks to *blame*, from a small checksummed *record* that survives resets. Repeated failures bring the machine up in *safe mode*, where only the tasks that you call essential may work.

Time is counted in the timer's *ticks*. On this page a tick is 50 ms, and the window is from 20 to 60 ticks after the last feed.

## Using it
In your own project, run `stet add PATH eggs/watchdog`, where PATH is this folder. Then save this program as src/main.stet, and run `stet run src/main.stet`. It uses the simulated chip that comes with the package. Its turner hangs, and the next boot names it.

```stet
import eggs/watchdog { Supervisor }
import eggs/watchdog/board { Board, Window }
import eggs/watchdog/chip { Chip }
import eggs/watchdog/roster { Roster }

fn main() {
  var chip = Chip(Window { opens: 20, closes: 60 }), roster = Roster()
  thermostat = roster.register("thermostat", :essential)
  turner = roster.register("turner", :optional)
  var supervisor = with Board = edit chip { Supervisor.boot(roster) }

  while chip.is_running {
    with Board = edit chip {
      if supervisor.begin(thermostat) { supervisor.check_in(thermostat) }  // Work goes in between.
      _ = supervisor.begin(turner)  // This one never finishes.
      supervisor.poll()
    }

    chip.tick()
  }

  chip.restart()
  supervisor = with Board = edit chip { Supervisor.boot(roster) }
  culprits = roster.names_of(supervisor.blame.running).join(", ")
  Console.print("failure {supervisor.failures}: {culprits}")  // failure 1: turner
}
```

1. **Register every task before the boot,** in the same order at every start. A roster holds up to 16 tasks with different names, and at least one has to be `:essential`. Use a task only with the roster that it came from, since it's known only by its position.
2. **Boot the supervisor before other start-up code,** since hangs before the boot are hardly counted. Any number of them in a row add at most one failure.
3. **Put all of a task's work between `begin` and `check_in`,** since a hang anywhere else can't be pinned on it. The task is *at work* in between. If `begin` returns false, skip the work and ask again on the next tick.
4. **Have each task check in at least once in every 60 ticks,** or wherever your window closes. The count starts with the machine, so the boot uses some of it. A slower task needs a deadline (see Slow tasks).
5. **Call `poll` at least once in every tick,** after the tasks. It feeds the timer when it may.

After a boot, the supervisor tells you what happened.

| Read | To learn |
|-|-|
| `blame.running` | Which tasks were at work at the latest failure. These are the likeliest culprits. |
| `blame.missing` | Those tasks, and any others whose check-ins were missing. The others may only have been kept waiting. |
| `failures` | How many failures there have been. Every watchdog reset is one, and a power cut isn't. |
| `cause` | Why the machine last started. |
| `found_damage` | Whether the record was damaged, so that the count of failures started again. |
| `mode()` | Whether the machine is in `:normal` or `:safe` mode. |

### Safe mode
In safe mode the optional tasks *rest*: `begin` refuses them, and they needn't check in. A task that isn't resting is *on duty*.

Safe mode begins when a boot finds a damaged record, or after three failures with no *healthy hour* between them. That's an hour of feeds with no reset or power cut, and it goes on until every task on duty has checked in during it. It *forgives* the failures before it. A `Policy`, passed to `Supervisor.boot`, sets both the three and the hour.

A healthy hour ends safe mode with no reboot, but a single failure in the next hour brings it back. A slow essential task prolongs safe mode, unless it checks in soon after the boot. Safe mode can end at any poll, and a task with no deadline then has just one window to finish its work, so it mustn't wait for its next usual turn.

### Slow tasks
A task of either role may have a *deadline*, which is the most ticks allowed between its check-ins, from 1 to 4,294,967,295. It may also have a *work limit*, which is the most ticks from `begin` to `check_in`, from 1 up to the deadline. Anything else fails with a `DeadlineError`. This turner runs once an hour, so it gets 65 minutes between turns, and 30 seconds for each:

```stet fragment
turner = roster.register_with_deadline("turner", :optional, 78_000, work_limit: 600)
```

Such a task holds up the feed only while it's *late*, which is when it has gone past either limit. Its deadline starts again at each boot, and beginning again doesn't restart its work limit. If it stays late, the machine resets at most `closes + 1` of the timer's ticks after its last tick in time, and perhaps at once. A long deadline on a thermostat can cook the eggs (see Limits).

### Pausing
Eggs aren't turned after day 18, and a turner that just stopped would be taken for dead. So pause it, in the main loop:

```stet fragment
if days >= 18 { _ = supervisor.pause(turner) }
```

A paused task rests until you call `resume`, and the set `paused` has the tasks that are paused. An essential task can't be, so `pause` returns false for it. **Every boot starts with nothing paused,** so firmware has to keep its own calendar. Asking on every tick is harmless.

Work that has already begun still has to end in a check-in, or a motor that jammed just before the pause would go unnoticed. So a task that's paused at work stays on duty, and may `begin` again, until it checks in.

## Your own board
To run on real hardware, provide the `Board` port in board.stet. It needs a timer, a reset flag and 24 bytes of battery-backed memory, and **it has to do all of this.** The supervisor can't tell if it doesn't.

| The board has to | Or else |
|-|-|
| Run its timer from 0 at each start, and reset the machine once that passes `closes`. | A hang goes unnoticed, in the boot too. |
| Report a window that never changes, closes at 1 or later, and in which the watchdog takes every feed. | A healthy machine is reset. |
| Give the whole ticks since the last feed, rounded down. | If it rounds up, feeds come too early, and deadlines run fast. Even rounded down, they may run slow (see How slow the clock can be). |
| Turn the heater off at a reset. | A hang can cook the eggs, though it's caught. |
| Set the flag at each watchdog reset and no other, and clear it when it's told to. | Failures aren't counted and never bring safe mode, or power cuts are counted and do. |
| **Keep the flag until it's cleared, even through a power cut.** | A cut before the next boot has saved the blame leaves the previous failure's blame in place, which may name the wrong task. If that boot had written nothing, the failure isn't counted either. |
| **Store each 64-bit word whole or not at all, even if a reset or a power cut comes in the middle.** | A cut between two halves is reported as damage. That brings safe mode, and the count of failures starts again. Nearly every call stores, so this can happen at any time. |
| Finish each store, and each clearing of the flag, before it returns, so that none is held in a cache or passes another. | A reset or a cut can lose a failure, count it twice or blame the wrong task. |
| Keep the memory through resets and power cuts. | If a power cut wipes it to zeros, it passes as new, so the counts are lost and safe mode ends. Any other loss is damage, and brings safe mode. |
| Have all zeros in the memory when it's new. | The first boot reports damage, and is in safe mode. |
| Leave the timer, the flag and the memory to the supervisor, in a bootloader too. | Another feed can hide a hang, clearing the flag loses a failure, and a store damages the record. |

A 32-bit processor stores a word in two halves, so a plain store won't do. Its `Board` can keep two copies of each word, write the one that's not in use, and then switch to it with a single store. If the hardware's reset flag is lost with the power, the `Board` needs one that isn't. Copying it to battery-backed memory first thing at each start leaves only a cut before that copy, which loses the failure.

## Limits
### A thermostat's deadline
A hang can go unnoticed for a whole deadline, with the heater on, and the supervisor accepts a deadline that's too long. **With the bundled heat model and the window of 20 to 60, the longest safe deadline is 3,000 ticks (2.5 minutes).** Three minutes lets the eggs reach 40.8 °C, and 40.5 °C is lethal. A work limit doesn't help, since a thermostat that stops between two pieces of work still has its whole deadline.

From 37.6 °C, the heater may stay on for 3,263 ticks. The reset takes 61 of those, so 3,202 is the very limit. A deadline of 3,000 leaves room for a clock that's 5% slow, and for 40 ticks between reading the temperature and checking in. For another box or window, work out your own, and halve it if the window opens at 0 or 1. Make the thermostat essential, or a pause could leave the heater on with nothing watching it.

### How slow the clock can be
The watchdog's timer is the only clock, and it can't show part of a tick. If a feed starts it afresh, up to a tick is lost each time. **On such a board, deadlines, work limits and the healthy hour run slow by up to one part in `opens`.** They never run fast. The supervisor only feeds once the timer reads at least 1, so a window that opens at 0 is fed as one that opens at 1.

| The window opens at | Slow by up to | A deadline of 78,000 lasts at worst about | The healthy hour lasts at worst about |
|-|-|-|-|
| 0 or 1 | 100% | 156,000 ticks | 2 hours |
| 2 | 50% | 117,000 ticks | 90 minutes |
| 20 | 5% | 81,900 ticks | 63 minutes |

So a task that stays silent brings a reset within `limit + limit / max(opens, 1) + closes + 2` ticks of true time, where the limit is its deadline or its work limit.

**To lose no time, have the board's ticks run on through a feed.** One that keeps microseconds can move its time of the last feed on by whole ticks, as in `@fed_at += (@us - @fed_at) / 50_000 * 50_000`, and not set it to `@us`. If its watchdog does start afresh, the reading may then be up to a tick ahead of it, so report a window that opens one tick later. A main loop that polls exactly once a tick, in step with the timer, loses nothing either.

On any board, a tick that falls between a poll's reading and its feed isn't counted, and nor is the time before a feed by other code. Those come on top of the figures above.

## The bundled incubator
incubator.stet simulates a thermostat, an egg turner and a display under the supervisor, and any of them can be made to hang. The thermostat holds 37.4 to 37.6 °C in a room at 22 °C, and a reset turns the heater off. In this folder, the first line below prints the log of a three-week hatch with three faults, and the second runs the benchmarks.

    stet build demo/main.stet -o tmp/hatch && tmp/hatch
    stet build bench/main.stet -o tmp/bench && tmp/bench chip 3 && tmp/bench incubator 20

A hatch is 36 million ticks. It takes about 0.2 s for the incubator, and a second or two for 16 busy tasks.

## What's proved
`stet prove` checks these. The laws about whole runs are in laws/, and the other claims are beside the code.

On any board:
- The supervisor feeds only when the timer's last reading was inside the window.
- It feeds only when every task with no deadline has checked in since the last feed, or rested for some of that time. Nor does it feed past the due time that it has worked out for a task with a deadline, unless that task is resting.
- `begin` refuses exactly the optional tasks in safe mode, and the paused ones that aren't at work. A task that it refuses owes no check-in.
- Only optional tasks are paused, and none is after a boot. Pausing or resuming one task excuses no other.
- Each task that `register` adds is new, and keeps its name and role.
- A record reads back as it was stored, and one with a single damaged byte is never accepted.
- The supervisor never panics, if it's given only tasks that were registered before the boot.

On the simulated chip, for any window and any order of calls:
- Tasks with no deadlines that check in on time never cause a reset, if there's a poll on every tick and the window closes after 0.
- If a task with no deadline is on duty, isn't paused and stops checking in, the machine resets within `2 * closes + 1` ticks. If it's at work, pausing doesn't put that off.
- A task with a deadline that hangs at work brings a reset within `2 * work limit + closes + 2` ticks of true time. One that's on duty and stays silent from the boot or from a check-in does so within `2 * deadline + closes + 2`, unless it's paused. Both hold however fast the main loop is.
- After a watchdog reset that leaves the record undamaged, the boot names any task that was at work. It adds exactly one failure, unless the counter is full, and brings safe mode at the policy's limit.
- A task that's paused while it isn't at work starts none, holds up no feed, and isn't blamed unless the record is damaged.
- Power cuts, even in the middle of boots, change neither the counts, the blame nor the mode.
- If the watchdog stops some of the boots after a failure, the one that finishes still has that failure's blame. It has counted that failure, and no more resets than there were.
- If any one byte of the record is damaged, the next boot says so, is in safe mode, and uses none of the record. So it does after wider damage, unless that wipes the whole memory or gets past a checksum.
- Nothing is forgiven until a healthy hour after the boot, nor until every task that was on duty at the boot has checked in or is resting. If no task has a deadline or is resumed, one such hour ends safe mode. A failure within two hours of a boot in safe mode brings it back.
- `begin`, `check_in`, `pause`, `resume` and `poll` always end, and allocate nothing.

In the bundled incubator, whatever hangs:
- The eggs never get above 37.8 °C.
- Each reset adds exactly one failure, unless the counter is full, and the third that hasn't been forgiven brings safe mode. There the eggs aren't turned, and the display isn't updated.
- From any boot until a fault reaches a job that's allowed to run, there's no reset. Nor do the eggs get more than 0.01 °C colder than 37.4 °C, or than they were at the boot if that's less.
- The short path that it takes for speed changes nothing.

The proofs take a board to behave as the simulated chip does, and every boot to have the same roster and policy. They take the heat model as given. They cover a watchdog reset in the middle of a boot only if that boot follows a failure and has a good record, and forgiving only if the healthy hour is at least one tick.

## What's only tested
`stet test --scripts` runs the tests.

- **Most of what deadlines do is only tested.** That includes which limits are refused, that a task gets the role and limits that you asked for, and that it causes no reset while it's in time. It also includes exactly when it's late, after a pause or safe mode too, and whether it's then blamed.
- The finer points of forgiving are only tested: that each later healthy hour needs new check-ins, that it waits for an optional task after safe mode, and that a paused task doesn't hold it up.
- The figures under Limits are only tested, apart from the looser bounds above. So is that safe mode ends when the main loop is faster than a tick.
- Tests show what goes wrong on a board that splits a store, reorders writes, or loses its flag or its memory.
- Tests show that the checksum is the standard CRC-32C, and that it finds every flip of up to four bits in a word.
- The supervisor is compared with a model of its rules, and both it and the incubator with plain twins that take no shortcuts.
- Tests show that the incubator warms up, turns its eggs hourly, and stays warm through a whole hatch with a broken turner.
- A check-in is a few bit operations and one store, however many tasks there are, but only whole hatches are timed.

Some mistakes are only caught at run time, by a panic. They are using a task that was registered after the boot, a `Window` that opens after it closes, and a `Policy` whose limit isn't from 1 to 15. The incubator also panics if its own jobs can't be registered, or if its 64-bit counts overflow.
