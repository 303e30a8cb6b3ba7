# watchdog
A supervisor for firmware that mustn't hang, such as an egg incubator's. It feeds a windowed watchdog only when no task's check-in is missing, remembers who caused the last reset, and falls back to safe mode after repeated failures. A simulated chip and incubator come with it.

## Using it
Add it with `stet add PATH eggs/watchdog`. In this program the turner hangs, and the next boot names it.

```stet
import eggs/watchdog { Supervisor }
import eggs/watchdog/board { Board, Window }
import eggs/watchdog/chip { Chip }
import eggs/watchdog/roster { Roster }

fn main() {
  var chip = Chip(Window { opens: 20, closes: 60 }), roster = Roster()
  thermostat = roster.register("thermostat", :essential)
  turner = roster.register("turner", :optional)
  var supervisor = with Board = edit chip { Supervisor.boot(roster) }

  while chip.is_running {
    with Board = edit chip {
      if supervisor.begin(thermostat) { supervisor.check_in(thermostat) }  // Work goes in between.
      _ = supervisor.begin(turner)  // This one never finishes.
      supervisor.poll()
    }

    chip.tick()
  }

  chip.restart()
  supervisor = with Board = edit chip { Supervisor.boot(roster) }
  missing = roster.names_of(supervisor.blame.missing).join(", ")
  Console.print("failure {supervisor.failures}: {missing}")  // failure 1: turner
}
```

| Call | What it does |
|-|-|
| `roster.register(name, role)` | Adds one of up to 16 tasks. At least one has to be `:essential`. Register them all before the boot, and in the same order at every boot. |
| `roster.register_with_deadline(name, role, deadline, work_limit)` | The same, for a slow task (see below). The work limit is optional. A long deadline on a thermostat can cook the eggs. |
| `Supervisor.boot(roster, policy)` | Reads the record. Call it once at each start, and then read `cause`, `blame`, `failures`, `found_damage` and `mode()`. The policy is optional. |
| `begin(task)` | Marks the task as at work, or returns false if safe mode or a pause rests it. |
| `check_in(task)` | Says that the task has finished a piece of work. |
| `poll()` | Feeds the timer if it may. Call it at least once in every tick, after the tasks. |
| `pause(task)` | Rests an optional task, and says whether it's now paused (see below). The set `paused` has the tasks that are. |
| `resume(task)` | Ends the pause. |

A task with no deadline *keeps to time* if it checks in at least once in every `closes` ticks. They count from when the machine starts, so the boot uses some of the first ones, and from when safe mode ends. That can happen at any poll, so **if safe mode refuses a `begin`, try again soon enough to finish the work within `closes` ticks**, as on the next tick. A task that waits for its next usual turn is late if its period and its work add up to more than that. One that needs more time should have a deadline.

Put all of its work between `begin` and `check_in`, since a hang elsewhere can't be pinned on a task that has already checked in. The record is brought up to date at each call, so it's right even if the hang stops the supervisor too.

## Your own board
Provide the `Board` port in board.stet. It needs a timer, a reset flag and 24 bytes of battery-backed memory, and **it has to do all of this.** The supervisor can't tell if it doesn't.

| The board has to | Or else |
|-|-|
| Run its timer from 0 at each start, and reset the machine once that passes `closes`. | A hang goes unnoticed, in the boot too. |
| Report a window that never changes, closes at 1 or later, and in which the watchdog takes every feed. | A healthy machine is reset. |
| Give the whole ticks since the last feed, rounded down. | If it rounds up, feeds come too early, and deadlines run fast. Even rounded down, they may run slow (see How slow the clock can be). |
| Turn the heater off at a reset. | A hang can cook the eggs, though it's caught. |
| Set the flag at each watchdog reset and no other, and clear it when it's told to. | Failures aren't counted and never bring safe mode, or power cuts are counted and do. |
| **Keep the flag until it's cleared, even through a power cut.** | A cut before the next boot has saved the blame leaves the previous failure's blame in place, which may name the wrong task. If that boot had written nothing, the failure isn't counted either. |
| **Store each 64-bit word whole or not at all, even if a reset or a power cut comes in the middle.** | A cut between two halves is reported as damage. That brings safe mode, and the count of failures starts again. Nearly every call stores, so this can happen at any time. |
| Finish each store, and each clearing of the flag, before it returns, so that none is held in a cache or passes another. | A reset or a cut can lose a failure, count it twice or blame the wrong task. |
| Keep the memory through resets and power cuts. | If a power cut wipes it to zeros, it passes as new, so the counts are lost and safe mode ends. Any other loss is damage, and brings safe mode. |
| Have all zeros in the memory when it's new. | The first boot reports damage, and is in safe mode. |
| Leave the timer, the flag and the memory to the supervisor, in a bootloader too. | Another feed can hide a hang, clearing the flag loses a failure, and a store damages the record. |

A 32-bit processor stores a word in two halves, so a plain store won't do. Its `Board` can keep two copies of each word, write the one that's not in use, and then switch to it with a single store. If the hardware's reset flag is lost with the power, the `Board` needs one that isn't. Copying it to battery-backed memory first thing at each start leaves only a cut before that copy, which loses the failure.

## Slow tasks
A task of either role may have a *deadline*, the most ticks allowed between its check-ins, from 1 to 4,294,967,295. It may also have a *work limit*, the most ticks from `begin` to `check_in`, from 1 up to the deadline. Anything else fails with a `DeadlineError`. This turner runs once an hour, and its motor takes 20 seconds. On its third turn it jams.

```stet
import eggs/watchdog { Supervisor }
import eggs/watchdog/board { Board, Window }
import eggs/watchdog/chip { Chip }
import eggs/watchdog/roster { Roster }

const second = 20
const hour = 3600 * second

fn main() {
  var chip = Chip(Window { opens: 20, closes: 60 }), roster = Roster()
  thermostat = roster.register("thermostat", :essential)
  turner = roster.register_with_deadline("turner", :optional, 78_000, work_limit: 30 * second)
  var supervisor = with Board = edit chip { Supervisor.boot(roster) }

  var now = 0, motor_stops: Int? = none
  while chip.is_running {
    with Board = edit chip {
      if supervisor.begin(thermostat) { supervisor.check_in(thermostat) }
      if now > 0 and now % hour == 0 and supervisor.begin(turner) {
        motor_stops = if now < 3 * hour { now + 20 * second } else { none }
      }

      if motor_stops == now { supervisor.check_in(turner) }
      supervisor.poll()
    }

    chip.tick()
    now += 1
  }

  chip.restart()
  supervisor = with Board = edit chip { Supervisor.boot(roster) }
  missing = roster.names_of(supervisor.blame.missing).join(", ")
  Console.print("tick {now - 3 * hour} of turn 3: {missing}")  // tick 661 of turn 3: turner
}
```

Such a task holds up the feed only while it's *late*: when more ticks than its deadline have passed since its last check-in (or since the machine started, or it was resumed), or more than its work limit since it began. Beginning again doesn't restart that count.

**A task that stays late brings a reset at most `closes + 1` ticks after its last tick in time.** That's 61 ticks here, or just over 3 s. Those are the timer's ticks, which may run slow (see below). The reset may come as soon as the task is late, if the last feed was nearly a window before. If it checks in first, no failure is counted.

The next boot names it if it was at work, or if it was late at the last poll and hadn't checked in since. A damaged record names every task. A resting task is never late, and its deadline counts from the poll that ends safe mode.

### A thermostat's deadline
A hang can go unnoticed for a whole deadline, with the heater on, and the supervisor can't tell what's too long. **With the bundled heat model and the window of 20 to 60, the longest safe deadline is 3,000 ticks (2.5 minutes).** Three minutes lets the eggs reach 40.8 °C, and 40.5 °C is lethal.

**A work limit doesn't help here.** It only counts from `begin` to `check_in`, so a thermostat that stops between two pieces of work still has its whole deadline.

From 37.6 °C, the heater may stay on for 3,263 ticks. That has to cover the deadline, the 61 ticks to the reset, and the time from reading the temperature to checking in. So 3,202 is the very limit, on a board that loses no time and for work that takes none. 3,000 leaves room for a clock that's 5% slow (see below), and 40 ticks for that work. For another box or window, work out your own: if the window opens at 0 or 1, the clock may run at half speed, so halve it. Make the thermostat essential, or a pause could leave the heater on with nothing watching it.

### How slow the clock can be
The watchdog's timer is the only clock, and it can't show part of a tick. If a feed starts it afresh, up to a tick is lost each time. The supervisor only feeds once the timer reads at least 1, so a window that opens at 0 is fed as one that opens at 1, and one that closes at 0 is never fed. **On such a board, deadlines, work limits and the healthy hour run slow by up to one part in `opens`.** They never run fast.

| The window opens at | Slow by up to | A deadline of 78,000 lasts at worst about | The healthy hour lasts at worst about |
|-|-|-|-|
| 0 or 1 | 100% | 156,000 ticks | 2 hours |
| 2 | 50% | 117,000 ticks | 90 minutes |
| 20 | 5% | 81,900 ticks | 63 minutes |

So a task that stays silent brings a reset within `limit + limit / max(opens, 1) + closes + 2` ticks of true time, where the limit is its deadline or its work limit.

**To lose no time, have the board's ticks run on through a feed.** One that keeps microseconds can move its time of the last feed on by whole ticks, as in `@fed_at += (@us - @fed_at) / 50_000 * 50_000`, and not set it to `@us`. If its watchdog does start afresh, the reading may then be up to a tick ahead of it, so report a window that opens one tick later. A main loop that polls exactly once a tick, in step with the timer, loses nothing either.

On any board, a tick that falls between a poll's reading and its feed isn't counted, and nor is the time before a feed by other code. Those come on top of the figures above.

## Pausing
Eggs aren't turned after day 18, and a turner that just stopped would be taken for dead. So this firmware pauses it for the last three days.

```stet
import eggs/watchdog { Supervisor }
import eggs/watchdog/board { Board, Window }
import eggs/watchdog/chip { Chip }
import eggs/watchdog/roster { Roster }

const second = 20
const hour = 3600 * second
const day = 24 * hour

fn main() {
  var chip = Chip(Window { opens: 20, closes: 60 }), roster = Roster()
  thermostat = roster.register("thermostat", :essential)
  turner = roster.register_with_deadline("turner", :optional, 78_000, work_limit: 30 * second)
  var supervisor = with Board = edit chip { Supervisor.boot(roster) }

  var now = 0, turns = 0, motor_stops: Int? = none
  while chip.is_running and now < 21 * day {
    with Board = edit chip {
      // A boot starts with nothing paused, so ask on every tick. Pausing again changes nothing.
      if now >= 18 * day { _ = supervisor.pause(turner) }
      if supervisor.begin(thermostat) { supervisor.check_in(thermostat) }
      if now > 0 and now % hour == 0 and supervisor.begin(turner) {
        turns += 1
        motor_stops = now + 20 * second
      }

      if motor_stops == now { supervisor.check_in(turner) }
      supervisor.poll()
    }

    chip.tick()
    now += 1
  }

  paused = roster.names_of(supervisor.paused).join(", ")
  Console.print("day {now / day}, {turns} turns, {paused} paused")  // day 21, 431 turns, turner paused
}
```

A paused task rests, as an optional one does in safe mode: it can't begin new work, needn't check in, and doesn't hold up forgiving. Any or all of the optional tasks may be paused, for any length of time. An essential one is refused: `pause` returns false, and changes nothing.

**Work that has already begun still has to end in a check-in,** or a motor that jammed just before the pause would go unnoticed. So a task that's paused at work may `begin` again until it checks in, since that's the same piece of work, and is refused from then on. The work has its work limit, or with none, one deadline from its first `begin`. A task with no deadline is awaited in each round until it checks in. Neither beginning again nor resuming gives it more time.

A resumed task may begin at once, and its deadline counts from that moment. With no deadline, it has to check in between every two feeds, starting from the next one. Pausing a paused task changes nothing, and nor does resuming one that isn't paused.

Both calls work in safe mode. A pause outlasts it, and a task that's resumed there rests until it ends. **Every boot starts with nothing paused,** so firmware has to keep its own calendar, and pause again what it wants.

## Power cuts
On a board that does all that it has to (see Your own board), the power may be cut at any point in a boot. One that has no good record to start from first puts a *mark* in place of the counts, and writes the real counts last. Until then the record can't pass, and the mark tells the next boot what had been found: new memory, damage, or damage after a failure. A mark has a checksum, like every other word.

## Safe mode
Only essential tasks run in safe mode, and only they have to check in. It begins after three failures with no healthy hour between them, or when a boot finds a damaged record. A healthy hour ends it, with no reboot, but a single failure in the next hour brings it back. `Policy` sets both numbers. A healthy hour ends at a feed, and goes on until every task that runs has checked in during it, even one that has only just been resumed. So a dead task isn't forgiven before its deadline shows it up.

## The incubator
incubator.stet runs a thermostat, an egg turner and a display under the supervisor, and any of them can be made to hang. A tick is 50 ms, and the window is open from 1 s to 3 s. The thermostat holds 37.4 to 37.6 °C in a room at 22 °C. A reset turns the heater off. If it stayed on, the eggs would reach a lethal 40.5 °C in under three minutes.

    stet build demo/main.stet -o tmp/hatch && tmp/hatch

That prints the log of a three-week hatch with three faults. Its 36 million ticks take about 0.2 s.

## Speed
    stet build bench/main.stet -o tmp/bench && tmp/bench chip 3 && tmp/bench incubator 20

That runs three-week hatches with a hang each day and one long fault. Sixteen tasks on the simulated chip take about 0.9 s a hatch, for 337 million pairs of `begin` and `check_in`. The incubator takes about 0.15 s. Either program peaks at about 0.5 MB. test/turners.stet runs a hatch in which all 16 tasks have deadlines, and one in which 15 are paused, in a few seconds.

A check-in works out no checksum. A CRC is linear, so it flips the task's own bits in the word that was last stored, and stores that. The incubator takes a short path on ticks when its jobs would change nothing but the display.

## What's proved
**Deadlines are only partly proved.** No proof says that `register_with_deadline` gives a task the role and limits that you asked for, or that a task with a deadline never causes a reset while it's in time.

For any board:
- The supervisor feeds only when the timer's last reading was inside the window.
- It never feeds once that reading is past the due time that it has worked out for a task with a deadline, unless the task is resting.
- It feeds only when every task with no deadline has checked in since the last feed, or was paused or resting for some of that time.
- `begin` lets a paused task run exactly when it's already at work. Otherwise it lets only essential tasks run in safe mode, and every task in normal mode. A task that it refuses is neither at work nor awaited.
- An essential task is never paused, and an optional one is never refused a pause. A boot starts with nothing paused.
- A refused pause changes nothing, and nor does pausing a paused task or resuming one that isn't. Neither call pauses or resumes any other task, or excuses another's missing check-in.
- A task counts as at work only from its own `begin` until its own `check_in`.
- Each task that `register` adds is new, and keeps the name and role that it was given. `names_of` gives exactly a set's names.
- A record reads back as it was stored, and one with a single damaged byte is never accepted.
- A check-in's shortcut (see Speed) always gives the same checksum as working it out in full.
- The supervisor's own code never panics, if it's given only tasks that were registered before the boot.

On a simulated board whose timer starts afresh at a feed, for any window, and any calls with any time between them (laws/silence.stet):
- A task with a deadline that begins some work and never checks in brings a reset within `2 * work limit + closes + 2` ticks of true time, however it's paused, resumed or begun again.
- One that isn't resting, and makes no check-in after the boot or after its last one, brings a reset within `2 * deadline + closes + 2` ticks of that, unless it's paused. For one that stays silent after a resume or the end of safe mode, that's only tested.

On the simulated chip, for any window and any order of calls, with pauses and resumes among them (laws/):
- If it's polled on every tick and the window closes after 0, tasks with no deadlines that keep to time never cause a reset, after a slow boot or at the end of safe mode too.
- If a task with no deadline that should be running stops checking in and isn't paused, the machine resets within `2 * closes + 1` ticks. If it's at work, pausing and resuming don't put that off.
- A task that's paused while it isn't at work starts none until it's resumed, in either mode. Meanwhile no feed waits for it, and the boot after a reset doesn't name it, unless the record is damaged.
- After a watchdog reset that leaves the record undamaged, the boot names any task that had begun and not checked in. It adds exactly one failure (unless the counter is full), and is in safe mode if the recent failures have reached the limit. Booting a second time changes none of this.
- Whatever is in the memory, and however many boots have their power cut at whichever writes, the next boot reports the blame and the counts that the first would have. It reports any damage too, unless an earlier boot had made all of its writes.
- If the watchdog stops some of the boots after a failure too, the one that finishes still has that failure's blame. It has counted that failure, and no more resets than there were.
- A power cut between two calls changes neither the counts, the blame nor the mode. A new chip boots with nothing to report.
- If any one byte of the record is damaged while the machine is down, the next boot says so, is in safe mode, and uses none of the record. So it does after any wider damage, unless that wipes the whole memory or gets a changed word past its checksum.
- After any boot, nothing is forgiven until the timer has been fed for a healthy stretch. After a boot in safe mode, a failure within two stretches brings it back.
- If no task has a deadline or is resumed, one healthy stretch ends safe mode, or in normal mode clears the recent failures. Two stretches and one window clear them from either mode.
- Nothing is forgiven while a task that runs has yet to check in since the boot, however long its deadline. For an optional task after a boot in safe mode, that's only tested, and so is needing a new check-in in each later stretch.
- `begin`, `check_in`, `pause`, `resume` and `poll` never loop forever, and allocate nothing.

In the simulated incubator, for any pattern of stalls and freezes:
- The eggs never get above 37.8 °C.
- Each reset adds exactly one failure (unless the counter is full), and the third that hasn't been forgiven brings safe mode.
- In safe mode, the eggs aren't turned and the display isn't updated.
- From any boot until a fault reaches a job that's allowed to run, there's no reset. Nor do the eggs get more than 0.01 °C colder than 37.4 °C, or than they were at the boot if that's less. So safe mode holds the temperature even with a broken turner.
- The short path changes nothing. After every tick, the incubator is just as one that takes only full ticks.

Where the proofs stop:
- They take a board to behave as the simulated chip does, with each store either whole or lost, and a reset flag that outlasts a power cut. They don't cover firmware that uses the timer or the memory itself. Other code that feeds the timer can hide a hang.
- They take every boot to have the same roster and policy.
- They cover a watchdog reset in the middle of a boot only if that boot follows a failure and has a good record.
- Forgiving is proved for a healthy stretch of at least one tick.
- The heat model is taken as given.

## What's only tested
- Which deadlines are refused, that a task with one keeps its name, role and limits, when it's late, exactly how soon that brings a reset, whom the boot then names, and when a stretch that waits for a check-in ends. There are examples, and two plain models with clocks of their own (tests/).
- With a main loop that's faster than a tick: that nothing runs fast, that it's slow by no more than one part in `opens`, that safe mode ends, and that ticks which run on through a feed lose no time (tests/fast_loop.tests).
- How long a task with a deadline has once it's resumed, or if it's paused at work, that one that keeps to time causes no reset however it's paused, and that a paused one doesn't hold up forgiving. Both models have pauses, and tests/pauses.tests has examples.
- The longest safe deadline for a thermostat (tests/eggs.tests). The proof that the eggs stay below 37.8 °C is only about the bundled incubator, whose thermostat has no deadline.
- What goes wrong on a board that splits a store, reorders writes, or loses its flag or its memory (tests/boards.tests).
- Wider damage fails a checksum: every flip of up to four bits in a word or a mark, stuck, inverted or swapped words, and random noise. Noise has one chance in 2^32 of passing a word's CRC-32C.
- The checksum is the standard CRC-32C.
- The supervisor makes the same writes as a plain version that shares none of its functions, and the incubator has the same state as a plain one after every tick (tests/package_matches_plain_twins.tests). The supervisor also agrees with a model that has no record at all (tests/supervisor_matches_rules_model.tests).
- Constant time. A check-in is a few bit operations and one store, however many tasks there are. `pause` and `resume` work out at most two checksums. Only the whole hatch is timed.
- The incubator warms up from cold, turns its eggs hourly and shows their temperature. It stays warm enough through the repeated resets of a broken turner, over a whole hatch.

## What's checked at run time
- `begin`, `check_in`, `pause` and `resume` panic on a task that wasn't yet registered at the boot, since nothing would watch it.
- A `Window` opens no later than it closes, and a `Policy`'s limit is from 1 to 15.
- The incubator panics if its own three jobs can't be registered or booted, or if its 64-bit counts of ticks and turns overflow.
