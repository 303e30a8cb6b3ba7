# Reviews

## 2027-01-07, at 6ee84ea
**No bug found.**

### What was tried
All of it ran from a separate project that added the package with `stet add`.
- README.md's three examples and the demo print what it says.
- The supervisor agreed with a new model, which has its own clock and no record, after each of 3.7
  million random calls on 3,000 machines. They had 1 to 16 tasks, windows from 0-0 to 9-9, deadlines
  from 1 to 4,294,967,295, strike limits from 1 to 15 and healthy stretches from 0 to 25. The calls came
  in any order, with repeated pauses and resumes, missed polls, power cuts and flipped bits among
  them. That made 129,000 resets and 19,000 forgiven stretches.
- Pausing a task that was registered after the boot panics, as README.md says.
- The benchmarks take about as long as they did before pauses, on a noisy machine.
- The gaps below. Power cuts in the middle of a boot are proved, and weren't tried again.

### For the owner to decide
Each follows a written rule or limit, but could hurt a user. The window is 20 to 60, the policy is the
default, and the turner has a deadline of 78,000 and a work limit of 600 unless it says otherwise.

1. **A pause in the middle of a turn can reset a healthy machine.** The firmware calls `begin` on each
   tick of a turn from 72,000, and moves the motor or checks in only if that returns true. It's paused
   at 72,100, so it drops the turn. The machine resets at 72,661 and blames the turner. The ticket says
   that a paused task needn't check in. This is the open question in NOTES.md.
2. **A task that's resumed at work doesn't get its deadline from the resume.** With a deadline of 100
   and no work limit, the turner begins at 80, is paused at 90 and resumed at 170, and would check in
   at 250. The machine resets at 241. By the ticket it's in time until 270, and by NOTES.md until 180.
3. **A broken display all but stops the turning.** In the bundled incubator, a day of
   `:freeze(:display)` gave 26 resets and 3 turns, in place of 24. Safe mode rests every optional task,
   and the display freezes again as soon as it ends.
4. **A thermostat that always hangs lets the eggs go cold.** A day of `:stall(:thermostat)` gave 28,327
   resets, and the box fell to 22 °C.
5. **A dead turner is never noticed if its deadline keeps starting again.** There was no reset in a day
   with a power cut every 50 minutes, nor in a day when it was paused for every other hour. The same
   power cuts keep a healthy machine in safe mode all day, so its eggs aren't turned.
6. **A turner that works once after each boot and then jams never brings safe mode.** It turns at tick
   0, and jams at 72,000. That gave 23 resets in a day, and each was forgiven before the next.
7. **Other code that feeds the timer hides a hang.** With a feed every 50 ticks, a thermostat that never
   checked in brought no reset in a day.
8. **Memory that's wiped in a power cut passes as new,** as it might with a flat battery. A machine in
   safe mode with 3 failures came up in normal mode with none, and reported no damage.
9. **A task is known only by its position.** After new firmware swapped two tasks, the boot blamed the
   thermostat for the turner's silence. And a `Task` from another roster checked in for the thermostat,
   with no panic. Only a comment in roster.stet warns of that.

## 2027-01-07, at 4371d21
**One bug found.** The review above kept to the simulated chip, so this one looked mostly at firmware
with a `Board` of its own, and at the documented limits that weren't tried there.

### The bug: if the window opens at 0 and the main loop is faster than a tick, nothing is ever late
**Input.** A board has `Window { opens: 0, closes: 60 }`, which is an allowed window. It keeps time in
microseconds, and a tick is 50 ms. As board.stet asks, it gives the ticks since the last feed:

```stet
fn elapsed_ticks(self) -> Ticks { u32((@us - @fed_at) / 50_000) }
fn feed(edit self) { @fed_at = @us }
```

The main loop runs the tasks, polls, and then lets 49 ms pass, so no tick goes without a poll. The
policy is the default. The thermostat is essential, has no deadline, and checks in on each pass, except
in the first row. The turner is optional, with a deadline of 78,000 and a work limit of 600.

| Case | The right answer | What it did in a day (1,728,000 ticks) |
|-|-|-|
| The thermostat has a deadline of 100 and a work limit of 20. It begins at 0, and stalls with the heater on at 37.4 °C. | A reset by tick 81, at 37.48 °C | No reset. By heat.stet, the box reached 60.4 °C. |
| The turner begins at 0, and jams. | A reset by tick 661 | No reset |
| The turner never begins or checks in. | A reset by tick 78,061 | No reset |
| The machine boots in safe mode, and stays healthy. | Safe mode ends at tick 72,000 | It never ended |

**Why those are right.** SPEC.md says that the timer is never fed while a check-in is missing, and so
does NOTES.md's rule 2. Rule 4 says that a task that hangs or stays late brings a reset. README.md says
that it comes at most `closes + 1` ticks after the last tick in time, and that a healthy hour ends safe
mode. It does warn that a tick between a poll's reading and its feed isn't counted, but on this board
no time passes inside a call. Nothing forbids polling more often than once a tick.

**How far it goes.** A loop of 10 ms does the same, and one of exactly 50 ms gives every right answer.
With a window that opens later, a reset can come late. At 49 ms, the dead turner brought a reset at
tick 152,941 if the window opens at 1, and at 80,323 if it opens at 20, which is nearly two minutes over.
A board whose ticks run on through a feed gave the right answers with loops of 10, 49, 50 and 51 ms.
The simulated chip has only whole ticks, so it can't show this.

### What else was tried
All of it ran from separate projects that added the package with `stet add`.
- Firmware that never pauses behaves as it did before pauses (6989800). With no deadlines, it also
  behaves as it did before those (525495f) and before tuning (2c86be5). The record and the timer were
  compared by a running hash, after each of 4 million random ticks with power cuts and flipped bits.
- The incubator is also the same in all four versions, over a hatch with 842 resets from random short
  faults. After the first hour, it was between 37.27 and 37.66 °C whenever no fault was on.
- A million boots from random memory all reported damage, and came up in safe mode.
- Empty, accented and look-alike names register as different tasks. Deadlines and work limits out to
  both ends of Int are refused with the right message. A boot with no essential task writes nothing.

### For the owner to decide
Each follows a written rule or limit, but could hurt a user. The numbers go on from the list above, and
the settings are the same.

10. **A healthy task can keep the machine in safe mode for good.** A display with no deadline begins
    every 50 ticks from the boot, and works for 15. In normal mode it ran all day with no reset. After
    one boot in safe mode, it was late each time that safe mode ended. That gave 23 resets in a day,
    and the display never finished an update.
11. **One daily task turns "three failures with no healthy hour between" into a day.** The thermostat
    stalls once every six hours, and a healthy logger with a deadline of 25 hours checks in daily. In a
    week, safe mode took 146 hours if the logger was essential, 13 if it was optional, and none without
    it. With an essential logger and no stalls, one damaged record cost 24 hours of safe mode.
12. **A thermostat with a deadline of three minutes can cook the eggs,** though NOTES.md's rule 7 has
    no exception. With 3,600 ticks and no work limit, a stall with the heater on reached 40.65 °C. With
    6,000 and a work limit of 20, a thermostat that stopped between two pieces of work reached 42.5 °C.
13. **Firmware that hangs before `Supervisor.boot` is hardly counted.** After 1,000 such resets, the
    next boot had 1 failure, was in normal mode, and blamed the thermostat, which hadn't run.
14. **A freeze outside any task blames an innocent one, or nobody.** When the main loop froze just
    after the feed at tick 100, the thermostat was named. Five ticks later, nobody was.
15. **A board that stores a word in two halves, as a 32-bit one would, can turn a power cut into safe
    mode.** A cut between the halves, in a `begin` or a `check_in`, was taken for damage, and the count
    of failures went from 1 to 0. board.stet rules such a board out, and README.md's list of what a
    board needs doesn't.
16. **A board whose reset flag is lost in a power cut can blame the wrong task.** The thermostat failed,
    and then the turner. With the power cut after the next boot's first write, the boot after that had
    2 failures and named the thermostat. With the cut before that write, the second failure was lost.
    Again, only board.stet says that the flag has to outlast a cut.
17. **New firmware with a higher strike limit ends safe mode with nothing mended.** After 3 failures, a
    boot with a limit of 5 came up in normal mode.
