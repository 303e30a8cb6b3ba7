# Reviews

## 2027-01-07, at 6ee84ea
**No bug found.**

### What was tried
All of it ran from a separate project that added the package with `stet add`.
- README.md's three examples and the demo print what it says.
- The supervisor agreed with a new model, which has its own clock and no record, after each of 3.7
  million random calls on 3,000 machines. They had 1 to 16 tasks, windows from 0-0 to 9-9, deadlines
  from 1 to 4,294,967,295, strike limits from 1 to 15 and healthy stretches from 0 to 25. The calls came
  in any order, with repeated pauses and resumes, missed polls, power cuts and flipped bits among
  them. That made 129,000 resets and 19,000 forgiven stretches.
- Pausing a task that was registered after the boot panics, as README.md says.
- The benchmarks take about as long as they did before pauses, on a noisy machine.
- The gaps below. Power cuts in the middle of a boot are proved, and weren't tried again.

### For the owner to decide
Each follows a written rule or limit, but could hurt a user. The window is 20 to 60, the policy is the
default, and the turner has a deadline of 78,000 and a work limit of 600 unless it says otherwise.

1. **A pause in the middle of a turn can reset a healthy machine.** The firmware calls `begin` on each
   tick of a turn from 72,000, and moves the motor or checks in only if that returns true. It's paused
   at 72,100, so it drops the turn. The machine resets at 72,661 and blames the turner. The ticket says
   that a paused task needn't check in. This is the open question in NOTES.md.
2. **A task that's resumed at work doesn't get its deadline from the resume.** With a deadline of 100
   and no work limit, the turner begins at 80, is paused at 90 and resumed at 170, and would check in
   at 250. The machine resets at 241. By the ticket it's in time until 270, and by NOTES.md until 180.
3. **A broken display all but stops the turning.** In the bundled incubator, a day of
   `:freeze(:display)` gave 26 resets and 3 turns, in place of 24. Safe mode rests every optional task,
   and the display freezes again as soon as it ends.
4. **A thermostat that always hangs lets the eggs go cold.** A day of `:stall(:thermostat)` gave 28,327
   resets, and the box fell to 22 °C.
5. **A dead turner is never noticed if its deadline keeps starting again.** There was no reset in a day
   with a power cut every 50 minutes, nor in a day when it was paused for every other hour. The same
   power cuts keep a healthy machine in safe mode all day, so its eggs aren't turned.
6. **A turner that works once after each boot and then jams never brings safe mode.** It turns at tick
   0, and jams at 72,000. That gave 23 resets in a day, and each was forgiven before the next.
7. **Other code that feeds the timer hides a hang.** With a feed every 50 ticks, a thermostat that never
   checked in brought no reset in a day.
8. **Memory that's wiped in a power cut passes as new,** as it might with a flat battery. A machine in
   safe mode with 3 failures came up in normal mode with none, and reported no damage.
9. **A task is known only by its position.** After new firmware swapped two tasks, the boot blamed the
   thermostat for the turner's silence. And a `Task` from another roster checked in for the thermostat,
   with no panic. Only a comment in roster.stet warns of that.
