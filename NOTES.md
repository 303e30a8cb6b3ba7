# Notes

## Rules that must always hold
These are for a board that does all that README.md lists, and they use its terms.

1. The timer is never fed outside its window, or while the check-in of a task on duty is missing. A
   task with a deadline is missing only while it's late.
2. Tasks that keep to time, or to their deadlines and work limits, never cause a reset, even if
   they're paused in the middle of their work.
3. After a task hangs or stays late, the machine resets, and the next boot names that task among
   those missing and counts the failure exactly once. That holds on any window, however often the
   supervisor is polled.
4. A damaged record is never trusted, even if the power is cut while a boot replaces it.
5. Repeated failures bring the incubator up in safe mode, where it only holds its temperature. None is
   forgiven until every task on duty has checked in, so a task that never does brings safe mode,
   however long its deadline.
6. No hang cooks the eggs, in the bundled incubator or in firmware that keeps to README.md's limits on
   a thermostat.
7. An essential task is never paused. A paused task starts no new work, and is never late for starting
   none.
8. Deadlines, work limits and the healthy hour never run fast, and take at most twice as long. So a
   healthy machine leaves safe mode, however fast its main loop is.

## Other rules
Neither SPEC.md nor README.md gives these.

### Registering and lateness
- A refused task leaves the roster as it was, and a refused boot writes nothing.
- A task is in time on the very tick that its deadline or work limit runs out. A check-in ends its
  lateness, and no failure is counted if that comes before the reset.
- A task that stops resting has its whole deadline, from the resume or from the poll that ends safe
  mode. An essential task's deadline runs on through that poll.
- A window that closes at 0 is never fed, so it resets the machine whatever the tasks do.

### Pausing
- Pausing a task that isn't at work rests it at once, even if it was late or awaited, and it isn't named.
- Work that's under way at a pause has to end within its work limit, or with none, within a deadline
  of its first `begin`. A task with no deadline is awaited in each round as before. Neither beginning
  again nor resuming gives that work more time.
- A resumed task may begin at once. If it was resting and has no deadline, it isn't awaited until after
  the next feed. Resuming a task that isn't paused changes nothing.
- Both calls work in safe mode. A pause outlasts it, and a task that's resumed there rests until it ends.

### Forgiving
- A healthy hour ends at a feed, and the next begins there. It waits for a resumed task too, whose
  check-in may have come before its pause. A check-in while resting doesn't count.

### Failures and blame
- The blame is for the latest failure only. It's empty if no check-in was missing and no task was at
  work, as when the supervisor was no longer polled.
- A task with a deadline is named if it was at work at the reset, or was late at the last poll and
  hadn't checked in since. So one that only became late after the polls stopped isn't named.
- A watchdog reset before a boot has finished is blamed on the tasks that were awaited or at work when
  the firmware last ran.
- A boot doesn't notice new firmware. If the tasks' order changes, the old blame names the wrong ones,
  and a higher strike limit ends safe mode at once.
- The count of failures stops at 134,217,727.
- A thermostat that hangs every time leaves the heater off, even in safe mode, so the eggs go cold.

### The record
- If the watchdog caused a boot that finds damage, the count of failures is 1 and every task is named as
  missing, even one that has a deadline or was paused.
- If the power is cut in a boot that finds damage, the next boot reports it too, unless the cut came
  after the last write.
- All-zero memory, or what a cut in the first boot leaves, is a first boot, unless the watchdog caused
  the boot. Then it's damage.
