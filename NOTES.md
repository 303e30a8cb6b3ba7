# Notes

## Open questions
- Should a damaged record name tasks that have deadlines? They're to be named only if they were late
  or at work, but a damaged record can't say who was. So after a watchdog reset it still names every
  task. The alternative is to leave them out, and then a hung one would go unnamed, against rule 4.

## Rules that must always hold
1. The timer is never fed outside its window.
2. The timer is never fed while the check-in of any task that runs in this mode is missing. A task
   with a deadline is missing only while it's late.
3. Tasks that keep to time, or to their deadlines and work limits, never cause a reset.
4. After a task hangs or stays late, the machine resets, and the next boot names that task among
   those missing and counts the failure exactly once.
5. A damaged record is never trusted, even if the power is cut while a boot replaces it.
6. Repeated failures bring the incubator up in safe mode, where it only holds its temperature.
7. No hang cooks the eggs.
8. No failure is forgiven until every task that runs has checked in, so a task that never does brings
   safe mode, however long its deadline.

## Other rules
- A deadline is from 1 to 4,294,967,295 ticks, and a work limit is from 1 up to the deadline.
  Anything else is refused, and leaves the roster as it was.
- A task is late when more ticks than its deadline have passed since its last check-in, or since the
  machine started. It's also late when it has been at work for more ticks than its work limit, counted
  from the first `begin` since it checked in. A check-in ends its lateness.
- A task with a deadline is named if it was at work at the reset, or was late at the last poll and
  hadn't checked in since. So one that only became late after the polls stopped isn't named.
- A resting task is never late, and its deadline counts from the poll that ends safe mode. An
  essential task's deadline runs on through that poll.
- A healthy stretch ends at the first feed by which it has lasted long enough, and every task that runs
  in this mode has checked in since it began. The next one begins at that feed.
- A task with no deadline has one window to check in when safe mode ends, and gets no extra time.
- Every watchdog reset is a failure, even one from other code feeding early. A power cut isn't one.
- A watchdog reset before a boot has finished may be counted as one with the reset before it. It's
  blamed on the tasks that were awaited or at work when the firmware last ran.
- The blame is for the latest failure only. It's empty if no check-in was missing and no task was at
  work, as when the supervisor was no longer polled.
- A boot doesn't notice new firmware. If the tasks' order changes, the old blame names the wrong ones,
  and a higher strike limit ends safe mode at once.
- A damaged record means safe mode, and the count of failures starts again. If the watchdog caused that
  boot, the count is 1 and every task is named as missing.
- A power cut during a boot loses no failure and no blame. The next boot reports the damage too,
  unless the cut came after the last write, since damage needn't be acknowledged.
- The memory is battery-backed, and all zeros when new. RAM that powers up as noise would start in
  safe mode each time.
- All-zero memory, or what a cut in the first boot leaves, is a first boot, unless the watchdog
  caused the boot. Then it's damage.
- The count of failures stops at 134,217,727.
- Any reset or power cut starts the healthy hour and every deadline again.
- A thermostat that hangs every time leaves the heater off, even in safe mode, so the eggs go cold.
- Two tasks can't have the same name.
