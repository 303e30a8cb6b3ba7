# Notes

## Open questions
None.

## Rules that must always hold
These are for a board that does all that README.md lists.

1. The timer is never fed outside its window.
2. The timer is never fed while the check-in of any task that runs is missing. A task with a deadline
   is missing only while it's late. A task *runs* unless safe mode or a pause rests it.
3. Tasks that keep to time, or to their deadlines and work limits, never cause a reset, even if
   they're paused in the middle of their work. (A window that closes at 0 is never fed, so it resets
   the machine whatever they do.)
4. After a task hangs or stays late, the machine resets, and the next boot names that task among
   those missing and counts the failure exactly once. That holds on any window, however often the
   supervisor is polled.
5. A damaged record is never trusted, even if the power is cut while a boot replaces it.
6. Repeated failures bring the incubator up in safe mode, where it only holds its temperature.
7. No hang cooks the eggs in the bundled incubator. With its heat model and window, nor does one in
   other firmware, if a reset turns the heater off, and the thermostat is essential, has no deadline or
   one of at most 3,000 ticks, and checks in within 40 ticks of reading the temperature. The supervisor
   accepts a longer deadline, which can cook them whatever the work limit.
8. No failure is forgiven until every task that runs has checked in, so a task that never does brings
   safe mode, however long its deadline.
9. An essential task is never paused.
10. A paused task starts no new work, and is never late for starting none.
11. Deadlines, work limits and the healthy hour never run fast, and take at most twice as long. So a
    healthy machine leaves safe mode, however fast its main loop is.

## Other rules
- A deadline is from 1 to 4,294,967,295 ticks, and a work limit is from 1 up to the deadline.
  Anything else is refused, and leaves the roster as it was.
- A task is late when more ticks than its deadline have passed since its last check-in, or since the
  machine started, or since it was resumed. It's also late when it has been at work for more ticks than
  its work limit, counted from the first `begin` since it checked in. A check-in ends its lateness.
- Pausing a task that isn't at work rests it at once, even if it was late or awaited, and it isn't named.
- A task that's paused while at work runs, and may begin again, until it checks in. It rests from then
  on. If it has a deadline, that work has to end within its work limit, or with none, within a deadline
  of its first `begin`. If it has no deadline, it's awaited in each round as before. Neither beginning
  again nor resuming gives that work more time.
- A task with no deadline that's resumed from a rest isn't awaited until after the next feed.
- Pausing a paused task changes nothing, and nor does resuming one that isn't paused.
- A pause outlasts safe mode, and a task that's resumed in safe mode rests until that ends. Every boot
  starts with nothing paused.
- A task with a deadline is named if it was at work at the reset, or was late at the last poll and
  hadn't checked in since. So one that only became late after the polls stopped isn't named.
- A resting task is never late, and its deadline counts from the poll that ends safe mode. An
  essential task's deadline runs on through that poll.
- A healthy stretch ends at the first feed by which it has lasted long enough, and every task that runs
  has checked in since it began. The next one begins at that feed. That includes a resumed task, whose
  check-in may have come before its pause. A check-in while resting doesn't count.
- A task with no deadline has one window to check in when safe mode ends, and gets no extra time.
- Every watchdog reset is a failure, even one from other code feeding early. A power cut isn't one.
- A watchdog reset before a boot has finished may be counted as one with the reset before it. It's
  blamed on the tasks that were awaited or at work when the firmware last ran.
- The blame is for the latest failure only. It's empty if no check-in was missing and no task was at
  work, as when the supervisor was no longer polled.
- A boot doesn't notice new firmware. If the tasks' order changes, the old blame names the wrong ones,
  and a higher strike limit ends safe mode at once.
- A damaged record means safe mode, and the count of failures starts again. If the watchdog caused that
  boot, the count is 1 and every task is named as missing, even one that has a deadline or was paused.
- A power cut during a boot loses no failure and no blame. The next boot reports the damage too,
  unless the cut came after the last write, since damage needn't be acknowledged.
- The memory is battery-backed, and all zeros when new. RAM that powers up as noise would start in
  safe mode each time.
- All-zero memory, or what a cut in the first boot leaves, is a first boot, unless the watchdog
  caused the boot. Then it's damage.
- The count of failures stops at 134,217,727.
- Any reset or power cut starts the healthy hour and every deadline again.
- A thermostat that hangs every time leaves the heater off, even in safe mode, so the eggs go cold.
- Two tasks can't have the same name.
