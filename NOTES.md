# Notes

## Open questions
- Should a task get extra time when safe mode ends? Today it has one window to check in. A task that
  begins every 3 s and works for 1.5 s is fine in normal mode. But if it keeps that rhythm while it's
  refused, it can miss that window, be blamed, and bring back safe mode, every hour for good. README.md
  tells such a task to try again sooner, and the incubator's own jobs aren't affected. The alternative
  is to count its first `begin` as a check-in. That feeds the timer once while a check-in is missing,
  which the spec forbids.
- Does a watchdog reset before a boot has finished need a count and a blame of its own? Today it may
  be counted as one with the reset before it. It's blamed on the tasks that were awaited or at work
  when the firmware last ran, even if a power cut stopped them. An exact count needs a board that
  counts its resets, in place of a single flag.
- Should a boot notice new firmware? The record knows tasks by position, so if their order changes,
  the old blame names the wrong ones. A higher strike limit ends safe mode at once. The alternative is
  to put the roster and the policy in the checksum, so that any change is damage, and costs the counts
  and an hour of safe mode.
- Should damage be reported until the firmware acknowledges it? Today a power cut just after a boot's
  last write loses `found_damage`, though safe mode is kept. The alternative needs one more call, and a
  bit in the record.
- The spec doesn't say what a boot should do about a damaged record. It comes up in safe mode, since
  the record might have said so. The price is an hour without egg turning.
- The spec doesn't say whether the record survives a power cut. It's taken to be battery-backed,
  and all zeros when new. Ordinary RAM, which powers up as noise, would start in safe mode each time.

## Rules that must always hold
1. The timer is never fed outside its window.
2. The timer is never fed while the check-in of any task that runs in this mode is missing.
3. Tasks that keep to time never cause a reset.
4. After a task hangs, the machine resets, and the next boot names that task among those missing and
   counts the failure exactly once.
5. A damaged record is never trusted, even if the power is cut while a boot replaces it.
6. Repeated failures bring the incubator up in safe mode, where it only holds its temperature.
7. No hang cooks the eggs.

## Other rules
- Every watchdog reset is a failure, even one from other code feeding early. A power cut isn't one.
- The blame is for the latest failure only. It's empty if every task had checked in and none was at
  work, as when the supervisor was no longer polled.
- After a damaged record, the count of failures starts again. If the watchdog caused that boot, the
  count is 1 and every task is named as missing.
- A power cut during a boot loses no failure and no blame. The next boot reports the damage too,
  unless the cut came after the last write, when the record was already good again.
- All-zero memory, or what a cut in the first boot leaves, is a first boot, unless the watchdog
  caused the boot. Then it's damage.
- The count of failures stops at 134,217,727.
- Any reset or power cut starts the healthy hour again.
- A thermostat that hangs every time leaves the heater off, even in safe mode, so the eggs go cold.
- Two tasks can't have the same name.
