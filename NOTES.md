# Notes

## Open questions
- The spec doesn't say what a boot should do about a damaged record. It comes up in safe mode, since
  the record might have said so. The price is an hour without egg turning.
- The spec doesn't say whether the record survives a power cut. It's taken to be battery-backed,
  and all zeros when new. Ordinary RAM, which powers up as noise, would start in safe mode each time.

## Rules that must always hold
1. The timer is never fed outside its window.
2. The timer is never fed while any task's check-in is missing.
3. Tasks that keep to time never cause a reset.
4. After a task hangs, the machine resets, and the next boot names that task among those missing and
   counts the failure exactly once.
5. A damaged record is never trusted.
6. Repeated failures bring the incubator up in safe mode, where it only holds its temperature.
7. No hang cooks the eggs.
