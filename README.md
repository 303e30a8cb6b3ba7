# watchdog
A supervisor that feeds a windowed watchdog only when every task has checked in. SPEC.md describes it.
