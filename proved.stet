// Laws about whole runs of the real supervisor and incubator. This module is only here for its
// proofs, and the package's users can't import it.

// The laws, by subject.
part laws/blame
part laws/cuts
part laws/damage
part laws/feeding
part laws/hatch
part laws/pauses
part laws/safe_mode
part laws/silence

// What steps the machine along for them, and says what each step keeps true.
part proofs/boots, proofs/poll, proofs/steps, proofs/stretches, proofs/true_time

import ./board { Address, Board, ResetCause, Ticks, Window, retained_words }
import ./chip { Chip }
import ./support/fine_chip { FineChip, Micros, micros_per_tick }
import ./heat
import ./incubator { Fault, Incubator }
import ./record { Blame }
import ./recovery { Outcome }
import ./roster { Roster, Task, TaskSet }
import ./seal { seal }
import ./watchdog { Policy, Strikes, Supervisor }
