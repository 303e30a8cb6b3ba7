// What the supervisor needs from the hardware: a windowed watchdog timer, the cause of the last
// reset, and three words of memory that survive resets. chip.stet has a simulated board.
// The supervisor can't tell if a board falls short. README.md lists all that one has to do.

pub module

pub type Ticks = u32

// When the timer may be fed, in ticks since the last feed or since the machine started. Both ends
// are included. The supervisor never feeds at 0, so a window that closes there is never fed.
pub data Window { opens: Ticks, closes: Ticks } where opens <= closes

pub fn Window.has(self, elapsed: Ticks) -> Bool { @opens <= elapsed <= @closes }

// A reset that the watchdog didn't cause, such as a power cut, is :power_on.
pub type ResetCause = power_on | too_early | too_late

pub const retained_words = 3

pub type Address = Int where 0 <= it < retained_words

pub port Board {
  // The timer runs from the moment that the machine starts, and firmware can't change its window.
  feed_window() readonly -> Window

  // Whole ticks since the last feed, rounded down. If a feed throws away the part of a tick that
  // has passed, deadlines run slow: by up to one part in `opens`, or twice as long if that's 0.
  elapsed_ticks() readonly -> Ticks
  feed()

  // A watchdog reset is reported until it's cleared, even if the power is cut first. Otherwise a
  // cut in the next boot can lose the failure, or leave the wrong task blamed for it.
  reset_cause() readonly -> ResetCause
  clear_reset_cause()

  // The memory is all zeros when it's new, and outlasts resets and power cuts. Neither may split a
  // store, as they can on a 32-bit board, since that's taken for damage and brings safe mode. Each
  // store, and each `clear_reset_cause`, has to take effect before it returns.
  load(address: Address) readonly -> u64
  store(address: Address, word: u64)
}
