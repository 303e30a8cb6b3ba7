// A simulated board for the tests and proofs, on which time passes in parts of a tick. A feed
// starts its timer afresh, so the part of a tick that had passed is never shown.

must not panic

import ../board { Address, Board, ResetCause, Ticks, Window }
import ../chip { Chip }

pub const micros_per_tick = 50_000

// At most a tick. A longer time passes in several steps.
pub type Micros = Int where 0 <= it <= micros_per_tick

pub data FineChip { chip: Chip, part: Micros = 0 } where part < micros_per_tick

pub fn FineChip.pass(edit self, micros: Micros) {
  total = @part + micros
  if total < micros_per_tick {
    @part = total
  } else {
    @part = total - micros_per_tick
    @chip.tick()
  }
}

pub FineChip is Board {
  fn feed_window(self) -> Window { @chip.window }
  fn elapsed_ticks(self) -> Ticks { @chip.elapsed }
  fn reset_cause(self) -> ResetCause { @chip.cause }
  fn load(self, address: Address) -> u64 { @chip.memory[address] }

  fn feed(edit self) {
    with Board = edit @chip { Board.feed() }
    @part = 0
  }

  fn clear_reset_cause(edit self) {
    with Board = edit @chip { Board.clear_reset_cause() }
  }

  fn store(edit self, address: Address, word: u64) {
    with Board = edit @chip { Board.store(address, word) }
  }
}
