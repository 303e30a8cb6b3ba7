// A board that sits in front of another, to watch its writes or to lose some of them.

import ../board { Address, Board }

pub type Write = feed | clear | store(Address, u64)

// It notes every write, and passes on those whose numbers are in `arriving`, or all of them if
// that's none. The first write is number 1.
pub data Tap { writes: List<Write> = [], arriving: List<Int>? = none }

// The power fails after this many writes.
pub fn Tap.cut_after(count: Size) -> Tap { Tap { arriving: List.filled_by(count, at => at + 1) } }

fn Tap.note(edit self, write: Write) -> Bool {
  @writes.push(write)
  @arriving is not some(numbers) or numbers.has(@writes.size)
}

pub Tap is Board {
  forward feed_window, elapsed_ticks, reset_cause, load

  fn feed(edit self) {
    if @note(:feed) { Board.feed() }
  }

  fn clear_reset_cause(edit self) {
    if @note(:clear) { Board.clear_reset_cause() }
  }

  fn store(edit self, address: Address, word: u64) {
    if @note(:store(address, word)) { Board.store(address, word) }
  }
}
