// A simulated board. Time passes only when you call `tick`.

pub module

must not panic

import ./board { Address, Board, ResetCause, Ticks, Window, retained_words }

// A reset can't stop the Stet code that's driving the chip. So the chip halts, and ignores that
// code's feeds and stores until `restart`.
pub type Chip {
  pub readonly window: Window,
  pub readonly elapsed: Ticks = 0,
  pub readonly is_running: Bool = true,
  pub readonly cause: ResetCause = :power_on,
  pub readonly memory: [u64; retained_words] = [0; retained_words],
}
  claim @elapsed <= @window.closes

pub fn Chip.new(window: Window) -> Chip { Chip { window } }

// Lets one tick pass. The machine resets if that takes the timer past its window.
pub fn Chip.tick(edit self) {
  claim @is_running == (old @is_running and old @elapsed < @window.closes)

  if not @is_running { return }
  if @elapsed < @window.closes { @elapsed += 1 } else { @reset(:too_late) }
}

// The same as `tick`, for a caller that knows that the window won't close.
internal inline fn Chip.tick_in_time(edit self) {
  proved require @is_running and @elapsed < @window.closes

  @elapsed += 1
}

pub fn Chip.cut_power(edit self) { @is_running = false }

// Starts the machine again, after a reset or a power cut. The firmware should boot next.
pub fn Chip.restart(edit self) {
  @is_running = true
  @elapsed = 0
}

// Damages the retained memory, by flipping the bits that are set in `flips`.
pub fn Chip.damage(edit self, address: Address, flips: u64) { @memory[address] ^= flips }

fn Chip.reset(edit self, cause: ResetCause) {
  @is_running = false
  @cause = cause
}

pub Chip is Board {
  fn feed_window(self) -> Window { @window }
  fn elapsed_ticks(self) -> Ticks { @elapsed }

  fn feed(edit self) {
    if not @is_running { return }
    if @elapsed < @window.opens { @reset(:too_early) } else { @elapsed = 0 }
  }

  fn reset_cause(self) -> ResetCause { @cause }

  fn clear_reset_cause(edit self) {
    if @is_running { @cause = :power_on }
  }

  fn load(self, address: Address) -> u64 { @memory[address] }

  fn store(edit self, address: Address, word: u64) {
    if @is_running { @memory[address] = word }
  }
}
