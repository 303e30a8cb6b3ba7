// What goes wrong on a board that falls short of README.md's list. The supervisor can't tell.

import ./rig { Rig, busy, idle }
import ./tap { Tap }
import ../board { Address, Board, ResetCause }
import ../watchdog { Supervisor }

// Each store is cut after its low half.
type HalfStores {}

HalfStores is Board {
  forward feed_window, elapsed_ticks, feed, reset_cause, clear_reset_cause, load

  fn store(self, address: Address, word: u64) {
    Board.store(address, (Board.load(address) & 0xffff_ffff_0000_0000) | (word & 0xffff_ffff))
  }
}

test "a store that's split by a power cut is taken for damage, and loses the count" {
  var rig = Rig(none)
  rig.fail_times(1)
  with Board = edit rig.board, Board = HalfStores {} { rig.supervisor.check_in(rig.thermostat) }
  rig.reboot()
  expect rig.supervisor.found_damage and rig.supervisor.mode() == :safe
  expect rig.supervisor.failures == 0
}

// The thermostat fails, and then the turner, and the power is cut in the boot after that.
fn cut_after_two_failures(take tap: Tap) -> Rig {
  var rig = Rig(100)
  _ = rig.run_out(idle, busy)
  rig.run(1000, busy, idle)
  rig.cut_boot(tap)
  rig
}

test "a reset flag that's lost in a power cut blames the wrong task, and may lose the failure" {
  (writes, failures) = each((0, 1), (1, 2))
  var rig = cut_after_two_failures(Tap.cut_after(writes)), sound = copy rig
  with Board = edit rig.board { Board.clear_reset_cause() }
  rig.reboot()
  expect rig.supervisor.failures == failures and rig.missing() == ["thermostat"]

  sound.reboot()
  expect sound.supervisor.failures == 2 and sound.missing() == ["turner"]
}

// The third write clears the flag, and the fourth ends the note that the reset has been counted.
test "writes that arrive out of order lose a failure, or count it twice" {
  (write, failures) = each((3, 1), (4, 3))
  var rig = cut_after_two_failures(Tap { arriving: [write] })
  rig.reboot()
  expect rig.supervisor.failures == failures
}

type StuckFlag { cause: ResetCause }

StuckFlag is Board {
  forward feed_window, elapsed_ticks, feed, clear_reset_cause, load, store

  fn reset_cause(self) -> ResetCause { @cause }
}

fn Rig.reboot_as(edit self, cause: ResetCause) {
  @restart()
  @supervisor = with Board = edit @board, Board = StuckFlag { cause } {
    Supervisor.boot(@supervisor.roster)
  }
}

test "a reset flag that stays set counts power cuts, and one that's never set counts nothing" {
  var stuck = Rig(none), unset = Rig(none)
  for _ in 0..3 {
    stuck.reboot_as(:too_late)
    unset.freeze()
    unset.reboot_as(:power_on)
  }

  expect stuck.supervisor.failures == 3 and stuck.supervisor.mode() == :safe
  expect unset.supervisor.failures == 0 and unset.supervisor.mode() == :normal
}

test "memory that's wiped in a power cut passes as new, which ends safe mode" {
  var rig = Rig(none)
  rig.fail_times(3)
  for address in 0..3 {
    rig.board.chip.damage(address, rig.board.chip.memory[address])
  }

  rig.reboot()
  expect not rig.supervisor.found_damage and rig.supervisor.mode() == :normal
  expect rig.supervisor.failures == 0
}
