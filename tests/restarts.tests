// What carries over a reset, a power cut or new firmware, at the incubator's timings.

import ./rig { Entry, Rig, busy, idle, only_at }
import ../chip { Chip }
import ../incubator { window }
import ../watchdog { Policy }

const thermostat = Entry { name: "thermostat", role: :essential }
const turner = Entry { name: "turner" }

fn new_rig(policy: Policy = Policy {}) -> Rig { Rig.on(Chip(window), [thermostat, turner], policy) }

// Each time, the thermostat does nothing until the reset, and the machine boots again.
fn Rig.lose_thermostat(edit self, times: Int) {
  for _ in 0..times { _ = @run_out(idle, busy) }
}

// The poll at tick 72,000 ends safe mode, and no earlier one does.
fn Rig.leave_safe_mode(edit self) {
  @run(71_999, busy, busy)
  expect @supervisor.mode() == :safe
  @run(72_000, busy, busy)
  expect @supervisor.mode() == :normal
}

test "a main loop that stops between tasks blames those that were awaited, or nobody" {
  last_poll = each(100, 105)
  var rig = new_rig()
  rig.run(last_poll, busy, busy)
  rig.freeze()
  expect rig.now() == 161

  rig.reboot()
  expect rig.supervisor.failures == 1 and rig.running() == []
  expect rig.missing() == if last_poll == 100 { ["thermostat", "turner"] } else { [] }
}

test "resets before the supervisor boots are counted as one with the failure before them" {
  var rig = new_rig()
  rig.run(1000, idle, busy)
  for _ in 0..5 {
    rig.restart()
    rig.freeze()
  }

  rig.reboot()
  expect rig.supervisor.failures == 1 and rig.supervisor.mode() == :normal
  expect rig.missing() == ["thermostat"]
}

test "new firmware inherits the blame by position, and a higher strike limit ends safe mode" {
  var rig = new_rig()
  rig.lose_thermostat(3)
  expect rig.supervisor.mode() == :safe

  rig = Rig.on(rig.board.chip, [turner, thermostat])
  expect rig.supervisor.mode() == :safe and rig.missing() == ["turner"]

  rig = Rig.on(rig.board.chip, [thermostat, turner], Policy { strike_limit: 5 })
  expect rig.supervisor.mode() == :normal and rig.supervisor.failures == 3
  expect rig.missing() == ["thermostat"]

  rig.lose_thermostat(1)
  expect rig.supervisor.mode() == :normal
  rig.lose_thermostat(1)
  expect rig.supervisor.mode() == :safe
}

test "the least and the greatest strike limits bring safe mode, which ends one strike short" {
  strike_limit = each(1, 15)
  var rig = new_rig(Policy { strike_limit })
  rig.lose_thermostat(strike_limit - 1)
  expect rig.supervisor.mode() == :normal
  rig.lose_thermostat(1)
  rig.leave_safe_mode()
  expect rig.supervisor.strikes == strike_limit - 1
}

test "a power cut starts the healthy hour again" {
  var rig = new_rig()
  rig.lose_thermostat(3)
  rig.run(71_999, busy, busy)
  rig.reboot()
  rig.leave_safe_mode()
}

test "a power cut starts a deadline again, and forgets that the task was late" {
  var rig = Rig(100)
  rig.run(150, busy, idle)
  rig.reboot()
  expect rig.supervisor.failures == 0 and rig.missing() == []
  expect rig.run_out(busy, idle).1 == 161
}

test "a turner that works once after each boot and then jams is forgiven each time" {
  var rig = Rig(78_000, work_limit: 600)
  for failures in 1..=4 {
    (_, reset) = rig.run_out(busy, now => if now == 0 or now == 72_000 {
      :begin
    } else {
      only_at(now, 400, :check_in)
    })

    expect reset == 72_661 and rig.supervisor.failures == failures
    expect rig.supervisor.strikes == 1 and rig.supervisor.mode() == :normal
    expect rig.missing() == ["turner"] and rig.running() == ["turner"]
  }
}
