// How long a thermostat's deadline may be before a hang cooks the eggs, by README.md's figures.

import ./rig { Rig }
import ../heat { Temperature }
import ../incubator { window }
import ../support/fine_chip { Micros, micros_per_tick }

// The hottest that the box can be when a thermostat leaves the heater on, after this many ticks.
fn heated_for(ticks: Int) -> Temperature {
  var temperature: Temperature = heat.rest_from
  for _ in 0..ticks { temperature = heat.after_tick(temperature, true) }
  temperature
}

fn hundredths(temperature: Temperature) -> Int { (temperature + 5000) / 10_000 }

// The thermostat checks in on the main loop's first passes, and then stops between two pieces of
// work. Returns the ticks from its last check-in, or else from the start, to the reset.
fn ticks_to_reset(deadline: Int, passes: Int = 0, wait: Micros = micros_per_tick) -> Int {
  var rig = Rig.alone(window, deadline, work_limit: 20)
  for _ in 0..passes { rig.pass([:both], wait) }
  while rig.is_running() { rig.pass([:nothing], wait) }
  (rig.reset_micros() - max(passes - 1, 0) * wait).ceil_div(micros_per_tick)
}

// The last check-in may come at any point in a round.
fn longest_to_reset(deadline: Int, wait: Micros) -> Int {
  var longest = 0
  for passes in 1..=21 {
    longest = max(longest, ticks_to_reset(deadline, passes, wait))
  }

  longest
}

test "a deadline of 3,000 spares the eggs, and 3,600 doesn't, whatever the work limit" {
  (deadline, reset, reached) = each((3000, 3061, 4033), (3600, 3661, 4083))
  expect ticks_to_reset(deadline) == reset and hundredths(heated_for(reset)) == reached
}

test "the heater may stay on for 3,263 ticks, and no longer" {
  expect heated_for(3263) < heat.lethal <= heated_for(3264)
}

test "on whole ticks, the very longest safe deadline is 3,202" {
  deadline = each(3202, 3203)
  expect (heated_for(longest_to_reset(deadline, micros_per_tick)) < heat.lethal)
    == (deadline == 3202)
}

// With this loop, each feed loses almost a whole tick.
test "a deadline of 3,000 leaves two seconds to spare, even where feeds lose time" {
  ticks = longest_to_reset(3000, micros_per_tick - 1)
  expect ticks > 3200 and heated_for(ticks + 40) < heat.lethal
}
