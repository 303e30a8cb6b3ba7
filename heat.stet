// The incubator's heat model and its thermostat's rule. A tick is 50 ms.

pub module

must not panic

// In millionths of a degree Celsius, since one tick changes it by so little.
pub type Temperature = Int where room <= it <= ceiling

pub const room = 22_000_000
pub const heat_below = 37_400_000
pub const rest_from = 37_600_000
pub const lethal = 40_500_000

// What the heater adds in a tick.
pub const heater_gain = 1_600

// The box loses heat in proportion to its lead over the room, with a time constant of 20 minutes.
const time_constant = 24_000

// Where the loss equals the heater's gain, which is 60.4 °C.
const ceiling = room + heater_gain * time_constant

pub fn after_tick(temperature: Temperature, is_heater_on: Bool) -> Temperature {
  gain = if is_heater_on { heater_gain } else { 0 }
  temperature + gain - (temperature - room) / time_constant
}

type Change = Int where -heater_gain <= it <= heater_gain

// The loss is rounded down, so a tick makes the same change to every temperature from low to high.
// That lasts for about thirty ticks, which need no division.
internal data Trend { change: Change = 0, low: Temperature = room, high: Temperature = room }

internal fn trend_at(temperature: Temperature, is_heater_on: Bool) -> Trend {
  claim temperature + result.change == after_tick(temperature, is_heater_on)

  gain = if is_heater_on { heater_gain } else { 0 }
  loss = (temperature - room) / time_constant
  low = room + loss * time_constant
  Trend { change: gain - loss, low, high: min(low + time_constant - 1, ceiling) }
}

internal fn Trend.covers(self, temperature: Int) -> Bool { @low <= temperature <= @high }

// Whether the thermostat might switch the heater within this many ticks. A trend only ever slows
// down, so the temperature can't get further than it would at today's rate.
internal fn Trend.may_switch(
  self,
  temperature: Temperature,
  is_heater_on: Bool,
  ticks: u8,
) -> Bool {
  furthest = temperature + Int(ticks) * @change
  if is_heater_on { furthest >= rest_from } else { furthest < heat_below }
}

// If it can't switch the heater within some ticks, it can't within fewer.
internal proof fn fewer_ticks_switch_less(
  temperature: Temperature,
  is_heater_on: Bool,
  ticks: u8,
  fewer: u8,
) {
  require fewer <= ticks

  spec trend = trend_at(temperature, is_heater_on)

  claim if trend.may_switch(temperature, is_heater_on, fewer) {
    trend.may_switch(temperature, is_heater_on, ticks)
  }
}

pub fn should_heat(temperature: Temperature, is_heater_on: Bool) -> Bool {
  temperature < if is_heater_on { rest_from } else { heat_below }
}
