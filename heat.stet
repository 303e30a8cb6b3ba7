// The incubator's heat model and its thermostat's rule. A tick is 50 ms.

pub module

must not panic

// In millionths of a degree Celsius, since one tick changes it by so little.
pub type Temperature = Int where room <= it <= ceiling

pub const room = 22_000_000
pub const heat_below = 37_400_000
pub const rest_from = 37_600_000
pub const lethal = 40_500_000

// What the heater adds in a tick.
pub const heater_gain = 1_600

// The box loses heat in proportion to its lead over the room, with a time constant of 20 minutes.
const time_constant = 24_000

// Where the loss equals the heater's gain, which is 60.4 °C.
const ceiling = room + heater_gain * time_constant

pub fn after_tick(temperature: Temperature, is_heater_on: Bool) -> Temperature {
  gain = if is_heater_on { heater_gain } else { 0 }
  temperature + gain - (temperature - room) / time_constant
}

pub fn should_heat(temperature: Temperature, is_heater_on: Bool) -> Bool {
  temperature < if is_heater_on { rest_from } else { heat_below }
}
