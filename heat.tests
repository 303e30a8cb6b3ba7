test "a heater that's stuck on cooks the eggs in under three minutes" {
  var temperature: Temperature = 37_500_000, ticks = 0
  while temperature < lethal {
    temperature = after_tick(temperature, true)
    ticks += 1
  }

  expect 2 * 60 * 20 < ticks < 3 * 60 * 20
}

test "with the heater off, the box loses 63% of its lead over the room in 20 minutes" {
  var temperature: Temperature = 32_000_000
  for _ in 0..20 * 60 * 20 { temperature = after_tick(temperature, false) }
  expect temperature / 100_000 == 256
}

test should_heat {
  37_399_999, false => true
  37_400_000, false => false
  37_599_999, true  => true
  37_600_000, true  => false
}

test "a trend gives the plain change wherever it applies" (start: Temperature, is_heater_on: Bool) {
  trend = trend_at(start, is_heater_on)
  expect trend.covers(start)
  for temperature in [trend.low, start, trend.high] {
    expect temperature + trend.change == after_tick(temperature, is_heater_on)
  }
}
