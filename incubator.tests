const minute = 60 * second

// Runs for a while, and returns how many resets there were.
fn Incubator.run(edit self, ticks: Int, fault: Fault? = none) -> Int {
  var resets = 0
  for _ in 0..ticks {
    if @tick(fault) { resets += 1 }
    expect @temperature <= 37_800_000
  }

  resets
}

// It's up to temperature, and its heater has just come on.
fn warm_incubator() -> Incubator {
  var incubator = Incubator()
  while incubator.temperature < 37_500_000 or incubator.is_heater_on() { _ = incubator.tick() }
  while not incubator.is_heater_on() { _ = incubator.tick() }
  incubator
}

test "healthy firmware holds the temperature, turns the eggs hourly and is never reset" {
  var incubator = warm_incubator()
  for _ in 0..2 * hour {
    expect not incubator.tick()
    expect 37_390_000 <= incubator.temperature <= 37_610_000
  }

  expect incubator.turns == 2
  expect (incubator.displayed - incubator.temperature).abs() < 10_000
}

test "any job that hangs with the heater on is named within six seconds, and the heater goes off" {
  var incubator = warm_incubator()
  job = each(Job.all)
  fault: Fault = each(:stall(job), :freeze(job))
  while not incubator.supervisor.running.has(task_of(job)) { _ = incubator.tick(fault) }

  hung_at = incubator.now
  while not incubator.tick() {}

  expect incubator.now - hung_at <= 6 * second and not incubator.is_heater_on()
  supervisor = incubator.supervisor
  expect supervisor.failures == 1
  expect supervisor.roster.names_of(supervisor.blame.running) == [job.name]
  expect supervisor.roster.names_of(supervisor.blame.missing).has(job.name)
}

test "a broken turner brings safe mode, which only holds the temperature until it's mended" {
  var incubator = warm_incubator()
  expect incubator.run(minute, :freeze(:turner)) == 3
  expect incubator.supervisor.mode() == :safe

  displayed = incubator.displayed
  for _ in 0..58 * minute {
    expect not incubator.tick(:freeze(:turner))
    expect 37_390_000 <= incubator.temperature <= 37_610_000
  }

  expect incubator.turns == 0 and incubator.displayed == displayed

  // The turner gets one try an hour.
  expect incubator.run(2 * minute, :freeze(:turner)) == 1
  expect incubator.supervisor.mode() == :safe
  expect incubator.run(hour + minute) == 0
  expect incubator.supervisor.mode() == :normal and incubator.turns == 1
}

test "a display that's broken for a day costs most of the turns if it freezes, and not if it stalls" {
  (fault, turns) = each((Fault.freeze(:display), 3), (Fault.stall(:display), 23))
  var incubator = Incubator()
  expect incubator.run(hour) == 0
  before = incubator.turns
  expect incubator.run(day, fault) == 26 and incubator.turns - before == turns
}

test "a thermostat that always hangs leaves the heater off" {
  var incubator = warm_incubator()
  expect incubator.run(minute, :freeze(:thermostat)) > 15
  expect not incubator.is_heater_on() and incubator.supervisor.mode() == :safe
}

test "whatever hangs, the eggs don't overheat and each reset is counted" (spells: [(u8, Fault?)]) {
  var incubator = warm_incubator(), resets = 0
  for (ticks, fault) in spells { resets += incubator.run(ticks, fault) }
  expect incubator.supervisor.failures == resets
}
