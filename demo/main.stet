// A three-week hatch of 36 million ticks, in which a few things go wrong.

import ../heat { Temperature }
import ../incubator { Fault, Incubator, day, hour, second }

fn fault_at(now: Int) -> Fault? {
  if 3 * day <= now < 3 * day + second {
    :stall(:display)
  } else if 8 * day <= now < 8 * day + second {
    :freeze(:thermostat)
  } else if 14 * day <= now < 14 * day + 2 * hour + hour / 2 {
    :freeze(:turner)
  } else {
    none
  }
}

fn degrees(temperature: Temperature) -> Text { "{(F64(temperature) / 1e6).to_fixed(2)} °C" }

fn log(incubator: Incubator, event: Str) {
  seconds = incubator.now % day / second
  clock = [seconds / 3600, seconds / 60 % 60, seconds % 60].map(part => part.zero_pad(2)).join(":")
  Console.print(
    "day {(incubator.now / day).zero_pad(2)} {clock}  {degrees(incubator.temperature)}  {event}"
  )
}

fn log_reset(incubator: Incubator) {
  supervisor = incubator.supervisor
  missing = supervisor.roster.names_of(supervisor.blame.missing).join(", ")
  running = supervisor.roster.names_of(supervisor.blame.running).join(", ")
  log(incubator, "reset {supervisor.failures}, hung in {running} (missing: {missing})")
}

fn main() {
  var incubator = Incubator()
  while incubator.temperature < 37_500_000 { _ = incubator.tick() }
  log(incubator, "up to temperature")

  var lowest = incubator.temperature, highest = incubator.temperature
  while incubator.now < 21 * day {
    mode = incubator.supervisor.mode()
    if incubator.tick(fault_at(incubator.now)) { log_reset(incubator) }
    if incubator.supervisor.mode() != mode {
      log(incubator, "{incubator.supervisor.mode().name} mode")
    }

    lowest = min(lowest, incubator.temperature)
    highest = max(highest, incubator.temperature)
  }

  log(incubator, "hatched after {incubator.now.with_commas()} ticks and {incubator.turns} turns")
  Console.print("The eggs stayed between {degrees(lowest)} and {degrees(highest)}.")
}
