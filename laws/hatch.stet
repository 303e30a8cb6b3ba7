// The laws about whole runs of the incubator.

part of proved

// Whatever hangs and when, the incubator is after every tick just as one that never takes the short
// path, and resets on the same ticks.
pub fn short_path_changes_nothing(faults: [Fault?]) -> Bool {
  claim result

  var usual = Incubator(), full = Incubator()
  for fault in faults {
    // Each tick leaves the two alike, which is all that the next one needs.
    invariant usual.is_like(full)

    if not incubator.tick_both(edit usual, edit full, fault) { return false }
  }

  true
}

// From any boot, in safe mode or not, and until a fault reaches a job that's allowed to run:
// there's no reset, and the eggs never get 0.01 °C colder than 37.4 °C, or than they were if that's
// less.
pub fn healthy_incubator_holds_its_temperature(earlier: [Fault?], later: [Fault?]) -> Bool {
  claim result

  var machine = Incubator(), has_booted = true
  for fault in earlier {
    invariant if has_booted { machine.is_healthy() }

    has_booted = machine.tick(fault)
  }

  if not has_booted { return true }
  floor = min(machine.temperature, heat.heat_below) - 10_000
  for fault in later {
    // The fault never reaches a job that runs, so the health from the boot lasts.
    invariant machine.is_healthy()

    // The box loses less than 700 in a tick, and the thermostat looks at every tenth.
    invariant machine.temperature
      >= floor + if machine.is_heater_on() { 0 } else { 700 * (9 - machine.now % 10) }

    if machine.is_exposed_to(fault) { break }
    if machine.tick(fault) or machine.temperature < floor { return false }
  }

  true
}
