// The terms and steps that compare the incubator's short path with a full tick.

part of incubator

// Why each tick that's left in the run is quiet.
spec fn Quiet.is_sound(
  self,
  now: Int,
  elapsed: Ticks,
  supervisor: Supervisor,
  temperature: Temperature,
  is_heater_on: Bool,
) -> Bool {
  left = Int(@until) - Int(elapsed)
  waiting = supervisor.waiting
  furthest = temperature + left * @trend.change
  is_thermostat_idle = not waiting.has(task_of(:thermostat))
    and if is_heater_on { furthest < heat.rest_from } else { furthest >= heat.heat_below }
  is_display_on = supervisor.active().has(task_of(:display))

  supervisor.running.is_empty()
    and (not waiting.is_empty() or @until <= window.opens)
    and (left <= gap_to(:thermostat, now) or is_thermostat_idle)
    and left <= gap_to(:turner, now)
    and (left <= gap_to(:display, now) or not waiting.has(task_of(:display)))
    and Int(@next_display)
      == if is_display_on { elapsed + gap_to(:display, now) } else { Int(@until) }
}

proof fn gap_counts_down(job: Job, now: Int) {
  require now >= 0

  claim gap_to(job, now + 1)
    == if gap_to(job, now) == 0 { job.period - 1 } else { gap_to(job, now) - 1 }
}

// Whether they're the same in everything but their plans for a quiet run.
internal spec fn Incubator.is_like(self, other: Incubator) -> Bool {
  identical(@chip, other.chip)
    and identical(@supervisor, other.supervisor)
    and @volatile == other.volatile
    and @now == other.now
    and @temperature == other.temperature
    and @displayed == other.displayed
    and @turns == other.turns
    and @turned_in_hour == other.turned_in_hour
}

// Gives one incubator its usual tick, and the other a full one. Returns true if they report the
// same.
internal fn tick_both(edit usual: Incubator, edit full: Incubator, fault: Fault?) -> Bool {
  proved require usual.is_like(full)

  claim result and usual.is_like(full)

  if usual.chip.elapsed < usual.quiet.until and fault is none {
    // A sound plan means that the other incubator's full tick will find nothing to do.
    prove full.is_idle()
    return quiet_both(edit usual, edit full)
  }

  usual.tick(fault) == full.full_tick(fault)
}

// The case in which the short path is taken. It's kept apart so that each proof is small.
fn quiet_both(edit usual: Incubator, edit full: Incubator) -> Bool {
  proved require usual.is_like(full) and usual.chip.elapsed < usual.quiet.until and full.is_idle()

  claim result and usual.is_like(full)

  usual.tick(none) == full.full_tick(none)
}

// Whether a full tick with no fault would find nothing to do but the display.
spec fn Incubator.is_idle(self) -> Bool {
  next = @now + 1
  waiting = @supervisor.waiting
  is_heater_right = heat.should_heat(@temperature, @volatile.is_heater_on) == @volatile.is_heater_on

  @supervisor.running.is_empty()
    and @chip.elapsed < if waiting.is_empty() { window.opens } else { window.closes }
    and (next % Job.thermostat.period != 0
      or (is_heater_right and not waiting.has(task_of(:thermostat))))
    and next % Job.turner.period != 0
    and (next % Job.display.period != 0 or not waiting.has(task_of(:display)))
}

// Whether just the clocks, the temperature and the display have moved on, by one tick.
spec fn Incubator.has_idled(self, before: Incubator) -> Bool {
  is_shown = @now % Job.display.period == 0 and @supervisor.active().has(task_of(:display))

  @now == before.now + 1
    and @chip.elapsed == before.chip.elapsed + 1
    and @temperature == heat.after_tick(before.temperature, before.volatile.is_heater_on)
    and @displayed == (if is_shown { before.temperature } else { before.displayed })
    and @chip.memory == before.chip.memory
    and identical(@supervisor, before.supervisor)
    and @volatile == before.volatile
    and @turns == before.turns
    and @turned_in_hour == before.turned_in_hour
}
