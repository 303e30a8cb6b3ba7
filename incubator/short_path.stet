// A quicker way through the ticks on which the firmware has nothing to do. It's only for speed, and
// laws/hatch.stet proves that it changes nothing.

part of incubator

// Most ticks are *quiet*: any job that's due has already checked in during this round and has
// nothing new to do, so the supervisor, the record and the heater would all stay as they are. This
// is a run of such ticks. Its times are readings of the chip's timer.
type Quiet {
  until: Ticks where it <= window.closes = 0,
  // The display is the exception, since it always has a new temperature to show.
  next_display: Ticks = 0,
  trend: Trend = Trend {},
}

// For each tick of the cycle, how many ticks lie between it and each job's next run.
const gaps = all_gaps()

fn all_gaps() -> [[u8; job_count]; cycle] {
  var all = [[u8(0); job_count]; cycle]
  for phase in 0..cycle {
    for job in Job.all {
      all[phase][Int(job)] = u8(job.period - 1 - phase % job.period)
    }
  }

  all
}

// The quiet ticks that come next, if no job has hung.
inline fn Incubator.quiet_ahead(self) -> Quiet {
  proved require @supervisor.running.is_empty()

  claim result.trend == heat.trend_at(@temperature, @volatile.is_heater_on)
  claim if @chip.elapsed < result.until {
    result.is_sound(@now, @chip.elapsed, @supervisor, @temperature, @volatile.is_heater_on)
  }

  gap = gaps[@now % cycle]
  waiting = @supervisor.waiting
  trend = heat.trend_at(@temperature, @volatile.is_heater_on)

  // The turner runs so seldom that it always gets a full tick.
  var ticks = gap[Int(Job.turner)]
  if waiting.has(task_of(:display)) { ticks = min(ticks, gap[Int(Job.display)]) }
  spec horizon = ticks
  if waiting.has(task_of(:thermostat))
      or trend.may_switch(@temperature, @volatile.is_heater_on, ticks) {
    ticks = min(ticks, gap[Int(Job.thermostat)])
  }

  // The poll's next feed ends the run, and so would a reset.
  until = min(@chip.elapsed + ticks, if waiting.is_empty() { window.opens } else { window.closes })
  proof if @chip.elapsed < until {
    heat.fewer_ticks_switch_less(
      @temperature,
      @volatile.is_heater_on,
      horizon,
      u8(until - @chip.elapsed),
    )
  }

  is_display_on = @supervisor.active().has(task_of(:display))
  next_display = if is_display_on { @chip.elapsed + gap[Int(Job.display)] } else { until }
  Quiet { until, next_display, trend }
}

// Does all that a full tick would, on one that's quiet.
inline fn Incubator.quiet_tick(edit self) {
  proved require @chip.elapsed < @quiet.until

  proof gap_counts_down(:thermostat, @now)
  proof gap_counts_down(:turner, @now)
  proof gap_counts_down(:display, @now)
  @now += 1
  if @chip.elapsed == @quiet.next_display {
    @displayed = @temperature
    @quiet.next_display = @chip.elapsed + u32(Job.display.period)
  }

  next = @temperature + @quiet.trend.change
  if @quiet.trend.covers(next) {
    @temperature = next
  } else {
    @temperature = heat.after_tick(@temperature, @volatile.is_heater_on)
    @quiet.trend = heat.trend_at(@temperature, @volatile.is_heater_on)
  }

  @chip.tick_in_time()
}
