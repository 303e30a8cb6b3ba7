// Times three-week hatches, as a program that imports the package would run them.
//
//     bench chip 10       ten hatches of firmware with 16 tasks, on the simulated chip
//     bench incubator 10  ten hatches of the simulated incubator

import watchdog { Supervisor }
import watchdog/board { Board, Window }
import watchdog/chip { Chip }
import watchdog/incubator { Fault, Incubator, Job, day, hour, second }
import watchdog/roster { Roster, Task }

const hatch_ticks = 21 * day

// Something hangs for a few seconds at each noon, and for three hours on the tenth day.
fn is_long_fault(now: Int) -> Bool { 10 * day <= now < 10 * day + 3 * hour }
fn is_daily_fault(now: Int) -> Bool { 12 * hour <= now % day < 12 * hour + 2 * second }

// The first eight tasks run on every tick, and the first two are essential.
const periods = [1, 1, 1, 1, 1, 1, 1, 1, 2, 3, 5, 8, 13, 20, 30, 40]

fn faulty_task(now: Int) -> Int? {
  if is_long_fault(now) { 11 } else if is_daily_fault(now) { now / day % 16 } else { none }
}

fn chip_hatch() -> Text {
  var chip = Chip(Window { opens: 20, closes: 60 }), roster = Roster(), tasks = List<Task>()
  for number in 0..periods.size {
    tasks.push(roster.register("task {number}", if number < 2 { :essential } else { :optional }))
  }

  var supervisor = with Board = edit chip { Supervisor.boot(roster) }
  var due = [0; 16], hung: Int? = none, work = 0, safe_boots = 0, blamed = 0
  for now in 0..hatch_ticks {
    faulty = faulty_task(now)
    with Board = edit chip {
      for number, task in tasks {
        if now < due[number] { continue }
        due[number] = now + periods[number]
        if hung == number or not supervisor.begin(task) { continue }
        if faulty == number {
          hung = number
          continue
        }

        work += 1
        supervisor.check_in(task)
      }

      supervisor.poll()
    }

    chip.tick()
    if not chip.is_running {
      chip.restart()
      hung = none
      supervisor = with Board = edit chip { Supervisor.boot(roster) }
      safe_boots += Int(supervisor.mode() == :safe)
      blamed += supervisor.blame.missing.bits
    }
  }

  "{work} jobs, {supervisor.failures} failures, {safe_boots} safe boots, {blamed}, {chip.memory}"
}

fn incubator_fault(now: Int) -> Fault? {
  if is_long_fault(now) {
    :freeze(:turner)
  } else if is_daily_fault(now) {
    :stall(Job.all[now / day % 3])
  } else {
    none
  }
}

fn incubator_hatch() -> Text {
  var incubator = Incubator(), resets = 0, highest = 0
  for now in 0..hatch_ticks {
    resets += Int(incubator.tick(incubator_fault(now)))
    highest = max(highest, incubator.temperature)
  }

  "{resets} resets, {incubator.turns} turns, {incubator.temperature} of at most {highest}, "
    + "{incubator.chip.memory}"
}

fn main() -> u8 {
  [load, count] = Env.args() else {
    Log.line("usage: bench chip|incubator HATCHES")
    return 2
  }

  for _ in 0..(count.to_int() else panic("HATCHES is a number")) {
    Console.print(if load == "chip" { chip_hatch() } else { incubator_hatch() })
  }

  0
}
