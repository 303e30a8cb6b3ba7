// Runs whole three-week hatches, which are too long for a test.

import ../incubator { Fault, Incubator, day, hour }

data Hatch { resets: Int = 0, lowest: Int, highest: Int = 0 }

// The fault begins after an hour's warming up, and never goes away.
fn hatch(edit incubator: Incubator, fault: Fault?) -> Hatch {
  for _ in 0..hour { _ = incubator.tick() }
  var seen = Hatch { lowest: incubator.temperature }
  for _ in hour..21 * day {
    seen.resets += Int(incubator.tick(fault))
    seen.lowest = min(seen.lowest, incubator.temperature)
    seen.highest = max(seen.highest, incubator.temperature)
  }

  seen
}

fn passes(fault: Fault?, resets: Int, turns: Int) -> Bool {
  var incubator = Incubator()
  start = Clock.monotonic()
  seen = hatch(edit incubator, fault)
  Console.print("{seen}, {incubator.turns} turns, in {Clock.monotonic() - start}")

  seen.resets == resets
    and incubator.supervisor.failures == resets
    and incubator.turns == turns
    and 37_200_000 <= seen.lowest
    and seen.highest <= 37_800_000
}

fn main() -> u8 {
  is_healthy = passes(none, resets: 0, turns: 21 * 24)

  // Three resets lead to safe mode, and then there's one for each hour's retry.
  survives = passes(:freeze(:turner), resets: 3 + 502, turns: 1)
  if is_healthy and survives { 0 } else { 1 }
}
