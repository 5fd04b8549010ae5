// Random readings, conditions and offsets for the tests, which a seed repeats.

import random

import ./conditions { Conditions, supply_off, supply_on, supply_unknown }
import ./fixtures { at, day, start }
import ./reading { Reading }

// Spells of standing, heating, draws, slower falls and silence, in any order. Their lengths and
// slopes are often right on a rule's limit.
pub fn erratic_readings(seed: Int, days: Int) -> List<Reading> {
  var rng = random.new(seed), now = at(rng.below(day)), readings: List<Reading> = [now]
  while now.time < start + days * day {
    seconds = [1, 7, 60, 60, 299, 300, 300, 600, 900, 901, 960, 1 + rng.below(960)][rng.below(12)]

    // The watts, the change at the top and the bottom in an hour, and the most readings.
    (watts, top, bottom, count) = match rng.below(10) {
      0..=2 => ([0, 59][rng.below(2)], -rng.below(400), -rng.below(400), 120)
      3..=5 => ([60, 3000][rng.below(2)], 60_000 - now.top, 60_000 - now.bottom, 12)
      6 => (rng.below(2) * 3000, -rng.below(9000), -rng.below(200_000), 4)
      7 => (0, 0, -[7200, 10_800, 19_200][rng.below(3)], 12)
      else => (3000, 0, -rng.below(2000), 0)
    }

    if count == 0 {
      silence = [961, 1800, 961 + rng.below([3600, 3600, 2 * day][rng.below(3)])][rng.below(3)]
      now = Reading { ..now, time: now.time + silence, watts, bottom: max(now.bottom + bottom, 0) }
      readings.push(now)
      continue
    }

    for _ in 0..=rng.below(count) {
      now = Reading {
        time: now.time + seconds,
        watts,
        top: (now.top + top * seconds / 3600).clamp(0, 99_000),
        bottom: (now.bottom + bottom * seconds / 3600).clamp(0, 99_000),
      }

      readings.push(now)
    }
  }

  readings
}

// Any conditions at all, before about one reading in twenty.
pub fn erratic_changes(seed: Int, readings: [Reading]) -> Map<Int, Conditions> {
  var rng = random.new(seed), changes = Map<Int, Conditions>()
  for reading in readings {
    if rng.below(20) > 0 { continue }
    changes[reading.time] = Conditions {
      thermostat: [39_999, 40_000, 95_000, 5000 + rng.below(90_001)][rng.below(4)],
      room: rng.below(60_001) - 20_000,
      supply: [supply_on, supply_on, supply_off, supply_unknown][rng.below(4)],
    }
  }

  changes
}

// Offsets before about one reading in fifty. Some put the last reading at midnight, or just by it.
pub fn erratic_shifts(seed: Int, readings: [Reading]) -> Map<Int, Int> {
  var rng = random.new(seed), shifts = Map<Int, Int>()
  for i, reading in readings {
    if rng.below(50) > 0 { continue }
    to_midnight = day / 2 - (readings[max(i - 1, 0)].time + day / 2) % day
    shifts[reading.time] = match rng.below(3) {
      0 => [-50_400, -3600, 0, 3600, 50_400][rng.below(5)]
      1 => to_midnight + rng.below(3) - 1
      else => rng.below(100_801) - 50_400
    }
  }

  shifts
}
