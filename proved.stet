// The rules that are about a tank's whole history, proved for any readings at all.

import ./heater { Heater }
import ./inspection { Fault }
import ./reading { Reading, Span }
import ./tankwatch { Tank }

// Returns the draws and the quiet hours of a new tank's readings.
pub fn draws_and_quiet_hours(heater: Heater, readings: [Reading]) -> (List<Span>, List<Span>) {
  // No period that trains the cooling rate overlaps a draw, even one that's reported later.
  claim if succeeds { are_apart(result.0, result.1) }

  var tank = Tank.new(heater), draws = List<Span>(), hours = List<Span>()
  for reading in readings {
    invariant every draw in draws { draw.end <= tank.reported_until() }
    invariant every hour in hours { hour.end <= tank.reported_until() }

    update = tank.push(reading) catch _ { continue }
    if update.draw is some(draw) { draws.push(draw) }
    if update.quiet is some(hour) { hours.push(hour) }
  }

  (draws, hours)
}

spec fn are_apart(draws: [Span], hours: [Span]) -> Bool {
  every draw in draws {
    every hour in hours { draw.end <= hour.start or hour.end <= draw.start }
  }
}

// Says whether a new tank's readings bring a warning of a fault, and gives the dates that were
// suspect of it.
pub fn warning_and_suspect_days(
  heater: Heater,
  readings: [Reading],
  fault: Fault,
) -> (Bool, List<Int>) {
  // A warning takes three different dates, which is more than any 24 hours can touch.
  claim if succeeds and result.0 { result.1.size >= 3 }
  claim if succeeds { is_rising(result.1) }

  var tank = Tank.new(heater), has_warned = false, days = List<Int>()
  for reading in readings {
    invariant tank.suspect_days(fault) <= days.size and if has_warned { days.size >= 3 }
    invariant every day in days { tank.day() is some(today) and day < today }

    update = tank.push(reading) catch _ { continue }
    if update.warns_of(fault) { has_warned = true }
    if update.report is some(report) and update.suspects(fault) { days.push(report.account.day) }
  }

  (has_warned, days)
}

spec fn is_rising(days: [Int]) -> Bool {
  every i in 1..days.size { days[i - 1] < days[i] }
}
