// The claims would hold of gateways that noted nothing down, so these check that they don't.

import ./fixtures { day, family_heater, first_day, supplied }
import ./simulator { Simulator }

fn with_restarts(readings: [Reading]) -> List<Call> {
  readings.flat_map(reading => [Call.push(reading), :restart])
}

// Two days, and then four more after the clock has been set back to the start.
fn six_days(home: Simulator) -> List<Call> {
  var before = copy home, after = copy home
  with_restarts(before.run(2 * day)) + [:reset_clock] + with_restarts(after.run(4 * day))
}

test "the gateways note down what came after the last reset" {
  calls = six_days(Simulator { seconds_per_reading: 300 })
  (draws, hours) = draws_and_quiet_hours(family_heater.validated(), calls)
  expect draws.size == 12 and hours.size >= 4 * 8
  expect readings_and_quiet_hours(family_heater.validated(), calls).1 == hours
  (taken, accounts) = readings_and_accounts(family_heater.validated(), calls)
  expect taken.size == 4 * 288 and accounts.size == 5
}

test "a warning is counted across restarts, and a reset begins the count again" {
  calls = six_days(Simulator { seconds_per_reading: 300, element_watts: 0.0 })
  (has_warned, days) = warning_and_suspect_days(family_heater.validated(), calls, :dead_element)
  expect has_warned and days.map(date => date - first_day) == [0, 1, 2, 3]
}

test "the conditions outlast restarts and a reset, and the alert is noted down" {
  dead = Simulator { seconds_per_reading: 300, element_watts: 0.0 }
  calls = [Call.set_conditions(supplied(true))] + six_days(dead)
  taken = readings_and_alerts(family_heater.validated(), calls)
  expect taken.size == 4 * 288 and taken.count(entry => entry.raised_since is not none) == 1
  expect taken.last()?.alert_stood == true
}

test "the gateways pass offsets on" {
  var home = Simulator { seconds_per_reading: 300 }
  before = with_restarts(home.run(26 * 3600))
  calls = before + [:set_utc_offset(3600)] + with_restarts(home.run(day))
  (_, accounts) = readings_and_accounts(family_heater.validated(), calls)
  expect accounts[1].observed_seconds == 23 * 3600
  expect not offsets_change_events(family_heater.validated(), calls)
}
