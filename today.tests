import ./element { Symptom }
import ./erratic { erratic_changes, erratic_readings, erratic_shifts }
import ./fixtures {
  at, day, family_heater, feed, first_day, hour, reports, restart, start, steady, supplied,
  symptoms, told, watch,
}
import ./heater { Heater }
import ./inspection { Report }
import ./reading { Reading }
import ./stall { Alert }
import ./tankwatch { Tank, Update }

// ---- Telling an offset ----

test "an offset of over 14 hours is refused, and changes nothing" {
  var tank = Tank.new(family_heater)
  _ = feed(edit tank, steady(at(0), hour).first_items(each(0, 13)))
  before = tank.save()
  offset = each(50_401, -50_401, Int.max_value(), Int.min_value())
  expect tank.set_utc_offset(offset) fails :utc_offset_seconds
  expect tank.save() == before
}

test "an offset that's told before the first reading is as good as the heater's own" {
  offset = each(50_400, -50_400)
  var tank = Tank.new(family_heater)
  var made = Tank.new(Heater { ..family_heater, utc_offset_seconds: offset })
  tank.set_utc_offset(offset)
  readings = steady(at(0, watts: 600), 3 * day)
  expect feed(edit tank, readings) == feed(edit made, readings)
}

test "a stall carries on through a change of offset, and its times stay in UTC" {
  var tank = Tank.new(family_heater)
  tank.set_conditions(supplied(true))
  readings = steady(at(0), 6300) + steady(at(6600, bottom: 20_000), 1200)
  expect feed(edit tank, readings, offsets: [(2 * hour, 3600)]).all(update => update.alert is none)
  expect tank.push(at(8100, bottom: 20_000)).alert
    == Alert { since: start + 6300, shower_liters: 133 }
}

test "no offset changes a draw, a quiet hour or an alert" (seed: u32) {
  readings = erratic_readings(seed, 14)
  changes = erratic_changes(seed, readings)
  shifts = erratic_shifts(Int(seed) + 1, readings)
  var fixed = Tank.new(family_heater), shifted = Tank.new(family_heater)
  for reading in readings {
    if changes.get(reading.time) is some(change) {
      fixed.set_conditions(change)
      shifted.set_conditions(change)
    }

    if shifts.get(reading.time) is some(offset) { shifted.set_utc_offset(offset) }
    expect Update { ..shifted.push(reading), report: none }
      == Update { ..fixed.push(reading), report: none }
  }
}

test "telling a tank its offset again, or restoring it, changes no answer" (seed: u32) {
  readings = erratic_readings(seed, 4)
  shifts = erratic_shifts(Int(seed) + 1, readings)
  var once = Tank.new(family_heater), again = Tank.new(family_heater), offset = 0
  for reading in readings {
    again.set_utc_offset(offset)
    if shifts.get(reading.time) is some(shift) {
      offset = shift
      once.set_utc_offset(offset)
      again.set_utc_offset(offset)
      restart(edit again)
    }

    expect again.push(reading) == once.push(reading)
  }
}

// ---- When a day ends ----

test "days end at local midnight" {
  var tank = Tank.new(Heater { ..family_heater, utc_offset_seconds: -5 * hour })
  expect feed(edit tank, [at(-60), at(0), at(5 * hour - 1)]).is_empty()
  expect tank.push(at(5 * hour)).report?.account.day == first_day - 1
}

// Each report's date, counted from 1, the seconds after `start` at which it came, its observed
// seconds and its reheating.
fn days_reported(
  edit tank: Tank,
  readings: [Reading],
  offsets: [(Int, Int)],
) -> List<(Int, Int, Int, Int)> {
  var days = List<(Int, Int, Int, Int)>()
  for reading in readings {
    for Report { account, .. } in reports(feed(edit tank, [reading], offsets: offsets)) {
      date = account.day - first_day + 1
      days.push((date, reading.time - start, account.observed_seconds, account.reheating_wh))
    }
  }

  days
}

fn days_at_48_watts(seconds: Int, offsets: [(Int, Int)]) -> List<(Int, Int, Int, Int)> {
  var tank = Tank.new(family_heater)
  days_reported(edit tank, steady(at(0, watts: 48), seconds), offsets)
}

test "spring has a day of 23 hours" {
  expect days_at_48_watts(3 * day, [(26 * hour, 3600)])
    == [(1, day, 86_400, 1152), (2, 47 * hour, 82_800, 1104), (3, 71 * hour, 86_400, 1152)]
}

test "autumn has a day of 25 hours, which can all be held off" {
  var tank = Tank.new(family_heater)
  tank.set_conditions(supplied(false))
  days = reports(feed(edit tank, steady(at(0), 49 * hour), offsets: [(26 * hour, -3600)]))
  expect days.map(report => report.account.held_off_seconds) == [86_400, 90_000]
}

test "a reset of the clock keeps the offset" {
  var tank = Tank.new(family_heater)
  readings = steady(at(0, watts: 48), 25 * hour)
  expect days_reported(edit tank, readings[..145], [(2 * hour, -3600)]) == []
  tank.reset_clock()
  expect days_reported(edit tank, readings[145..], []) == [(1, 25 * hour, 46_500, 620)]
}

test "an offset can be told in a gap" {
  var tank = Tank.new(family_heater)
  readings = steady(at(0, watts: 48), 25 * hour) + steady(at(28 * hour, watts: 48), 20 * hour)
  expect days_reported(edit tank, readings, [(25 * hour, 1800)])[1..]
    == [(2, 47 * hour + 1800, 73_800, 984)]
}

test "a clock that goes back over midnight doesn't report a date again" {
  expect days_at_48_watts(3 * day, [(day + each(0, 1800), -3600)])
    == [(1, day, 86_400, 1152), (2, 49 * hour, 90_000, 1200)]
}

test "a clock that goes forward to midnight or over it ends the day at the last reading" {
  expect days_at_48_watts(2 * day, [(23 * hour, 3600)])
    == [(1, 23 * hour + 300, 82_800, 1104), (2, 47 * hour, 86_400, 1152)]
  expect days_at_48_watts(2 * day, [(23 * hour + 1800, 3600)])
    == [(1, 23 * hour + 2100, 84_600, 1128), (2, 47 * hour, 84_600, 1128)]
}

test "of several offsets between two readings, only the last counts" {
  time = each(23 * hour + 1800, day + 1800)
  expect days_at_48_watts(3 * day, [(time, 50_400), (time, -50_400), (time, 0)])
    == days_at_48_watts(3 * day, [])
}

test "a day can have 52 hours" {
  expect days_at_48_watts(3 * day, [(0, 50_400), (12 * hour, -50_400)])
    == [(1, 10 * hour, 36_000, 480), (2, 62 * hour, 187_200, 2496)]
}

// By the second offset it's two minutes to midnight on the next date, which gets no reading.
test "a date that's skipped has no report, and no energy is lost" {
  expect days_at_48_watts(3 * day, [(0, -50_400), (36 * hour, 43_080)])
    == [(1, 36 * hour + 300, 129_600, 1728), (3, 60 * hour + 300, 86_520, 1153)]
}

// The symptoms of two days at 45 degrees, the first of which a new offset ends at 23:30. Only the
// next reading has this setting and power.
fn symptoms_after_jump(setting: Int, watts: Int) -> List<Symptom> {
  var tank = Tank.new(family_heater)
  _ = feed(edit tank, steady(at(0, 45_000, 45_000), day - 1800))
  tank.set_utc_offset(3600)
  tank.set_conditions(told(setting))
  var updates = feed(edit tank, [at(day - 1500, 45_000, 45_000, watts)])
  tank.set_conditions(told())
  updates += feed(edit tank, steady(at(day - 1200, 45_000, 45_000), day))
  symptoms(reports(updates))
}

// A reading is no evidence about a day that had ended before its time began.
test symptoms_after_jump {
  60_000, 0    => [:no_heat, :no_heat]
  50_000, 0    => [:no_heat, :unclear]
  60_000, 3000 => [:no_heat, :working]
}

// ---- A day's length, which shows in a trickle's outflow ----

test "a day of 25 hours has the same outflow, and counts toward a warning" {
  var tank = Tank.new(family_heater)
  readings = steady(at(0, watts: 600), 73 * hour - 300)
  var days = reports(feed(edit tank, readings[..583], offsets: [(26 * hour, -3600)]))

  // It's now 0:30 on the third day, and the second has half an hour to go.
  if each(false, true) { restart(edit tank) }

  expect reports(feed(edit tank, readings[583..588])) == []
  days += reports(feed(edit tank, [readings[588]]))
  account = days[1].account
  expect (account.observed_seconds, account.reheating_wh, account.loss_wh) == (90_000, 15_000, 1511)
  expect reports(feed(edit tank, readings[589..])) == []
  days += reports(feed(edit tank, [at(73 * hour, watts: 600)]))
  expect days.map(report => report.trickle_evidence.outflow_watts) == [540, 540, 540]
  expect days.map(report => report.trickle.warning) == [:no_warning, :no_warning, :raised]
}

// The outflows of a heater that draws 600 W, and has no readings between two times.
fn outflows_shifted(offsets: [(Int, Int)], gap_from: Int, gap_to: Int) -> List<Int?> {
  readings = steady(at(0, watts: 600), gap_from) + steady(at(gap_to, watts: 600), 4 * day)
  days = reports(watch(readings, offsets: offsets))
  days[..3].map(report => report.trickle_evidence.outflow_watts)
}

test "the whole day's outflow goes by its real length" {
  (told_at, offset) = each(
    (26 * hour, 3600),
    (26 * hour, 4 * hour),
    (26 * hour, -14 * hour),
    (day - 1800, 3600),
    (day + 1800, -3600),
  )

  expect outflows_shifted([(told_at, offset)], 0, 300) == [540, 540, 540]
}

test "the days on either side of a date that's skipped have their true outflows" {
  offsets = [(0, -50_400), (36 * hour, 43_080)]
  days = reports(watch(steady(at(0, watts: 3000), 3 * day), offsets: offsets))
  expect days.map(report => (report.account.day - first_day + 1, report.account.observed_seconds))
    == [(1, 129_600), (3, 86_520)]
  expect days.map(report => report.trickle_evidence.outflow_watts) == [2940, 2940]
}

test "a short day still needs 20 hours of readings, and its gaps are part of its length" {
  // That's 600 W for 20 hours of 23.
  expect outflows_shifted([(26 * hour, 3600)], 26 * hour, 29 * hour) == [540, 521 - 60, 540]
  expect outflows_shifted([(26 * hour, 3600)], 26 * hour, 29 * hour + 1) == [540, none, 540]
  expect outflows_shifted([(26 * hour, 4 * hour + 1)], 0, 300) == [540, none, 540]
}

test "a day that begins in a gap begins at midnight, but not before its offset applied" {
  // The first day has 22 hours of 23, and the second 23 of 24.
  expect outflows_shifted([(22 * hour, 3600)], 22 * hour, day) == [573 - 60, 575 - 60, 540]

  // The first day ends at 23:30, and the second has 23 hours of 23 and a half.
  expect outflows_shifted([(day - 1800, 3600)], day - 1800, day) == [540, 587 - 60, 540]
}

test "a day that a new offset ends as it begins says nothing" {
  var tank = Tank.new(family_heater)
  readings = steady(at(14 * hour, watts: 600), 300)
  tank.set_utc_offset(-14 * hour)
  days = reports(feed(edit tank, readings, offsets: [(14 * hour, 14 * hour)]))
  expect days.map(report => (report.account.observed_seconds, report.trickle.finding))
    == [(0, :unknown)]
}
