// The proof is about one build's `save` and `restore`, which could both change together. So these
// restore bytes that the earlier releases saved.

import codec

import ../conditions { supply_on }
import ../element { Symptom }
import ../fixtures {
  at, day, family_heater, feed, first_day, for_days, hour, reports, steady, supplied, symptoms,
  told,
}
import ../wear { Warning }
import ./pinned

fn restored(hex: [Text]) -> Tank {
  saved = codec.from_hex(hex.join("")) else panic("it's hex")
  Tank.restore(saved) else panic("it was saved intact")
}

// ---- The first and second releases ----

test "a tank that the first release saved can still be restored" {
  tank = restored(pinned.first_release_save)
  today = tank.account_so_far() else panic("it has had readings")
  expect (today.day, today.use_wh) == (first_day + 8, 2691)
  expect tank.cooling_rate() == 1490
}

test "the warnings that the first two releases saved are still standing" {
  var tank = restored(each(pinned.first_release_warnings, pinned.second_release_warnings))
  afternoon = steady(at(8 * day + 12 * hour + 300, watts: 600), 12 * hour - 300)
  [report] = reports(feed(edit tank, afternoon)) else panic("one day has ended")
  expect report.account.reheating_wh == 14_400
  expect Fault.all.all(fault => report.health(fault).warning == :standing)
  expect Fault.all.map(fault => report.health(fault).suspect_days) == [4, 5, 4]
}

// ---- The third ----

test "the third release's saves restore as just the tank that their readings make" {
  (saved, seconds) =
    each((pinned.third_release_evening, 21 * hour + 1800), (pinned.third_release_midnight, day))
  var tank = Tank.new(family_heater)
  _ = feed(edit tank, steady(at(0, 55_000, 55_000), seconds))
  expect restored(saved) == tank
}

// The day in which an old save of a tank at 55 degrees is restored, and its setting turned up to 70
// degrees.
fn symptom_when_turned_up(saved: [Text], saved_at: Int) -> Symptom {
  var tank = restored(saved)
  readings = steady(at(saved_at + 300, 55_000, 55_000), day)
  reports(feed(edit tank, readings, _ => told(70_000)))[0].element_evidence.symptom
}

test "the heater's own setting counts for just the time that an old save had observed" {
  expect symptom_when_turned_up(pinned.third_release_evening, 21 * hour + 1800) == :unclear
  expect symptom_when_turned_up(pinned.third_release_midnight, day) == :no_heat
}

test "a tank from the third release takes an offset on the day that it was saved" {
  var tank = restored(pinned.third_release_evening)
  tank.set_utc_offset(-3600)
  evening = steady(at(21 * hour + 2100, 55_000, 55_000), 4 * hour)
  expect reports(feed(edit tank, evening)).map(report => report.account.observed_seconds)
    == [90_000]
}

// ---- The fourth ----

// A cold tank five hours behind UTC, at noon on its third day. It has two suspect days and an
// alert, and was turned down to 10 degrees for the first seconds of this day.
fn turned_down_tank(seconds: Int) -> Tank {
  var tank = Tank.new(Heater { ..family_heater, utc_offset_seconds: -5 * hour })
  _ = feed(edit tank, steady(at(5 * hour, 20_000, 20_000), 2 * day + 12 * hour), time => {
    is_low = 0 < time - 5 * hour - 2 * day <= seconds
    told(if is_low { 10_000 } else { 60_000 }, supply: supply_on)
  })

  tank
}

test "the fourth release's saves restore as just the tank that their readings make" {
  (saved, seconds) =
    each((pinned.fourth_release_free, 0), (pinned.fourth_release_held_off, 12 * hour))
  expect restored(saved) == turned_down_tank(seconds)
}

test "a held-off setting that the fourth release saved doesn't excuse the day" {
  var tank = restored(pinned.fourth_release_turned_up)
  afternoon = steady(at(2 * day + 17 * hour + 300, 20_000, 20_000), 12 * hour - 300)
  expect reports(feed(edit tank, afternoon)).map(report => report.dead_element.warning) == [:raised]
}

// ---- The fifth ----

test "the day of the fifth release's save goes by whether its heater had idled" {
  (saved, warning) = each(
    (pinned.fifth_release_short_timer, Warning.no_warning),
    (pinned.fifth_release_long_timer, Warning.raised),
  )

  var tank = restored(saved)
  afternoon = steady(at(2 * day + 12 * hour + 300, bottom: 20_000), 12 * hour - 300)
  days = reports(feed(edit tank, afternoon, _ => supplied(false)))
  expect days.map(report => report.dead_element.warning) == [warning]
}

test "a count from the fifth release is taken to have no day of low power" {
  var tank = restored(pinned.fifth_release_low_power)
  readings = for_days(5, time => at(time, watts: if time % hour == 1800 { 1500 } else { 0 }))
  days = reports(feed(edit tank, readings[3 * 288 + 1..]))
  expect days.map(report => report.dead_element.warning) == [:standing, :no_warning]
}

test "24 hours around spring bring no warning, if the fifth release saved before or after them" {
  // The second's saved count is taken to have no low power, so its third day clears it.
  (saved, hours, count) =
    each((pinned.fifth_release_topped_up, 18, 2), (pinned.fifth_release_after_spring, 60, 0))
  var tank = restored(saved)
  readings = for_days(3, time => at(time, watts: if 0 < time - 84_600 <= day { 1500 } else { 0 }))
  days = reports(feed(edit tank, readings[hours * 12 + 1..], offsets: [(26 * hour, 3600)]))
  expect days.last()?.account.day == first_day + 2
    and days.last()?.dead_element.suspect_days == count
}

// ---- The sixth ----

test "a count that the sixth release saved keeps its low power, and its one good day" {
  var tank = restored(pinned.sixth_release_low_power)
  readings = for_days(8, time => {
    watts = if time / day == 6 { 3000 } else { 1500 }
    at(time, watts: if time % hour == 1800 { watts } else { 0 })
  })

  days = reports(feed(edit tank, readings[4 * 288 + 145..]))
  expect symptoms(days) == [:unclear, :unclear, :working, :working]
  expect days.map(report => report.dead_element.warning)
    == [:standing, :standing, :no_warning, :no_warning]
}

test "what the sixth release saved as owed comes off the next use" {
  var tank = restored(pinned.sixth_release_owing)
  afternoon = steady(at(60 * hour + 300), 7 * hour - 600)
  evening = steady(at(67 * hour, bottom: 30_000), 5 * hour)
  [report] = reports(feed(edit tank, afternoon + evening)) else panic("one day has ended")
  expect (report.account.use_wh, report.account.unexplained_wh) == (1500, 1988)
}
