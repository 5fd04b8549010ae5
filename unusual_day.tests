// One unusual day alone never produces a wear warning. The proof only counts suspect dates, so
// these check that a day's aftermath adds none, and that 24 hours can't make three.

import ./element { Symptom }
import ./fixtures {
  at, day, family_heater, feed, first_warning, for_days, hour, reports, supplied, symptoms, watch,
}
import ./heater { Heater }
import ./inspection { Fault, Report }
import ./simulator { Simulator, Tap, whole }
import ./tankwatch { Tank, Update }
import ./wear { Warning }

// ---- Mishaps ----

// What can go wrong for a day.
data Mishap {
  // In halves of the element's rating.
  power: Int where 0 <= it <= 2,
  extra_loss: Int where 0 <= it <= 20,
  leak: Int where 0 <= it <= 100,
  begins_at_half_hour: Int where 0 <= it < 48,
  has_raised_element: Bool,
}

fn live(edit home: Simulator, edit tank: Tank, seconds: Int, is_told: Bool) -> List<Update> {
  if is_told { home.run_told(edit tank, seconds) } else { feed(edit tank, home.run(seconds)) }
}

// The warnings that a healthy home gets, if it has a mishap after some days. With `is_told`, its
// gateway reports the conditions. It tells `offset` three hours into the mishap.
fn warnings_after(
  usual: Simulator,
  days: Int,
  mishap: Mishap,
  is_told: Bool = false,
  offset: Int = 0,
) -> List<Fault> {
  var home = Simulator {
    ..usual,
    seconds_per_reading: 300,
    element_layer: if mishap.has_raised_element { 1 } else { 0 },
  }

  var tank = Tank.new(Heater { ..family_heater, element_watts: whole(usual.element_watts) })
  var updates = live(edit home, edit tank, days * day + mishap.begins_at_half_hour * 1800, is_told)
  home.element_watts *= F64(mishap.power) / 2.0
  home.watts_per_kelvin += F64(mishap.extra_loss)
  home.leak_liters_per_hour = F64(mishap.leak)
  updates += live(edit home, edit tank, 3 * hour, is_told)
  tank.set_utc_offset(offset)
  updates += live(edit home, edit tank, 21 * hour, is_told)
  home.element_watts = usual.element_watts
  home.watts_per_kelvin = usual.watts_per_kelvin
  home.leak_liters_per_hour = 0.0
  updates += live(edit home, edit tank, 9 * day, is_told)
  Fault.all.filter(fault => updates.any(update => update.warns_of(fault)))
}

// The tank is cold when the tap is closed, and the element then runs for more than a day.
const tap_left_on = Mishap {
  power: 2,
  extra_loss: 0,
  leak: 100,
  begins_at_half_hour: 8,
  has_raised_element: true,
}

// ---- A family, and slow heaters ----

test "any one unusual 24 hours brings no warning" (mishap: Mishap, is_in_first_week: Bool) {
  expect warnings_after(Simulator {}, if is_in_first_week { 0 } else { 8 }, mishap) == []
}

test "catching up after a tap was left on isn't a trickle" {
  expect warnings_after(Simulator { element_watts: 500.0 }, 8, tap_left_on) == []
}

// The least of these elements takes 23 hours to heat the tank, even with no draws.
test "one unusual 24 hours brings no warning, however slow the heater" (mishap: Mishap) {
  set_time_limit(120s)
  expect warnings_after(Simulator { element_watts: each(500.0, 600.0, 1000.0) }, 8, mishap) == []
}

// ---- An unusual day's cooling rate ----

test "one unusually good day in the first week doesn't make the others look bad" {
  var home = Simulator { watts_per_kelvin: 0.3 }
  first = home.run(day)
  home.watts_per_kelvin = 1.5
  expect reports(watch(first + home.run(14 * day)))
    .all(report => report.failing_insulation.finding != :suspect)
}

// A heater that tops itself up every hour has no quiet hours, until a power cut gives it some. If
// it happens to cool slowly then, that's the only rate that it ever learns. The second cut runs
// past midnight, and so gives two dates a rate.
test "the rate of one unusual day doesn't turn the usual standing loss into a trickle" {
  (from, hours) = each((0, 5), (19 * hour + 1800, 10))
  var home = Simulator { taps: [], turns_on_at: 59.8, watts_per_kelvin: 2.5, element_layer: 0 }
  var readings = home.run(3 * day + from)
  (home.element_watts, home.watts_per_kelvin) = (0.0, 0.3)
  readings += home.run(hours * hour)
  (home.element_watts, home.watts_per_kelvin) = (3000.0, 2.5)
  readings += home.run(7 * day)

  var tank = Tank.new(Heater { ..family_heater, label_loss_watts: 112 })
  days = reports(feed(edit tank, readings))
  expect days.count(report => report.insulation_evidence.rate is not none) == hours / 5
  expect days.all(report => report.trickle.finding == :no_sign)
}

// This one loses twice what its label says, which it learns in a power cut on its first day.
test "one unusual day's two rates don't outvote a true one" {
  var home = Simulator { taps: [], turns_on_at: 59.8, watts_per_kelvin: 4.0, element_layer: 0 }
  home.element_watts = 0.0
  var readings = home.run(5 * hour)
  home.element_watts = 3000.0
  readings += home.run(3 * day + 14 * hour + 1800)
  (home.element_watts, home.watts_per_kelvin) = (0.0, 0.3)
  readings += home.run(10 * hour)
  (home.element_watts, home.watts_per_kelvin) = (3000.0, 4.0)
  readings += home.run(7 * day)

  days = reports(watch(readings))
  expect days.count(report => report.insulation_evidence.rate is not none) == 3
  expect first_warning(days, report => report.trickle) is none
}

// ---- Timers ----

// One person's heater, which has two small elements and only heats at night.
const night_heater = Simulator {
  taps: [Tap { from: 7 * hour, minutes: 5, liters_per_minute: 6.0 }],
  element_watts: 700.0,
  has_upper_element: true,
  heats_until: 6 * hour,
}

test "a tank that takes several nights to refill hasn't a dead element" {
  from_midnight = Mishap { ..tap_left_on, power: 0, begins_at_half_hour: 0 }
  expect warnings_after(night_heater, 8, from_midnight) == []
}

test "one unusual 24 hours brings no warning on a timer" (mishap: Mishap) {
  set_time_limit(120s)
  home = Simulator {
    ..night_heater,
    element_watts: each(600.0, 1200.0),
    has_upper_element: each(false, true),
  }

  expect warnings_after(home, 8, mishap) == []
}

// For days after the mishap, the top is reheated at night and then passes its heat to the bottom.
test "heat that spreads down a refilling tank isn't failing insulation" {
  home = Simulator {
    ..night_heater,
    taps: [Tap { from: 7 * hour, minutes: 5, liters_per_minute: 8.0 }],
    element_watts: 600.0,
    conduction: 0.03,
  }

  cold_night = Mishap {
    power: 0,
    extra_loss: 10,
    leak: 0,
    begins_at_half_hour: 36,
    has_raised_element: true,
  }

  expect warnings_after(home, 8, cold_night) == []
}

test "one unusual 24 hours brings no warning, however fast heat spreads" (mishap: Mishap) {
  set_time_limit(120s)
  home = Simulator {
    ..night_heater,
    taps: [Tap { from: 7 * hour, minutes: 5, liters_per_minute: 8.0 }],
    element_watts: 600.0,
    conduction: each(0.01, 0.03, 0.05),
  }

  expect warnings_after(home, 8, mishap) == []
}

// One person's heater, whose timer gives it 50 minutes a night. That's enough to keep it hot.
const short_timer_heater = Simulator {
  taps: [Tap { from: 7 * hour, minutes: 2, liters_per_minute: 5.0 }],
  turns_on_at: 59.0,
  heats_until: 50 * 60,
}

test "a tank that refills on a short timer hasn't a dead element" {
  no_mishap = Mishap { ..tap_left_on, leak: 0 }
  expect warnings_after(short_timer_heater, 8, each(no_mishap, tap_left_on)) == []
}

test "one unusual 24 hours brings no warning, however short the timer" (mishap: Mishap) {
  set_time_limit(120s)
  (watts, minutes) = each((3000.0, 40), (3000.0, 55), (6000.0, 20))
  home = Simulator { ..short_timer_heater, element_watts: watts, heats_until: minutes * 60 }
  expect warnings_after(home, 8, mishap) == []
}

// The suspect days of a cold tank that heats for five minutes a day, and warms by these amounts.
fn suspect_days_warming_by(rises: [Int]) -> List<Int> {
  readings = for_days(rises.size, time => {
    water = 20_000 + rises[..time.ceil_div(day)].sum()
    at(time, water, water, if time % day == 3 * hour { 3000 } else { 0 })
  })

  reports(watch(readings)).map(report => report.dead_element.suspect_days)
}

// A day on which it may be refilling counts like any other, unless it would raise the warning.
test suspect_days_warming_by {
  [495, 495, 495]         => [1, 2, 3]
  [505, 505, 505, 505, 0] => [1, 2, 2, 2, 3]
  [0, 0, 0, 505]          => [1, 2, 3, 4]
}

// Every second day of this home is suspect already, since it only heats on the nights between.
const empty_home = Simulator { taps: [], turns_on_at: 52.0, heats_until: 6 * hour }

test "a day's leak, draft or power cut brings no warning in an empty home" (mishap: Mishap) {
  set_time_limit(120s)
  expect warnings_after(empty_home, each(8, 9), Mishap { ..mishap, power: each(0, 2) }) == []
}

// README.md gives this limit. The same readings come from an element that weakens and then stops.
test "a night at half power between two skipped nights makes three suspect days" {
  weak_night = Mishap {
    power: 1,
    extra_loss: 0,
    leak: 0,
    begins_at_half_hour: 4,
    has_raised_element: false,
  }

  expect warnings_after(empty_home, 9, weak_night) == [:dead_element]
  expect warnings_after(empty_home, 9, weak_night, is_told: true) == []
}

test "one unusual 24 hours brings no warning if the conditions are told" (
  mishap: Mishap,
  is_odd_day: Bool,
) {
  set_time_limit(120s)
  home = each(Simulator {}, night_heater, short_timer_heater, empty_home)
  expect warnings_after(home, if is_odd_day { 9 } else { 8 }, mishap, is_told: true) == []
}

// ---- Two elements on a timer that's told ----

// Its timer gives it an hour a night, which is enough for its one tap.
const two_element_heater = Simulator {
  taps: [Tap { from: 12 * hour, minutes: 8, liters_per_minute: 6.0 }],
  has_upper_element: true,
  heats_until: hour,
  turns_on_at: 58.0,
  seconds_per_reading: 300,
}

test "one power cut or one bath brings no warning with two elements on a short timer" {
  bath = Tap { from: 18 * hour, minutes: 20, liters_per_minute: 7.0 }
  var home = copy two_element_heater, tank = Tank.new(family_heater)
  var updates = home.run_told(edit tank, 8 * day)
  if each(true, false) { home.element_watts = 0.0 } else { home.taps.push(bath) }
  updates += home.run_told(edit tank, day)
  (home.element_watts, home.taps) = (3000.0, two_element_heater.taps)
  updates += home.run_told(edit tank, 51 * day)
  expect Fault.all.filter(fault => updates.any(update => update.warns_of(fault))) == []
}

data TimedHome {
  timer_quarter_hours: Int where 4 <= it <= 12,
  thermostat_band: Int where 1 <= it <= 5,
  tap_hour: Int where 4 <= it < 24,
}

fn TimedHome.with_tap(self, minutes: Int) -> Simulator {
  Simulator {
    ..two_element_heater,
    taps: [Tap { from: @tap_hour * hour, minutes, liters_per_minute: 6.0 }],
    heats_until: @timer_quarter_hours * 900,
    turns_on_at: F64(60 - @thermostat_band),
  }
}

// Its first day is left out, since it begins full and skips that night.
fn keeps_up(take home: Simulator) -> Bool {
  var tank = Tank.new(family_heater)
  reports(home.run_told(edit tank, 18 * day))[1..]
    .all(report => report.element_evidence.symptom == :working)
}

// The busier the home, the longer it takes to recover. So this one draws all that its heater can
// keep up with, to the minute, or for half an hour.
test "one unusual 24 hours doesn't blame two elements, on any timer that's told" (
  timed: TimedHome,
  mishap: Mishap,
) {
  set_time_limit(120s)
  minutes = List.filled_by(30, i => i + 1).partition_point(n => keeps_up(timed.with_tap(n)))
  raised = Mishap { ..mishap, has_raised_element: true }
  expect not warnings_after(timed.with_tap(minutes), 8, raised, is_told: true).has(:dead_element)
}

// ---- A short day, when 24 hours can touch three dates ----

test "one unusual 24 hours brings no warning if the clocks change in it" (mishap: Mishap) {
  set_time_limit(120s)
  home = each(Simulator {}, short_timer_heater, empty_home)
  late = Mishap { ..mishap, begins_at_half_hour: 42 + mishap.begins_at_half_hour % 6 }
  expect warnings_after(home, 8, late, is_told: true, offset: each(3600, -3600)) == []
}

// Some days of a hot tank, whose clocks go forward just after 2:00 on the second. It draws half its
// power in the readings that `is_heating` picks, by their seconds after `start`.
fn weak_days_around_spring(days: Int, offset: Int, is_heating: fn(Int) -> Bool) -> List<Report> {
  readings = for_days(days, time => at(time, watts: if is_heating(time) { 1500 } else { 0 }))
  reports(watch(readings, offsets: [(26 * hour, offset)]))
}

// The second day has 23 hours, and low power lasts from some seconds before it until some after it.
fn weak_suspect_days_around_spring(before: Int, after: Int) -> List<Int> {
  weak_days_around_spring(4, 3600, time => day - before < time <= 47 * hour + after)
    .map(report => report.dead_element.suspect_days)
}

// Just 24 hours can touch all three dates, and then the third says nothing. Usual top-ups, and the
// readings that those hours begin and end in, can make them look up to 55 minutes longer.
test weak_suspect_days_around_spring {
  1800, 1800    => [1, 2, 2, 2]
  2100, 1800    => [1, 2, 2, 2]
  1800, 2100    => [1, 2, 2, 2]
  5100, 1800    => [1, 2, 2, 2]
  5400, 1800    => [1, 2, 3, 3]
  1800, 5100    => [1, 2, 2, 2]
  1800, 5400    => [1, 2, 3, 3]
  1800, 2 * day => [1, 2, 3, 4]
}

test "a top-up each noon doesn't make 24 hours around spring into a warning, though 48 are one" {
  (days, raised) = each((1, none), (2, some(2)))
  from = day - 1800
  weak = weak_days_around_spring(6, 3600, time => {
    time % day == 12 * hour or from < time <= from + days * day
  })

  expect first_warning(weak, report => report.dead_element) == raised
}

// A heater's usual top-ups, none of which is long enough to show low power.
data TopUps {
  hours_apart: Int where 1 <= it <= 24,
  first_reading: Int where 0 <= it < 288,
  readings: Int where 0 <= it <= 5,
}

fn TopUps.is_on(self, time: Int) -> Bool {
  (time / 300 - @first_reading).floor_mod(@hours_apart * 12) < @readings
}

// When the unusual hours begin, before the first day's end. It needn't be at a reading.
type Lead = Int where 0 <= it <= 3600

test "no 24 hours around a short day are a warning, whatever the top-ups, though 48 can be" (
  usual: TopUps,
  lead: Lead,
) {
  offset = each(1800, 3600, 7200)
  from = day - lead * offset / 3600
  raised = [1, 2].map(days => {
    weak = weak_days_around_spring(6, offset, time => {
      usual.is_on(time) or from < time < from + days * day + 300
    })

    first_warning(weak, report => report.dead_element)
  })

  expect raised[0] is none
  if day - from >= 1800 { expect raised[1] == 2 }
}

// A cold tank, if the second day has 23 hours. Its supply is off for the first day's last seconds,
// and again from some seconds after the short day. It only draws `watts` half an hour after that.
fn cold_days_around_spring(before: Int, after: Int, watts: Int = 0) -> List<Report> {
  readings =
    for_days(3, time => at(time, 20_000, 20_000, if time == 47 * hour + 1800 { watts } else { 0 }))
  reports(
    watch(
      readings,
      time => supplied(not (day - before < time <= day or time > 47 * hour + after)),
      [(26 * hour, 3600)],
    )
  )
}

fn cold_suspect_days_around_spring(before: Int, after: Int) -> List<Int> {
  cold_days_around_spring(before, after).map(report => report.dead_element.suspect_days)
}

// Each of those days goes by one reading. A dead element's warning isn't delayed, even on a timer.
test cold_suspect_days_around_spring {
  300, 3300        => [1, 2, 2]
  300, 3600        => [1, 2, 3]
  0, day           => [1, 2, 3]
  day - 2700, 2700 => [1, 2, 3]
}

test "24 hours can account for a third day with no heating, but not for one with too little" {
  (watts, third, warning) =
    each((0, Symptom.unclear, Warning.no_warning), (3000, Symptom.no_heat, Warning.raised))
  days = cold_days_around_spring(300, 3300, watts)
  expect symptoms(days) == [:no_heat, :no_heat, third]
  expect days.map(report => report.dead_element.warning) == [:no_warning, :no_warning, warning]
}
