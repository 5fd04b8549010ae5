// Each day's symptom, in the order of the rules in `symptom_of`. Rule 7 is in unusual_day.tests,
// and the count of suspect days in element_warning.tests.

import ./conditions { supply_off, supply_on }
import ./fixtures {
  at, day, family_heater, feed, first_warning, for_days, hour, jittery, report_of, reports, start,
  steady, supplied, symptoms, told, watch,
}
import ./heater { Heater }
import ./inspection { Report }
import ./reading { Reading }
import ./simulator { Simulator, days_after }
import ./tankwatch { Tank, Update }

// ---- 1. A day that can't be judged ----

test "it takes 20 hours of readings to judge the element" {
  short = steady(at(0, 30_000, 30_000), 20 * hour - 300)
  still_cold = at(day, 30_000, 30_000)
  patchy = report_of(short + [at(20 * hour - 1, 30_000, 30_000), still_cold])
  expect patchy.dead_element.finding == :unknown
  observed = report_of(short + [at(20 * hour, 30_000, 30_000), still_cold])
  expect observed.dead_element.finding == :suspect
}

test "a heater on a timer isn't blamed for a night that the gateway missed" {
  var home = Simulator { heats_until: 6 * hour }
  days = reports(watch(home.run(5 * day).filter(reading => reading.time % day > 6 * hour)))
  expect symptoms(days) == [:unclear, :unclear, :unclear, :unclear]
}

// ---- 2. No power ----

test "an element that draws no power shows at once, and is a warning on the third day" {
  days = days_after(Simulator {}, 2, 5, home => home.element_watts = 0.0)
  expect symptoms(days).all(symptom => symptom == :no_heat)
  expect first_warning(days, report => report.dead_element) == 2
}

fn symptom_with_no_power(top: Int, bottom: Int) -> Symptom {
  report_of(steady(at(0, top, bottom), day)).element_evidence.symptom
}

// Either end is enough: a top over 10 K below the thermostat, or a bottom nearer to the inlet.
test symptom_with_no_power {
  50_000, 50_000 => :unclear
  49_999, 49_999 => :no_heat
  60_000, 35_000 => :unclear
  60_000, 34_999 => :no_heat
}

test "a dead element is found from a quarter-hourly meter with a second's jitter" {
  days = reports(watch(jittery(at(0, 30_000, 30_000), 3)))
  expect first_warning(days, report => report.dead_element) == 2
}

test "a day with no heating is judged by its last reading that wasn't held off" {
  readings = for_days(4, time => at(time, 55_000, if time < 12 * hour { 55_000 } else { 20_000 }))
  days = reports(watch(readings, time => supplied(0 < time % day <= 6 * hour)))
  expect days.all(report => report.account.held_off_seconds == 64_800)
  expect symptoms(days) == [:unclear, :no_heat, :no_heat, :no_heat]
  expect first_warning(days, report => report.dead_element) == 3
  expect days[0].element_evidence.closing_bottom == 20_000
  expect reports(watch(readings))[0].element_evidence.symptom == :no_heat
}

test "the reading at midnight doesn't judge the day that it ends" {
  readings = for_days(1, time => at(time, 55_000, if time < 12 * hour { 55_000 } else { 20_000 }))
  days = reports(watch(readings, time => supplied(time % day <= 6 * hour)))
  expect symptoms(days) == [:unclear]
}

// ---- 3. Low power ----

test "half the rated power is a dead element, and a low mains voltage isn't" {
  expect symptoms(days_after(Simulator {}, 2, 5, home => home.element_watts = 1500.0))
    .all(symptom => symptom == :low_power)
  expect symptoms(days_after(Simulator {}, 2, 5, home => home.element_watts = 2250.0))
    .all(symptom => symptom == :working)
}

// A day that begins with one run of heating, and has no other.
fn symptom_after_run(watts: Int, step_seconds: Int, seconds: Int) -> Symptom {
  run = List.filled_by(seconds.ceil_div(step_seconds) + 1, i => {
    at(min(i * step_seconds, seconds), watts: watts)
  })

  report_of(run + steady(at(seconds + 300), 23 * hour)).element_evidence.symptom
}

// Low power takes half an hour's heating, with readings at most six minutes apart. Otherwise this
// tank is working, since it's hot.
test symptom_after_run {
  2000, 300, 1800 => :working
  1999, 300, 1800 => :low_power
  1999, 300, 1799 => :working
  1999, 301, 1806 => :low_power
  1999, 360, 1800 => :low_power
  1999, 361, 1805 => :working
}

fn symptom_of_2000_watt_element(watts: Int) -> Symptom {
  var tank = Tank.new(Heater { ..family_heater, element_watts: 2000 })
  readings =
    for_days(1, time => at(time, watts: if 6 * hour < time <= 10 * hour { watts } else { 0 }))
  reports(feed(edit tank, readings))[0].element_evidence.symptom
}

// Two thirds of the rating is rounded down.
test symptom_of_2000_watt_element {
  1333 => :working
  1332 => :low_power
}

test "short reheats between slow readings aren't low power" {
  var home = Simulator { taps: [], seconds_per_reading: 900 }
  expect reports(watch(home.run(7 * day))).all(report => report.dead_element.finding != :suspect)
}

// Three days of a hot tank, which draws these watts from 6:00 to 10:00. The seconds between its
// readings go round the list.
fn days_read_every(steps: [Int], watts: Int) -> List<Report> {
  var readings = List<Reading>(), time = 0
  while time < 3 * day + 960 {
    readings.push(at(time, watts: if 6 * hour < time % day <= 10 * hour { watts } else { 0 }))
    time += steps[(readings.size - 1) % steps.size]
  }

  reports(watch(readings))
}

test "a second's jitter doesn't hide low power, and nor do readings six minutes apart" {
  steps: List<Int> = each([301, 299], [360])
  days = days_read_every(steps, 1500)
  expect symptoms(days) == [:low_power, :low_power, :low_power]
  expect days.map(report => report.dead_element.warning) == [:no_warning, :no_warning, :raised]
}

test "slower readings than that don't show low power" {
  expect days_read_every([361], 1500).all(report => report.dead_element.finding != :suspect)
}

// How long after the last one a reading comes, from a meter that's meant to take five minutes.
type Interval = Int where 240 <= it <= 360

test "a meter that's up to a minute out tells low power from full" (
  first: Interval,
  others: [Interval],
) {
  steps = ([first] + others).map(seconds => Int(seconds))
  expect symptoms(days_read_every(steps, 1999)) == [:low_power, :low_power, :low_power]
  expect symptoms(days_read_every(steps, 2000)) == [:working, :working, :working]
}

test "a timer that excuses a cold bottom doesn't excuse low power" {
  readings = for_days(3, time => {
    at(time, bottom: 20_000, watts: if 0 < time % day <= hour { 1500 } else { 0 })
  })

  days = reports(watch(readings, time => supplied(0 < time % day <= hour)))
  expect symptoms(days) == [:low_power, :low_power, :low_power]
  expect days.map(report => report.dead_element.warning) == [:no_warning, :no_warning, :raised]
}

// ---- 4 and 5. A cold bottom, or a warm one at full power ----

test "a tank that only its upper element heats has a dead one" {
  days = days_after(Simulator {}, 2, 5, home => home.element_layer = 13)
  expect symptoms(days[1..]).all(symptom => symptom == :cold_bottom)
  expect first_warning(days, report => report.dead_element) == 3
}

fn symptom_with_power(top: Int, bottom: Int) -> Symptom {
  report_of(steady(at(0, top, bottom, 3000), day)).element_evidence.symptom
}

test symptom_with_power {
  50_000, 35_000 => :working
  50_000, 34_999 => :cold_bottom
  49_999, 34_999 => :unclear
}

fn symptom_after_warming(rise: Int) -> Symptom {
  warmed = steady(at(300, 55_000 + rise, 20_000 + rise, 3000), day - 300)
  report_of([at(0, 55_000, 20_000)] + warmed).element_evidence.symptom
}

// A tank that gains over half a kelvin in the day may only be refilling.
test symptom_after_warming {
  495 => :cold_bottom
  505 => :unclear
}

test "a dead lower element is a warning within five days, on a timer or not" {
  healthy = Simulator { has_upper_element: true, heats_until: each(day, 6 * hour) }
  days = days_after(healthy, 4, 5, home => home.turns_on_at = 0.0)
  expect first_warning(days, report => report.dead_element) is some(2..=4)
}

test "a timer that's told doesn't excuse a dead lower element, if it leaves time to spare" {
  var home = Simulator { has_upper_element: true, heats_until: each(4, 6, 23) * hour }
  var tank = Tank.new(family_heater)
  _ = home.run_told(edit tank, 4 * day)
  home.turns_on_at = 0.0
  days = reports(home.run_told(edit tank, 5 * day))
  expect first_warning(days, report => report.dead_element) is some(2..=4)
}

// A tank with a cold bottom, which heats for each day's first hour. Its supply is on until
// `off_at`.
fn days_with_supply_until(off_at: Int, days: Int) -> List<Report> {
  readings = for_days(days, time => {
    at(time, bottom: 20_000, watts: if 0 < time % day <= hour { 3000 } else { 0 })
  })

  reports(watch(readings, time => supplied(0 < time % day <= off_at)))
}

test "a cold bottom isn't suspect if the heater used all the time that its timer gave it" {
  days = days_with_supply_until(hour, 10)
  expect symptoms(days) == List.filled(10, Symptom.unclear)
  expect first_warning(days, report => report.dead_element) is none
}

test "a cold bottom is suspect if the heater had time to spare" {
  days = days_with_supply_until(each(hour + 300, 6 * hour), 10)
  expect symptoms(days) == List.filled(10, Symptom.cold_bottom)
  expect first_warning(days, report => report.dead_element) == 2
}

// A timer that may run over midnight, and a meter whose readings may straddle it.
data Timer {
  seconds_per_reading: Int where 60 <= it <= 960,
  on_at: Int where 0 <= it < 86_400,
  seconds: Int where 2760 <= it <= 80_000,
  holds_off_by_setting: Bool,
}

type Pause = Int where 0 <= it < 3 * 86_400

// The heater runs whenever it may, except perhaps in the one reading that covers `pause`.
test "a cold bottom is suspect just on the days when the heater paused while it was free" (
  timer: Timer,
  pause: Pause,
) {
  step = timer.seconds_per_reading
  var tank = Tank.new(family_heater), updates = List<Update>(), paused_on = List<Int>()
  for time in 0..3 * day + step by step {
    is_free = (time - timer.on_at).floor_mod(day) < timer.seconds
    is_pause = is_free and time - step <= pause < time
    if is_pause { paused_on = [(time - step) / day, (time - 1) / day] }
    held_off = if timer.holds_off_by_setting { told(39_999) } else { supplied(false) }
    tank.set_conditions(if is_free { told() } else { held_off })
    watts = if is_free and not is_pause { 3000 } else { 59 }
    updates += feed(edit tank, [at(time, bottom: 20_000, watts: watts)])
  }

  expect symptoms(reports(updates))
    == List.filled_by(3, i => if paused_on.has(i) { Symptom.cold_bottom } else { :unclear })
}

// With so warm an inlet, a top can be within 10 K of the setting, and yet not halfway to it.
fn symptom_with_warm_inlet(top: Int, bottom: Int) -> Symptom {
  var tank = Tank.new(Heater { ..family_heater, thermostat: 40_000, inlet: 35_000 })
  readings = for_days(1, time => at(time, top, bottom, if time <= 1800 { 3000 } else { 0 }))
  updates = feed(edit tank, readings, time => {
    told(40_000, supply: if time <= 1800 { supply_on } else { supply_off })
  })

  reports(updates)[0].element_evidence.symptom
}

// A day that its timer excuses isn't then blamed for heating too little.
test symptom_with_warm_inlet {
  37_000, 29_999 => :unclear
  29_999, 29_999 => :no_heat
}

// ---- 6. Too little power ----

// Three days of a tank with a cold bottom, which heats for some minutes from 3:00.
fn days_heating_for(minutes: Int, top: Int) -> List<Report> {
  reports(watch(for_days(3, time => {
    at(time, top, 15_000, if 0 < time % day - 3 * hour <= minutes * 60 { 3000 } else { 0 })
  })))
}

test "a cold tank that heats for under an hour a day is a warning on the third" {
  (minutes, wh) = each((10, 500), (55, 2750))
  days = days_heating_for(minutes, 25_000)
  expect days.map(report => report.account.reheating_wh) == [wh, wh, wh]
  expect symptoms(days) == [:no_heat, :no_heat, :no_heat]
  expect days.map(report => report.dead_element.warning) == [:no_warning, :no_warning, :raised]
}

test "an hour's heating, or a top that's halfway to the thermostat, leaves a day unclear" {
  (minutes, top) = each((60, 25_000), (10, 35_000))
  expect symptoms(days_heating_for(minutes, top)) == [:unclear, :unclear, :unclear]
}

// A day whose only power is in its first six minutes, so that ten of these watts make a watt-hour.
fn symptom_after_burst(watts: Int, top: Int, bottom: Int, hours: Int) -> Symptom {
  rest = steady(at(660, top, bottom), hours * hour - 660)
  readings = [at(0, top, bottom), at(360, top, bottom, watts)] + rest
  report_of(readings + [at(day, top, bottom)]).element_evidence.symptom
}

test symptom_after_burst {
  29_999, 34_999, 15_000, 24 => :no_heat
  30_000, 34_999, 15_000, 24 => :unclear
  29_999, 35_000, 15_000, 24 => :unclear
  29_999, 34_999, 15_000, 20 => :unclear  // Its readings stop a minute short of 20 hours.
  29_999, 34_999, 35_000, 24 => :working  // Only a day that would be unclear is changed.
}

// A heater that only has power for the first minutes of each day, which is too little for a family.
data CutOut {
  minutes: Int where 0 <= it <= 45,
  kilowatts: Int where 1 <= it <= 3,
  element_layer: Int where 0 <= it <= 1,
}

test "a home that's left cold gets a warning, however briefly its heater runs" (cut: CutOut) {
  var home = Simulator {
    element_watts: F64(cut.kilowatts * 1000),
    element_layer: cut.element_layer,
    seconds_per_reading: 300,
  }

  var tank = Tank.new(Heater { ..family_heater, element_watts: cut.kilowatts * 1000 })
  _ = feed(edit tank, home.run(2 * day))
  home.heats_until = cut.minutes * 60
  days = reports(feed(edit tank, home.run(7 * day)))
  expect days[6].element_evidence.warmest_top < 35_000
  expect days[6].dead_element.warning != :no_warning
}

// ---- 8. A tank that's kept hot ----

fn symptom_when_topped_up(top: Int, bottom: Int, watts: Int, hours: Int) -> Symptom {
  readings = for_days(1, time => at(time, top, bottom, if time % hour == 1800 { watts } else { 0 }))
  report_of(readings[..=hours * 12]).element_evidence.symptom
}

test symptom_when_topped_up {
  60_000, 50_000, 1500, 24 => :working
  60_000, 49_900, 1500, 24 => :unclear
  50_000, 50_000, 60, 20   => :working
  49_999, 50_000, 60, 20   => :unclear
  50_000, 49_999, 60, 20   => :unclear
  50_000, 50_000, 59, 20   => :unclear
  50_000, 50_000, 60, 19   => :unclear
}

// ---- Heating in a gap, for rules 2 and 6 ----

// A healthy heater on a timer, whose gateway is silent for the same minutes of each day. Its first
// day is left out, since it begins full and skips that night.
fn is_suspect_with_outage(from: Int, minutes: Int) -> Bool {
  var home = Simulator { heats_until: 6 * hour, seconds_per_reading: 300 }
  readings = home.run(6 * day).filter(reading => (reading.time / 60 - from) % 1440 >= minutes)
  watch(readings)
    .filter(update => update.report is not none)[1..]
    .any(update => update.suspects(:dead_element))
}

test "a heater isn't blamed for a reheat that fell in a short outage" {
  expect not is_suspect_with_outage(5, 200)
}

test "no daily outage makes a healthy element suspect" {
  expect not is_suspect_with_outage(each(0..48) * 30 + 5, each(20, 120, 200, 230, 400))
}

// A cold tank that's never seen to heat, and whose two temperatures rise during a gap.
fn symptom_after_gap(rise: Int) -> Symptom {
  resumed = steady(at(hour, 30_000 + rise, 30_000 + rise), 23 * hour)
  report_of([at(0, 30_000, 30_000)] + resumed).element_evidence.symptom
}

test symptom_after_gap {
  999  => :no_heat
  1000 => :unclear
}

test "heating in a gap across midnight counts for both of its dates" {
  readings =
    steady(at(0, 30_000, 30_000), 23 * hour) + steady(at(25 * hour, 32_000, 32_000), 2 * day)
  expect symptoms(reports(watch(readings))) == [:unclear, :unclear, :no_heat]
}

test "a sensor that recovers after a draw doesn't hide a dead element" {
  readings = for_days(1, time => at(time, 45_000, if time < 12 * hour { 20_000 } else { 23_000 }))
  expect symptoms(reports(watch(readings))) == [:no_heat]
}

// The time since the reading before, which is never a gap, and where the sensors have got to.
data Swing {
  seconds: Int where 60 <= it <= 960,
  top: Int where 0 <= it < 50_000,
  bottom: Int where 0 <= it <= 60_000,
}

test "only a gap can hide heating, however the sensors swing" (first: Swing, others: [Swing]) {
  swings = [first] + others
  var readings = List<Reading>(), time = 0
  while time < 2 * day + 960 {
    swing = swings[readings.size % swings.size]
    readings.push(at(time, swing.top, swing.bottom))
    time += swing.seconds
  }

  expect symptoms(reports(watch(readings))) == [:no_heat, :no_heat]
}

// A cold tank that's seen to heat for five minutes on each of three days. Its two temperatures rise
// in a two-hour gap.
fn symptoms_with_gap(gap_hour: Int, rise: Int) -> List<Symptom> {
  from = gap_hour * hour
  readings = for_days(3, time => {
    water = if time > from { 25_000 + rise } else { 25_000 }
    at(time, water, water, if time % day == 3 * hour { 3000 } else { 0 })
  })

  symptoms(reports(watch(readings.filter(now => not from < now.time - start < from + 2 * hour))))
}

test symptoms_with_gap {
  0, 999   => [:no_heat, :no_heat, :no_heat]
  0, 1000  => [:unclear, :no_heat, :no_heat]
  12, 1000 => [:unclear, :no_heat, :no_heat]
  23, 1000 => [:unclear, :unclear, :no_heat]
}

// ---- The lowest setting, and halfway to it, for every rule ----

// A day whose noon reading alone has this setting and power.
fn symptom_with_noon(setting: Int, watts: Int, top: Int, bottom: Int) -> Symptom {
  readings = for_days(1, time => at(time, top, bottom, if time == 12 * hour { watts } else { 0 }))
  updates = watch(readings, time => told(if time == 12 * hour { setting } else { 60_000 }))
  reports(updates)[0].element_evidence.symptom
}

// Every limit goes by the day's lowest setting.
test symptom_with_noon {
  55_000, 0, 45_000, 45_000    => :unclear
  55_001, 0, 45_000, 45_000    => :no_heat
  95_000, 0, 50_000, 50_000    => :unclear
  30_000, 0, 20_000, 20_000    => :no_heat  // It doesn't count, as it's held off.
  50_000, 3000, 40_000, 30_000 => :working
  50_000, 3000, 40_000, 29_999 => :cold_bottom
  50_000, 3000, 30_000, 20_000 => :unclear
  50_000, 3000, 29_999, 20_000 => :no_heat
}

// Two days at 45 degrees. Only the first reading after 23:55 is told a setting that excuses that.
fn symptoms_with_low_setting_for(seconds: Int) -> List<Symptom> {
  low_at = day - 300 + seconds
  readings = steady(at(0, 45_000, 45_000), day - 300) + steady(at(low_at, 45_000, 45_000), day)
  symptoms(reports(watch(readings, time => told(if time == low_at { 50_000 } else { 60_000 }))))
}

test symptoms_with_low_setting_for {
  300 => [:unclear, :no_heat]
  301 => [:unclear, :unclear]
  961 => [:no_heat, :no_heat]  // A gap isn't observed.
}

test "a dead element gets its warning in a home that's turned down each evening" {
  days = reports(watch(for_days(3, time => at(time, 20_000, 20_000)), time => {
    told(if 17 * hour < time % day <= 20 * hour { 10_000 } else { 60_000 }, supply: supply_on)
  }))

  expect days.map(report => report.account.held_off_seconds) == [10_800, 10_800, 10_800]
  expect symptoms(days) == [:no_heat, :no_heat, :no_heat]
  expect days.map(report => report.dead_element.warning) == [:no_warning, :no_warning, :raised]
}

// A day at 45 degrees, whose noon reading alone has this setting and supply.
fn symptom_with_noon_supply(setting: Int, supply: Int) -> Symptom {
  updates = watch(for_days(1, time => at(time, 45_000, 45_000)), time => {
    if time == 12 * hour { told(setting, supply: supply) } else { supplied(true) }
  })

  reports(updates)[0].element_evidence.symptom
}

test symptom_with_noon_supply {
  39_999, supply_on  => :no_heat
  40_000, supply_on  => :unclear
  55_000, supply_off => :no_heat
}

// A day at a setting of 60.001 degrees, which puts halfway between two thousandths. Only its noon
// reading has any power.
fn updates_at_odd_setting(watts: Int, top: Int, bottom: Int) -> List<Update> {
  readings = for_days(1, time => at(time, top, bottom, if time == 12 * hour { watts } else { 0 }))
  watch(readings, _ => told(60_001, supply: supply_on))
}

test "halfway is rounded down for the element's bottom, and not for the alert" {
  updates = updates_at_odd_setting(0, 60_000, 35_000)
  expect updates.filter_map(update => update.alert?.since) == [start]
  expect symptoms(reports(updates)) == [:unclear]
}

test "halfway isn't rounded down for the top" {
  expect symptoms(reports(updates_at_odd_setting(3000, 35_000, 15_000))) == [:no_heat]
  expect symptoms(reports(updates_at_odd_setting(3000, 35_001, 15_000))) == [:unclear]
}

// ---- The evidence in a report ----

test "the evidence has the day's own peaks, and nothing from a gap" {
  readings = [
    at(0, 70_000, 69_000, 9000),
    at(300, 61_000, 59_000, 2900),
    at(hour, 70_000, 69_000, 9000),
    at(hour + 300, 58_000, 41_000),
  ]

  expect report_of(readings).element_evidence == ElementEvidence {
    symptom: :unclear,
    peak_watts: 2900,
    warmest_top: 61_000,
    warmest_bottom: 59_000,
    closing_top: 58_000,
    closing_bottom: 41_000,
  }
}
