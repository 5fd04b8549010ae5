import ./conditions { Conditions, supply_off }
import ./fixtures {
  at, day, family_heater, feed, first_warning, for_days, hour, report_of, reports, steady, supplied,
  told, watch,
}
import ./heater { Heater }
import ./inspection { Report }
import ./simulator { Simulator, Tap, days_after, family_taps, whole }
import ./tankwatch { Tank }
import ./wear { Warning }

// ---- The limits ----

// The heater never rests, and neither gap is long enough to pass for a rest.
test "it takes 20 hours of readings to judge a trickle" {
  short = steady(at(0, watts: 600), 10 * hour) + steady(at(12 * hour, watts: 600), 10 * hour - 300)
  patchy = report_of(short + [at(22 * hour - 1, watts: 600), at(day)])
  expect patchy.trickle.finding == :unknown and patchy.trickle_evidence.outflow_watts is none
  expect report_of(short + [at(22 * hour, watts: 600), at(day)]).trickle.finding == :suspect
}

// The heater rests from midnight, and then draws the same power until the day ends.
fn finding_after_rest(seconds: Int, watts: Int) -> Finding {
  readings = steady(at(0), seconds - 1)
    + [at(seconds)]
    + steady(at(seconds + 300, watts: watts), day - seconds)
  report_of(readings).trickle.finding
}

// The label allows for 60 W.
test finding_after_rest {
  1, 131      => :suspect
  1, 130      => :no_sign
  14_399, 600 => :suspect
  14_400, 600 => :no_sign
}

// Three days of a tank with a label of 90 W, which heats for five minutes in each hour.
fn days_topping_up(liters: Int, watts: Int) -> List<Report> {
  var tank = Tank.new(Heater { ..family_heater, liters, label_loss_watts: 90 })
  readings = for_days(3, time => at(time, watts: if time % hour == 1800 { watts } else { 0 }))
  reports(feed(edit tank, readings))
}

test "an outflow just under the limit for a tank's size is no sign of a trickle" {
  (liters, watts, outflow) = each((400, 2628, 139), (100, 1788, 69))
  days = days_topping_up(liters, watts)
  expect days.map(report => report.trickle_evidence.outflow_watts) == [outflow, outflow, outflow]
  expect days.all(report => report.trickle.finding == :no_sign)
}

test "an outflow on that limit is a warning on the third day" {
  (liters, watts, outflow) = each((400, 2640, 140), (100, 1800, 70))
  days = days_topping_up(liters, watts)
  expect days.map(report => report.trickle_evidence.outflow_watts) == [outflow, outflow, outflow]
  expect days.map(report => report.trickle.warning) == [:no_warning, :no_warning, :raised]
}

// ---- The outflow ----

// Of the day's 14,400 Wh, 2,326 have warmed the tank by 10 K. The rest is 503 W.
test "heat that stays in the tank isn't outflow" {
  readings = [at(0, 50_000, 50_000)] + steady(at(300, watts: 600), day - 300)
  expect report_of(readings).trickle_evidence
    == TrickleEvidence { longest_rest_seconds: 0, outflow_watts: 503 - 60 }
}

// One reheat ends after five minutes, and the next some seconds later. That one takes 3,600 kJ, of
// which 837 warm the tank. After a short rest, it heats at 3,000 W until midnight.
fn outflow_with_cycle(seconds: Int) -> Int? {
  end = 300 + seconds
  readings = [at(0), at(300, watts: 3000)]
    + steady(at(600), seconds - 900)
    + [at(end - 300), at(end, 61_000, 61_000, 12_000), at(end + 300, 60_900, 60_900)]
    + steady(at(end + 600, watts: 3000), day - end)
  report_of(readings).trickle_evidence.outflow_watts
}

test outflow_with_cycle {
  7200 => 323   // It's (3,600 - 837) kJ in two hours, less 60 W.
  7199 => 2721  // That's too short to stand alone, so the day's 66,750 Wh do.
}

// From 0:05 to 2:05 it takes 900 kJ, which is 125 W. After a short rest it heats until midnight.
test "held-off time doesn't break a cycle, or hide the end of a reheat" {
  readings = for_days(1, time => {
    at(time, watts: if time == 300 or time == 7500 or time > 7800 { 3000 } else { 0 })
  })

  days = reports(watch(readings, time => supplied(not (300 < time < 7500 or time == 7800))))
  expect days[0].trickle_evidence.outflow_watts == 125 - 60
}

// The outflows of three days at 600 W, with other conditions for just one reading.
fn outflows(usual: Conditions, odd: Conditions, odd_at: Int = 12 * hour) -> List<Int?> {
  readings = steady(at(0, watts: 600), odd_at - 2) + steady(at(odd_at, watts: 600), 3 * day)
  days = reports(watch(readings, time => if time == odd_at { odd } else { usual }))
  days[..3].map(report => report.trickle_evidence.outflow_watts)
}

test "standing loss goes by the most that the setting was above the room" {
  expect outflows(told(), told()) == [540, 540, 540]
  expect outflows(told(), told(room: 0)) == [510, 540, 540]
  expect outflows(told(), told(80_000)) == [510, 540, 540]
  expect outflows(told(50_000, 30_000), told(80_000, 40_000)) == [540, 570, 570]
  expect outflows(told(40_000, 40_000), told(5000, 40_000)) == [600, 600, 600]
}

test "a reading's room counts for a new day only if it comes after midnight" {
  expect outflows(told(), told(room: 0), day) == [510, 540, 540]
  expect outflows(told(), told(room: 0), day + 1) == [510, 510, 540]
}

// ---- Days in doubt: gaps, held-off time and catching up ----

test "an outage that could hide a rest says nothing, on either of its dates" {
  readings = steady(at(0, watts: 600), 22 * hour)
    + [at(26 * hour), at(26 * hour + 300)]
    + steady(at(26 * hour + 600, watts: 600), 22 * hour - 900)
  days = reports(watch(readings + [at(2 * day)]))
  expect days.map(report => report.trickle.finding) == [:unknown, :unknown]
}

// The heater rests from midnight, with an hour's gap in that, and then heats until the day ends.
fn finding_after_broken_rest(seconds: Int) -> Finding {
  readings = steady(at(0), hour)
    + steady(at(2 * hour), seconds - 2 * hour - 1)
    + [at(seconds)]
    + steady(at(seconds + 300, watts: 600), day - seconds)
  report_of(readings).trickle.finding
}

test finding_after_broken_rest {
  14_399 => :suspect
  14_400 => :unknown
  17_999 => :unknown
  18_000 => :no_sign
}

// After an outage from its first reading, a heater draws 600 W, but rests until 6:00 on day 3.
fn days_after_outage(seconds: Int) -> List<Report> {
  readings =
    for_days(3, time => at(time, watts: if 0 < time - 2 * day <= 6 * hour { 0 } else { 600 }))
  reports(watch([at(0)] + readings[seconds / 300..]))
}

test "an outage casts doubt only on the rest that it falls in" {
  days = days_after_outage(each(1200, 3 * hour, 12 * hour, day))
  expect days[2].trickle_evidence
    == TrickleEvidence { longest_rest_seconds: 21_600, outflow_watts: 390 }
  expect days[1..].map(report => report.trickle.finding) == [:suspect, :no_sign]
}

// A 400-liter tank's only rest has an hour's gap in it, and then it heats for 20 hours.
fn large_tank_finding_after_broken_rest(watts: Int) -> Finding {
  var tank = Tank.new(Heater { ..family_heater, liters: 400 })
  rest = steady(at(0), hour) + steady(at(2 * hour), 2 * hour)
  heating = steady(at(4 * hour + 300, watts: watts), 20 * hour - 300)
  reports(feed(edit tank, rest + heating))[0].trickle.finding
}

// The gap only matters if the outflow reaches that tank's own limit. These make 139 W and 140 W.
test large_tank_finding_after_broken_rest {
  239 => :no_sign
  240 => :unknown
}

// A leaking tank's warnings from its third day, if readings stop at some minute of its fifth.
fn warnings_with_outage(liters: F64, from: Int, minutes: Int) -> List<Warning> {
  var home = Simulator { leak_liters_per_hour: liters, seconds_per_reading: 300 }
  var readings = home.run(4 * day + from * 60)
  _ = home.run(minutes * 60)
  readings += home.run(9 * day - home.seconds)
  reports(watch(readings))[2..].map(report => report.trickle.warning)
}

test "an outage across midnight doesn't end a warning" {
  expect warnings_with_outage(10.0, 20 * 60 + 30, 5 * 60)
    == [:raised, :standing, :standing, :standing, :standing, :standing, :standing]
}

test "no outage ends the warning of a trickle that goes on" {
  minutes = each(20, 120, 230, 250, 400, 1800)
  warnings = warnings_with_outage(each(3.0, 10.0, 80.0), each(0..24) * 60 + 30, minutes)
  expect warnings[0] == :raised and warnings[1..].all(warning => warning == :standing)
}

test "switching a leaking heater off doesn't end its warning" {
  readings = for_days(6, time => at(time, watts: if time <= 3 * day { 600 } else { 0 }))
  days = reports(watch(readings, time => if time > 3 * day { supplied(false) } else { told() }))
  expect days[3..].all(report => report.trickle.finding == :unknown)
  expect days[2..].map(report => report.trickle.warning)
    == [:raised, :standing, :standing, :standing]
  expect reports(watch(readings))[2..].map(report => report.trickle.warning)
    == [:raised, :standing, :no_warning, :no_warning]
}

// The fourth day of a heater that draws 600 W, but rests until 6:00 that day. The first seconds of
// that rest have these conditions.
fn evidence_after_rest(conditions: Conditions, seconds: Int) -> (Finding, Int?) {
  readings =
    for_days(4, time => at(time, watts: if 0 < time - 3 * day <= 6 * hour { 0 } else { 600 }))
  updates = watch(readings, time => if 0 < time - 3 * day <= seconds { conditions } else { told() })
  report = reports(updates)[3]
  expect report.trickle_evidence.longest_rest_seconds == 21_600
  (report.trickle.finding, report.trickle_evidence.outflow_watts)
}

test evidence_after_rest {
  told(), 21_600                   => (:no_sign, 390)
  told(supply: supply_off), 21_600 => (:unknown, none)
  told(39_999), 21_600             => (:unknown, none)
  told(supply: supply_off), 7500   => (:unknown, none)
  told(supply: supply_off), 7200   => (:no_sign, 390)  // Four hours of it are left.
}

// The findings of the second and third days, if the heater starts some seconds before the second.
// The tank warms by `rise` on each of them, and the heater has one break as the third begins.
fn findings_after_run(seconds: Int, rise: Int) -> List<Finding> {
  (warm, warmer) = (50_000 + rise, 50_000 + 2 * rise)
  readings = [at(0, 50_000, 50_000)]
    + steady(at(day - seconds, 50_000, 50_000, 600), seconds)
    + steady(at(day + 300, warm, warm, 600), day - 300)
    + [at(2 * day + 300, warm, warm)]
    + steady(at(2 * day + 600, warmer, warmer, 600), day - 600)
  reports(watch(readings))[1..].map(report => report.trickle.finding)
}

// Catching up takes a run of more than 24 hours, and a gain of more than half a kelvin.
test findings_after_run {
  300, 505 => [:unknown, :suspect]
  300, 495 => [:suspect, :suspect]
  0, 505   => [:suspect, :suspect]
}

// ---- Simulated homes ----

test "a trickle is a warning within four days, and isn't taken for another fault" {
  liters = each(2.0, 4.0, 10.0, 30.0, 80.0)
  healthy = Simulator { element_layer: each(0, 1), seconds_per_reading: each(60, 300) }
  days = days_after(healthy, 7, 7, home => home.leak_liters_per_hour = liters)
  expect first_warning(days, report => report.trickle) is some(2 | 3)
  expect days[6].trickle.warning == :standing
  expect first_warning(days, report => report.dead_element) is none
  expect first_warning(days, report => report.failing_insulation) is none
}

test "the evidence gives the size of the trickle" {
  liters = each(4.0, 10.0, 30.0)
  days = days_after(Simulator {}, 7, 7, home => home.leak_liters_per_hour = liters)

  // The water leaves about 50 K warmer than it came.
  truth = whole(liters * 4186.0 * 50.0 / 3600.0)
  watts = days[6].trickle_evidence.outflow_watts else panic("the day had no gaps")
  expect (watts - truth).abs() <= truth / 5
}

test "a busy household isn't a trickle" {
  hourly =
    List.filled_by(18, i => Tap { from: (6 + i) * hour + 1800, minutes: 3, liters_per_minute: 5.0 })
  days = days_after(
    Simulator { element_layer: each(0, 1) },
    7,
    7,
    home => home.taps = family_taps + hourly,
  )
  expect days.all(report => report.trickle.finding == :no_sign)
}

test "insulation that fails overnight isn't a trickle" {
  days = days_after(
    Simulator { element_layer: each(0, 1) },
    7,
    7,
    home => home.watts_per_kelvin = each(3.0, 4.5),
  )
  expect first_warning(days, report => report.failing_insulation) == 4
  expect first_warning(days, report => report.trickle) is none
}

// Here the trickle cools the top too, and is slow enough to leave quiet hours.
test "a trickle in a tank that mixes doesn't pass for failing insulation, or train the rate" {
  days = days_after(Simulator { conduction: 0.2 }, 7, 7, home => home.leak_liters_per_hour = 4.0)
  expect first_warning(days, report => report.trickle) is some(2 | 3)
  expect first_warning(days, report => report.failing_insulation) is none
  expect days[6].insulation_evidence.quiet_hours >= 3
  expect days[6].account.loss_wh <= days[0].account.loss_wh * 11 / 10
}

test "a leak that the element can't keep up with is a warning, however slow the heater" {
  var home = Simulator { element_watts: each(500.0, 1000.0), seconds_per_reading: 300 }
  var tank = Tank.new(Heater { ..family_heater, element_watts: whole(home.element_watts) })
  _ = feed(edit tank, home.run(7 * day))
  home.leak_liters_per_hour = each(5.0, 10.0, 20.0, 80.0)
  days = reports(feed(edit tank, home.run(7 * day)))
  expect first_warning(days, report => report.trickle) is some(2 | 3)
}

// A household that draws once an hour, from 6:00 until its last hour.
data Household {
  last_hour: Int where 18 <= it <= 23,
  minute: Int where 0 <= it <= 45,
  liters: Int where 1 <= it <= 15,
}

fn is_ever_suspect(household: Household, turns_on_at: F64) -> Bool {
  taps = List.filled_by(household.last_hour - 5, i => Tap {
    from: (6 + i) * hour + household.minute * 60,
    minutes: 2,
    liters_per_minute: F64(household.liters) / 2.0,
  })

  var home = Simulator { taps, turns_on_at, element_layer: 0, seconds_per_reading: 300 }
  watch(home.run(4 * day)).any(update => update.suspects(:trickle))
}

// Its heater never rests for four hours, and has just one cycle with no draw in it.
test "the evening's last draw doesn't make the night a trickle" {
  expect not is_ever_suspect(Household { last_hour: 23, minute: 30, liters: 9 }, 59.0)
}

test "a household that sleeps isn't suspect, whatever its thermostat" (household: Household) {
  expect not is_ever_suspect(household, each(55.0, 58.0, 59.0, 59.2, 59.5, 59.8))
}

// A family's tank with water below its element, and a thermostat of 2 K or less.
data LargeTank {
  liters: Int where 200 <= it <= 1000,
  band_tenths: Int where 3 <= it <= 20,
  element_layer: Int where 1 <= it <= 2,
}

fn large_tank_days(large: LargeTank, leak_liters_per_hour: F64) -> List<Report> {
  var home = Simulator {
    liters: F64(large.liters),
    turns_on_at: 60.0 - F64(large.band_tenths) / 10.0,
    element_layer: large.element_layer,
    watts_per_kelvin: 2.0,
    leak_liters_per_hour,
    seconds_per_reading: 300,
  }

  var tank = Tank.new(Heater { ..family_heater, liters: large.liters, label_loss_watts: 90 })
  reports(feed(edit tank, home.run(10 * day)))
}

test "a tank of any size gets a trickle warning only if it leaks" (large: LargeTank) {
  expect first_warning(large_tank_days(large, 0.0), report => report.trickle) is none

  // Each liter an hour carries off 58 W, so this is over twice the limit.
  leaking = large_tank_days(large, F64(large.liters) / 50.0)
  expect first_warning(leaking, report => report.trickle) is some(2 | 3)
}
