import ./fixtures {
  at, day, family_heater, feed, for_days, hour, reports, restart, steady, supplied, told, watch,
}
import ./inspection { Fault }
import ./simulator { Simulator, family_taps }
import ./tankwatch { Tank, Update }
import ./wear { Finding }

test "conditions that are out of range are refused by the first bad one, and change nothing" {
  var tank = Tank.new(family_heater)
  _ = feed(edit tank, steady(at(0), hour).first_items(each(0, 13)))
  before = tank.save()
  (conditions, problem) = each(
    (told(thermostat: 4999), BadConditions.thermostat),
    (told(room: 40_001), BadConditions.room),
    (told(thermostat: 95_001, room: 40_001), BadConditions.thermostat),
    (told(thermostat: 50_000, room: -20_001, supply: 3), BadConditions.room),
    (told(supply: 3), BadConditions.supply),
    (told(supply: -1), BadConditions.supply),
  )

  refused: BadConditions? = {
    tank.set_conditions(conditions)
    none
  } catch e {
    e
  }

  expect refused == problem
  expect tank.save() == before
}

test "conditions at the ends of their ranges are taken" {
  var tank = Tank.new(family_heater)
  expect tank.set_conditions(told(5000, -20_000)) succeeds
  expect tank.set_conditions(told(95_000, 40_000, supply_off)) succeeds
}

test "standing loss uses each reading's room" {
  readings = for_days(1, time => at(time))
  days = reports(watch(readings, time => told(room: if time > 12 * hour { 0 } else { 20_000 })))
  expect days[0].account.loss_wh == 1813
  expect reports(watch(readings))[0].account.loss_wh == 1451
}

test "a save and a reset of the clock both keep the conditions" {
  var tank = Tank.new(family_heater)
  tank.set_conditions(told(room: 0))
  _ = tank.push(at(0))
  tank.reset_clock()
  restart(edit tank)
  expect reports(feed(edit tank, steady(at(0), day)))[0].account.loss_wh == 2176
}

test "a cold tank that's switched off or turned down says nothing, and gets no warning" {
  conditions = each(told(supply: supply_off), told(39_999, supply: supply_on))
  days = reports(watch(for_days(3, time => at(time, 20_000, 20_000)), _ => conditions))
  expect days.map(report => report.account.held_off_seconds) == [day, day, day]
  for report in days {
    expect report.element_evidence.symptom == :unclear
    expect report.trickle_evidence.outflow_watts is none
    expect Fault.all.all(fault => report.health(fault).warning == :no_warning)
  }
}

test "a setting of 40 degrees isn't held off" {
  readings = for_days(3, time => at(time, 20_000, 20_000))
  days = reports(watch(readings, _ => told(40_000, supply: supply_on)))
  expect days.map(report => report.account.held_off_seconds) == [0, 0, 0]
  expect days.map(report => report.dead_element.warning) == [:no_warning, :no_warning, :raised]
}

// What a cold tank's day says of its element and a trickle, if its supply is on only from 3:00.
fn findings_with_supply_for(seconds: Int) -> (Finding, Finding) {
  off_at = 3 * hour + seconds
  readings = steady(at(0, 20_000, 20_000), off_at - 1) + steady(at(off_at, 20_000, 20_000), day)
  updates = watch(readings, time => supplied(3 * hour < time <= off_at))
  report = reports(updates)[0]
  (report.dead_element.finding, report.trickle.finding)
}

test findings_with_supply_for {
  1500 => (:unknown, :unknown)
  1799 => (:unknown, :unknown)
  1800 => (:suspect, :no_sign)
}

fn is_alarming(update: Update) -> Bool {
  update.alert is not none or Fault.all.any(fault => update.warns_of(fault))
}

data Holiday {
  begins_at_half_hour: Int where 0 <= it < 48,
  half_hours: Int where 1 <= it <= 14 * 48,
  setting: Int where 5 <= it <= 60,
  is_switched_off: Bool,
}

test "a healthy heater gets no warning or alert for a holiday" (holiday: Holiday) {
  set_time_limit(120s)
  var home = Simulator { seconds_per_reading: 300 }, tank = Tank.new(family_heater)
  var updates = home.run_told(edit tank, 8 * day + holiday.begins_at_half_hour * 1800)
  (home.taps, home.setting, home.turns_on_at) = ([], F64(holiday.setting), F64(holiday.setting - 5))
  if holiday.is_switched_off { home.heats_until = 0 }
  updates += home.run_told(edit tank, holiday.half_hours * 1800)
  (home.taps, home.setting, home.turns_on_at, home.heats_until) = (family_taps, 60.0, 55.0, day)
  updates += home.run_told(edit tank, 5 * day)
  expect updates.first_where(is_alarming) is none
}

type Garage = Int where -20 <= it <= 40

test "a garage's temperature brings no warning, and hides no failing insulation" (room: Garage) {
  set_time_limit(120s)
  var home = Simulator { seconds_per_reading: 300 }, tank = Tank.new(family_heater)
  _ = home.run_told(edit tank, 8 * day)
  home.room = F64(room)
  expect home.run_told(edit tank, 10 * day).first_where(is_alarming) is none
  home.watts_per_kelvin = 3.0
  expect home.run_told(edit tank, 7 * day).any(update => update.warns_of(:failing_insulation))
}
