import ./conditions { supply_off }
import ./fixtures {
  at, day, family_heater, feed, for_days, hour, reports, restart, start, steady, supplied, told,
  watch,
}
import ./simulator { Simulator }
import ./tankwatch { Tank }

// The hours and minutes after `start`.
fn clock(time: Int) -> Text { "{(time - start) / hour}:{(time % hour / 60).zero_pad(2)}" }

// Describes each alert and its end. Before each reading, `prepare` gets its seconds after `start`.
fn alerts_with(readings: [Reading], prepare: fn(edit Tank, Int)) -> List<Text> {
  var tank = Tank.new(family_heater), lines = List<Text>()
  tank.set_conditions(supplied(true))
  for reading in readings {
    prepare(edit tank, reading.time - start)
    standing = tank.alert_since()
    update = tank.push(reading)
    now = clock(reading.time)
    if update.alert is some(alert) {
      lines.push("{now} since {clock(alert.since)}, {alert.shower_liters} liters")
    }

    if update.alert_ended { lines.push("{now} ended") }
    expect tank.alert_since()
      == if update.alert_ended { none } else { update.alert?.since else standing }
  }

  lines
}

fn alerts_told(readings: [Reading], conditions: fn(Int) -> Conditions) -> List<Text> {
  alerts_with(readings, (tank, time) => {
    tank.set_conditions(conditions(time)) catch _ { panic("they're in range") }
  })
}

fn alerts(readings: [Reading]) -> List<Text> { alerts_told(readings, _ => supplied(true)) }

test "a cold tank gets one alert, and only if it's known to be free to heat" {
  readings = for_days(3, time => at(time, 20_000, 20_000))
  expect alerts_told(readings, _ => told(40_000, supply: supply_on))
    == ["0:30 since 0:00, 0 liters"]
  conditions = each(told(), told(supply: supply_off), told(39_999, supply: supply_on))
  expect alerts_told(readings, _ => conditions) == []
  expect watch(readings).all(update => update.alert is none)
}

test "a heater on a timer gets one alert, on the first night that it's cold" {
  readings = for_days(4, time => at(time, 55_000, if time < 12 * hour { 55_000 } else { 20_000 }))
  expect alerts_told(readings, time => supplied(0 < time % day <= 6 * hour))
    == ["24:30 since 24:00, 107 liters"]
}

fn alerts_with_supply_for(seconds: Int) -> List<Text> {
  off_at = 3 * hour + seconds
  readings = steady(at(0, 20_000, 20_000), off_at - 1) + steady(at(off_at, 20_000, 20_000), day)
  alerts_told(readings, time => supplied(3 * hour < time <= off_at))
}

test alerts_with_supply_for {
  1500 => []
  1799 => []
  1800 => ["3:30 since 3:00, 0 liters"]
}

fn stalls_at(setting: Int, bottom: Int) -> Bool {
  alerts_told(steady(at(0, bottom: bottom), hour), _ => told(setting, supply: supply_on)) != []
}

test stalls_at {
  60_000, 34_999 => true
  60_000, 35_000 => false
  60_001, 35_000 => true
  40_000, 25_000 => false
}

test "a bottom that's half a thousandth short of halfway is an alert after 30 minutes" {
  expect alerts_told(steady(at(0, bottom: 35_000), day), _ => told(60_001, supply: supply_on))
    == ["0:30 since 0:00, 212 liters"]
}

// The bottom is cold from 7:05 and halfway from 10:00. The heater runs at 9:00 and at 11:00.
fn cold_morning(watts_at_7_20: Int = 0) -> List<Reading> {
  for_days(1, time => {
    bottom = if time <= 7 * hour { 60_000 } else if time < 10 * hour { 20_000 } else { 35_000 }
    watts = if time == 9 * hour or time == 11 * hour { 3000 } else { 0 }
    at(time, 60_000, bottom, if time == 7 * hour + 1200 { watts_at_7_20 } else { watts })
  })
}

test "an alert stands until the heater runs with a warm bottom, and adds no suspect day" {
  expect alerts(cold_morning()) == ["7:30 since 7:00, 133 liters", "11:00 ended"]
  report = reports(watch(cold_morning(), _ => supplied(true)))[0]
  expect report.element_evidence.symptom == :working and report.dead_element.suspect_days == 0
}

test "a save keeps the conditions, the stall and the alert" {
  lines = alerts_with(cold_morning(), (tank, time) => {
    if time - 300 == 7 * hour + 900 or time - 300 == 8 * hour { restart(edit tank) }
  })

  expect lines == ["7:30 since 7:00, 133 liters", "11:00 ended"]
}

test "heating or a gap ends a stall, and an unknown supply has none" {
  expect alerts(cold_morning(59)) == ["7:30 since 7:00, 133 liters", "11:00 ended"]
  expect alerts(cold_morning(60)) == ["7:50 since 7:20, 133 liters", "11:00 ended"]
  with_gap = cold_morning().filter(reading => not 0 < reading.time - start - 7 * hour - 600 < 1200)
  expect alerts(with_gap) == ["8:00 since 7:30, 133 liters", "11:00 ended"]
  expect alerts_told(cold_morning(), _ => told()) == []
}

test "resetting the clock drops the stall and the alert" {
  lines = alerts_with(cold_morning(), (tank, time) => {
    if time - 300 == 8 * hour {
      tank.reset_clock()
      expect tank.alert_since() is none
    }
  })

  expect lines == ["7:30 since 7:00, 133 liters", "8:35 since 8:05, 133 liters", "11:00 ended"]
}

// Says whether a reading that comes some seconds after an alert ends it.
fn ends_alert(seconds: Int, watts: Int, bottom: Int, conditions: Conditions) -> Bool {
  var tank = Tank.new(family_heater)
  _ = feed(edit tank, steady(at(0, bottom: 20_000), 1800), _ => supplied(true))
  tank.set_conditions(conditions)
  tank.push(at(1800 + seconds, 60_000, bottom, watts)).alert_ended
}

test ends_alert {
  960, 60, 35_000, told()           => true
  961, 3000, 60_000, supplied(true) => false  // A gap's power is ignored.
  300, 59, 60_000, supplied(true)   => false
  300, 3000, 34_999, supplied(true) => false
  300, 3000, 35_000, told(60_001)   => false
  300, 0, 60_000, supplied(false)   => false
  300, 3000, 20_000, told(30_000)   => true
}

test "once an alert has ended, the next stall raises another" {
  next_day = cold_morning()[1..].map(reading => Reading { ..reading, time: reading.time + day })
  expect alerts(cold_morning() + next_day)[2..] == ["31:30 since 31:00, 133 liters", "35:00 ended"]
}

test "a family's dead element is an alert after the first shower, with enough left for another" {
  var home = Simulator { seconds_per_reading: each(60, 300, 900) }, tank = Tank.new(family_heater)
  expect home.run_told(edit tank, 7 * day).all(update => update.alert is none)
  home.element_watts = 0.0
  [alert] = home.run_told(edit tank, 4 * day).filter_map(update => update.alert)
    else panic("there's just one")
  expect 7 * hour <= alert.since - start - 7 * day < 8 * hour and alert.shower_liters >= 80
  home.element_watts = 3000.0
  expect home.run_told(edit tank, 4 * hour).any(update => update.alert_ended)
}
