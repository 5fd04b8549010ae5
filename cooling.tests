import ./fixtures {
  at, day, family_heater, feed, first_day, first_warning, for_days, hour, report_of, reports, start,
  steady, told, watch,
}
import ./simulator { Simulator, Tap, days_after, family_taps, whole }
import ./tankwatch { Tank }

// ---- Quiet hours ----

// The quiet hours in five hours of slow cooling, by the minute that each began, after `change` has
// had its way with each minute's reading.
fn quiet_minutes(change: fn(Int, Reading) -> Reading?) -> List<Int> {
  readings = List.filled_by(301, minute => minute).filter_map(minute => {
    change(minute, at(minute * 60, 60_000 - minute * 5, 60_000 - minute * 5))
  })

  watch(readings).filter_map(update => update.quiet).map(quiet => (quiet.start - start) / 60)
}

test "quiet hours follow one another, once the tank has settled" {
  expect quiet_minutes((_, reading) => reading) == [30, 90, 150, 210]
}

test "16 minutes between readings doesn't discard an hour" {
  expect quiet_minutes((minute, reading) => if 44 < minute < 60 { none } else { reading })
    == [30, 90, 150, 210]
}

test "heating, a gap or a glitch discards the hour that it's in" {
  expect quiet_minutes((minute, reading) => Reading {
    ..reading,
    watts: if minute == 100 { 60 } else { 59 },
  }) == [30, 130, 190]

  expect quiet_minutes((minute, reading) => if 83 < minute < 100 { none } else { reading })
    == [130, 190]
  expect quiet_minutes((minute, reading) => if minute == 90 {
    Reading { ..reading, top: 85_000 }
  } else {
    reading
  }) == [125, 185]
}

test "a draw that's noticed after an hour was up still discards that hour" {
  // The bottom starts to fall at minute 88, and has fallen enough to be a draw at minute 92.
  minutes = quiet_minutes((minute, reading) => {
    Reading { ..reading, bottom: reading.bottom - (minute - 88).clamp(0, 4) * 400 }
  })

  expect minutes == [126, 186]
}

test "nothing is learned while a draw couldn't be seen, or the tank is near the room" {
  expect quiet_minutes((_, reading) => Reading { ..reading, bottom: 30_000 }).is_empty()
  expect quiet_minutes((_, reading) => Reading { ..reading, top: 34_000, bottom: 34_000 })
    .is_empty()
}

// The night's tap opens just before a quiet hour would end, and only shows at a sensor after it.
test "no quiet hour has a tap running in it" {
  var home = Simulator {
    taps: family_taps + [Tap { from: 210 * 60, minutes: 5, liters_per_minute: 3.0 }],
  }

  hours = watch(home.run(3 * day)).filter_map(update => update.quiet)
  expect hours.size >= 24
  for quiet in hours {
    for tap in home.taps {
      opened = quiet.end / day * day + tap.from
      expect not quiet.start <= opened < quiet.end
    }
  }
}

fn has_quiet_hour(readings: [Reading], inlet: Int = 10_000) -> Bool {
  var tank = Tank.new(Heater { ..family_heater, inlet })
  feed(edit tank, readings).any(update => update.quiet is not none)
}

// The bottom is only just warm, as it's halfway from the inlet to the top.
test "an hour is only quiet after five more calm minutes" {
  standing = steady(at(0, 48_000, 39_000), 90 * 60)
  expect has_quiet_hour(standing + [at(95 * 60, 48_000, 39_000)], inlet: 30_000)
  expect not has_quiet_hour(standing + [at(95 * 60 - 1, 48_000, 39_000)], inlet: 30_000)
  expect not has_quiet_hour(standing + [at(95 * 60, 48_000, 38_999)], inlet: 30_000)
}

// Says whether an hour is quiet, if the top has these temperatures at its ends.
fn is_quiet_between(first: Int, last: Int) -> Bool {
  bottom = first - 5000
  has_quiet_hour(steady(at(0, first, bottom), 55 * 60) + steady(at(hour, last, bottom), 35 * 60))
}

test is_quiet_between {
  50_000, 50_500 => true
  50_000, 50_501 => false  // Something has warmed it.
  35_000, 35_000 => true
  35_000, 34_999 => false  // It's too near the room.
  34_999, 35_000 => false
}

// The same for the bottom, below a top that goes from 60 degrees to `top`.
fn is_quiet_with_bottom(first: Int, last: Int, top: Int) -> Bool {
  has_quiet_hour(steady(at(0, 60_000, first), 55 * 60) + steady(at(hour, top, last), 35 * 60))
}

test is_quiet_with_bottom {
  50_000, 50_000, 60_000 => true
  49_999, 49_800, 59_800 => false  // It's over 10 K below the top.
  50_000, 49_999, 60_000 => false
  55_000, 55_000, 59_800 => true
  55_000, 55_001, 59_800 => false  // The top's heat has gone into it.
  55_000, 55_100, 60_100 => true
  55_000, 55_101, 60_100 => false
}

// Says whether a tank at 45 degrees has a quiet hour, with these rooms at its ends and 40 between.
fn is_quiet_in_rooms(first: Int, last: Int) -> Bool {
  updates = watch(steady(at(0, 45_000, 45_000), 95 * 60), time => {
    told(room: if time == 30 * 60 { first } else if time == 90 * 60 { last } else { 40_000 })
  })

  updates.any(update => update.quiet is not none)
}

test is_quiet_in_rooms {
  30_000, 30_000 => true
  30_001, 0      => false
  0, 30_001      => false
}

// ---- A day's own rate ----

// A date with just enough readings for some quiet hours. The tank cools by `fall` in each five
// minutes, and is 40 K above the room in the middle of the first quiet hour.
fn quiet_date(date: Int, hours: Int, fall: Int) -> List<Reading> {
  List.filled_by(8 + 12 * hours, i => {
    water = 60_000 - (i - 12) * fall
    at(date * day + i * 300, water, water)
  })
}

fn own_rate(hours: Int, fall: Int) -> Int? {
  evidence = report_of(quiet_date(0, hours, fall)).insulation_evidence
  expect evidence.quiet_hours == hours
  evidence.rate
}

// 200 liters that fall by 0.24 K an hour lose 55.8 W. The three hours are 40, 39.76 and 39.52 K
// above the room, so their rates are 1,395, 1,403 and 1,412.
test own_rate {
  1, 20 => none
  2, 20 => none
  3, 20 => 1403
  3, -5 => none  // It warmed.
}

test "the rate goes by the top alone" {
  readings = quiet_date(0, 3, 20).map(reading => Reading { ..reading, bottom: 52_000 })
  expect report_of(readings).insulation_evidence.rate == 1403
}

test "the rate goes by the room that the tank is told" {
  readings = for_days(1, time => at(time, 60_000 - time / 15, 60_000 - time / 15))
  evidence = reports(watch(readings, _ => told(room: 5000)))[0].insulation_evidence
  expect evidence.quiet_hours == 23 and evidence.rate == 1071
  expect report_of(readings).insulation_evidence.rate == 1505
}

// The rate of the three hours in `own_rate`, if the room is at 0 degrees for just one reading.
fn rate_with_cold_room_at(minute: Int) -> Int? {
  readings = quiet_date(0, 3, 20) + [at(day)]
  updates = watch(readings, time => told(room: if time == minute * 60 { 0 } else { 20_000 }))
  reports(updates)[0].insulation_evidence.rate
}

// With 10 K more above the room, those hours' rates are 1,116, 1,121 and 1,127.
test rate_with_cold_room_at {
  30  => 1310
  60  => 1403  // Only an hour's ends count.
  90  => 1216  // This ends one hour and begins the next.
  95  => 1403  // The reading that reports an hour isn't its end.
  210 => 1308
}

// ---- The learned rate ----

fn learned_rate(tank: Tank) -> Int { tank.cooling_rate() else panic("no rate was learned") }

test "the true rate is learned to within 10%, whatever the label says" {
  var home = Simulator {
    watts_per_kelvin: each(0.9, 1.5, 3.0),
    seconds_per_reading: each(60, 300),
    element_layer: each(0, 1),
  }

  var tank = Tank.new(family_heater)
  expect tank.cooling_rate() is none
  _ = feed(edit tank, home.run(7 * day))
  truth = whole(home.watts_per_kelvin * 1000.0)
  expect (learned_rate(tank) - truth).abs() <= truth / 10
}

test "accounts use the learned rate" {
  var home = Simulator {}, tank = Tank.new(Heater { ..family_heater, label_loss_watts: 200 })
  _ = feed(edit tank, home.run(7 * day))
  home.lost_joules = 0.0
  loss = feed(edit tank, home.run(day)).sum(update => update.report?.account.loss_wh else 0)
  truth = whole(home.lost_joules / 3600.0)
  expect (loss - truth).abs() <= truth / 10
}

test "a draw that's too small to reach a sensor is missed, but doesn't spoil the rate" {
  var home = Simulator { taps: [Tap { from: 3 * hour, minutes: 1, liters_per_minute: 4.0 }] }
  var tank = Tank.new(family_heater)
  expect feed(edit tank, home.run(7 * day)).all(update => update.draw is none)
  expect (learned_rate(tank) - 1500).abs() <= 150
}

test "one drafty day barely moves the rate" {
  var home = Simulator {}, tank = Tank.new(family_heater)
  _ = feed(edit tank, home.run(7 * day))
  before = learned_rate(tank)
  home.watts_per_kelvin = 6.0
  _ = feed(edit tank, home.run(day))
  expect (learned_rate(tank) - before).abs() <= before / 20
}

fn excused_after(rates: [Rate]) -> Int {
  heater = family_heater.validated()
  var cooling = Cooling.new(heater)
  for rate in rates { cooling.learn(rate) }
  cooling.excused_rate(heater)
}

test excused_after {
  []                   => 1511
  [2000]               => 2000
  [100, 200, 900]      => 1511
  [2000, 100, 200]     => 2000
  [100, 200, 900, 950] => 900
}

// ---- Failing insulation ----

// The limit on each of nine days that all cool alike.
fn limits(fall: Int) -> List<Int> {
  readings = List.filled_by(10, date => date).flat_map(date => quiet_date(date, 3, fall))
  reports(watch(readings)).map(report => report.insulation_evidence.limit)
}

// The label's rate is 1,511, and a limit is 40% above the rate that it goes by.
test limits {
  20  => [4230, 4230, 4230, 4230, 4230, 4230, 4230, 1964, 1964]  // Its own 1,403.
  5   => [4230, 4230, 4230, 4230, 4230, 4230, 4230, 1057, 1057]  // Half the label, and not 349.
  100 => [4230, 4230, 4230, 4230, 4230, 4230, 4230, 4230, 4230]  // Twice it, and not 7,196.
}

test "a rate that's right on the limit isn't suspect" {
  expect InsulationEvidence { quiet_hours: 3, rate: 1964, limit: 1964 }.finding() == :no_sign
  expect InsulationEvidence { quiet_hours: 3, rate: 1965, limit: 1964 }.finding() == :suspect
}

test "insulation that slowly fails is noticed" {
  var home = Simulator { element_layer: each(0, 1) }, tank = Tank.new(family_heater)
  days = List.filled_by(60, i => i).flat_map(i => {
    home.watts_per_kelvin = 1.5 * (1.0 + F64(max(i - 10, 0)) / 50.0)
    reports(feed(edit tank, home.run(day)))
  })

  // It's 40% worse on day 30.
  raised = first_warning(days, report => report.failing_insulation) else panic("no warning")
  expect 30 <= raised <= 40
  expect days[59].failing_insulation.warning == :standing
}

test "insulation that was bad from the start is judged by the label" {
  var home = Simulator { watts_per_kelvin: 5.0 }
  days = reports(watch(home.run(6 * day)))
  expect first_warning(days, report => report.failing_insulation) == 4
  expect days[5].failing_insulation.since_day == first_day
}

test "a room that's 10 K colder than stated isn't failing insulation" {
  days = days_after(Simulator {}, 8, 14, home => home.room = 10.0)
  expect first_warning(days, report => report.failing_insulation) is none
}
