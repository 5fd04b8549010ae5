import ./fixtures {
  at, day, family_heater, feed, first_day, for_days, hour, jittery, reports, steady, told, watch,
}
import ./reading { Reading }
import ./simulator { Simulator, Tap, whole }
import ./tankwatch { Tank, Update }

fn accounts_in(updates: [Update]) -> List<Account> {
  reports(updates).map(report => report.account)
}

fn accounts_of(readings: [Reading]) -> List<Account> { accounts_in(watch(readings)) }

test "use is within 1% of the simulator's true figure" {
  var home = Simulator {
    element_layer: 0,
    seconds_per_reading: each(30, 60, 300),
    heats_until: each(day, 6 * hour),
  }

  accounts = accounts_of(home.run(10 * day))
  use = whole(home.drawn_joules / 3600.0)
  expect accounts.size == 10
  expect (accounts.sum(account => account.use_wh) - use).abs() <= use / 100
}

// A draw leaves cold water below a raised element. Later reheats warm it, with no draw to blame.
test "the use that the sensors can't see is stated as unexplained" {
  var home = Simulator { element_layer: 1, seconds_per_reading: each(30, 60, 300) }
  accounts = accounts_of(home.run(10 * day))
  use = whole(home.drawn_joules / 3600.0)
  loss = whole(home.lost_joules / 3600.0)
  expect (accounts.sum(account => account.use_wh) - use).abs() <= use * 7 / 100
  expect (accounts.sum(account => account.use_wh + account.unexplained_wh) - use).abs() <= use / 100
  expect (accounts.sum(account => account.loss_wh) - loss).abs() <= loss / 20
}

test "a tank that nobody draws from has no use" {
  var home = Simulator { taps: [] }
  expect accounts_of(home.run(5 * day)).all(account => account.use_wh == 0)
}

test "a step across midnight is shared between its days" {
  var tank = Tank.new(family_heater)
  updates = feed(edit tank, [at(day - 120, 56_000, 56_000), at(day + 480, 58_000, 58_000, 3000)])

  // Two of the ten minutes are before midnight. The loss is 1.511 W/K at 37 K above the room.
  expect updates[0].report?.account == Account {
    day: first_day,
    observed_seconds: 120,
    held_off_seconds: 0,
    reheating_wh: 100,
    use_wh: 0,
    loss_wh: 2,
    stored_change_wh: 93,
    unexplained_wh: 5,
    opening_wh: 10_697,
    closing_wh: 10_790,
  }

  today = tank.account_so_far() else panic("it has had readings")
  expect (today.day, today.reheating_wh, today.opening_wh) == (first_day + 1, 400, 10_790)
}

test "the slow start of a draw counts as use" {
  var tank = Tank.new(family_heater)
  _ = feed(edit tank, List.filled_by(11, i => at(i * 10, bottom: 60_000 - i * 200)))

  // A fall of 2 K in half the tank is 232.6 Wh, of which 1.6 were standing loss.
  expect tank.account_so_far()?.use_wh == 231
}

test "parts of a watt-hour are carried to the next day" {
  readings = [1, 2, 3, 4].flat_map(n => [at(n * day - 900), at(n * day, watts: 3)])
  expect accounts_of(readings).map(account => account.reheating_wh) == [0, 1, 1, 1]
}

test "what changes in a gap is unexplained, and days with no readings have no account" {
  accounts = accounts_of([at(0), at(3 * day + 60, 50_000, 50_000, 3000), at(4 * day)])
  expect accounts.map(account => account.day - first_day) == [0, 3]
  expect accounts.map(account => account.unexplained_wh) == [0, 2325]
  expect accounts.all(account => account.reheating_wh == 0 and account.observed_seconds == 0)
}

test "an overstated draw before midnight doesn't make the next day's use negative" {
  accounts =
    accounts_of([at(day - 60), at(day, bottom: 20_000), at(day + 900, watts: 3000), at(2 * day)])
  expect accounts[1].use_wh == 0 and accounts[1].unexplained_wh < 0
}

test "a quarter-hourly meter with a second's jitter loses no energy" {
  [account] = accounts_of(jittery(at(0, watts: 100), 1)) else panic("one day has ended")
  expect (account.reheating_wh, account.observed_seconds) == (2400, day)
}

fn reheating_after(seconds: Int) -> Int? {
  var tank = Tank.new(family_heater)
  _ = feed(edit tank, [at(0), at(seconds, watts: 1500)])
  tank.account_so_far()?.reheating_wh
}

test reheating_after {
  960 => 400
  961 => 0
}

data Jolt {
  seconds: Int where 1 <= it <= 960,
  repeats: Int where 1 <= it <= 200,
  watts: Int where 0 <= it <= 100_000,
  top: Int where -20_000 <= it <= 110_000,
  bottom: Int where -20_000 <= it <= 110_000,
}

test "each day gets the energy of its own seconds, whatever the readings" (jolts: [Jolt]) {
  var readings: List<Reading> = [at(0)], now = 0
  var joules_by_day = Map<Int, Int>()
  for jolt in jolts.first_items(10) {
    for _ in 0..jolt.repeats {
      before_midnight = min(jolt.seconds, day - now % day)
      joules_by_day.get_or_insert(now / day, 0) += jolt.watts * before_midnight
      joules_by_day.get_or_insert(now / day + 1, 0) += jolt.watts * (jolt.seconds - before_midnight)
      now += jolt.seconds
      readings.push(at(now, jolt.top, jolt.bottom, jolt.watts))
    }
  }

  accounts = accounts_of(readings)
  expect accounts.size == now / day

  var joules = 0
  for i, account in accounts {
    joules += joules_by_day.get(i) else panic("every day had readings")
    expect account.observed_seconds == day
    expect accounts[..i + 1].sum(earlier => earlier.reheating_wh) == joules / 3600
  }
}

// The tank is as warm as the room on average, so it has no standing loss. The draw ends at noon.
test "a draw that's never reheated stops making missing heat into use after a day" {
  accounts = accounts_of(
    [at(12 * hour - 300, 35_000, 15_000)]
      + steady(at(12 * hour, 30_000, 10_000), day - 300)
      + [at(36 * hour, 29_500, 10_000)]
      + steady(at(36 * hour + 300, 29_500, 9_600), 300)
      + steady(at(36 * hour + 900, 30_000, 10_000), 12 * hour)
  )

  // In the day's last step, half the tank fell by 0.5 K. What came after that isn't use.
  expect accounts.map(account => account.use_wh) == [1162, 58]
}

// The reheat's 250 Wh warm nothing. The tank has settled from it at minute 35, and the draw comes
// a cycle later.
test "a cycle ends after a reheat, even if that's during a gap" {
  reheat = [at(0), at(300, watts: 3000), at(1200), at(1800)]
  resumed = at(1800 + each(960, 961))
  var tank = Tank.new(family_heater)
  _ = feed(edit tank, reheat + [resumed, at(3060, bottom: 50_000)])

  // Half the tank fell by 10 K, which is 1,163 Wh, and 5 of those were standing loss.
  expect tank.account_so_far()?.use_wh == 1158
}

// The model in model.tests shares the library's rules, and this shares only physics. The tank is
// always mixed and its sensors are perfect, so there's nothing for the accounts to miss.
test "each day's use and loss are true to 3 Wh for a year, in an ideal tank" {
  var readings: List<Reading> = [at(0)], celsius = 60.0, is_heating = false
  var used = List.filled(365, 0.0), lost = List.filled(365, 0.0)
  for minute in 0..365 * 1440 {
    date = minute / 1440
    is_drawing = minute % 1440 - 420 is 0..=7 or 0 <= minute % 1440 - 1080 < date % 11
    is_heating = celsius < if is_heating { 60.0 } else { 55.0 }
    watts = if is_heating { 3000 } else { 0 }
    use = if is_drawing { 9.0 * 4186.0 * (celsius - 10.0) } else { 0.0 }
    loss = 68.0 / 45.0 * (celsius - 20.0) * 60.0
    celsius += (F64(watts * 60) - use - loss) / (200.0 * 4186.0)
    used[date] += use / 3600.0
    lost[date] += loss / 3600.0
    water = whole(celsius * 1000.0)
    readings.push(at((minute + 1) * 60, water, water, watts))
  }

  accounts = accounts_of(readings)
  expect accounts.size == 365
  for date, account in accounts {
    expect (account.use_wh - whole(used[date])).abs() <= 3
    expect (account.loss_wh - whole(lost[date])).abs() <= 3
    expect account.unexplained_wh.abs() <= 3
  }
}

// What the accounts add up to, and the true use.
data Tally { use: Int = 0, unexplained: Int = 0, truth: Int = 0 }

// The home's tap only runs on one day in `every_days`.
fn tally_of(take home: Simulator, tap: Tap, every_days: Int, days: Int) -> Tally {
  var tank = Tank.new(family_heater), tally = Tally {}
  for i in 0..days {
    home.taps = if i % every_days == 0 { [tap] } else { [] }
    for report in reports(home.run_told(edit tank, day)) {
      tally.use += report.account.use_wh
      tally.unexplained += report.account.unexplained_wh
    }
  }

  Tally { ..tally, truth: whole(home.drawn_joules / 3600.0) }
}

test "use isn't doubled in a home on a night timer that draws every second day" {
  home = Simulator { heats_until: 6 * hour, seconds_per_reading: 300 }
  tap = Tap { from: 19 * hour, minutes: 4, liters_per_minute: 7.0 }
  Tally { use, truth, .. } = tally_of(home, tap, 2, 56)
  expect truth == 41_474 and (use - truth).abs() <= truth / 5
}

data Habit {
  timer_hours: Int where 3 <= it <= 24,
  every_days: Int where 1 <= it <= 7,
  tap_hour: Int where 0 <= it < 24,
  tap_minutes: Int where 1 <= it <= 16,
}

// The last draw may still be overstated when the run ends, by up to half a tank's heat.
test "use never adds up to much more than was drawn, on any timer or days" (habit: Habit) {
  set_time_limit(120s)
  home = Simulator { heats_until: habit.timer_hours * hour, seconds_per_reading: 300 }
  tap = Tap { from: habit.tap_hour * hour, minutes: habit.tap_minutes, liters_per_minute: 7.0 }
  Tally { use, unexplained, truth } = tally_of(home, tap, habit.every_days, 56)
  expect use <= truth + truth / 5 + 5814

  // Smaller draws may never reach a sensor, and nor may part of a larger one.
  if habit.tap_minutes >= 4 { expect use > 0 and use + unexplained >= truth * 4 / 5 }
}

// Most of its cold water lies below the element, and later reheats warm that with no draw to blame.
test "what the sensors miss of a draw as the timer comes on is stated as unexplained" {
  home = Simulator { heats_until: 3 * hour, seconds_per_reading: 300 }
  expect tally_of(home, Tap { from: 0, minutes: 4, liters_per_minute: 7.0 }, 1, 56)
    == Tally { use: 31_818, unexplained: 49_105, truth: 81_322 }
}

test "a day's shortfall comes off the next use" {
  readings = for_days(40, time => {
    second = time % (2 * day)
    bottom = if 19 * hour <= second <= 25 * hour + 1500 { 30_000 } else { 60_000 }
    at(time, bottom: bottom, watts: if 0 < second - 25 * hour <= 1800 { 3000 } else { 0 })
  })

  var tank = Tank.new(family_heater)
  accounts = accounts_in(feed(edit tank, readings, restarts: each(false, true)))
  expect accounts[..4].map(account => account.use_wh) == [2152, 0, 1500, 0]
  expect accounts[1..4].map(account => account.unexplained_wh) == [-1988, 1988, -1988]
  expect accounts.sum(account => account.use_wh) == 30_652
  expect accounts.sum(account => account.reheating_wh) == 30_000
}

// A tank that's drawn from on day 1, leaps to 95 degrees on day 2, and falls back at 19:00 on a
// later day.
fn overheated_until(last_day: Int) -> List<Reading> {
  for_days(last_day, time => {
    if 25 * hour <= time < last_day * day - 5 * hour { return at(time, 95_000, 95_000) }
    at(time, bottom: if 19 * hour <= time < 25 * hour { 30_000 } else { 60_000 })
  })
}

test "no more than half a tank's heat is owed" {
  var tank = Tank.new(family_heater)
  accounts = accounts_in(feed(edit tank, overheated_until(3), restarts: each(false, true)))
  expect (accounts[1].use_wh, accounts[1].unexplained_wh) == (0, -11_628)
  expect accounts[2].use_wh == 2326
}

test "what's owed outlasts idle days, and goes by the setting that the tank was made with" {
  var tank = Tank.new(family_heater)
  tank.set_conditions(told(each(40_000, 95_000)))
  readings = overheated_until(9)
  expect accounts_in(feed(edit tank, readings))[1..].map(account => account.use_wh)
    == [0, 0, 0, 0, 0, 0, 0, 2326]
}

test "a reset of the clock drops what's owed" {
  var tank = Tank.new(family_heater)
  readings = overheated_until(3)
  _ = feed(edit tank, readings[..49 * 12])
  tank.reset_clock()
  accounts = accounts_in(feed(edit tank, readings[49 * 12..], restarts: each(false, true)))
  expect accounts.map(account => account.use_wh) == [8139]
}
