// The rules that are about a tank's whole history, proved for any calls that a gateway can make.
// Each function plays a gateway that makes the calls and notes down what it sees. Its notes begin
// again at `reset_clock`, since times from before that can't be compared with those after.

import ./conditions { Conditions, ValidConditions, supply_off }
import ./cooling { is_median, own_rate, rate_between }
import ./draws { excess_fall }
import ./heater { ValidHeater }
import ./inspection { Fault }
import ./ledger { Account }
import ./reading { Reading, Span }
import ./stall { is_stalled }
import ./tankwatch { Tank, Update, days_for_warning }

// A restart is a `save`, and then a `restore` of those bytes.
pub type Call =
  | push(Reading)
  | set_conditions(Conditions)
  | set_utc_offset(Int)
  | restart
  | reset_clock

// These are proved never to happen.
type RestoreFailed {}
type NeverPushed {}

// Makes a call. If that's a reading which the tank takes, it returns the reading and its update.
fn perform(edit tank: Tank, call: Call) -> (Reading, Update)? {
  match call {
    :push(reading) => return (reading, tank.push(reading) catch _ { return none })
    :set_conditions(conditions) => tank.set_conditions(conditions) catch _ { return none }
    :set_utc_offset(seconds) => tank.set_utc_offset(seconds) catch _ { return none }
    :restart => tank = Tank.restore(tank.save()) else fail RestoreFailed {}
    :reset_clock => tank.reset_clock()
  }

  none
}

// The conditions that apply after a call, which are the latest that were in range.
fn conditions_after(before: ValidConditions, call: Call) -> ValidConditions {
  :set_conditions(told) = call else return before
  told.validated() catch _ { before }
}

// Returns the draws and the quiet hours that were reported.
pub fn draws_and_quiet_hours(heater: ValidHeater, calls: [Call]) -> (List<Span>, List<Span>) {
  // No period that trains the cooling rate overlaps a draw, even one that's reported later.
  claim succeeds and are_apart(result.0, result.1)

  var tank = Tank.new(heater), draws = List<Span>(), hours = List<Span>()
  for call in calls {
    invariant every draw in draws { draw.end <= tank.reported_until() }
    invariant every hour in hours { hour.end <= tank.reported_until() }

    if call is :reset_clock { (draws, hours) = ([], []) }
    (_, update) = perform(edit tank, call) else continue
    if update.draw is some(draw) { draws.push(draw) }
    if update.quiet is some(hour) { hours.push(hour) }
  }

  (draws, hours)
}

spec fn are_apart(draws: [Span], hours: [Span]) -> Bool {
  every draw in draws {
    every hour in hours { draw.end <= hour.start or hour.end <= draw.start }
  }
}

// Returns the readings that were taken, and the quiet hours that were reported.
pub fn readings_and_quiet_hours(heater: ValidHeater, calls: [Call]) -> (List<Reading>, List<Span>) {
  // This goes by the readings, so it doesn't hold of a tank that overlooks draws.
  claim succeeds and every hour in result.1 { only_stood(heater, result.0, hour.start, hour.end) }

  var tank = Tank.new(heater), taken = List<Reading>(), hours = List<Span>()
  for call in calls {
    invariant tank.watches(heater) and tank.last() == taken.last()
    invariant every reading in taken { tank.last() is some(last) and reading.time <= last.time }
    invariant every hour in hours { tank.last() is some(last) and hour.end <= last.time }
    invariant every hour in hours { only_stood(heater, taken, hour.start, hour.end) }
    invariant if tank.quiet_from() is some(from) and tank.last() is some(last) {
      only_stood(heater, taken, from.time, last.time) and every reading in taken {
        if reading.time >= from.time { excess_fall(reading, last) <= tank.fall_so_far() }
      }
    }

    if call is :reset_clock { (taken, hours) = ([], []) }
    (reading, update) = perform(edit tank, call) else continue
    taken.push(reading)
    if update.quiet is some(hour) { hours.push(hour) }
  }

  (taken, hours)
}

// Between two times there's no gap, no heating, and no two readings whose fall makes a draw.
spec fn only_stood(heater: ValidHeater, readings: [Reading], start: Int, end: Int) -> Bool {
  every j in 1..readings.size {
    if start < readings[j].time <= end {
      readings[j].time - readings[j - 1].time <= 16 * 60
        and readings[j].watts * 100 < heater.element_watts * 2
        and every i in 0..j {
          if start <= readings[i].time { excess_fall(readings[i], readings[j]) < 1000 }
        }
    }
  }
}

// Works the cooling rate out from outside the tank. All that it goes by is the readings that were
// pushed at the ends of the quiet hours, their rooms, and which days were suspect of a trickle.
pub fn rate_is_from_quiet_hours(heater: ValidHeater, calls: [Call]) -> ProofOnly<Bool> {
  claim succeeds and result

  var tank = Tank.new(heater), conditions = heater.usual_conditions()
  var pushed = Map<Int, (Reading, Int)>()
  spec var hour_rates: [Int] = []
  spec var day_rates: [Int] = []
  for call in calls {
    invariant tank.watches(heater) and tank.latest_conditions() == conditions
    invariant if tank.quiet_from() is some(from) {
      pushed.get(from.time) == (from, tank.quiet_from_room())
    }

    invariant if tank.quiet_to() is some(to) { pushed.get(to.time) == (to, tank.quiet_to_room()) }
    invariant tank.learned().hours == hour_rates.size
      and tank.learned().rate_sum == hour_rates.sum()
    invariant tank.recent_rates() == day_rates.last_items(7)
    invariant if day_rates.is_empty() {
      tank.learned().rate == heater.label_loss_watts * 1000 / 45
    } else {
      is_median(tank.learned().rate, tank.recent_rates())
    }

    // A reset drops the current day, and keeps those that have ended.
    if call is :reset_clock {
      spec hour_rates = []
    }

    conditions = conditions_after(conditions, call)
    (reading, update) = perform(edit tank, call) else continue
    pushed[reading.time] = (reading, conditions.room)
    if update.quiet is some(hour) {
      (from, from_room) = pushed.get(hour.start) else fail NeverPushed {}
      (to, to_room) = pushed.get(hour.end) else fail NeverPushed {}
      spec hour_rates = hour_rates + [rate_between(heater, from, to, from_room, to_room)]
    }

    if update.report is not none {
      spec own = own_rate(hour_rates.size, hour_rates.sum(), update.suspects(:trickle))
      spec day_rates = if own is some(rate) { day_rates + [rate] } else { day_rates }
      spec hour_rates = []
    }
  }

  learned = tank.cooling_rate()
  proof_only(
    if learned is some(rate) {
      is_median(rate, day_rates.last_items(7))
    } else {
      day_rates.is_empty()
    }
  )
}

// Says whether there was a warning of a fault, and gives the dates that were suspect of it.
pub fn warning_and_suspect_days(
  heater: ValidHeater,
  calls: [Call],
  fault: Fault,
) -> (Bool, List<Int>) {
  // A warning takes at least three different dates, which is more than any 24 hours can touch,
  // unless a new offset shortens the second.
  claim succeeds and is_rising(result.1)
  claim if succeeds and result.0 { result.1.size >= days_for_warning(fault) >= 3 }

  var tank = Tank.new(heater), has_warned = false, days = List<Int>()
  for call in calls {
    invariant tank.suspect_days(fault) <= days.size
    invariant every day in days { tank.day() is some(today) and day < today }

    if call is :reset_clock { (has_warned, days) = (false, []) }
    (_, update) = perform(edit tank, call) else continue
    if update.warns_of(fault) { has_warned = true }
    if update.report is some(report) and update.suspects(fault) { days.push(report.account.day) }
  }

  (has_warned, days)
}

spec fn is_rising(days: [Int]) -> Bool {
  every i in 1..days.size { days[i - 1] < days[i] }
}

// Returns the readings that were taken, and the accounts, of which the last is the day's so far.
pub fn readings_and_accounts(heater: ValidHeater, calls: [Call]) -> (List<Reading>, List<Account>) {
  claim succeeds and every account in result.1 { account.balances() }
  claim if succeeds { follow_on(result.1) }

  // The accounts hold all the metered energy, to the last whole watt-hour, and no more.
  claim if succeeds {
    0 <= metered_joules(result.0) - 3600 * result.1.sum(account => account.reheating_wh) < 3600
  }

  var tank = Tank.new(heater), taken = List<Reading>(), accounts = List<Account>()
  for call in calls {
    invariant tank.last() == taken.last()
    invariant if accounts.last() is some(latest) {
      tank.opening_wh() == latest.closing_wh and tank.day() is some(today) and latest.day < today
    }

    invariant metered_joules(taken)
      == 3600 * accounts.sum(account => account.reheating_wh) + tank.open_joules()

    if call is :reset_clock { (taken, accounts) = ([], []) }
    (reading, update) = perform(edit tank, call) else continue
    taken.push(reading)
    if update.report is some(report) { accounts.push(report.account) }
  }

  if tank.account_so_far() is some(account) { accounts.push(account) }
  (taken, accounts)
}

// No date has two accounts, and each opens with the stored heat that the one before closed with.
spec fn follow_on(accounts: [Account]) -> Bool {
  every i in 1..accounts.size {
    accounts[i - 1].day < accounts[i].day and accounts[i - 1].closing_wh == accounts[i].opening_wh
  }
}

spec fn metered_joules(readings: [Reading]) -> Int {
  if readings.size < 2 { return 0 }
  last = readings[readings.size - 1]
  seconds = last.time - readings[readings.size - 2].time
  metered_joules(readings[..readings.size - 1])
    + if seconds <= 16 * 60 { last.watts * seconds } else { 0 }
}

// Says whether a day that was held off throughout was ever suspect of a fault, or changed its
// count.
pub fn judges_held_off_day(heater: ValidHeater, calls: [Call], fault: Fault) -> Bool {
  claim succeeds and (fault is :failing_insulation or not result)

  // `was_free` says that some of the day's observed time wasn't held off.
  var tank = Tank.new(heater), conditions = heater.usual_conditions(), count = 0
  var offset: Offset = heater.utc_offset_seconds, last: Reading? = none, was_free = false
  for call in calls {
    invariant tank.watches(heater) and tank.latest_conditions() == conditions
    invariant tank.watched_heater().utc_offset_seconds == offset and tank.last() == last
    invariant tank.suspect_days(fault) == count and (was_free or tank.free_seconds() == 0)

    if call is :reset_clock { (last, was_free, count) = (none, false, 0) }
    if call is :set_utc_offset(seconds) { offset = Offset.of(seconds) else offset }
    conditions = conditions_after(conditions, call)
    (reading, update) = perform(edit tank, call) else continue
    from = replace(edit last, reading) else continue
    is_observed = reading.time - from.time <= 16 * 60
    is_free = is_observed and conditions.supply != supply_off and conditions.thermostat >= 40_000
    report = update.report else {
      was_free = was_free or is_free
      continue
    }

    // The reading that brings a report may have time on either side of the day's end.
    midnight = (report.account.day + 1) * 86_400 - offset
    health = report.health(fault)
    is_judged = health.finding is not :unknown or health.suspect_days != count
    if is_judged and not (was_free or (is_free and from.time < midnight)) { return true }
    (was_free, count) = (is_free and reading.time > midnight, health.suspect_days)
  }

  false
}

type Offset = Int where -14 * 3600 <= it <= 14 * 3600

// A reading that was taken, the conditions that applied to it, and what it did about the alert.
pub data Taken { reading: Reading, conditions: Conditions, alert_stood: Bool, raised_since: Int? }

// The claims are about the last reading, which covers them all, since the calls can stop anywhere.
pub fn readings_and_alerts(heater: ValidHeater, calls: [Call]) -> List<Taken> {
  // An alert takes 30 unbroken minutes of stalled readings, and always comes then, unless one
  // stands.
  claim succeeds
    and if result.last() is some(last) {
      seconds = stalled_seconds(heater, result)
      match last.raised_since {
        none => seconds < 30 * 60 or last.alert_stood
        some(since) =>
          seconds >= 30 * 60 and not last.alert_stood and since == last.reading.time - seconds
      }
    }

  var tank = Tank.new(heater), conditions = heater.usual_conditions()
  var taken = List<Taken>(), stands = false
  for call in calls {
    invariant tank.watches(heater) and tank.latest_conditions() == conditions
    invariant tank.last() == taken.last()?.reading and stands == (tank.alert_since() is not none)
    invariant if tank.last() is some(last) {
      stalled_seconds(heater, taken) == last.time - (tank.stalled_since() else last.time)
    }

    if call is :reset_clock { (taken, stands) = ([], false) }
    conditions = conditions_after(conditions, call)
    (reading, update) = perform(edit tank, call) else continue
    taken.push(Taken {
      reading,
      conditions,
      alert_stood: stands,
      raised_since: update.alert?.since,
    })

    stands = update.alert is not none or (stands and not update.alert_ended)
  }

  taken
}

// How long the last readings have been stalled, with no other reading or gap among them.
spec fn stalled_seconds(heater: ValidHeater, taken: [Taken]) -> Int {
  if taken.size < 2 { return 0 }
  last = taken[taken.size - 1]
  seconds = last.reading.time - taken[taken.size - 2].reading.time
  if seconds > 16 * 60 or not is_stalled(heater, last.conditions, last.reading) { return 0 }
  stalled_seconds(heater, taken[..taken.size - 1]) + seconds
}

// Says whether a gateway that never tells any conditions gets an alert.
pub fn alerts_untold(heater: ValidHeater, calls: [Call]) -> Bool {
  claim succeeds and not result

  var tank = Tank.new(heater)
  for call in calls {
    invariant tank.latest_conditions() == heater.usual_conditions() and tank.alert_since() is none

    if call is :set_conditions(_) { continue }
    (_, update) = perform(edit tank, call) else continue
    if update.alert is not none or tank.alert_since() is not none { return true }
  }

  false
}

// Says whether a tank that's told offsets ever differs from one that isn't, other than in its days.
pub fn offsets_change_events(heater: ValidHeater, calls: [Call]) -> Bool {
  // No offset changes which readings are taken, or any draw, quiet hour or alert.
  claim succeeds and not result

  var shifted = Tank.new(heater), fixed = Tank.new(heater)
  for call in calls {
    invariant shifted.watches(heater) and fixed.watches(heater) and shifted.follows_like(fixed)

    answer = perform(edit shifted, call)
    if call is :set_utc_offset(_) { continue }
    if without_report(answer) != without_report(perform(edit fixed, call)) { return true }
    if shifted.alert_since() != fixed.alert_since() { return true }
  }

  false
}

fn without_report(answer: (Reading, Update)?) -> Update? {
  (_, update) = try answer
  Update { ..update, report: none }
}
