// Spells out the claims on `Tank.push`, one subject at a time. None of this runs, and its numbers
// are those of README.md and NOTES.md, not the code's constants.
//
// Each `keeps_` function is about a push that succeeded, and compares the tank before it with the
// tank after. A subject's own terms come next, and proved.stet builds on those too.

part of tankwatch

import ./conditions { supply_off }
import ./cooling { is_median, own_rate, rate_between }
import ./draws { excess_fall }
import ./stall { is_stalled }

// ---- Days ----

// A day is reported by the first reading after it.
spec fn keeps_days(before: Tank, reading: Reading, update: Update, after: Tank) -> Bool {
  date = after.heater.day_of(reading.time)
  after.day() == max(date, before.day() else date) and match before.day() {
    none => update == Update {}
    some(day) => update.report?.account.day == if after.day() == day { none } else { some(day) }
  }
}

pub spec fn Tank.last(self) -> Reading? { @run?.last }

pub spec fn Tank.day(self) -> Int? { @run?.today.day }

spec fn Tank.is_next(self, time: Int) -> Bool {
  if @run is some(run) { time > run.last.time } else { true }
}

// ---- Accounts ----

spec fn keeps_accounts(before: Tank, reading: Reading, update: Update, after: Tank) -> Bool {
  balances = if update.report is some(report) { report.account.balances() }

  // Metered energy and stored heat pass from one account to the next.
  passes_energy = after.open_joules() + 3600 * (update.report?.account.reheating_wh else 0)
    == before.open_joules() + before.metered_joules(reading)
  passes_heat = if before.opening_wh() is some(opening) {
    (update.report?.account.opening_wh else opening) == opening
      and after.opening_wh() == (update.report?.account.closing_wh else opening)
  }

  // What's owed only changes at a day's end. Then it's at most half the heat of a full tank, and
  // nothing if that day had any use.
  heater = after.heater
  limits_owed = match update.report {
    none => after.owed_wh() == before.owed_wh()
    some(report) => (report.account.use_wh == 0 or after.owed_wh() == 0)
      and 2 * 3_600_000 * after.owed_wh()
        <= heater.liters * 4186 * (heater.thermostat - heater.inlet)
  }

  balances and passes_energy and passes_heat and limits_owed
}

pub spec fn Tank.open_joules(self) -> Int { @run?.ledger.open_joules() else 0 }

// The energy that a reading would bring. After a gap, nobody knows.
pub spec fn Tank.metered_joules(self, reading: Reading) -> Int {
  seconds = reading.time - (@run?.last.time else reading.time)
  if seconds <= 16 * 60 { reading.watts * seconds } else { 0 }
}

pub spec fn Tank.opening_wh(self) -> Int? { @run?.ledger.opening_wh() }

spec fn Tank.owed_wh(self) -> Int { @run?.ledger.owed_wh else 0 }

// ---- Held-off time ----

spec fn keeps_free_time(before: Tank, reading: Reading, update: Update, after: Tank) -> Bool {
  is_free = after.conditions.supply != supply_off and after.conditions.thermostat >= 40_000

  // Within a day, a reading that's held off adds no free time.
  report = update.report else return is_free or after.free_seconds() == before.free_seconds()

  // A day says nothing about the element or a trickle unless 30 of its minutes weren't held off.
  free_seconds = report.account.observed_seconds - report.account.held_off_seconds
  needs_free_time = free_seconds >= 30 * 60
    or (report.dead_element.finding is :unknown and report.trickle.finding is :unknown)

  // At a day's end, a reading that's held off or follows a gap adds none on either side. Any other
  // adds its time before midnight to the day that ends, and the rest to the next. That's midnight
  // by the latest offset, but no earlier than the last reading.
  shares_step = before.last() is some(last) and {
    end = max((report.account.day + 1) * 86_400 - after.heater.utc_offset_seconds, last.time)
    counts = is_free and reading.time - last.time <= 960
    free_seconds == before.free_seconds() + (if counts { end - last.time } else { 0 })
      and after.free_seconds() == if counts { reading.time - end } else { 0 }
  }

  needs_free_time and shares_step
}

pub spec fn Tank.free_seconds(self) -> Int { @run?.ledger.free_seconds() else 0 }

// ---- Warnings ----

spec fn keeps_count(before: Tank, update: Update, after: Tank, fault: Fault) -> Bool {
  (was, is_now) = (before.suspect_days(fault), after.suspect_days(fault))

  // A suspect report adds one day, and only a report with no sign of the fault can take any away.
  counts_days = is_now == was + (if update.suspects(fault) { 1 } else { 0 })
    or (is_now == 0 and update.clears(fault))

  // A report has a warning just when there have been enough suspect days. It's raised each time
  // that the count gets there, however many have come and gone.
  needed = days_for_warning(fault)
  warns = if update.report is some(report) {
    update.warns_of(fault) == (is_now >= needed)
      and (report.health(fault).warning is :raised) == (was < needed <= is_now)
  }

  counts_days and warns
}

spec fn keeps_element_rules(before: Tank, update: Update, after: Tank) -> Bool {
  report = update.report else return true

  // Until there's a warning, no suspect day outlasts one on which the element was seen to work.
  has_no_warning = before.suspect_days(:dead_element) < days_for_warning(:dead_element)
  working_clears = if has_no_warning and report.element_evidence.symptom == :working {
    after.suspect_days(:dead_element) == 0
  }

  // An element that has stopped never loses a suspect day, since that takes some heating.
  only_heating_clears = if update.clears(:dead_element) {
    report.element_evidence.peak_watts * 100 >= after.heater.element_watts * 2
  }

  working_clears and only_heating_clears
}

// A day is suspect of a trickle just when it has no long rest, and an outflow of both 70 W and
// 0.35 W a liter, rounded down.
spec fn keeps_trickle_rule(heater: Heater, update: Update) -> Bool {
  evidence = update.report?.trickle_evidence else return true
  update.suspects(:trickle)
    == (evidence.longest_rest_seconds < 4 * 3600
      and evidence.outflow_watts is some(watts)
      and watts >= 70
      and (watts + 1) * 100 > heater.liters * 35)
}

pub spec fn Tank.suspect_days(self, fault: Fault) -> Int {
  @run?.inspection.suspect_days(fault) else 0
}

pub spec fn days_for_warning(fault: Fault) -> Int {
  if fault is :failing_insulation { 5 } else { 3 }
}

// ---- Draws ----

spec fn keeps_draws(before: Tank, reading: Reading, update: Update, after: Tank) -> Bool {
  // Draws and quiet hours are reported in order, and never overlap.
  is_in_order = if update.draw is some(draw) {
    before.reported_until() <= draw.start < draw.end <= after.reported_until()
  }

  // A fall that's large enough is a draw.
  opens = if before.last() is some(last) and reading.time - last.time <= 960 {
    fall = before.fall_so_far() + excess_fall(last, reading)
    if fall >= 1000 {
      after.open_draw() is some(draw) and draw.start <= last.time and draw.end == reading.time
    } else {
      after.fall_so_far() == max(fall, 0)
    }
  }

  // A draw stays open until it's reported.
  stays_open = if before.open_draw() is some(draw) {
    update.draw == draw
      or (after.open_draw() is some(longer)
        and longer.start == draw.start
        and longer.end >= draw.end)
  }

  // It's reported at a gap, or once the fall has stopped and five minutes have passed.
  is_reported = if before.open_draw() is some(draw) and before.last() is some(last) {
    has_stopped = before.fall_so_far() + excess_fall(last, reading) <= 0
    (update.draw is not none)
      == (reading.time - last.time > 960 or (has_stopped and reading.time >= draw.end + 300))
  }

  is_in_order and opens and stays_open and is_reported
}

pub spec fn Tank.reported_until(self) -> Int { @run?.activity.reported_until() else 0 }

pub spec fn Tank.open_draw(self) -> Span? { @run?.activity.open_draw() }

pub spec fn Tank.fall_so_far(self) -> Int { @run?.activity.fall_so_far() else 0 }

// ---- Quiet hours ----

// A quiet hour runs from one reading that was pushed to another, and only through calm steps. Each
// of its ends keeps the room that applied to that reading.
spec fn keeps_quiet_hours(before: Tank, reading: Reading, update: Update, after: Tank) -> Bool {
  is_reported = if update.quiet is some(quiet) {
    update.draw is none
      and before.reported_until() <= quiet.start < quiet.end <= after.reported_until()
      and before.quiet_from()?.time == quiet.start
      and before.quiet_to()?.time == quiet.end
  }

  stays_calm = if after.quiet_from() is some(from) and from != reading {
    before.quiet_from() is some(earlier)
      and (from == earlier or from == before.quiet_to())
      and before.last() is some(last)
      and reading.time - last.time <= 960
      and reading.watts * 100 < after.heater.element_watts * 2
      and after.open_draw() is none
  }

  keeps_start = if after.quiet_from() is some(from) {
    after.quiet_from_room()
      == if from == reading {
        after.conditions.room
      } else if from == before.quiet_from() {
        before.quiet_from_room()
      } else {
        before.quiet_to_room()
      }
  }

  keeps_end = if after.quiet_to() is some(to) {
    (to == reading or to == before.quiet_to())
      and after.quiet_to_room()
        == if to == reading { after.conditions.room } else { before.quiet_to_room() }
  }

  is_reported and stays_calm and keeps_start and keeps_end
}

pub spec fn Tank.quiet_from(self) -> Sample? { @run?.activity.quiet_from() }

pub spec fn Tank.quiet_to(self) -> Sample? { @run?.activity.quiet_to() }

pub spec fn Tank.quiet_from_room(self) -> Int { @run?.activity.quiet_from_room() else 0 }

pub spec fn Tank.quiet_to_room(self) -> Int { @run?.activity.quiet_to_room() else 0 }

// ---- The cooling rate ----

spec fn keeps_rates(before: Tank, update: Update, after: Tank) -> Bool {
  // Today's rates are those of its quiet hours.
  hours = before.cooling.hours + if update.quiet is none { 0 } else { 1 }
  sum = before.cooling.rate_sum + if update.quiet is none { 0 } else { before.quiet_rate() }
  adds_hours = match update.report {
    none => after.cooling.hours == hours and after.cooling.rate_sum == sum
    some(report) => after.cooling.hours == 0
      and report.insulation_evidence.quiet_hours == hours
      and report.insulation_evidence.rate == own_rate(hours, sum, update.suspects(:trickle))
  }

  // Only a day's own rate changes what's learned.
  learns = match update.report?.insulation_evidence.rate {
    none =>
      after.recent_rates() == before.recent_rates() and after.cooling.rate == before.cooling.rate
    some(rate) => after.recent_rates() == before.recent_rates().last_items(6) + [rate]
      and is_median(after.cooling.rate, after.recent_rates())
  }

  adds_hours and learns
}

spec fn Tank.quiet_rate(self) -> Int {
  from = @quiet_from() else return 0
  rate_between(@heater, from, @quiet_to() else from, @quiet_from_room(), @quiet_to_room())
}

pub spec fn Tank.recent_rates(self) -> [Int] { @cooling.recent_rates() }

pub spec fn Tank.learned(self) -> Cooling { @cooling }

// ---- The alert ----

spec fn keeps_alert(before: Tank, reading: Reading, update: Update, after: Tank) -> Bool {
  (heater, conditions) = (after.heater, after.conditions)

  // A stall runs from the reading before its first, and any other reading or a gap ends it.
  follows_stall = if before.last() is some(last)
      and reading.time - last.time <= 960
      and is_stalled(heater, conditions, reading) {
    after.stalled_since() == (before.stalled_since() else last.time)
  } else {
    after.stalled_since() is none
  }

  // An alert is raised just when a stall has lasted 30 minutes and none stands.
  is_raised = (update.alert is not none)
    == (before.alert_since() is none
      and after.stalled_since() is some(since)
      and reading.time - since >= 30 * 60)
  has_figures = if update.alert is some(raised) {
    raised.since == after.stalled_since()
      and raised.shower_liters == after.heat_remaining()?.shower_liters
  }

  // It stands until a reading is heating, with its bottom at least halfway to the setting.
  ends = update.alert_ended
    == (before.alert_since() is not none
      and before.last() is some(last)
      and reading.time - last.time <= 960
      and reading.watts * 100 >= heater.element_watts * 2
      and reading.bottom - heater.inlet >= conditions.thermostat - reading.bottom)
  stands = after.alert_since()
    == if update.alert_ended { none } else { update.alert?.since else before.alert_since() }

  follows_stall and is_raised and has_figures and ends and stands
}

pub spec fn Tank.stalled_since(self) -> Time? { @run?.stall.since }

// ---- Terms that only proved.stet uses ----

pub spec fn Tank.watched_heater(self) -> Heater { @heater }

// Says that it has this heater, but perhaps another offset.
pub spec fn Tank.watches(self, heater: Heater) -> Bool {
  @heater == Heater { ..heater, utc_offset_seconds: @heater.utc_offset_seconds }
}

// Says that two tanks are alike in all that draws, quiet hours and alerts come from.
pub spec fn Tank.follows_like(self, other: Tank) -> Bool {
  @conditions == other.conditions
    and @last() == other.last()
    and @run?.activity == other.run?.activity
    and @run?.stall == other.run?.stall
}

pub spec fn Tank.latest_conditions(self) -> Conditions { @conditions }
