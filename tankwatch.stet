// Breaks a water heater's energy down into use, standing loss and reheating, and watches for wear.
// The caller keeps one Tank for each heater, and pushes that heater's readings into it.

// A panic would abort the gateway, along with every other tank that it watches.
must not panic

part old_saves/releases

import bytes { Bytes }
import crc

import ./activity { Activity }
import ./conditions { BadConditions, Conditions, ValidConditions, supply_off }
import ./cooling { Cooling, is_median, own_rate, rate_between }
import ./draws { excess_fall }
import ./heater { BadHeater, Heat, Heater, ValidHeater }
import ./inspection { Fault, Inspection, Report }
import ./ledger { Account, Ledger }
import ./reading { BadReading, Reading, Sample, Span, Step, Time }
import ./stall { Alert, Stall, is_stalled }
import ./today { Today }

// All that's known about one heater.
pub type Tank {
  heater: ValidHeater,
  conditions: ValidConditions,
  cooling: Cooling,
  run: Run? = none,
}
  claim if @run is some(run) { run.is_valid(run.today) }
  claim @cooling.trained_until <= @reported_until()

// What a reading has brought to light. Most bring nothing.
pub data Update {
  // A draw that has ended.
  draw: Span? = none,
  // An hour in which the tank only stood. Only these train the cooling rate.
  quiet: Span? = none,
  // A day that has ended.
  report: Report? = none,
  // A "not heating" alert that this reading has raised.
  alert: Alert? = none,
  // This reading has ended the alert that stood.
  alert_ended: Bool = false,
}

pub fn Update.suspects(self, fault: Fault) -> Bool {
  @report is some(report) and report.health(fault).finding is :suspect
}

pub fn Update.clears(self, fault: Fault) -> Bool {
  @report is some(report) and report.health(fault).finding is :no_sign
}

pub fn Update.warns_of(self, fault: Fault) -> Bool {
  @report is some(report) and report.health(fault).warning is not :no_warning
}

// Begins to watch a heater.
export fn Tank.new(heater: Heater) -> Tank fails BadHeater {
  claim succeeds
    == (5 <= heater.liters <= 5000
      and 100 <= heater.element_watts <= 100_000
      and 1 <= heater.label_loss_watts <= 2000
      and 40_000 <= heater.thermostat <= 95_000
      and -20_000 <= heater.room <= 40_000
      and 0 <= heater.inlet <= 35_000
      and -14 * 3600 <= heater.utc_offset_seconds <= 14 * 3600)

  valid = heater.validated()
  Tank { heater: valid, conditions: valid.usual_conditions(), cooling: Cooling.new(valid) }
}

// Tells a tank its conditions. They apply to each later reading, and to its whole time since the
// reading before. Conditions that are refused change nothing.
export fn Tank.set_conditions(edit self, conditions: Conditions) fails BadConditions {
  claim succeeds
    == (5000 <= conditions.thermostat <= 95_000
      and -20_000 <= conditions.room <= 40_000
      and 0 <= conditions.supply <= 2)
  claim @conditions == if succeeds { conditions } else { old @conditions }
  claim identical(self, Tank { ..old self, conditions: @conditions })

  @conditions = conditions.validated()
}

// Tells a tank a new offset from UTC, which applies from the time of the last reading. The day in
// progress keeps its date, and ends when that date does by the new offset, or at the last reading
// if it already has. An offset that's refused, as `utc_offset_seconds`, changes nothing.
export fn Tank.set_utc_offset(edit self, seconds: Int) fails BadHeater {
  claim succeeds == (-14 * 3600 <= seconds <= 14 * 3600)
  claim @heater
    == if succeeds { Heater { ..old @heater, utc_offset_seconds: seconds } } else { old @heater }
  claim identical(self, Tank { ..old self, heater: @heater })

  // Telling a tank the offset that it has changes nothing.
  claim if seconds == old @heater.utc_offset_seconds { identical(self, old self) }

  @heater = Heater { ..@heater, utc_offset_seconds: seconds }.validated()
}

// Takes the next reading. One that's refused changes nothing.
export fn Tank.push(edit self, reading: Reading) -> Update fails BadReading {
  claim succeeds == (reading.is_plausible() and old @is_next(reading.time))
  claim if fails { identical(self, old self) }
  claim @conditions == old @conditions

  // A day is reported by the first reading after it, and its account balances.
  claim if succeeds {
    date = @heater.day_of(reading.time)
    @day() == max(date, old @day() else date) and @heater == old @heater
  }

  claim if succeeds and old @day() is some(day) {
    result.report?.account.day == if @day() == day { none } else { some(day) }
  }

  claim if succeeds and old @day() is none { result == Update {} }
  claim if succeeds and result.report is some(report) { report.account.balances() }

  // Metered energy and stored heat pass from one account to the next.
  claim if succeeds {
    @open_joules() + 3600 * (result.report?.account.reheating_wh else 0)
      == old @open_joules() + old @metered_joules(reading)
  }

  claim if succeeds and old @opening_wh() is some(opening) {
    (result.report?.account.opening_wh else opening) == opening
      and @opening_wh() == (result.report?.account.closing_wh else opening)
  }

  // What's owed only changes at a day's end. Then it's at most half the heat of a full tank, and
  // nothing if that day had any use.
  claim if succeeds {
    match result.report {
      none => @owed_wh() == old @owed_wh()
      some(report) => (report.account.use_wh == 0 or @owed_wh() == 0)
        and 2 * 3_600_000 * @owed_wh()
          <= @heater.liters * 4186 * (@heater.thermostat - @heater.inlet)
    }
  }

  // A suspect report adds one day, and only a report with no sign of the fault can take any away.
  claim every fault: Fault {
    if succeeds {
      @suspect_days(fault) == old @suspect_days(fault) + if result.suspects(fault) { 1 } else { 0 }
        or (@suspect_days(fault) == 0 and result.clears(fault))
    }
  }

  // Until there's a warning, no suspect day outlasts one on which the element was seen to work.
  claim if succeeds and old @suspect_days(:dead_element) < days_for_warning(:dead_element) {
    if result.report?.element_evidence.symptom == :working { @suspect_days(:dead_element) == 0 }
  }

  // An element that has stopped never loses a suspect day, since that takes some heating.
  claim if succeeds and result.report is some(report) and result.clears(:dead_element) {
    report.element_evidence.peak_watts * 100 >= @heater.element_watts * 2
  }

  // A warning is raised each time that its count gets there, however many have come and gone.
  claim every fault: Fault {
    if succeeds and result.report is some(report) {
      (report.health(fault).warning is :raised)
        == (old @suspect_days(fault) < days_for_warning(fault) <= @suspect_days(fault))
    }
  }

  // A report has a warning just when there have been enough suspect days.
  claim every fault: Fault {
    if succeeds and result.report is not none {
      result.warns_of(fault) == (@suspect_days(fault) >= days_for_warning(fault))
    }
  }

  // A day is suspect of a trickle just when it has no long rest, and an outflow of both 70 W and
  // 0.35 W a liter, rounded down.
  claim if succeeds and result.report?.trickle_evidence is some(evidence) {
    result.suspects(:trickle)
      == (evidence.longest_rest_seconds < 4 * 3600
        and evidence.outflow_watts is some(watts)
        and watts >= 70
        and (watts + 1) * 100 > @heater.liters * 35)
  }

  // A day says nothing about the element or a trickle unless 30 of its minutes weren't held off.
  claim if succeeds and result.report is some(report) {
    report.account.observed_seconds - report.account.held_off_seconds >= 30 * 60
      or (report.dead_element.finding is :unknown and report.trickle.finding is :unknown)
  }

  // A reading that's held off adds nothing to those minutes, on either side of a midnight.
  claim if succeeds and (@conditions.supply == supply_off or @conditions.thermostat < 40_000) {
    match result.report?.account {
      none => @free_seconds() == old @free_seconds()
      some(account) => @free_seconds() == 0
        and account.observed_seconds - account.held_off_seconds == old @free_seconds()
    }
  }

  // Any other adds its time before midnight to the day that ends, and the rest to the next. That's
  // midnight by the latest offset, but no earlier than the last reading.
  claim if succeeds and result.report?.account is some(account) and old @last() is some(last) {
    end = max((account.day + 1) * 86_400 - @heater.utc_offset_seconds, last.time)
    is_free = @conditions.supply != supply_off and @conditions.thermostat >= 40_000
    counts = is_free and reading.time - last.time <= 960
    account.observed_seconds - account.held_off_seconds
        == old @free_seconds() + (if counts { end - last.time } else { 0 })
      and @free_seconds() == if counts { reading.time - end } else { 0 }
  }

  // Draws and quiet hours are reported in order, and never overlap.
  claim @reported_until() >= old @reported_until()
  claim if succeeds and result.draw is some(draw) {
    old @reported_until() <= draw.start < draw.end <= @reported_until()
  }

  claim if succeeds and result.quiet is some(quiet) {
    result.draw is none and old @reported_until() <= quiet.start < quiet.end <= @reported_until()
  }

  // A fall that's large enough is a draw, and a draw stays open until it's reported.
  claim if succeeds and old @last() is some(last) and reading.time - last.time <= 960 {
    if old @fall_so_far() + excess_fall(last, reading) >= 1000 {
      @open_draw() is some(draw) and draw.start <= last.time and draw.end == reading.time
    } else {
      @fall_so_far() == max(old @fall_so_far() + excess_fall(last, reading), 0)
    }
  }

  claim if succeeds and old @open_draw() is some(draw) {
    result.draw == draw
      or (@open_draw() is some(longer) and longer.start == draw.start and longer.end >= draw.end)
  }

  // It's reported at a gap, or once the fall has stopped and five minutes have passed.
  claim if succeeds and old @open_draw() is some(draw) and old @last() is some(last) {
    has_stopped = old @fall_so_far() + excess_fall(last, reading) <= 0
    (result.draw is not none)
      == (reading.time - last.time > 960 or (has_stopped and reading.time >= draw.end + 300))
  }

  // A quiet hour runs from one reading that was pushed to another, and only through calm steps.
  claim if succeeds and result.quiet is some(quiet) {
    old @quiet_from()?.time == quiet.start and old @quiet_to()?.time == quiet.end
  }

  claim if succeeds and @quiet_from() is some(from) and from != reading {
    old @quiet_from() is some(earlier)
      and (from == earlier or from == old @quiet_to())
      and old @last() is some(last)
      and reading.time - last.time <= 960
      and reading.watts * 100 < @heater.element_watts * 2
      and @open_draw() is none
  }

  claim if succeeds and @quiet_to() is some(to) { to == reading or to == old @quiet_to() }

  // Each of its ends keeps the room that applied to that reading.
  claim if succeeds and @quiet_from() is some(from) {
    @quiet_from_room()
      == if from == reading {
        @conditions.room
      } else if from == old @quiet_from() {
        old @quiet_from_room()
      } else {
        old @quiet_to_room()
      }
  }

  claim if succeeds and @quiet_to() is some(to) {
    @quiet_to_room() == if to == reading { @conditions.room } else { old @quiet_to_room() }
  }

  // Only the quiet hours that are reported train the cooling rate.
  claim Cooling.train.calls.size == if succeeds and result.quiet is not none { 1 } else { 0 }
  claim every Cooling.train(_, _, hour) returned _ { succeeds and result.quiet == hour.span() }

  // Today's rates are those of its quiet hours, and only a day's own rate changes what's learned.
  claim if succeeds {
    hours = old @cooling.hours + if result.quiet is none { 0 } else { 1 }
    sum = old @cooling.rate_sum + if result.quiet is none { 0 } else { old @quiet_rate() }
    match result.report {
      none => @cooling.hours == hours and @cooling.rate_sum == sum
      some(report) => @cooling.hours == 0
        and report.insulation_evidence.quiet_hours == hours
        and report.insulation_evidence.rate == own_rate(hours, sum, result.suspects(:trickle))
    }
  }

  claim if succeeds {
    match result.report?.insulation_evidence.rate {
      none => @recent_rates() == old @recent_rates() and @cooling.rate == old @cooling.rate
      some(rate) => @recent_rates() == (old @recent_rates()).last_items(6) + [rate]
        and is_median(@cooling.rate, @recent_rates())
    }
  }

  // A stall runs from the reading before its first, and any other reading or a gap ends it.
  claim if succeeds {
    if old @last() is some(last)
        and reading.time - last.time <= 960
        and is_stalled(@heater, @conditions, reading) {
      @stalled_since() == (old @stalled_since() else last.time)
    } else {
      @stalled_since() is none
    }
  }

  // An alert is raised just when a stall has lasted 30 minutes and none stands.
  claim if succeeds {
    (result.alert is not none)
      == (old @alert_since() is none
        and @stalled_since() is some(since)
        and reading.time - since >= 30 * 60)
  }

  claim if succeeds and result.alert is some(raised) {
    raised.since == @stalled_since() and raised.shower_liters == @heat_remaining()?.shower_liters
  }

  // It stands until a reading is heating, with its bottom at least halfway to the setting.
  claim if succeeds {
    result.alert_ended
      == (old @alert_since() is not none
        and old @last() is some(last)
        and reading.time - last.time <= 960
        and reading.watts * 100 >= @heater.element_watts * 2
        and reading.bottom - @heater.inlet >= @conditions.thermostat - reading.bottom)
  }

  claim if succeeds {
    @alert_since()
      == if result.alert_ended { none } else { result.alert?.since else old @alert_since() }
  }

  sample = reading.validated()
  edit run = @run else {
    @run = Run.new(@heater, @conditions, sample)
    return Update {}
  }

  if sample.time <= run.last.time { fail :out_of_order }
  run.follow(@heater, Step { from: run.last, to: sample, conditions: @conditions }, edit @cooling)
}

// ---- From one reading to the next ----

// What's being followed from one reading to the next. It begins with the first reading.
data Run {
  last: Sample,
  // The last reading that wasn't held off.
  last_free: Sample? = none,
  today: Today,
  activity: Activity,
  ledger: Ledger,
  inspection: Inspection,
  stall: Stall = Stall.new(),
}

spec fn Run.is_valid(self, today: Today) -> Bool {
  @activity.is_at(@last.time)
    and @ledger.is_at(today, @last.time)
    and @inspection.is_at(@last.time)
    and @inspection.is_before(today.day)
}

fn Run.new(heater: ValidHeater, conditions: ValidConditions, first: Sample) -> Run {
  Run {
    last: first,
    last_free: if conditions.is_held_off() { none } else { first },
    today: Today.new(heater, first.time),
    activity: Activity.new(first.time),
    ledger: Ledger.new(heater, first),
    inspection: Inspection.new(first.time),
  }
}

// Hands a step to each part of the tank, and returns what they've found.
fn Run.follow(edit self, heater: ValidHeater, step: Step, edit cooling: Cooling) -> Update {
  proved require @is_valid(@today) and step.from == @last
  proved require cooling.trained_until <= @activity.reported_until()

  seen = @activity.follow(heater, step)
  closed = @ledger.follow(heater, @today, step, cooling.rate, seen.cause)
  if seen.quiet is some(hour) { cooling.train(heater, hour) }
  alert = @stall.follow(heater, step)

  var report: Report? = none
  match closed {
    none => @inspection.follow(heater, step)
    some(account) => report = @change_day(heater, step, account, edit cooling)
  }

  @last = step.to
  if not step.conditions.is_held_off() { @last_free = step.to }
  Update {
    draw: seen.draw,
    quiet: seen.quiet?.span(),
    report,
    alert: alert.raised,
    alert_ended: alert.has_ended,
  }
}

// Reports the day that has ended, and gives the step's evidence to the day that the step began in.
fn Run.change_day(
  edit self,
  heater: ValidHeater,
  step: Step,
  account: Account,
  edit cooling: Cooling,
) -> Report {
  proved require @inspection.is_at(step.from.time) and @inspection.is_before(account.day)
  proved require account.is_in_range()
  proved require account.observed_seconds
    <= @today.ends_at(heater, step.from.time) - @today.began_at

  ended_at = @today.ends_at(heater, step.from.time)
  seconds = ended_at - @today.began_at
  @today = @today.next(heater, step)

  // Usually that's the old day, and the new one only learns what carries over midnight.
  if step.from.time < ended_at {
    @inspection.follow(heater, step)
    report = @inspection.close_day(heater, account, seconds, edit cooling, step, @last_free)
    @inspection.carry_over(heater, step, ended_at)
    return report
  }

  // But a new offset has ended the old day at the last reading, so the step is all the new one's.
  report = @inspection.close_day(heater, account, seconds, edit cooling, step, @last_free)
  @inspection.follow(heater, step)
  report
}

pub spec fn Tank.last(self) -> Reading? { @run?.last }

pub spec fn Tank.day(self) -> Int? { @run?.today.day }

pub spec fn Tank.open_joules(self) -> Int { @run?.ledger.open_joules() else 0 }

pub spec fn Tank.free_seconds(self) -> Int { @run?.ledger.free_seconds() else 0 }

spec fn Tank.owed_wh(self) -> Int { @run?.ledger.owed_wh else 0 }

pub spec fn Tank.opening_wh(self) -> Int? { @run?.ledger.opening_wh() }

// The energy that a reading would bring. After a gap, nobody knows.
pub spec fn Tank.metered_joules(self, reading: Reading) -> Int {
  seconds = reading.time - (@run?.last.time else reading.time)
  if seconds <= 16 * 60 { reading.watts * seconds } else { 0 }
}

pub spec fn Tank.suspect_days(self, fault: Fault) -> Int {
  @run?.inspection.suspect_days(fault) else 0
}

pub spec fn days_for_warning(fault: Fault) -> Int {
  if fault is :failing_insulation { 5 } else { 3 }
}

pub spec fn Tank.reported_until(self) -> Int { @run?.activity.reported_until() else 0 }

pub spec fn Tank.open_draw(self) -> Span? { @run?.activity.open_draw() }

pub spec fn Tank.fall_so_far(self) -> Int { @run?.activity.fall_so_far() else 0 }

pub spec fn Tank.quiet_from(self) -> Sample? { @run?.activity.quiet_from() }

pub spec fn Tank.quiet_to(self) -> Sample? { @run?.activity.quiet_to() }

pub spec fn Tank.quiet_from_room(self) -> Int { @run?.activity.quiet_from_room() else 0 }

pub spec fn Tank.quiet_to_room(self) -> Int { @run?.activity.quiet_to_room() else 0 }

spec fn Tank.quiet_rate(self) -> Int {
  from = @quiet_from() else return 0
  rate_between(@heater, from, @quiet_to() else from, @quiet_from_room(), @quiet_to_room())
}

pub spec fn Tank.recent_rates(self) -> [Int] { @cooling.recent_rates() }

pub spec fn Tank.learned(self) -> Cooling { @cooling }

pub spec fn Tank.watched_heater(self) -> Heater { @heater }

// Says that it has this heater, but perhaps another offset.
pub spec fn Tank.watches(self, heater: Heater) -> Bool {
  @heater == Heater { ..heater, utc_offset_seconds: @heater.utc_offset_seconds }
}

// Says that two tanks are alike in all that draws, quiet hours and alerts come from.
pub spec fn Tank.follows_like(self, other: Tank) -> Bool {
  @conditions == other.conditions
    and @last() == other.last()
    and @run?.activity == other.run?.activity
    and @run?.stall == other.run?.stall
}

pub spec fn Tank.latest_conditions(self) -> Conditions { @conditions }

pub spec fn Tank.stalled_since(self) -> Time? { @run?.stall.since }

spec fn Tank.is_next(self, time: Int) -> Bool {
  if @run is some(run) { time > run.last.time } else { true }
}

// Lets the next reading have any time. Call this when the gateway's clock has been set back, since
// one reading from the future would otherwise shut out all the rest. The learned rates, the
// conditions and the offset are kept. The current day is dropped, and so are the suspect days, or a
// date could count twice. So are any stall and alert, and any use that's owed.
export fn Tank.reset_clock(edit self) {
  claim every time: Int { @is_next(time) }
  claim every fault: Fault { @suspect_days(fault) == 0 }
  claim @cooling.rate == old @cooling.rate and @recent_rates() == old @recent_rates()
  claim @cooling.hours == 0 and @owed_wh() == 0
  claim @stalled_since() is none and @alert_since() is none
  claim @conditions == old @conditions and @heater == old @heater

  self = Tank { heater: @heater, conditions: @conditions, cooling: @cooling.without_today() }
}

// When the stall began that raised the standing alert. It's none unless an alert stands.
export fn Tank.alert_since(self) -> Int? { @run?.stall.alert_since }

// Estimates the heat that remained at the last reading. It's none before the first.
export fn Tank.heat_remaining(self) -> Heat? { @heater.heat(try @run?.last) }

// The account of the current day so far. It's none before the first reading.
export fn Tank.account_so_far(self) -> Account? {
  claim if result is some(account) { account.balances() }

  run = try @run
  run.ledger.account(run.today.day)
}

// The learned cooling rate, in milliwatts for each kelvin above the room. Until there is one,
// accounts go by the label.
export fn Tank.cooling_rate(self) -> Int? {
  if @cooling.is_learned() { @cooling.rate } else { none }
}

// Returns all that the tank knows, for the gateway to keep across a restart.
export fn Tank.save(self) -> List<u8> {
  claim Tank.restore(result) == self

  var saved = bytes.encode(self)
  saved.put_le32(crc.crc32(0, saved))
  saved
}

// Rebuilds a tank from what `save` returned. It's none if the bytes are damaged.
export fn Tank.restore(saved: [u8]) -> Tank? {
  size = saved.size - 4
  checksum = try saved.le32(size)
  if crc.crc32(0, saved[..size]) != checksum { return none }
  bytes.try_decode<Tank>(saved[..size])
}
