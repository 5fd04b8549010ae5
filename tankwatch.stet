// Breaks a water heater's energy down into use, standing loss and reheating, and watches for wear.
// The caller keeps one Tank for each heater, and pushes that heater's readings into it.

// A panic would abort the gateway, along with every other tank that it watches.
must not panic

// The first spells out what's proved of `push`. The second has the version of a save, and reads
// older ones.
part push_claims, old_saves/releases

import bytes { Bytes }
import crc

import ./activity { Activity }
import ./conditions { BadConditions, Conditions, ValidConditions }
import ./cooling { Cooling }
import ./heater { BadHeater, Heat, Heater, ValidHeater }
import ./inspection { Fault, Inspection, Report }
import ./ledger { Account, Ledger }
import ./reading { BadReading, Reading, Sample, Span, Step, Time }
import ./stall { Alert, AlertChange, Stall }
import ./today { Today }

// All that's known about one heater.
pub type Tank {
  heater: ValidHeater,
  conditions: ValidConditions,
  cooling: Cooling,
  run: Run? = none,
}
  claim if @run is some(run) { run.is_valid(run.today) }
  claim @cooling.trained_until <= @reported_until()

// What a reading has brought to light. Most bring nothing.
pub data Update {
  // A draw that has ended.
  draw: Span? = none,
  // An hour in which the tank only stood. Only these train the cooling rate.
  quiet: Span? = none,
  // A day that has ended.
  report: Report? = none,
  // A "not heating" alert that this reading has raised.
  alert: Alert? = none,
  // This reading has ended the alert that stood.
  alert_ended: Bool = false,
}

pub fn Update.suspects(self, fault: Fault) -> Bool {
  @report is some(report) and report.health(fault).finding is :suspect
}

pub fn Update.clears(self, fault: Fault) -> Bool {
  @report is some(report) and report.health(fault).finding is :no_sign
}

pub fn Update.warns_of(self, fault: Fault) -> Bool {
  @report is some(report) and report.health(fault).warning is not :no_warning
}

// Begins to watch a heater.
export fn Tank.new(heater: Heater) -> Tank fails BadHeater {
  claim succeeds
    == (5 <= heater.liters <= 5000
      and 100 <= heater.element_watts <= 100_000
      and 1 <= heater.label_loss_watts <= 2000
      and 40_000 <= heater.thermostat <= 95_000
      and -20_000 <= heater.room <= 40_000
      and 0 <= heater.inlet <= 35_000
      and -14 * 3600 <= heater.utc_offset_seconds <= 14 * 3600)

  valid = heater.validated()
  Tank { heater: valid, conditions: valid.usual_conditions(), cooling: Cooling.new(valid) }
}

// Tells a tank its conditions. They apply to each later reading, and to its whole time since the
// reading before. Conditions that are refused change nothing.
export fn Tank.set_conditions(edit self, conditions: Conditions) fails BadConditions {
  claim succeeds
    == (5000 <= conditions.thermostat <= 95_000
      and -20_000 <= conditions.room <= 40_000
      and 0 <= conditions.supply <= 2)
  claim @conditions == if succeeds { conditions } else { old @conditions }
  claim identical(self, Tank { ..old self, conditions: @conditions })

  @conditions = conditions.validated()
}

// Tells a tank a new offset from UTC, which applies from the time of the last reading. The day in
// progress keeps its date, and ends when that date does by the new offset, or at the last reading
// if it already has. An offset that's refused, as `utc_offset_seconds`, changes nothing.
export fn Tank.set_utc_offset(edit self, seconds: Int) fails BadHeater {
  claim succeeds == (-14 * 3600 <= seconds <= 14 * 3600)
  claim @heater
    == if succeeds { Heater { ..old @heater, utc_offset_seconds: seconds } } else { old @heater }
  claim identical(self, Tank { ..old self, heater: @heater })

  // Telling a tank the offset that it has changes nothing.
  claim if seconds == old @heater.utc_offset_seconds { identical(self, old self) }

  @heater = Heater { ..@heater, utc_offset_seconds: seconds }.validated()
}

// Takes the next reading. One that's refused changes nothing.
export fn Tank.push(edit self, reading: Reading) -> Update fails BadReading {
  claim succeeds == (reading.is_plausible() and old @is_next(reading.time))
  claim if fails { identical(self, old self) }
  claim @heater == old @heater and @conditions == old @conditions
  claim @reported_until() >= old @reported_until()

  // push_claims.stet spells these out, in the same order.
  claim if succeeds { keeps_days(old self, reading, result, self) }
  claim if succeeds { keeps_accounts(old self, reading, result, self) }
  claim if succeeds { keeps_free_time(old self, reading, result, self) }
  claim every fault: Fault {
    if succeeds { keeps_count(old self, result, self, fault) }
  }

  claim if succeeds { keeps_element_rules(old self, result, self) }
  claim if succeeds { keeps_trickle_rule(@heater, result) }
  claim if succeeds { keeps_draws(old self, reading, result, self) }
  claim if succeeds { keeps_quiet_hours(old self, reading, result, self) }
  claim if succeeds { keeps_rates(old self, result, self) }
  claim if succeeds { keeps_alert(old self, reading, result, self) }

  // Only the quiet hours that are reported train the cooling rate.
  claim Cooling.train.calls.size == if succeeds and result.quiet is not none { 1 } else { 0 }
  claim every Cooling.train(_, _, hour) returned _ { succeeds and result.quiet == hour.span() }

  sample = reading.validated()
  edit run = @run else {
    @run = Run.new(@heater, @conditions, sample)
    return Update {}
  }

  if sample.time <= run.last.time { fail :out_of_order }
  run.follow(@heater, Step { from: run.last, to: sample, conditions: @conditions }, edit @cooling)
}

// Lets the next reading have any time. Call this when the gateway's clock has been set back, since
// one reading from the future would otherwise shut out all the rest. The learned rates, the
// conditions and the offset are kept. The current day is dropped, and so are the suspect days, or a
// date could count twice. So are any stall and alert, and any use that's owed.
export fn Tank.reset_clock(edit self) {
  claim every time: Int { @is_next(time) }
  claim every fault: Fault { @suspect_days(fault) == 0 }
  claim @cooling.rate == old @cooling.rate and @recent_rates() == old @recent_rates()
  claim @cooling.hours == 0 and @owed_wh() == 0
  claim @stalled_since() is none and @alert_since() is none
  claim @conditions == old @conditions and @heater == old @heater

  self = Tank { heater: @heater, conditions: @conditions, cooling: @cooling.without_today() }
}

// When the stall began that raised the standing alert. It's none unless an alert stands.
export fn Tank.alert_since(self) -> Int? { @run?.stall.alert_since }

// Estimates the heat that remained at the last reading. It's none before the first.
export fn Tank.heat_remaining(self) -> Heat? { @heater.heat(try @run?.last) }

// The account of the current day so far. It's none before the first reading.
export fn Tank.account_so_far(self) -> Account? {
  claim if result is some(account) { account.balances() }

  run = try @run
  run.ledger.account(run.today.day)
}

// The learned cooling rate, in milliwatts for each kelvin above the room. Until there is one,
// accounts go by the label.
export fn Tank.cooling_rate(self) -> Int? {
  if @cooling.is_learned() { @cooling.rate } else { none }
}

// Most saves fit in this many bytes, so their list doesn't have to grow.
const usual_save_size = 1024

// Returns all that the tank knows, for the gateway to keep across a restart.
export fn Tank.save(self) -> List<u8> {
  claim Tank.restore(result) == self

  var saved = List<u8>()
  saved.reserve(usual_save_size)
  bytes.encode_to(self, edit saved)
  saved.put_le32(crc.crc32(0, saved))
  saved
}

// Rebuilds a tank from what `save` returned. It's none if the bytes are damaged.
export fn Tank.restore(saved: [u8]) -> Tank? {
  size = saved.size - 4
  checksum = try saved.le32(size)
  if crc.crc32(0, saved[..size]) != checksum { return none }
  bytes.try_decode<Tank>(saved[..size])
}

// ---- From one reading to the next ----

// What's being followed from one reading to the next. It begins with the first reading.
data Run {
  last: Sample,
  // The last reading that wasn't held off.
  last_free: Sample? = none,
  today: Today,
  activity: Activity,
  ledger: Ledger,
  inspection: Inspection,
  stall: Stall = Stall.new(),
}

spec fn Run.is_valid(self, today: Today) -> Bool {
  @activity.is_at(@last.time)
    and @ledger.is_at(today, @last.time)
    and @inspection.is_at(@last.time)
    and @inspection.is_before(today.day)
}

fn Run.new(heater: ValidHeater, conditions: ValidConditions, first: Sample) -> Run {
  Run {
    last: first,
    last_free: if conditions.is_held_off() { none } else { first },
    today: Today.new(heater, first.time),
    activity: Activity.new(first.time),
    ledger: Ledger.new(heater, first),
    inspection: Inspection.new(first.time),
  }
}

// Hands a step to each part of the tank, and returns what they've found. It's inline for speed,
// and so are the ledger's, the inspection's and the rhythm's `follow`.
inline fn Run.follow(edit self, heater: ValidHeater, step: Step, edit cooling: Cooling) -> Update {
  proved require @is_valid(@today) and step.from == @last
  proved require cooling.trained_until <= @activity.reported_until()

  @last = step.to
  seen = @activity.follow(heater, step)
  closed = @ledger.follow(heater, @today, step, cooling.rate, seen.cause)
  if seen.quiet is some(hour) { cooling.train(heater, hour) }
  AlertChange { raised: alert, has_ended: alert_ended } = @stall.follow(heater, step)

  var update = Update { draw: seen.draw, quiet: seen.quiet?.span(), alert, alert_ended }
  match closed {
    none => @inspection.follow(heater, step)
    some(account) => update.report = @change_day(heater, step, account, edit cooling)
  }

  // This comes last, since the day that has ended goes by its readings before midnight.
  if not step.conditions.is_held_off() { @last_free = step.to }
  update
}

// Reports the day that has ended, and gives the step's evidence to the day that the step began in.
fn Run.change_day(
  edit self,
  heater: ValidHeater,
  step: Step,
  account: Account,
  edit cooling: Cooling,
) -> Report {
  proved require @inspection.is_at(step.from.time) and @inspection.is_before(account.day)
  proved require account.is_in_range()
  proved require account.observed_seconds
    <= @today.ends_at(heater, step.from.time) - @today.began_at

  ended_at = @today.ends_at(heater, step.from.time)
  seconds = ended_at - @today.began_at
  @today = @today.next(heater, step)

  // Usually that's the old day, and the new one only learns what carries over midnight.
  if step.from.time < ended_at {
    @inspection.follow(heater, step)
    report = @inspection.close_day(heater, account, seconds, edit cooling, step, @last_free)
    @inspection.carry_over(heater, step, ended_at)
    return report
  }

  // But a new offset has ended the old day at the last reading, so the step is all the new one's.
  report = @inspection.close_day(heater, account, seconds, edit cooling, step, @last_free)
  @inspection.follow(heater, step)
  report
}
