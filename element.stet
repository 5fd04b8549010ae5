// Gathers one day's evidence of a dead element.

import ./conditions { Setting, ValidConditions, max_setting }
import ./heater { ValidHeater }
import ./ledger { Account }
import ./reading { Sample, Span, Step, Time, min_temperature }
import ./wear { Finding }

// A working thermostat doesn't let the top get this far below its setting.
const max_sag = 10_000

// A tank has been heated in a gap if the sum of its two temperatures has risen by this much.
const unseen_heating_rise = 2000

// A reading's power is a mean, so it's only sure to be the element's own in a long run of short
// steps. Their limit lets a five-minute meter be late.
const steady_run_seconds = 1800
const steady_step_seconds = 360

// `working`: it heated the bottom at full power, or it heated and both sensors got near the
// setting. That doesn't rule out low power, if reheats are short or readings slow.
// `no_heat`: it drew no power all day, though the top has cooled or the bottom has gone cold. Or it
// drew less than an hour's worth, though the top was cold all day.
// `low_power`: it heated at less than two thirds of its rating, as when one of a pair has died.
// `cold_bottom`: the top was heated but the bottom never was, as when a lower element has died.
// `unclear`: the day shows neither a symptom nor a working element.
pub type Symptom = unclear | working | no_heat | low_power | cold_bottom

// One day's evidence about the elements. Temperatures are in thousandths of a degree Celsius.
pub data ElementEvidence {
  symptom: Symptom,
  peak_watts: Int,
  warmest_top: Int,
  warmest_bottom: Int,
  closing_top: Int,
  closing_bottom: Int,
}

pub fn ElementEvidence.finding(self) -> Finding {
  match @symptom {
    :unclear => :unknown
    :working => :no_sign
    :no_heat | :low_power | :cold_bottom => :suspect
  }
}

pub data ElementDay {
  has_heated_in_gap: Bool = false,
  has_heated_steadily: Bool = false,
  steady_since: Time? = none,
  // From the first step that ended half an hour of steady heating to the last.
  steady: Span? = none,
  peak_watts: Int = 0,
  warmest_top: Int = min_temperature,
  warmest_bottom: Int = min_temperature,
  // Of the observed time that wasn't held off.
  lowest_setting: Setting = max_setting,
  // The heater wasn't heating for some of that time.
  has_idled: Bool = false,
}

pub fn ElementDay.new() -> ElementDay { ElementDay {} }

// Begins the day that a step ends in. A gap's heating may have come on either side of midnight.
pub fn ElementDay.after(step: Step) -> ElementDay {
  ElementDay { has_heated_in_gap: hides_heating(step) }
}

fn hides_heating(step: Step) -> Bool {
  rise = step.to.top + step.to.bottom - step.from.top - step.from.bottom
  step.is_gap() and rise >= unseen_heating_rise
}

pub fn ElementDay.follow(edit self, heater: ValidHeater, step: Step) {
  is_steady = heater.is_heating(step) and step.seconds() <= steady_step_seconds
  @steady_since = if is_steady { @steady_since else step.from.time } else { none }
  if hides_heating(step) { @has_heated_in_gap = true }
  if step.is_gap() { return }

  if @steady_since is some(since) and step.to.time - since >= steady_run_seconds {
    @has_heated_steadily = true
    @steady = Span { start: @steady?.start else step.from.time, end: step.to.time }
  }

  @peak_watts = max(@peak_watts, step.to.watts)
  @warmest_top = max(@warmest_top, step.to.top)
  @warmest_bottom = max(@warmest_bottom, step.to.bottom)
}

pub fn ElementDay.observe(edit self, conditions: ValidConditions, is_heating: Bool) {
  if conditions.is_held_off() { return }
  @lowest_setting = min(@lowest_setting, conditions.thermostat)
  if not is_heating { @has_idled = true }
}

// `last_free` is the last reading that wasn't held off, and `would_warn` says that a suspect day
// would raise the warning.
pub fn ElementDay.evidence(
  self,
  heater: ValidHeater,
  account: Account,
  last: Sample,
  last_free: Sample?,
  would_warn: Bool,
) -> ElementEvidence {
  ElementEvidence {
    symptom: @symptom(heater, account, last_free, would_warn),
    peak_watts: @peak_watts,
    warmest_top: @warmest_top,
    warmest_bottom: @warmest_bottom,
    closing_top: last.top,
    closing_bottom: last.bottom,
  }
}

// Says that the element hasn't stopped, even if no reheat was long enough to show its power.
pub fn ElementDay.has_heated_tank(self, heater: ValidHeater, account: Account) -> Bool {
  account.can_be_judged()
    and heater.is_heating_power(@peak_watts)
    and @is_hot(min(@warmest_top, @warmest_bottom))
}

// An unusual spell that began by the first time, and lasted until the second, could alone have
// caused a day's symptom.
pub data Sign { begun_by: Time, lasting_until: Int }

// It's none for a symptom that takes the whole day to show.
pub fn ElementDay.sign_of(
  self,
  heater: ValidHeater,
  symptom: Symptom,
  last_free: Sample?,
) -> Sign? {
  match symptom {
    // A spell only has to reach each steady half hour, as a usual top-up may make up the rest.
    :low_power => @steady.map(steps => {
      Sign { begun_by: steps.start, lasting_until: steps.end - steady_run_seconds }
    })
    :no_heat if not heater.is_heating_power(@peak_watts) =>
      last_free.map(last => Sign { begun_by: last.time, lasting_until: last.time })
    else => none
  }
}

fn ElementDay.symptom(
  self,
  heater: ValidHeater,
  account: Account,
  last_free: Sample?,
  would_warn: Bool,
) -> Symptom {
  if not account.can_be_judged() { return :unclear }
  seen = @seen_in_readings(heater, account, last_free)

  // The upper of two elements goes first, so a timer can run out before the lower has had a turn.
  if seen is :cold_bottom and account.held_off_seconds > 0 and not @has_idled { return :unclear }
  if seen is not :unclear or not @has_heated_too_little(heater, account) { return seen }

  // On a short timer, a tank that one unusual day has drained stays cold for days as it refills.
  if would_warn and account.has_gained_heat(heater) { :unclear } else { :no_heat }
}

// A household can keep a working heater's tank cold, but then the heater runs for hours.
fn ElementDay.has_heated_too_little(self, heater: ValidHeater, account: Account) -> Bool {
  has_stayed_cold = not heater.is_halfway(@warmest_top, @lowest_setting)
  has_stayed_cold and account.reheating_wh < heater.element_watts and not @has_heated_in_gap
}

fn ElementDay.seen_in_readings(
  self,
  heater: ValidHeater,
  account: Account,
  last_free: Sample?,
) -> Symptom {
  if not @has_heated_in_gap and not heater.is_heating_power(@peak_watts) {
    wanted_heat =
      last_free is some(last) and not (@is_hot(last.top) and @is_warm_bottom(heater, last.bottom))
    return if wanted_heat { :no_heat } else { :unclear }
  }

  has_full_power = @peak_watts >= heater.element_watts * 2 / 3
  if @has_heated_steadily and not has_full_power { return :low_power }

  is_bottom_heated = @is_warm_bottom(heater, @warmest_bottom)
  if @is_hot(@warmest_top) and not is_bottom_heated {
    // A drained tank is refilled from the top, and on a timer that can take days.
    return if account.has_gained_heat(heater) { :unclear } else { :cold_bottom }
  }

  if has_full_power and is_bottom_heated { :working } else { :unclear }
}

fn ElementDay.is_hot(self, temperature: Int) -> Bool { temperature >= @lowest_setting - max_sag }

// This rounds halfway down, and `is_halfway` doesn't. So with an inlet of 10 degrees and a setting
// of 60.001, a bottom at 35 is warm here, though it's cold enough for an alert.
fn ElementDay.is_warm_bottom(self, heater: ValidHeater, bottom: Int) -> Bool {
  bottom >= (heater.inlet + @lowest_setting) / 2
}
