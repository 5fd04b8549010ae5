// Decides each day's symptom of a dead element, and counts the suspect days. `symptom_of` has all
// the rules.

import ./conditions { Setting, ValidConditions, max_setting }
import ./heater { ValidHeater }
import ./ledger { Account }
import ./reading { Sample, Span, Step, Time, min_temperature }
import ./units { day_seconds }
import ./wear { Finding, Health, Watch }

// The suspect days that a warning takes.
const element_days = 3

// A working thermostat doesn't let the top get this far below its setting.
const max_sag = 10_000

// `working`: it heated the bottom at full power, or it heated and both sensors got near the
// setting. That doesn't rule out low power, if reheats are short or readings slow.
// `no_heat`: it drew no power all day, though the top has cooled or the bottom has gone cold. Or it
// drew less than an hour's worth, though the top was cold all day.
// `low_power`: it heated at less than two thirds of its rating, as when one of a pair has died.
// `cold_bottom`: the top was heated but the bottom never was, as when a lower element has died.
// `unclear`: the day shows neither a symptom nor a working element.
pub type Symptom = unclear | working | no_heat | low_power | cold_bottom

// One day's evidence about the elements. Temperatures are in thousandths of a degree Celsius.
pub data ElementEvidence {
  symptom: Symptom,
  peak_watts: Int,
  warmest_top: Int,
  warmest_bottom: Int,
  closing_top: Int,
  closing_bottom: Int,
}

pub fn ElementEvidence.finding(self) -> Finding {
  match @symptom {
    :unclear => :unknown
    :working => :no_sign
    :no_heat | :low_power | :cold_bottom => :suspect
  }
}

// ---- A day's symptom ----

// All that's known about a day that has ended. `last` is its last reading before midnight, and
// `last_free` the last of those that wasn't held off.
pub data EndedDay { facts: ElementDay, account: Account, last: Sample, last_free: Sample? }

// What the readings show, and the symptom that this is unless a later rule changes it.
table Sighting | symptom: Symptom {
  nothing      | :unclear
  no_power     | :no_heat
  low_power    | :low_power
  cold_bottom  | :cold_bottom
  full_power   | :working
  little_power | :no_heat
}

// The rules, in the order that they apply. Of 2 to 6, only the first that fits does. `count` has
// the suspect days before this one.
fn symptom_of(heater: ValidHeater, ended: EndedDay, count: ElementCount) -> Symptom {
  EndedDay { facts, account, last_free, .. } = ended
  was_seen_heating = heater.is_heating_power(facts.peak_watts)
  has_heated = was_seen_heating or facts.has_heated_in_gap
  has_full_power = facts.peak_watts >= heater.element_watts * 2 / 3
  is_refilling = account.has_gained_heat(heater)

  // Every limit goes by the day's lowest setting. A bottom's halfway is rounded down, unlike
  // `is_halfway`. So at a setting of 60.001, a bottom can be warm here and yet raise an alert.
  hot = facts.lowest_setting - max_sag
  warm = (heater.inlet + facts.lowest_setting) / 2
  wanted_heat = last_free is some(last) and (last.top < hot or last.bottom < warm)
  has_heated_only_top = has_heated and facts.warmest_top >= hot and facts.warmest_bottom < warm
  has_stayed_cold = not heater.is_halfway(facts.warmest_top, facts.lowest_setting)
  has_heated_little = account.reheating_wh < heater.element_watts and not facts.has_heated_in_gap

  // 1. With too few readings, or too little free time, a day can't say what didn't happen in it.
  if not account.can_be_judged() { return :unclear }

  seen: Sighting = if wanted_heat and not has_heated {
    // 2. A working heater would have answered a tank that had cooled.
    :no_power
  } else if has_heated and facts.has_heated_steadily and not has_full_power {
    // 3. Only steady heating shows the element's own power.
    :low_power
  } else if has_heated_only_top and not is_refilling {
    // 4. The lower element has died, unless it has had no turn yet. A drained tank is refilled from
    // the top, which can take days, and a timer can run out while the upper element is still on.
    if account.held_off_seconds > 0 and not facts.has_idled { :nothing } else { :cold_bottom }
  } else if has_full_power and facts.warmest_bottom >= warm {
    // 5. The lowest element has done its job.
    :full_power
  } else if has_stayed_cold and has_heated_little {
    // 6. A household can keep a working heater's tank cold, but then the heater runs for hours.
    :little_power
  } else {
    :nothing
  }

  // 7. One unusual day must never raise the warning. On a short timer, a tank that it has drained
  // stays cold for days. And 24 hours can touch three dates, if an offset has shortened the second.
  is_aftermath = seen is :little_power and is_refilling
  spell = spell_behind(heater, ended, seen.symptom)
  is_same_spell = spell is some(latest) and count.is_within_a_day(latest.lasting_until)
  is_excused = count.would_warn() and (is_aftermath or is_same_spell)
  if seen is not :nothing and not is_excused { return seen.symptom }

  // 8. An element that has kept its tank hot hasn't stopped, even if no reheat was long enough to
  // show its power. But a weak one keeps a tank hot too, so this can't show that one's repair.
  has_kept_hot = was_seen_heating and min(facts.warmest_top, facts.warmest_bottom) >= hot
  if has_kept_hot and not count.has_had_low_power { :working } else { :unclear }
}

// An unusual spell that began by the first time, and lasted until the second, could alone have
// caused a day's symptom.
data Spell { begun_by: Time, lasting_until: Int }

// It's none for a symptom that takes the whole day to show.
fn spell_behind(heater: ValidHeater, ended: EndedDay, symptom: Symptom) -> Spell? {
  match symptom {
    // A spell only has to reach each steady half hour, as a usual top-up may make up the rest.
    :low_power => ended.facts.steady.map(steps => {
      Spell { begun_by: steps.start, lasting_until: steps.end - steady_run_seconds }
    })
    :no_heat if not heater.is_heating_power(ended.facts.peak_watts) =>
      ended.last_free.map(last => Spell { begun_by: last.time, lasting_until: last.time })
    else => none
  }
}

pub fn EndedDay.evidence(self, heater: ValidHeater, count: ElementCount) -> ElementEvidence {
  ElementEvidence {
    symptom: symptom_of(heater, self, count),
    peak_watts: @facts.peak_watts,
    warmest_top: @facts.warmest_top,
    warmest_bottom: @facts.warmest_bottom,
    closing_top: @last.top,
    closing_bottom: @last.bottom,
  }
}

// ---- The count ----

// The element's suspect days, and what rules 7 and 8 need to know about them.
pub data ElementCount {
  watch: Watch = Watch.new(),
  // When the spell behind the first of them had begun, until a day ends over 24 hours later.
  first_sign: Time? = none,
  // One of them showed low power.
  has_had_low_power: Bool = false,
}

// Says whether one more suspect day would raise the warning.
fn ElementCount.would_warn(self) -> Bool { @watch.suspect_days() == element_days - 1 }

fn ElementCount.is_within_a_day(self, time: Int) -> Bool {
  @first_sign is some(first) and time <= first + day_seconds
}

// Counts a day, whose report has come `now`.
pub fn ElementCount.record(
  edit self,
  heater: ValidHeater,
  ended: EndedDay,
  evidence: ElementEvidence,
  now: Time,
) -> Health {
  proved require @watch.is_before(ended.account.day)

  // An idle heater on a timer may only heat every second night, and looks dead in between.
  day = ended.account.day
  health = @watch.record(day, evidence.finding(), element_days, one_day_clears: true)
  first_day = health.since_day else {
    self = ElementCount {}  // What's known about the suspect days goes with them.
    return health
  }

  if first_day == day {
    @first_sign = spell_behind(heater, ended, evidence.symptom)?.begun_by
  }

  if not @is_within_a_day(now) { @first_sign = none }
  if evidence.symptom is :low_power { @has_had_low_power = true }
  health
}

// ---- Gathering a day's facts ----

// A tank has been heated in a gap if the sum of its two temperatures has risen by this much.
const unseen_heating_rise = 2000

// A reading's power is a mean, so it's only sure to be the element's own in a long run of short
// steps. Their limit lets a five-minute meter be late.
const steady_run_seconds = 1800
const steady_step_seconds = 360

pub data ElementDay {
  has_heated_in_gap: Bool = false,
  // When the current run of short, heating steps began.
  steady_since: Time? = none,
  // From the first step that ended half an hour of steady heating to the last.
  steady: Span? = none,
  // There was such a step. This can't be told from `steady`, since a tank that's restored from an
  // old save may know that there was one, but not when.
  has_heated_steadily: Bool = false,
  peak_watts: Int = 0,
  warmest_top: Int = min_temperature,
  warmest_bottom: Int = min_temperature,
  // Of the observed time that wasn't held off.
  lowest_setting: Setting = max_setting,
  // The heater wasn't heating for some of that time.
  has_idled: Bool = false,
}

pub fn ElementDay.follow(edit self, heater: ValidHeater, step: Step) {
  is_steady = heater.is_heating(step) and step.seconds() <= steady_step_seconds
  @steady_since = if is_steady { @steady_since else step.from.time } else { none }
  if step.is_gap() { return @follow_gap(step) }

  if @steady_since is some(since) and step.to.time - since >= steady_run_seconds {
    @has_heated_steadily = true
    @steady = Span { start: @steady?.start else step.from.time, end: step.to.time }
  }

  @peak_watts = max(@peak_watts, step.to.watts)
  @warmest_top = max(@warmest_top, step.to.top)
  @warmest_bottom = max(@warmest_bottom, step.to.bottom)
}

pub fn ElementDay.follow_gap(edit self, gap: Step) {
  rise = gap.to.top + gap.to.bottom - gap.from.top - gap.from.bottom
  if rise >= unseen_heating_rise { @has_heated_in_gap = true }
}

pub fn ElementDay.observe(edit self, conditions: ValidConditions, is_heating: Bool) {
  if conditions.is_held_off() { return }
  @lowest_setting = min(@lowest_setting, conditions.thermostat)
  if not is_heating { @has_idled = true }
}
