// Puts each day's report together, from its account and its evidence of each fault.

import ./conditions { ValidConditions }
import ./cooling { Cooling, InsulationEvidence }
import ./element { ElementDay, ElementEvidence }
import ./heater { ValidHeater }
import ./ledger { Account }
import ./reading { Sample, Step, Time }
import ./trickle { Rhythm, TrickleDay, TrickleEvidence }
import ./units { day_seconds }
import ./wear { Health, Watch }

// What's known about one local day.
pub data Report {
  account: Account,
  dead_element: Health,
  failing_insulation: Health,
  trickle: Health,
  element_evidence: ElementEvidence,
  insulation_evidence: InsulationEvidence,
  trickle_evidence: TrickleEvidence,
}

pub type Fault = dead_element | failing_insulation | trickle

pub fn Report.health(self, fault: Fault) -> Health {
  match fault {
    :dead_element => @dead_element
    :failing_insulation => @failing_insulation
    :trickle => @trickle
  }
}

// The suspect days that a warning takes. Insulation fails slowly and is measured with noise, so it
// gets more.
const element_days = 3
const insulation_days = 5
const trickle_days = 3

pub data Inspection {
  element_day: ElementDay = ElementDay.new(),
  trickle_day: TrickleDay = TrickleDay {},
  rhythm: Rhythm,
  element_watch: Watch = Watch.new(),
  // When the element's first suspect day began to show it, until a day ends over 24 hours later.
  first_sign: Time? = none,
  // One of the element's suspect days showed low power. It means nothing while there are none.
  has_had_low_power: Bool = false,
  insulation_watch: Watch = Watch.new(),
  trickle_watch: Watch = Watch.new(),
}

pub fn Inspection.new(now: Time) -> Inspection { Inspection { rhythm: Rhythm { heated_at: now } } }

pub spec fn Inspection.is_at(self, now: Int) -> Bool { @rhythm.is_at(now) }

pub spec fn Inspection.is_before(self, day: Int) -> Bool {
  @element_watch.is_before(day)
    and @insulation_watch.is_before(day)
    and @trickle_watch.is_before(day)
}

pub spec fn Inspection.suspect_days(self, fault: Fault) -> Int {
  match fault {
    :dead_element => @element_watch.suspect_days()
    :failing_insulation => @insulation_watch.suspect_days()
    :trickle => @trickle_watch.suspect_days()
  }
}

pub fn Inspection.follow(edit self, heater: ValidHeater, step: Step) {
  proved require @is_at(step.from.time)

  @element_day.follow(heater, step)
  @rhythm.follow(heater, step, edit @trickle_day)
  if not step.is_gap() { @observe(step.conditions, heater.is_heating(step)) }
}

// Notes the conditions of some of the day's observed time, and whether the heater heated in it.
pub fn Inspection.observe(edit self, conditions: ValidConditions, is_heating: Bool) {
  @element_day.observe(conditions, is_heating)
  @trickle_day.observe(conditions)
}

// Ends a day that lasted `seconds`.
pub fn Inspection.close_day(
  edit self,
  heater: ValidHeater,
  account: Account,
  seconds: Int,
  edit cooling: Cooling,
  step: Step,
  last_free: Sample?,
) -> Report {
  proved require @is_before(account.day) and account.is_in_range()
  proved require account.observed_seconds <= seconds
  claim @is_before(account.day + 1)

  day = account.day
  element = @close_element_day(heater, account, step, last_free)
  trickle = @trickle_day.evidence(heater, account, seconds, cooling.excused_rate(heater))
  @trickle_day = TrickleDay {}
  insulation = cooling.close_day(heater, had_trickle: trickle.finding(heater) is :suspect)
  Report {
    account,
    // An idle heater on a timer may only heat every second night, and looks dead in between.
    dead_element: @element_watch.record(day, element.finding(), element_days, one_day_clears: true),
    failing_insulation: @insulation_watch.record(day, insulation.finding(), insulation_days),
    trickle: @trickle_watch.record(day, trickle.finding(heater), trickle_days),
    element_evidence: element,
    insulation_evidence: insulation,
    trickle_evidence: trickle,
  }
}

fn Inspection.close_element_day(
  edit self,
  heater: ValidHeater,
  account: Account,
  step: Step,
  last_free: Sample?,
) -> ElementEvidence {
  would_warn = @element_watch.suspect_days() == element_days - 1
  var evidence = @element_day.evidence(heater, account, step.from, last_free, would_warn)
  sign = @element_day.sign_of(heater, evidence.symptom, last_free)

  // One unusual 24 hours can touch three dates, if a new offset has shortened the second.
  if would_warn and sign is some(last) and @is_within_a_day(last.lasting_until) {
    evidence.symptom = :unclear
  }

  if @element_watch.suspect_days() == 0 {
    (@first_sign, @has_had_low_power) = (sign?.begun_by, false)
  }

  if not @is_within_a_day(step.to.time) { @first_sign = none }

  // A weak element keeps a tank hot too, so that can't show its repair.
  if evidence.symptom is :low_power { @has_had_low_power = true }
  if evidence.symptom is :unclear
      and not @has_had_low_power
      and @element_day.has_heated_tank(heater, account) {
    evidence.symptom = :working
  }

  @element_day = ElementDay.after(step)
  evidence
}

fn Inspection.is_within_a_day(self, time: Int) -> Bool {
  @first_sign is some(first) and time <= first + day_seconds
}
