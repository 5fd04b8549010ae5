// Puts each day's report together, from its account and its evidence of each fault.

import ./cooling { Cooling, InsulationEvidence }
import ./element { ElementCount, ElementDay, ElementEvidence, EndedDay }
import ./heater { ValidHeater }
import ./ledger { Account }
import ./reading { Sample, Step, Time }
import ./trickle { Rhythm, TrickleDay, TrickleEvidence }
import ./wear { Health, Watch }

// What's known about one local day.
pub data Report {
  account: Account,
  dead_element: Health,
  failing_insulation: Health,
  trickle: Health,
  element_evidence: ElementEvidence,
  insulation_evidence: InsulationEvidence,
  trickle_evidence: TrickleEvidence,
}

pub type Fault = dead_element | failing_insulation | trickle

pub fn Report.health(self, fault: Fault) -> Health {
  match fault {
    :dead_element => @dead_element
    :failing_insulation => @failing_insulation
    :trickle => @trickle
  }
}

// The suspect days that these warnings take. Insulation fails slowly and is measured with noise, so
// it gets more.
const insulation_days = 5
const trickle_days = 3

pub data Inspection {
  // These two begin afresh each day.
  element_day: ElementDay = ElementDay {},
  trickle_day: TrickleDay = TrickleDay {},
  rhythm: Rhythm,
  element_count: ElementCount = ElementCount {},
  insulation_watch: Watch = Watch.new(),
  trickle_watch: Watch = Watch.new(),
}

pub fn Inspection.new(now: Time) -> Inspection { Inspection { rhythm: Rhythm { heated_at: now } } }

pub spec fn Inspection.is_at(self, now: Int) -> Bool { @rhythm.is_at(now) }

pub spec fn Inspection.is_before(self, day: Int) -> Bool {
  @element_count.watch.is_before(day)
    and @insulation_watch.is_before(day)
    and @trickle_watch.is_before(day)
}

pub spec fn Inspection.suspect_days(self, fault: Fault) -> Int {
  match fault {
    :dead_element => @element_count.watch.suspect_days()
    :failing_insulation => @insulation_watch.suspect_days()
    :trickle => @trickle_watch.suspect_days()
  }
}

// Adds a step to the day's evidence.
pub inline fn Inspection.follow(edit self, heater: ValidHeater, step: Step) {
  proved require @is_at(step.from.time)

  @element_day.follow(heater, step)
  @rhythm.follow(heater, step, edit @trickle_day)
  if not step.is_gap() { @observe(heater, step) }
}

// Tells a new day about the step that the day before ended in. Its conditions apply after midnight
// too, and a gap's heating may have come on either side.
pub fn Inspection.carry_over(edit self, heater: ValidHeater, step: Step, midnight: Int) {
  if step.is_gap() {
    @element_day.follow_gap(step)
  } else if step.to.time > midnight {
    @observe(heater, step)
  }
}

// Notes the conditions of some of the day's observed time, and whether the heater heated in it.
fn Inspection.observe(edit self, heater: ValidHeater, step: Step) {
  @element_day.observe(step.conditions, heater.is_heating(step))
  @trickle_day.observe(step.conditions)
}

// Ends a day that lasted `seconds`, and begins the next. `step` is the one that brings its report.
pub fn Inspection.close_day(
  edit self,
  heater: ValidHeater,
  account: Account,
  seconds: Int,
  edit cooling: Cooling,
  step: Step,
  last_free: Sample?,
) -> Report {
  proved require @is_before(account.day) and account.is_in_range()
  proved require account.observed_seconds <= seconds
  claim @is_before(account.day + 1)

  day = account.day
  ended = EndedDay { facts: @element_day, account, last: step.from, last_free }
  element = ended.evidence(heater, @element_count)
  trickle = @trickle_day.evidence(heater, account, seconds, cooling.excused_rate(heater))
  insulation = cooling.close_day(heater, had_trickle: trickle.finding(heater) is :suspect)
  (@element_day, @trickle_day) = (ElementDay {}, TrickleDay {})
  Report {
    account,
    dead_element: @element_count.record(heater, ended, element, step.to.time),
    failing_insulation: @insulation_watch.record(day, insulation.finding(), insulation_days),
    trickle: @trickle_watch.record(day, trickle.finding(heater), trickle_days),
    element_evidence: element,
    insulation_evidence: insulation,
    trickle_evidence: trickle,
  }
}
