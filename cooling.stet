// Learns the cooling rate from quiet hours. It goes by the top sensor, since cold water that seeps
// in would make the bottom one blame the insulation.

import bytes { Bytes }

import ./conditions { Room }
import ./heater { Heater, Rate, ValidHeater, max_rate }
import ./reading { Reading, Sample, Span, Time, max_time }
import ./units { hour_seconds, water_capacity }
import ./wear { Finding }

// Closer to the room than this, a tank cools too slowly to measure.
const min_above_room = 15_000

// How much warmer than its bottom a tank's top can be while it's measured.
const max_spread = 10_000

// A day with fewer quiet hours says too little.
const min_quiet_hours = 3
const week = 7

// With fewer rates than this, the median can be that of one unusual day.
const min_trusted_days = 4

// An hour, or a little more, in which the tank only stood, and the rooms at its two ends.
pub data QuietHour { from: Sample, to: Sample, from_room: Room, to_room: Room }
  where to.time - from.time >= hour_seconds

pub fn QuietHour.span(self) -> Span { Span { start: @from.time, end: @to.time } }

pub type Cooling {
  // The median of `recent`, or the label's rate until there's one.
  pub readonly rate: Rate,
  // The rates of the last days that had one.
  recent: List<Rate> where it.size <= week = [],
  // The median of the first seven.
  baseline: Rate? = none,
  // The day's quiet hours so far, and the sum of their rates.
  pub readonly hours: Int where 0 <= it <= max_time / hour_seconds = 0,
  pub readonly rate_sum: Int = 0,
  pub readonly trained_until: Time = 0,
} where hours * hour_seconds <= trained_until and -max_rate * hours <= rate_sum <= max_rate * hours

pub Cooling is Bytes

pub fn Cooling.new(heater: ValidHeater) -> Cooling { Cooling { rate: heater.label_rate() } }

pub fn Cooling.without_today(self) -> Cooling {
  Cooling { rate: @rate, recent: copy @recent, baseline: @baseline }
}

pub fn Cooling.is_learned(self) -> Bool { not @recent.is_empty() }

pub spec fn Cooling.recent_rates(self) -> [Int] { @recent }

pub fn Cooling.train(edit self, heater: ValidHeater, hour: QuietHour) {
  proved require @trained_until <= hour.from.time and is_measurable(hour)

  @trained_until = hour.to.time
  @hours += 1
  @rate_sum += rate_in(heater, hour)
}

pub fn is_measurable(hour: QuietHour) -> Bool {
  min(hour.from.top - hour.from_room, hour.to.top - hour.to_room) >= min_above_room
    and not hour.is_layered()
}

// A top that's far warmer than the bottom passes heat down to it, and the walls would be blamed.
// A bottom that warms, and gains on the top, shows the same.
fn QuietHour.is_layered(self) -> Bool {
  max(@from.top - @from.bottom, @to.top - @to.bottom) > max_spread
    or @to.bottom - @from.bottom > max(@to.top - @from.top, 0)
}

// What the rate between two readings has to be: the heat that the top has lost, for each kelvin
// that it was above the mean of their rooms and for each second.
pub spec fn rate_between(
  heater: Heater,
  from: Reading,
  to: Reading,
  from_room: Int,
  to_room: Int,
) -> Int {
  above_room = (from.top + to.top) / 2 - (from_room + to_room) / 2
  if above_room <= 0 or to.time <= from.time { return 0 }
  heater.liters * 4186 * (from.top - to.top) * 1000 / above_room / (to.time - from.time)
}

// Noise can make one hour's rate negative. It's kept, so that the next hour cancels it.
fn rate_in(heater: ValidHeater, hour: QuietHour) -> Int {
  proved require is_measurable(hour)
  claim -max_rate <= result <= max_rate
  claim result == rate_between(heater, hour.from, hour.to, hour.from_room, hour.to_room)

  lost_millijoules = heater.liters * water_capacity * (hour.from.top - hour.to.top)
  above_room = (hour.from.top + hour.to.top) / 2 - (hour.from_room + hour.to_room) / 2
  lost_millijoules * 1000 / above_room / (hour.to.time - hour.from.time)
}

// One day's evidence about the insulation. Rates are in milliwatts for each kelvin above the room.
pub data InsulationEvidence {
  quiet_hours: Int,
  // The cooling rate of this day alone. It's none with fewer than three quiet hours, or a trickle.
  rate: Rate?,
  // A faster rate than this is suspect.
  limit: Int,
}

pub fn InsulationEvidence.finding(self) -> Finding {
  rate = @rate else return :unknown
  if rate > @limit { :suspect } else { :no_sign }
}

// What a day's own rate has to be, given its quiet hours and the sum of their rates.
pub spec fn own_rate(hours: Int, sum: Int, had_trickle: Bool) -> Int? {
  if hours >= 3 and sum / hours >= 0 and not had_trickle { sum / hours } else { none }
}

fn Cooling.todays_rate(self) -> Rate? {
  if @hours >= min_quiet_hours { Rate.of(@rate_sum / @hours) } else { none }
}

// The cooling that's put down to the walls, before the rest of a day's outflow counts as a trickle.
pub fn Cooling.excused_rate(self, heater: ValidHeater) -> Rate {
  // One unusual 24 hours can give two dates a rate. Those alone never take it below the label, or
  // below the rates of all the other days.
  claim result >= heater.label_rate() or @recent.count(rate => rate <= result) >= 3
  claim @recent.count(rate => rate <= result) >= min(@recent.size, 3)

  usual = if @recent.size >= min_trusted_days {
    median(@recent)
  } else {
    max(@recent.max() else 0, heater.label_rate())
  }

  // The learned rate lags when insulation fails at once, and the difference isn't a trickle.
  max(usual, @todays_rate() else 0)
}

// In a tank that mixes, a trickle cools the top too, so such a day's rate says nothing.
pub fn Cooling.close_day(edit self, heater: ValidHeater, had_trickle: Bool) -> InsulationEvidence {
  measured = if had_trickle { none } else { @todays_rate() }
  evidence = InsulationEvidence { quiet_hours: @hours, rate: measured, limit: @limit(heater) }
  (@hours, @rate_sum) = (0, 0)
  if measured is some(rate) { @learn(rate) }
  evidence
}

// The limit is 40% above the tank's own first week, which leaves room for a cold season. That week
// only counts within a factor of two of the label, since the tank may have been worn already.
fn Cooling.limit(self, heater: ValidHeater) -> Int {
  label = heater.label_rate()
  usual = @baseline?.clamp(label / 2, label * 2) else label * 2
  usual * 140 / 100
}

fn Cooling.learn(edit self, rate: Rate) {
  if @recent.size == week { _ = @recent.remove(0) }
  @recent.push(rate)
  @rate = median(@recent)
  if @baseline is none and @recent.size == week { @baseline = @rate }
}

// Of two in the middle, the median is the higher.
pub spec fn is_median(middle: Int, rates: [Int]) -> Bool {
  rates.count(rate => rate < middle) <= rates.size / 2 < rates.count(rate => rate <= middle)
}

fn median(rates: [Rate]) -> Rate {
  proved require not rates.is_empty()
  claim is_median(result, rates)

  rates.sorted()[rates.size / 2]
}
