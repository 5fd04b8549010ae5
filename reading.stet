// What the gateway pushes, and the ranges that a working clock, meter and sensor stay in.

import ./conditions { ValidConditions }

// The last second of the year 9999. A time in milliseconds is later than this, and so is refused.
pub const max_time = 253_402_300_799
pub const max_watts = 100_000
pub const min_temperature = -20_000
pub const max_temperature = 110_000

// A moment, in seconds since 1970.
pub type Time = Int where 0 <= it <= max_time

// A length of time. Nothing lasts longer than the clock has run, so sums of these can't overflow.
pub type Seconds = Int where 0 <= it <= max_time

// One reading of a tank. The fields have no ranges, because a C call that breaks a range aborts.
pub data Reading {
  // Seconds since 1970, in UTC.
  time: Int,
  // The mean electric power since the reading before, from 0 to 100,000.
  watts: Int,
  // The water near the top, in thousandths of a degree Celsius, from -20,000 to 110,000.
  top: Int,
  // The water at the height of the lowest element, in the same unit and range.
  bottom: Int,
}

// Why a reading was refused. It's out of order unless it's later than the last one that was taken.
pub type BadReading = bad_time | bad_power | bad_top | bad_bottom | out_of_order

// A reading whose numbers are in range.
pub type Sample = Reading where it.is_plausible()

pub fn Reading.is_plausible(self) -> Bool {
  // These are the ranges that callers are promised.
  claim result
    == (0 <= @time <= 253_402_300_799
      and 0 <= @watts <= 100_000
      and -20_000 <= @top <= 110_000
      and -20_000 <= @bottom <= 110_000)

  0 <= @time <= max_time
    and 0 <= @watts <= max_watts
    and min_temperature <= @top <= max_temperature
    and min_temperature <= @bottom <= max_temperature
}

pub fn Reading.validated(self) -> Sample fails BadReading {
  if not 0 <= @time <= max_time { fail :bad_time }
  if not 0 <= @watts <= max_watts { fail :bad_power }
  if not min_temperature <= @top <= max_temperature { fail :bad_top }
  if not min_temperature <= @bottom <= max_temperature { fail :bad_bottom }
  self
}

// The time from `start` until `end`, in seconds since 1970.
pub data Span { start: Time, end: Time }

// Nothing is assumed about a longer silence than this. It lets a quarter-hourly meter be late.
pub const max_step_seconds = 960

// Two readings in a row, and the conditions that apply to all the time between them.
pub data Step { from: Sample, to: Sample, conditions: ValidConditions } where from.time < to.time

pub fn Step.seconds(self) -> Int { @to.time - @from.time }

pub fn Step.is_gap(self) -> Bool { @seconds() > max_step_seconds }

// The electric energy that the step is known to have taken.
pub spec fn Step.metered_joules(self) -> Int {
  if @to.time - @from.time <= 960 { @to.watts * (@to.time - @from.time) } else { 0 }
}
