// Says which local day a tank is in, and when that begins and ends. The time alone can't tell,
// since the offset from UTC may have changed during the day.

import ./heater { Day, ValidHeater, max_offset_seconds }
import ./reading { Step, Time, max_step_seconds }
import ./units { day_seconds }

// A day can begin by the highest offset and end by the lowest. It may also have most of a step from
// a date that was skipped.
pub const max_day_seconds = day_seconds + 2 * max_offset_seconds + max_step_seconds

// The day in progress.
pub data Today { day: Day, began_at: Int }
  where day * day_seconds - max_offset_seconds - max_step_seconds <= began_at

pub fn Today.new(heater: ValidHeater, now: Time) -> Today {
  day = heater.day_of(now)
  Today { day, began_at: heater.midnight_before(day) }
}

pub spec fn Today.is_at(self, now: Int) -> Bool {
  @began_at <= now < (@day + 1) * day_seconds + max_offset_seconds
}

// An offset applies from the last reading, so it can't end a day before that. Nor can it bring back
// a date that has ended.
pub fn Today.ends_at(self, heater: ValidHeater, last: Time) -> Int {
  max(heater.midnight_before(@day) + day_seconds, last)
}

// The day that follows this one, which has ended in a step.
pub fn Today.next(self, heater: ValidHeater, step: Step) -> Today {
  Today { day, began_at: midnight } = Today.new(heater, step.to.time)
  ended_at = @ends_at(heater, step.from.time)
  Today { day, began_at: if step.is_gap() { max(midnight, ended_at) } else { ended_at } }
}
