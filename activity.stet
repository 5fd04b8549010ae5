// Decides what a tank is doing at each step.

import ./draws { Draws }
import ./heater { ValidHeater, day_seconds }
import ./ledger { Cause }
import ./reading { Span, Step, Time }

// The water and the sensors take this long to settle after a draw or a reheat.
const settle_seconds = 1800

pub type Activity {
  draws: Draws,
  heated_at: Time = 0,
  // When the last draw was seen, until the tank has recovered from it.
  drawn_at: Time? = none,
}

pub data Seen { draw: Span?, cause: Cause }

pub fn Activity.new(now: Time) -> Activity { Activity { draws: Draws.new(now) } }

pub spec fn Activity.is_at(self, now: Int) -> Bool { @draws.is_at(now) }

pub fn Activity.follow(edit self, heater: ValidHeater, step: Step) -> Seen {
  proved require @is_at(step.from.time)
  claim @is_at(step.to.time)

  now = step.to.time
  draw = @draws.follow(step)
  if heater.is_heating(step) { @heated_at = now }
  if @has_recovered(now) { @drawn_at = none }
  if @draws.open is some(open) { @drawn_at = open.end }
  Seen { draw, cause: @cause(step) }
}

// Two sensors can't say how much of a tank a draw has replaced, but the energy that refills it
// can. So a draw's effects last until the tank has been reheated and has settled, or for a day if
// it isn't reheated.
fn Activity.has_recovered(self, now: Time) -> Bool {
  drawn_at = @drawn_at else return true
  is_reheated = @heated_at >= drawn_at and now - @heated_at > settle_seconds
  is_reheated or now - drawn_at > day_seconds
}

// The sensors are nearest the truth just after a reheat, when the tank is well mixed. So the heat
// that goes missing is judged a cycle at a time: it's use if there's a draw before the next reheat.
fn Activity.cause(self, step: Step) -> Cause {
  if @drawn_at is not none { return :draw }
  has_just_settled = step.from.time <= @heated_at + settle_seconds < step.to.time
  if has_just_settled { :unknown } else { :undecided }
}
