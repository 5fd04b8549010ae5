// Decides what a tank is doing at each step.

part old_saves/activity

import bytes { Bytes }

import ./conditions { Room }
import ./cooling { QuietHour, is_measurable }
import ./draws { Draws }
import ./heater { ValidHeater }
import ./ledger { Cause }
import ./reading { Sample, Span, Step, Time }
import ./units { day_seconds, hour_seconds }

// The water and the sensors take this long to settle after a draw or a reheat.
const settle_seconds = 1800

// A top that warms by more than this with no power has a glitch, or another source of heat.
const max_idle_rise = 500

// A tap can run for this long before its cold water shows at a sensor.
const sensor_delay_seconds = 300

// What may become a quiet hour. It has its end while it waits to see whether a draw had begun.
// Until then, both rooms are that of its start.
data Candidate { from: Sample, to: Sample? = none, from_room: Room = 0, to_room: Room = 0 }
  where if to is some(end) { end.time - from.time >= hour_seconds } else { true }

fn Candidate.new(from: Sample, room: Room) -> Candidate {
  Candidate { from, from_room: room, to_room: room }
}

pub type Activity {
  draws: Draws,
  heated_at: Time = 0,
  // When the last draw was seen, until the tank has recovered from it.
  drawn_at: Time? = none,
  // The end of the last step that wasn't calm.
  disturbed_at: Time,
  candidate: Candidate? = none,
}
  claim if @candidate is some(candidate) {
    @draws.open is none and (candidate.to else candidate.from).time <= @draws.decided_until()
  }

pub Activity is Bytes

pub data Seen { draw: Span?, quiet: QuietHour?, cause: Cause }

pub fn Activity.new(now: Time) -> Activity { Activity { draws: Draws.new(now), disturbed_at: now } }

pub spec fn Activity.is_at(self, now: Int) -> Bool { @draws.is_at(now) }

// Every draw and quiet hour that has been reported ends by this time, and the rest start after it.
pub spec fn Activity.reported_until(self) -> Int {
  @candidate?.from.time else @draws.decided_until()
}

// The readings that a quiet hour would begin and end with, as far as they've come.
pub spec fn Activity.quiet_from(self) -> Sample? { @candidate?.from }

pub spec fn Activity.quiet_to(self) -> Sample? { @candidate?.to }

pub spec fn Activity.quiet_from_room(self) -> Int { @candidate?.from_room else 0 }

pub spec fn Activity.quiet_to_room(self) -> Int { @candidate?.to_room else 0 }

pub spec fn Activity.open_draw(self) -> Span? { @draws.open }

pub spec fn Activity.fall_so_far(self) -> Int { @draws.fall_so_far() }

pub fn Activity.follow(edit self, heater: ValidHeater, step: Step) -> Seen {
  proved require @is_at(step.from.time)
  claim @is_at(step.to.time) and @reported_until() >= old @reported_until()
  claim if result.draw is some(draw) {
    old @reported_until() <= draw.start < draw.end <= @reported_until()
  }

  claim if result.quiet is some(hour) {
    result.draw is none
      and old @reported_until() <= hour.from.time
      and hour.to.time <= @reported_until()
      and is_measurable(hour)
  }

  now = step.to.time
  draw = @draws.follow(step)
  if @draws.open is not none or not is_calm(heater, step, @candidate?.from) {
    @disturbed_at = now
    @candidate = none
  }

  if heater.is_heating(step) { @heated_at = now }
  if @has_recovered(now) { @drawn_at = none }
  if @draws.open is some(open) { @drawn_at = open.end }
  Seen { draw, quiet: @finish_quiet_hour(step.to, step.conditions.room), cause: @cause(step) }
}

fn is_calm(heater: ValidHeater, step: Step, quiet_from: Sample?) -> Bool {
  now = step.to
  is_bottom_warm = 2 * now.bottom >= now.top + heater.inlet  // Or else a draw wouldn't show.
  is_top_rising = quiet_from is some(from) and now.top - from.top > max_idle_rise
  not (step.is_gap() or heater.is_heating(step) or is_top_rising) and is_bottom_warm
}

// An hour neither starts nor ends in a fall that may yet turn out to be a draw.
fn Activity.finish_quiet_hour(edit self, now: Sample, room: Room) -> QuietHour? {
  proved require @is_at(now.time)

  if @draws.decided_until() < now.time or now.time - @disturbed_at < settle_seconds { return none }

  Candidate { from, to, from_room, to_room } = @candidate else {
    @candidate = Candidate.new(now, room)
    return none
  }

  end = to else {
    if now.time - from.time >= hour_seconds {
      @candidate = Candidate { from, to: now, from_room, to_room: room }
    }

    return none
  }

  if now.time - end.time < sensor_delay_seconds { return none }
  @candidate = Candidate.new(end, to_room)
  hour = QuietHour { from, to: end, from_room, to_room }
  if is_measurable(hour) { hour } else { none }
}

// Two sensors can't say how much of a tank a draw has replaced, but the energy that refills it
// can. So a draw's effects last until the tank has been reheated and has settled, or for a day if
// it isn't reheated.
fn Activity.has_recovered(self, now: Time) -> Bool {
  drawn_at = @drawn_at else return true
  is_reheated = @heated_at >= drawn_at and now - @heated_at > settle_seconds
  is_reheated or now - drawn_at > day_seconds
}

// The sensors are nearest the truth just after a reheat, when the tank is well mixed. So the heat
// that goes missing is judged a cycle at a time: it's use if there's a draw before the next reheat.
fn Activity.cause(self, step: Step) -> Cause {
  if @drawn_at is not none { return :draw }
  has_just_settled = step.from.time <= @heated_at + settle_seconds < step.to.time
  if has_just_settled { :unknown } else { :undecided }
}
