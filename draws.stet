// Recognizes draws, by temperatures that fall much faster than a standing tank's do.

import bytes { Bytes }

import ./reading { Reading, Span, Step, Time }

// These are about the sum of the two temperatures, in thousandths of a kelvin. A slower fall than
// the first is ignored, and a faster one is a draw once it has added up to the second. Adding it
// up makes the answer much the same whether readings are a second or five minutes apart.
const ignored_fall_per_second = 2
const draw_fall = 1000

// A draw is over when there's been no sign of it for this long.
const pause_seconds = 300

pub type Draws {
  // A fall that isn't yet large enough to be a draw, and when it began.
  fall: Int where 0 <= it < draw_fall = 0,
  fall_since: Time,
  pub readonly open: Span? = none,
} where if open is some(draw) { draw.start < draw.end <= fall_since } else { true }

pub Draws is Bytes

pub fn Draws.new(now: Time) -> Draws { Draws { fall_since: now } }

// Every draw that's still to be reported starts at or after this time.
pub fn Draws.decided_until(self) -> Time { @open?.start else @fall_since }

// Says that it hasn't seen a later time than `now`.
pub spec fn Draws.is_at(self, now: Int) -> Bool { @fall_since <= now }

pub spec fn Draws.fall_so_far(self) -> Int { @fall }

// How far the sum of the temperatures has fallen beyond 7.2 K an hour, in thousandths of a kelvin.
// This and the 1,000 that make it a draw are from NOTES.md, and don't use the constants above.
pub spec fn excess_fall(from: Reading, to: Reading) -> Int {
  (from.top + from.bottom) - (to.top + to.bottom) - 2 * (to.time - from.time)
}

// Follows one step, and returns a draw if that's now known to be over.
pub fn Draws.follow(edit self, step: Step) -> Span? {
  proved require @is_at(step.from.time)
  claim @is_at(step.to.time) and @decided_until() >= old @decided_until()
  claim if result is some(draw) {
    old @decided_until() <= draw.start < draw.end <= @decided_until()
  }

  now = step.to.time
  if step.is_gap() { return replace(edit self, Draws.new(now)).open }

  fallen = step.from.top + step.from.bottom - step.to.top - step.to.bottom
  fall = @fall + fallen - ignored_fall_per_second * step.seconds()
  if fall >= draw_fall {
    self = Draws { fall_since: now, open: Span { start: @decided_until(), end: now } }
  } else if fall > 0 {
    @fall = fall
  } else {
    @fall = 0
    @fall_since = now
    if @open is some(draw) and now - draw.end >= pause_seconds { return @open.take() }
  }

  none
}
