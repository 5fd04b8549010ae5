// Breaks a water heater's energy down into use, standing loss and reheating, and watches for wear.
// The caller keeps one Tank for each heater, and pushes that heater's readings into it.

// A panic would abort the gateway, along with every other tank that it watches.
must not panic

import ./draws { Draws }
import ./heater { BadHeater, Heat, Heater, ValidHeater }
import ./reading { BadReading, Reading, Sample, Span, Step }

// All that's known about one heater.
pub type Tank { heater: ValidHeater, run: Run? = none }

// What's being followed from one reading to the next. It begins with the first reading.
type Run { last: Sample, draws: Draws }
  claim @draws.is_at(@last.time)

// What a reading has brought to light. Most bring nothing.
pub data Update {
  // A draw that has ended.
  draw: Span? = none,
}

// Begins to watch a heater.
export fn Tank.new(heater: Heater) -> Tank fails BadHeater { Tank { heater: heater.validated() } }

// Takes the next reading. One that's refused changes nothing.
export fn Tank.push(edit self, reading: Reading) -> Update fails BadReading {
  claim succeeds == (reading.is_plausible() and old @is_next(reading.time))
  claim if fails { identical(self, old self) }

  sample = reading.validated()
  edit run = @run else {
    @run = Run { last: sample, draws: Draws.new(sample.time) }
    return Update {}
  }

  if sample.time <= run.last.time { fail :out_of_order }
  step = Step { from: run.last, to: sample }
  run.last = sample
  Update { draw: run.draws.follow(step) }
}

spec fn Tank.is_next(self, time: Int) -> Bool {
  if @run is some(run) { time > run.last.time } else { true }
}

// Estimates the heat that remained at the last reading. It's none before the first.
export fn Tank.heat_remaining(self) -> Heat? { @heater.heat(try @run?.last) }
