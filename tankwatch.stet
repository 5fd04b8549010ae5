// Breaks a water heater's energy down into use, standing loss and reheating, and watches for wear.
// The caller keeps one Tank for each heater, and pushes that heater's readings into it.

// A panic would abort the gateway, along with every other tank that it watches.
must not panic

import ./heater { BadHeater, Heat, Heater, ValidHeater }
import ./reading { BadReading, Reading, Sample }

// All that's known about one heater.
pub type Tank { heater: ValidHeater, last: Sample? = none }

// Begins to watch a heater.
export fn Tank.new(heater: Heater) -> Tank fails BadHeater { Tank { heater: heater.validated() } }

// Takes the next reading. One that's refused changes nothing.
export fn Tank.push(edit self, reading: Reading) fails BadReading {
  claim succeeds == (reading.is_plausible() and old @is_next(reading.time))
  claim if fails { identical(self, old self) }

  sample = reading.validated()
  if @last is some(last) and sample.time <= last.time { fail :out_of_order }
  @last = sample
}

spec fn Tank.is_next(self, time: Int) -> Bool {
  if @last is some(last) { time > last.time } else { true }
}

// Estimates the heat that remained at the last reading. It's none before the first.
export fn Tank.heat_remaining(self) -> Heat? { @heater.heat(try @last) }
