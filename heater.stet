// A heater's facts, and how much heat its two temperatures stand for.

import ./conditions { Conditions, Setting, ValidConditions, supply_unknown }
import ./reading { Sample, Step, Time }
import ./units { day_seconds, millijoules_per_wh, water_capacity }

pub const max_offset_seconds = 50_400
const shower_temperature = 40_000

// A cooling rate: the milliwatts that are lost for each kelvin that the water is above the room.
// The limit is the largest tank falling through the sensors' whole range in an hour.
pub const max_rate = 60_000_000
pub type Rate = Int where 0 <= it <= max_rate

// Describes a heater and where it stands. Temperatures are in thousandths of a degree Celsius.
pub data Heater {
  // From 5 to 5,000.
  liters: Int,
  // The power that it draws while it heats, from 100 to 100,000.
  element_watts: Int,
  // The standing loss on its energy label, for water 45 K above the room. From 1 to 2,000.
  label_loss_watts: Int,
  // The thermostat's setting until the tank is told its conditions, from 40,000 to 95,000.
  thermostat: Int,
  // The temperature of the room until then, from -20,000 to 40,000.
  room: Int,
  // The usual temperature of the cold water, from 0 to 35,000.
  inlet: Int,
  // Local time minus UTC, within 14 hours either way, until the tank is told another offset. Days
  // begin at local midnight.
  utc_offset_seconds: Int,
}

// The field of a Heater that's out of range.
pub type BadHeater =
  | liters
  | element_watts
  | label_loss_watts
  | thermostat
  | room
  | inlet
  | utc_offset_seconds

pub type ValidHeater = Heater where it.problem() is none

fn Heater.problem(self) -> BadHeater? {
  if not 5 <= @liters <= 5000 { return :liters }
  if not 100 <= @element_watts <= 100_000 { return :element_watts }
  if not 1 <= @label_loss_watts <= 2000 { return :label_loss_watts }
  if not 40_000 <= @thermostat <= 95_000 { return :thermostat }
  if not -20_000 <= @room <= 40_000 { return :room }
  if not 0 <= @inlet <= 35_000 { return :inlet }
  if not -max_offset_seconds <= @utc_offset_seconds <= max_offset_seconds {
    return :utc_offset_seconds
  }

  none
}

pub fn Heater.validated(self) -> ValidHeater fails BadHeater {
  if @problem() is some(problem) { fail problem }
  self
}

// The conditions of a tank that has never been told any.
pub fn ValidHeater.usual_conditions(self) -> ValidConditions {
  Conditions { thermostat: @thermostat, room: @room, supply: supply_unknown }
}

// A local date, as days since 1970. West of Greenwich, the clock's first hours are in 1969.
pub type Day = Int where -1 <= it <= 3_000_000

pub fn ValidHeater.day_of(self, time: Time) -> Day {
  claim result * 86_400 <= time + @utc_offset_seconds < (result + 1) * 86_400

  (time + @utc_offset_seconds).floor_div(day_seconds)
}

pub fn ValidHeater.midnight_before(self, day: Day) -> Int {
  day * day_seconds - @utc_offset_seconds
}

pub fn ValidHeater.label_rate(self) -> Rate { @label_loss_watts * 1000 / 45 }

// A heater's electronics may draw a few watts all the time.
pub fn ValidHeater.is_heating_power(self, watts: Int) -> Bool {
  watts >= @element_watts.ceil_div(50)
}

// The power of a gap isn't known.
pub fn ValidHeater.is_heating(self, step: Step) -> Bool {
  not step.is_gap() and @is_heating_power(step.to.watts)
}

// Says whether water has got at least halfway from the inlet to a setting, with no rounding.
pub fn ValidHeater.is_halfway(self, temperature: Int, setting: Setting) -> Bool {
  temperature >= (@inlet + setting + 1) / 2
}

// An estimate of the heat in a tank, which takes its temperature to fall evenly from top to bottom.
pub data Heat {
  // The heat above that of a tank of cold water. It's negative if the tank is colder than that.
  stored_wh: Int,
  // How much water at 40 degrees could be mixed from what's at least that hot.
  shower_liters: Int,
}

pub fn ValidHeater.heat(self, sample: Sample) -> Heat {
  Heat {
    stored_wh: @stored_millijoules(sample).floor_div(millijoules_per_wh),
    shower_liters: @shower_liters(sample),
  }
}

pub type Stored = Int where -2_500_000_000_000 <= it <= 2_500_000_000_000

pub fn ValidHeater.stored_millijoules(self, sample: Sample) -> Stored {
  @liters * (water_capacity / 2) * (sample.top + sample.bottom - 2 * @inlet)
}

// Half the heat of a full tank, from the inlet to the setting that the heater was made with.
pub fn ValidHeater.half_tank_wh(self) -> Int {
  @liters * (water_capacity / 2) * (@thermostat - @inlet) / millijoules_per_wh
}

fn ValidHeater.shower_liters(self, sample: Sample) -> Int {
  claim result >= 0
  claim if sample.top < shower_temperature { result == 0 }

  if sample.top < shower_temperature { return 0 }

  // Only the water down to this temperature is hot enough to use.
  coolest = max(sample.bottom, shower_temperature)
  mixed = @liters * (sample.top + coolest - 2 * @inlet) / (2 * (shower_temperature - @inlet))
  if sample.bottom >= shower_temperature { return mixed }
  mixed * (sample.top - shower_temperature) / (sample.top - sample.bottom)
}
