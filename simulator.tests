// A stratified tank for the tests. It shares no code with the library, and knows the true energies
// that the library can only estimate.

import random

import ./conditions { supply_off, supply_on }
import ./fixtures { day, family_heater, feed, hour, reports, start, told }
import ./inspection { Report }
import ./reading { Reading }
import ./tankwatch { Tank, Update }

const layer_count = 20
const upper_layer = 14
const step_seconds = 30

// A tap that's open at the same time each day.
pub data Tap { from: Int, minutes: Int, liters_per_minute: F64 }

pub const family_taps: List<Tap> = [
  Tap { from: 7 * hour, minutes: 8, liters_per_minute: 6.0 },
  Tap { from: 12 * hour, minutes: 2, liters_per_minute: 5.0 },
  Tap { from: 19 * hour, minutes: 10, liters_per_minute: 7.0 },
]

pub data Simulator {
  liters: F64 = 200.0,
  taps: List<Tap> = family_taps,
  element_watts: F64 = 3000.0,
  // The layer that holds the element and its thermostat, counted from the bottom.
  element_layer: Int = 1,
  // The thermostat turns it on below the first, and off at its setting.
  turns_on_at: F64 = 55.0,
  setting: F64 = 60.0,
  // A second element keeps the top hot, and the first only gets power when that one is off.
  has_upper_element: Bool = false,
  // A timer lets it heat only before this time of day.
  heats_until: Int = day,
  watts_per_kelvin: F64 = 1.5,
  room: F64 = 20.0,
  // The share of the difference between two layers that passes between them in one step.
  conduction: F64 = 0.0015,
  leak_liters_per_hour: F64 = 0.0,
  seconds_per_reading: Int = 60,
  layers: [F64; layer_count] = [60.0; layer_count],
  // The sensors lag behind the water.
  top: F64 = 60.0,
  bottom: F64 = 60.0,
  is_heating: Bool = false,
  is_upper_heating: Bool = false,
  seconds: Int = 0,
  noise: random.Rng = random.new(1),
  drawn_joules: F64 = 0.0,
  lost_joules: F64 = 0.0,
}

// Runs for a while, and returns the readings that a gateway would push.
pub fn Simulator.run(edit self, seconds: Int) -> List<Reading> {
  var readings = List<Reading>()
  for _ in 0..seconds / @seconds_per_reading {
    var joules = 0.0
    for _ in 0..@seconds_per_reading / step_seconds { joules += @step() }
    watts = whole(joules / F64(@seconds_per_reading))
    top = @sense(@top)
    bottom = @sense(@bottom)
    readings.push(Reading { time: start + @seconds, watts, top, bottom })
  }

  readings
}

// Runs for a while under a gateway that tells a tank the true conditions, and returns the updates.
pub fn Simulator.run_told(edit self, edit tank: Tank, seconds: Int) -> List<Update> {
  readings = @run(seconds)
  feed(edit tank, readings, time => {
    supply = if (time - 1) % day < @heats_until { supply_on } else { supply_off }
    told(whole(@setting * 1000.0), whole(@room * 1000.0), supply)
  })
}

// Runs a family's heater for some healthy days, and then makes a change to its home. Returns the
// reports of the days after that.
pub fn days_after(
  take home: Simulator,
  healthy_days: Int,
  later_days: Int,
  change: fn(edit Simulator),
) -> List<Report> {
  var tank = Tank.new(family_heater)
  _ = feed(edit tank, home.run(healthy_days * day))
  change(edit home)
  reports(feed(edit tank, home.run(later_days * day)))
}

// A sensor is off by up to 0.05 K, and reads in tenths of a degree.
fn Simulator.sense(edit self, celsius: F64) -> Int {
  whole(celsius * 10.0 + @noise.float() - 0.5) * 100
}

pub fn whole(x: F64) -> Int { x.round().to_int() else panic("the simulation has diverged") }

fn Simulator.layer_liters(self) -> F64 { @liters / F64(layer_count) }

fn Simulator.layer_capacity(self) -> F64 { @layer_liters() * 4186.0 }

// Returns the electric energy that the step took.
fn Simulator.step(edit self) -> F64 {
  @draw()
  @cool()
  joules = @heat()
  @rise()
  @top += (@layers[layer_count - 2] - @top) * 0.3
  @bottom += (@layers[2] - @bottom) * 0.3
  @seconds += step_seconds
  joules
}

fn Simulator.draw(edit self) {
  var per_minute = @leak_liters_per_hour / 60.0
  for tap in @taps {
    if 0 <= @seconds % day - tap.from < tap.minutes * 60 { per_minute += tap.liters_per_minute }
  }

  share = per_minute * F64(step_seconds) / 60.0 / @layer_liters()
  @drawn_joules += share * @layer_capacity() * (@layers[layer_count - 1] - 10.0)
  for i in reverse 1..layer_count { @layers[i] += (@layers[i - 1] - @layers[i]) * share }
  @layers[0] += (10.0 - @layers[0]) * share
}

fn Simulator.cool(edit self) {
  for i in 0..layer_count {
    joules = @watts_per_kelvin / F64(layer_count) * (@layers[i] - @room) * F64(step_seconds)
    @layers[i] -= joules / @layer_capacity()
    @lost_joules += joules
  }

  for i in 1..layer_count {
    conducted = (@layers[i] - @layers[i - 1]) * @conduction
    @layers[i] -= conducted
    @layers[i - 1] += conducted
  }
}

fn Simulator.heat(edit self) -> F64 {
  has_power = @seconds % day < @heats_until
  @is_heating = has_power
    and @layers[@element_layer + 1] < if @is_heating { @setting } else { @turns_on_at }
  @is_upper_heating = has_power
    and @has_upper_element
    and @layers[upper_layer + 1] < if @is_upper_heating { 58.0 } else { 52.0 }
  joules = if @is_heating or @is_upper_heating { @element_watts * F64(step_seconds) } else { 0.0 }
  @layers[if @is_upper_heating { upper_layer } else { @element_layer }] += joules
    / @layer_capacity()
  joules
}

// Warm water rises, and mixes with the cooler water above it.
fn Simulator.rise(edit self) {
  var low = 0
  while low < layer_count {
    var high = low + 1, total = @layers[low]
    while high < layer_count and @layers[high] < total / F64(high - low) {
      total += @layers[high]
      high += 1
    }

    for i in low..high { @layers[i] = total / F64(high - low) }
    low = high
  }
}
