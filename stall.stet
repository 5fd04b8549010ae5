// Raises an alert when a heater that should be heating isn't. Unlike a wear warning, that takes
// minutes, so it can come while there's still hot water.

import bytes { Bytes }

import ./conditions { Conditions, supply_on }
import ./heater { Heater, ValidHeater }
import ./reading { Reading, Step, Time }

const alert_seconds = 1800

// Says that a heater has had power and a cold bottom for 30 minutes, and hasn't heated.
pub data Alert {
  // When the stall began, in seconds since 1970.
  since: Time,
  // How much water at 40 degrees is left.
  shower_liters: Int,
}

// What one step has done to the alert.
pub data AlertChange { raised: Alert? = none, has_ended: Bool = false }

pub type Stall {
  // When the current stall began.
  pub readonly since: Time? = none,
  // The same for the stall that raised the standing alert, which may have ended long ago.
  pub readonly alert_since: Time? = none,
}

pub Stall is Bytes

pub fn Stall.new() -> Stall { Stall {} }

// This is from README.md, and shares nothing with the code below.
pub spec fn is_stalled(heater: Heater, conditions: Conditions, reading: Reading) -> Bool {
  conditions.supply == supply_on
    and conditions.thermostat >= 40_000
    and reading.watts * 100 < heater.element_watts * 2
    and reading.bottom - heater.inlet < conditions.thermostat - reading.bottom
}

pub fn Stall.follow(edit self, heater: ValidHeater, step: Step) -> AlertChange {
  conditions = step.conditions
  is_heating = heater.is_heating(step)
  is_bottom_cold = not heater.is_halfway(step.to.bottom, conditions.thermostat)
  should_heat = conditions.supply == supply_on and not conditions.is_held_off() and is_bottom_cold
  if is_heating or not should_heat or step.is_gap() {
    @since = none
    has_ended = @alert_since is not none and is_heating and not is_bottom_cold
    if has_ended { @alert_since = none }
    return AlertChange { has_ended }
  }

  since = @since else step.from.time
  @since = since
  if @alert_since is not none or step.to.time - since < alert_seconds { return AlertChange {} }
  @alert_since = since
  AlertChange { raised: Alert { since, shower_liters: heater.heat(step.to).shower_liters } }
}
