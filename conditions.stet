// What the gateway says about a heater's setting, room and supply, which can change at any time.

// The supply is a number and not a variant, because a C call that passes a bad case aborts.
export const supply_unknown = 0
export const supply_on = 1
export const supply_off = 2

// Temperatures are in thousandths of a degree Celsius.
pub data Conditions {
  // The thermostat's setting, from 5,000 to 95,000.
  thermostat: Int,
  // The temperature of the room, from -20,000 to 40,000.
  room: Int,
  // One of `supply_on`, `supply_off` (by a switch or a timer) and `supply_unknown`.
  supply: Int,
}

// The first field of some Conditions that's out of range.
pub type BadConditions = thermostat | room | supply

pub const max_setting = 95_000

// A lower setting than this holds the heater off.
pub const min_free_setting = 40_000

pub type Setting = Int where 5000 <= it <= max_setting
pub type Room = Int where -20_000 <= it <= 40_000
pub type ValidConditions = Conditions where it.problem() is none

fn Conditions.problem(self) -> BadConditions? {
  if Setting.of(@thermostat) is none { return :thermostat }
  if Room.of(@room) is none { return :room }
  if not supply_unknown <= @supply <= supply_off { return :supply }
  none
}

pub fn Conditions.validated(self) -> ValidConditions fails BadConditions {
  if @problem() is some(problem) { fail problem }
  self
}

// A heater that's switched off or turned down isn't expected to keep its water hot.
pub fn Conditions.is_held_off(self) -> Bool {
  @supply == supply_off or @thermostat < min_free_setting
}
