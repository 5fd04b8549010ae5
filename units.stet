// What converts one unit to another. Throughout the library, times are in seconds, power is in
// watts, and temperatures are in thousandths of a degree Celsius. A name gives any other unit.

pub const hour_seconds = 3600
pub const day_seconds = 86_400

pub const joules_per_wh = 3600
pub const millijoules_per_wh = 3_600_000

// Water's heat capacity, in joules for each liter and kelvin.
pub const water_capacity = 4186
