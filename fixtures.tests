import ./conditions { Conditions, supply_off, supply_on, supply_unknown }
import ./element { Symptom }
import ./heater { Heater }
import ./inspection { Report }
import ./reading { Reading }
import ./tankwatch { Tank, Update }
import ./wear { Health, Warning }

pub const hour = 3600
pub const day = 86_400

// Midnight in UTC at the start of 2027.
pub const first_day = 20_819
pub const start = first_day * day

pub const family_heater = Heater {
  liters: 200,
  element_watts: 3000,
  label_loss_watts: 68,
  thermostat: 60_000,
  room: 20_000,
  inlet: 10_000,
  utc_offset_seconds: 0,
}

// A reading that's taken some seconds after `start`.
pub fn at(seconds: Int, top: Int = 60_000, bottom: Int = 60_000, watts: Int = 0) -> Reading {
  Reading { time: start + seconds, watts, top, bottom }
}

pub fn untold(_seconds: Int) -> Conditions? { none }

// Plays a gateway that pushes readings, and returns the updates that aren't empty. Its times are
// seconds after `start`. It tells the `conditions` for each reading just before it, and each of the
// `offsets` just after the reading at its time. With `restarts`, it restarts after every reading.
pub fn feed(
  edit tank: Tank,
  readings: [Reading],
  conditions: fn(Int) -> Conditions? = untold,
  offsets: [(Int, Int)] = [],
  restarts: Bool = false,
) -> List<Update> {
  var updates = List<Update>()
  for reading in readings {
    if conditions(reading.time - start) is some(now) { tank.set_conditions(now) }
    update = tank.push(reading)
    if update != Update {} { updates.push(update) }
    for (time, offset) in offsets {
      if start + time == reading.time { tank.set_utc_offset(offset) }
    }

    if restarts { restart(edit tank) }
  }

  updates
}

// The same, for a family's heater that has had no readings yet.
pub fn watch(
  readings: [Reading],
  conditions: fn(Int) -> Conditions? = untold,
  offsets: [(Int, Int)] = [],
) -> List<Update> {
  var tank = Tank.new(family_heater)
  feed(edit tank, readings, conditions, offsets)
}

// Saves a tank, and replaces it with what those bytes restore.
pub fn restart(edit tank: Tank) {
  tank = Tank.restore(tank.save()) else panic("it was saved intact")
}

// Conditions that are those of the family's heater, unless stated.
pub fn told(
  thermostat: Int = 60_000,
  room: Int = 20_000,
  supply: Int = supply_unknown,
) -> Conditions {
  Conditions { thermostat, room, supply }
}

pub fn supplied(is_on: Bool) -> Conditions {
  told(supply: if is_on { supply_on } else { supply_off })
}

pub fn reports(updates: [Update]) -> List<Report> { updates.filter_map(update => update.report) }

pub fn symptoms(days: [Report]) -> List<Symptom> {
  days.map(report => report.element_evidence.symptom)
}

// One mark for each day, which is R where a warning is raised, and w where it stands.
pub fn marks(warnings: [Warning]) -> Text {
  warnings
    .map(warning => match warning {
      :no_warning => "."
      :raised => "R"
      :standing => "w"
    })
    .join("")
}

// The position of the first report that has a warning of some fault.
pub fn first_warning(days: [Report], fault: fn(Report) -> Health) -> Int? {
  days.find_where(report => fault(report).warning != :no_warning)
}

// Readings that are five minutes apart, and differ from `first` only in their times.
pub fn steady(first: Reading, seconds: Int) -> List<Reading> {
  List.filled_by(seconds / 300 + 1, i => Reading { ..first, time: first.time + i * 300 })
}

// Five-minute readings for some days, which `reading` makes from the seconds after `start`.
pub fn for_days(days: Int, reading: fn(Int) -> Reading) -> List<Reading> {
  List.filled_by(days * day / 300 + 1, i => reading(i * 300))
}

// Readings like `first` from a quarter-hourly meter, which come 901 and 899 seconds apart by turns.
pub fn jittery(first: Reading, days: Int) -> List<Reading> {
  List.filled_by(days * 96 + 1, i => Reading { ..first, time: first.time + i * 900 + i % 2 })
}

// The report of a day that has just these readings.
pub fn report_of(readings: [Reading]) -> Report {
  [report] = reports(watch(readings + [at(2 * day)])).first_items(1) else panic("no day ended")
  report
}
