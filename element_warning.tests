// How a dead element's days add up to a warning, and how that ends. element.tests has each day's
// symptom.

import ./element { Symptom }
import ./fixtures {
  at, day, family_heater, first_warning, for_days, hour, marks, reports, symptoms, watch,
}
import ./heater { Heater }
import ./inspection { Report }
import ./simulator { Simulator, Tap, whole }
import ./tankwatch { Tank, Update }

// ---- Raising it ----

// A tank that's always 11 K below its thermostat, and heats for an hour on some of its days.
fn days_heating_on(heated: [Int], count: Int) -> List<Report> {
  reports(watch(for_days(count, time => {
    is_heating = heated.has(time / day + 1) and 2 * hour < time % day <= 3 * hour
    at(time, 49_000, 49_000, if is_heating { 3000 } else { 0 })
  })))
}

test "one working day clears the suspect days before a warning" {
  days = days_heating_on([2, 4, 6], 6)
  expect days.map(report => report.dead_element.suspect_days) == [1, 0, 1, 0, 1, 0]
  expect first_warning(days, report => report.dead_element) is none
}

// A healthy heater on a night timer, in an empty home.
data IdleHome {
  thermostat_band: Int where 1 <= it <= 10,
  timer_hours: Int where 2 <= it <= 8,
  tenths_of_watts_per_kelvin: Int where 8 <= it <= 20,
}

test "an empty home gets no warning, whatever its thermostat and timer" (idle: IdleHome) {
  var home = Simulator {
    taps: [],
    turns_on_at: F64(60 - idle.thermostat_band),
    heats_until: idle.timer_hours * hour,
    watts_per_kelvin: F64(idle.tenths_of_watts_per_kelvin) / 10.0,
    seconds_per_reading: 300,
  }

  expect not watch(home.run(14 * day)).any(update => update.warns_of(:dead_element))
}

// It stops at any half hour of two days, in which an idle heater on a timer has one suspect day.
type HalfHour = Int where 0 <= it < 96

test "an element that stops is a warning on its third suspect day" (stops_at: HalfHour) {
  var home = each(Simulator {}, Simulator { taps: [], turns_on_at: 52.0, heats_until: 6 * hour })
  home.seconds_per_reading = 300
  before = home.run(4 * day + stops_at * 1800)
  home.element_watts = 0.0
  days = reports(watch(before + home.run(7 * day)))
  worked = days.find_last_where(report => report.element_evidence.symptom == :working)
    else panic("it was healthy")
  suspect = days[worked..].filter(report => report.dead_element.finding == :suspect)
  expect suspect.first_items(4).map(report => report.dead_element.warning)
    == [:no_warning, :no_warning, :raised, :standing]
}

data Setback { from_hour: Int where 0 <= it < 24, hours: Int where 1 <= it <= 16 }

// Some days of a home that's turned down to 10 degrees for the same hours of each.
fn days_set_back(
  edit home: Simulator,
  edit tank: Tank,
  setback: Setback,
  days: Int,
) -> List<Report> {
  var updates = List<Update>()
  for i in 0..days * 24 {
    is_low = (i - setback.from_hour).floor_mod(24) < setback.hours
    (home.setting, home.turns_on_at) = if is_low { (10.0, 5.0) } else { (60.0, 55.0) }
    updates += home.run_told(edit tank, hour)
  }

  reports(updates)
}

test "a home that's turned down each day gets a warning only once it dies" (setback: Setback) {
  set_time_limit(120s)
  var home = Simulator { seconds_per_reading: 300 }, tank = Tank.new(family_heater)
  healthy = days_set_back(edit home, edit tank, setback, 7)
  expect first_warning(healthy, report => report.dead_element) is none
  home.element_watts = 0.0
  dead = days_set_back(edit home, edit tank, setback, 4)
  expect first_warning(dead, report => report.dead_element) is some(2 | 3)
}

// ---- Ending it ----

test "it takes two working days in a row to end a warning" {
  days = days_heating_on([4, 6, 7], 7)
  expect days.map(report => report.dead_element.suspect_days) == [1, 2, 3, 3, 4, 4, 0]
  expect days.map(report => report.dead_element.warning)
    == [:no_warning, :no_warning, :raised, :standing, :standing, :standing, :no_warning]
}

test "a repair ends the warning after two days" {
  var home = Simulator { element_watts: 0.0 }
  broken = home.run(4 * day)
  home.element_watts = 3000.0
  days = reports(watch(broken + home.run(2 * day)))
  expect days[2..].map(report => report.dead_element.warning)
    == [:raised, :standing, :standing, :no_warning]
}

// ---- Low power in the count, which only full power clears ----

// Each letter is a day. On a cold one (C) both sensors are at 20 degrees. A weak one (W) has four
// hours at half power, and a topped-up one (T) has that at half past each hour. Any other has full
// power then.
fn days_of(letters: Str) -> List<Report> {
  reports(watch(for_days(letters.size, time => {
    match letters[(time - 1) / day] {
      'C' => at(time, 20_000, 20_000)
      'W' => at(time, watts: if 6 * hour < time % day <= 10 * hour { 1500 } else { 0 })
      'T' => at(time, watts: if time % hour == 1800 { 1500 } else { 0 })
      else => at(time, watts: if time % hour == 1800 { 3000 } else { 0 })
    }
  })))
}

fn warnings_of(letters: Str) -> Text {
  marks(days_of(letters).map(report => report.dead_element.warning))
}

// Topping a hot tank up clears the suspect days, unless one that's still counted showed low power.
test warnings_of {
  "CCCTTTTTTTCCC"            => "..Rw........R"
  "CTTTTTTTCTTTTTTTCTTTTTTT" => "........................"
  "WWWTTTTTTT"               => "..Rwwwwwww"
  "CWCCTTT"                  => "..Rwwww"
  "CCCTWTTT"                 => "..Rwwwww"
  "WTTCTTC"                  => "......R"
}

type Letter = Int where 0 <= it < 4

// After low power, it takes full power to show the repair.
test "a repaired element's next failures are raised, whatever came before" (before: [Letter]) {
  history = before.first_items(12).map(i => "CWTF"[i..=i]).join("")
  repair = if history.contains("W") { "FF" } else { "TT" }
  expect warnings_of("{history}{repair}CCCTTCCC").ends_with("...Rw...R")
}

test "a topped-up day is working after cold days, and unclear after weak ones" {
  expect symptoms(days_of("CCCTTTTTTT"))[3..] == List.filled(7, Symptom.working)
  expect symptoms(days_of("WWWTTTTTTT"))[3..] == List.filled(7, Symptom.unclear)
}

test "after low power, only days at full power end the warning" {
  expect symptoms(days_of("WWWFTTFT"))[3..] == [:working, :unclear, :unclear, :working, :working]
  expect warnings_of("WWWFTTFT") == "..Rwww.."
}

test "a warning that still stands isn't raised again when the element stops" {
  days = days_of("WWWTTTCCC")[6..]
  expect symptoms(days) == [:no_heat, :no_heat, :no_heat]
  expect days.map(report => report.dead_element.suspect_days) == [4, 5, 6]
  expect warnings_of("WWWTTTCCC") == "..Rwwwwww"
}

// ---- Simulated repairs ----

// The reports of a home whose element is dead on days 9 to 14, and for six more after it has been
// repaired for some days.
fn days_around_repair(take home: Simulator, repaired_days: Int) -> List<Report> {
  watts = home.element_watts
  var tank = Tank.new(Heater {
    ..family_heater,
    liters: whole(home.liters),
    element_watts: whole(watts),
    label_loss_watts: whole(home.watts_per_kelvin * 45.0),
  })

  home.seconds_per_reading = 300
  [(watts, 8), (0.0, 6), (watts, repaired_days), (0.0, 6)].flat_map(((power, days)) => {
    home.element_watts = power
    reports(home.run_told(edit tank, days * day))
  })
}

test "a repaired small tank, or one with a precise thermostat, has its next failure raised" {
  taps = [8, 10, 13, 16].map(h => Tap { from: h * hour, minutes: 1, liters_per_minute: 1.0 })
  home = each(
    Simulator { liters: 15.0, element_watts: 2000.0, watts_per_kelvin: 0.25, taps },
    Simulator { turns_on_at: 59.5, taps: [] },
  )

  days = days_around_repair(home, 60)
  expect days[13].dead_element.warning == :standing
  expect days[15..74].all(report => report.dead_element.warning == :no_warning)
  expect days[74..].any(report => report.dead_element.warning == :raised)
}

data RepairedHome {
  liters: Int where 10 <= it <= 300,
  kilowatts: Int where 2 <= it <= 6,
  thermostat_half_kelvins: Int where 1 <= it <= 10,
  // The share of the tank that's drawn at each of four times a day.
  percent_drawn: Int where 0 <= it <= 10,
}

test "any tank's warning ends with a repair, and comes again on the third suspect day" (
  repaired: RepairedHome,
) {
  set_time_limit(120s)
  liters = F64(repaired.liters)
  liters_per_minute = liters * F64(repaired.percent_drawn) / 200.0
  home = Simulator {
    liters,
    element_watts: F64(repaired.kilowatts * 1000),
    watts_per_kelvin: 0.2 + liters / 150.0,
    turns_on_at: 60.0 - F64(repaired.thermostat_half_kelvins) / 2.0,
    taps: [8, 10, 13, 16].map(h => Tap { from: h * hour, minutes: 2, liters_per_minute }),
  }

  days = days_around_repair(home, 5)
  expect days[18].dead_element.warning == :no_warning
  for dead in [days[8..14], days[19..]] {
    suspect = dead.filter(report => report.dead_element.finding == :suspect)
    expect suspect.first_items(4).map(report => report.dead_element.warning)
      == [:no_warning, :no_warning, :raised, :standing]
  }
}
