import ./fixtures {
  at, day, family_heater, feed, first_warning, hour, report_of, reports, steady, watch,
}
import ./inspection { Report }
import ./simulator { Simulator }
import ./tankwatch { Tank }

// The reports of the five days after a healthy home has had a fault.
fn days_after(fault: fn(edit Simulator)) -> List<Report> {
  var home = Simulator {}, tank = Tank.new(family_heater)
  _ = feed(edit tank, home.run(2 * day))
  fault(edit home)
  reports(feed(edit tank, home.run(5 * day)))
}

fn symptoms(days: [Report]) -> List<Symptom> { days.map(report => report.element_evidence.symptom) }

test "an element that draws no power shows at once, and is a warning on the third day" {
  days = days_after(home => home.element_watts = 0.0)
  expect symptoms(days).all(symptom => symptom == :no_heat)
  expect first_warning(days, report => report.dead_element) == 2
}

test "half the rated power is a dead element, and a low mains voltage isn't" {
  expect symptoms(days_after(home => home.element_watts = 1500.0))
    .all(symptom => symptom == :low_power)
  expect symptoms(days_after(home => home.element_watts = 2250.0))
    .all(symptom => symptom == :working)
}

test "a tank that only its upper element heats has a dead one" {
  days = days_after(home => home.element_layer = 13)
  expect symptoms(days[1..]).all(symptom => symptom == :cold_bottom)
  expect first_warning(days, report => report.dead_element) == 3
}

test "a repair ends the warning after two days" {
  var home = Simulator { element_watts: 0.0 }
  broken = home.run(4 * day)
  home.element_watts = 3000.0
  days = reports(watch(broken + home.run(2 * day)))
  expect days[2..].map(report => report.dead_element.warning)
    == [:raised, :standing, :standing, :no_warning]
}

test "short reheats between slow readings aren't low power" {
  var home = Simulator { taps: [], seconds_per_reading: 900 }
  expect reports(watch(home.run(7 * day))).all(report => report.dead_element.finding != :suspect)
}

test "a heater on a timer isn't blamed for a night that the gateway missed" {
  var home = Simulator { heats_until: 6 * hour }
  days = reports(watch(home.run(5 * day).filter(reading => reading.time % day > 6 * hour)))
  expect symptoms(days) == [:unclear, :unclear, :unclear, :unclear]
}

fn symptom_with_no_power(top: Int, bottom: Int) -> Symptom {
  report_of(steady(at(0, top, bottom), day)).element_evidence.symptom
}

// Either end is enough: a top over 10 K below the thermostat, or a bottom nearer to the inlet.
test symptom_with_no_power {
  50_000, 50_000 => :unclear
  49_999, 49_999 => :no_heat
  60_000, 35_000 => :unclear
  60_000, 34_999 => :no_heat
}

test "it takes 20 hours of readings to judge the element" {
  short = steady(at(0, 30_000, 30_000), 20 * hour - 300)
  expect report_of(short + [at(20 * hour - 1, 30_000, 30_000)]).dead_element.finding == :unknown
  expect report_of(short + [at(20 * hour, 30_000, 30_000)]).dead_element.finding == :suspect
}
