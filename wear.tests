import ./fixtures { day, family_heater, feed, first_day, first_warning, reports, watch }
import ./simulator { Simulator }
import ./tankwatch { Tank }

// A day is written as S for suspect, n for no sign or ? for unknown. What comes back has R where a
// warning is raised, and w where it stands.
fn warnings(days: Str) -> Text {
  var fault = Watch {}, marks = ""
  for i, letter in days.bytes {
    finding: Finding = match letter {
      'S' => :suspect
      'n' => :no_sign
      else => :unknown
    }

    marks.add(match fault.record(i, finding, 3).warning {
      :no_warning => "."
      :raised => "R"
      :standing => "w"
    })
  }

  marks
}

test warnings {
  "nSSnnSSn"   => "........"
  "SSSS"       => "..Rw"
  "S??S??S"    => "......R"
  "SnSnS"      => "....R"
  "SSSn?nSSS"  => "..Rww...R"
  "SSSnSnS???" => "..Rwwwwwww"
}

test "insulation that slowly fails is noticed" {
  var home = Simulator { element_layer: each(0, 1) }, tank = Tank.new(family_heater)
  days = List.filled_by(60, i => i).flat_map(i => {
    home.watts_per_kelvin = 1.5 * (1.0 + F64(max(i - 10, 0)) / 50.0)
    reports(feed(edit tank, home.run(day)))
  })

  // It's 40% worse on day 30.
  raised = first_warning(days, report => report.failing_insulation) else panic("no warning")
  expect 30 <= raised <= 40
  expect days[59].failing_insulation.warning == :standing
}

test "insulation that was bad from the start is judged by the label" {
  var home = Simulator { watts_per_kelvin: 5.0 }
  days = reports(watch(home.run(6 * day)))
  expect first_warning(days, report => report.failing_insulation) == 4
  expect days[5].failing_insulation.since_day == first_day
}

test "a room that's 10 K colder than stated isn't failing insulation" {
  var home = Simulator {}, tank = Tank.new(family_heater)
  _ = feed(edit tank, home.run(8 * day))
  home.room = 10.0
  expect first_warning(
    reports(feed(edit tank, home.run(14 * day))),
    report => report.failing_insulation,
  ) is none
}

test "one unusually good day in the first week doesn't make the others look bad" {
  var home = Simulator { watts_per_kelvin: 0.3 }
  first = home.run(day)
  home.watts_per_kelvin = 1.5
  expect reports(watch(first + home.run(14 * day)))
    .all(report => report.failing_insulation.finding != :suspect)
}
