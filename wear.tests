import ./fixtures { at, day, for_days, marks, reports, watch }
import ./simulator { Simulator, family_taps }

// A day is written as S for suspect, n for no sign or ? for unknown.
fn warnings(days: Str, one_day_clears: Bool) -> Text {
  var fault = Watch {}, recorded = List<Warning>()
  for i, letter in days.bytes {
    finding: Finding = match letter {
      'S' => :suspect
      'n' => :no_sign
      else => :unknown
    }

    recorded.push(fault.record(i, finding, 3, one_day_clears).warning)
  }

  marks(recorded)
}

test warnings {
  "nSSnnSSn", false   => "........"
  "SSSS", false       => "..Rw"
  "S??S??S", false    => "......R"
  "SnSnS", false      => "....R"
  "SSSn?nSSS", false  => "..Rww...R"
  "SSSnSnS???", false => "..Rwwwwwww"
  "SSnSSnSSS", true   => "........R"
  "S??S??S", true     => "......R"
  "SSSn?nSSS", true   => "..Rww...R"
  "SSSnSnS???", true  => "..Rwwwwwww"
}

test "one good day doesn't clear the suspect days of insulation or a trickle" {
  var home = Simulator {}
  drafty = List.filled_by(9, i => i).flat_map(i => {
    home.watts_per_kelvin = if i % 2 == 0 { 5.0 } else { 1.5 }
    home.run(day)
  })

  expect reports(watch(drafty)).map(report => report.failing_insulation.suspect_days)
    == [1, 1, 2, 2, 3, 3, 4, 4, 5]

  leaky = for_days(5, time => at(time, watts: if time % (2 * day) <= day { 600 } else { 0 }))
  expect reports(watch(leaky)).map(report => report.trickle.suspect_days) == [1, 1, 2, 2, 3]
}

test "a healthy heater isn't suspect" {
  var home = Simulator {
    taps: each(family_taps, []),
    element_layer: each(0, 1),
    heats_until: each(day, 6 * 3600),
    seconds_per_reading: each(60, 300, 360, 900),
  }

  // A heater on a timer begins full, skips its first night and is then drawn cold. That day is just
  // like one on which its element died.
  days = watch(home.run(30 * day)).filter(update => update.report is not none)
  for i, update in days {
    skips_a_night = i == 0 and home.heats_until < day and not home.taps.is_empty()
    expect update.suspects(:dead_element) == skips_a_night
    expect not update.suspects(:failing_insulation) and not update.suspects(:trickle)
  }
}
