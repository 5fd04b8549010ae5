// Checksums of years of answers, which catch a change that no other test was written to look for.
// They don't say that an answer is right. If a rule changes on purpose, so will they.

import crc

import ./conditions { Conditions, supply_off }
import ./erratic { erratic_changes, erratic_readings }
import ./fixtures { family_heater }
import ./heater { Heater }
import ./inspection { Fault }
import ./tankwatch { Tank }

// A checksum of a year's answers from a tank that's never told any conditions. It leaves out draws
// and accounts, which model.tests covers.
fn answers_checksum(seed: Int, thermostat: Int, room: Int) -> u32 {
  var tank = Tank.new(Heater { ..family_heater, thermostat, room }), answers = ""
  for reading in erratic_readings(seed, 365) {
    update = tank.push(reading)
    if update.quiet is some(quiet) { answers.add("{quiet}") }
    report = update.report else continue
    answers.add("{report.element_evidence} {report.insulation_evidence} {report.trickle_evidence}")
    for fault in Fault.all { answers.add("{report.health(fault)}") }
  }

  crc.crc32(0, answers)
}

// These are the answers of the third release, which was the last without conditions, except where a
// day that kept its tank hot is now `working`.
test answers_checksum {
  1, 60_000, 20_000  => 85_667_329
  2, 40_000, -20_000 => 3_627_314_657
  3, 94_999, 39_999  => 564_121_736
}

// A checksum of all of a year's answers from a tank that's told its conditions. They're only held
// off at the highest setting, so it doesn't matter whether that time counts for a day's lowest.
fn told_answers_checksum(seed: Int, utc_offset_seconds: Int) -> u32 {
  var tank = Tank.new(Heater { ..family_heater, utc_offset_seconds }), answers = ""
  readings = erratic_readings(seed, 365)
  changes = erratic_changes(seed, readings)
  for reading in readings {
    if changes.get(reading.time) is some(change) {
      is_held_off = change.supply == supply_off or change.thermostat < 40_000
      tank.set_conditions(
        if is_held_off {
          Conditions { ..change, thermostat: 95_000, supply: supply_off }
        } else {
          change
        }
      )
    }

    var update = tank.push(reading)

    // What's owed has since moved heat between these two figures, and model.tests covers that.
    if edit update.report is some(report) {
      report.account.unexplained_wh += replace(edit report.account.use_wh, 0)
    }

    answers.add("{update}")
  }

  crc.crc32(0, answers)
}

// These are those of the fourth release, the last with a fixed offset, with the same exception.
test told_answers_checksum {
  4, 0       => 726_517_387
  5, 50_400  => 2_576_810_059
  6, -17_777 => 181_974_752
}
