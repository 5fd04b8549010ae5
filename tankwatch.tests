import ./fixtures { at, day, family_heater, feed, first_day, reports, restart, start }
import ./simulator { Simulator }

fn heat_at(top: Int, bottom: Int) -> Heat? {
  var tank = Tank.new(family_heater)
  _ = tank.push(at(0, top, bottom))
  tank.heat_remaining()
}

test "the heat remaining follows the two temperatures" {
  expect Tank.new(family_heater).heat_remaining() is none

  // 200 liters that are 50 K above the inlet hold 11.6 kWh, and mix down to 333 liters.
  expect heat_at(60_000, 60_000) == Heat { stored_wh: 11_627, shower_liters: 333 }

  // The upper half is hot enough. Its mean is 50 degrees, so its 100 liters make 133.
  expect heat_at(60_000, 20_000) == Heat { stored_wh: 6976, shower_liters: 133 }
  expect heat_at(40_000, 40_000) == Heat { stored_wh: 6976, shower_liters: 200 }
  expect heat_at(39_999, 39_999) == Heat { stored_wh: 6976, shower_liters: 0 }
  expect heat_at(10_000, 10_000) == Heat { stored_wh: 0, shower_liters: 0 }
}

test "a heater that can't be real is refused, by the name of the field" {
  expect Tank.new(Heater { ..family_heater, liters: 0 }) fails :liters
  expect Tank.new(Heater { ..family_heater, element_watts: 3 }) fails :element_watts
  expect Tank.new(Heater { ..family_heater, label_loss_watts: 0 }) fails :label_loss_watts
  expect Tank.new(Heater { ..family_heater, thermostat: 60 }) fails :thermostat
  expect Tank.new(Heater { ..family_heater, room: 40_001 }) fails :room
  expect Tank.new(Heater { ..family_heater, inlet: -1 }) fails :inlet
  expect Tank.new(Heater { ..family_heater, utc_offset_seconds: 50_401 }) fails :utc_offset_seconds
}

test "a bad reading is refused, and changes nothing" {
  var tank = Tank.new(family_heater)
  _ = tank.push(at(60))
  before = copy tank

  expect tank.push(Reading { ..at(0), time: start * 1000 }) fails :bad_time
  expect tank.push(at(120, watts: -1)) fails :bad_power
  expect tank.push(at(120, top: -127_000)) fails :bad_top
  expect tank.push(at(120, bottom: Int.max_value())) fails :bad_bottom
  expect tank.push(at(each(0, 60))) fails :out_of_order
  expect tank == before
}

test "a tank carries on after its clock has been far in the future" {
  var home = Simulator {}, tank = Tank.new(family_heater)
  _ = feed(edit tank, home.run(8 * day) + [at(20_000 * day)])
  rate = tank.cooling_rate()
  expect tank.push(at(8 * day + 60)) fails :out_of_order

  tank.reset_clock()
  expect rate is not none and tank.cooling_rate() == rate
  [report] = reports(feed(edit tank, home.run(day))) else panic("one day has passed")
  expect report.account.day == first_day + 8
  expect report.insulation_evidence.limit < 2300  // It's still judged by its own first week.
}

test "a tank that's saved and restored all the time reports just the same" {
  var home = Simulator { seconds_per_reading: 300 }
  var readings = home.run(8 * day)
  home.leak_liters_per_hour = 5.0
  readings += home.run(4 * day)

  var running = Tank.new(family_heater), restarted = Tank.new(family_heater)
  for reading in readings {
    restart(edit restarted)
    expect restarted.push(reading) == running.push(reading)
  }
}

test "saved bytes that are cut short or changed are refused" {
  var home = Simulator {}, tank = Tank.new(family_heater)
  _ = feed(edit tank, home.run(2 * day + 10_000))
  saved = tank.save()
  for i in 0..saved.size {
    var changed = copy saved
    changed[i] ^= 1
    expect Tank.restore(saved[..i]) is none and Tank.restore(changed) is none
  }
}
