import ./fixtures {
  at, day, family_heater, feed, for_days, hour, reports, steady, told, watch, watch_told,
}
import ./tankwatch { Tank }

test "conditions that are out of range are refused by the first bad one, and change nothing" {
  var tank = Tank.new(family_heater)
  _ = feed(edit tank, steady(at(0), hour).first_items(each(0, 13)))
  before = tank.save()
  (conditions, problem) = each(
    (told(thermostat: 4999), BadConditions.thermostat),
    (told(room: 40_001), BadConditions.room),
    (told(thermostat: 95_001, room: 40_001), BadConditions.thermostat),
    (told(thermostat: 50_000, room: -20_001, supply: 3), BadConditions.room),
    (told(supply: 3), BadConditions.supply),
    (told(supply: -1), BadConditions.supply),
  )

  refused: BadConditions? = {
    tank.set_conditions(conditions)
    none
  } catch e {
    e
  }

  expect refused == problem
  expect tank.save() == before
}

test "conditions at the ends of their ranges are taken" {
  var tank = Tank.new(family_heater)
  expect tank.set_conditions(told(5000, -20_000)) succeeds
  expect tank.set_conditions(told(95_000, 40_000, supply_off)) succeeds
}

test "standing loss uses each reading's room" {
  readings = for_days(1, time => at(time))
  days =
    reports(watch_told(readings, time => told(room: if time > 12 * hour { 0 } else { 20_000 })))
  expect days[0].account.loss_wh == 1813
  expect reports(watch(readings))[0].account.loss_wh == 1451
}

test "a save and a reset of the clock both keep the conditions" {
  var tank = Tank.new(family_heater)
  tank.set_conditions(told(room: 0))
  _ = tank.push(at(0))
  tank.reset_clock()
  tank = Tank.restore(tank.save()) else panic("it was saved intact")
  expect reports(feed(edit tank, steady(at(0), day)))[0].account.loss_wh == 2176
}
