// Works out draws and accounts the slow way, from README.md and NOTES.md, and expects just the same
// of the library. It shares no code with the library. It's told the cooling rate that was in force.

import ./conditions { Conditions, supply_off, supply_unknown }
import ./erratic { erratic_changes, erratic_readings, erratic_shifts }
import ./fixtures { day, family_heater }
import ./heater { Heater }
import ./ledger { Account }
import ./reading { Reading, Span }
import ./simulator { Simulator }
import ./tankwatch { Tank }

const millijoules_per_wh = 3_600_000

// The sum of the temperatures, with 7.2 K an hour added back. A draw lowers this by 1 K.
fn level(reading: Reading) -> Int { reading.top + reading.bottom + 2 * reading.time }

// Returns the finished draws, and for each reading, the last sign of a draw that's running then.
fn plain_draws(readings: [Reading]) -> (List<Span>, List<Int?>) {
  var draws = List<Span>(), signs = List<Int?>(), running: Span? = none, peak = readings[0]
  for i, now in readings {
    is_gap = i > 0 and now.time - readings[i - 1].time > 960
    if is_gap or level(now) >= level(peak) {
      peak = now
      if running is some(draw) and (is_gap or now.time >= draw.end + 300) {
        draws.push(draw)
        running = none
      }
    } else if level(peak) - level(now) >= 1000 {
      running = Span { start: running?.start else peak.time, end: now.time }
      peak = now
    }

    signs.push(running?.end)
  }

  (draws, signs)
}

// A step, or the part of one that's on one date. Heat is in millijoules.
data Piece {
  date: Int,
  seconds: Int = 0,
  is_held_off: Bool = false,
  joules: Int = 0,
  loss: Int = 0,
  missing: Int = 0,
  closing: Int,
  // The tank hasn't yet recovered from a draw.
  is_drawn: Bool,
  // The tank has just settled after a reheat.
  ends_cycle: Bool,
}

fn stored(heater: Heater, reading: Reading) -> Int {
  heater.liters * 4186 * (reading.top + reading.bottom - 2 * heater.inlet) / 2
}

fn date_of(time: Int, offset: Int) -> Int { (time + offset) / day }

fn plain_pieces(
  heater: Heater,
  readings: [Reading],
  conditions: [Conditions],
  offsets: [Int],
  rates: [Int],
) -> List<Piece> {
  (_, signs) = plain_draws(readings)
  var pieces = List<Piece>(), settles_at = 0, drawn_at: Int? = none
  var date = date_of(readings[0].time, offsets[0])
  for i in 1..readings.size {
    (from, to) = (readings[i - 1], readings[i])
    seconds = to.time - from.time
    if seconds <= 960 and to.watts * 100 >= heater.element_watts * 2 { settles_at = to.time + 1800 }
    if drawn_at is some(time) and (time + 1800 <= settles_at < to.time or to.time > time + day) {
      drawn_at = none
    }

    drawn_at = signs[i] else drawn_at
    is_drawn = drawn_at is not none
    ends_cycle = not is_drawn and from.time <= settles_at < to.time
    (first, last) = (stored(heater, from), stored(heater, to))

    // A reading is on its local date, unless that's one that has already ended.
    last_date = date
    date = max(date_of(to.time, offsets[i]), last_date)
    if seconds > 960 {
      pieces.push(Piece { date, closing: last, is_drawn: false, ends_cycle })
      continue
    }

    above_room = (from.top + from.bottom + to.top + to.bottom) / 4 - conditions[i].room
    loss_milliwatts = rates[i] * above_room / 1000
    before = if date == last_date {
      0
    } else {
      max((last_date + 1) * day - offsets[i] - from.time, 0)
    }

    midnight = first + (last - first) * before / seconds
    parts = [(last_date, before, first, midnight), (date, seconds - before, midnight, last)]
    for (part_date, part, opening, closing) in parts[if before > 0 { 0 } else { 1 }..] {
      (joules, loss) = (to.watts * part, loss_milliwatts * part)
      missing = joules * 1000 - loss - (closing - opening)
      pieces.push(Piece {
        date: part_date,
        seconds: part,
        is_held_off: conditions[i].supply == supply_off or conditions[i].thermostat < 40_000,
        joules,
        loss,
        missing,
        closing,
        is_drawn,
        ends_cycle,
      })
    }
  }

  pieces
}

// In each of a day's cycles, what's missing is use up to the end of the last draw's effects.
fn plain_use(pieces: [Piece]) -> Int {
  var use = 0
  for cycle in pieces.split_where(piece => piece.ends_cycle) {
    last = cycle.find_last_where(piece => piece.is_drawn) else continue
    use += cycle[..last + 1].sum(piece => piece.missing)
  }

  use
}

fn rounded_wh(millijoules: Int) -> Int {
  (millijoules + millijoules_per_wh / 2).floor_div(millijoules_per_wh)
}

// The last account is of the day so far.
fn plain_accounts(
  heater: Heater,
  readings: [Reading],
  conditions: [Conditions],
  offsets: [Int],
  rates: [Int],
) -> List<Account> {
  first = Piece {
    date: date_of(readings[0].time, offsets[0]),
    closing: stored(heater, readings[0]),
    is_drawn: false,
    ends_cycle: false,
  }

  all_pieces = [first] + plain_pieces(heater, readings, conditions, offsets, rates)
  half_tank = heater.liters * 4186 * (heater.thermostat - heater.inlet) / 2 / millijoules_per_wh
  var accounts = List<Account>(), joules = 0, owed = 0
  for pieces in all_pieces.chunks_by(piece => piece.date) {
    joules += pieces.sum(piece => piece.joules)
    reheating_wh = joules / 3600 - accounts.sum(account => account.reheating_wh)
    measured = rounded_wh(plain_use(pieces))
    repaid = measured.clamp(0, owed)
    use_wh = max(measured, 0) - repaid
    owed = min(owed - repaid + max(-measured, 0), half_tank)
    loss_wh = rounded_wh(pieces.sum(piece => piece.loss))
    opening_wh = accounts.last()?.closing_wh else first.closing.floor_div(millijoules_per_wh)
    closing_wh = pieces[pieces.size - 1].closing.floor_div(millijoules_per_wh)
    accounts.push(Account {
      day: pieces[0].date,
      observed_seconds: pieces.sum(piece => piece.seconds),
      held_off_seconds: pieces.filter(piece => piece.is_held_off).sum(piece => piece.seconds),
      reheating_wh,
      use_wh,
      loss_wh,
      stored_change_wh: closing_wh - opening_wh,
      unexplained_wh: reheating_wh + opening_wh - use_wh - loss_wh - closing_wh,
      opening_wh,
      closing_wh,
    })
  }

  accounts
}

// Expects the library to agree with the model, and returns their accounts. `changes` has the
// conditions that are told and `shifts` the offsets, by the time of the reading that follows.
fn compare(
  heater: Heater,
  readings: [Reading],
  changes: Map<Int, Conditions> = Map(),
  shifts: Map<Int, Int> = Map(),
) -> List<Account> {
  var tank = Tank.new(heater), rates = List<Int>()
  var draws = List<Span>(), accounts = List<Account>()
  var conditions = List<Conditions>(), offsets = List<Int>()
  first = Conditions { thermostat: heater.thermostat, room: heater.room, supply: supply_unknown }
  for reading in readings {
    if changes.get(reading.time) is some(change) { tank.set_conditions(change) }
    conditions.push(changes.get(reading.time) else conditions.last() else first)
    if shifts.get(reading.time) is some(offset) { tank.set_utc_offset(offset) }
    offsets.push(shifts.get(reading.time) else offsets.last() else heater.utc_offset_seconds)
    rates.push(tank.cooling_rate() else heater.label_loss_watts * 1000 / 45)
    update = tank.push(reading)
    if update.draw is some(draw) { draws.push(draw) }
    if update.report is some(report) { accounts.push(report.account) }
  }

  accounts.push(tank.account_so_far() else panic("it has had readings"))
  expect draws == plain_draws(readings).0
  expected = plain_accounts(heater, readings, conditions, offsets, rates)
  expect accounts.size == expected.size
  for i, account in accounts { expect account == expected[i] }
  accounts
}

test "three months of a household's accounts are exact" {
  var home = Simulator { seconds_per_reading: each(60, 300), element_layer: each(0, 1) }
  accounts = compare(Heater { ..family_heater, utc_offset_seconds: 17_777 }, home.run(90 * day))
  expect accounts.size == 91 and accounts[..90].all(account => account.use_wh > 2000)
}

test "a year of erratic readings has exact accounts" {
  accounts = compare(family_heater, erratic_readings(each(1..4), 365))
  expect accounts.count(account => account.use_wh > 0) > 100
}

data Site {
  liters: Int where 5 <= it <= 5000,
  thermostat: Int where 40_000 <= it <= 95_000,
  label_loss_watts: Int where 1 <= it <= 2000,
  room: Int where -20_000 <= it <= 40_000,
  inlet: Int where 0 <= it <= 35_000,
  utc_offset_seconds: Int where -50_400 <= it <= 50_400,
}

test "any heater's accounts are exact" (site: Site, seed: u32) {
  Site { liters, thermostat, label_loss_watts, room, inlet, utc_offset_seconds } = site
  heater = Heater {
    ..family_heater,
    liters,
    thermostat,
    label_loss_watts,
    room,
    inlet,
    utc_offset_seconds,
  }

  _ = compare(heater, erratic_readings(seed, 14))
}

test "accounts are exact, whatever conditions are told" (seed: u32) {
  readings = erratic_readings(seed, 14)
  _ = compare(family_heater, readings, erratic_changes(seed, readings))
}

test "accounts are exact, whatever offsets are told" (seed: u32) {
  readings = erratic_readings(seed, 14)
  shifts = erratic_shifts(Int(seed) + 1, readings)
  _ = compare(family_heater, readings, erratic_changes(seed, readings), shifts)
}
