// Keeps each local day's energy account.

import bytes { Bytes }

import ./heater { Day, Rate, Stored, ValidHeater }
import ./reading { Sample, Step, max_watts }
import ./today { Today, max_day_seconds }
import ./units { hour_seconds, joules_per_wh, millijoules_per_wh, water_capacity }

// One day's energy. reheating = use + loss + stored_change + unexplained, exactly.
pub data Account {
  // The local date, as days since 1970.
  day: Day,
  // How many of the day's seconds the readings cover. A day has 86,400, unless the offset changed
  // in it.
  observed_seconds: Int,
  // How many of those had the supply off, or a setting under 40 degrees.
  held_off_seconds: Int,
  // The electricity that went in.
  reheating_wh: Int,
  // The heat that left in draws, less any that earlier days overstated. It's never negative.
  use_wh: Int,
  // The heat that left through the walls. It's negative if the room has warmed the tank.
  loss_wh: Int,
  stored_change_wh: Int,
  // Heat that left in some other way, or if it's negative, heat that came from nowhere. It also
  // has any correction that use was too small to take, and the opposite when later use takes it.
  unexplained_wh: Int,
  // The stored heat at the start and the end of the account.
  opening_wh: Int,
  closing_wh: Int,
}

pub spec fn Account.balances(self) -> Bool {
  @reheating_wh == @use_wh + @loss_wh + @stored_change_wh + @unexplained_wh
    and @stored_change_wh == @closing_wh - @opening_wh
    and @reheating_wh >= 0
    and @use_wh >= 0
}

// No day's figures are anywhere near overflowing.
pub spec fn Account.is_in_range(self) -> Bool {
  0 <= @reheating_wh <= 10_000_000 and -10_000_000 <= @stored_change_wh <= 10_000_000
}

// Says whether the readings cover enough of the day to say what didn't happen in it, and the heater
// was free to work for half an hour of that.
pub fn Account.can_be_judged(self) -> Bool {
  @observed_seconds >= 20 * hour_seconds and @held_off_seconds <= @observed_seconds - 30 * 60
}

// Says whether the tank ended the day over half a kelvin warmer, as one does while it recovers from
// an earlier day. No tank does that every day, so this can't hide a lasting fault.
pub fn Account.has_gained_heat(self, heater: ValidHeater) -> Bool {
  @stored_change_wh > heater.liters * (water_capacity / 2) / joules_per_wh
}

// What to blame for the heat that a step is missing, once its standing loss has been allowed for.
// An undecided step gets the cause of the next step that day to have one.
pub type Cause = draw | undecided | unknown

// These follow from the ranges of readings, heaters and rates.
const max_loss_milliwatts = 8_000_000_000
const max_missing_per_second = 6_000_000_000_000

// The flows of a day so far. Those of heat are in millijoules.
data Totals {
  seconds: Int where 0 <= it <= max_day_seconds = 0,
  held_off_seconds: Int = 0,
  joules: Int = 0,
  loss: Int = 0,
  use: Int = 0,
  // The same as `use`, but with what's gone missing in undecided steps.
  possible_use: Int = 0,
}
  where 0 <= held_off_seconds <= seconds
    and 0 <= joules <= max_watts * seconds
    and -max_loss_milliwatts * seconds <= loss <= max_loss_milliwatts * seconds
    and -max_missing_per_second * seconds <= use <= max_missing_per_second * seconds
    and -max_missing_per_second * seconds <= possible_use <= max_missing_per_second * seconds

// What flows throughout a step.
type Flow {
  watts: Int where 0 <= it <= max_watts,
  loss_milliwatts: Int where -max_loss_milliwatts <= it <= max_loss_milliwatts,
  cause: Cause,
  is_held_off: Bool,
}

// The limit is half the heat of the largest tank, at the highest setting.
type Owed = Int where 0 <= it <= 276_159

pub type Ledger {
  opening: Stored,
  stored: Stored,
  // What earlier accounts left over, since they have only whole watt-hours.
  carried_joules: Int where 0 <= it < joules_per_wh = 0,
  // What earlier days' use fell short of zero by. It comes off the next use.
  pub readonly owed_wh: Owed = 0,
  totals: Totals = Totals {},
}

pub Ledger is Bytes

pub fn Ledger.new(heater: ValidHeater, first: Sample) -> Ledger {
  stored = heater.stored_millijoules(first)
  Ledger { opening: stored, stored }
}

pub spec fn Ledger.is_at(self, today: Today, now: Int) -> Bool {
  today.is_at(now) and @totals.seconds <= now - today.began_at
}

// The metered energy that isn't yet in a closed account.
pub spec fn Ledger.open_joules(self) -> Int { @carried_joules + @totals.joules }

// The day's observed seconds so far that weren't held off.
pub fn Ledger.free_seconds(self) -> Int { @totals.seconds - @totals.held_off_seconds }

pub fn Ledger.opening_wh(self) -> Int { @opening.floor_div(millijoules_per_wh) }

pub fn Ledger.has_observed_time(self) -> Bool { @totals.seconds > 0 }

// Books one step, and returns the account of `today`, if that has ended.
pub inline fn Ledger.follow(
  edit self,
  heater: ValidHeater,
  today: Today,
  step: Step,
  rate: Rate,
  cause: Cause,
) -> Account? {
  proved require @is_at(today, step.from.time)
  claim @is_at(if result is none { today } else { today.next(heater, step) }, step.to.time)
  claim (result is not none) == (heater.day_of(step.to.time) > today.day)
  claim @open_joules() + joules_per_wh * (result?.reheating_wh else 0)
    == old @open_joules() + step.metered_joules()
  claim @opening_wh() == (result?.closing_wh else old @opening_wh())
  claim if result is some(account) {
    account.balances()
      and account.is_in_range()
      and account.day == today.day
      and account.observed_seconds <= today.ends_at(heater, step.from.time) - today.began_at
      and account.opening_wh == old @opening_wh()
  }

  day = today.day
  seconds = step.seconds()
  until_midnight = today.ends_at(heater, step.from.time) - step.from.time
  stored = heater.stored_millijoules(step.to)

  // What changed during a gap is unexplained, and belongs to the day when the readings resume.
  // A cycle can still end in one, and then a later draw mustn't take what that cycle was missing.
  if step.is_gap() {
    if cause is :unknown { @totals.possible_use = @totals.use }
    closed: Account? = if seconds >= until_midnight { @close(heater, day) } else { none }
    @stored = stored
    return closed
  }

  flow = Flow {
    watts: step.to.watts,
    loss_milliwatts: loss_milliwatts(step, rate),
    cause,
    is_held_off: step.conditions.is_held_off(),
  }

  if seconds < until_midnight {
    @book(flow, seconds, stored)
    return none
  }

  if until_midnight > 0 {
    @book(flow, until_midnight, part_way(@stored, stored, until_midnight, seconds))
  }

  closed = @close(heater, day)
  if seconds > until_midnight { @book(flow, seconds - until_midnight, stored) }
  closed
}

fn loss_milliwatts(step: Step, rate: Rate) -> Int {
  mean = (step.from.top + step.from.bottom + step.to.top + step.to.bottom) / 4
  rate * (mean - step.conditions.room) / 1000
}

fn part_way(from: Stored, to: Stored, part: Int, whole: Int) -> Stored {
  proved require 0 < part <= whole <= max_day_seconds

  from + (to - from) * part / whole
}

fn Ledger.book(edit self, flow: Flow, seconds: Int, stored: Stored) {
  proved require 0 < seconds <= max_day_seconds - @totals.seconds

  joules = flow.watts * seconds
  loss = flow.loss_milliwatts * seconds
  missing = joules * 1000 - loss - (stored - @stored)
  possible_use = if flow.cause is :unknown { @totals.use } else { @totals.possible_use + missing }
  @stored = stored
  @totals = Totals {
    seconds: @totals.seconds + seconds,
    held_off_seconds: @totals.held_off_seconds + if flow.is_held_off { seconds } else { 0 },
    joules: @totals.joules + joules,
    loss: @totals.loss + loss,
    use: if flow.cause is :draw { possible_use } else { @totals.use },
    possible_use,
  }
}

fn Ledger.close(edit self, heater: ValidHeater, day: Day) -> Account {
  account = @account(day)
  carried_joules = (@carried_joules + @totals.joules) % joules_per_wh
  owed_wh = min(account.use_wh - @net_use_wh(), heater.half_tank_wh())
  self = Ledger { opening: @stored, stored: @stored, carried_joules, owed_wh }
  account
}

// The sensors overstate a draw until it's been reheated. If that's after midnight, the correction
// can exceed the new day's use, and then this is negative.
fn Ledger.net_use_wh(self) -> Int { nearest_wh(@totals.use) - @owed_wh }

pub fn Ledger.account(self, day: Day) -> Account {
  reheating_wh = (@carried_joules + @totals.joules) / joules_per_wh
  loss_wh = nearest_wh(@totals.loss)
  use_wh = max(@net_use_wh(), 0)
  opening_wh = @opening_wh()
  closing_wh = @stored.floor_div(millijoules_per_wh)
  stored_change_wh = closing_wh - opening_wh
  Account {
    day,
    observed_seconds: @totals.seconds,
    held_off_seconds: @totals.held_off_seconds,
    reheating_wh,
    use_wh,
    loss_wh,
    stored_change_wh,
    unexplained_wh: reheating_wh - use_wh - loss_wh - stored_change_wh,
    opening_wh,
    closing_wh,
  }
}

fn nearest_wh(millijoules: Int) -> Int {
  proved require millijoules <= max_missing_per_second * max_day_seconds

  (millijoules + millijoules_per_wh / 2).floor_div(millijoules_per_wh)
}
