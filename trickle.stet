// Gathers one day's evidence of a continuous trickle.
//
// Two sensors can't tell a trickle from cold water that lies below the element, but a meter can.
// From the end of one reheat to the end of another the tank is in the same state, so what went in
// has left it. A trickle shows as a tank that never rests for long, and that loses more than its
// standing loss even in its thriftiest cycle.

import ./conditions { ValidConditions }
import ./heater { Rate, ValidHeater }
import ./ledger { Account }
import ./reading { Sample, Seconds, Step, Time, max_watts }
import ./units { day_seconds, hour_seconds, joules_per_wh }
import ./wear { Finding }

// 70 W is a little over a liter of hot water an hour. The least of several noisy cycles reads low,
// so a trickle has to be about two to be sure of passing it. A large tank gets a higher limit, as
// it takes more to warm the water below its element.
fn suspect_watts(heater: ValidHeater) -> Int { max(70, heater.liters * 35 / 100) }

// A household's nights are longer than this, so draws alone don't keep a heater from resting.
const night_seconds = 4 * hour_seconds

// Shorter cycles are joined, so that the sensors' noise is small beside their energy.
const min_cycle_seconds = 2 * hour_seconds

// One day's evidence of a trickle.
pub data TrickleEvidence {
  // The longest time that the heater wasn't seen to heat.
  longest_rest_seconds: Int,
  // The least steady outflow of heat, beyond standing loss. It's none if the day can't tell, as
  // its gaps or held-off time are long or could account for a rest, or the heater was catching up
  // with an earlier day.
  outflow_watts: Int?,
}

pub fn TrickleEvidence.finding(self, heater: ValidHeater) -> Finding {
  watts = @outflow_watts else return :unknown
  if watts >= suspect_watts(heater) and @longest_rest_seconds < night_seconds {
    :suspect
  } else {
    :no_sign
  }
}

// The time since the end of a reheat.
pub data Cycle { from: Sample, seconds: Seconds = 0, joules: Int = 0 }
  where 0 <= joules <= max_watts * seconds

pub type Outflow = Int where -1_000_000 <= it <= 1_000_000

pub data TrickleDay {
  heated_at: Time,
  // The first has any short cycles joined to it, and the second has none.
  cycle: Cycle? = none,
  latest_cycle: Cycle? = none,
  longest_rest: Int = 0,
  // The seconds since `heated_at` that were in gaps or held off, when a call for heat wouldn't have
  // been seen, and the day's longest rest if those are left out.
  unseen: Seconds = 0,
  longest_seen_rest: Int = 0,
  // Of the day's cycles, and with their standing loss.
  least_outflow: Outflow? = none,
  // A run is heating with no break that was seen. Like a rest, it may have begun on an earlier day.
  run_since: Time? = none,
  longest_run: Int = 0,
  // The most that the setting has been above the room.
  most_above_room: Int where 0 <= it <= 115_000 = 0,
}

pub fn TrickleDay.new(now: Time) -> TrickleDay { TrickleDay { heated_at: now } }

pub spec fn TrickleDay.is_at(self, now: Int) -> Bool {
  (@cycle?.seconds else 0) <= now and (@latest_cycle?.seconds else 0) <= now and @unseen <= now
}

pub fn TrickleDay.follow(edit self, heater: ValidHeater, step: Step) {
  proved require @is_at(step.from.time)
  claim @is_at(step.to.time)

  if not heater.is_heating(step) {
    if step.is_gap() or step.conditions.is_held_off() { @unseen += step.seconds() }
    if not step.is_gap() {
      if @heated_at == step.from.time { @end_reheat(heater, step.from) }
      @run_since = none
    }

    @longest_rest = max(@longest_rest, step.to.time - @heated_at)
    @longest_seen_rest = max(@longest_seen_rest, step.to.time - @heated_at - @unseen)
  } else {
    since = @run_since else step.from.time
    (@heated_at, @run_since, @unseen) = (step.to.time, since, 0)
    @longest_run = max(@longest_run, step.to.time - since)
  }

  @cycle = extended(@cycle, step)
  @latest_cycle = extended(@latest_cycle, step)
}

pub fn TrickleDay.observe(edit self, conditions: ValidConditions) {
  @most_above_room = max(@most_above_room, conditions.thermostat - conditions.room)
}

fn extended(cycle: Cycle?, step: Step) -> Cycle? {
  proved require (cycle?.seconds else 0) <= step.from.time

  if step.is_gap() { return none }
  Cycle { from, seconds, joules } = try cycle
  Cycle { from, seconds: seconds + step.seconds(), joules: joules + step.to.watts * step.seconds() }
}

// A cycle that's long enough also counts alone. Otherwise the night's only one could be joined to
// the short one before it, which has the evening's last draw.
fn TrickleDay.end_reheat(edit self, heater: ValidHeater, now: Sample) {
  @measure(heater, @cycle, now)
  @measure(heater, @latest_cycle, now)
  is_too_short = @cycle is some(cycle) and cycle.seconds < min_cycle_seconds
  if not is_too_short { @cycle = Cycle { from: now } }
  @latest_cycle = Cycle { from: now }
}

fn TrickleDay.measure(edit self, heater: ValidHeater, ended: Cycle?, now: Sample) {
  cycle = ended else return
  if cycle.seconds < min_cycle_seconds { return }
  gained_joules = (heater.stored_millijoules(now) - heater.stored_millijoules(cycle.from)) / 1000
  outflow = (cycle.joules - gained_joules) / cycle.seconds
  @least_outflow = min(outflow, @least_outflow else outflow)
}

// Ends a day that lasted `seconds`, on which the tank cooled at `rate`.
pub fn TrickleDay.close(
  edit self,
  heater: ValidHeater,
  account: Account,
  seconds: Int,
  rate: Rate,
) -> TrickleEvidence {
  proved require account.is_in_range() and account.observed_seconds <= seconds

  evidence = TrickleEvidence {
    longest_rest_seconds: @longest_rest,
    outflow_watts: @outflow_watts(heater, account, seconds, rate),
  }

  (@longest_rest, @longest_seen_rest, @longest_run, @least_outflow) = (0, 0, 0, none)
  @most_above_room = 0
  evidence
}

fn TrickleDay.outflow_watts(
  self,
  heater: ValidHeater,
  account: Account,
  seconds: Int,
  rate: Rate,
) -> Int? {
  proved require account.is_in_range() and account.observed_seconds <= seconds

  if not account.can_be_judged() { return none }

  // A leak that the element can't keep up with leaves no cycles, so the whole day stands for one.
  whole_day = (account.reheating_wh - account.stored_change_wh) * joules_per_wh / seconds
  outflow = min(whole_day, @least_outflow else whole_day)
  standing = rate * @most_above_room / 1_000_000

  // A slow heater can work through the night to refill a tank that was drained the day before.
  is_catching_up = @longest_run > day_seconds and account.has_gained_heat(heater)
  may_have_rested = @longest_rest >= night_seconds
  looks_suspect = outflow - standing >= suspect_watts(heater) and @longest_seen_rest < night_seconds
  is_in_doubt = looks_suspect and (is_catching_up or may_have_rested)
  if is_in_doubt { none } else { outflow - standing }
}
