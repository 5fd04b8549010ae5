// Gathers one day's evidence of a continuous trickle.
//
// Two sensors can't tell a trickle from cold water that lies below the element, but a meter can.
// From the end of one reheat to the end of another the tank is in the same state, so what went in
// has left it. A trickle shows as a tank that never rests for long, and that loses more than its
// standing loss even in its thriftiest cycle.

import ./conditions { ValidConditions }
import ./heater { Rate, ValidHeater }
import ./ledger { Account }
import ./reading { Sample, Seconds, Step, Time, max_watts }
import ./units { day_seconds, hour_seconds, joules_per_wh }
import ./wear { Finding }

// 70 W is a little over a liter of hot water an hour. The least of several noisy cycles reads low,
// so a trickle has to be about two to be sure of passing it. A large tank gets a higher limit, as
// it takes more to warm the water below its element.
fn suspect_watts(heater: ValidHeater) -> Int { max(70, heater.liters * 35 / 100) }

// A household's nights are longer than this, so draws alone don't keep a heater from resting.
const night_seconds = 4 * hour_seconds

// Shorter cycles are joined, so that the sensors' noise is small beside their energy.
const min_cycle_seconds = 2 * hour_seconds

// One day's evidence of a trickle.
pub data TrickleEvidence {
  // The longest time that the heater wasn't seen to heat.
  longest_rest_seconds: Int,
  // The least steady outflow of heat, beyond standing loss. It's none if the day can't tell, as
  // its gaps or held-off time are long or could account for a rest, or the heater was catching up
  // with an earlier day.
  outflow_watts: Int?,
}

pub fn TrickleEvidence.finding(self, heater: ValidHeater) -> Finding {
  watts = @outflow_watts else return :unknown
  if looks_like_trickle(heater, watts, @longest_rest_seconds) { :suspect } else { :no_sign }
}

fn looks_like_trickle(heater: ValidHeater, outflow_watts: Int, longest_rest: Int) -> Bool {
  outflow_watts >= suspect_watts(heater) and longest_rest < night_seconds
}

// ---- The day's figures ----

pub type Outflow = Int where -1_000_000 <= it <= 1_000_000

// These begin afresh each day, though a rest, a run or a cycle may have begun on an earlier one.
pub data TrickleDay {
  longest_rest: Int = 0,
  // The same, if each rest's unseen time is left out.
  longest_seen_rest: Int = 0,
  longest_run: Int = 0,
  // Of the day's cycles, and with their standing loss.
  least_outflow: Outflow? = none,
  // The most that the setting has been above the room.
  most_above_room: Int where 0 <= it <= 115_000 = 0,
}

pub fn TrickleDay.observe(edit self, conditions: ValidConditions) {
  @most_above_room = max(@most_above_room, conditions.thermostat - conditions.room)
}

// Takes the outflow of a cycle that has ended `now`, if it's long enough.
fn TrickleDay.measure(edit self, heater: ValidHeater, ended: Cycle?, now: Sample) {
  cycle = ended else return
  if cycle.seconds < min_cycle_seconds { return }
  gained_joules = (heater.stored_millijoules(now) - heater.stored_millijoules(cycle.from)) / 1000
  outflow = (cycle.joules - gained_joules) / cycle.seconds
  @least_outflow = min(outflow, @least_outflow else outflow)
}

// The evidence of a day that lasted `seconds`, on which the tank cooled at `rate`.
pub fn TrickleDay.evidence(
  self,
  heater: ValidHeater,
  account: Account,
  seconds: Int,
  rate: Rate,
) -> TrickleEvidence {
  proved require account.is_in_range() and account.observed_seconds <= seconds

  TrickleEvidence {
    longest_rest_seconds: @longest_rest,
    outflow_watts: @outflow_watts(heater, account, seconds, rate),
  }
}

fn TrickleDay.outflow_watts(
  self,
  heater: ValidHeater,
  account: Account,
  seconds: Int,
  rate: Rate,
) -> Int? {
  proved require account.is_in_range() and account.observed_seconds <= seconds

  if not account.can_be_judged() { return none }

  // A leak that the element can't keep up with leaves no cycles, so the whole day stands for one.
  whole_day = (account.reheating_wh - account.stored_change_wh) * joules_per_wh / seconds
  standing = rate * @most_above_room / 1_000_000
  outflow = min(whole_day, @least_outflow else whole_day) - standing
  if not looks_like_trickle(heater, outflow, @longest_seen_rest) { return outflow }

  // A slow heater can work through the night to refill a tank that was drained the day before.
  is_catching_up = @longest_run > day_seconds and account.has_gained_heat(heater)
  may_have_rested = @longest_rest >= night_seconds
  if is_catching_up or may_have_rested { none } else { outflow }
}

// ---- The heater's rhythm, which takes no notice of midnight ----

// The time since the end of a reheat.
pub data Cycle { from: Sample, seconds: Seconds = 0, joules: Int = 0 }
  where 0 <= joules <= max_watts * seconds

// The rest, the run and the cycles that are in progress.
pub data Rhythm {
  // A rest is the time since the heater was last seen heating.
  heated_at: Time,
  // How much of it was in gaps or held off, when a call for heat wouldn't have been seen.
  unseen: Seconds = 0,
  // A run is heating with no break that was seen.
  run_since: Time? = none,
  // The first has any short cycles joined to it, and the second has none.
  cycle: Cycle? = none,
  latest_cycle: Cycle? = none,
}

pub spec fn Rhythm.is_at(self, now: Int) -> Bool {
  (@cycle?.seconds else 0) <= now and (@latest_cycle?.seconds else 0) <= now and @unseen <= now
}

// Follows one step, and notes its rests, runs and cycles in the day's figures.
pub inline fn Rhythm.follow(edit self, heater: ValidHeater, step: Step, edit day: TrickleDay) {
  proved require @is_at(step.from.time)
  claim @is_at(step.to.time)

  if not heater.is_heating(step) {
    if step.is_gap() or step.conditions.is_held_off() { @unseen += step.seconds() }
    if not step.is_gap() {
      if @heated_at == step.from.time { @end_reheat(heater, step.from, edit day) }
      @run_since = none
    }

    day.longest_rest = max(day.longest_rest, step.to.time - @heated_at)
    day.longest_seen_rest = max(day.longest_seen_rest, step.to.time - @heated_at - @unseen)
  } else {
    since = @run_since else step.from.time
    (@heated_at, @run_since, @unseen) = (step.to.time, since, 0)
    day.longest_run = max(day.longest_run, step.to.time - since)
  }

  @cycle = extended(@cycle, step)
  @latest_cycle = extended(@latest_cycle, step)
}

// A cycle that's long enough also counts alone. Otherwise the night's only one could be joined to
// the short one before it, which has the evening's last draw.
fn Rhythm.end_reheat(edit self, heater: ValidHeater, now: Sample, edit day: TrickleDay) {
  day.measure(heater, @cycle, now)
  day.measure(heater, @latest_cycle, now)
  is_too_short = @cycle is some(cycle) and cycle.seconds < min_cycle_seconds
  if not is_too_short { @cycle = Cycle { from: now } }
  @latest_cycle = Cycle { from: now }
}

fn extended(cycle: Cycle?, step: Step) -> Cycle? {
  proved require (cycle?.seconds else 0) <= step.from.time

  if step.is_gap() { return none }
  Cycle { from, seconds, joules } = try cycle
  Cycle { from, seconds: seconds + step.seconds(), joules: joules + step.to.watts * step.seconds() }
}
