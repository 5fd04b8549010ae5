// Reads the bytes that earlier releases saved. Only someone who changes a saved type needs this.
//
// | Release | Version | Read as           | What was new in its bytes                       |
// |---------|---------|-------------------|-------------------------------------------------|
// | First   | 1       | ThirdReleaseTank  |                                                 |
// | Second  | 1       | ThirdReleaseTank  | A trickle's runs, unseen time and latest cycle  |
// | Third   | 1       | ThirdReleaseTank  | Only a gap set `has_heated`, not all heating    |
// | Fourth  | 2       | FourthReleaseTank | The conditions, all that they affect, the stall |
// | Fifth   | 3       | FifthReleaseTank  | `today`, `heated` and `first_sign`              |
// | Sixth   | 4       | SixthReleaseTank  | `owed_wh`, `has_idled` and `has_had_low_power`  |
// | Current | 5       | Tank              | The same facts, with the inspection's regrouped |
//
// A field that a release didn't save is read as its default. Each `upgrade` then mends what that
// leaves wrong, and hands the tank on to the next version. Before you change a saved type, add some
// of the current release's bytes to pinned.tests, and see `stet doc HOW.migrate`.

part of tankwatch

import ../conditions { Setting, max_setting, min_free_setting }
import ../element { ElementCount, ElementDay }
import ../reading { Seconds, min_temperature }
import ../trickle { Cycle, Outflow, Rhythm, TrickleDay }
import ../wear { Watch }

// ---- The versions, oldest first ----

type ThirdReleaseTank is Bytes { heater: ValidHeater, cooling: Cooling, run: OldRun? = none }
  claim if @run is some(run) { run.is_valid(Today.new(@heater, run.last.time)) }
  claim @cooling.trained_until <= reported_until(@run)

type FourthReleaseTank {
  heater: ValidHeater,
  conditions: ValidConditions,
  cooling: Cooling,
  run: OldRun? = none,
}
  claim if @run is some(run) { run.is_valid(Today.new(@heater, run.last.time)) }
  claim @cooling.trained_until <= reported_until(@run)

FourthReleaseTank is Bytes {
  version = 2

  // There were no conditions, so the heater's own had always applied, and nothing was held off.
  fn upgrade(take old: ThirdReleaseTank) -> FourthReleaseTank {
    usual = old.heater.usual_conditions()
    var run = old.run
    if edit run is some(saved) {
      saved.last_free = saved.last
      saved.activity.assume_room(usual.room)
      if saved.ledger.has_observed_time() {
        edit element = saved.inspection.element_day
        element.lowest_setting = min(element.lowest_setting, usual.thermostat)
        element.has_idled = true
        edit trickle = saved.inspection.trickle_day
        trickle.most_above_room = max(trickle.most_above_room, usual.thermostat - usual.room)
      }
    }

    FourthReleaseTank { heater: old.heater, conditions: usual, cooling: old.cooling, run }
  }
}

type FifthReleaseTank {
  heater: ValidHeater,
  conditions: ValidConditions,
  cooling: Cooling,
  run: OldRun? = none,
}
  claim if @run is some(run) { run.is_valid(run.today) }
  claim @cooling.trained_until <= reported_until(@run)

FifthReleaseTank is Bytes {
  version = 3

  // The offset was fixed, so the last reading gives the day. The lowest setting included held-off
  // time, and that's undone as far as it can be known.
  fn upgrade(take old: FourthReleaseTank) -> FifthReleaseTank {
    var run = old.run
    if edit run is some(saved) {
      saved.today = Today.new(old.heater, saved.last.time)
      was_free = saved.ledger.free_seconds() > 0
      edit day = saved.inspection.element_day
      day.lowest_setting = if was_free {
        max(day.lowest_setting, min_free_setting)
      } else {
        max_setting
      }
    }

    FifthReleaseTank { heater: old.heater, conditions: old.conditions, cooling: old.cooling, run }
  }
}

type SixthReleaseTank {
  heater: ValidHeater,
  conditions: ValidConditions,
  cooling: Cooling,
  run: OldRun? = none,
}
  claim if @run is some(run) { run.is_valid(run.today) }
  claim @cooling.trained_until <= reported_until(@run)

SixthReleaseTank is Bytes {
  version = 4

  // Whether the heater had idled wasn't saved, so a rest that was seen stands for that. `heated`
  // spanned all of the day's heating, and from here on it only spans steady heating.
  fn upgrade(take old: FifthReleaseTank) -> SixthReleaseTank {
    var run = old.run
    if edit run is some(saved) {
      was_free = saved.ledger.free_seconds() > 0
      has_rested = saved.inspection.trickle_day.longest_seen_rest > 0
      edit day = saved.inspection.element_day
      if was_free and has_rested { day.has_idled = true }
      if not day.has_heated_steadily { day.heated = none }
    }

    SixthReleaseTank { heater: old.heater, conditions: old.conditions, cooling: old.cooling, run }
  }
}

Tank is Bytes {
  is_saved = true
  version = 5

  fn upgrade(take old: SixthReleaseTank) -> Tank {
    run = old.run?.current()
    Tank { heater: old.heater, conditions: old.conditions, cooling: old.cooling, run }
  }
}

// ---- The records inside versions 1 to 4, and what they become ----

data OldRun is Bytes {
  last: Sample,
  last_free: Sample? = none,
  today: Today = Today { day: 0, began_at: 0 },
  activity: Activity,
  ledger: Ledger,
  inspection: OldInspection,
  stall: Stall = Stall.new(),
}

spec fn OldRun.is_valid(self, today: Today) -> Bool { @current().is_valid(today) }

spec fn reported_until(run: OldRun?) -> Int { run?.activity.reported_until() else 0 }

fn OldRun.current(self) -> Run {
  Run {
    last: @last,
    last_free: @last_free,
    today: @today,
    activity: @activity,
    ledger: @ledger,
    inspection: @inspection.current(),
    stall: @stall,
  }
}

data OldInspection is Bytes {
  element_day: OldElementDay = OldElementDay {},
  trickle_day: OldTrickleDay,
  element_watch: Watch = Watch.new(),
  first_sign: Time? = none,
  has_had_low_power: Bool = false,
  insulation_watch: Watch = Watch.new(),
  trickle_watch: Watch = Watch.new(),
}

fn OldInspection.current(self) -> Inspection {
  Inspection {
    element_day: @element_day.current(),
    trickle_day: @trickle_day.figures(),
    rhythm: @trickle_day.rhythm(),
    element_count: @element_count(),
    insulation_watch: @insulation_watch,
    trickle_watch: @trickle_watch,
  }
}

// With no suspect days, the other two fields may have been left over from an earlier count.
fn OldInspection.element_count(self) -> ElementCount {
  if @element_watch.suspect_days() == 0 { return ElementCount {} }
  ElementCount {
    watch: @element_watch,
    first_sign: @first_sign,
    has_had_low_power: @has_had_low_power,
  }
}

data OldElementDay is Bytes {
  has_heated: Bool = false,
  has_heated_steadily: Bool = false,
  steady_since: Time? = none,
  heated: Span? = none,
  peak_watts: Int = 0,
  warmest_top: Int = min_temperature,
  warmest_bottom: Int = min_temperature,
  lowest_setting: Setting = max_setting,
  has_idled: Bool = false,
}

fn OldElementDay.current(self) -> ElementDay {
  ElementDay {
    // So a day that the first or second release saved after any heating can't have had too little.
    has_heated_in_gap: @has_heated,
    has_heated_steadily: @has_heated_steadily,
    steady_since: @steady_since,
    steady: @heated,
    peak_watts: @peak_watts,
    warmest_top: @warmest_top,
    warmest_bottom: @warmest_bottom,
    lowest_setting: @lowest_setting,
    has_idled: @has_idled,
  }
}

data OldTrickleDay is Bytes {
  heated_at: Time,
  cycle: Cycle? = none,
  latest_cycle: Cycle? = none,
  longest_rest: Int = 0,
  unseen: Seconds = 0,
  longest_seen_rest: Int = 0,
  least_outflow: Outflow? = none,
  run_since: Time? = none,
  longest_run: Int = 0,
  most_above_room: Int where 0 <= it <= 115_000 = 0,
}

fn OldTrickleDay.figures(self) -> TrickleDay {
  OldTrickleDay {
    longest_rest,
    longest_seen_rest,
    longest_run,
    least_outflow,
    most_above_room,
    ..,
  } = self

  TrickleDay { longest_rest, longest_seen_rest, longest_run, least_outflow, most_above_room }
}

fn OldTrickleDay.rhythm(self) -> Rhythm {
  OldTrickleDay { heated_at, unseen, run_since, cycle, latest_cycle, .. } = self
  Rhythm { heated_at, unseen, run_since, cycle, latest_cycle }
}
