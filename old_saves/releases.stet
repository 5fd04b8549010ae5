// Reads the bytes that earlier releases saved. Only someone who changes a saved type needs this.
//
// | Release | Version | Read as           | What was new in its bytes                                |
// |---------|---------|-------------------|----------------------------------------------------------|
// | First   | 1       | ThirdReleaseTank  |                                                          |
// | Second  | 1       | ThirdReleaseTank  | A trickle's runs, unseen time and latest cycle.          |
// | Third   | 1       | ThirdReleaseTank  | `has_heated` was only set by a gap, and not any heating. |
// | Fourth  | 2       | FourthReleaseTank | Conditions, held-off time, rooms, settings, the stall.   |
// | Fifth   | 3       | FifthReleaseTank  | `today`, `heated` and `first_sign`.                      |
// | Sixth   | 4       | Tank              | `owed_wh`, `has_idled` and `has_had_low_power`.          |
//
// A field that a release didn't save is read as its default. Each `upgrade` then mends what that
// leaves wrong, and hands the tank on to the next version.

part of tankwatch

Tank is Bytes {
  is_saved = true
  version = 4

  fn upgrade(take old: FifthReleaseTank) -> Tank {
    var run = old.run
    if edit run is some(saved) {
      saved.inspection.upgrade_fifth(saved.ledger.free_seconds() > 0)
    }

    Tank { heater: old.heater, conditions: old.conditions, cooling: old.cooling, run }
  }
}

type FifthReleaseTank {
  heater: ValidHeater,
  conditions: ValidConditions,
  cooling: Cooling,
  run: Run? = none,
}
  claim if @run is some(run) { run.is_valid(run.today) }
  claim @cooling.trained_until <= @reported_until()

spec fn FifthReleaseTank.reported_until(self) -> Int { @run?.activity.reported_until() else 0 }

FifthReleaseTank is Bytes {
  version = 3

  fn upgrade(take old: FourthReleaseTank) -> FifthReleaseTank {
    var run = old.run
    if edit run is some(saved) {
      saved.today = Today.new(old.heater, saved.last.time)
      saved.inspection.forget_held_off(saved.ledger.free_seconds() > 0)
    }

    FifthReleaseTank { heater: old.heater, conditions: old.conditions, cooling: old.cooling, run }
  }
}

type FourthReleaseTank {
  heater: ValidHeater,
  conditions: ValidConditions,
  cooling: Cooling,
  run: Run? = none,
}
  claim if @run is some(run) { run.is_valid(Today.new(@heater, run.last.time)) }
  claim @cooling.trained_until <= @reported_until()

spec fn FourthReleaseTank.reported_until(self) -> Int { @run?.activity.reported_until() else 0 }

FourthReleaseTank is Bytes {
  version = 2

  fn upgrade(take old: ThirdReleaseTank) -> FourthReleaseTank {
    conditions = old.heater.usual_conditions()
    var run = old.run
    if edit run is some(saved) { saved.assume_conditions(conditions) }
    FourthReleaseTank { heater: old.heater, conditions, cooling: old.cooling, run }
  }
}

type ThirdReleaseTank is Bytes { heater: ValidHeater, cooling: Cooling, run: Run? = none }
  claim if @run is some(run) { run.is_valid(Today.new(@heater, run.last.time)) }
  claim @cooling.trained_until <= @reported_until()

spec fn ThirdReleaseTank.reported_until(self) -> Int { @run?.activity.reported_until() else 0 }

// Fills in what the releases before conditions didn't save, as if these had always applied.
fn Run.assume_conditions(edit self, usual: ValidConditions) {
  @last_free = @last
  @activity.assume_room(usual.room)
  if @ledger.has_observed_time() { @inspection.observe(usual, is_heating: false) }
}
