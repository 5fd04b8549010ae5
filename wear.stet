// Turns each day's finding about a fault into a warning, once the fault has lasted.

import bytes { Bytes }

import ./heater { Day }

// One unusual 24 hours can touch two dates of the usual length, so no warning takes fewer than
// three.
pub type DaysNeeded = Int where 3 <= it <= 30

// What one day says about one fault. It's unknown if the day gave too little to go on.
pub type Finding = unknown | no_sign | suspect

// A warning is `raised` on its first day, and `standing` after that.
pub type Warning = no_warning | raised | standing

// Where one fault stands at the end of a day.
pub data Health {
  finding: Finding,
  warning: Warning,
  // The suspect days since the fault was last ruled out.
  suspect_days: Int,
  // The first of those, as days since 1970.
  since_day: Int?,
}

data Suspicion { first_day: Day, last_day: Day, days: Int, is_doubted: Bool = false }
  where 1 <= days <= last_day - first_day + 1

// Follows one fault from day to day.
pub type Watch { suspicion: Suspicion? = none }

pub Watch is Bytes

pub fn Watch.new() -> Watch { Watch {} }

pub fn Watch.suspect_days(self) -> Int { @suspicion?.days else 0 }

pub spec fn Watch.is_before(self, day: Int) -> Bool {
  if @suspicion is some(suspicion) { suspicion.last_day < day } else { true }
}

// Records a day. Two days with no sign, and no suspect one between them, rule the fault out. With
// `one_day_clears`, one is enough until there's a warning.
pub fn Watch.record(
  edit self,
  day: Day,
  finding: Finding,
  needed: DaysNeeded,
  one_day_clears: Bool = false,
) -> Health {
  proved require @is_before(day)
  claim @is_before(day + 1)
  claim result.finding == finding and result.suspect_days == @suspect_days()
  claim match finding {
    :suspect => @suspect_days() == old @suspect_days() + 1
    :unknown => @suspect_days() == old @suspect_days()
    :no_sign => @suspect_days() == old @suspect_days() or @suspect_days() == 0
  }

  claim (result.warning is not :no_warning) == (@suspect_days() >= needed)
  claim (result.warning is :raised) == (old @suspect_days() < needed <= @suspect_days())

  had_warning = @suspect_days() >= needed
  @suspicion = match finding {
    :unknown => @suspicion
    :no_sign if one_day_clears and not had_warning => none
    :no_sign => doubted(@suspicion)
    :suspect => Suspicion {
      first_day: @suspicion?.first_day else day,
      last_day: day,
      days: @suspect_days() + 1,
    }
  }

  suspect_days = @suspect_days()
  warning: Warning = if suspect_days < needed {
    :no_warning
  } else if had_warning {
    :standing
  } else {
    :raised
  }

  Health { finding, warning, suspect_days, since_day: @suspicion?.first_day }
}

fn doubted(suspicion: Suspicion?) -> Suspicion? {
  held = try suspicion
  if held.is_doubted { none } else { Suspicion { ..held, is_doubted: true } }
}
