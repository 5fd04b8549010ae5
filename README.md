# tankwatch
This library helps a company service its electric water heaters before the showers turn cold. A
gateway written in C pushes each tank's power and its top and bottom temperatures. In return it
gets:
- **an account** of each day, which splits the electricity into hot water use, standing loss and the
  change in stored heat,
- **a warning** when a dead element, failing insulation or a continuous trickle has shown on several
  days, and
- **an alert** when a heater that's known to have power should have been heating for 30 minutes.

The library does no input or output, and reads no clock. **No threshold has been tried on a real
heater.**

## Try it
You need `stet` and a C compiler. These commands build the library and a small example gateway, and
feed it three weeks of readings from four made-up heaters. Three of those develop a fault.
```sh
stet release tankwatch.stet --lib c -o dist/c
cc -O2 -iquote dist/c hosts/c/gateway.c dist/c/tankwatch_rt.c dist/c/libtankwatch.a -pthread -o dist/gateway
cc -O2 hosts/c/demo_fleet.c -o dist/demo_fleet
dist/demo_fleet | dist/gateway | grep -e '01-05 healthy' -e ALERT -e WARNING
```
After the build's own report, they print one healthy day's account, and each alert and warning.
```text
2027-01-05 healthy reheating 7800 Wh = use 6400 + loss 1372 + stored 28 + unexplained 0
2027-01-11 19:30:00 dead-element ALERT not heating since 2027-01-11 19:00:00, with 0 liters left
2027-01-13 dead-element WARNING dead element, on 3 days: no heat, with a peak of 0 W
2027-01-14 dripping WARNING trickle, on 3 days: at least 259 W leaves all day
2027-01-15 wet-foam WARNING failing insulation, on 5 days: it cools at 2699 mW/K, and the limit is 2098
```

## Call it
Make one tank for each heater, and push that heater's readings into it. The first reading at or
after local midnight brings the report of the day that has ended. Save this as dist/example.c.
```c
#include <stdio.h>
#include "tankwatch.h"

int main(void) {
  // Temperatures are in thousandths of a degree Celsius.
  tankwatch_Heater heater = {
    .liters = 200, .element_watts = 3000, .label_loss_watts = 68,
    .thermostat = 60000, .room = 20000, .inlet = 10000, .utc_offset_seconds = 0,
  };
  tankwatch_TankOrBadHeater made = tankwatch_Tank_new(&heater);
  if (made.kind != tankwatch_TankOrBadHeater_ok) return 1;

  tankwatch_Reading readings[] = {
    {.time = 1798847400, .watts = 0, .top = 58000, .bottom = 58000},
    {.time = 1798848000, .watts = 3000, .top = 60100, .bottom = 60100},  // Midnight.
  };
  for (int i = 0; i < 2; i++) {
    tankwatch_UpdateOrBadReading pushed = tankwatch_Tank_push(&made.ok, &readings[i]);
    if (pushed.kind != tankwatch_UpdateOrBadReading_ok) {
      fprintf(stderr, "refused, for reason %d\n", pushed.failed);
    } else if (pushed.ok.report.is_some) {
      const tankwatch_Report *report = &pushed.ok.report.value;
      printf("%lld Wh\n", (long long)report->account.reheating_wh);
      if (report->dead_element.warning == tankwatch_Warning_raised) puts("book a visit");
    }
  }
  tankwatch_drop_Tank(&made.ok);
}
```
With the library built as above, it prints the day's electricity.
```sh
cc -O2 -iquote dist/c dist/example.c dist/c/tankwatch_rt.c dist/c/libtankwatch.a -pthread -o dist/example
dist/example
```
```text
500 Wh
```
Push a reading every five minutes or more often. Its power and temperatures have to arrive together,
with the mean power since the reading before, and temperatures good to 0.1 K. Readings over six
minutes apart can't show low power, and more than 16 minutes between two is a *gap*, whose energy
isn't counted. The bottom sensor belongs at the height of the lowest element. A tank must be used by
one thread at a time.

The generated dist/c/tankwatch.h describes every field. Each function's name begins
`tankwatch_Tank_`.

| Function | What it does |
|-|-|
| `new` | It begins to watch one heater. Make a new tank if the heater is replaced. |
| `push` | It takes a reading, and may return a finished draw, a quiet hour, a day's report, and an alert or its end. |
| `set_conditions` | It tells the tank the thermostat's setting, the room's temperature and the supply. |
| `set_utc_offset` | It tells the tank a new offset from UTC, as when the clocks change. |
| `account_so_far` | It gives the current day's account. |
| `heat_remaining` | It gives the stored watt-hours, and the liters of 40 °C water that they'd make. |
| `cooling_rate` | It gives the learned rate, in milliwatts for each kelvin above the room. |
| `alert_since` | It gives the time when the standing alert's stall began, or none if no alert stands. |
| `save`, `restore` | They turn a tank into checksummed bytes and back. Free the bytes with `tankwatch_drop_U8List`. |
| `reset_clock` | Call it when the gateway's clock has been set back, or readings stay `out_of_order`. |

## A day's account
Each report has an account, whose figures balance to the watt-hour: reheating = use + loss + stored
change + unexplained. A day with no readings has no report, and no reported day is revised.

| Figure | What it means |
|-|-|
| `reheating_wh` | This is the electricity that went in. |
| `use_wh` | This is the heat that left in *draws* of hot water, which show as sharp falls in temperature. It's never negative. |
| `loss_wh` | This is the standing loss through the walls. It goes by the heater's energy label, until the tank has learned its own cooling rate from *quiet hours*, in which it only stood. |
| `stored_change_wh` | This is how much more heat the tank held at the end of the day than at the start. |
| `unexplained_wh` | This is the remainder: heat that left in some other way, or if it's negative, heat that came from nowhere. |

The sensors overstate a draw until it's been reheated, and if that's after midnight, the new day's
use can come out below zero. It's reported as zero, and the shortfall is *owed*. That comes off the
next use, however many days later, and `unexplained_wh` keeps both accounts in balance. At most half
the heat of a full tank is owed, by the setting that the tank was made with.

## Warnings
A warning says that a heater needs a visit. For each fault, a report gives the day's evidence and a
finding, which is `suspect`, `no_sign` or `unknown`. A warning takes several suspect days, so that
one unusual day doesn't book a visit. It's `raised` on its first day, and `standing` after that.

| Fault | A day is suspect if | Suspect days for a warning |
|-|-|-|
| Dead element | the tank wanted heat and drew none, stayed cold on less than an hour's power, heated at under two thirds of its rating, or heated only its top | 3 |
| Failing insulation | it cooled over 40% faster than in its first week | 5 |
| Trickle | the heater never rested for four hours, and beyond its standing loss always lost at least 70 W, and at least 0.35 W a liter, rounded down | 3 |

Two days with no sign of a fault, and no suspect day between them, end its warning and start the
count again. Until a dead element's warning has been raised, one such day is enough for it. An
`unknown` day neither adds to the count nor clears it.

The element's evidence also names a symptom. `no_heat`, `low_power` and `cold_bottom` are suspect,
and `unclear` is unknown. `working` is no sign, and means that the heater warmed its bottom at full
power, or heated and kept its tank hot. **`working` doesn't rule out low power when reheats are
short or readings slow,** since that only shows in half an hour's unbroken heating. NOTES.md has the
exact rules for all three faults.

## Conditions and the alert
A tank begins with its heater's setting and room, and an unknown supply. If the gateway knows
better, it should say so, since a heater that's switched off otherwise looks dead.
```c
tankwatch_Conditions now = {.thermostat = 60000, .room = 5000, .supply = tankwatch_supply_on};
tankwatch_NothingOrBadConditions told = tankwatch_Tank_set_conditions(&tank, &now);
if (told.kind != tankwatch_NothingOrBadConditions_ok) printf("bad field %d\n", told.failed);
```
The setting is from 5 to 95 °C, and the room from −20 to 40 °C. The supply is `supply_on`,
`supply_off` (by a switch or a timer) or `supply_unknown`. Conditions apply to each later reading,
and to its whole time since the reading before, even across midnight.

A heater is *held off* while its supply is off or its setting is under 40 °C. A report gives that
time in `account.held_off_seconds`. To say anything about the element or a trickle, a day needs 20
hours of readings, of which at least 30 minutes weren't held off.

A reading is *stalled* if the supply is on, the heater is neither held off nor heating, and the
bottom is below halfway from the inlet to the setting. After 30 unbroken minutes of those, `push`
returns an `alert`, with the time when the stall began and the shower liters left. It stands until a
reading is heating with its bottom at or above halfway, and that reading has `alert_ended`. An alert
isn't a warning, and changes no suspect days.

## Clock changes and restarts
Times in readings and answers are in UTC, and days are local. When daylight saving begins or ends,
tell each tank its new offset, which is local time minus UTC, in seconds.
```c
tankwatch_NothingOrBadHeater told = tankwatch_Tank_set_utc_offset(&tank, 3600);
if (told.kind != tankwatch_NothingOrBadHeater_ok) puts("that's over 14 hours from UTC");
```
The offset applies from the time of the last reading, and it's harmless to tell the same one again.
The day in progress keeps its date, and carries on until that date ends by the new offset. So spring
has a day of 23 hours and autumn one of 25, each with one report, and judged like any other. A clock
that goes back over midnight only makes the day longer. One that goes forward over midnight ends the
day at the last reading, and the next reading brings its report.

`save` keeps all that a tank knows, and a restored tank carries on from when it was saved. Save
after each report, or a restart can bring a second report of that date. Bytes from any earlier
release can be restored, with their warnings standing, but no earlier release can restore this
one's.

`reset_clock` keeps the learned rates, the conditions and the offset. It drops the current day,
what's owed, the suspect days, any warnings, the stall and the alert.

## Limits
Two sensors can't see everything.
- Draws of a few liters may never reach a sensor, and their heat can end up unexplained. So can over
  half of a 30-liter draw, if its cold water lies below the element, and all the use of a tank of 10
  to 50 liters whose taps run slowly.
- The heat remaining is rough between a draw and its reheat, and an alert's liters can be out by a
  factor of two. If midnight falls there, that day's use can be doubled, and later use corrects it.
- Some use is overstated for good: by half in a home that draws little and is turned down each
  night, and by a fifth on a day with a short outage in a reheat.
- A trickle shows from about 2 liters an hour in a tank of up to 200 liters at 60 °C. The limit
  grows with a larger tank or cooler water, and a thermostat well above the element can hide 8
  liters an hour. In a tank that mixes thoroughly, a trickle of up to 4 liters an hour, or more in a
  large tank, can pass for failing insulation.
- With a thermostat of about 2 K or less, failing insulation may go unseen, or pass for a trickle.
  Nor is it seen in a tank whose top always stands over 10 K above its bottom. In one of up to 30
  liters, twice the loss or more can pass for hot water use, with no warning.
- A stuck sensor isn't noticed. A stuck bottom hides use and the alert, and a stuck top hides loss.

A healthy part can get a warning.
- **Insulation** can be blamed in a tank of 1,000 liters or more on a night timer. So it can where
  heat spreads quickly down a tank that's turned down at night, or has two elements and a timer. The
  standing loss is then overstated too.
- **An element** can be blamed for a leak, beside the trickle's warning. Short reheats in every
  reading look like low power, unless readings are about a minute apart. With two elements, a large
  leak looks like a dead lower one.

A warning goes by the count of suspect days.
- A dead element is a wear warning, so it waits for three days, though its evidence is in the first
  day's report. For a cold tank that heats briefly, it also waits while the tank gains over 0.5 K a
  day, since it may be refilling after one unusual day.
- It waits for another day if one 24 hours could account for all three, as it can around spring's
  short day. There, just under 25 hours of low power can pass for that.
- Only full power ends a warning once a day of low power is counted. If reheats are too short to
  show that, it stands after a repair, and the next failure isn't `raised`.
- A day needs 20 hours of readings, so outages of over four hours a day hide a dead element.
- Suspect days don't expire. Days that are months apart add up, if those between said nothing.
- A heater that works only every second day gets no warning.
- A heater that's too small for its household gets a warning and keeps it, as that home needs a
  visit. It's of a trickle if it works all night, or of a dead element if its timer is too short.
  But there's none if it keeps its top hot, and uses all the time of a timer that's told.

These remain when the gateway tells the conditions.
- A trickle still isn't found on a night timer, or any other that keeps the heater off for hours.
- The inlet is fixed for each heater.
- The element is judged by the day's lowest setting that wasn't held off. So a heater that's turned
  down to 40 °C for part of every day has to get colder before it's suspect.
- A heater that's free to heat for under 30 minutes a day gets no alert, and no warning of a dead
  element or a trickle.
- An alert waits for a cold bottom. After a large draw the hot water may already be gone, as in the
  demo. A heater that heats at all in every half hour gets none.
- A meter that counts whole watt-hours can make standby power look like heating, in readings a
  minute apart. Then there's no alert and no quiet hour, and a dead element's warning comes days
  late.
- A wrong offset that ends a day can't be taken back, so that day stays short and the next is long.
- Learned rates aren't revised. If the first week's room was far warmer than stated, telling the
  true one later can look like failing insulation. Make a new tank then.

These apply to what the gateway doesn't report. With an unknown supply, there's no alert.
- **Timers.** A day on which the heater skips a night, and then sags 10 K or is drawn cold, is
  suspect of a dead element. So one night at low power, between two such days, brings a warning.
  With two elements and a short timer, so can one power cut or one bath.
- **Heaters that are switched off or turned down.** One that's off for days gets a dead element
  warning. So may one that's turned below halfway from the inlet to its stated thermostat.
- **Rooms that vary.** One that's far colder than stated looks like failing insulation.

A tank that's restored from an old save may report a date again, and after `reset_clock` a warning
or an alert may be raised again.

The small gateway, hosts/c/gateway.c, is only an example, and its first lines describe its input. It
takes a last line that's cut short as it stands, silently skips a line that begins with a zero byte,
and takes half a minute over a day of 10,000 heaters.

## What's proved
These hold for any heater that `new` accepts, after any sequence of `push`, `set_conditions`,
`set_utc_offset`, `reset_clock`, and `save` followed by `restore`. The claims are in tankwatch.stet,
push_claims.stet and proved.stet.
- **Accounts.** Every account balances to the watt-hour, and its use is never negative. Together
  they hold all the energy of readings at most 16 minutes apart, to the last whole watt-hour. No
  date has two, and each opens with the stored heat that the last one closed with. Which day gets
  the energy is only tested. So are the figures for use, loss and stored heat, and the size of the
  remainder, which is worked out as the difference.
- **What's owed** only changes at a day's end, and is then at most half the heat of a full tank.
  Nothing is owed after a day that had use, or after `reset_clock`. That a shortfall is owed, and
  how much comes off later use, are only tested.
- **Offsets.** A day is reported by the first reading that's on a later date by the latest offset.
  No offset changes a draw, a quiet hour or an alert, and telling a tank the one that it has changes
  nothing. `reset_clock` keeps it. A day's real length, as a trickle's outflow uses it, is only
  tested.
- **Draws.** A fall that adds up to a draw, as NOTES.md defines one, always opens one, unless it's
  across a gap. It's reported at a gap, or once the fall has stopped and its last sign is five
  minutes old. That nothing else opens or prolongs one, and that taps make such falls, are only
  tested.
- **Quiet hours.** None overlaps a reported draw, earlier or later. Nor does one hold a gap,
  power of 2% of the element's rating or more, or any two readings whose fall makes a draw. That
  quiet hours are found at all, the waits before and after them, and that a layered tank has none,
  are only tested.
- **The cooling rate** is exactly the median of the last seven days that had their own rate. A day's
  own rate is the mean of its quiet hours, and each of those comes from the two readings that were
  pushed at its ends and the rooms that applied to them. How near that is to the truth, and the
  limit for insulation, are only tested.
- **Warnings.** One takes reports on three different dates that were suspect of that fault, or five
  for insulation, and is `raised` each time that the count gets there. Until a dead element's is
  raised, a day that's reported as `working` clears its count. Only a day whose reported peak is at
  least 2% of the element's rating can clear it. A day is suspect of a trickle just when the rest
  and outflow in its report meet the limits above. Those figures, and which days are `working` or
  suspect of the other faults, are only tested, so a healthy heater can still get a warning.
- **One unusual day** must never bring a warning, but only the count of dates above is proved. That
  its aftermath adds no suspect days is only tested, and so are 24 hours that touch three dates as
  the clocks go forward. The rule can fail on a heater whose usual days are suspect, or nearly so,
  and on a timer that isn't told.
- **Held-off days.** A day that's held off throughout is never suspect of a dead element or a
  trickle, and leaves both counts as they were. The same goes for any day whose report has under 30
  minutes that weren't held off. That no other time is counted as held off is only tested.
- **Alerts.** One is raised just when there have been 30 unbroken minutes of stalled readings and
  none stands. It gives the time when those began, and the liters that `heat_remaining` gives. It
  ends just when a reading that doesn't follow a gap is heating with its bottom at least halfway, or
  at `reset_clock`. A tank that's never told any conditions gets none. That an alert changes no
  suspect days is only tested.
- **Saving.** `restore` gives back just the tank that was saved. Refusing damaged bytes, and reading
  those of an earlier release, are only tested.
- **Refusals.** A heater, conditions or an offset are refused just when they're out of range, and a
  reading just when it's out of range or out of order. What's refused changes nothing. Which field a
  refusal names is only tested.
- No call overflows or panics. Running out of memory still aborts the process.

The rules that compare times or dates begin afresh at `reset_clock`, which drops the current day's
energy and any open draw. They also assume that nothing was pushed between a `save` and its
`restore`. Otherwise the tank forgets those readings, and may report a date again.

## What's only tested
- Draws and every figure of every account match a plain model exactly, over a year of erratic
  readings, for heaters of any size and under random conditions and offsets (model.tests). The model
  takes the library's cooling rate.
- Checksums pin the answers to six years of those readings, three with conditions told and three
  without (pinned_answers.tests). They catch a change, but don't say that an answer is right.
- A simulated home that draws on one day in up to seven, on a timer of three hours or more, is given
  at most 20% and half a tank more use than it drew in eight weeks.
- A simulated tank of 10 to 300 liters loses its warning within five days of a repair, and has each
  failure raised on its third suspect day.
- Low power shows with readings from four to six minutes apart, in any pattern. No 24 hours of it
  around a short day bring a warning, with top-ups of up to 25 minutes at any time.
- A simulated home that's turned down to 10 °C for up to 16 hours a day gets a dead element warning
  within four days of its element dying, and none before.
- With its conditions told, a simulated healthy heater gets no warning or alert for a holiday of up
  to two weeks, or in a room from −20 to 40 °C.
- In an ideal, mixed tank, each day's use and loss are within 3 Wh of the truth for a year.
- In a simulated tank of 20 layers with noisy, lagging sensors, use is within 1% of the truth over
  ten days, or 7% if cold water can lie below the element, and the rate is within 10%.
- Each fault's evidence is tested on that tank, and on readings either side of each limit.
- A family's heater that cuts out within 45 minutes each day gets a warning within a week, and one
  that stops gets it on its third suspect day. An empty home on a timer gets none, and a tank of up
  to 1,000 liters with a precise thermostat gets no trickle warning unless it leaks.
- Random 24-hour mishaps bring no warning on that tank, with a slow element, two elements, a long or
  short timer, or heat that spreads quickly. Nor do they blame two elements that only just keep up,
  on a timer of one to three hours that's told. An outage doesn't end a trickle's warning, or keep a
  later rest from counting, and a daily one doesn't make a healthy element suspect.
- The heat remaining, the end of a warning and the C callers have example tests. test/hosts.sh runs
  the C tests, which include a year of readings a second apart.

## Working on it
`stet test --fix` runs the tests. Before a change lands, `stet prove --thorough` and
`stet test --thorough --scripts` have to pass. Start reading at `Tank.push` in tankwatch.stet.

| Subject | Code | Tests |
|-|-|-|
| The calls, refusals and saving | tankwatch.stet, heater.stet, reading.stet | tankwatch.tests, test/hosts.sh |
| Conditions and held-off time | conditions.stet | conditions.tests |
| Days and offsets | today.stet | today.tests |
| Draws | draws.stet | draws.tests, model.tests |
| Accounts | ledger.stet, activity.stet | ledger.tests, model.tests |
| Quiet hours, the cooling rate and insulation | activity.stet, cooling.stet | cooling.tests |
| The element | element.stet | element.tests, element_warning.tests |
| A trickle | trickle.stet | trickle.tests |
| Reports and warnings | inspection.stet, wear.stet | wear.tests, unusual_day.tests |
| The alert | stall.stet | stall.tests |
| Saves from earlier releases | old_saves/releases.stet | old_saves/releases.tests |

The tests share fixtures.tests, a simulated tank in simulator.tests, and random readings in
erratic.tests.
