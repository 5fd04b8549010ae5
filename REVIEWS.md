# Reviews

## 2027-01-09, of commit e5bbe89
I called the C library from a simulator of my own, for some 20,000 homes of 10 to 5,000 liters, with
timers, lowered settings, clock changes, 24-hour mishaps and each fault. I also gave the small caller
hand-made readings: offsets around midnight, a wrong offset that's then put right, late readings,
outages and the year 9999. About 2,800 saves from builds of the four earlier releases all restored,
and then gave the same accounts and warnings as an unbroken tank. Bytes that were cut short were
refused, and changed bytes with a mended checksum crashed nothing.

Unless stated, the heater is the one in README.md, readings come every five minutes from midnight
at the start of day 1, and times are in UTC. `Simulator` is the one in simulator.tests, with
`seconds_per_reading: 300`.

### Bugs, worst first
**1. A healthy heater that's turned down at night gets a failing insulation warning.**
- Input: `Simulator { conduction: 0.005 }`, run by `run_told` for 8 days. From then on its only tap
  is at 19:00, for 20 minutes at 7 liters a minute. From 17:00 to 05:00 its `setting` is 45 and
  `turns_on_at` 40, and otherwise they're 60 and 55. Run it an hour at a time, for 12 more days.
- Right answer: no warning. The walls lose 1500 mW/K throughout, and the gateway tells the true
  conditions. No limit in README.md covers this.
- What it did: day 14 raises the warning, with a rate of 2298 and a limit of 2097. Day 20's loss is
  1786 Wh, though these walls can't lose more than about 1440. Taps of 19 and 21 minutes warn too.
  It's rare with random taps: 13 of 6,000 such homes in 120 days, all with a conduction of 0.005
  or more.

**2. A healthy large tank on a night timer gets a failing insulation warning.**
- Input: a heater of 1000 liters and 15,000 W, with a label of 125 W. The `Simulator` has the same
  liters and watts, `watts_per_kelvin: 125.0 / 45.0`, `heats_until: 6 * hour`, `noise: random.new(7)`
  and one tap, at 06:00, for 30 minutes at `1000.0 / 60.0` liters a minute. Run it by `run_told`.
- Right answer: no warning. It loses just what its label says, every day has the same tap, and its
  sensors are good to 0.1 K, as README.md asks.
- What it did: day 14 raises the warning. Of seeds 1 to 10, two warn within 60 days. Nine do with
  3000 liters, 45,000 W, a label of 240 W, and a tap of 50 liters a minute at 07:00.

**3. One unusual 24 hours around spring's short day still raises a dead element warning.**
- Input: both sensors are at 60 °C. The power is 0 W, except that each noon reading has 1500 W,
  which is a top-up of 150 seconds at full power. For just 24 hours the heater runs at half power:
  the readings from 23:35 on day 1 to 23:30 on day 2 have 1500 W. An offset of 3600 is told at 02:00
  on day 2.
- Right answer: no warning, by SPEC.md and rule 4 of NOTES.md. No usual day is suspect, and there's
  no warning without the offset, or without the top-ups.
- What it did: day 3 prints `WARNING dead element, on 3 days: low power, with a peak of 1500 W`. One
  simulated home of 15 liters did the same, after a 24-hour mishap that began at 23:30.

**4. A leak gives a sound element a dead element warning.**
- Input: `Simulator { liters: 15.0, element_watts: 2000.0, watts_per_kelvin: 0.25, taps: [],
  leak_liters_per_hour: 5.0 }`, fed to a heater of 15 liters and 2000 W with a label of 11 W. Or
  README.md's heater, with `Simulator { turns_on_at: 59.5, taps: [], leak_liters_per_hour: 20.0 }`.
- Right answer: only a trickle warning. The element draws its full rating whenever it's on, and
  five-minute readings are what README.md asks for. Readings a minute apart get this right.
- What it did: day 3 raises both warnings, and gives the element's peak as 400 W, or 1800 W for the
  larger tank. The home does need a visit, but not a new element.

### For the owner to decide
I saw each of these. They follow the rules as written, but could hurt a user.
- **A second's jitter hides low power.** Four hours a day at 1500 W is a warning on day 3. If the
  readings come 301 and 299 seconds apart by turns, or just one in six is a second late, there's
  none in ten days. Gaps allow a minute for a late meter, but this rule allows nothing.
- **Use can be overstated every day.** In a simulated home that draws 30 liters a day, and is turned
  down to 45 °C from 17:00 to 05:00, use was 49% too high over 120 days. A usual day had 2543 Wh for
  a true 1714, with −818 unexplained. README.md only says that some use moves between days.
- **A small tank's use can all be unexplained.** Some homes of 10 to 50 liters, which drew 30% to 60%
  of the tank each day in eight-minute taps, had no use at all in 120 days.
- **A wrong offset can't be taken back.** If 50,400 is told at noon on day 2, and 0 five minutes
  later, day 2 has 12 hours and day 3 has 36. Likewise a clock that goes back just after the midnight
  reading gives its extra hour to the next date. That's the first open question in NOTES.md.
- **Daily outages hide a dead element.** With just over four hours missing each day, a tank at 20 °C
  got no warning in ten days.
- **Very bad insulation can be missed with a 2 K thermostat,** where README.md says about 1 K. At
  four times the loss, 15 of 100 homes got no warning of it, and 32 got one of a trickle.
- **The small caller** takes a last line that's cut short, such as a bottom of `60` for `60000`, and
  books 6967 Wh of use. It takes 31 s over a day of 10,000 heaters, and 0.3 s for 1,000.
- **These limits in README.md are real.** There's no warning for a trickle on a night timer, for one
  of 5 liters an hour in 1000 liters, or for a heater that works every second day. A dead element
  gets neither warning nor alert if it's free for 25 minutes a day, or if its tank stays at 36 °C
  and is turned down to 40 °C for an hour a day. False warnings come from an untold holiday, an
  untold cold room, and a room that's put right after the first week. Three suspect days that are
  two months apart add up to a warning.
