# Reviews

## 2027-01-09, of commit e5bbe89
I called the C library from a simulator of my own, for some 20,000 homes of 10 to 5,000 liters, with
timers, lowered settings, clock changes, 24-hour mishaps and each fault. I also gave the small caller
hand-made readings: offsets around midnight, a wrong offset that's then put right, late readings,
outages and the year 9999. About 2,800 saves from builds of the four earlier releases all restored,
and then gave the same accounts and warnings as an unbroken tank. Bytes that were cut short were
refused, and changed bytes with a mended checksum crashed nothing.

Unless stated, the heater is the one in README.md, readings come every five minutes from midnight
at the start of day 1, and times are in UTC. `Simulator` is the one in simulator.tests, with
`seconds_per_reading: 300`.

### Bugs, worst first
**1. A healthy heater that's turned down at night gets a failing insulation warning.**
- Input: `Simulator { conduction: 0.005 }`, run by `run_told` for 8 days. From then on its only tap
  is at 19:00, for 20 minutes at 7 liters a minute. From 17:00 to 05:00 its `setting` is 45 and
  `turns_on_at` 40, and otherwise they're 60 and 55. Run it an hour at a time, for 12 more days.
- Right answer: no warning. The walls lose 1500 mW/K throughout, and the gateway tells the true
  conditions. No limit in README.md covers this.
- What it did: day 14 raises the warning, with a rate of 2298 and a limit of 2097. Day 20's loss is
  1786 Wh, though these walls can't lose more than about 1440. Taps of 19 and 21 minutes warn too.
  It's rare with random taps: 13 of 6,000 such homes in 120 days, all with a conduction of 0.005
  or more.

**2. A healthy large tank on a night timer gets a failing insulation warning.**
- Input: a heater of 1000 liters and 15,000 W, with a label of 125 W. The `Simulator` has the same
  liters and watts, `watts_per_kelvin: 125.0 / 45.0`, `heats_until: 6 * hour`, `noise: random.new(7)`
  and one tap, at 06:00, for 30 minutes at `1000.0 / 60.0` liters a minute. Run it by `run_told`.
- Right answer: no warning. It loses just what its label says, every day has the same tap, and its
  sensors are good to 0.1 K, as README.md asks.
- What it did: day 14 raises the warning. Of seeds 1 to 10, two warn within 60 days. Nine do with
  3000 liters, 45,000 W, a label of 240 W, and a tap of 50 liters a minute at 07:00.

**3. One unusual 24 hours around spring's short day still raises a dead element warning.**
- Input: both sensors are at 60 °C. The power is 0 W, except that each noon reading has 1500 W,
  which is a top-up of 150 seconds at full power. For just 24 hours the heater runs at half power:
  the readings from 23:35 on day 1 to 23:30 on day 2 have 1500 W. An offset of 3600 is told at 02:00
  on day 2.
- Right answer: no warning, by SPEC.md and rule 4 of NOTES.md. No usual day is suspect, and there's
  no warning without the offset, or without the top-ups.
- What it did: day 3 prints `WARNING dead element, on 3 days: low power, with a peak of 1500 W`. One
  simulated home of 15 liters did the same, after a 24-hour mishap that began at 23:30.

**4. A leak gives a sound element a dead element warning.**
- Input: `Simulator { liters: 15.0, element_watts: 2000.0, watts_per_kelvin: 0.25, taps: [],
  leak_liters_per_hour: 5.0 }`, fed to a heater of 15 liters and 2000 W with a label of 11 W. Or
  README.md's heater, with `Simulator { turns_on_at: 59.5, taps: [], leak_liters_per_hour: 20.0 }`.
- Right answer: only a trickle warning. The element draws its full rating whenever it's on, and
  five-minute readings are what README.md asks for. Readings a minute apart get this right.
- What it did: day 3 raises both warnings, and gives the element's peak as 400 W, or 1800 W for the
  larger tank. The home does need a visit, but not a new element.

### For the owner to decide
I saw each of these. They follow the rules as written, but could hurt a user.
- **A second's jitter hides low power.** Four hours a day at 1500 W is a warning on day 3. If the
  readings come 301 and 299 seconds apart by turns, or just one in six is a second late, there's
  none in ten days. Gaps allow a minute for a late meter, but this rule allows nothing.
- **Use can be overstated every day.** In a simulated home that draws 30 liters a day, and is turned
  down to 45 °C from 17:00 to 05:00, use was 49% too high over 120 days. A usual day had 2543 Wh for
  a true 1714, with −818 unexplained. README.md only says that some use moves between days.
- **A small tank's use can all be unexplained.** Some homes of 10 to 50 liters, which drew 30% to 60%
  of the tank each day in eight-minute taps, had no use at all in 120 days.
- **A wrong offset can't be taken back.** If 50,400 is told at noon on day 2, and 0 five minutes
  later, day 2 has 12 hours and day 3 has 36. Likewise a clock that goes back just after the midnight
  reading gives its extra hour to the next date. That's the first open question in NOTES.md.
- **Daily outages hide a dead element.** With just over four hours missing each day, a tank at 20 °C
  got no warning in ten days.
- **Very bad insulation can be missed with a 2 K thermostat,** where README.md says about 1 K. At
  four times the loss, 15 of 100 homes got no warning of it, and 32 got one of a trickle.
- **The small caller** takes a last line that's cut short, such as a bottom of `60` for `60000`, and
  books 6967 Wh of use. It takes 31 s over a day of 10,000 heaters, and 0.3 s for 1,000.
- **These limits in README.md are real.** There's no warning for a trickle on a night timer, for one
  of 5 liters an hour in 1000 liters, or for a heater that works every second day. A dead element
  gets neither warning nor alert if it's free for 25 minutes a day, or if its tank stays at 36 °C
  and is turned down to 40 °C for an hour a day. False warnings come from an untold holiday, an
  untold cold room, and a room that's put right after the first week. Three suspect days that are
  two months apart add up to a warning.

## 2027-01-09, a second review, of commit b8f98c7
I looked where the review above didn't: two elements, timers at any hour, homes that don't draw
every day, what follows a repair, small tanks' insulation, stuck sensors, coarse meters, and
readings from a second to 15 minutes apart. That took some 5,000 simulated homes, through the C
library, most of them under several mishaps. I then saw each bug again with this project's
`Simulator`, with `seconds_per_reading: 300`, run by `run_told`. The heater is the one in README.md
unless stated.

I found nothing wrong with the C interface. Over 400 days, 2,000 tanks were saved and restored daily
and passed among eight threads, after a fork. They all ended with the same bytes as a lone tank, and
memory stayed level. README.md's demo prints what it shows, and its first example also runs as C++.

### Bugs, worst first
**1. One unusual day gives a heater with two elements on a timer a dead element warning.**
- Input: `Simulator { has_upper_element: true, heats_until: hour, turns_on_at: 58.0 }`, whose only
  tap is at noon, for 8 minutes at 6 liters a minute. For day 9 alone, `element_watts` is 0. Or keep
  the power, and on day 9 alone add a bath at 18:00, of 20 minutes at 7 liters a minute.
- Right answer: no warning, by SPEC.md and rule 4 of NOTES.md. This heater keeps up with its home.
  Without the unusual day, days 2 to 60 are all `working`, and none is suspect.
- What it did: after the power cut, days 11 to 14 are `cold_bottom`, and day 12 raises the warning.
  After the bath, days 17 to 19 are, and day 19 raises it. Of 1,277 homes on timers whose usual days
  were all `working`, one unusual day could do this to 19. All had two elements, and one to three
  hours of supply.

**2. Use is doubled in a home on a night timer that doesn't draw every day.**
- Input: `Simulator { heats_until: 6 * hour }`, for 56 days. On odd days its only tap is at 19:00,
  for 4 minutes at 7 liters a minute. On even days it has none.
- Right answer: about 41,500 Wh of use in all, which is `drawn_joules`. README.md says that some use
  moves from one day to the next, and that would keep the total.
- What it did: the accounts have 85,721 Wh. Day 29 has 3065 Wh for a true 1480, and day 30 has none,
  with −1214 unexplained. With that tap every day, the home draws twice as much, and is given less:
  79,237 Wh.

**3. A repaired heater can keep its dead element warning for good, and then the next isn't raised.**
- Input: `Simulator { liters: 15.0, element_watts: 2000.0, watts_per_kelvin: 0.25 }`, fed to a heater
  of 15 liters and 2000 W with a label of 11 W. Its taps are at 08:00, 10:00, 13:00 and 16:00, each
  for a minute at a liter a minute. `element_watts` is 0 on days 9 to 14, and again from day 75. Or
  the same days, with README.md's heater and `Simulator { turns_on_at: 59.5, taps: [] }`.
- Right answer: the warning ends soon after day 15, since the element keeps the tank hot at its full
  rating for 60 days. README.md says that two days with no sign of a fault end it, and five-minute
  readings are what it asks for. The second failure should then raise a new one.
- What it did: day 15 is `working`, and days 16 to 74 are all `unclear`, with the warning `standing`.
  It's never `raised` again, and that's all that the small caller and README.md's example look for.

**4. A small tank's badly failed insulation gets no warning, and is booked as hot water use.**
- Input: `Simulator { liters: 15.0, element_watts: 2000.0, watts_per_kelvin: 30.0 / 45.0, taps: [] }`,
  fed to a heater of 15 liters and 2000 W with a label of 30 W. After day 10, triple
  `watts_per_kelvin`, and run it for 30 more days.
- Right answer: a failing insulation warning, as there is on day 15 for 1.5 or 2 times the loss, and
  no use, since no tap runs. The thermostat has 5 K, so README.md's limit doesn't cover it. The fall
  does meet NOTES.md's rule for a draw.
- What it did: there's no warning of any kind. Day 40 has 1134 Wh of use and 609 of loss, out of 1800.
  At four times the loss it has 1784 Wh of use. Tanks of 5 to 30 liters missed the warning too, at
  two to four times the loss.

**5. A healthy heater with two elements on a timer gets a failing insulation warning.**
- Input: `Simulator { has_upper_element: true, heats_until: 2 * hour, conduction: 0.01, taps: [] }`.
  From day 9 it has one tap, at 19:00, for 17 minutes at 7 liters a minute.
- Right answer: no warning, as the walls lose 1500 mW/K throughout. It resembles the first bug of the
  review above, but here the setting never changes.
- What it did: day 14 raises the warning, with a rate of 2955 and a limit of 2108. Day 30's loss is
  1652 Wh, for a true 794. Taps of 15 and 19 minutes warn too, as does one of 16 with a conduction
  of 0.005.

### For the owner to decide
I saw each of these. They follow the rules as written, but could hurt a user.
- **A meter that counts whole watt-hours can silence the alert.** With readings a minute apart and
  3 W of standby, every twentieth reading has 60 W, which is heating. The tank had no quiet hours,
  and its dead element got no alert, and a warning two days late.
- **A stuck sensor isn't noticed.** With the bottom stuck at 60 °C, a family's use was 0 for a true
  7298 Wh a day, and a dead element got its warning but no alert. With the top stuck there, the
  learned rate and the daily loss both became 0.
- **A thermostat above the element hides a trickle.** README.md says that one shows from about
  2 liters an hour. With the thermostat a fifth of the tank above the element, 4 liters an hour got
  no warning in 30 days, and at a third, nor did 8. Nor did 3 with a setting of 45 °C and an inlet
  of 15 °C.
- **Half power goes unseen if reheats are short,** as NOTES.md implies. A tank of 120 liters and
  4500 W, with two taps of 12 liters a day, got no warning in 20 days at 2250 W.
- **A short outage in a reheat overstates use.** With no readings for 20 minutes after the morning
  shower, the day had 8647 Wh for a true 7294. Without the outage it had 6845.
- **A large leak blames the lower of two elements,** even with readings a minute apart. At 60 liters
  an hour, a dead element warning came the day after the trickle's.
- **An alert's liters can be far out.** One gave 100 for a true 212, and another 52 for a true 38.
- **The small caller** skips a line that begins with a zero byte, as a log can after a crash. It says
  nothing and exits with 0, though that reading's energy is lost.
